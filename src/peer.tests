// These tests run two real servers, east and west, on simulated machines.
import server/scenarios { host, wait }
import ./scenes/helpers/common { large, noises, page }
import ./scenes/helpers/two_servers {
  fallback_of, latest_version, operate, trim_on, with_volume, write_on,
}

with scenarios

// ## Room

// The size of the machine's files in MiB, apart from the room that its store holds back.
fn mib_used(machine: Str) -> Int {
  host(machine).edit_disk(disk => {
    var bytes = 0
    for path, file in disk.files {
      if not path.ends_with("room") { bytes += file.size }
    }

    bytes >> 20
  })
}

// Writes large blocks that the store can't compress, two to a MiB.
fn write_large(machine: Str, first: Int, blocks: Int) {
  expect write_on(machine, first, noises(first, first + large / page).repeat(blocks)) == "OK"
}

test "a trim's room comes back with no restart and no further write" {
  set_time_limit(120s)
  with_volume(80, large, () => {
    write_large("east", 0, 80)
    wait(2m)
    expect mib_used("east") == 40 and trim_on("east", 0, 16 * large) == "OK"
    wait(2m)
    expect mib_used("east") == 32 and operate("east", "STATUS web").contains("active=true")
  })
}

type Freeing = trimmed(first: Int, step: Int) | killed | rewritten | reverted | released

test "however blocks are freed, both copies soon take only the room of those that are left" {
  set_time_limit(5m)
  freeing: Freeing = each(
    :trimmed(0, 1),
    :trimmed(20, 1),
    :trimmed(48, 1),
    :trimmed(1, 4),
    :killed,
    :rewritten,
    :reverted,
    :released,
  )

  with_volume(64, large, batch_size: 16, () => {
    write_large("east", 0, 64)
    expect operate("east", "SYNC web") == "OK sent=64 copy=partial"
    base = latest_version("west")
    wait(2m)

    match freeing {
      :trimmed(first, step) => for i in 0..16 {
        expect trim_on("east", first + i * step, large) == "OK"
      }
      :killed => {
        expect trim_on("east", 0, 16 * large) == "OK"
        host("east").kill()
        host("east").start()
      }
      :rewritten | :reverted | :released => write_large("east", 1, 32)
    }

    if freeing is :reverted | :released {
      cut_sync_after(16)
      expect operate("west", "{if freeing is :reverted { "REVERT" } else { "RELEASE" }} web {base}")
        == "OK"
    } else {
      expect operate("east", "SYNC web").starts_with("OK sent=")
    }

    wait(3m)
    if freeing is :trimmed(_, _) | :killed {
      expect mib_used("east") == 24 and mib_used("west") == 24
    } else {
      expect mib_used("west") == 32
    }
  })
}

// Kills east once its repair has replaced at least that many of west's blocks.
fn cut_sync_after(blocks: Int) {
  host("west").set_disk_fault(:slow(1s))
  _ = tasks.all(
    () => operate("east", "SYNC web"),
    () => {
      while (fallback_of("west").cut_last('=').1?.to_int() else 0) < blocks { wait(500ms) }
      host("east").kill()
    },
  )

  host("west").set_disk_fault(:ok)
}
