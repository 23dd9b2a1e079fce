// Getting back the room of blocks that have been freed.
import random
import tasks
import server/scenarios {
  count_files_containing, day, host, main_host, power_loss, send_sigterm, set_disk_fault, start,
  wait, write_bytes,
}
import ./helpers/common { large, noises, page, take_free_space }
import ./helpers/one_server {
  Caller, fill_disk, meet, send, send_batch, sign_in, status, trim, with_server, written_copy,
}
import ./helpers/two_servers {
  fallback_of, latest_version, operate, trim_on, with_volume, write_on,
}

with scenarios

// The size of the machine's files in MiB, apart from the room that its store holds back.
fn mib_used(machine: Str) -> Int {
  host(machine).edit_disk(disk => {
    var bytes = 0
    for path, file in disk.files {
      if not path.ends_with("room") { bytes += file.size }
    }

    bytes >> 20
  })
}

// Writes large blocks that the store can't compress, two to a MiB.
fn write_noise(machine: Str, first: Int, blocks: Int) {
  expect write_on(machine, first, noises(first, first + large / page).repeat(blocks)) == "OK"
}

test "a trim's room comes back with no restart and no further write" {
  set_time_limit(120s)
  with_volume(80, large, () => {
    write_noise("east", 0, 80)
    wait(2m)
    expect mib_used("east") == 40 and trim_on("east", 0, 16 * large) == "OK"
    wait(2m)
    expect mib_used("east") == 32 and operate("east", "STATUS web").contains("active=true")
  })
}

// Kills east once its repair has replaced at least that many of west's blocks.
fn cut_sync_after(blocks: Int) {
  host("west").set_disk_fault(:slow(1s))
  _ = tasks.all(
    () => operate("east", "SYNC web"),
    () => {
      while (fallback_of("west").cut_last('=').1?.to_int() else 0) < blocks { wait(500ms) }
      host("east").kill()
    },
  )

  host("west").set_disk_fault(:ok)
}

type Freeing = trimmed(first: Int, step: Int) | killed | rewritten | reverted | released

test "however blocks are freed, both copies soon take only the room of those that are left" {
  set_time_limit(5m)
  freeing: Freeing = each(
    :trimmed(0, 1),
    :trimmed(20, 1),
    :trimmed(48, 1),
    :trimmed(1, 4),
    :killed,
    :rewritten,
    :reverted,
    :released,
  )

  with_volume(64, large, batch_size: 16, () => {
    write_noise("east", 0, 64)
    expect operate("east", "SYNC web") == "OK sent=64 copy=partial"
    base = latest_version("west")
    wait(2m)

    match freeing {
      :trimmed(first, step) => for i in 0..16 {
        expect trim_on("east", first + i * step, large) == "OK"
      }
      :killed => {
        expect trim_on("east", 0, 16 * large) == "OK"
        host("east").kill()
        host("east").start()
      }
      :rewritten | :reverted | :released => write_noise("east", 1, 32)
    }

    if freeing is :reverted | :released {
      cut_sync_after(16)
      expect operate("west", "{if freeing is :reverted { "REVERT" } else { "RELEASE" }} web {base}")
        == "OK"
    } else {
      expect operate("east", "SYNC web").starts_with("OK sent=")
    }

    wait(3m)
    if freeing is :trimmed(_, _) | :killed {
      expect mib_used("east") == 24 and mib_used("west") == 24
    } else {
      expect mib_used("west") == 32
    }
  })
}

test "a fallback's blocks leave the disk once the repair has ended, even across a restart" {
  with_server(() => {
    (old_block, new_block) = ("an-older-block-1", "a-newer-block-22")
    caller = Caller { ..written_copy, block_size: 16 }
    expect send("operator", "CREATE web 8 16") == "OK"
    expect meet(caller).starts_with("OK source=caller")
    expect send_batch("history=a:1 changed=- blocks=0-3", old_block.repeat(4)) == "OK"
    expect meet(Caller { ..caller, history: "a:2" }).starts_with("OK source=caller")
    expect send_batch("history=a:2 changed=4 blocks=0-3", new_block.repeat(4)) == "OK"

    is_finished = each(false, true)
    if is_finished {
      set_disk_fault(:slow(1s))
      expect send_batch("history=a:2 changed=- blocks=4", new_block) == "OK"
    }

    // With that slow disk, the power fails before all the blocks are removed.
    if each(false, true) { power_loss() } else { send_sigterm() }
    set_disk_fault(:ok, optional: true)
    start([])
    wait(1m)

    // The store has rewritten its files by then.
    wait(day)
    expect (count_files_containing(old_block) == 0) == is_finished
  })
}

// ## On a full disk

// Sends a header and 100 KB that can't be compressed for each block from `first` on, until one is
// refused. Returns the block that it stopped at.
fn send_until_refused(connection: Str, first: Int, end: Int, header: fn(Int) -> Text) -> Int {
  var rng = random.new(first + end)
  for number in first..end {
    bytes = List.filled_by(100_000, _ => u8(rng.below(256)))
    reply = write_bytes(connection, concat([header(number), "\n", bytes]), 10s)
    if reply.bytes() != "OK\n" { return number }
  }

  end
}

fn repair_until_refused(history: Str, first: Int, end: Int) -> Int {
  sign_in("peer")
  caller = Caller { blocks: 100, block_size: 100_000, history, changed: "{first}-99" }
  expect meet(caller).starts_with("OK source=caller")
  send_until_refused(
    "peer",
    first,
    end,
    n => "BATCH history={history} changed=- blocks={n} zeros=-",
  )
}

fn write_until_refused(first: Int, end: Int) -> Int {
  sign_in("client")
  send_until_refused("client", first, end, n => "WRITE web {n} 100000")
}

test "a RELEASE lets a repair go on where there's no room for both" {
  set_time_limit(120s)
  with_server(() => {
    expect send("operator", "CREATE web 100 100000") == "OK"
    expect repair_until_refused("a:1", 0, 100) == 100 and repair_until_refused("a:2", 0, 75) == 75
    wait(1m)
    fill_disk()
    expect repair_until_refused("a:2", 75, 100) == 75

    expect send("operator", "RELEASE web a:1") == "OK"
    wait(1m)
    expect repair_until_refused("a:2", 75, 100) == 100 and status("missing") == "-"
  })
}

test "a trim on a full disk makes room for other blocks" {
  set_time_limit(120s)
  with_server(() => {
    expect send("operator", "CREATE web 400 100000\nPROMOTE web") == "OK\nOK"
    expect write_until_refused(0, 100) == 100
    take_free_space(main_host())

    // The store finds some room by itself at first, as it tidies its files.
    var end = 100
    loop {
      wait(1m)
      reached = write_until_refused(end, 350)
      if reached == end { break }
      end = reached
    }

    sign_in("client")
    expect end < 350 and trim(0, 100 * 100_000) == "OK"
    wait(1m)
    expect write_until_refused(end, end + 50) == end + 50
  })
}
