// These tests run two real servers, east and west, on simulated machines.
import random
import sim
import server/scenarios { checkpoint, host, wait }
import ./scenes/helpers/common { large, replace_disk, token_ending }
import ./scenes/helpers/two_servers {
  ask, contents_of, cut_sync, fallback_of, latest_version, operate, trim_on, with_volume, write_on,
}

with scenarios

// ## Damaged blocks

// The store gives a block of this size a checksum of its own.
const page = 8_192

// Letters that the store can't compress, and that are on its disk only as that block.
fn noise(seed: Int) -> Text {
  var rng = random.new(seed)
  List.filled_by(page, _ => u8('0' + rng.below(75))).utf8_lossy()
}

// Both copies have noise in each of eight blocks.
fn with_noisy_blocks(scenario: fn()) {
  with_volume(8, page, () => {
    for block in 0..8 { expect write_on("east", block, noise(block)) == "OK" }
    expect operate("east", "SYNC web") == "OK sent=8 copy=partial"
    scenario()
  })
}

// Flips a bit of those bytes in the machine's files, while its server is stopped.
fn damage(machine: Str, bytes: Str) {
  wait(2m)  // The store has moved them out of its log by then.
  host(machine).send_sigterm()
  flipped = host(machine).edit_disk(disk => {
    var count = 0
    for _, edit file in disk.files {
      at = file.find_bytes(bytes.first_bytes(40)) else continue
      file[at] ^= 1
      count += 1
    }

    count
  })

  expect flipped == 1
  sim.allow_panics(20)  // That's how the store ends a read of a damaged row.
  host(machine).start()
}

const damage_line = "volume web's stored data is damaged"

test "a write to a damaged block gets ERR down, and the log names the volume" {
  with_noisy_blocks(() => {
    damage("east", noise(3))
    since = checkpoint()
    expect operate("east", "PROMOTE web") == "OK" and write_on("east", 3, noise(99)) == "ERR down"
    expect since.was_logged(damage_line, host("east"))
    expect operate("east", "STATUS web").starts_with("OK")
  })
}

test "a standby that has to replace a damaged block says so, though OK same doesn't look" {
  with_noisy_blocks(() => {
    damage("west", noise(3))
    since = checkpoint()
    expect operate("west", "SYNC web") == "OK same" and write_on("east", 3, noise(99)) == "OK"
    (caller, reply) = each(("west", "ERR down"), ("east", "ERR peer_failed"))
    expect operate(caller, "SYNC web") == reply and since.was_logged(damage_line, host("west"))
    expect operate("west", "STATUS web").starts_with("OK")
  })
}

type Access = reading | writing | trimming | sending | receiving | erasing

// Has east do that to blocks 2 to 5, in two pieces or batches, and returns its reply.
fn access_east(access: Access) -> Text {
  match access {
    :reading => ask("east", "client", "READ web 2 {4 * page}").replace(noises(2, 6), "OK")
    :writing => write_on("east", 2, noises(12, 16))
    :trimming => trim_on("east", 2, 4 * page)
    :sending | :receiving | :erasing => operate("east", "SYNC web")
  }
}

fn noises(first: Int, end: Int) -> Text {
  List.filled_by(end - first, i => noise(first + i)).join("")
}

test "whatever a request does to a damaged block, it gets ERR down, and no read gets a wrong byte" {
  set_time_limit(120s)
  (access, damaged) = (each(Access.all), each(2, 5, 7))
  with_noisy_blocks(() => {
    if access is :receiving | :erasing { expect operate("west", "PROMOTE web") == "OK" }

    if access is :sending { expect write_on("east", 2, noises(12, 16)) == "OK" }
    if access is :receiving { expect write_on("west", 2, noises(12, 16)) == "OK" }
    if access is :erasing { expect trim_on("west", 2, 4 * page) == "OK" }
    damage("east", noise(if access is :sending and damaged < 6 { 10 + damaged } else { damaged }))
    if access is :writing | :trimming { expect operate("east", "PROMOTE web") == "OK" }

    since = checkpoint()
    reply = access_east(access)
    expect if damaged < 6 { reply == "ERR down" } else { reply.starts_with("OK") }
    expect since.was_logged(damage_line, host("east")) == (damaged < 6)

    // The first piece or batch has landed, unless the damage was in it. A trim reads a little
    // ahead.
    has_first = damaged == 5 and access is not :trimming
    is_half_repaired = access is :receiving | :erasing and damaged == 5
    for block in 0..8 {
      is_reached = 2 <= block < 6 and (damaged == 7 or (has_first and block < 4))
      expect ask("east", "client", "READ web {block} {page}") == match access {
        _ if is_half_repaired => "ERR half_repaired"
        _ if block == damaged => "ERR down"
        :sending if 2 <= block < 6 => noise(10 + block)
        :writing | :receiving if is_reached => noise(10 + block)
        :trimming | :erasing if is_reached => "\0".repeat(page)
        else => noise(block)
      }
    }
  })
}

test "a slow client's long write gets its reply, though its first piece met a damaged block" {
  with_noisy_blocks(() => {
    damage("east", noise(0))
    expect operate("east", "PROMOTE web") == "OK"
    host("east").run_function(() => {
      socket = tasks.limit_waits(5s, () => net.connect("127.0.0.1", 8090))
      var connection = listener.wrap_outgoing(socket.id(), 1m)
      connection.send("AUTH client{token_ending}\nWRITE web 0 {8 * page}\n")
      for block in 0..8 {
        connection.send(noise(10 + block))
        connection.flush()
        wait(10s)
      }

      expect connection.read_line(99) == "OK client" and connection.read_line(99) == "ERR down"
    })
  })
}

test "a damaged block in a fallback refuses a REVERT, and stops neither the repair nor the server" {
  with_noisy_blocks(() => {
    base = latest_version("west")
    expect write_on("east", 0, noises(10, 16)) == "OK"
    cut_sync(page)
    damage("west", noise(0))
    for request in ["REVERT web {base}", "SYNC web"] {
      since = checkpoint()
      expect operate("west", request)
        == if request == "SYNC web" { "OK received=4 copy=partial" } else { "ERR down" }

      // Once the repair has ended, that block's room is to be freed.
      wait(1s)
      expect since.was_logged(damage_line, host("west"))
    }

    wait(1m)
    expect contents_of("west", 6 * page) == noises(10, 16)
  })
}

test "a damaged copy is recovered from the other, into an empty folder" {
  with_noisy_blocks(() => {
    damage("east", noise(3))
    expect contents_of("east", 8 * page) == "ERR down" and operate("west", "PROMOTE web") == "OK"
    replace_disk(host("east"))
    expect operate("east", "CREATE web 8 {page}") == "OK"
    expect operate("east", "SYNC web") == "OK received=8 copy=full"
    expect contents_of("east", 8 * page) == noises(0, 8)
  })
}

// ## Room

// The size of the machine's files in MiB, apart from the room that its store holds back.
fn mib_used(machine: Str) -> Int {
  host(machine).edit_disk(disk => {
    var bytes = 0
    for path, file in disk.files {
      if not path.ends_with("room") { bytes += file.size }
    }

    bytes >> 20
  })
}

// Writes large blocks that the store can't compress, two to a MiB.
fn write_large(machine: Str, first: Int, blocks: Int) {
  expect write_on(machine, first, noises(first, first + large / page).repeat(blocks)) == "OK"
}

test "a trim's room comes back with no restart and no further write" {
  set_time_limit(120s)
  with_volume(80, large, () => {
    write_large("east", 0, 80)
    wait(2m)
    expect mib_used("east") == 40 and trim_on("east", 0, 16 * large) == "OK"
    wait(2m)
    expect mib_used("east") == 32 and operate("east", "STATUS web").contains("active=true")
  })
}

type Freeing = trimmed(first: Int, step: Int) | killed | rewritten | reverted | released

test "however blocks are freed, both copies soon take only the room of those that are left" {
  set_time_limit(5m)
  freeing: Freeing = each(
    :trimmed(0, 1),
    :trimmed(20, 1),
    :trimmed(48, 1),
    :trimmed(1, 4),
    :killed,
    :rewritten,
    :reverted,
    :released,
  )

  with_volume(64, large, batch_size: 16, () => {
    write_large("east", 0, 64)
    expect operate("east", "SYNC web") == "OK sent=64 copy=partial"
    base = latest_version("west")
    wait(2m)

    match freeing {
      :trimmed(first, step) => for i in 0..16 {
        expect trim_on("east", first + i * step, large) == "OK"
      }
      :killed => {
        expect trim_on("east", 0, 16 * large) == "OK"
        host("east").kill()
        host("east").start()
      }
      :rewritten | :reverted | :released => write_large("east", 1, 32)
    }

    if freeing is :reverted | :released {
      cut_sync_after(16)
      expect operate("west", "{if freeing is :reverted { "REVERT" } else { "RELEASE" }} web {base}")
        == "OK"
    } else {
      expect operate("east", "SYNC web").starts_with("OK sent=")
    }

    wait(3m)
    if freeing is :trimmed(_, _) | :killed {
      expect mib_used("east") == 24 and mib_used("west") == 24
    } else {
      expect mib_used("west") == 32
    }
  })
}

// Kills east once its repair has replaced at least that many of west's blocks.
fn cut_sync_after(blocks: Int) {
  host("west").set_disk_fault(:slow(1s))
  _ = tasks.all(
    () => operate("east", "SYNC web"),
    () => {
      while (fallback_of("west").cut_last('=').1?.to_int() else 0) < blocks { wait(500ms) }
      host("east").kill()
    },
  )

  host("west").set_disk_fault(:ok)
}
