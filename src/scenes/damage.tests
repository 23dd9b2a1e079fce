// Blocks that are damaged on a server's disk.
import net
import sim
import tasks
import server/listener
import server/scenarios { checkpoint, host, wait }
import ./helpers/common { noise, noises, page, replace_disk, token_ending }
import ./helpers/two_servers {
  ask, contents_of, cut_sync, latest_version, operate, trim_on, with_volume, write_on,
}

with scenarios

// Both copies have noise in each of eight blocks.
fn with_noisy_blocks(scenario: fn()) {
  with_volume(8, page, () => {
    for block in 0..8 { expect write_on("east", block, noise(block)) == "OK" }
    expect operate("east", "SYNC web") == "OK sent=8 copy=partial"
    scenario()
  })
}

// Flips a bit of those bytes in the machine's files, while its server is stopped.
fn damage(machine: Str, bytes: Str) {
  wait(2m)  // The store has moved them out of its log by then.
  host(machine).send_sigterm()
  flipped = host(machine).edit_disk(disk => {
    var count = 0
    for _, edit file in disk.files {
      at = file.find_bytes(bytes.first_bytes(40)) else continue
      file[at] ^= 1
      count += 1
    }

    count
  })

  expect flipped == 1
  sim.allow_panics(20)  // That's how the store ends a read of a damaged row.
  host(machine).start()
}

const damage_line = "volume web's stored data is damaged"

test "a write to a damaged block gets ERR down, and the log names the volume" {
  with_noisy_blocks(() => {
    damage("east", noise(3))
    since = checkpoint()
    expect operate("east", "PROMOTE web") == "OK" and write_on("east", 3, noise(99)) == "ERR down"
    expect since.was_logged(damage_line, host("east"))
    expect operate("east", "STATUS web").starts_with("OK")
  })
}

test "a standby that has to replace a damaged block says so, though OK same doesn't look" {
  with_noisy_blocks(() => {
    damage("west", noise(3))
    since = checkpoint()
    expect operate("west", "SYNC web") == "OK same" and write_on("east", 3, noise(99)) == "OK"
    (caller, reply) = each(("west", "ERR down"), ("east", "ERR peer_failed"))
    expect operate(caller, "SYNC web") == reply and since.was_logged(damage_line, host("west"))
    expect operate("west", "STATUS web").starts_with("OK")
  })
}

type Access = reading | writing | trimming | sending | receiving | erasing

// Has east do that to blocks 2 to 5, in two pieces or batches, and returns its reply.
fn access_east(access: Access) -> Text {
  match access {
    :reading => ask("east", "client", "READ web 2 {4 * page}").replace(noises(2, 6), "OK")
    :writing => write_on("east", 2, noises(12, 16))
    :trimming => trim_on("east", 2, 4 * page)
    :sending | :receiving | :erasing => operate("east", "SYNC web")
  }
}

test "whatever a request does to a damaged block, it gets ERR down, and no read gets a wrong byte" {
  set_time_limit(120s)
  (access, damaged) = (each(Access.all), each(2, 5, 7))
  with_noisy_blocks(() => {
    if access is :receiving | :erasing { expect operate("west", "PROMOTE web") == "OK" }

    if access is :sending { expect write_on("east", 2, noises(12, 16)) == "OK" }
    if access is :receiving { expect write_on("west", 2, noises(12, 16)) == "OK" }
    if access is :erasing { expect trim_on("west", 2, 4 * page) == "OK" }
    damage("east", noise(if access is :sending and damaged < 6 { 10 + damaged } else { damaged }))
    if access is :writing | :trimming { expect operate("east", "PROMOTE web") == "OK" }

    since = checkpoint()
    reply = access_east(access)
    expect if damaged < 6 { reply == "ERR down" } else { reply.starts_with("OK") }
    expect since.was_logged(damage_line, host("east")) == (damaged < 6)

    // The first piece or batch has landed, unless the damage was in it. A trim reads a little
    // ahead.
    has_first = damaged == 5 and access is not :trimming
    is_half_repaired = access is :receiving | :erasing and damaged == 5
    for block in 0..8 {
      is_reached = 2 <= block < 6 and (damaged == 7 or (has_first and block < 4))
      expect ask("east", "client", "READ web {block} {page}") == match access {
        _ if is_half_repaired => "ERR half_repaired"
        _ if block == damaged => "ERR down"
        :sending if 2 <= block < 6 => noise(10 + block)
        :writing | :receiving if is_reached => noise(10 + block)
        :trimming | :erasing if is_reached => "\0".repeat(page)
        else => noise(block)
      }
    }
  })
}

test "a slow client's long write gets its reply, though its first piece met a damaged block" {
  with_noisy_blocks(() => {
    damage("east", noise(0))
    expect operate("east", "PROMOTE web") == "OK"
    host("east").run_function(() => {
      socket = tasks.limit_waits(5s, () => net.connect("127.0.0.1", 8090))
      var connection = listener.wrap_outgoing(socket.id(), 1m)
      connection.send("AUTH client{token_ending}\nWRITE web 0 {8 * page}\n")
      for block in 0..8 {
        connection.send(noise(10 + block))
        connection.flush()
        wait(10s)
      }

      expect connection.read_line(99) == "OK client" and connection.read_line(99) == "ERR down"
    })
  })
}

test "a damaged block in a fallback refuses a REVERT, and stops neither the repair nor the server" {
  with_noisy_blocks(() => {
    base = latest_version("west")
    expect write_on("east", 0, noises(10, 16)) == "OK"
    cut_sync(page)
    damage("west", noise(0))
    for request in ["REVERT web {base}", "SYNC web"] {
      since = checkpoint()
      expect operate("west", request)
        == if request == "SYNC web" { "OK received=4 copy=partial" } else { "ERR down" }

      // Once the repair has ended, that block's room is to be freed.
      wait(1s)
      expect since.was_logged(damage_line, host("west"))
    }

    wait(1m)
    expect contents_of("west", 6 * page) == noises(10, 16)
  })
}

test "a damaged copy is recovered from the other, into an empty folder" {
  with_noisy_blocks(() => {
    damage("east", noise(3))
    expect contents_of("east", 8 * page) == "ERR down" and operate("west", "PROMOTE web") == "OK"
    replace_disk(host("east"))
    expect operate("east", "CREATE web 8 {page}") == "OK"
    expect operate("east", "SYNC web") == "OK received=8 copy=full"
    expect contents_of("east", 8 * page) == noises(0, 8)
  })
}

test "a source whose damage stops its repair hands over every other block by reads and writes" {
  with_noisy_blocks(() => {
    base = latest_version("west")
    expect write_on("east", 0, noises(10, 18)) == "OK"
    damage("east", noise(15))
    expect operate("east", "SYNC web") == "ERR down"
    for request in ["REVERT web {base}", "PROMOTE web"] { expect operate("west", request) == "OK" }
    for block in 0..8 {
      bytes = ask("east", "client", "READ web {block} {page}")
      if block == 5 {
        expect bytes == "ERR down"
      } else {
        expect write_on("west", block, bytes) == "OK"
      }
    }

    replace_disk(host("east"))
    expect operate("east", "CREATE web 8 {page}") == "OK"
    expect operate("east", "SYNC web") == "OK received=8 copy=full"
    for machine in ["east", "west"] {
      expect contents_of(machine, 8 * page) == noises(10, 15) + noise(5) + noises(16, 18)
    }
  })
}
