// Runs two real servers, east and west, on simulated machines.
import net
import tasks
import server/listener
import server/scenarios { host }
import /src/batch
import /src/main as program
import /src/meeting
import /src/shape { Shape }
import ./common { field_of, token_ending, tokens }

// ## Requests

// Sends one request from the server's own machine, and returns the last line of the reply.
pub fn ask(machine: Str, role: Str, request: Str) -> Text {
  host(machine).run_function(() => {
    {
      socket = tasks.limit_waits(5s, () => net.connect("127.0.0.1", 8090))
      var connection = listener.wrap_outgoing(socket.id(), 1h)
      connection.send("AUTH {role}{token_ending}\n{request}\n")
      _ = connection.read_line(99)
      var reply = connection.read_line(1 << 16)
      if request.starts_with("READ") and reply.starts_with("OK") {
        reply = connection.read_line(1 << 20)
      }

      reply.utf8_lossy()
    } catch _ {
      "no reply"
    }
  })
}

pub fn operate(machine: Str, request: Str) -> Text { ask(machine, "operator", request) }

pub fn write_on(machine: Str, first: Int, bytes: Str) -> Text {
  ask(machine, "client", "WRITE web {first} {bytes.size}\n{bytes}")
}

pub fn trim_on(machine: Str, first: Int, size: Int) -> Text {
  ask(machine, "client", "TRIM web {first} {size}")
}

pub fn contents_of(machine: Str, size: Int = 16) -> Text {
  ask(machine, "client", "READ web 0 {size}").replace("\0", ".")
}

pub fn status_of(machine: Str, field: Str) -> Text {
  field_of(operate(machine, "STATUS web"), field)
}

pub fn fallback_of(machine: Str) -> Text { ask(machine, "client", "FALLBACK web") }

pub fn latest_version(machine: Str) -> Text {
  history = status_of(machine, "history")
  last = history.split(',').last() else panic("no version")
  if last == "-" { "blank:0" } else { last }
}

pub fn discard_request(loser: Str, winner: Str) -> Text {
  "DISCARD web {latest_version(loser)} {latest_version(winner)}"
}

// ## The servers

// The server sends `batch_size` blocks at a time.
pub fn command_line(peer: Str, batch_size: Int = 2, token_role: Str = "peer") -> Text {
  flags = "--listen 0.0.0.0:8090 --peer {peer}:8090 --batch {batch_size}"
  "{tokens} PEER_TOKEN={token_role}{token_ending} {flags}"
}

// Both have the volume "web", and east is active.
pub fn with_volume(blocks: Int, block_size: Int, batch_size: Int = 2, scenario: fn()) {
  scenarios.run(program.main, autostart: false, () => {
    for (machine, other) in [("east", "west"), ("west", "east")] {
      host(machine).start_service(command_line(other, batch_size))
      expect operate(machine, "CREATE web {blocks} {block_size}") == "OK"
    }

    expect operate("east", "PROMOTE web") == "OK"
    scenario()
  })
}

pub fn with_two_mirrors(scenario: fn()) { with_volume(8, 2, scenario) }

// Both copies have "base" in the first `written` of eight blocks.
pub fn with_synced_mirrors(written: Int = 8, scenario: fn()) {
  with_volume(8, 4, () => {
    expect write_on("east", 0, "base".repeat(written)) == "OK"
    expect operate("east", "SYNC web") == "OK sent={written} copy=partial"
    scenario()
  })
}

// ## Repairs that are cut off

// Presents the other machine's report, and returns once a repair is planned.
fn open_meeting(socket: net.ConnId, report: Str) -> listener.Connection {
  var connection = listener.wrap_outgoing(socket, 1m)
  connection.send("AUTH peer{token_ending}\nMEET web {report.trim_prefix("OK ")}\n")
  _ = connection.read_line(99)
  expect connection.read_line(999).starts_with("OK source=")
  connection
}

// Relays a repair from east, and hangs up just after east has had the confirmation of one batch.
pub fn cut_sync(block_size: Int = 4) {
  (east_report, west_report) = (operate("east", "STATUS web"), operate("west", "STATUS web"))
  host("relay").run_function(() => {
    to_east = tasks.limit_waits(5s, () => net.connect("east", 8090))
    to_west = tasks.limit_waits(5s, () => net.connect("west", 8090))
    var east = open_meeting(to_east.id(), west_report)
    var west = open_meeting(to_west.id(), east_report)
    header = meeting.read_message(edit east, "BATCH")
    shape = Shape { blocks: 8, block_size }
    size = batch.parse_header(header, shape)?.expected_size(shape) else panic("no batch")
    west.send(concat(["BATCH {header}\n", east.read_exact(size)]))
    expect west.read_line(99) == "OK"
    east.send("OK\n")
    _ = meeting.read_message(edit east, "BATCH")
  })
}

// Returns the version that west had before.
pub fn cut_repair() -> Text {
  version = latest_version("west")
  expect write_on("east", 0, "east".repeat(6)) == "OK"
  cut_sync()
  expect status_of("west", "missing") == "2-5"
  version
}
