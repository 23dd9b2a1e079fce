// Runs the real main on a simulated network, disk and clock. The test plays its clients, its
// operators and the other mirror.
import server/scenarios { connect_to, listen_at, main_host, power_loss, start, write_bytes }
import /src/main as program
import ./common { field_of, take_free_space, token_ending, tokens }

// ## Connections

// Sends a request on the named connection, which stays open. Returns the reply, which is empty if
// there wasn't one.
pub fn send(connection: Str, request: Str, timeout: Duration = 10s) -> Text {
  write_bytes(connection, "{request}\n", timeout).bytes().utf8_lossy().trim_end()
}

pub fn receive(connection: Str) -> Text {
  write_bytes(connection, "", 1s).bytes().utf8_lossy().trim_end()
}

// Opens a new connection, whose name is a role with or without a label, as in "client-2".
pub fn sign_in(connection: Str) {
  role = connection.cut('-').0
  connect_to(connection, 8090)
  expect send(connection, "AUTH {role}{token_ending}") == "OK {role}"
}

pub fn sign_everyone_in() {
  for role in ["operator", "client", "peer"] { sign_in(role) }
}

// ## The server

// The server saves and sends two blocks at a time.
pub fn with_server(scenario: fn()) {
  scenarios.run(
    program.main,
    settings: [tokens, "--listen", "127.0.0.1:8090", "--batch", "2"],
    () => {
      sign_everyone_in()
      scenario()
    },
  )
}

pub fn with_calling_server(scenario: fn()) {
  flags: List<Text> = ["--listen", "127.0.0.1:8090", "--batch", "2", "--peer", "127.0.0.1:9000"]
  scenarios.run(program.main, settings: [tokens, "PEER_TOKEN=secret"] + flags, () => {
    sign_everyone_in()
    scenario()
  })
}

pub fn crash_and_restart() {
  power_loss()
  start([])
  sign_everyone_in()
}

// Uses up the free space, and leaves the room that the store holds back.
pub fn fill_disk() {
  expect send("operator", "CREATE mail 1 2\nPROMOTE mail") == "OK\nOK"
  take_free_space(main_host())
  while send("client", "WRITE mail 0 2\nmm") == "OK" {}
  sign_in("client")
}

// ## The volume

// Makes the volume "web", of eight 2-byte blocks, and makes this copy the active one.
pub fn create_active_volume() {
  for request in ["CREATE web 8 2", "PROMOTE web"] { expect send("operator", request) == "OK" }
}

pub fn write(first: Int, bytes: Str) -> Text {
  send("client", "WRITE web {first} {bytes.size}\n{bytes}")
}

pub fn trim(first: Int, size: Int) -> Text { send("client", "TRIM web {first} {size}") }

// Returns the whole volume with a dot for each zero, or else the error.
pub fn contents(connection: Str = "client") -> Text {
  send(connection, "READ web 0 16").trim_prefix("OK 16\n").replace("\0", ".")
}

// Returns one field of the volume's status.
pub fn status(field: Str, connection: Str = "operator") -> Text {
  field_of(send(connection, "STATUS web"), field)
}

// ## Meetings, with the test as the caller

// The report that the test presents. By default it's that of a new copy on standby.
pub data Caller {
  blocks: Int = 8,
  block_size: Int = 2,
  active: Bool = false,
  discards: Text = "false",
  history: Text = "-",
  agreed: Text = "blank:0",
  changed: Text = "-",
  writing: Text = "-",
  missing: Text = "-",
  id: Text? = none,
}

pub const blank_copy: Caller = Caller {}
pub const written_copy: Caller = Caller { history: "a:1", changed: "0-3" }

pub fn Caller.report(self) -> Text {
  "blocks={@blocks} block_size={@block_size} active={@active} discards={@discards} "
    + "history={@history} agreed={@agreed} changed={@changed} writing={@writing} missing={@missing}"
}

pub fn Caller.request(self) -> Text {
  "MEET web {@report()}" + if @id is some(id) { " server={id}" } else { "" }
}

pub fn meet(caller: Caller, connection: Str = "peer", timeout: Duration = 10s) -> Text {
  send(connection, caller.request(), timeout)
}

pub fn send_batch(fields: Str, bytes: Str, connection: Str = "peer") -> Text {
  write_bytes(connection, "BATCH {fields} zeros=-\n{bytes}", 10s).bytes().utf8_lossy().trim_end()
}

// ## Meetings, with the test as the mirror that's called

// Sends a SYNC, and leaves the server waiting for the answer to its MEET.
pub fn start_sync() {
  listen_at("called", 9000)
  expect send("operator", "SYNC web") == ""
  expect receive("called") == "AUTH secret"
  (report, id) = send("called", "OK peer").cut_text(" server=")
  expect report == "MEET web {send("client", "STATUS web").trim_prefix("OK ")}"
    and id?.strip_prefix("waits_")?.size == 32
}

// Returns what the server sends after that answer.
pub fn sync_and_answer(answer: Str) -> Text {
  start_sync()
  send("called", answer)
}

// ## States to test from

// Leaves the copy on standby, with block 3 in just this one of its maps.
pub fn list_block_3_as(map: Str) {
  create_active_volume()
  if map == "changed" { expect write(3, "XX") == "OK" }
  if map == "writing" { expect send("client", "WRITE web 1 6\nXXXX") == "" }
  crash_and_restart()
  if map == "missing" {
    expect meet(written_copy).starts_with("OK source=caller")
    expect send_batch("history=a:1 changed=- blocks=0-2", "aabbcc") == "OK"
  }

  expect status(map).ends_with("3")
}

pub type Interruption = promote | demote | discard | repair

pub fn interrupt(interruption: Interruption) {
  match interruption {
    :promote => _ = send("operator", "PROMOTE web")
    :demote => _ = send("operator", "DEMOTE web")
    :discard => _ = send("operator", "DISCARD web {status("history").replace("-", "blank:0")} a:1")
    :repair => if meet(written_copy).starts_with("OK source=caller") {
      expect send_batch("history=a:1 changed=- blocks=0-3", "aabbccdd") == "OK"
    }
  }
}

pub const rewritten_copy: Caller = Caller { history: "a:2", agreed: "a:1", changed: "0-7" }

// Leaves the copy half-repaired, with a fallback at a:1 whose six replaced blocks take three steps
// to put back. Returns the report that it had when it was whole.
pub fn replace_six_blocks() -> Text {
  expect send("operator", "CREATE web 8 2") == "OK"
  expect meet(written_copy).starts_with("OK source=caller")
  expect send_batch("history=a:1 changed=- blocks=0-3", "aabbccdd") == "OK"
  report = send("operator", "STATUS web")
  expect meet(rewritten_copy) == "OK source=caller copy=partial blocks=0-7"
  expect send_batch("history=a:2 changed=- blocks=0-5", "X".repeat(12)) == "OK"
  report
}
