// Meetings that overlap.
import tasks
import server/scenarios { host, kill, listen_at, set_disk_fault, start, wait, write_bytes }
import ./helpers/one_server {
  Caller, contents, crash_and_restart, create_active_volume, meet, receive, send, send_batch,
  sign_everyone_in, sign_in, start_sync, status, with_calling_server, with_server, written_copy,
}
import ./helpers/two_servers { contents_of, operate, with_two_mirrors, write_on }

with scenarios

// ## In the same direction

test "both mirrors can call at once while a client writes" {
  with_two_mirrors(() => {
    expect write_on("east", 0, "aabbccdd") == "OK"
    (from_east, from_west, written) = simulate(
      only: [],
      () => tasks.all(
        () => operate("east", "SYNC web"),
        () => operate("west", "SYNC web"),
        () => write_on("east", 0, "XX"),
      ),
    )

    expect written == "OK" and (from_east.starts_with("OK") or from_west.starts_with("OK"))
    expect contents_of("west") is "aabbccdd........" | "XXbbccdd........"
    expect operate("east", "SYNC web").starts_with("OK")
    expect contents_of("west") == "XXbbccdd........"
  })
}

test "a repair finishes though a broken meeting's batch is still being saved" {
  with_two_mirrors(() => {
    expect write_on("east", 0, "aabbccdd") == "OK"
    host("west").set_disk_fault(:slow(3s))
    _ = tasks.all(
      () => operate("east", "SYNC web"),
      () => {
        wait(500ms)
        host("east").kill()
        host("east").start()
      },
    )

    expect operate("east", "SYNC web") == "OK sent=4 copy=partial"
    expect contents_of("west") == "aabbccdd........"
  })
}

test "when two meetings send batches at once, only one lands" {
  with_server(() => {
    expect send("operator", "CREATE web 8 2") == "OK"
    for caller in ["peer-old", "peer-new"] {
      sign_in(caller)
      expect meet(written_copy, caller).starts_with("OK source=caller")
    }

    replies = simulate(
      only: [],
      () => tasks.all(
        () => send_batch("history=a:1 changed=- blocks=0-3", "aabbccdd", "peer-old"),
        () => send_batch("history=a:2 changed=0 blocks=0-3", "XXbbccdd", "peer-new"),
      ),
    )

    expect (replies, status("history"), contents()) is (
      ("OK", "ERR stale"),
      "a:1",
      "aabbccdd........",
    ) | (("ERR stale", "OK"), "a:2", "XXbbccdd........")
  })
}

test "a SYNC meets three times before it says that the plan is stale" {
  with_calling_server(() => {
    create_active_volume()
    for i in 0..3 { listen_at("called-{i}", 9000) }
    expect send("operator", "SYNC web") == ""
    for i in 0..3 {
      expect receive("called-{i}") == "AUTH secret"
      expect send("called-{i}", "OK peer\nERR stale").starts_with("MEET web")
    }

    expect receive("operator") == "ERR stale"
  })
}

// ## In opposite directions

test "two crashed copies that call each other at once don't both end up half-repaired" {
  with_calling_server(() => {
    create_active_volume()
    expect send("client", "WRITE web 1 10\naabb") == ""
    crash_and_restart()

    // The other copy came from a backup of this one, so each is the source when it's called.
    history = status("history")
    start_sync()
    expect meet(Caller { history, changed: "1-2", writing: "1-5" })
      .starts_with("OK source=server copy=partial blocks=1-5\nBATCH")

    // The store rolls back after a failed sync, and mustn't forget that this copy is a source.
    if each(false, true) {
      sign_in("operator-2")
      set_disk_fault(:error)
      expect send("operator-2", "CREATE mail 8 2") == "ERR down"
      set_disk_fault(:ok)
      sign_in("operator-2")
      expect send("operator-2", "CREATE news 8 2") == "OK"
    }

    expect send("called", "OK source=server copy=partial blocks=1-5") == ""
    expect send_batch("history={history} changed=- blocks=1-2", "aabb", "called") == ""
    expect contents() == "..aabb.........."
  })
}

// Plans two repairs between equal copies, and returns the connection and the message that begin
// each. This copy is the target of the first, and the source of the second.
fn plan_opposite_repairs() -> [(Text, Text); 2] {
  create_active_volume()
  expect send("client", "WRITE web 1 10\naabb") == ""
  crash_and_restart()
  history = status("history")

  start_sync()
  expect meet(Caller { history, changed: "1-2" }) == "OK source=caller copy=partial blocks=1-5"
  [
    ("peer", "BATCH history={history} changed=- blocks=1-2 zeros=-\naabb"),
    ("called", "OK source=caller copy=partial blocks=1-5\n"),
  ]
}

test "whatever the disk does while opposite repairs begin, a copy isn't both source and target" {
  with_calling_server(() => {
    var steps = plan_opposite_repairs()
    if each(false, true) { steps.reverse() }

    var replies = ""
    for (connection, message) in steps {
      set_disk_fault(each(:ok, :error, :error_after(1), :full, :slow(3s)), optional: true)
      replies += write_bytes(connection, message, 1s).bytes().utf8_lossy()
    }

    wait(10s)
    replies += receive("called")

    // Unlike a power failure, this keeps what was written and not synced.
    kill()
    set_disk_fault(:ok)
    start([])
    sign_everyone_in()
    if replies.contains("BATCH") { expect contents() == "..aabb.........." }
    if steps[0].0 == "called" { expect replies.contains("BATCH") }
  })
}

test "a source whose syncs fail refuses only while its disk may hold a batch that failed" {
  with_calling_server(() => {
    [as_target, as_source] = plan_opposite_repairs()
    set_disk_fault(:error)

    // Once the store knows of the fault, it doesn't write the batch at all.
    (is_noticed_first, is_mended) = (each(false, true), each(false, true))
    if is_noticed_first {
      sign_in("operator-2")
      expect send("operator-2", "CREATE mail 8 2") == "ERR down"
    }

    expect send(as_target.0, as_target.1) == "ERR down"
    if is_mended { set_disk_fault(:ok) }
    wait(5s)
    expect send(as_source.0, as_source.1).starts_with("BATCH") == (is_noticed_first or is_mended)
  })
}
