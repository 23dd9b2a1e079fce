// Meetings, and the repairs that they plan.
import server/scenarios { close, host, listen_at, main_host, wait }
import ./helpers/common { back_up, replace_disk }
import ./helpers/one_server {
  blank_copy, Caller, contents, crash_and_restart, create_active_volume, interrupt, list_block_3_as,
  meet, receive, send, send_batch, sign_everyone_in, sign_in, start_sync, status, sync_and_answer,
  with_calling_server, with_server, write, written_copy,
}
import ./helpers/two_servers {
  command_line, contents_of, operate, with_synced_mirrors, with_two_mirrors, write_on,
}

with scenarios

// ## An ordinary repair

test "the copy that's ahead is the source, whichever one calls" {
  with_two_mirrors(() => {
    caller = each("east", "west")
    expect write_on("east", 1, "aabbcc") == "OK"
    expect operate(caller, "SYNC web")
      == "OK {if caller == "east" { "sent" } else { "received" }}=3 copy=partial"
    expect contents_of("west") == "..aabbcc........"
    expect operate(caller, "SYNC web") == "OK same"

    expect operate("west", "PROMOTE web") == "OK" and write_on("west", 2, "XX") == "OK"
    expect operate(caller, "SYNC web") == "ERR active"
    expect operate("east", "DEMOTE web") == "OK"
    expect operate(caller, "SYNC web").ends_with("=1 copy=partial")
    expect contents_of("east") == "..aaXXcc........"
  })
}

test "a caller that's behind gets the changes, its crash region, and the writes made meanwhile" {
  with_server(() => {
    create_active_volume()
    expect write(1, "aabb") == "OK"
    turn = status("history").cut(':').0
    expect meet(Caller { writing: "7" })
      == "OK source=server copy=partial blocks=1-2,7\n"
        + "BATCH history={turn}:1 changed=- blocks=1-2 zeros=-\naabb"

    expect write(1, "XX") == "OK"
    expect send("peer", "OK") == "BATCH history={turn}:2 changed=1 blocks=1,7 zeros=7\nXX"
    expect status("agreed") == "{turn}:1" and status("changed") == "1"
    expect send("peer", "OK") == ""
    expect status("agreed") == "{turn}:2" and status("changed") == "-"
    expect meet(blank_copy).starts_with("OK source=server copy=full blocks=0-7\n")
  })
}

test "the source goes on past its plan to send the writes made meanwhile" {
  with_server(() => {
    create_active_volume()
    expect write(0, "aabbcc") == "OK"
    expect meet(blank_copy).ends_with("blocks=0-1 zeros=-\naabb")
    expect write(6, "XXYY") == "OK"
    expect send("peer", "OK").ends_with("changed=6-7 blocks=2,6 zeros=-\nccXX")
    expect send("peer", "OK").ends_with("changed=- blocks=7 zeros=-\nYY")
  })
}

test "the target goes on past its plan to take the writes made meanwhile" {
  with_server(() => {
    expect send("operator", "CREATE web 8 2") == "OK"
    expect meet(written_copy).starts_with("OK source=caller")
    expect send_batch("history=a:2 changed=7 blocks=0-3", "aabbccdd") == "OK"
    expect contents() == "ERR half_repaired"
    expect send_batch("history=a:2 changed=- blocks=7", "XX") == "OK"
    expect contents() == "aabbccdd......XX"
  })
}

test "a write that comes after the caller's report stays in its map, or else is sent" {
  with_calling_server(() => {
    create_active_volume()
    start_sync()
    expect write(0, "XX") == "OK"
    expect send("called", "OK same") == "" and receive("operator") == "OK same"
    expect status("changed") == "0"

    start_sync()
    expect write(5, "YY") == "OK"
    sent = send("called", "OK source=caller copy=partial blocks=0")
    expect sent.ends_with("changed=5 blocks=0,5 zeros=-\nXXYY")
  })
}

test "a write that comes after the caller's report isn't overwritten by that meeting" {
  with_calling_server(() => {
    expect send("operator", "CREATE web 8 2") == "OK"
    start_sync()
    sign_in("operator-2")
    expect send("operator-2", "PROMOTE web") == "OK" and write(5, "XX") == "OK"

    // Even this choice isn't enough, since the plan was made without the write's block.
    expect send("operator-2", "DEMOTE web\nDISCARD web {status("history", "client")} a:1")
      == "OK\nOK"
    expect send("called", "OK source=server copy=partial blocks=0") == ""
    expect send_batch("history=a:1 changed=- blocks=0", "aa", "called") == ""
    expect contents() == "..........XX...."
  })
}

// ## A repair that's cut off

test "a repair resumes after a power failure, and until it ends the copy can't be used" {
  with_server(() => {
    expect send("operator", "CREATE web 8 2") == "OK"
    expect meet(written_copy) == "OK source=caller copy=partial blocks=0-3"
    expect send_batch("history=a:1 changed=- blocks=0-1", "aabb") == "OK"

    crash_and_restart()
    expect contents() == "ERR half_repaired"
    expect send("operator", "PROMOTE web") == "ERR half_repaired"
    expect meet(blank_copy) == "ERR half_repaired"

    repaired = Caller { history: "a:1", agreed: "a:1" }
    expect meet(repaired) == "OK source=caller copy=partial blocks=2-3"
    expect send_batch("history=a:1 changed=- blocks=2-3", "ccdd") == "OK"
    expect contents() == "aabbccdd........"
    expect meet(repaired) == "OK same"
  })
}

test "the source keeps its map until the target confirms a batch" {
  with_calling_server(() => {
    (answer, reply) = each(("ERR active", "ERR active"), ("OK but", "ERR peer_failed"))
    list_block_3_as("changed")
    expect sync_and_answer("OK source=caller copy=partial blocks=3").ends_with("zeros=-\nXX")
    expect send("called", answer) == "" and receive("operator") == reply
    expect status("agreed") == "blank:0" and status("changed") == "3"
  })
}

test "whatever fails, a confirmed batch is kept, and the repair can be finished" {
  with_server(() => {
    expect send("operator", "CREATE web 8 2") == "OK"
    expect meet(written_copy).starts_with("OK source=caller")
    reply = simulate(() => send_batch("history=a:1 changed=- blocks=0-1", "aabb"))

    wait(5s)  // A slow disk may still be saving what a broken connection sent.
    sign_everyone_in()
    if status("history") == "-" {
      expect reply != "OK" and contents() == "................"
      return
    }

    expect meet(Caller { history: "a:1", agreed: "a:1" }).ends_with("blocks=2-3")
    expect send_batch("history=a:1 changed=- blocks=2-3", "ccdd") == "OK"
    expect contents() == "aabbccdd........"
  })
}

test "whatever fails during a repair, no mixture is ever read, and the next one finishes it" {
  set_time_limit(120s)
  with_two_mirrors(() => {
    caller = each("east", "west")
    expect write_on("east", 0, "aabbccdd") == "OK"
    reply = simulate(() => operate(caller, "SYNC web"))

    if reply.starts_with("OK") { expect contents_of("west") == "aabbccdd........" }
    expect contents_of("west") is "................" | "ERR half_repaired" | "aabbccdd........"
    expect operate(caller, "SYNC web").starts_with("OK")
    for machine in ["east", "west"] { expect contents_of(machine) == "aabbccdd........" }
  })
}

// ## A peer that says something wrong

test "a caller whose map has a write that its history lacks isn't overwritten" {
  with_server(() => {
    create_active_volume()
    expect write(0, "XX") == "OK"
    expect meet(Caller { changed: "3" }) == "ERR malformed"
  })
}

test "a batch that's older than the one before it is refused" {
  with_server(() => {
    expect send("operator", "CREATE web 8 2") == "OK"
    expect meet(written_copy).starts_with("OK source=caller")
    expect send_batch("history=a:2 changed=0 blocks=0-1", "XXbb") == "OK"
    expect send_batch("history=a:1 changed=- blocks=0-3", "aabbccdd") == "ERR conflict"
    expect status("missing") == "2-3"
  })
}

test "a batch that's malformed or cut short leaves the copy untouched" {
  with_server(() => {
    (fields, reply) = each(
      ("history=a:1 blocks=0-1", "ERR malformed"),
      ("history=a:1 changed=8 blocks=0-1", "ERR malformed"),
      ("history=a:1 changed=- blocks=7-8", "ERR malformed"),
      ("history=a:1 changed=- blocks=0-2", ""),
    )
    expect send("operator", "CREATE web 8 2") == "OK"
    expect meet(written_copy).starts_with("OK source=caller")
    expect send_batch(fields, "aabb") == reply

    close("peer")
    expect send("operator", "STATUS web") == "OK {blank_copy.report()}"
    expect contents() == "................"
  })
}

test "the caller refuses a plan that leaves out a block of its own report" {
  with_calling_server(() => {
    list_block_3_as(each("changed", "writing", "missing"))
    report = send("client", "STATUS web")
    expect sync_and_answer("OK source={each("caller", "server")} copy=partial blocks=0-2,4-7") == ""
    expect receive("operator") == "ERR peer_failed"
    expect send("client", "STATUS web") == report
  })
}

test "a caller that crashed or is half-repaired doesn't believe that the copies are the same" {
  with_calling_server(() => {
    list_block_3_as(each("writing", "missing"))
    report = send("client", "STATUS web")
    expect sync_and_answer("OK same") == "" and receive("operator") == "ERR peer_failed"
    expect send("client", "STATUS web") == report
  })
}

test "a restored backup is told from a caller's torn block only if that was counted as a write" {
  with_server(() => {
    (version, changed, answer) =
      each(("a:2", "6", "OK source=caller copy=full blocks=0-7"), ("a:1", "-", "OK same"))
    expect send("operator", "CREATE web 8 2") == "OK"
    expect meet(Caller { active: true, history: "a:1", changed: "6" })
      == "OK source=caller copy=partial blocks=6"
    expect send_batch("history=a:1 changed=- blocks=6", "aa") == "OK"

    backup = back_up(main_host())
    sign_everyone_in()
    expect meet(Caller { active: true, history: "a:1", agreed: "a:1", writing: "6" })
      == "OK source=caller copy=partial blocks=6"
    expect send_batch("history={version} changed={changed} blocks=6", "XX") == "OK"

    replace_disk(main_host(), backup)
    sign_everyone_in()
    expect meet(Caller { active: true, history: version, agreed: version }) == answer
    expect contents() == "............aa.."
  })
}

// ## A server that calls itself

test "a server whose peer is itself says so, and keeps its changed blocks" {
  with_synced_mirrors(() => {
    host("east").kill()
    _ = host("east").start_command(command_line(each("east", "127.0.0.1")))
    wait(1s)
    expect operate("east", "PROMOTE web") == "OK" and write_on("east", 2, "self") == "OK"
    report = operate("east", "STATUS web")
    expect operate("east", "SYNC web") == "ERR self_peer"
    expect operate("east", "STATUS web") == report and report.contains(" changed=2 ")

    host("east").kill()
    host("east").start()
    expect operate("east", "SYNC web") == "OK sent=1 copy=partial"
  })
}

test "a server that starts from a copy of the other's data is a different server" {
  with_synced_mirrors(() => {
    replace_disk(host("west"), back_up(host("east")))
    for machine in ["east", "west"] { expect operate(machine, "SYNC web") == "OK same" }
  })
}

test "whatever state a copy is in, a call that's relayed back to its server changes nothing" {
  with_calling_server(() => {
    list_block_3_as(each("changed", "writing", "missing"))
    interrupt(each(:promote, :demote, :discard))
    report = send("operator", "STATUS web")

    // The relay passes on what it's sent, over a connection of its own.
    listen_at("called", 9000)
    expect send("operator", "SYNC web") == "" and receive("called") == "AUTH secret"
    sign_in("peer-relay")
    answer = send("peer-relay", send("called", "OK peer"))
    expect send("called", answer) == "" and receive("operator") == "ERR self_peer"
    expect send("operator", "STATUS web") == report
  })
}
