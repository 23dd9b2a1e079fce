// Conflicts, and an operator's choice of the copy that loses.
import tasks
import server/scenarios { checkpoint, heal_network, host, partition, wait }
import ./helpers/common { back_up, replace_disk }
import ./helpers/one_server {
  blank_copy, Caller, contents, create_active_volume, list_block_3_as, meet, receive, send,
  send_batch, sign_in, start_sync, status, with_calling_server, with_server, write, written_copy,
}
import ./helpers/two_servers {
  contents_of, cut_sync, discard_request, fallback_of, latest_version, operate, status_of,
  with_synced_mirrors, with_two_mirrors, write_on,
}

with scenarios

// ## Conflicts

test "conflicting histories stop, and are logged for an operator" {
  with_server(() => {
    create_active_volume()
    expect write(0, "XX") == "OK"
    expect send("operator", "DEMOTE web") == "OK"
    since = checkpoint()
    expect meet(written_copy) == "ERR conflict"
    expect since.was_logged("volume web needs an operator: conflict")
    expect send_batch("history=a:1 changed=- blocks=0-1", "aabb") == "ERR malformed"
    expect contents() == "XX.............."
  })
}

test "writes on both sides of an outage are left alone until an operator chooses" {
  with_two_mirrors(() => {
    partition([host("west")])
    expect write_on("east", 0, "aa") == "OK"
    expect operate("east", "SYNC web") == "ERR peer_failed"
    expect operate("west", "PROMOTE web") == "OK" and write_on("west", 7, "XX") == "OK"

    heal_network()
    for machine in ["east", "west"] { expect operate(machine, "DEMOTE web") == "OK" }
    for machine in ["east", "west"] { expect operate(machine, "SYNC web") == "ERR conflict" }
    expect contents_of("east") == "aa.............." and contents_of("west") == "..............XX"

    // A choice doesn't cover a later write, and it can be taken back.
    choice = discard_request("west", "east")
    expect operate("west", choice) == "OK"
    expect operate("west", "PROMOTE web") == "OK" and write_on("west", 6, "YY") == "OK"
    expect operate("west", choice) == "ERR active"
    expect operate("west", "DEMOTE web") == "OK"
    expect operate("west", choice) == "ERR stale"
    expect operate("east", "SYNC web") == "ERR conflict"
    expect operate("west", discard_request("west", "east")) == "OK"
    expect operate("west", "KEEP web") == "OK"
    expect operate("east", "SYNC web") == "ERR conflict"

    expect operate("west", discard_request("west", "east")) == "OK"
    expect operate(each("east", "west"), "SYNC web").ends_with("=3 copy=partial")
    for machine in ["east", "west"] { expect contents_of(machine) == "aa.............." }
  })
}

test "a copy that has forgotten the last agreed turn is in conflict, whichever one calls" {
  with_two_mirrors(() => {
    caller = each("east", "west")
    expect write_on("east", 0, "aa") == "OK" and operate("east", "SYNC web").starts_with("OK")
    for _ in 0..256 {
      for request in ["DEMOTE web", "PROMOTE web"] { expect operate("east", request) == "OK" }
      expect write_on("east", 1, "bb") == "OK"
    }

    expect operate(caller, "SYNC web") == "ERR conflict"
    expect operate("west", discard_request("west", "east")) == "OK"
    expect operate(caller, "SYNC web").ends_with("=8 copy=full")
    expect contents_of("west") == "aabb............"
    expect operate(caller, "SYNC web") == "OK same"
  })
}

// ## The winner

// Each copy takes a write, and west is left on standby.
fn make_conflict() {
  expect operate("west", "PROMOTE web") == "OK"
  expect write_on("east", 0, "east") == "OK" and write_on("west", 1, "west") == "OK"
  expect operate("west", "DEMOTE web") == "OK"
}

test "a choice names its winner, outlasts a restart, and lets the winner go on writing" {
  with_synced_mirrors(() => {
    make_conflict()
    expect operate("west", "DISCARD web {latest_version("west")}") == "ERR malformed"
    expect operate("west", discard_request("west", "east")) == "OK"
    if each(false, true) {
      host("west").power_loss()
      host("west").start()
    }

    expect operate("west", "STATUS web").contains(" discards={latest_version("east")} ")
    expect write_on("east", 2, "more") == "OK"
    expect operate("east", "SYNC web") == "OK sent=3 copy=partial"
    expect contents_of("west", 12) == "eastbasemore"
    expect operate("west", "STATUS web").contains(" discards=false ")
  })
}

test "a copy that was chosen to lose doesn't lose to the winner's new disk" {
  with_synced_mirrors(() => {
    make_conflict()
    expect operate("west", discard_request("west", "east")) == "OK"
    report = operate("west", "STATUS web")

    replace_disk(host("east"))
    for request in ["CREATE web 8 4", "PROMOTE web"] { expect operate("east", request) == "OK" }
    expect write_on("east", 7, "new!") == "OK"
    for machine in ["east", "west"] { expect operate(machine, "SYNC web") == "ERR conflict" }
    expect contents_of("west", 32) == "basewest" + "base".repeat(6)
    expect operate("west", "STATUS web") == report

    expect operate("west", discard_request("west", "east")) == "OK"
    expect operate("east", "SYNC web") == "OK sent=8 copy=full"
    expect contents_of("west", 32) == "....".repeat(7) + "new!"
  })
}

test "a choice yields only to its winner, in the plan and again in the batch" {
  with_server(() => {
    create_active_volume()
    expect write(0, "aa") == "OK" and meet(blank_copy).ends_with("aa") and send("peer", "OK") == ""
    expect write(1, "XX") == "OK"
    expect send("operator", "DEMOTE web\nDISCARD web {status("history")} a:5") == "OK\nOK"
    report = send("operator", "STATUS web")

    winner = Caller { history: "a:5", changed: "0" }
    expect meet(Caller { ..winner, history: "a:4" }) == "ERR conflict"
    expect meet(winner) == "OK source=caller copy=full blocks=0-7"
    expect send("peer", "BATCH history=a:4 changed=- blocks=0-7 zeros=0-7") == "ERR conflict"
    expect send("operator", "STATUS web") == report and contents() == "aaXX............"

    old_form = Caller { ..winner, discards: "true" }
    expect meet(old_form) == "ERR malformed"
  })
}

// ## A winner that's only behind

// West writes "junk" to its first blocks in a turn of its own. Returns its version.
fn west_takes_over(blocks: Int) -> Text {
  expect operate("west", "PROMOTE web") == "OK"
    and write_on("west", 0, "junk".repeat(blocks)) == "OK"
  expect operate("west", "DEMOTE web") == "OK"
  latest_version("west")
}

test "a copy that's chosen to lose is overwritten by a winner that's behind it" {
  with_synced_mirrors(written: 6, () => {
    base = latest_version("east")
    if each(true, false) { expect operate("east", "DEMOTE web") == "OK" }
    expect operate("west", "DISCARD web {west_takes_over(1)} {base}") == "OK"
    (caller, verb) = each(("east", "sent"), ("west", "received"))
    expect operate(caller, "SYNC web") == "OK {verb}=1 copy=partial"
    for machine in ["east", "west"] { expect contents_of(machine, 4) == "base" }
    expect operate("west", "STATUS web").contains(" discards=false history={base} ")
    expect operate(caller, "SYNC web") == "OK same"
  })
}

test "a chosen copy that's ahead stops for a winner that isn't there, or is chosen too" {
  with_synced_mirrors(written: 6, () => {
    base = latest_version("east")
    expect operate("east", "DEMOTE web") == "OK"
    junk = west_takes_over(1)
    expect operate("west", "DISCARD web {junk} nope:7") == "OK"
    for machine in ["east", "west"] { expect operate(machine, "SYNC web") == "ERR conflict" }
    expect contents_of("east", 4) == "base" and contents_of("west", 4) == "junk"
    expect operate("west", "STATUS web").contains(" discards=nope:7 ")

    expect operate("west", "DISCARD web {junk} {base}") == "OK"
    expect operate("east", "DISCARD web {base} {junk}") == "OK"
    for machine in ["east", "west"] { expect operate(machine, "SYNC web") == "ERR conflict" }

    expect operate("west", "KEEP web") == "OK"
    expect operate("east", "SYNC web") == "OK received=1 copy=partial"
    for machine in ["east", "west"] { expect contents_of(machine, 4) == "junk" }
  })
}

test "a cut repair from a winner that's behind can be resumed or reverted" {
  with_synced_mirrors(written: 6, () => {
    base = latest_version("east")
    expect operate("east", "DEMOTE web") == "OK"
    junk = west_takes_over(6)
    expect operate("west", "DISCARD web {junk} {base}") == "OK"
    cut_sync()
    expect status_of("west", "missing") == "2-5"
      and fallback_of("west") == "OK version={junk} replaced=2"

    if each(false, true) {
      expect operate("west", "REVERT web {junk}") == "OK"
      expect contents_of("west", 24) == "junk".repeat(6)
      expect operate("west", "STATUS web").contains(" discards=false ")
    } else {
      expect operate("east", "SYNC web") == "OK sent=4 copy=partial"
      for machine in ["east", "west"] { expect contents_of(machine, 24) == "base".repeat(6) }
    }
  })
}

test "a restored backup that's named as the winner replaces the later copy in full" {
  with_synced_mirrors(written: 6, () => {
    base = latest_version("east")
    backup = back_up(host("east"))
    expect operate("east", "PROMOTE web") == "OK" and write_on("east", 0, "junk") == "OK"
    expect operate("east", "SYNC web") == "OK sent=1 copy=partial"

    replace_disk(host("east"), backup)
    expect operate("west", "DISCARD web {latest_version("west")} {base}") == "OK"
    expect operate("east", "SYNC web") == "OK sent=8 copy=full"
    for machine in ["east", "west"] { expect contents_of(machine, 4) == "base" }
  })
}

// ## A chosen copy as the source

test "a caller that was chosen to lose refuses a plan that has it as the source" {
  with_calling_server(() => {
    list_block_3_as("changed")
    expect send("operator", "DISCARD web {status("history")} blank:0") == "OK"
    start_sync()
    sign_in("operator-2")
    if each(false, true) { expect send("operator-2", "KEEP web") == "OK" }
    (report, since) = (send("client", "STATUS web"), checkpoint())
    expect send("called", "OK source=caller copy=partial blocks=3") == ""
    expect receive("operator") == "ERR conflict" and send("client", "STATUS web") == report
    expect since.was_logged("volume web needs an operator: conflict")
  })
}

test "a source that's chosen to lose during a repair sends no more, and its choice stands" {
  with_server(() => {
    create_active_volume()
    expect write(0, "XXXXXX") == "OK" and meet(blank_copy).ends_with("blocks=0-1 zeros=-\nXXXX")
    expect send("operator", "DEMOTE web\nDISCARD web {status("history")} blank:0") == "OK\nOK"
    expect send("peer", "OK") == "ERR conflict" and status("discards") == "blank:0"
  })
}

test "a repair that a DISCARD stopped can be finished after a KEEP, or undone after a REVERT" {
  with_synced_mirrors(written: 6, () => {
    base = latest_version("east")
    expect write_on("east", 0, "east".repeat(6)) == "OK"
    host("west").set_disk_fault(:slow(2s))
    (reply, _) = tasks.all(
      () => operate("east", "SYNC web"),
      () => {
        wait(1s)  // West hasn't confirmed the first batch yet.
        for request in ["DEMOTE web", discard_request("east", "west")] {
          expect operate("east", request) == "OK"
        }
      },
    )

    expect reply == "ERR conflict"
    expect status_of("west", "missing") == "2-5" and status_of("east", "discards") == base
    expect operate("east", "SYNC web") == "ERR half_repaired"

    (machine, request, outcome, bytes) = each(
      ("east", "KEEP web", "OK sent=4 copy=partial", "east"),
      ("west", "REVERT web {base}", "OK received=8 copy=full", "base"),
    )
    expect operate(machine, request) == "OK" and operate("east", "SYNC web") == outcome
    for reader in ["east", "west"] { expect contents_of(reader, 24) == bytes.repeat(6) }
  })
}

// ## The end of a choice

test "a meeting that finds nothing to copy ends either copy's choice to discard" {
  with_two_mirrors(() => {
    expect operate("east", "DEMOTE web") == "OK"
    for machine in ["east", "west"] {
      expect operate(machine, "DISCARD web blank:0 blank:0") == "OK"
    }

    expect operate("east", "SYNC web") == "OK same"
    for machine in ["east", "west"] {
      expect operate(machine, "STATUS web").contains("discards=false")
    }
  })
}

test "a meeting doesn't end a choice to give up a write that it never saw" {
  with_calling_server(() => {
    create_active_volume()
    is_same = each(false, true)
    if not is_same { expect write(0, "aa") == "OK" }
    start_sync()
    if not is_same {
      expect send("called", "OK source=caller copy=partial blocks=0") != ""
    }

    sign_in("operator-2")
    expect write(0, "XX") == "OK"
    expect send("operator-2", "DEMOTE web\nDISCARD web {status("history", "client")} blank:0")
      == "OK\nOK"
    expect send("called", if is_same { "OK same" } else { "OK" }) == ""
    expect receive("operator").starts_with("OK") and status("discards") == "blank:0"
  })
}
