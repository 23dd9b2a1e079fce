// Going back to a fallback.
import tasks
import server/scenarios { checkpoint, close, host, set_disk_fault, wait }
import /src/block_map
import ./helpers/one_server {
  Caller, contents, crash_and_restart, meet, receive, replace_six_blocks, rewritten_copy, send,
  send_batch, sign_everyone_in, sign_in, status, with_server,
}
import ./helpers/two_servers {
  contents_of, cut_repair, cut_sync, discard_request, fallback_of, latest_version, operate,
  status_of, with_synced_mirrors, write_on,
}

with scenarios

// ## What a REVERT leaves

test "a reverted copy is as it was before the repair, and the next one is a full one" {
  with_synced_mirrors(() => {
    report = operate("west", "STATUS web")
    base = cut_repair()
    if each(false, true) {
      host("west").kill()
      host("west").start()
    }

    since = checkpoint()
    expect operate("west", "REVERT web") == "ERR malformed"
    expect operate("west", "REVERT nope {base}") == "ERR no_volume"
    expect operate("west", "REVERT web blank:0") == "ERR stale"
      and status_of("west", "missing") == "2-5"
    expect not since.was_logged("chose to revert", host("west"))

    expect operate("west", "REVERT web {base}") == "OK"
    expect since.was_logged("an operator chose to revert volume", host("west"))
    expect contents_of("west", 32) == "base".repeat(8) and operate("west", "STATUS web") == report

    expect operate("east", "SYNC web") == "OK sent=8 copy=full"
    expect contents_of("west", 32) == "east".repeat(6) + "basebase"
  })
}

test "a reverted copy takes over from a dead source, and is in conflict with it later" {
  with_synced_mirrors(() => {
    base = cut_repair()
    host("east").kill()
    for request in ["REVERT web {base}", "PROMOTE web"] { expect operate("west", request) == "OK" }
    expect write_on("west", 7, "west") == "OK"

    host("east").start()
    for machine in ["east", "west"] { expect operate(machine, "SYNC web") == "ERR conflict" }
    expect contents_of("east", 32) == "east".repeat(6) + "basebase"
    expect contents_of("west", 32) == "base".repeat(7) + "west"
  })
}

test "reverting brings back the writes that a repair was discarding, and not the choice" {
  with_synced_mirrors(() => {
    base = latest_version("west")
    expect write_on("east", 0, "east".repeat(6)) == "OK"
    expect operate("west", "PROMOTE web") == "OK" and write_on("west", 1, "westwest") == "OK"
    expect operate("west", "DEMOTE web") == "OK"
    (own, report) = (latest_version("west"), operate("west", "STATUS web"))
    expect operate("west", discard_request("west", "east")) == "OK"
    cut_sync()
    expect fallback_of("west") == "OK version={own} replaced=2"

    if each(false, true) {
      expect operate("west", discard_request("west", "east")) == "OK"
    }

    expect operate("west", "REVERT web {own}") == "OK"
    expect contents_of("west") == "basewestwestbase" and operate("west", "STATUS web") == report
    expect report.contains(" discards=false ") and report.contains(" agreed={base} changed=1-2 ")
    expect operate("east", "SYNC web") == "ERR conflict"
  })
}

test "after a batch at its own version, a reverted copy lists the plan's blocks as crash regions" {
  with_server(() => {
    expect send("operator", "CREATE web 8 2") == "OK"
    expect meet(Caller { history: "a:1", changed: "0-7" }).starts_with("OK source=caller")
    expect send_batch("history=a:1 changed=- blocks=0-7", "aa".repeat(8)) == "OK"

    crashed = Caller { active: true, history: "a:1", agreed: "a:1", writing: "2-5" }
    expect meet(crashed) == "OK source=caller copy=partial blocks=2-5"
    expect send("peer", "BATCH history=a:1 changed=- blocks=2-3 zeros=2-3") == "OK"
    expect send("operator", "REVERT web a:1") == "OK" and contents() == "aa".repeat(8)
    expect send("operator", "STATUS web").ends_with("writing=2-5 missing=-")
    expect send("peer", "BATCH history=a:1 changed=- blocks=4-5 zeros=4-5") == "ERR stale"

    if each(false, true) { crash_and_restart() }
    expect meet(Caller { ..crashed, writing: "-" }) == "OK source=caller copy=partial blocks=2-5"
  })
}

// ## Faults, and other requests at the same time

// Sends all that the plan asks for.
fn finish_repair() {
  sign_in("peer")
  plan = meet(Caller { history: "a:2", agreed: "a:2" })
  blocks = plan.cut_text("blocks=").1 else panic("no plan")
  count = block_map.parse(blocks, 8)?.count() else panic("no blocks")
  expect send_batch("history=a:2 changed=- blocks={blocks}", "XX".repeat(count)) == "OK"
}

test "whatever cuts a REVERT off, another one or a repair makes the copy whole" {
  set_time_limit(120s)
  with_server(() => {
    report = replace_six_blocks()
    is_reverted_again = each(false, true)
    reply = simulate(() => send("operator", "REVERT web a:1"))

    wait(20s)  // A slow disk may still be saving what a broken connection sent.
    sign_everyone_in()
    if status("missing") == "-" {
      expect send("operator", "FALLBACK web") == "OK none"
    } else {
      expect reply != "OK" and contents() == "ERR half_repaired"
      expect send("operator", "FALLBACK web").starts_with("OK version=a:1 ")
      if is_reverted_again { expect send("operator", "REVERT web a:1") == "OK" }
    }

    if is_reverted_again {
      expect contents() == "aabbccdd........" and send("operator", "STATUS web") == report
    }

    finish_repair()
    expect contents() == "X".repeat(16)
  })
}

// Returns once the first of its three steps is saved.
fn begin_slow_revert() {
  sign_in("operator-slow")
  set_disk_fault(:slow(2s))
  expect send("operator-slow", "REVERT web a:1", 3s) == ""
  expect send("operator", "FALLBACK web") == "OK version=a:1 replaced=4"
}

test "a batch is stale during a REVERT, and later if its meeting began before that ended" {
  with_server(() => {
    _ = replace_six_blocks()
    for caller in ["peer-during", "peer-after"] { sign_in(caller) }
    begin_slow_revert()
    for caller in ["peer-during", "peer-after"] {
      expect meet(rewritten_copy, caller).starts_with("OK")
    }

    expect send_batch("history=a:2 changed=- blocks=0-7", "X".repeat(16), "peer-during")
      == "ERR stale"

    // If it's cut off here, the copy still stands where that meeting saw it.
    is_cut_off = each(false, true)
    set_disk_fault(if is_cut_off { :error } else { :ok })
    wait(10s)
    expect receive("operator-slow") == if is_cut_off { "ERR down" } else { "OK" }
    set_disk_fault(:ok, optional: true)
    for caller in ["peer", "peer-after"] {
      expect send_batch("history=a:2 changed=- blocks=6-7", "XXXX", caller) == "ERR stale"
    }

    finish_repair()
    expect contents() == "X".repeat(16)
  })
}

test "a RELEASE is stale while a REVERT runs, and works once that's cut off" {
  with_server(() => {
    _ = replace_six_blocks()
    begin_slow_revert()
    expect send("operator", "RELEASE web a:1") == "ERR stale"
    set_disk_fault(:error)
    wait(10s)
    set_disk_fault(:ok)
    expect receive("operator-slow") == "ERR down" and send("operator", "RELEASE web a:1") == "OK"

    finish_repair()
    expect contents() == "X".repeat(16)
  })
}

test "of a REVERT and a RELEASE at once, one does all its work and the other none" {
  with_server(() => {
    _ = replace_six_blocks()
    sign_in("operator-2")
    replies = simulate(
      only: [],
      () => tasks.all(
        () => send("operator", "REVERT web a:1"),
        () => send("operator-2", "RELEASE web a:1"),
      ),
    )

    if replies.0 == "OK" {
      expect replies.1 is "ERR stale" | "ERR no_fallback" and contents() == "aabbccdd........"
    } else {
      expect replies == ("ERR no_fallback", "OK") and status("missing") == "6-7"
    }
  })
}

test "a REVERT that's refused outdates no meeting" {
  with_server(() => {
    _ = replace_six_blocks()
    expect send("operator", "REVERT web a:2") == "ERR stale"
    expect send_batch("history=a:2 changed=- blocks=6-7", "XXXX") == "OK"
  })
}

test "other volumes are served during a REVERT, which goes on if its operator hangs up" {
  with_server(() => {
    _ = replace_six_blocks()
    expect send("operator", "CREATE mail 8 2\nPROMOTE mail") == "OK\nOK"
    begin_slow_revert()
    close("operator-slow")
    expect send("client", "WRITE mail 0 2\nmm") == "OK"
    expect contents() == "ERR half_repaired"
    wait(10s)
    expect contents() == "aabbccdd........"
  })
}

test "of two REVERTs and a repair's last batch at once, exactly one makes the copy whole" {
  with_server(() => {
    _ = replace_six_blocks()
    sign_in("operator-2")
    replies = simulate(
      only: [],
      () => tasks.all(
        () => send("operator", "REVERT web a:1"),
        () => send("operator-2", "REVERT web a:1"),
        () => send_batch("history=a:2 changed=- blocks=6-7", "XXXX"),
      ),
    )

    if replies.2 == "OK" {
      expect replies.0 == "ERR no_fallback" and replies.1 == "ERR no_fallback"
      expect contents() == "X".repeat(16)
    } else {
      expect [replies.0, replies.1].sorted() == ["ERR no_fallback", "OK"]
      expect replies.2 == "ERR stale" and contents() == "aabbccdd........"
    }
  })
}
