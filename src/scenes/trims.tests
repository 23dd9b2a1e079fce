// Trims, and how the blocks that they free cross. slowing.tests, erasures.tests and room.tests have
// more.
import tasks
import server/scenarios { close, host, main_host, set_disk_fault, wait }
import ./helpers/common { take_free_space }
import ./helpers/one_server {
  blank_copy, contents, crash_and_restart, create_active_volume, fill_disk, meet, receive, send,
  sign_everyone_in, sign_in, status, trim, with_server, write,
}
import ./helpers/two_servers {
  contents_of, cut_sync, fallback_of, latest_version, operate, status_of, trim_on,
  with_synced_mirrors, write_on,
}

with scenarios

// ## On one server

test "a trim is refused as a write is, and no bytes are read after it" {
  with_server(() => {
    create_active_volume()
    expect write(0, "aabb") == "OK" and send("operator", "CREATE idle 8 2") == "OK"
    report = send("operator", "STATUS web")
    refusals = [
      ("web 0 3", "unaligned"),
      ("web 0 0", "unaligned"),
      ("web 7 4", "out_of_range"),
      ("web {1 << 56} {1 << 56}", "out_of_range"),
      ("nope 0 2", "no_volume"),
      ("idle 0 2", "standby"),
      ("idle 0 3", "unaligned"),
    ]
    for (range, word) in refusals {
      expect send("client", "TRIM {range}\nSTATUS web") == "ERR {word}\n{report}"
    }

    for role in ["operator", "peer"] { expect send(role, "TRIM web 0 2") == "ERR denied" }
    expect send("client", each("TRIM web 0", "TRIM web 0 -2", "TRIM web 0 2 2")) == "ERR malformed"
    sign_everyone_in()
    expect send("operator", "STATUS web") == report and contents() == "aabb............"
  })
}

test "whatever fails, a confirmed trim is kept, and the map has just the blocks that it freed" {
  with_server(() => {
    create_active_volume()
    expect write(0, "aabbcc") == "OK" and write(6, "gghh") == "OK"
    expect meet(blank_copy).contains("BATCH")
    while send("peer", "OK") != "" {}
    reply = simulate(() => trim(1, 12))

    wait(20s)  // A slow disk may still be saving what a broken connection sent.
    sign_everyone_in()
    outcome = (contents(), status("changed"))
    if reply == "OK" { expect outcome.0 == "aa............hh" }
    expect status("writing") == "-"
      and outcome is ("aabbcc......gghh", "-")
        | ("aa..........gghh", "1-2")
        | ("aa............hh", "1-2,6")
  })
}

test "a short trim and a write at the same time aren't mixed" {
  with_server(() => {
    create_active_volume()
    expect write(each(0, 1, 7), "aa") == "OK"
    sign_in("client-2")
    replies = simulate(
      only: [],
      () => tasks.all(() => trim(0, 4), () => send("client-2", "WRITE web 0 4\nXXXX")),
    )

    expect replies == ("OK", "OK") and status("history").ends_with(":3")
    expect contents().first_bytes(4) is "...." | "XXXX"
  })
}

test "other requests are served during a trim, which frees nothing once its turn has ended" {
  with_server(() => {
    create_active_volume()
    expect write(0, "aabbccddeeffgghh") == "OK"
    sign_in("client-2")
    set_disk_fault(:slow(2s))

    // The read's reply doesn't wait for the trim behind it.
    expect send("client", "READ web 0 2\nTRIM web 0 16", 1s) == "OK 2\naa"
    expect send("operator", each("DEMOTE web", "DEMOTE web\nPROMOTE web"), 20s).ends_with("OK")
    expect receive("client") == "ERR standby" and contents("client-2") == "....ccddeeffgghh"
  })
}

test "a trim goes on if its client hangs up" {
  with_server(() => {
    create_active_volume()
    expect write(0, "aabbccddeeffgghh") == "OK"
    set_disk_fault(:slow(2s))
    expect send("client", "TRIM web 0 14", 1s) == ""
    close("client")
    wait(20s)
    sign_in("client")
    expect contents() == "..............hh"
  })
}

test "a trim works on a full disk, whether or not it frees anything" {
  with_server(() => {
    create_active_volume()
    expect write(0, "aabbccdd") == "OK"
    if each(false, true) { fill_disk() } else { take_free_space(main_host()) }

    expect trim(6, 4) == "OK" and trim(1, 6) == "OK"
    crash_and_restart()
    expect contents() == "aa.............."
  })
}

// ## In a repair

test "trimmed blocks cross as zeros, and written zeros as bytes" {
  with_server(() => {
    create_active_volume()
    expect write(0, "aabbccdd") == "OK" and trim(0, 16) == "OK" and write(3, "\0\0") == "OK"
    expect meet(blank_copy).ends_with("blocks=0-1 zeros=0-1")
    expect send("peer", "OK").ends_with("blocks=2-3 zeros=2\n\0\0")
  })
}

test "trimmed blocks read as zeros, and then do on the other copy too" {
  with_synced_mirrors(written: 6, () => {
    expect trim_on("east", 1, 8) == "OK" and contents_of("east") == "base........base"
    expect operate("east", "STATUS web").contains(" changed=1-2 ")
    expect operate("east", "SYNC web") == "OK sent=2 copy=partial"
    expect contents_of("west") == "base........base"
    expect trim_on("west", 0, 4) == "ERR standby" and contents_of("west") == "base........base"
  })
}

test "a trim outlasts a restart, and its blocks that were never written don't cross" {
  with_synced_mirrors(written: 6, () => {
    expect trim_on("east", 4, 16) == "OK"
      and operate("east", "STATUS web").contains(" changed=4-5 ")
    if each(false, true) { host("east").kill() } else { host("east").power_loss() }
    host("east").start()
    expect operate("east", "SYNC web") == "OK sent=2 copy=partial"
    for machine in ["east", "west"] {
      expect contents_of(machine, 32) == "base".repeat(4) + "....".repeat(4)
    }
  })
}

test "of a block's trims and writes, the last one crosses" {
  with_synced_mirrors(written: 6, () => {
    expect trim_on("east", 2, 4) == "OK" and write_on("east", 2, "anew") == "OK"
    expect write_on("east", 3, "gone") == "OK" and trim_on("east", 3, 4) == "OK"
    expect operate("east", "SYNC web") == "OK sent=2 copy=partial"
    expect contents_of("west") == "basebaseanew...."
  })
}

test "a block that's trimmed after it crossed is sent again" {
  with_synced_mirrors(written: 6, () => {
    expect write_on("east", 0, "east".repeat(6)) == "OK"
    host("west").set_disk_fault(:slow(2s))
    replies = tasks.all(
      () => operate("east", "SYNC web"),
      () => {
        wait(1s)
        trim_on("east", 0, 4)
      },
    )

    expect replies == ("OK sent=7 copy=partial", "OK")
    expect contents_of("west", 24) == "...." + "east".repeat(5)
  })
}

test "a fallback has the blocks that a repair freed" {
  with_synced_mirrors(written: 6, () => {
    base = latest_version("west")
    expect trim_on("east", 0, 24) == "OK"
    cut_sync()
    expect status_of("west", "missing") == "2-5"
      and fallback_of("west") == "OK version={base} replaced=2"
    expect operate("west", "REVERT web {base}") == "OK"
      and contents_of("west", 24) == "base".repeat(6)
  })
}

test "whatever fails during a trim and a repair, the next repair leaves both copies the same" {
  set_time_limit(120s)
  with_synced_mirrors(written: 6, () => {
    expect write_on("east", 0, "east".repeat(3)) == "OK"
    (_, reply) =
      simulate(() => tasks.all(() => operate("east", "SYNC web"), () => trim_on("east", 1, 28)))

    wait(20s)  // A slow disk may still be saving what a broken connection sent.
    if reply == "OK" { expect contents_of("east", 32) == "east" + "....".repeat(7) }
    expect operate("east", "SYNC web").starts_with("OK")
    expect contents_of("west", 32) == contents_of("east", 32) and contents_of("west", 4) == "east"
  })
}

test "a standby whose disk is full takes a trim only if it fits in one batch" {
  with_synced_mirrors(written: 6, () => {
    take_free_space(host("west"))
    (size, reply) = each((8, "OK sent=2 copy=partial"), (24, "ERR peer_failed"))
    expect trim_on("east", 0, size) == "OK" and operate("east", "SYNC web") == reply
    expect status_of("west", "missing") == "-"
  })
}
