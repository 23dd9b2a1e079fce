// Keeping a fallback, and releasing it. reverts.tests has going back to one.
import server/scenarios { host, main_host }
import ./helpers/common { replace_disk, take_free_space }
import ./helpers/one_server {
  Caller, contents, crash_and_restart, fill_disk, list_block_3_as, meet, replace_six_blocks, send,
  status, with_server, write, written_copy,
}
import ./helpers/two_servers {
  ask, contents_of, cut_repair, cut_sync, discard_request, fallback_of, latest_version, operate,
  status_of, with_synced_mirrors, with_volume, write_on,
}

with scenarios

test "a cut repair leaves a fallback, which outlasts a restart and doesn't make the copy usable" {
  with_synced_mirrors(() => {
    expect fallback_of("west") == "OK none"
    base = cut_repair()
    expect fallback_of("west") == "OK version={base} replaced=2"

    if each(false, true) { host("west").kill() } else { host("west").power_loss() }
    host("west").start()
    expect fallback_of("west") == "OK version={base} replaced=2"
      and fallback_of("east") == "OK none"
    expect contents_of("west") == "ERR half_repaired"
    expect operate("west", "PROMOTE web") == "ERR half_repaired"
    expect operate("west", "FALLBACK nope") == "ERR no_volume"
  })
}

test "a fallback lasts through later meetings, and ends once the copy is whole" {
  with_synced_mirrors(() => {
    base = cut_repair()
    expect write_on("east", 0, "more") == "OK"
    cut_sync()
    expect status_of("west", "missing") == "3-5"
      and fallback_of("west") == "OK version={base} replaced=3"

    if each(false, true) {
      expect operate("west", "REVERT web {base}") == "OK"
      expect contents_of("west", 32) == "base".repeat(8)
    } else {
      expect operate("east", "SYNC web") == "OK sent=3 copy=partial"
    }

    expect fallback_of("west") == "OK none"
    expect operate("west", "REVERT web {base}") == "ERR no_fallback"
  })
}

test "a new copy's fallback is blank" {
  with_volume(8, 4, () => {
    _ = cut_repair()
    expect fallback_of("west") == "OK version=blank:0 replaced=2"
    expect operate("west", "REVERT web blank:0") == "OK"
      and contents_of("west", 32) == "....".repeat(8)
  })
}

test "a released copy stays half-repaired, and keeps no fallback until it has been whole" {
  with_synced_mirrors(() => {
    base = cut_repair()
    expect operate("west", "RELEASE nope {base}") == "ERR no_volume"
    expect operate("west", "RELEASE web blank:0") == "ERR stale"
    expect fallback_of("west") == "OK version={base} replaced=2"
    expect operate("west", "RELEASE web {base}") == "OK" and status_of("west", "missing") == "2-5"
    for verb in ["REVERT", "RELEASE"] {
      expect operate("west", "{verb} web {base}") == "ERR no_fallback"
    }

    cut_sync()
    expect fallback_of("west") == "OK none"
    expect operate("east", "SYNC web") == "OK sent=2 copy=partial"
    later = cut_repair()
    expect fallback_of("west") == "OK version={later} replaced=2"
    expect operate("west", "REVERT web {later}") == "OK"
    expect contents_of("west", 32) == "east".repeat(6) + "basebase"
  })
}

// ## On a full disk

test "whatever a batch would remove, a full disk refuses it if it has to keep a fallback" {
  with_server(() => {
    list_block_3_as(each("changed", "writing"))
    own = status("history")
    expect meet(Caller { history: "{own},b:9", agreed: own, changed: "0-7" }).starts_with("OK")
    before = contents()
    fill_disk()

    batch = each("blocks=3 zeros=-\nbb", "blocks=7 zeros=-\nbb", "blocks=2-3 zeros=2-3")
    expect send("peer", "BATCH history={own},b:9 changed=- {batch}") == "ERR down"
    expect send("operator", "FALLBACK web") == "OK none" and contents() == before
  })
}

test "a batch that's stale is told so, though a full disk would refuse it too" {
  with_server(() => {
    expect send("operator", "CREATE web 8 2") == "OK"
    expect meet(written_copy).starts_with("OK source=caller")
    expect send("operator", "PROMOTE web") == "OK" and write(0, "XX") == "OK"
    expect send("operator", "DEMOTE web") == "OK"
    fill_disk()
    expect send("peer", "BATCH history=a:1 changed=- blocks=0-1 zeros=0-1") == "ERR stale"
  })
}

test "a full disk refuses even a batch of zeros that replaces blocks, but not a RELEASE" {
  with_synced_mirrors(() => {
    base = latest_version("west")
    replace_disk(host("east"))
    for request in ["CREATE web 8 4", "PROMOTE web"] { expect operate("east", request) == "OK" }
    expect write_on("east", 7, "new!") == "OK"
    expect operate("west", discard_request("west", "east")) == "OK"
    cut_sync()
    expect status_of("west", "missing") == "2-7"

    for request in ["CREATE mail 1 2", "PROMOTE mail"] { expect operate("west", request) == "OK" }
    take_free_space(host("west"))
    is_noticed_first = each(false, true)
    if is_noticed_first {
      expect ask("west", "client", "WRITE mail 0 2\nmm") == "ERR down"
    }

    expect operate("east", "SYNC web") == "ERR peer_failed"
    expect fallback_of("west") == "OK version={base} replaced=2"

    if each(false, true) {
      expect operate("west", "RELEASE web {base}") == "OK" and fallback_of("west") == "OK none"
    } else {
      expect operate("west", "REVERT web {base}") == "OK"
      expect contents_of("west", 32) == "base".repeat(8)
    }
  })
}

test "a RELEASE works though it's the first change to find the disk full" {
  with_server(() => {
    _ = replace_six_blocks()
    take_free_space(main_host())
    expect send("operator", "RELEASE web a:1") == "OK"
    crash_and_restart()
    expect send("operator", "FALLBACK web") == "OK none" and status("missing") == "6-7"
  })
}
