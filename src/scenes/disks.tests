// Handing over from a copy whose disk is full, or fails to sync.
import server/scenarios { host, wait }
import ./helpers/common { take_free_space }
import ./helpers/two_servers {
  contents_of, discard_request, operate, with_synced_mirrors, with_two_mirrors, write_on,
}

with scenarios

// Uses up east's free space.
fn fill_east_disk() {
  expect write_on("east", 0, "aabbccddeeff") == "OK"
  take_free_space(host("east"))
  while write_on("east", 0, "aa") == "OK" {}
}

test "a copy whose disk is full can still hand over to the other" {
  with_two_mirrors(() => {
    fill_east_disk()
    expect operate(each("east", "west"), "SYNC web").ends_with("=6 copy=partial")
    expect operate("east", "DEMOTE web") == "OK" and operate("west", "PROMOTE web") == "OK"
    expect write_on("west", 7, "XX") == "OK" and contents_of("west") == "aabbccddeeff..XX"
  })
}

test "a full disk stops only the requests that bring blocks" {
  with_two_mirrors(() => {
    fill_east_disk()
    choice = discard_request("east", "west")
    for request in ["DEMOTE web", choice, "KEEP web", "PROMOTE web", "CREATE mail 8 2"] {
      expect operate("east", request) == "OK"
    }

    expect operate("east", "SYNC web") == "OK sent=6 copy=partial"
    for machine in ["east", "west"] { expect operate(machine, "SYNC web") == "OK same" }
    expect contents_of("east") == "aabbccddeeff...."
  })
}

test "a source with no room at all still finishes a repair" {
  with_two_mirrors(() => {
    expect write_on("east", 0, "aabbccddeeff") == "OK"
    host("east").set_disk_fault(:full)
    expect write_on("east", 7, "XX") == "ERR down"

    (caller, reply) = each(("east", "ERR down"), ("west", "OK received=6 copy=partial"))
    expect operate(caller, "SYNC web") == reply
    expect contents_of("west") == "aabbccddeeff...."
  })
}

test "a source whose syncs fail still hands over its writes" {
  with_synced_mirrors(() => {
    for block in 0..6 { expect write_on("east", block, "east") == "OK" }
    host("east").set_disk_fault(:error)
    expect write_on("east", 7, "lost") == "ERR down"

    (caller, reply) = each(("east", "ERR down"), ("west", "OK received=6 copy=partial"))
    expect operate(caller, "SYNC web") == reply
    expect contents_of("west", 32) == "east".repeat(6) + "basebase"
    expect operate("west", "PROMOTE web") == "OK"
  })
}

test "however and whenever a source's disk stops saving, the repair finishes" {
  with_two_mirrors(() => {
    expect write_on("east", 0, "aabbccddeeff") == "OK"
    expect operate("east", each("PROMOTE web", "DEMOTE web")) == "OK"
    host("east").set_disk_fault(each(:full, :error))
    is_noticed_first = each(false, true)
    if is_noticed_first { expect operate("east", "CREATE mail 8 2") == "ERR down" }
    wait(each(0s, 2m))

    (caller, reply) = each(("east", "ERR down"), ("west", "OK received=6 copy=partial"))
    expect operate(caller, "SYNC web") == reply
    expect contents_of("west") == "aabbccddeeff...."
  })
}

test "a batch that once failed to sync doesn't stop a copy from handing over later writes" {
  with_two_mirrors(() => {
    expect write_on("east", 0, "aabbcc") == "OK"
    host("west").set_disk_fault(:error)
    expect operate("west", "SYNC web") == "ERR down"
    host("west").set_disk_fault(:ok)
    expect operate("west", "SYNC web") == "OK received=3 copy=partial"

    expect operate("east", "DEMOTE web") == "OK" and operate("west", "PROMOTE web") == "OK"
    expect write_on("west", 5, "XXYYZZ") == "OK"
    host("west").set_disk_fault(:error)
    expect write_on("west", 0, "--") == "ERR down"
    expect operate("east", "SYNC web") == "OK received=3 copy=partial"
    expect contents_of("east") == "aabbcc....XXYYZZ"
  })
}
