// Batches whose zeros free so much that they're saved in several steps, and the WAIT lines between.
import tasks
import server/scenarios { close, heal_network, host, partition, set_disk_fault, wait }
import ./helpers/common { large, replace_disk }
import ./helpers/one_server {
  Caller, meet, send, send_batch, sign_in, status, sync_and_answer, with_calling_server,
  with_server, write,
}
import ./helpers/two_servers {
  ask, discard_request, operate, status_of, trim_on, with_volume, write_on,
}

with scenarios

// ## With the test as the other mirror

const large_copy: Caller = Caller { blocks: 25, block_size: large }
const trimmed_copy: Caller = Caller { ..large_copy, history: "a:2", agreed: "a:1", changed: "0-24" }

// This batch takes three steps to save, and leaves one block missing.
const large_erasure = "BATCH history=a:2 changed=- blocks=0-23 zeros=0-23"

// Leaves a standby at a:1, with 25 blocks of 512 KiB stored.
fn store_large_blocks() {
  expect send("operator", "CREATE web 25 524288") == "OK"
  expect meet(Caller { ..large_copy, history: "a:1", changed: "0-24" }).starts_with("OK")
  for first in 0..25 by 5 {
    fields = "history=a:1 changed=- blocks={first}-{first + 4}"
    expect send_batch(fields, "x".repeat(5 << 19)) == "OK"
  }
}

test "a caller's batch isn't stale because a cut meeting's zeros are still being saved" {
  set_time_limit(120s)
  with_server(() => {
    store_large_blocks()
    expect meet(trimmed_copy).starts_with("OK source=caller")
    set_disk_fault(:slow(2s))
    expect send("peer", large_erasure, 5s) == ""
    close("peer")

    sign_in("peer")
    expect meet(trimmed_copy, timeout: 1m) == "OK source=caller copy=partial blocks=0-24"
    wait(5s)
    expect send("peer", "BATCH history=a:2 changed=- blocks=0-24 zeros=0-24", 1m) == "OK"
    expect status("missing") == "-"
  })
}

test "only a caller whose id says that it waits is sent WAIT, and told that it may send it" {
  set_time_limit(120s)
  with_server(() => {
    id: Text? = each(none, some("other"), some("waits_1"))
    waits = id == "waits_1"
    store_large_blocks()
    expect meet(Caller { ..trimmed_copy, id }) == "OK source=caller copy=partial blocks=0-24"
    expect send("peer", large_erasure) == if waits { "WAIT\nWAIT\nOK" } else { "OK" }
    expect send("peer", "BATCH history=a:2 changed=- blocks=24 zeros=24") == "OK"

    expect meet(Caller { ..large_copy, id }).cut('\n').0
      == "OK source=server copy=full blocks=0-24" + if waits { " waits=true" } else { "" }
  })
}

test "a source goes on waiting through a caller's WAIT lines" {
  with_server(() => {
    expect send("operator", "CREATE web 8 4\nPROMOTE web") == "OK\nOK"
    expect write(0, "east".repeat(3)) == "OK"
    version = status("history")
    expect meet(Caller { block_size: 4, id: "waits_1" })
      == "OK source=server copy=partial blocks=0-2 waits=true\n"
        + "BATCH history={version} changed=- blocks=0-1 zeros=-\neasteast"
    expect send("peer", "WAIT\nWAIT\nOK")
      == "BATCH history={version} changed=- blocks=2 zeros=-\neast"
    expect send("peer", "OK") == "" and status("agreed") == version and status("changed") == "-"
  })
}

test "a caller sends WAIT only to a source whose plan says that it may" {
  set_time_limit(120s)
  with_calling_server(() => {
    (suffix, reply) = each(("", "OK"), (" waits=true", "WAIT\nWAIT\nOK"))
    store_large_blocks()
    expect sync_and_answer("OK source=server copy=partial blocks=0-24{suffix}") == ""
    expect send("called", large_erasure) == reply
  })
}

test "a batch that has arrived is saved to its end, though its caller has gone" {
  set_time_limit(120s)
  with_server(() => {
    store_large_blocks()
    expect meet(Caller { ..trimmed_copy, id: "waits_1" }).starts_with("OK")
    set_disk_fault(:slow(2s))
    expect send("peer", large_erasure, 1s) == ""
    close("peer")
    wait(1m)
    expect status("missing") == "24"
  })
}

// ## Between two servers

// Why west has blocks that are free on east.
type Erasure = trimmed | discarded | new_disk

// A repair has to free that many large blocks on west. All but one cross in the first batch. West
// saves that in steps of eight blocks, and a step syncs up to six times.
fn with_large_erasure(blocks: Int, cause: Erasure, scenario: fn()) {
  with_volume(blocks, large, batch_size: blocks - 1, () => {
    writer = if cause is :discarded { "west" } else { "east" }
    expect operate(writer, "PROMOTE web") == "OK"
    expect write_on(writer, 0, "x".repeat(blocks * large)) == "OK"
    if cause is not :discarded {
      expect operate("east", "SYNC web") == "OK sent={blocks} copy=partial"
    }

    if cause is :new_disk {
      replace_disk(host("east"))
      expect operate("east", "CREATE web {blocks} {large}") == "OK"
    }

    if cause is :trimmed {
      expect trim_on("east", 0, blocks * large) == "OK"
    } else {
      expect operate("west", "DEMOTE web") == "OK"
      expect operate("west", discard_request("west", "east")) == "OK"
    }

    scenario()
  })
}

fn reads_zeros(machine: Str, blocks: Int) -> Bool {
  zeros = "\0".repeat(large)
  List
    .filled_by(blocks, block => block)
    .all(block => ask(machine, "client", "READ web {block} {large}") == zeros)
}

test "a repair doesn't time out while the target is freeing blocks" {
  set_time_limit(120s)

  // The first batch takes longer than the source waits: a minute if it called, and otherwise five.
  (caller, verb, blocks, patience) = each(("east", "sent", 25, 1m), ("west", "received", 73, 5m))
  with_large_erasure(blocks, :trimmed, () => {
    host("west").set_disk_fault(:slow(8s))
    began = Clock.monotonic()
    expect operate(caller, "SYNC web") == "OK {verb}={blocks} copy=partial"
    expect Clock.monotonic() - began > patience and reads_zeros("west", blocks)
  })
}

type Cut = uncut | killed | silenced

test "whatever its zeros free, and however a meeting was cut, a SYNC on a slow disk finishes" {
  set_time_limit(5m)
  (cause, cut, caller) = (each(Erasure.all), each(Cut.all), each("east", "west"))
  with_large_erasure(25, cause, () => {
    host("west").set_disk_fault(:slow(8s))
    (_, reply) = tasks.all(
      () => if cut is :uncut { "" } else { operate("east", "SYNC web") },
      () => {
        wait(5s)
        if cut is :silenced { partition([host("east")]) }
        if cut is not :uncut {
          host("east").kill()
          host("east").start()
        }

        if cut is :silenced { heal_network() }
        operate(caller, "SYNC web")
      },
    )

    verb = if caller == "east" { "sent" } else { "received" }
    expect reply.starts_with("OK {verb}=") and reads_zeros("west", 25)
  })
}

test "a target that stalls between two steps is given up a minute after the last" {
  set_time_limit(120s)
  with_large_erasure(25, :trimmed, () => {
    host("west").set_disk_fault(:slow(10s))
    (given_up, stalled) = tasks.all(
      () => {
        expect operate("east", "SYNC web") == "ERR peer_failed"
        Clock.monotonic()
      },
      () => {
        while status_of("west", "missing") == "-" { wait(500ms) }
        host("west").set_disk_fault(:slow(10m))
        Clock.monotonic()
      },
    )

    expect 59s < given_up - stalled < 61s
  })
}
