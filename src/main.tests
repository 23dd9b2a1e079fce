// These tests run the real main on a simulated network, disk and clock.
import random
import server/scenarios {
  count_files_containing, day, main_host, power_loss, send_sigterm, set_disk_fault, start, wait,
  write_bytes,
}
import ./scenes/helpers/common { take_free_space }
import ./scenes/helpers/one_server {
  Caller, fill_disk, meet, send, send_batch, sign_in, status, trim, with_server, written_copy,
}

with scenarios

// ## Fallbacks

test "a fallback's blocks leave the disk once the repair has ended, even across a restart" {
  with_server(() => {
    (old_block, new_block) = ("an-older-block-1", "a-newer-block-22")
    caller = Caller { ..written_copy, block_size: 16 }
    expect send("operator", "CREATE web 8 16") == "OK"
    expect meet(caller).starts_with("OK source=caller")
    expect send_batch("history=a:1 changed=- blocks=0-3", old_block.repeat(4)) == "OK"
    expect meet(Caller { ..caller, history: "a:2" }).starts_with("OK source=caller")
    expect send_batch("history=a:2 changed=4 blocks=0-3", new_block.repeat(4)) == "OK"

    is_finished = each(false, true)
    if is_finished {
      set_disk_fault(:slow(1s))
      expect send_batch("history=a:2 changed=- blocks=4", new_block) == "OK"
    }

    // With that slow disk, the power fails before all the blocks are removed.
    if each(false, true) { power_loss() } else { send_sigterm() }
    set_disk_fault(:ok, optional: true)
    start([])
    wait(1m)

    // The store has rewritten its files by then.
    wait(day)
    expect (count_files_containing(old_block) == 0) == is_finished
  })
}

// Sends a header and 100 KB that can't be compressed for each block from `first` on, until one is
// refused. Returns the block that it stopped at.
fn send_until_refused(connection: Str, first: Int, end: Int, header: fn(Int) -> Text) -> Int {
  var rng = random.new(first + end)
  for number in first..end {
    bytes = List.filled_by(100_000, _ => u8(rng.below(256)))
    reply = write_bytes(connection, concat([header(number), "\n", bytes]), 10s)
    if reply.bytes() != "OK\n" { return number }
  }

  end
}

fn repair_until_refused(history: Str, first: Int, end: Int) -> Int {
  sign_in("peer")
  caller = Caller { blocks: 100, block_size: 100_000, history, changed: "{first}-99" }
  expect meet(caller).starts_with("OK source=caller")
  send_until_refused(
    "peer",
    first,
    end,
    n => "BATCH history={history} changed=- blocks={n} zeros=-",
  )
}

fn write_until_refused(first: Int, end: Int) -> Int {
  sign_in("client")
  send_until_refused("client", first, end, n => "WRITE web {n} 100000")
}

test "a RELEASE lets a repair go on where there's no room for both" {
  set_time_limit(120s)
  with_server(() => {
    expect send("operator", "CREATE web 100 100000") == "OK"
    expect repair_until_refused("a:1", 0, 100) == 100 and repair_until_refused("a:2", 0, 75) == 75
    wait(1m)
    fill_disk()
    expect repair_until_refused("a:2", 75, 100) == 75

    expect send("operator", "RELEASE web a:1") == "OK"
    wait(1m)
    expect repair_until_refused("a:2", 75, 100) == 100 and status("missing") == "-"
  })
}

test "a trim on a full disk makes room for other blocks" {
  set_time_limit(120s)
  with_server(() => {
    expect send("operator", "CREATE web 400 100000\nPROMOTE web") == "OK\nOK"
    expect write_until_refused(0, 100) == 100
    take_free_space(main_host())

    // The store finds some room by itself at first, as it tidies its files.
    var end = 100
    loop {
      wait(1m)
      reached = write_until_refused(end, 350)
      if reached == end { break }
      end = reached
    }

    sign_in("client")
    expect end < 350 and trim(0, 100 * 100_000) == "OK"
    wait(1m)
    expect write_until_refused(end, end + 50) == end + 50
  })
}
