// Slowing a volume's writes for a repair.
import random
import tasks
import server/scenarios { close, host, wait, write_bytes }
import ./helpers/one_server {
  blank_copy, Caller, contents, create_active_volume, meet, send, sign_in, status, with_server,
  write,
}
import ./helpers/two_servers { contents_of, operate, with_volume, write_on }

with scenarios

// ## One write at a time

// Returns the reply, which is empty if the write is held.
fn write_at_once(first: Int, bytes: Str, connection: Str = "client") -> Text {
  send(connection, "WRITE web {first} {bytes.size}\n{bytes}", 100ms)
}

// Leaves the caller with the first of four batches.
fn begin_long_repair(connection: Str = "peer") {
  expect meet(Caller { writing: "0-7" }, connection).contains("BATCH")
}

// Writes each batch's blocks again as it crosses, until that's held. Returns the first of them.
fn write_until_held(connection: Str = "peer") -> Int {
  for first in [0, 2, 4, 6, 0, 2] {
    if write_at_once(first, "XXXX") == "" { return first }
    expect send(connection, "OK").starts_with("BATCH")
  }

  panic("no write was held")
}

test "if the peer stalls, every write is still taken within two seconds" {
  with_server(() => {
    create_active_volume()
    for i in 0..4 { sign_in("client-{i}") }
    begin_long_repair()
    first = write_until_held()
    expect write_bytes("client", "", 1.8s).bytes() == "OK\n"

    for _ in 0..3 {
      replies = tasks.map_index(4, i => send("client-{i}", "WRITE web {first} 4\nYYYY", 2s))
      expect replies == ["OK", "OK", "OK", "OK"]
    }

    expect contents()[2 * first..].starts_with("YYYY")
  })
}

test "only that volume's writes are held" {
  with_server(() => {
    create_active_volume()
    sign_in("client-2")
    begin_long_repair()
    first = write_until_held()
    expect send("operator", "CREATE mail 8 2\nPROMOTE mail", 100ms) == "OK\nOK"
    expect send("client-2", "WRITE mail 0 16\n{"m".repeat(16)}", 100ms) == "OK"

    // The read's reply doesn't wait for the write behind it.
    expect send("client-2", "READ web 0 2\nWRITE web {first} 4\nYYYY", 100ms) == "OK 2\nXX"
  })
}

type Ending = finished | cut | refused | malformed

test "the slowing ends with the meeting, however that ends" {
  with_server(() => {
    create_active_volume()
    begin_long_repair()
    _ = write_until_held()
    match each(Ending.all) {
      :finished => while send("peer", "OK", 100ms) != "" {}
      :cut => close("peer")
      :refused => _ = send("peer", "ERR active")
      :malformed => _ = send("peer", "NO")
    }

    expect write_bytes("client", "", 100ms).bytes() == "OK\n"
    expect write_at_once(0, "Y".repeat(16)) == "OK"
  })
}

test "the slowing ends when a stalled meeting times out" {
  with_server(() => {
    create_active_volume()
    begin_long_repair()
    _ = write_until_held()
    wait(301s)
    sign_in("client")
    expect write_at_once(0, "Y".repeat(16)) == "OK"
  })
}

test "one meeting's end doesn't stop another's slowing" {
  with_server(() => {
    create_active_volume()
    sign_in("peer-2")
    for connection in ["peer", "peer-2"] { begin_long_repair(connection) }
    _ = write_until_held()
    close("peer-2")
    expect write_bytes("client", "", 100ms).bytes() == ""
    close("peer")
    expect write_bytes("client", "", 100ms).bytes() == "OK\n"
  })
}

test "a held write doesn't land once its turn has ended" {
  with_server(() => {
    create_active_volume()
    sign_in("client-2")
    begin_long_repair()
    _ = write_until_held()
    before = contents("client-2")
    expect send("operator", each("DEMOTE web", "DEMOTE web\nPROMOTE web")).ends_with("OK")
    expect write_bytes("client", "", 2s).bytes() == "ERR standby\n" and contents() == before
  })
}

test "writes that the repair outruns aren't held" {
  with_server(() => {
    expect send("operator", "CREATE web 64 2\nPROMOTE web") == "OK\nOK"
    expect write(0, "aa".repeat(64)) == "OK"
    var sent = meet(Caller { blocks: 64 })

    // Either the same blocks after every batch, or each time one that has just crossed.
    is_one_region = each(false, true)
    for done in 0..32 {
      expect sent.contains("BATCH")
      reply = if is_one_region { write_at_once(0, "XXXXXX") } else { write_at_once(2 * done, "XX") }
      expect reply == "OK"
      sent = send("peer", "OK")
    }
  })
}

test "a trim is held as a write is, and lands only in its turn" {
  with_server(() => {
    expect send("operator", "CREATE web 64 2\nPROMOTE web") == "OK\nOK"
    expect write(0, "aa".repeat(64)) == "OK"
    expect meet(Caller { blocks: 64 }).contains("BATCH")
    for _ in 0..7 { expect send("peer", "OK").starts_with("BATCH") }

    // Sixteen blocks have set out, which has made room for four to be sent again.
    sign_in("client-2")
    expect send("client", "TRIM web 0 12", 100ms) == ""
    expect contents("client-2") == "........aaaaaaaa"
    is_demoted = each(false, true)
    if is_demoted { expect send("operator", "DEMOTE web", 100ms) == "OK" }
    reply = write_bytes("client", "", 1.8s).bytes().utf8_lossy()
    expect (reply, contents())
      == if is_demoted {
        ("ERR standby\n", "........aaaaaaaa")
      } else {
        ("OK\n", "............aaaa")
      }
  })
}

test "a trim isn't held for the blocks that were free already" {
  with_server(() => {
    expect send("operator", "CREATE web 64 2\nPROMOTE web") == "OK\nOK"
    expect write(0, "aa".repeat(6)) == "OK" and write(63, "zz") == "OK"
    expect meet(Caller { blocks: 64 }).contains("BATCH")
    expect send("client", "TRIM web 0 128", 100ms) == "OK"
    for block in 6..63 { expect send("client", "TRIM web {block} 2", 100ms) == "OK" }
    expect status("changed") == "0-5,63"
  })
}

test "no write waits for a repair's last batch" {
  with_server(() => {
    create_active_volume()
    expect write(0, "aa") == "OK" and meet(blank_copy).contains("BATCH")
    expect write_at_once(0, "X".repeat(16)) == "OK"
  })
}

// ## Busy clients

type Flag { is_raised: Bool = false }

fn Flag.set(edit self) { @is_raised = true }

fn Flag.is_set(self) -> Bool { @is_raised }

shared port Synced = Flag { set, is_set }

type Few = Int where 1 <= it <= 4

// Each client writes `blocks` at a time, at random or in order, to the first quarters of a volume.
data Load { clients: Few, blocks: Few, quarters: Few, is_random: Bool }

fn Load.write_until_synced(self, seed: Int, pause: Duration) {
  var rng = random.new(seed)
  places = 8 * @quarters - @blocks + 1
  for done in 0..1_000 {
    if Synced.is_set() { return }
    first = if @is_random { rng.below(places) } else { done * @blocks % places }
    expect write_on("east", first, (done % 100).zero_pad(2).repeat(@blocks)) == "OK"
    wait(pause)
  }

  panic("the repair outlasted a client")
}

test "however clients write, a repair ends while they do, and every write is taken" (
  load: Load,
  does_source_call: Bool,
  is_at_limit: Bool,
) with Synced = Flag {} {
  set_time_limit(120s)
  with_volume(32, 2, () => {
    expect write_on("east", 0, "aa".repeat(32)) == "OK"

    // README.md gives the limit, which is two batches for each client in 1.5 s.
    batch_time = if is_at_limit { 740ms / load.clients } else { 30ms }
    host("west").set_disk_fault(:slow(batch_time))
    (reply, _) = tasks.all(
      () => {
        answer = operate(if does_source_call { "east" } else { "west" }, "SYNC web")
        Synced.set()
        answer
      },
      () => tasks.each_index(
        load.clients,
        client => load.write_until_synced(client, batch_time / 6),
      ),
    )

    expect reply.split_in(ascii_set(" =")).get(2)?.to_int() is some(crossed) and crossed <= 4 * 32
    expect operate("west", "STATUS web").ends_with("missing=-")
    expect operate("east", "SYNC web").starts_with("OK")
    expect contents_of("west", 64) == contents_of("east", 64)
  })
}
