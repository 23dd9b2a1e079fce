// A client's reads and writes.
import tasks
import server/scenarios { wait, write_bytes }
import ./helpers/one_server {
  Caller, contents, crash_and_restart, create_active_volume, interrupt, Interruption, meet, send,
  send_batch, sign_everyone_in, sign_in, status, trim, with_server, write, written_copy,
}

with scenarios

test "reads and writes cover whole blocks inside the volume" {
  with_server(() => {
    create_active_volume()
    expect write(0, "abc") == "ERR unaligned"
    expect write(0, "") == "ERR unaligned"
    expect write(7, "aabb") == "ERR out_of_range"
    expect send("client", "READ web 8 2") == "ERR out_of_range"
    expect send("client", "READ web 0 4194306") == "ERR too_large"
    expect send("client", "WRITE mail 0 2\nab") == "ERR no_volume"
    expect status("history") == "-"
  })
}

test "any block past the end is out of range, and the connection stays open" {
  with_server(() => {
    blocks = each(8, 1 << 20)
    first = each(blocks, (1 << 20) + 1, 1 << 56)
    expect send("operator", "CREATE web {blocks} 2\nPROMOTE web") == "OK\nOK"
    expect send("client", "READ web {first} 2") == "ERR out_of_range"
    expect write(first, "aa") == "ERR out_of_range"
    expect write(blocks - 1, "aa") == "OK"
  })
}

test "clients that write at once are all counted, and their writes aren't mixed" {
  with_server(() => {
    create_active_volume()
    for i in 0..3 { sign_in("client-{i}") }
    replies = simulate(only: [], () => {
      tasks.map_index(3, i => send("client-{i}", "WRITE web 0 4\n{i}{i}{i}{i}"))
    })

    expect replies == ["OK", "OK", "OK"]
    expect status("history").ends_with(":3")
    expect contents().first_bytes(4) is "0000" | "1111" | "2222"
  })
}

test "whatever fails, a confirmed write is kept, and a kept one is in the history and the map" {
  with_server(() => {
    create_active_volume()
    reply = simulate(() => write(0, "aabb"))

    wait(5s)  // A slow disk may still be saving what a broken connection sent.
    sign_everyone_in()
    was_saved = contents() == "aabb............" and status("history").ends_with(":1")
    was_dropped = contents() == "................" and status("history") == "-"
    expect was_saved or (was_dropped and reply != "OK")
    expect status("changed") == if was_saved { "0-1" } else { "-" }
  })
}

test "a long write is saved in pieces, and a crash leaves its region on record" {
  with_server(() => {
    create_active_volume()
    expect send("client", "WRITE web 1 10\naabbc") == ""

    crash_and_restart()
    expect contents() == "..aabb.........."
    expect status("changed") == "1-2" and status("writing") == "1-5"

    expect send("operator", "PROMOTE web") == "OK"
    expect write(1, "aabbccddee") == "OK"
    expect contents() == "..aabbccddee...." and status("writing") == "-"
  })
}

test "the bytes of a write that's refused partway aren't run as commands" {
  with_server(() => {
    create_active_volume()
    expect send("client", "WRITE web 0 16\naabbcc") == ""
    expect send("operator", "DEMOTE web") == "OK"
    expect send("client", "\nSTATUS x") == "ERR standby"
    expect contents() == "aabb............"
  })
}

test "a write isn't confirmed if its first piece was discarded while it stalled" {
  with_server(() => {
    create_active_volume()
    expect send("client", "WRITE web 0 8\nXXXX") == ""
    expect send("operator", "DEMOTE web\nDISCARD web {status("history")} a:1") == "OK\nOK"
    expect meet(written_copy).starts_with("OK source=caller")
    expect send_batch("history=a:1 changed=- blocks=0-3", "aabbccdd") == "OK"
    expect send("operator", "PROMOTE web") == "OK"

    expect send("client", "XXX") == "ERR standby"  // The line break was a byte too.
    expect contents() == "aabbccdd........"
  })
}

test "whatever interrupts a write, it lands only in the turn that it began in" (
  interruptions: [Interruption; 4],
  has_saved_a_piece: Bool,
) {
  with_server(() => {
    create_active_volume()
    (start, rest) = if has_saved_a_piece { ("XXXX", "XXXX") } else { ("", "XXXXXXXX") }
    expect write_bytes("client", "WRITE web 0 8\n{start}", 1s).bytes().is_empty()
    for interruption in interruptions { interrupt(interruption) }

    sign_in("client-2")
    before = contents("client-2")
    reply = send("client", rest)
    if interruptions.has(:demote) {
      expect reply == "ERR standby" and contents() == before
    } else {
      expect reply == "OK" and contents() == "XXXXXXXX........"
    }
  })
}

test "a write is refused if the other mirror couldn't read its number" {
  with_server(() => {
    history = "a:{(1 << 62) - 1}"
    expect send("operator", "CREATE web 8 2") == "OK"
    expect meet(Caller { ..written_copy, history }).starts_with("OK source=caller")
    expect send_batch("history={history} changed=- blocks=0-3", "aabbccdd") == "OK"

    expect send("operator", "PROMOTE web") == "OK"
    expect write(0, "XX") == "OK"
    expect write(1, "YY") == "ERR too_many" and contents() == "XXbbccdd........"
    expect trim(each(1, 7), 2) == "ERR too_many" and contents() == "XXbbccdd........"
    own_report = send("operator", "STATUS web").trim_prefix("OK ")
    expect send("peer", "MEET web {own_report}") == "OK same"
  })
}
