// Creating volumes, and their turns as the active copy.
import tasks
import server/scenarios
import ./helpers/one_server {
  contents, crash_and_restart, create_active_volume, send, sign_in, status, with_server, write,
}
import ./helpers/two_servers { operate, with_two_mirrors }

with scenarios

test "a volume is created once, even by two operators at a time, and survives a power failure" {
  with_server(() => {
    for i in 0..2 { sign_in("operator-{i}") }
    replies =
      simulate(only: [], () => tasks.map_index(2, i => send("operator-{i}", "CREATE web 8 2")))
    expect replies.sorted() == ["ERR exists", "OK"]

    crash_and_restart()
    expect send("operator", "STATUS web").starts_with("OK blocks=8 block_size=2")
  })
}

test "a volume that the other mirror lacks, or has in another size, can't be repaired" {
  with_two_mirrors(() => {
    expect operate("east", "CREATE mail 8 4") == "OK"
    for machine in ["east", "west"] { expect operate(machine, "SYNC mail") == "ERR no_volume" }

    expect operate("west", "CREATE mail 80 4") == "OK"
    for machine in ["east", "west"] { expect operate(machine, "SYNC mail") == "ERR other_shape" }
    expect operate("west", "CREATE mail 8 4") == "ERR exists"
  })
}

test "only the active copy takes writes, and a restart ends its turn" {
  with_server(() => {
    create_active_volume()
    expect write(1, "aabb") == "OK"
    expect send("operator", "DEMOTE web") == "OK"
    expect write(1, "xx") == "ERR standby"
    expect send("operator", "PROMOTE web") == "OK"
    expect write(7, "cc") == "OK"

    crash_and_restart()
    expect write(1, "xx") == "ERR standby"
    expect contents() == "..aabb........cc"
    expect status("history").split(',').count() == 2
    expect status("changed") == "1-2,7"
  })
}

test "promoting the active copy doesn't begin another turn" {
  with_server(() => {
    create_active_volume()
    for _ in 0..2 {
      expect write(0, "aa") == "OK" and send("operator", "PROMOTE web") == "OK"
    }

    expect status("history").split(',').count() == 1
  })
}

test "a restart ends the turn of every volume, even if that takes several changes" {
  with_server(() => {
    for i in 0..300 {
      expect send("operator", "CREATE v{i} 8 2\nPROMOTE v{i}") == "OK\nOK"
    }

    crash_and_restart()
    for i in 0..300 { expect send("client", "WRITE v{i} 0 2\nab") == "ERR standby" }
  })
}
