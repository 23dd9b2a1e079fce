// These tests run the real main on a simulated network, disk and clock.
import tasks
import server/scenarios { checkpoint, power_loss, send_sigterm, start, write_bytes }

with scenarios

fn with_server(scenario: fn()) {
  scenarios.run(main, settings: ["--listen", "127.0.0.1:8090"], scenario)
}

// Sends a request on the named connection, which stays open. Returns the reply, which is empty if
// there wasn't one.
fn send(connection: Str, request: Str) -> Text {
  write_bytes(connection, "{request}\n", 10s).bytes().utf8_lossy().trim_end()
}

// ## Connections

test "a line that isn't a command closes the connection, and later lines aren't run" {
  with_server(() => {
    reply = write_bytes("operator", "HELLO\nCREATE web 8 2\n", 1s)
    expect reply.bytes() == "ERR malformed\n" and reply.is_closed()
    expect send("operator", "STATUS web") == "ERR no_volume"
  })
}

test "a shutdown doesn't wait for an idle client" {
  with_server(() => {
    expect send("operator", "CREATE web 8 2") == "OK"
    since = checkpoint()
    send_sigterm()
    expect since.exit_codes() == [0]
    expect checkpoint().at - since.at < 1000
  })
}

// ## Volumes

test "a volume is created once, even by two operators at a time, and survives a power failure" {
  with_server(() => {
    replies =
      simulate(only: [], () => tasks.map_index(2, i => send("operator-{i}", "CREATE web 8 2")))
    expect replies.sorted() == ["ERR exists", "OK"]

    power_loss()
    start([])
    expect send("operator", "STATUS web").starts_with("OK blocks=8 block_size=2")
  })
}
