// Starting and stopping a server, signing in, and who may do what.
import server/scenarios { checkpoint, host, run_command, send_sigterm, wait, write_bytes }
import /src/main as program
import ./helpers/common { token_ending, tokens }
import ./helpers/one_server { blank_copy, create_active_volume, send, sign_in, with_server }
import ./helpers/two_servers { command_line, operate, with_two_mirrors }

with scenarios

test "a stranger is turned away" {
  with_server(() => {
    first_line = each("AUTH guess", "AUTH", "STATUS web")
    reply = write_bytes("stranger", "{first_line}\nCREATE web 8 2\n", 1s)
    expect reply.bytes() == "ERR denied\n" and reply.is_closed()
    expect send("operator", "STATUS web") == "ERR no_volume"
  })
}

test "each role may run only its own commands" {
  with_server(() => {
    owners = [
      ("CREATE web 8 2", "operator"),
      ("PROMOTE web", "operator"),
      ("DEMOTE web", "operator"),
      ("SYNC web", "operator"),
      ("DISCARD web blank:0 a:1", "operator"),
      ("KEEP web", "operator"),
      ("REVERT web blank:0", "operator"),
      ("RELEASE web blank:0", "operator"),
      ("READ web 0 2", "client"),
      ("WRITE web 0 2\nab", "client"),
      ("TRIM web 0 2", "client"),
      (blank_copy.request(), "peer"),
    ]
    for (request, owner) in owners {
      for role in ["operator", "client", "peer"] {
        sign_in(role)
        expect (send(role, request) != "ERR denied") == (role == owner)
      }
    }
  })
}

test "a token whose name isn't a role stops the server from starting" {
  scenarios.run(program.main, autostart: false, () => {
    expect run_command("TOKENS=admin:a{token_ending} --listen 127.0.0.1:8090").exit_code == 2
  })
}

test "a peer with no token, or a batch that's out of range, stops the server from starting" {
  scenarios.run(program.main, autostart: false, () => {
    flag = each("--peer 127.0.0.1:9000", "--batch 0", "--batch 4097")
    expect run_command("{tokens} --listen 127.0.0.1:8090 {flag}").exit_code == 2
  })
}

test "a server doesn't start on a data folder that another is using" {
  with_server(() => { expect run_command("--listen 127.0.0.1:8091").exit_code == 3 })
}

test "a server with no peer starts, and refuses a SYNC" {
  with_server(() => {
    create_active_volume()
    expect send("operator", "SYNC web") == "ERR no_peer"
  })
}

test "a SYNC fails if the other mirror takes its token for a client's" {
  with_two_mirrors(() => {
    host("east").kill()
    _ = host("east").start_command(command_line("west", token_role: "client"))
    wait(1s)
    expect operate("east", "SYNC web") == "ERR peer_failed"
  })
}

test "a line that isn't a command closes the connection, and later lines aren't run" {
  with_server(() => {
    reply = write_bytes("operator", "HELLO\nCREATE web 8 2\n", 1s)
    expect reply.bytes() == "ERR malformed\n" and reply.is_closed()
    expect send("client", "STATUS web") == "ERR no_volume"
  })
}

test "a shutdown doesn't wait for an idle client" {
  with_server(() => {
    expect send("operator", "CREATE web 8 2") == "OK"
    since = checkpoint()
    send_sigterm()
    expect since.exit_codes() == [0]
    expect checkpoint().at - since.at < 1000
  })
}
