// Handles one connection. A change gets its reply only once it's safely on disk.
import error
import net
import server/config
import server/listener
import server/rules
import ./access { Role }
import ./refusal { Refusal }
import ./request { Request }
import ./state { database }

pub const options: listener.Options = listener.Options { idle_timeout: 5m, shutdown_timeout: 4s }

pub fn handle_connection(edit connection: listener.Connection, tokens: config.Tokens) {
  connection.mark_idle()
  role = access.sign_in(edit connection, tokens) catch Refusal(reason) {
    return connection.send("ERR {reason.name}\n")
  }

  connection.send("OK {role.name}\n")
  loop {
    connection.mark_idle()  // A shutdown doesn't wait for a connection that is between requests.
    line = connection.read_line(request.max_line_size)
    respond(edit connection, role, line) catch e {
      match e {
        // The client may be speaking another protocol, so its later lines mustn't run as commands.
        Refusal(:malformed) => return connection.send("ERR malformed\n")
        Refusal(reason) => connection.send("ERR {reason.name}\n")
        listener.EndReason(reason) => fail reason
        error.Error(failure) => {
          Log.line("can't use the store: {failure}")
          return connection.send("ERR down\n")
        }
      }
    }
  }
}

fn respond(edit connection: listener.Connection, role: Role, line: [u8]) {
  Request { volume, command } = request.parse(line) else fail Refusal.malformed
  if not access.may_run(role, command) { fail Refusal.denied }
  match command {
    :create(shape) => {
      database.change(rules.no_caller(), (state, _) => state.create(volume, shape))
      connection.send("OK\n")
    }
    :status => {
      shape = database.state().mirror(volume).shape
      connection.send("OK blocks={shape.blocks} block_size={shape.block_size}\n")
    }
  }
}

pub fn send_goodbye(socket: net.Conn, reason: listener.EndReason) {
  match reason {
    :full => _ = Net.write(socket, "ERR down\n")
    :too_long => _ = Net.write(socket, "ERR malformed\n")
    :draining | :idle | :stopped(_) | :closed | :aborted => {}
  }
}
