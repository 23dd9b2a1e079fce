// Handles one connection. A change gets its reply only once it's safely on disk.
import error
import net
import server/config
import server/listener
import server/saved_state
import server/store
import ./access { Role }
import ./changes { change_even_if_full, make_change }
import ./damage { log_if_damaged }
import ./live
import ./meeting
import ./mirror { Mirror }
import ./peer { Peer }
import ./refusal { Refusal }
import ./report
import ./request { Request }
import ./revert { release, revert }
import ./shape { BatchLimit, Name }
import ./state { database, State }

pub data Settings { tokens: config.Tokens, batch: BatchLimit, peer: Peer?, server_id: Text }

pub const options: listener.Options = listener.Options { idle_timeout: 5m, shutdown_timeout: 4s }

pub fn handle_connection(edit connection: listener.Connection, settings: Settings) {
  connection.mark_idle()
  role = access.sign_in(edit connection, settings.tokens) catch Refusal(reason) {
    return connection.send("ERR {reason.name}\n")
  }

  connection.send("OK {role.name}\n")
  max_line_size = if role is :peer { report.max_line_size } else { request.max_line_size }
  loop {
    connection.mark_idle()  // A shutdown doesn't wait for a connection that is between requests.
    line = connection.read_line(max_line_size)
    if line.is_empty() { continue }  // A client may put a line break after a write's bytes.
    respond(edit connection, settings, role, line) catch e {
      match e {
        Refusal(reason) => {
          connection.send("ERR {reason.name}\n")

          // What follows may be a block's bytes or another protocol, and mustn't run as commands.
          if reason is :malformed | :denied { return }
        }
        listener.EndReason(reason) => fail reason
        error.Error(failure) => {
          Log.line("can't use the store: {failure}")
          if request.parse(line) is some(failed) { log_if_damaged(failed.volume, failure) }
          return connection.send("ERR down\n")
        }
      }
    }
  }
}

fn respond(edit connection: listener.Connection, settings: Settings, role: Role, line: [u8]) {
  // Only an operator chooses a copy to lose, reverts one or makes one active, and only a client
  // writes or trims.
  claim before Mirror.discard { role is :operator }
  claim before Mirror.promote { role is :operator }
  claim before Mirror.undo_blocks { role is :operator }
  claim before Mirror.revert { role is :operator }
  claim before State.release { role is :operator }
  claim before Mirror.count_write { role is :client }
  claim before Mirror.record_repair { role is not :client }

  // A damaged row can't stop a request's task, and leave it with no reply.
  claim never uses saved_state.Database.change except [make_change]

  // A server never meets a caller that has its own id.
  claim before meeting.answer {
    every request.parse(_) returned parsed {
      not (parsed?.command is some(:meet(_, some(id))) and id == settings.server_id)
    }
  }

  Request { volume, command } = request.parse(line) else fail Refusal.malformed
  if not access.may_run(role, command) { fail Refusal.denied }
  match command {
    :create(shape) => save(edit connection, (state, _) => state.create(volume, shape))
    :status => {
      report = store.read_state(database.state(), state => state.report(volume))
      connection.send("OK {report.line()}\n")
    }
    // allow(slow-guard): the check of a turn's id reads only 32 bytes.
    :promote => save(edit connection, (state, tx) => state.promote(volume, tx.new_id()))
    :demote => save(edit connection, (state, _) => state.demote(volume))
    :sync => sync(edit connection, volume, settings)
    :discard(seen, winner) => save(edit connection, (state, tx) => {
      state.discard(volume, seen, winner)
      tx.log_after_commit(
        "an operator chose to discard volume {volume} at version {seen} for {winner}"
      )
    })
    :keep => save(edit connection, (state, _) => state.keep(volume))
    :fallback => connection.send(match database.state().fallback_summary(volume) {
      some(summary) => "OK version={summary.version} replaced={summary.replaced}\n"
      none => "OK none\n"
    })
    :revert(version) => {
      connection.flush()  // Earlier replies shouldn't wait for a long one.
      revert(volume, version, settings.batch)
      connection.send("OK\n")
    }
    :release(version) => {
      release(volume, version)
      connection.send("OK\n")
    }
    :read(first, size) => live.serve_read(edit connection, volume, first, size)
    :write(first, size) => live.serve_write(edit connection, volume, first, size, settings.batch)
    :trim(first, size) => live.serve_trim(edit connection, volume, first, size, settings.batch)
    :meet(caller, caller_id) => {
      if caller_id == settings.server_id { fail Refusal.self_peer }
      meeting.answer(edit connection, volume, caller, caller_id, settings.batch)
    }
  }
}

fn save(edit connection: listener.Connection, change: saved_state.Edit<State, (), Refusal>) {
  change_even_if_full(change)
  connection.send("OK\n")
}

fn sync(edit connection: listener.Connection, volume: Name, settings: Settings) {
  other = settings.peer else fail Refusal.no_peer
  connection.flush()  // Earlier replies shouldn't wait for a long repair.
  connection.send(match other.sync(volume, settings.batch, settings.server_id) {
    :same => "OK same\n"
    :sent(blocks, scope) => "OK sent={blocks} copy={scope.name}\n"
    :received(blocks, scope) => "OK received={blocks} copy={scope.name}\n"
  })
}

pub fn send_goodbye(socket: net.Conn, reason: listener.EndReason) {
  match reason {
    :full => _ = Net.write(socket, "ERR down\n")
    :too_long => _ = Net.write(socket, "ERR malformed\n")
    :draining | :idle | :stopped(_) | :closed | :aborted => {}
  }
}
