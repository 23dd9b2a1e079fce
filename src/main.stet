// mirrors --listen HOST:PORT [--peer HOST:PORT] [--batch BLOCKS]
//
// Keeps one copy of each mirrored volume, in the folder that DATA names. TOKENS lists who may
// connect, and PEER_TOKEN is what this server shows the other mirror.
import cli
import net
import settings
import system
import tasks
import server/listener
import server/saved_state
import server/saved_state_disk
import ./access
import ./arrivals { Arrivals }
import ./changes { change_even_if_full }
import ./gate { Gates }
import ./intake
import ./meeting
import ./pace { Paces }
import ./peer { Peer }
import ./shape { BatchLimit, max_batch_blocks }
import ./state { database }
import ./sweeper
import ./talk
import ./mirror

// These happen only in answer to a request, where the role is checked.
claim never uses mirror.Mirror.discard except [talk.respond]
claim never uses mirror.Mirror.promote except [talk.respond]
claim never uses mirror.Mirror.undo_blocks except [talk.respond]
claim never uses mirror.Mirror.revert except [talk.respond]
claim never uses state.State.release except [talk.respond]
claim never uses mirror.Mirror.count_write except [talk.respond]

// No batch gets past the check that its copy hasn't become a source, or been reverted.
claim never uses mirror.Mirror.record_repair except [intake.save_step]

data Options is cli.Cli {
  listen: net.Address,                   // where clients and the other mirror connect
  peer: settings.Peer?,                  // the other mirror, which SYNC calls
  batch: BatchLimit = max_batch_blocks,  // the most blocks to send or save at once
}

fn end_all_turns() {
  var is_done = false
  while not is_done {
    is_done = change_even_if_full((state, _) => state.end_turns())
  }
}

fn serve(address: net.Address, talk_settings: talk.Settings) {
  // Nobody is served until every copy is on standby.
  claim before listener.serve { state.State.end_turns returned true }

  end_all_turns()
  has_listened = listener.serve(
    address.host,
    address.port,
    talk.options,
    port => Console.line("listening on {address.line_with_port(port)}"),
    connection => talk.handle_connection(edit connection, talk_settings),
    talk.send_goodbye,
    background: () => sweeper.run(talk_settings.batch),
  )
  if not has_listened { tasks.quit(1) }
}

// The exit code is 2 for a bad setting, 3 if the data is in use, 4 if it's damaged, and 1 for any
// other failure.
pub fn main() {
  system.private_file_modes()  // so that this machine's other users can't read the volumes
  options = cli.read<Options>("mirrors")
  talk_settings = talk.Settings {
    tokens: access.read_tokens(),
    batch: options.batch,
    peer: options.peer.map(address => Peer(address)),
    // This isn't saved, since a server that starts from a copy of the data is a different one.
    server_id: meeting.new_server_id(),
  }

  with saved_state.Store = saved_state_disk.open(database),
      Arrivals = arrivals.new(),
      Gates = gate.new(),
      Paces = pace.new() {
    database.upkeep().run(() => serve(options.listen, talk_settings))
  }
}
