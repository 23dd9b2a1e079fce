// Calls the other mirror, for an operator's SYNC.
import net
import settings
import tasks
import server/config
import server/listener
import ./arrivals
import ./meeting
import ./refusal { Refusal }
import ./shape { BatchLimit, Name }

const connect_timeout = 10s
const reply_timeout = 1m
const max_meetings = 3

pub type Peer { address: settings.Peer, token: settings.Secret }

pub fn Peer.new(address: settings.Peer) -> Peer {
  token = settings.secret("PEER_TOKEN") else fail config.exit_error(2, "--peer needs PEER_TOKEN")
  Peer { address, token }
}

// A plan goes stale if a batch from another meeting lands first, such as one that was still on
// its way when its connection broke. The mirrors then meet again, and go on from there.
pub fn Peer.sync(self, volume: Name, limit: BatchLimit, own_id: Str) -> meeting.Outcome {
  for _ in 1..max_meetings {
    return @meet(volume, limit, own_id) catch Refusal(:stale) { continue }
  }

  @meet(volume, limit, own_id)
}

fn Peer.meet(self, volume: Name, limit: BatchLimit, own_id: Str) -> meeting.Outcome {
  arrivals.wait_until_saved(volume, () => {})
  socket = tasks.limit_waits(
    connect_timeout,
    () => net.connect(@address.host, @address.port),
  ) catch e {
    Log.line("can't reach the peer: {e}")
    fail Refusal.peer_failed
  }

  var connection = listener.wrap_outgoing(socket.id(), reply_timeout)
  {
    connection.send("AUTH {@token.expose()}\n")
    if meeting.read_message(edit connection, "OK") != "peer" { fail Refusal.denied }
    meeting.call(edit connection, volume, limit, own_id)
  } catch e {
    // These are about the peer's connection, and mustn't be taken for the operator's.
    match e {
      listener.EndReason(reason) => Log.line("the call to the peer ended: {reason}")
      Refusal(reason) if reason is :denied | :malformed | :down => {
        Log.line("the call to the peer ended: {reason.name}")
      }
      else => fail e
    }

    fail Refusal.peer_failed
  }
}
