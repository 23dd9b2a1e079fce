// A client's reads, writes and trims.
import server/listener
import server/store
import ./changes { change_even_if_full, make_change }
import ./pace
import ./refusal { Refusal }
import ./shape { BatchLimit, max_batch_bytes, Name }
import ./state { database }

pub fn serve_read(edit connection: listener.Connection, volume: Name, first: Size, size: Size) {
  if size > max_batch_bytes { fail Refusal.too_large }
  connection.reserve_memory(3 * size)
  bytes = store.read_state(database.state(), state => state.read_blocks(volume, first, size))
  connection.send(concat(["OK {bytes.size}\n", bytes, "\n"]))
}

// Saves the bytes in pieces as they arrive, so a write can be as long as the volume.
pub fn serve_write(
  edit connection: listener.Connection,
  volume: Name,
  first: Size,
  size: Size,
  limit: BatchLimit,
) {
  var unread: Int = size
  {
    mirror = database.state().mirror(volume)
    shape = mirror.shape
    region = shape.region(first, size)
    turn = mirror.turn else fail Refusal.standby
    piece_size = shape.batch_blocks(limit) * shape.block_size
    while unread > 0 {
      at = region.end - unread / shape.block_size
      piece = connection.read_exact(min(unread, piece_size))
      unread -= piece.size
      wait_for_repairs(edit connection, volume, :write(shape.region(at, piece.size)))
      make_change((state, _) => state.write_piece(volume, turn, region, at, piece))
    }
  } catch e {
    if e is listener.EndReason(_) { fail e }

    // The rest of the bytes mustn't be read as commands, and closing on them could lose the reply.
    while unread > 0 { unread -= connection.read_some(min(unread, 1 << 16)).size }
    fail e
  }

  connection.send("OK\n")
}

// Each piece is a change of its own, so other requests go on between them.
pub fn serve_trim(
  edit connection: listener.Connection,
  volume: Name,
  first: Size,
  size: Size,
  limit: BatchLimit,
) {
  mirror = database.state().mirror(volume)
  var left = mirror.shape.region(first, size)
  turn = mirror.turn else fail Refusal.standby
  connection.flush()  // Earlier replies shouldn't wait for a long one.
  loop {
    // The change plans it again, since a write may land in its range meanwhile.
    piece = store.read_state(database.state(), state => state.plan_trim(volume, left, limit))
    wait_for_repairs(edit connection, volume, :trim(piece.marked))
    left = change_even_if_full((state, _) => state.trim_piece(volume, turn, left, limit)) else break
  }

  connection.send("OK\n")
}

fn wait_for_repairs(edit connection: listener.Connection, volume: Name, piece: pace.Piece) {
  if pace.try_admit(volume, piece) { return }
  connection.flush()  // Earlier replies shouldn't be held too.
  pace.hold(volume, piece)
}
