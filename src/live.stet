// A client's reads and writes.
import server/listener
import server/rules
import server/store
import ./request { ByteCount }
import ./shape { BlockNumber, Name }
import ./state { database }

pub fn serve_read(
  edit connection: listener.Connection,
  volume: Name,
  first: BlockNumber,
  size: ByteCount,
) {
  connection.reserve_memory(3 * size)
  bytes = store.read_state(database.state(), state => state.read_blocks(volume, first, size))
  connection.send(concat(["OK {bytes.size}\n", bytes, "\n"]))
}

pub fn serve_write(
  edit connection: listener.Connection,
  volume: Name,
  first: BlockNumber,
  size: ByteCount,
) {
  bytes = connection.read_exact(size)
  database.change(rules.no_caller(), (state, _) => state.write(volume, first, bytes))
  connection.send("OK\n")
}
