import bytes

// A row from before a choice named its winner.
data OldMirror { shape: Shape, batches_taken: Int, discards: Bool }

OldMirror is store.Row

test "an old row still reads, without its choice" {
  row = OldMirror { shape: Shape { blocks: 8, block_size: 4 }, batches_taken: 3, discards: true }
  var saved = List<u8>()
  bytes.write_row(row, edit saved)
  mirror = bytes.read_row<Mirror>(saved) else panic("the row wasn't read")
  expect mirror.shape == row.shape and mirror.generation == 3 and mirror.yields_to is none
}
