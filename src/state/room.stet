// Counts the room that changes have freed, so that the sweeper knows when to have it given back.
part of state

// At most this much is stored with a block, besides its bytes.
const row_overhead = 100

// A change counts the rows of `blocks` and `kept` as it removes them, and then passes that here.
fn State.count_freed(edit self, volume: Name, shape: Shape, rows: Int) {
  if rows <= 0 { return }
  @freed.put(volume, (@freed.get(volume) else 0) + rows * (shape.block_size + row_overhead))
}

pub fn State.freed_bytes(self) -> Int { @freed.all().values().sum() }
