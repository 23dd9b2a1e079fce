// Counts the room that changes have freed, so that the sweeper knows when to have it given back.
part of state

// At most this much is stored with a block, besides its bytes.
const row_overhead = 100

fn State.count_freed(edit self, volume: Name, shape: Shape, blocks: Int) {
  if blocks <= 0 { return }
  @freed.put(volume, (@freed.get(volume) else 0) + blocks * (shape.block_size + row_overhead))
}

pub fn State.freed_bytes(self) -> Int { @freed.all().values().sum() }
