// Reading, writing and erasing a volume's blocks.
part of state

spec fn State.block_bytes(self, volume: Name, number: Int, shape: Shape) -> [u8] {
  if 0 <= number < max_blocks and @blocks.row((volume, number)) is some(block) {
    block.bytes
  } else {
    repeated_byte(0, shape.block_size)
  }
}

pub fn State.read_blocks(self, volume: Name, first: Size, size: Size) -> List<u8> {
  claim if succeeds { @mirrors.row(volume) is some(source) and source.is_whole() }

  // It returns the blocks that were asked for, as they're stored.
  claim if succeeds and @mirrors.row(volume) is some(source) {
    result == range_list(first, first + size / source.shape.block_size)
      .flat_map(number => @block_bytes(volume, number, source.shape))
  }

  mirror = @whole_mirror(volume)
  region = mirror.shape.region(first, size)
  var bytes = List<u8>()
  for number in region.first..region.end {
    invariant bytes
      == range_list(first, number).flat_map(done => @block_bytes(volume, done, mirror.shape))

    match @blocks.get((volume, number)) {
      some(block) => bytes.extend(block.bytes)
      none => bytes.grow_by(mirror.shape.block_size, 0)
    }
  }

  bytes
}

// Saves one piece of a write to `region` that began in `turn`. The region is remembered until its
// last piece is saved.
pub fn State.write_piece(
  edit self,
  volume: Name,
  turn: TurnId,
  region: Region,
  first: BlockNumber,
  bytes: [u8],
) {
  // Every live write moves the copy's mark, so no batch that was planned before it can land on it.
  claim if succeeds {
    (old @mirrors).row(volume) is some(was)
      and @mirrors.row(volume) is some(now)
      and was.turn == some(turn)
      and now.history.latest().write > was.history.latest().write
  }

  // Each of its blocks gets its own bytes and the write's number, and no other block is touched.
  claim if succeeds and @mirrors.row(volume) is some(now) {
    @has_written(old self, volume, first, bytes.size / now.shape.block_size, bytes)
  }

  // Its region is on record exactly if a piece is still to come.
  claim if succeeds and @mirrors.row(volume) is some(now) {
    key: (Name, Int, Int) = (volume, region.first, region.end)
    @writing.differs_only_at(old @writing, key)
      and (@writing.row(key) is not none)
        == (first + bytes.size / now.shape.block_size < region.end)
  }

  shape = @mirror(volume).shape
  piece = shape.region(first, bytes.size)
  @update(volume, mirror => mirror.count_write(turn))
  stamp = Stamp { write: @mirror(volume).history.latest().write }
  for number in piece.first..piece.end {
    invariant @has_written(old self, volume, first, number - first, bytes)

    start = (number - first) * shape.block_size
    @blocks.put((volume, number), Block { bytes: bytes[start..start + shape.block_size] })
    @stamps.put((volume, number), stamp)
  }

  key: (Name, Int, Int) = (volume, region.first, region.end)
  if piece.end < region.end { @writing.put(key, stamp) } else { @writing.remove(key) }
}

spec fn State.has_written(
  self,
  before: State,
  volume: Name,
  first: Int,
  count: Int,
  bytes: [u8],
) -> Bool {
  mirror = @mirrors.row(volume) else return false
  size = mirror.shape.block_size
  every key: BlockKey {
    if key.0 == volume and first <= key.1 < first + count {
      is_cut_from(@blocks.row(key), bytes, (key.1 - first) * size, size)
        and @stamps.row(key)?.write == mirror.history.latest().write
    } else {
      @blocks.row(key) == before.blocks.row(key) and @stamps.row(key) == before.stamps.row(key)
    }
  }
}

// Returns whether the block was stored. Asking `has` first would read it twice.
fn State.erase_block(edit self, key: BlockKey) -> Bool {
  claim @blocks.row(key) is none and @blocks.differs_only_at(old @blocks, key)

  stored = @blocks.size()
  @blocks.remove(key)
  @blocks.size() < stored
}
