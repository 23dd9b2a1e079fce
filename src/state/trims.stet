// A client's trims.
//
// A trim records no region as a write does. Each piece marks the blocks that it frees, and a repair
// would have to send the whole of a region, however little it held.
part of state

// Frees the first piece of what's left of a trim that began in `turn`, and returns the rest.
pub fn State.trim_piece(
  edit self,
  volume: Name,
  turn: TurnId,
  left: Region,
  limit: BatchLimit,
) -> Region? {
  // It's accepted exactly when a write would be, and moves the copy's mark as one does.
  claim succeeds
    == ((old @mirrors).row(volume) is some(was)
      and was.turn == some(turn)
      and was.history.latest().write < 1 << 62)
  claim if succeeds {
    (old @mirrors).row(volume) is some(was)
      and @mirrors.row(volume) is some(now)
      and now.history.latest().write > was.history.latest().write
  }

  // The rest is a shorter end of the range. All that comes before it is free, and no other block is
  // touched.
  claim if succeeds and result is some(rest) { left.first < rest.first and rest.end == left.end }
  claim if succeeds {
    end = result?.first else left.end
    every key: BlockKey {
      if key.0 == volume and left.first <= key.1 < end {
        @blocks.row(key) is none
      } else {
        @blocks.row(key) == (old @blocks).row(key)
      }
    }
  }

  // Each block that it frees gets this write's number, so it crosses again if it already has.
  claim if succeeds and @mirrors.row(volume) is some(now) {
    every key: BlockKey {
      if @blocks.row(key) != (old @blocks).row(key) {
        @stamps.row(key)?.write == now.history.latest().write
      }
    }
  }

  // If it marks a block that it didn't free, it marks no other.
  claim if succeeds {
    every spare: BlockKey {
      if @is_stamped_anew(old self, spare) and @blocks.row(spare) == (old @blocks).row(spare) {
        every key: BlockKey { key == spare or not @is_stamped_anew(old self, key) }
      }
    }
  }

  piece = @plan_trim(volume, left, limit)
  @update(volume, mirror => mirror.count_write(turn))
  removed = @blocks.remove_range(:between((volume, left.first), (volume, piece.end)))
  @count_freed(volume, @mirror(volume).shape, removed.size)
  stamp = Stamp { write: @mirror(volume).history.latest().write }
  for done, number in piece.marked {
    invariant every key: BlockKey {
      if key.0 == volume and piece.marked[..done].has(key.1) {
        @stamps.row(key) == some(stamp)
      } else {
        @stamps.row(key) == (old @stamps).row(key)
      }
    }

    @stamps.put((volume, number), stamp)
  }

  if piece.end < left.end { Region { first: piece.end, end: left.end } } else { none }
}

spec fn State.is_stamped_anew(self, before: State, key: BlockKey) -> Bool {
  @stamps.row(key) != before.stamps.row(key)
}

// A piece has up to a batch of stored blocks, and any number of free ones. It marks the stored
// ones.
//
// One that has none still counts as a write, or a repair could fill its blocks with the other
// copy's older data. It marks a spare block, since a report that has a new write has to list one.
pub data TrimPiece { end: Int, marked: List<Int> }

pub fn State.plan_trim(self, volume: Name, left: Region, limit: BatchLimit) -> TrimPiece {
  claim succeeds == (@mirrors.row(volume) is not none)
  claim if succeeds { left.first < result.end <= left.end }
  claim if succeeds {
    every number in left.first..result.end {
      if @blocks.row((volume, number)) is not none { result.marked.has(number) }
    }
  }

  claim if succeeds and result.marked.size > 1 {
    every number in result.marked {
      left.first <= number < result.end and @blocks.row((volume, number)) is not none
    }
  }

  most = @mirror(volume).shape.batch_blocks(limit)
  in_range = @blocks.all().from((volume, left.first)).before((volume, left.end))
  keys = in_range.limit(most + 1).keys()
  prove every i in 0..keys.size {
    keys[i].0 == volume and left.first <= keys[i].1 < left.end and @blocks.row(keys[i]) is not none
  }

  prove if keys.size > most {
    every i in 0..most { keys[i].1 < keys[most].1 }
  }

  if keys.is_empty() {
    return TrimPiece { end: left.end, marked: [@spare_block(volume, left)] }
  }

  TrimPiece {
    end: keys.get(most)?.1 else left.end,
    marked: keys.first_items(most).map(key => key.1),
  }
}

// It's one that the map already has if possible, so that many such trims add one block in all.
fn State.spare_block(self, volume: Name, region: Region) -> Int {
  since = @mirror(volume).agreed.write
  in_map = @stamps.all_by(it => it.by_write).under(volume).from((volume, since + 1))
  in_map.reversed().limit(1).keys().first()?.1 else region.first
}
