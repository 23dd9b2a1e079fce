// The whole copy that a half-repaired one can go back to.
//
// A batch sets aside each block that it's the first to replace. So the fallback is those blocks,
// and all the others where they still are.
part of state

data Fallback {
  mirror: Mirror,                  // the copy's record when it was last whole
  writing: List<(Region, Stamp)>,  // its crash regions then
  replaced: BitSet = BitSet.new(),
  // The blocks where a source may have had crash regions, which it has since left to this copy.
  inherited: BitSet = BitSet.new(),
}

// A fallback is known by the generation that it keeps. No two of a volume's keep the same one, so
// an earlier one's blocks are never taken for its own.
fn Fallback.id(self) -> Int { @mirror.generation }

// Whether the copy had writes that the other wasn't known to have.
fn Fallback.has_map(self) -> Bool { @mirror.history.latest() != @mirror.agreed }

// A source forgets its crash regions once a batch is confirmed. That usually does no harm after a
// REVERT, since the copy then lacks the version that the source agreed on, and is repaired in full.
// This returns whether the two could still plan a partial repair, or find nothing to copy.
fn Fallback.must_inherit_from(self, source: History) -> Bool {
  source.latest() == @mirror.history.latest()
    or (@mirror.history.includes(source.latest()) and source.includes(@mirror.agreed))
}

data Inherited { blocks: BitSet }

// A volume, its fallback's id and a block's number.
type KeptKey = (Name, Int, Int)

// What a block's rows were before a batch replaced them. One that was trimmed has only a stamp.
data Kept { block: Block?, stamp: Stamp? }

// The block as it was when the copy was last whole, if it's whole now or has a fallback.
spec fn State.whole_block(self, key: BlockKey) -> Block? {
  if @fallbacks.row(key.0) is some(fallback) and fallback.replaced.has(key.1) {
    @kept.row((key.0, fallback.id(), key.1))?.block
  } else {
    @blocks.row(key)
  }
}

pub data FallbackSummary { version: Version, replaced: Size }

pub fn State.fallback_summary(self, volume: Name) -> FallbackSummary? {
  if not @mirrors.has(volume) { fail Refusal.no_volume }
  @fallbacks.read(volume, fallback => FallbackSummary {
    version: fallback.mirror.history.latest(),
    replaced: fallback.replaced.count(),
  })
}

// ## Keeping it

// Call this before saving a step that leaves the copy half-repaired. One that already was, and has
// no fallback, doesn't get one. Returns how many rows it set aside.
fn State.keep_fallback(edit self, volume: Name, arrived: Batch, planned: BitSet) -> Int {
  mirror = @mirror(volume)
  var fallback = if mirror.is_whole() {
    writing = @writing.all().under(volume).to_list()
    Fallback {
      mirror,
      writing: writing.map((((_, first, end), stamp)) => (Region { first, end }, stamp)),
      inherited: @inherited.get(volume)?.blocks else BitSet.new(),
    }
  } else {
    @fallbacks.get(volume) else return 0
  }

  if fallback.must_inherit_from(arrived.history) {
    fallback.inherited.add_all(planned)
    fallback.inherited.add_all(arrived.changed)
  }

  var fresh = arrived.blocks
  fresh.remove_all(fallback.replaced)
  rows = @set_aside(volume, fallback.id(), fresh, fallback.has_map())
  fallback.replaced.add_all(fresh)
  @fallbacks.put(volume, fallback)
  rows
}

spec fn State.has_row_to_keep(self, key: BlockKey, has_map: Bool) -> Bool {
  @blocks.row(key) is not none or (has_map and @stamps.row(key) is not none)
}

// Returns how many rows it kept. A free block's stamp only matters if the copy has a map, and
// looking for it takes time.
fn State.set_aside(edit self, volume: Name, id: Int, numbers: BitSet, has_map: Bool) -> Int {
  claim every key: KeptKey {
    if key.0 == volume
        and key.1 == id
        and numbers.has(key.2)
        and @has_row_to_keep((volume, key.2), has_map) {
      @kept.row(key)?.block == @blocks.row((volume, key.2))
    } else {
      identical(@kept.row(key), (old @kept).row(key))
    }
  }

  var from = 0, rows = 0
  while numbers.first_from(from) is some(number) {
    invariant from >= 0
    invariant every key: KeptKey {
      if key.0 == volume
          and key.1 == id
          and numbers.has(key.2)
          and key.2 < from
          and @has_row_to_keep((volume, key.2), has_map) {
        @kept.row(key)?.block == @blocks.row((volume, key.2))
      } else {
        identical(@kept.row(key), (old @kept).row(key))
      }
    }

    from = number + 1
    block = @blocks.get((volume, number))
    if block is none and not has_map { continue }
    kept = Kept { block, stamp: @stamps.get((volume, number)) }
    if kept.block is none and kept.stamp is none { continue }
    @kept.put((volume, id, number), kept)
    rows += 1
  }

  rows
}

// Whether that step would leave the copy half-repaired, and with a fallback.
pub fn State.would_keep(self, receiver: Receiver, arrived: Batch) -> Bool {
  is_last = arrived.blocks.has_all(receiver.pending) and arrived.blocks.has_all(arrived.changed)
  not is_last and (@mirror(receiver.volume).is_whole() or @fallbacks.has(receiver.volume))
}

// ## Going back to it

spec fn State.has_fallback_at(self, volume: Name, version: Version) -> Bool {
  @mirrors.row(volume) is not none
    and @fallbacks.row(volume) is some(fallback)
    and fallback.mirror.history.latest() == version
}

// Fails unless the volume has a fallback at that version.
pub fn State.check_fallback(self, volume: Name, version: Version) {
  _ = @named_fallback(volume, version)
}

fn State.named_fallback(self, volume: Name, version: Version) -> Fallback {
  if not @mirrors.has(volume) { fail Refusal.no_volume }
  fallback = @fallbacks.get(volume) else fail Refusal.no_fallback
  if fallback.mirror.history.latest() != version { fail Refusal.stale }
  fallback
}

// Puts back up to a batch of blocks, and returns whether the copy is now its fallback again. Until
// then it's half-repaired, and a repair could still finish it instead.
pub fn State.revert_step(edit self, volume: Name, version: Version, limit: BatchLimit) -> Bool {
  // Nothing but the fallback's own version is accepted.
  claim succeeds == (old self).has_fallback_at(volume, version)

  // In the end the copy is whole and on standby, with the fallback's history and every block of it.
  claim if succeeds and result and (old @fallbacks).row(volume) is some(named) {
    @mirrors.row(volume) is some(now)
      and now.is_whole()
      and now.turn is none
      and now.yields_to is none
      and now.history == named.mirror.history
      and now.agreed == named.mirror.agreed
      and every number: Int {
        @blocks.row((volume, number)) == (old self).whole_block((volume, number))
      }
  }

  // Until then it keeps its history, and lists every block that it lacked or has put back.
  claim if succeeds and not result and (old @mirrors).row(volume) is some(was) {
    @mirrors.row(volume) is some(now) and now.history == was.history and every number: Int {
      now.missing.has(number)
        or (not was.missing.has(number)
          and @blocks.row((volume, number)) == (old @blocks).row((volume, number)))
    }
  }

  claim if succeeds and (old self).is_valid() { @is_valid() and fallbacks_are_kept(old self, self) }

  var fallback = @named_fallback(volume, version), mirror = @mirror(volume)
  restored = @put_back(volume, fallback, limit)
  fallback.replaced.remove_all(restored)
  is_last = block_map.is_empty(fallback.replaced)
  if is_last {
    mirror.revert(fallback.mirror)
    for (region, stamp) in fallback.writing {
      @writing.put((volume, region.first, region.end), stamp)
    }

    if not fallback.inherited.is_empty() {
      @inherited.put(volume, Inherited { blocks: fallback.inherited })
    }

    @fallbacks.remove(volume)
  } else {
    mirror.undo_blocks(restored)
    @fallbacks.put(volume, fallback)
  }

  @mirrors.put(volume, mirror)
  is_last
}

// Returns the blocks that it put back. As in a batch, those that are only zeros take no bytes.
fn State.put_back(edit self, volume: Name, fallback: Fallback, limit: BatchLimit) -> BitSet {
  claim @has_put_back(old self, volume, fallback, result)

  shape = fallback.mirror.shape
  max_removed = shape.batch_blocks(limit)
  var restored = BitSet.new(), from = 0, removed = 0
  var room: Int = limit
  while fallback.replaced.first_from(from) is some(number) {
    invariant from >= 0 and every done: Int {
      if restored.has(done) { done < from }
    }

    invariant @has_put_back(old self, volume, fallback, restored)

    if room == 0 or removed == max_removed { break }
    key: BlockKey = (volume, number)
    kept = @kept.get((volume, fallback.id(), number))
    if kept?.block is some(block) {
      @blocks.put(key, block)
      removed += 1  // Its row in `kept` goes below.
    } else if @erase_block(key) {
      removed += 1
    }

    if kept?.stamp is some(stamp) { @stamps.put(key, stamp) }
    if kept is not none { @kept.remove((volume, fallback.id(), number)) }
    restored.add(number)
    room -= 1
    from = number + 1
  }

  @count_freed(volume, shape, removed)
  restored
}

spec fn State.has_put_back(
  self,
  before: State,
  volume: Name,
  fallback: Fallback,
  numbers: BitSet,
) -> Bool {
  (every number: Int {
    if numbers.has(number) { fallback.replaced.has(number) }
  })
    and (every key: BlockKey {
      if key.0 == volume and numbers.has(key.1) {
        @blocks.row(key) == before.kept.row((volume, fallback.id(), key.1))?.block
      } else {
        @blocks.row(key) == before.blocks.row(key) and @stamps.row(key) == before.stamps.row(key)
      }
    })
    and every key: KeptKey {
      if key.0 == volume and key.1 == fallback.id() and numbers.has(key.2) {
        @kept.row(key) is none
      } else {
        identical(@kept.row(key), before.kept.row(key))
      }
    }
}

// ## Freeing its room

// The blocks before `from` have been removed, and a search needn't pass over them again.
data Leftovers { from: Int = 0 }

// The copy stays half-repaired, so it keeps no new fallback until it has been whole.
pub fn State.release(edit self, volume: Name, version: Version) {
  // It drops the fallback that was named, and leaves the copy as it is.
  claim succeeds == (old self).has_fallback_at(volume, version)
  claim if succeeds { @fallbacks.row(volume) is none }
  claim identical(@mirrors, old @mirrors) and identical(@blocks, old @blocks)

  @check_fallback(volume, version)
  @end_fallback(volume)
}

// Its blocks may be too many for one change, so they're removed later.
fn State.end_fallback(edit self, volume: Name) {
  id = @fallbacks.read(volume, fallback => fallback.id()) else return
  @fallbacks.remove(volume)
  @leftovers.put((volume, id), Leftovers {})
}

pub fn State.has_leftovers(self) -> Bool { @leftovers.size() > 0 }

// The volume whose blocks `free_leftovers` would remove.
pub fn State.next_to_free(self) -> Name? { @leftovers.all().limit(1).keys().first()?.0 }

// Removes up to a batch of the blocks that ended fallbacks left.
pub fn State.free_leftovers(edit self, limit: BatchLimit) {
  claim if succeeds and (old self).is_valid() { @is_valid() and fallbacks_are_kept(old self, self) }

  [((volume, id), Leftovers { from })] = @leftovers.all().limit(1).to_list() else return
  shape = @mirror(volume).shape
  most = shape.batch_blocks(limit)
  keys = @kept.all().under((volume, id)).from((volume, id, from)).limit(most).keys()
  for (_, _, number) in keys {
    invariant every key: KeptKey {
      identical(@kept.row(key), (old @kept).row(key))
        or (@kept.row(key) is none and key.0 == volume and key.1 == id)
    }

    @kept.remove((volume, id, number))
  }

  @count_freed(volume, shape, keys.size)
  if keys.size == most and keys.last() is some((_, _, last)) {
    @leftovers.put((volume, id), Leftovers { from: last + 1 })
  } else {
    @leftovers.remove((volume, id))
  }
}
