// The whole copy that a half-repaired one can go back to.
//
// A batch sets aside each block that it's the first to replace. So the fallback is those blocks,
// and all the others where they still are.
part of state

data Fallback {
  mirror: Mirror,                  // the copy's record when it was last whole
  writing: List<(Region, Stamp)>,  // its crash regions then
  replaced: BitSet = BitSet.new(),
  // The blocks where a source may have had crash regions, which it has since left to this copy.
  inherited: BitSet = BitSet.new(),
}

// Tells a volume's fallbacks apart, so that an earlier one's blocks are never taken for its own.
fn Fallback.id(self) -> Int { @mirror.batches_taken }

// A source forgets its crash regions once a batch is confirmed. That usually does no harm after a
// REVERT, since the copy then lacks the version that the source agreed on, and is repaired in full.
// This returns whether the two could still plan a partial repair, or find nothing to copy.
fn Fallback.must_inherit_from(self, source: History) -> Bool {
  source.latest() == @mirror.history.latest()
    or (@mirror.history.includes(source.latest()) and source.includes(@mirror.agreed))
}

data Inherited { blocks: BitSet }

// A volume, its fallback's id and a block's number.
type KeptKey = (Name, Int, Int)

// What a block's rows were before a batch replaced them.
data Kept { block: Block, stamp: Stamp? }

pub data FallbackSummary { version: Version, replaced: Size }

pub fn State.fallback_summary(self, volume: Name) -> FallbackSummary? {
  if not @mirrors.has(volume) { fail Refusal.no_volume }
  @fallbacks.read(volume, fallback => FallbackSummary {
    version: fallback.mirror.history.latest(),
    replaced: fallback.replaced.count(),
  })
}

// ## Keeping it

// Call this before saving a batch that leaves the copy half-repaired. One that already was, and has
// no fallback, doesn't get one.
fn State.keep_fallback(edit self, volume: Name, arrived: Batch, planned: BitSet) {
  mirror = @mirror(volume)
  var fallback = if mirror.is_whole() {
    writing = @writing.all().under(volume).to_list()
    Fallback {
      mirror,
      writing: writing.map((((_, first, end), stamp)) => (Region { first, end }, stamp)),
      inherited: @inherited.get(volume)?.blocks else BitSet.new(),
    }
  } else {
    @fallbacks.get(volume) else return
  }

  if fallback.must_inherit_from(arrived.history) {
    fallback.inherited.add_all(planned)
    fallback.inherited.add_all(arrived.changed)
  }

  var fresh = arrived.blocks
  fresh.remove_all(fallback.replaced)
  @set_aside(volume, fallback.id(), fresh)
  fallback.replaced.add_all(fresh)
  @fallbacks.put(volume, fallback)
}

fn State.set_aside(edit self, volume: Name, id: Int, numbers: BitSet) {
  var from = 0
  while numbers.first_from(from) is some(number) {
    from = number + 1
    block = @blocks.get((volume, number)) else continue
    @kept.put((volume, id, number), Kept { block, stamp: @stamps.get((volume, number)) })
  }
}

// Whether that batch would leave the copy half-repaired, and with a fallback.
pub fn State.would_keep(self, receiver: Receiver, arrived: Batch) -> Bool {
  is_last = arrived.blocks.has_all(receiver.pending) and arrived.blocks.has_all(arrived.changed)
  not is_last and (@mirror(receiver.volume).is_whole() or @fallbacks.has(receiver.volume))
}

// On a full disk, the store lets any change that removes a row use the room that it holds back. A
// batch mustn't fill that with a fallback, since a RELEASE needs it. So if this is true, the batch
// has to follow a change that calls `ask_for_room`. This refuses what `take_batch` would.
pub fn State.could_keep_in_reserve(self, receiver: Receiver, arrived: Batch) -> Bool {
  if not @would_keep(receiver, arrived) { return false }
  volume = receiver.volume
  var mirror = @mirror(volume)
  mirror.take_batch(arrived, receiver.mark, receiver.pending)

  not arrived.zeros.is_empty()
    or @writing.count_under(volume) > 0
    or @inherited.has(volume)
    or arrived.blocks.list().any(number => @stamps.has((volume, number)))
}

// Saves a row as it is, which a full disk refuses.
pub fn State.ask_for_room(edit self, volume: Name) { @mirrors.put(volume, @mirror(volume)) }

// ## Going back to it

// Fails unless the volume has a fallback at that version.
pub fn State.check_fallback(self, volume: Name, version: Version) {
  _ = @named_fallback(volume, version)
}

fn State.named_fallback(self, volume: Name, version: Version) -> Fallback {
  if not @mirrors.has(volume) { fail Refusal.no_volume }
  fallback = @fallbacks.get(volume) else fail Refusal.no_fallback
  if fallback.mirror.history.latest() != version { fail Refusal.stale }
  fallback
}

// Puts back up to a batch of blocks, and returns whether the copy is now its fallback again. Until
// then it's half-repaired, and a repair could still finish it instead.
pub fn State.revert_step(edit self, volume: Name, version: Version, limit: BatchLimit) -> Bool {
  var fallback = @named_fallback(volume, version), mirror = @mirror(volume)
  restored = @put_back(volume, fallback, limit)
  fallback.replaced.remove_all(restored)
  is_last = block_map.is_empty(fallback.replaced)
  if is_last {
    mirror.revert(fallback.mirror)
    for (region, stamp) in fallback.writing {
      @writing.put((volume, region.first, region.end), stamp)
    }

    if not fallback.inherited.is_empty() {
      @inherited.put(volume, Inherited { blocks: fallback.inherited })
    }

    @fallbacks.remove(volume)
  } else {
    mirror.undo_blocks(restored)
    @fallbacks.put(volume, fallback)
  }

  @mirrors.put(volume, mirror)
  is_last
}

// Returns the blocks that it put back. As in a batch, those that are only zeros take no bytes.
fn State.put_back(edit self, volume: Name, fallback: Fallback, limit: BatchLimit) -> BitSet {
  var restored = BitSet.new(), from = 0
  var room: Int = limit, room_for_bytes: Int = fallback.mirror.shape.batch_blocks(limit)
  while fallback.replaced.first_from(from) is some(number) {
    if room == 0 or room_for_bytes == 0 { break }
    key: BlockKey = (volume, number)
    if @kept.get((volume, fallback.id(), number)) is some(Kept { block, stamp }) {
      @blocks.put(key, block)
      if stamp is some(written) { @stamps.put(key, written) }
      @kept.remove((volume, fallback.id(), number))
      room_for_bytes -= 1
    } else if @blocks.has(key) {
      @blocks.remove(key)
      room_for_bytes -= 1
    }

    restored.add(number)
    room -= 1
    from = number + 1
  }

  restored
}

// ## Freeing its room

// The blocks before `from` have been removed, and a search needn't pass over them again.
data Leftovers { from: Int = 0 }

// The copy stays half-repaired, so it keeps no new fallback until it has been whole.
pub fn State.release(edit self, volume: Name, version: Version) {
  @check_fallback(volume, version)
  @end_fallback(volume)
}

// Its blocks may be too many for one change, so they're removed later.
fn State.end_fallback(edit self, volume: Name) {
  id = @fallbacks.read(volume, fallback => fallback.id()) else return
  @fallbacks.remove(volume)
  @leftovers.put((volume, id), Leftovers {})
}

pub fn State.has_leftovers(self) -> Bool { @leftovers.size() > 0 }

// Removes up to a batch of the blocks that ended fallbacks left.
pub fn State.free_leftovers(edit self, limit: BatchLimit) {
  [((volume, id), Leftovers { from })] = @leftovers.all().limit(1).to_list() else return
  most = @mirror(volume).shape.batch_blocks(limit)
  removed = @kept.remove_range(:between((volume, id, from), (volume, id, max_blocks)), most)
  if removed.size == most and removed.last() is some(((_, _, last), _)) {
    @leftovers.put((volume, id), Leftovers { from: last + 1 })
  } else {
    @leftovers.remove((volume, id))
  }
}
