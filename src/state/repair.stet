// The two ends of a repair.
//
// With each batch the target takes on the source's history, and saves which blocks it still lacks.
// Every other block is then as that history says. So a block that's written again after it crossed
// simply goes back on the list, and the next meeting resumes a repair from the target's report.
part of state

// Whether each of the batch's blocks is the same in this copy.
spec fn State.matches(self, volume: Name, sent: Batch, size: Int) -> Bool {
  every number: Int {
    if sent.blocks.has(number) { sent.gives(number, @blocks.row((volume, number)), size) }
  }
}

spec fn State.has_blocks_of_size(self, volume: Name, size: Int) -> Bool {
  every number: Int {
    if @blocks.row((volume, number)) is some(block) { block.bytes.size == size }
  }
}

// What the source remembers during one meeting.
pub type Sender {
  volume: Name,
  mark: Mark,  // where this copy stood at its report, or at the last batch that was confirmed
  pub readonly pending: BitSet,
  last_sent: Size? = none,
}

pub fn State.begin_sending(self, volume: Name, reported: Mark, planned: BitSet) -> Sender {
  if @mirror(volume).generation != reported.generation { fail Refusal.stale }
  Sender { volume, mark: reported, pending: planned }
}

pub fn State.next_batch(self, sender: Sender, limit: BatchLimit) -> Batch {
  // No block ever leaves a copy that's half-repaired or chosen to lose, whatever the plan said.
  claim if succeeds {
    @mirrors.row(sender.volume) is some(source) and source.is_whole() and source.yields_to is none
  }

  // It has this copy's history and bytes as they are now.
  claim if succeeds and @mirrors.row(sender.volume) is some(source) {
    size = source.shape.block_size
    result.history == source.history
      and if @has_blocks_of_size(sender.volume, size) { @matches(sender.volume, result, size) }
  }

  mirror = @whole_mirror(sender.volume)
  if mirror.generation != sender.mark.generation { fail Refusal.stale }
  if mirror.yields_to is not none { fail Refusal.conflict }

  changed = @changed_since(sender.volume, sender.mark.version)
  var pending = sender.pending
  pending.add_all(changed)

  size = mirror.shape.block_size
  var next = Batch {
    history: mirror.history,
    changed,
    blocks: BitSet.new(),
    zeros: BitSet.new(),
    bytes: [],
  }

  var room: Int = limit
  var from: Int = sender.next_start(pending, mirror.shape.batch_blocks(limit))
  while pending.first_from(from) is some(number) {
    invariant if @has_blocks_of_size(sender.volume, size) { next.stops_before(from, size) }

    // Each block that the batch has so far is as this copy stores it.
    invariant if @has_blocks_of_size(sender.volume, size) { @matches(sender.volume, next, size) }

    // Blocks of zeros take no bytes, so a full copy passes quickly over what was never written.
    if room == 0 or next.bytes.size + size > max_batch_bytes { break }
    spec shorter = next
    prove if next.stops_before(from, size) { next.offset(from, size) == next.offset(number, size) }
    next.add_block(number, @blocks.get((sender.volume, number)))
    prove every earlier: Int {
      if earlier <= number { next.offset(earlier, size) == shorter.offset(earlier, size) }
    } by {
      batch.offsets_agree(next, shorter, earlier, size)
    }

    room -= 1
    from = number + 1
  }

  next
}

// Batches sweep the volume, so that blocks which keep being written don't hold up the others. But
// if all that's left fits in one batch, that ends the repair.
fn Sender.next_start(self, pending: BitSet, batch_blocks: Int) -> Size {
  last = @last_sent else return 0
  if pending.count() <= batch_blocks { 0 } else { pending.first_from(last + 1) else 0 }
}

// The blocks that will be left once the target has that batch.
pub fn Sender.pending_after(self, sent: Batch) -> BitSet {
  var pending = @pending
  pending.add_all(sent.changed)
  pending.remove_all(sent.blocks)
  pending
}

// Call this once the target has saved the batch.
pub fn Sender.confirm(edit self, sent: Batch) {
  @mark.version = sent.history.latest()
  @last_sent = sent.blocks.last()
  @pending = @pending_after(sent)
}

// Records that the other copy has reached a version, which shortens this one's map. `reported` is
// where this copy stood when the meeting began.
pub fn State.agree(edit self, volume: Name, version: Version, reported: Mark) {
  @update(volume, mirror => mirror.agree(version))
  agreed = @mirror(volume).agreed
  for (key, stamp) in @writing.all().under(volume).to_list() {
    if stamp.write <= agreed.write { @writing.remove(key) }
  }

  // A meeting from before the REVERT didn't have these in its plan.
  if @mirror(volume).generation == reported.generation { @inherited.remove(volume) }
}

// Records that a meeting has left both copies at that version, which also ends a choice made there.
pub fn State.conclude(edit self, volume: Name, version: Version, reported: Mark) {
  claim before State.agree(_, _, agreed, _) { agreed == version }

  @agree(volume, version, reported)
  @update(volume, mirror => mirror.conclude(version))
}

// What the target remembers during one meeting.
pub type Receiver {
  pub readonly volume: Name,
  pub readonly mark: Mark,  // where this copy stood at its report, or after its last step
  pub readonly pending: BitSet,
}

pub fn Receiver.new(volume: Name, reported: Mark, planned: BitSet) -> Receiver {
  Receiver { volume, mark: reported, pending: planned }
}

// Returns a first step that erases at most `max_erased` stored blocks, and any zeros that are left.
// The step lists those as changed, so they're missing until they're erased. It looks no further
// than it has to, since finding a stored block reads it.
pub fn State.split_batch(self, volume: Name, arrived: Batch, max_erased: Size) -> (Batch, Batch?) {
  require max_erased > 0

  if arrived.zeros.count() <= max_erased { return (arrived, none) }

  var later = arrived.zeros, erased = 0
  for number in arrived.zeros.list() {
    if @blocks.has((volume, number)) { erased += 1 }
    if erased > max_erased { break }
    later.remove(number)
  }

  if later.is_empty() { return (arrived, none) }

  var step = arrived
  step.changed.add_all(later)
  step.blocks.remove_all(later)
  step.zeros.remove_all(later)
  rest = Batch {
    history: arrived.history,
    changed: BitSet.new(),
    blocks: later,
    zeros: later,
    bytes: [],
  }

  (step, rest)
}

// Saves a batch, or a step that `split_batch` cut from one. Returns the receiver for the next.
pub fn State.repair_step(edit self, receiver: Receiver, arrived: Batch) -> Receiver {
  claim succeeds
    == ((old @mirrors).row(receiver.volume) is some(target)
      and target.may_take(arrived.history, receiver.mark))

  // A fallback lasts until the copy is whole.
  claim if succeeds and (old @fallbacks).row(receiver.volume) is not none {
    (@fallbacks.row(receiver.volume) is none) == (@mirrors.row(receiver.volume)?.is_whole() == true)
  }

  claim if succeeds and (old self).is_valid() { @is_valid() and fallbacks_are_kept(old self, self) }

  volume = receiver.volume
  var mirror = @mirror(volume)
  mirror.record_repair(arrived, receiver.mark, receiver.pending)
  var set_aside = 0
  if mirror.is_whole() {
    @end_fallback(volume)
  } else {
    set_aside = @keep_fallback(volume, arrived, receiver.pending)
  }

  // A block that's set aside takes its room until the fallback has ended.
  erased = @save_repair_blocks(volume, mirror.shape, arrived)
  @count_freed(volume, mirror.shape, erased - set_aside)
  @mirrors.put(volume, mirror)

  // The plan had these regions, so now they're repaired or listed as missing.
  _ = @writing.remove_range(:under(volume))
  @inherited.remove(volume)
  Receiver { volume, mark: mirror.mark(), pending: mirror.missing }
}

// Returns how many stored blocks it erased.
fn State.save_repair_blocks(edit self, volume: Name, shape: Shape, arrived: Batch) -> Int {
  claim every key: BlockKey {
    if key.0 == volume and arrived.blocks.has(key.1) {
      arrived.gives(key.1, @blocks.row(key), shape.block_size) and @stamps.row(key) is none
    } else {
      @blocks.row(key) == (old @blocks).row(key) and @stamps.row(key) == (old @stamps).row(key)
    }
  }

  var start = 0, from = 0, erased = 0
  while arrived.blocks.first_from(from) is some(number) {
    invariant from >= 0
    invariant start == arrived.offset(from, shape.block_size)
    invariant every key: BlockKey {
      if key.0 == volume and arrived.blocks.has(key.1) and key.1 < from {
        arrived.gives(key.1, @blocks.row(key), shape.block_size) and @stamps.row(key) is none
      } else {
        @blocks.row(key) == (old @blocks).row(key) and @stamps.row(key) == (old @stamps).row(key)
      }
    }

    prove arrived.offset(from, shape.block_size) == arrived.offset(number, shape.block_size)
    from = number + 1
    @stamps.remove((volume, number))
    if arrived.zeros.has(number) {
      if @erase_block((volume, number)) { erased += 1 }
    } else {
      @blocks.put((volume, number), Block { bytes: arrived.bytes[start..start + shape.block_size] })
      start += shape.block_size
    }
  }

  erased
}

// ## Both ends together

// One batch of a repair, as a meeting sends it but for the network. Only proofs and tests call
// this.
pub fn send_one_batch(
  source: State,
  edit sender: Sender,
  edit target: State,
  edit receiver: Receiver,
  limit: BatchLimit,
) -> Batch {
  require sender.volume == receiver.volume

  // If every block that differed was in the plan or in the batch's list of new writes, then every
  // block that still differs is listed as missing. So once none is, the two copies are the same.
  claim if succeeds
      and source.mirrors.row(sender.volume) is some(sent)
      and target.mirrors.row(sender.volume) is some(repaired) {
    volume = sender.volume
    repaired.history == sent.history
      and if repaired.shape == sent.shape
          and source.has_blocks_of_size(volume, sent.shape.block_size) {
            every number: Int {
              was_listed = (old receiver).pending.has(number) or result.changed.has(number)
              if was_listed or have_same_block(source, old target, (volume, number)) {
                repaired.missing.has(number) or have_same_block(source, target, (volume, number))
              }
            }
          }
  }

  // The target goes on until nothing is missing, and the source for as long as the target does.
  claim if succeeds
      and (old target).mirrors.row(sender.volume) is some(was)
      and target.mirrors.row(sender.volume) is some(repaired) {
    every number: Int {
      receiver.pending.has(number) == repaired.missing.has(number)
        and if (old sender).pending.has(number)
            == ((old receiver).pending.has(number) or was.missing.has(number)) {
              sender.pending.has(number) == receiver.pending.has(number)
            }
    }
  }

  next = source.next_batch(sender, limit)
  receiver = target.repair_step(receiver, next)
  sender.confirm(next)
  next
}

spec fn have_same_block(a: State, b: State, key: BlockKey) -> Bool {
  a.blocks.row(key) == b.blocks.row(key)
}
