// The two ends of a repair.
//
// With each batch the target takes on the source's history, and saves which blocks it still lacks.
// Every other block is then as that history says. So a block that's written again after it crossed
// simply goes back on the list, and the next meeting resumes a repair from the target's report.
part of state

// What the source remembers during one meeting.
pub type Sender {
  volume: Name,
  mark: Mark,  // where this copy stood at its report, or at the last batch that was confirmed
  pub readonly pending: BitSet,
}

pub fn Sender.new(volume: Name, reported: Mark, planned: BitSet) -> Sender {
  Sender { volume, mark: reported, pending: planned }
}

pub fn State.next_batch(self, sender: Sender, limit: BatchLimit) -> Batch {
  // No block ever leaves a half-repaired copy, whatever the plan said.
  claim if succeeds {
    @mirrors.row(sender.volume) is some(source) and source.is_whole()
  }

  mirror = @whole_mirror(sender.volume)
  if mirror.batches_taken != sender.mark.batches_taken { fail Refusal.stale }

  changed = @changed_since(sender.volume, sender.mark.version)
  var pending = sender.pending
  pending.add_all(changed)

  var blocks = BitSet.new(), zeros = BitSet.new(), bytes = List<u8>()
  var room: Int = limit
  for number in pending.iter() {
    // Blocks of zeros take no bytes, so a full copy passes quickly over what was never written.
    if room == 0 or bytes.size + mirror.shape.block_size > max_batch_bytes { break }
    room -= 1
    blocks.add(number)
    match @blocks.get((sender.volume, number)) {
      some(block) => bytes.extend(block.bytes)
      none => _ = zeros.add(number)
    }
  }

  Batch { history: mirror.history, changed, blocks, zeros, bytes }
}

// Call this once the target has saved the batch.
pub fn Sender.confirm(edit self, sent: Batch) {
  @mark.version = sent.history.latest()
  @pending.add_all(sent.changed)
  @pending.remove_all(sent.blocks)
}

// Records that the other copy has reached a version, which shortens this one's map.
pub fn State.agree(edit self, volume: Name, version: Version) {
  @update(volume, mirror => mirror.agree(version))
  for (key, stamp) in @writing.all().under(volume).to_list() {
    if stamp.write <= version.write { @writing.remove(key) }
  }
}

// What the target remembers during one meeting.
pub type Receiver {
  volume: Name,
  mark: Mark,  // where this copy stood at its report, or after its last batch
  pub readonly pending: BitSet,
}

pub fn Receiver.new(volume: Name, reported: Mark, planned: BitSet) -> Receiver {
  Receiver { volume, mark: reported, pending: planned }
}

// Returns the receiver for the next batch.
pub fn State.take_batch(edit self, receiver: Receiver, arrived: Batch) -> Receiver {
  claim if succeeds {
    (old @mirrors).row(receiver.volume) is some(target)
      and target.may_take(arrived.history, receiver.mark)
  }

  volume = receiver.volume
  var mirror = @mirror(volume)
  mirror.take_batch(arrived, receiver.mark, receiver.pending)
  @save_repair_blocks(volume, mirror.shape, arrived)
  @mirrors.put(volume, mirror)

  // The plan had these regions, so now they're repaired or listed as missing.
  _ = @writing.remove_range(:under(volume))
  Receiver { volume, mark: mirror.mark(), pending: mirror.missing }
}

fn State.save_repair_blocks(edit self, volume: Name, shape: Shape, arrived: Batch) {
  var start = 0
  for number in arrived.blocks.iter() {
    @stamps.remove((volume, number))
    if arrived.zeros.has(number) {
      @blocks.remove((volume, number))
    } else {
      @blocks.put((volume, number), Block { bytes: arrived.bytes[start..start + shape.block_size] })
      start += shape.block_size
    }
  }
}
