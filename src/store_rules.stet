// The rules that every change to the store is proved to follow, including one that's added later.
part of state

pub State is saved_state.Stored {
  // This runs after every change, and nothing is saved if the first rule is broken.
  fn rules(before: State, after: State, edit tx: saved_state.Tx) {
    keeps_writes = after.mirrors.all_changes(before.mirrors, (volume, was, now) => {
      earlier = was else return true
      later = now else return false
      later.history.includes(earlier.history.latest())
        or (earlier.yields_to is some(winner) and later.history.includes(winner))
        or before.fallbacks.get(volume)?.mirror.history == later.history
    })

    kept = tx.keeps_rule("a history loses a write only by an operator's choice", keeps_writes)
    proved require kept

    // These never run, so they cost a write nothing.
    if not tx.skips_proof {
      proved require blocks_change_by_writes_or_batches(before, after)
      proved require maps_lose_no_block(before, after)
      proved require crash_regions_are_kept(before, after)
      proved require missing_blocks_are_kept(before, after)
      proved require if before.is_valid() { after.is_valid() }
    }
  }
}

// The volume was active, and its history has a new write that the other copy isn't said to have.
spec fn counted_write(before: State, after: State, volume: Name) -> Bool {
  before.mirrors.row(volume) is some(was)
    and after.mirrors.row(volume) is some(now)
    and was.turn is not none
    and now.history.latest().write > was.history.latest().write
    and now.history.latest().write > now.agreed.write
}

// The volume was on standby, and has counted a batch. The rule about histories says which it may.
spec fn took_batch(before: State, after: State, volume: Name) -> Bool {
  before.mirrors.row(volume) is some(was)
    and after.mirrors.row(volume) is some(now)
    and was.turn is none
    and now.batches_taken > was.batches_taken
}

// Whether the other copy is known to have the write that left this stamp.
spec fn State.has_agreed_on(self, volume: Name, stamp: Stamp) -> Bool {
  @mirrors.row(volume) is some(mirror) and stamp.write <= mirror.agreed.write
}

spec fn State.is_in_map(self, key: BlockKey) -> Bool {
  @stamps.row(key) is some(stamp) and not @has_agreed_on(key.0, stamp)
}

spec fn blocks_change_by_writes_or_batches(before: State, after: State) -> Bool {
  every key: BlockKey {
    after.blocks.row(key) == before.blocks.row(key)
      or (counted_write(before, after, key.0) and after.is_in_map(key))
      or took_batch(before, after, key.0)
  }
}

spec fn maps_lose_no_block(before: State, after: State) -> Bool {
  every key: BlockKey {
    if before.stamps.row(key) is some(stamp) {
      after.is_in_map(key) or after.has_agreed_on(key.0, stamp) or took_batch(before, after, key.0)
    }
  }
}

spec fn crash_regions_are_kept(before: State, after: State) -> Bool {
  every key: (Name, Int, Int) {
    if before.writing.row(key) is some(stamp) and after.writing.row(key) is none {
      counted_write(before, after, key.0)
        or after.has_agreed_on(key.0, stamp)
        or took_batch(before, after, key.0)
    }
  }
}

spec fn missing_blocks_are_kept(before: State, after: State) -> Bool {
  every volume: Name {
    if before.mirrors.row(volume) is some(was) and after.mirrors.row(volume) is some(now) {
      identical(now.missing, was.missing) or took_batch(before, after, volume)
    }
  }
}

// Each block belongs to a volume and has its block size. The claims about batches suppose that.
spec fn State.is_valid(self) -> Bool {
  every key: BlockKey {
    if @blocks.row(key) is some(block) {
      @mirrors.row(key.0) is some(mirror) and block.bytes.size == mirror.shape.block_size
    }
  }
}

pub proof fn new_state_is_valid() { claim State {}.is_valid() }
