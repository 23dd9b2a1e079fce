// The rules that every change to the store is proved to follow, including one that's added later.
part of state

pub State is saved_state.Stored {
  // This runs after every change, and nothing is saved if the first rule is broken.
  fn rules(before: State, after: State, edit tx: saved_state.Tx) {
    keeps_writes = after.mirrors.all_changes(before.mirrors, (volume, was, now) => {
      earlier = was else return true
      later = now else return false
      later.history.includes(earlier.history.latest())
        or (earlier.yields_to is some(winner) and later.history.includes(winner))
        or before.fallbacks.get(volume)?.mirror.history == later.history
    })

    kept = tx.keeps_rule("a history loses a write only by an operator's choice", keeps_writes)
    proved require kept

    // These never run, so they cost a write nothing.
    if not tx.skips_proof {
      proved require blocks_change_by_writes_or_batches(before, after)
      proved require maps_lose_no_block(before, after)
      proved require crash_regions_are_kept(before, after)
      proved require missing_blocks_are_kept(before, after)
      proved require if before.is_valid() { fallbacks_are_kept(before, after) }
      proved require if before.is_valid() { after.is_valid() }
    }
  }
}

// The volume was active, and its history has a new write that the other copy isn't said to have.
spec fn counted_write(before: State, after: State, volume: Name) -> Bool {
  before.mirrors.row(volume) is some(was)
    and after.mirrors.row(volume) is some(now)
    and was.turn is not none
    and now.history.latest().write > was.history.latest().write
    and now.history.latest().write > now.agreed.write
}

// The volume was on standby, and has taken a step of a repair or a REVERT. The rule about histories
// says which it may.
spec fn took_step(before: State, after: State, volume: Name) -> Bool {
  before.mirrors.row(volume) is some(was)
    and after.mirrors.row(volume) is some(now)
    and was.turn is none
    and now.generation > was.generation
}

// Whether the other copy is known to have the write that left this stamp.
spec fn State.has_agreed_on(self, volume: Name, stamp: Stamp) -> Bool {
  @mirrors.row(volume) is some(mirror) and stamp.write <= mirror.agreed.write
}

spec fn State.is_in_map(self, key: BlockKey) -> Bool {
  @stamps.row(key) is some(stamp) and not @has_agreed_on(key.0, stamp)
}

spec fn blocks_change_by_writes_or_batches(before: State, after: State) -> Bool {
  every key: BlockKey {
    after.blocks.row(key) == before.blocks.row(key)
      or (counted_write(before, after, key.0) and after.is_in_map(key))
      or took_step(before, after, key.0)
  }
}

spec fn maps_lose_no_block(before: State, after: State) -> Bool {
  every key: BlockKey {
    if before.stamps.row(key) is some(stamp) {
      after.is_in_map(key) or after.has_agreed_on(key.0, stamp) or took_step(before, after, key.0)
    }
  }
}

spec fn crash_regions_are_kept(before: State, after: State) -> Bool {
  every key: (Name, Int, Int) {
    if before.writing.row(key) is some(stamp) and after.writing.row(key) is none {
      counted_write(before, after, key.0)
        or after.has_agreed_on(key.0, stamp)
        or took_step(before, after, key.0)
    }
  }
}

spec fn missing_blocks_are_kept(before: State, after: State) -> Bool {
  every volume: Name {
    if before.mirrors.row(volume) is some(was) and after.mirrors.row(volume) is some(now) {
      identical(now.missing, was.missing) or took_step(before, after, volume)
    }
  }
}

spec fn fallbacks_are_kept(before: State, after: State) -> Bool {
  fallbacks_begin_as_the_whole_copy(before, after) and fallbacks_keep_their_bytes(before, after)
}

// A copy gets a fallback exactly when it stops being whole, and that has the record that it had.
spec fn fallbacks_begin_as_the_whole_copy(before: State, after: State) -> Bool {
  every volume: Name {
    if before.mirrors.row(volume) is some(was) and after.mirrors.row(volume) is some(now) {
      if after.fallbacks.row(volume) is some(fallback) {
        if before.fallbacks.row(volume) is some(earlier) {
          identical(fallback.mirror, earlier.mirror)
        } else {
          was.is_whole() and identical(fallback.mirror, was)
        }
      } else {
        now.is_whole() or not was.is_whole()
      }
    }
  }
}

spec fn fallbacks_keep_their_bytes(before: State, after: State) -> Bool {
  every key: BlockKey {
    if after.fallbacks.row(key.0) is not none { after.whole_block(key) == before.whole_block(key) }
  }
}

spec fn State.is_valid(self) -> Bool {
  @has_valid_blocks()
    and @has_valid_fallbacks()
    and @has_valid_kept_blocks()
    and @has_valid_leftovers()
}

// Only a half-repaired copy has one.
spec fn State.has_valid_fallbacks(self) -> Bool {
  every volume: Name {
    if @fallbacks.row(volume) is some(fallback) {
      @mirrors.row(volume) is some(mirror)
        and not mirror.is_whole()
        and fallback.id() < mirror.generation
    }
  }
}

// A new fallback finds no row under its id, and one that's in use lists all of its own.
spec fn State.has_valid_kept_blocks(self) -> Bool {
  every key: KeptKey {
    if @kept.row(key) is some(kept) {
      @mirrors.row(key.0) is some(mirror)
        and (if kept.block is some(block) { block.bytes.size == mirror.shape.block_size })
        and key.1 < mirror.generation
        and if @fallbacks.row(key.0) is some(fallback) and fallback.id() == key.1 {
          fallback.replaced.has(key.2)
        }
    }
  }
}

// No fallback is ever in use under an id whose rows are being removed.
spec fn State.has_valid_leftovers(self) -> Bool {
  every key: (Name, Int) {
    if @leftovers.row(key) is not none {
      @mirrors.row(key.0) is some(mirror)
        and key.1 < mirror.generation
        and @fallbacks.row(key.0)?.id() != key.1
    }
  }
}

// Each block belongs to a volume and has its block size. The claims about batches suppose that.
spec fn State.has_valid_blocks(self) -> Bool {
  every key: BlockKey {
    if @blocks.row(key) is some(block) {
      @mirrors.row(key.0) is some(mirror) and block.bytes.size == mirror.shape.block_size
    }
  }
}

pub proof fn new_state_is_valid() { claim State {}.is_valid() }
