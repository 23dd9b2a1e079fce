// What this server knows about its copy of one volume, and the rules for changing it. Other modules
// can't write its fields, and each method makes its own checks.
import bitset { BitSet }
import server/store
import ./batch { Batch }
import ./block_map
import ./history { blank, History, max_write, TurnId, Version }
import ./refusal { Refusal }
import ./shape { Shape }

pub type Mirror {
  pub readonly shape: Shape,
  pub readonly history: History = History(),
  // The latest version that the other copy is known to have reached.
  pub readonly agreed: Version = blank,
  // The turn that it's taking as the active copy, or none if it's on standby.
  pub readonly turn: TurnId? = none,
  // The blocks that a repair has yet to bring. All the others are as the history says.
  pub readonly missing: BitSet = BitSet.new(),
  // This rises with each step of a repair or a REVERT, and never goes back.
  pub readonly generation: Int = 0,
  // The winner that an operator chose to give up its writes to.
  pub readonly yields_to: Version? = none,
}
  // The other mirror wouldn't read its report otherwise.
  claim @history.may_have_seen(@agreed)
  // A half-repaired copy is never the active one.
  claim @turn is none or block_map.is_empty(@missing)
  // So that a choice to discard can't cover a write that came after it.
  claim @turn is none or @yields_to is none
  // Nothing else makes that choice, or changes its winner.
  claim every method except [discard] { @yields_to is none or @yields_to == old @yields_to }
  // Nor does anything else end it.
  claim every method except [discard, keep, promote, record_repair, conclude, revert] {
    @yields_to == old @yields_to
  }

// Older rows have a choice that names no winner, which is dropped.
pub Mirror is store.Row {
  generation as "batches_taken"
  removed = ["discards"]
}

pub fn Mirror.new(shape: Shape) -> Mirror { Mirror { shape } }

pub fn Mirror.is_active(self) -> Bool { @turn is not none }

pub fn Mirror.is_whole(self) -> Bool { block_map.is_empty(@missing) }

// Where a copy stood at one moment. Each write and each step gives it a mark that it never had.
pub data Mark { version: Version, generation: Int }

pub fn Mirror.mark(self) -> Mark { Mark { version: @history.latest(), generation: @generation } }

// ## Live writes

pub fn Mirror.promote(edit self, new_turn: TurnId) {
  if not @is_whole() { fail Refusal.half_repaired }
  if not @is_active() { @turn = new_turn }
  @yields_to = none
}

pub fn Mirror.demote(edit self) { @turn = none }

// `turn` is the one that the write began in. Between two turns, a repair may have undone its
// earlier pieces or brought newer writes.
pub fn Mirror.count_write(edit self, turn: TurnId) {
  // Only the active copy takes writes, and its history counts every one.
  claim succeeds == (old @turn == some(turn) and old @history.latest().write < 1 << 62)
  claim if succeeds { @history.latest().write == old @history.latest().write + 1 }
  claim if succeeds { @history.latest().write > @agreed.write }

  proof history.latest_is_greatest(@history)
  if @turn != turn { fail Refusal.standby }
  if @history.latest().write >= max_write { fail Refusal.too_many }
  @history.add_write(turn)
}

// ## The operator's choice

// The operator names the versions that they looked at, so they can't give up writes unseen, or to a
// copy that they haven't seen.
pub fn Mirror.discard(edit self, seen: Version, winner: Version) {
  claim succeeds == (not old @is_active() and seen == old @history.latest())
  claim if succeeds { @yields_to == some(winner) } else { @yields_to == old @yields_to }

  if @is_active() { fail Refusal.active }
  if seen != @history.latest() { fail Refusal.stale }
  @yields_to = winner
}

pub fn Mirror.keep(edit self) { @yields_to = none }

// ## Repairs

// Whether it may be overwritten from a copy with that history, by a plan that was made at `seen`.
pub spec fn Mirror.may_take(self, source: History, seen: Mark) -> Bool {
  @turn is none
    and seen.version == @history.latest()
    and seen.generation == @generation
    and (source.includes(@history.latest())
      or (@yields_to is some(winner) and source.includes(winner)))
}

pub fn Mirror.check_repair(self, source: History, seen: Mark) {
  claim succeeds == @may_take(source, seen)

  if @is_active() { fail Refusal.active }
  if @mark() != seen { fail Refusal.stale }
  is_from_winner = @yields_to is some(winner) and source.includes(winner)
  if not source.includes(@history.latest()) and not is_from_winner { fail Refusal.conflict }
}

// Records one step of a repair. `seen` is where the copy stood when its meeting last saw it.
pub fn Mirror.record_repair(edit self, arrived: Batch, seen: Mark, planned: BitSet) {
  claim succeeds == (old self).may_take(arrived.history, seen)

  // A block is missing from when it's known to differ until a batch brings it.
  claim if succeeds {
    every block: Int {
      @missing.has(block)
        == (((old @missing).has(block) or planned.has(block) or arrived.changed.has(block))
          and not arrived.blocks.has(block))
    }
  }

  // No other batch that was planned before this one landed can follow it.
  claim if succeeds { @generation > seen.generation }

  // A choice is used once, and a refusal leaves it standing.
  claim if succeeds { @yields_to is none } else { @yields_to == old @yields_to }

  @check_repair(arrived.history, seen)
  @history = arrived.history
  @agreed = arrived.history.latest()
  @missing.add_all(planned)
  @missing.add_all(arrived.changed)
  @missing.remove_all(arrived.blocks)
  @generation += 1
  @yields_to = none
}

// News of an older version is ignored, since this copy's map may not reach back that far.
pub fn Mirror.agree(edit self, version: Version) {
  if @history.includes(version) and version.write > @agreed.write { @agreed = version }
}

// A meeting has left both copies at that version, so a choice that was made there has nothing to
// give up. One that was made after a later write still stands.
pub fn Mirror.conclude(edit self, version: Version) {
  claim @yields_to == if version == @history.latest() { none } else { old @yields_to }

  if version == @history.latest() { @yields_to = none }
}

// ## Going back to a fallback
//
// Each step begins a generation, so the copy never returns to a mark that it once had.

// Those blocks have their old bytes again, so a repair would have to bring them once more.
pub fn Mirror.undo_blocks(edit self, blocks: BitSet) {
  require not @is_active()

  @missing.add_all(blocks)
  @generation += 1
}

// Call this once every block is as it was for that earlier record.
pub fn Mirror.revert(edit self, earlier: Mirror) {
  require not @is_active()

  @history = earlier.history
  @agreed = earlier.agreed
  @missing = BitSet.new()
  @generation += 1
  @yields_to = none
}
