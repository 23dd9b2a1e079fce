// Keeps two repairs from going opposite ways at once.
//
// Two meetings can plan opposite repairs between equal copies. If both began, neither copy would be
// whole. So a source first outdates every plan that has it as the target, and sees what became of
// the batches that it has already let in.
//
// This is kept in memory, since the store refuses every change once a sync has failed. No meeting
// outlasts a restart.
import error
import tasks
import server/rules
import ./batch { Batch }
import ./mirror { Mark }
import ./refusal { Refusal }
import ./shape { Name }
import ./state { change_records, database, Receiver }

// One copy's part in repairs since the server started.
pub type Direction {
  pub readonly times_as_source: Int = 0,
  batches_saving: Int = 0,
  // Where the copy stood whenever a batch failed, but may still have reached the disk.
  doubts: List<Mark> = [],
}
  claim every method { @times_as_source >= old @times_as_source }

pub fn Direction.new() -> Direction { Direction {} }

pub fn Direction.count_source(edit self) {
  claim @times_as_source > old @times_as_source

  @times_as_source += 1
}

// `seen` is how many times it had been a source when the batch's meeting began.
pub fn Direction.admit_batch(edit self, seen: Int) {
  claim succeeds == (seen == old @times_as_source)

  if seen != @times_as_source { fail Refusal.stale }
  @batches_saving += 1
}

// ## Shared by all meetings

const batch_ended = tasks.Notify.new()

pub shared port Directions = ByVolume { get, count_source, admit_batch, end_batch }

pub type ByVolume { directions: Map<Name, Direction> = Map() }

pub fn new() -> ByVolume { ByVolume {} }

fn ByVolume.get(self, volume: Name) -> Direction { @directions.get(volume) else Direction() }

fn ByVolume.count_source(edit self, volume: Name) {
  claim @get(volume).times_as_source > old @get(volume).times_as_source

  @directions.get_or_insert(volume, Direction()).count_source()
}

fn ByVolume.admit_batch(edit self, volume: Name, seen: Int) fails Refusal {
  claim succeeds == (seen == old @get(volume).times_as_source)

  @directions.get_or_insert(volume, Direction()).admit_batch(seen)
}

fn ByVolume.end_batch(edit self, volume: Name, doubt: Mark?) {
  edit direction = @directions.get_or_insert(volume, Direction())
  direction.batches_saving -= 1
  if doubt is some(mark) { direction.doubts.push_unique(mark) }
  batch_ended.wake_all()
}

pub fn times_as_source(volume: Name) -> Int { Directions.get(volume).times_as_source }

// Once this returns, no batch of an earlier plan can land on the copy that stands at `mark`, even
// after a restart.
pub fn become_source(volume: Name, mark: Mark) {
  claim Directions.count_source(volume) called

  Directions.count_source(volume)
  is_quiet = batch_ended.wait_until(forever, () => Directions.get(volume).batches_saving == 0)
  if not is_quiet { fail Refusal.down }

  // The store takes a change only once it has kept or dropped the earlier ones for good.
  if Directions.get(volume).doubts.has(mark) {
    change_records((_, _) => {})
  }
}

// A batch that's being saved. It's left in doubt unless it's settled.
unique type Saving { volume: Name, mark: Mark } cleanup Directions.end_batch(volume, mark)

fn Saving.settle(take self) {
  Directions.end_batch(@volume, none)
  @cancel_cleanup()
}

// Saves a batch, unless the copy has been a source more than `seen` times.
pub fn take_batch(receiver: Receiver, arrived: Batch, seen: Int) -> Receiver {
  claim before state.State.take_batch { Directions.admit_batch(receiver.volume, seen) returned _ }

  Directions.admit_batch(receiver.volume, seen)
  saving = Saving { volume: receiver.volume, mark: receiver.mark }
  next = database.change(
    rules.no_caller(),
    (state, _) => state.take_batch(receiver, arrived),
  ) catch e {
    is_in_doubt = e is error.Error(failure) and not failure.had_no_effect()
    if not is_in_doubt { saving.settle() }
    fail e
  }

  saving.settle()
  next
}
