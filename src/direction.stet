// Keeps two repairs from going opposite ways at once, and a repair from going against a REVERT.
//
// Two meetings can plan opposite repairs between equal copies. If both began, neither copy would be
// whole. So a source first outdates every plan that has it as the target, and sees what became of
// the batches that it has already let in.
//
// This is kept in memory, since the store refuses every change once a sync has failed. No meeting
// outlasts a restart.
import tasks
import ./changes { change_even_if_full }
import ./history { Version }
import ./mirror { Mark }
import ./refusal { Refusal }
import ./shape { Name }
import ./state { database }

// One copy's part in repairs since the server started.
pub type Direction {
  // How many times it has become a source or ended a REVERT. Each outdates the plans before it.
  pub readonly times_outdated: Int = 0,
  reverts_running: Int = 0,
  steps_saving: Int = 0,
  releases_saving: Int = 0,
  // Where the copy stood whenever a batch failed, but may still have reached the disk.
  doubts: List<Mark> = [],
}
  claim every method { @times_outdated >= old @times_outdated }

pub fn Direction.new() -> Direction { Direction {} }

pub fn Direction.count_source(edit self) {
  claim @times_outdated > old @times_outdated

  @times_outdated += 1
}

pub fn Direction.begin_revert(edit self) {
  claim @reverts_running == old @reverts_running + 1

  @reverts_running += 1
}

// Even a REVERT that was cut off outdates the plans that were made while it ran.
pub fn Direction.end_revert(edit self) {
  claim @times_outdated > old @times_outdated

  @reverts_running -= 1
  @times_outdated += 1
}

pub fn Direction.begin_release(edit self) {
  claim succeeds == (old @reverts_running == 0)

  if @reverts_running != 0 { fail Refusal.stale }
  @releases_saving += 1
}

// `seen` is its `times_outdated` when the batch's meeting began.
pub fn Direction.admit_step(edit self, seen: Int) {
  claim succeeds == (seen == old @times_outdated and old @reverts_running == 0)

  if seen != @times_outdated or @reverts_running != 0 { fail Refusal.stale }
  @steps_saving += 1
}

// ## Shared by all meetings

const work_ended = tasks.Notify.new()

pub shared port Directions = ByVolume {
  get,
  count_source,
  begin_revert,
  end_revert,
  begin_release,
  end_release,
  admit_step,
  end_step,
}

pub type ByVolume { directions: Map<Name, Direction> = Map() }

pub fn new() -> ByVolume { ByVolume {} }

fn ByVolume.get(self, volume: Name) -> Direction { @directions.get(volume) else Direction() }

fn ByVolume.count_source(edit self, volume: Name) {
  claim @get(volume).times_outdated > old @get(volume).times_outdated

  @directions.get_or_insert(volume, Direction()).count_source()
}

fn ByVolume.begin_revert(edit self, volume: Name) {
  claim @get(volume).reverts_running == old @get(volume).reverts_running + 1

  @directions.get_or_insert(volume, Direction()).begin_revert()
}

fn ByVolume.end_revert(edit self, volume: Name) {
  claim @get(volume).times_outdated > old @get(volume).times_outdated

  @directions.get_or_insert(volume, Direction()).end_revert()
  work_ended.wake_all()
}

fn ByVolume.begin_release(edit self, volume: Name) fails Refusal {
  @directions.get_or_insert(volume, Direction()).begin_release()
}

fn ByVolume.end_release(edit self, volume: Name) {
  @directions.get_or_insert(volume, Direction()).releases_saving -= 1
  work_ended.wake_all()
}

fn ByVolume.admit_step(edit self, volume: Name, seen: Int) fails Refusal {
  claim succeeds
    == (seen == old @get(volume).times_outdated and old @get(volume).reverts_running == 0)

  @directions.get_or_insert(volume, Direction()).admit_step(seen)
}

fn ByVolume.end_step(edit self, volume: Name, doubt: Mark?) {
  edit direction = @directions.get_or_insert(volume, Direction())
  direction.steps_saving -= 1
  if doubt is some(mark) { direction.doubts.push_unique(mark) }
  work_ended.wake_all()
}

pub fn times_outdated(volume: Name) -> Int { Directions.get(volume).times_outdated }

fn wait_until(volume: Name, is_ready: nonblocking fn(Direction) -> Bool) {
  if not work_ended.wait_until(forever, () => is_ready(Directions.get(volume))) {
    fail Refusal.down
  }
}

// Once this returns, no batch of an earlier plan can land on the copy that stands at `mark`, even
// after a restart.
pub fn become_source(volume: Name, mark: Mark) {
  claim Directions.count_source(volume) called

  Directions.count_source(volume)
  wait_until(volume, direction => direction.steps_saving == 0)

  // The store takes a change only once it has kept or dropped the earlier ones for good.
  if Directions.get(volume).doubts.has(mark) {
    change_even_if_full((_, _) => {})
  }
}

// No batch is let in until this is dropped.
pub unique type Reverting { volume: Name } cleanup Directions.end_revert(volume)

// Waits for any other REVERT of the volume. One that's refused here outdates no plan.
pub fn begin_revert(volume: Name, version: Version) -> Reverting {
  wait_until(volume, direction => direction.reverts_running == 0)
  database.state().check_fallback(volume, version)
  Directions.begin_revert(volume)
  reverting = Reverting { volume }
  wait_until(volume, direction => direction.steps_saving == 0 and direction.releases_saving == 0)
  reverting
}

// A REVERT waits until this is dropped, or it could lose its fallback after its first step.
pub unique type Releasing { volume: Name } cleanup Directions.end_release(volume)

pub fn begin_release(volume: Name) -> Releasing {
  _ = database.state().mirror(volume)  // No record is kept for a volume that doesn't exist.
  Directions.begin_release(volume)
  Releasing { volume }
}

// A step that's being saved. It's left in doubt unless it's settled.
pub unique type Saving { volume: Name, mark: Mark } cleanup Directions.end_step(volume, mark)

// Fails if the copy is being reverted, or has outdated its plans more than `seen` times.
pub fn begin_step(volume: Name, mark: Mark, seen: Int) -> Saving {
  Directions.admit_step(volume, seen)
  Saving { volume, mark }
}

pub fn Saving.settle(take self) {
  Directions.end_step(@volume, none)
  @cancel_cleanup()
}
