// The record of what's changing each copy, which decides whether a repair's step or a RELEASE may
// begin. direction.stet and revert.stet say when it changes.
//
// It's kept in memory, since the store refuses every change once a sync has failed. No meeting
// outlasts a restart.
import tasks
import ./mirror { Mark }
import ./refusal { Refusal }
import ./shape { Name }

const work_ended = tasks.Notify.new()

pub data Gate {
  // How many times the copy has become a source or ended a REVERT. Each outdates the plans before
  // it.
  times_outdated: Int = 0,
  steps_saving: Int = 0,
  reverts_running: Int = 0,
  releases_saving: Int = 0,
  // Where the copy stood whenever a step failed, but may still have reached the disk.
  doubts: List<Mark> = [],
}

pub shared port Gates = ByVolume

pub port type ByVolume { gates: Map<Name, Gate> = Map() }
  claim every method {
    every volume: Name {
      @get(volume).times_outdated >= old @get(volume).times_outdated
    }
  }

pub fn new() -> ByVolume { ByVolume {} }

pub fn ByVolume.get(self, volume: Name) -> Gate { @gates.get(volume) else Gate {} }

pub fn wait_until(volume: Name, is_ready: nonblocking fn(Gate) -> Bool) {
  if not work_ended.wait_until(forever, () => is_ready(Gates.get(volume))) { fail Refusal.down }
}

// ## Repairs

pub fn ByVolume.outdate_plans(edit self, volume: Name) {
  claim @get(volume).times_outdated > old @get(volume).times_outdated

  @gates.get_or_insert(volume, Gate {}).times_outdated += 1
}

// `seen` is `times_outdated` as it was when the step's meeting began.
pub fn ByVolume.begin_step(edit self, volume: Name, seen: Int) fails Refusal {
  claim succeeds
    == (seen == old @get(volume).times_outdated and old @get(volume).reverts_running == 0)

  edit gate = @gates.get_or_insert(volume, Gate {})
  if seen != gate.times_outdated or gate.reverts_running != 0 { fail Refusal.stale }
  gate.steps_saving += 1
}

pub fn ByVolume.end_step(edit self, volume: Name, doubt: Mark?) {
  edit gate = @gates.get_or_insert(volume, Gate {})
  gate.steps_saving -= 1
  if doubt is some(mark) { gate.doubts.push_unique(mark) }
  work_ended.wake_all()
}

// ## REVERT and RELEASE

pub fn ByVolume.begin_revert(edit self, volume: Name) {
  claim @get(volume).reverts_running == old @get(volume).reverts_running + 1

  @gates.get_or_insert(volume, Gate {}).reverts_running += 1
}

// Even a REVERT that was cut off outdates the plans that were made while it ran.
pub fn ByVolume.end_revert(edit self, volume: Name) {
  claim @get(volume).times_outdated > old @get(volume).times_outdated

  edit gate = @gates.get_or_insert(volume, Gate {})
  gate.reverts_running -= 1
  gate.times_outdated += 1
  work_ended.wake_all()
}

pub fn ByVolume.begin_release(edit self, volume: Name) fails Refusal {
  claim succeeds == (old @get(volume).reverts_running == 0)

  edit gate = @gates.get_or_insert(volume, Gate {})
  if gate.reverts_running != 0 { fail Refusal.stale }
  gate.releases_saving += 1
}

pub fn ByVolume.end_release(edit self, volume: Name) {
  @gates.get_or_insert(volume, Gate {}).releases_saving -= 1
  work_ended.wake_all()
}
