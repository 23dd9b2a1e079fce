// Has a new meeting wait for the batches that have arrived, since saving one would outdate its
// plan. Their own meetings may have been cut, which nothing here can tell.
import tasks
import ./refusal { Refusal }
import ./shape { Name }

const progress_made = tasks.Notify.new()

pub data Progress { unsaved_batches: Int = 0, steps_ended: Int = 0 }

pub shared port Arrivals = ByVolume

pub port type ByVolume { volumes: Map<Name, Progress> = Map() }

pub fn new() -> ByVolume { ByVolume {} }

pub fn ByVolume.get(self, volume: Name) -> Progress { @volumes.get(volume) else Progress {} }

pub fn ByVolume.count_batches(edit self, volume: Name, added: Int) {
  @volumes.get_or_insert(volume, Progress {}).unsaved_batches += added
  progress_made.wake_all()
}

pub fn ByVolume.end_step(edit self, volume: Name) {
  @volumes.get_or_insert(volume, Progress {}).steps_ended += 1
  progress_made.wake_all()
}

// New meetings wait until this is dropped.
pub unique type UnsavedBatch { volume: Name } cleanup Arrivals.count_batches(volume, -1)

pub fn UnsavedBatch.new(volume: Name) -> UnsavedBatch {
  Arrivals.count_batches(volume, 1)
  UnsavedBatch { volume }
}

// The meetings that are waiting hear of it when this is dropped.
pub unique type RunningStep { volume: Name } cleanup Arrivals.end_step(volume)

pub fn RunningStep.new(volume: Name) -> RunningStep { RunningStep { volume } }

// Returns once no batch is left to save, and calls `after_step` after each step meanwhile.
pub fn wait_until_saved<E>(volume: Name, after_step: fn() fails E) {
  loop {
    seen = Arrivals.get(volume).steps_ended
    has_news = progress_made.wait_until(forever, () => {
      now = Arrivals.get(volume)
      now.unsaved_batches == 0 or now.steps_ended != seen
    })

    if not has_news { fail Refusal.down }
    if Arrivals.get(volume).unsaved_batches == 0 { return }
    after_step()
  }
}
