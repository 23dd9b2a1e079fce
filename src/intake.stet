// Saves a batch that has arrived.
//
// A batch is what crosses between mirrors, and a step is one change to the store. Most batches take
// one step, but a batch's zeros can erase more blocks than a change can hold in memory.
import error
import server/store
import ./arrivals
import ./batch { Batch }
import ./changes { make_change }
import ./direction
import ./gate { Gates }
import ./shape { max_batch_bytes, max_erased_bytes, Shape }
import ./state { database, Receiver, State }

// Setting a block aside takes as much memory as writing one, and far more than only erasing it.
const max_kept_bytes = max_batch_bytes

// The target's end of one meeting.
pub data Intake {
  receiver: Receiver,
  shape: Shape,
  times_outdated: Int,  // how often the copy's plans had been outdated when the meeting began
}

pub fn Intake.save_batch(edit self, take arrived: Batch, between_steps: fn()) {
  claim if succeeds { State.repair_step returned _ }

  unsaved = arrivals.UnsavedBatch(@receiver.volume)
  @save_in_steps(arrived, max_erased_bytes, between_steps)
}

// No step erases more than `max_bytes`. One that would keep those for a fallback is cut smaller.
fn Intake.save_in_steps(edit self, take arrived: Batch, max_bytes: Size, between_steps: fn()) {
  decreases max_bytes
  claim if succeeds { State.repair_step returned _ }

  (volume, max_erased) = (copy @receiver.volume, max_bytes / @shape.block_size)
  var left = arrived
  loop {
    (step, rest) =
      store.read_state(database.state(), state => state.split_batch(volume, left, max_erased))
    if max_bytes > max_kept_bytes and database.state().would_keep(@receiver, step) {
      @save_in_steps(step, max_kept_bytes, between_steps)
    } else {
      @receiver = save_step(@receiver, step, @times_outdated)
    }

    left = rest else return
    between_steps()
  }
}

// Returns the receiver for the next step.
fn save_step(receiver: Receiver, step: Batch, seen: Int) -> Receiver {
  claim before State.repair_step { Gates.begin_step(receiver.volume, seen) returned _ }

  saving = direction.Saving(receiver.volume, receiver.mark, seen)
  running = arrivals.RunningStep(receiver.volume)
  next = {
    if database.state().would_keep(receiver, step) { prepare_to_keep(receiver, step) }
    make_change((state, _) => state.repair_step(receiver, step))
  } catch e {
    is_in_doubt = e is error.Error(failure) and not failure.had_no_effect()
    if not is_in_doubt { saving.settle() }
    fail e
  }

  saving.settle()
  next
}

// ## Before a step that keeps a fallback

// The store has two weak spots with such a step, and a small write just before it covers either.
fn prepare_to_keep(receiver: Receiver, step: Batch) {
  // A step that's refused anyway gets its own reason, and not ERR down from a full disk.
  database.state().mirror(receiver.volume).check_repair(step.history, receiver.mark)
  if could_swell_log(step) or could_fill_reserve(receiver, step) {
    make_change((state, _) => state.probe_disk(receiver.volume))
  }
}

// With what it sets aside, the step could be larger than any batch. The store can't shorten its log
// during an unbroken run of those, which grew it to 16 GB in a repair of 4 GiB. A small write
// breaks the run.
fn could_swell_log(step: Batch) -> Bool { 2 * step.bytes.size > max_batch_bytes }

// On a full disk, the step could put its fallback in the room that the store holds back, which a
// RELEASE needs. A small write is refused there, and so stops it.
fn could_fill_reserve(receiver: Receiver, step: Batch) -> Bool {
  store.read_state(database.state(), state => state.may_remove_rows(receiver.volume, step))
}
