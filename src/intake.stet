// Saves a batch that has arrived.
//
// A batch is what crosses between mirrors, and a step is one change to the store. Most batches take
// one step, but a batch's zeros can erase more blocks than a change can hold in memory.
import error
import server/store
import ./arrivals
import ./batch { Batch }
import ./changes { make_change }
import ./direction
import ./shape { max_batch_bytes, max_erased_bytes, Shape }
import ./state { database, Receiver, State }

// Setting a block aside takes as much memory as writing one, and far more than only erasing it.
const max_kept_bytes = max_batch_bytes

// The target's end of one meeting.
pub data Intake {
  receiver: Receiver,
  shape: Shape,
  times_outdated: Int,  // how often the copy's plans had been outdated when the meeting began
}

pub fn Intake.save_batch(edit self, take arrived: Batch, between_steps: fn()) {
  claim if succeeds { State.repair_step returned _ }

  unsaved = arrivals.UnsavedBatch(@receiver.volume)
  @save_in_steps(arrived, max_erased_bytes, between_steps)
}

// No step erases more than `max_bytes`. One that would keep those for a fallback is cut smaller.
fn Intake.save_in_steps(edit self, take arrived: Batch, max_bytes: Size, between_steps: fn()) {
  claim if succeeds { State.repair_step returned _ }

  (volume, max_erased) = (copy @receiver.volume, max_bytes / @shape.block_size)
  var left = arrived
  loop {
    (step, rest) =
      store.read_state(database.state(), state => state.split_batch(volume, left, max_erased))
    if max_bytes > max_kept_bytes and database.state().would_keep(@receiver, step) {
      @save_in_steps(step, max_kept_bytes, between_steps)
    } else {
      @receiver = save_step(@receiver, step, @times_outdated)
    }

    left = rest else return
    between_steps()
  }
}

// Returns the receiver for the next step.
fn save_step(receiver: Receiver, step: Batch, seen: Int) -> Receiver {
  claim before State.repair_step {
    direction.Directions.admit_step(receiver.volume, seen) returned _
  }

  saving = direction.begin_step(receiver.volume, receiver.mark, seen)
  running = arrivals.RunningStep(receiver.volume)
  next = {
    if store.read_state(database.state(), state => state.must_ask_for_room(receiver, step)) {
      make_change((state, _) => state.ask_for_room(receiver.volume))
    }

    make_change((state, _) => state.repair_step(receiver, step))
  } catch e {
    is_in_doubt = e is error.Error(failure) and not failure.had_no_effect()
    if not is_in_doubt { saving.settle() }
    fail e
  }

  saving.settle()
  next
}
