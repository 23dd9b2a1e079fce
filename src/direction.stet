// Keeps two repairs from going opposite ways at once.
//
// Two meetings can plan opposite repairs between equal copies. If both began, neither copy would be
// whole. So a source first outdates every plan that has it as the target, and sees what became of
// the steps that it has already let in.
import ./changes { change_even_if_full }
import ./gate { Gates }
import ./mirror { Mark }
import ./shape { Name }

// Once this returns, no step of an earlier plan can land on the copy that stands at `mark`, even
// after a restart.
pub fn become_source(volume: Name, mark: Mark) {
  claim Gates.outdate_plans(volume) called

  Gates.outdate_plans(volume)
  gate.wait_until(volume, it => it.steps_saving == 0)

  // The store takes a change only once it has kept or dropped the earlier ones for good.
  if Gates.get(volume).doubts.has(mark) {
    change_even_if_full((_, _) => {})
  }
}

// A step that the target is saving. It's left in doubt unless it's settled.
pub unique type Saving { volume: Name, mark: Mark } cleanup Gates.end_step(volume, mark)

// Fails if the copy is being reverted, or has outdated its plans more than `seen` times.
pub fn Saving.new(volume: Name, mark: Mark, seen: Int) -> Saving {
  Gates.begin_step(volume, seen)
  Saving { volume, mark }
}

// Call this once the step is known to have been saved, or not to have been.
pub fn Saving.settle(take self) {
  Gates.end_step(@volume, none)
  @cancel_cleanup()
}
