// An operator's two ways to end a fallback, REVERT and RELEASE.
import ./changes { change_even_if_full, make_change }
import ./gate { Gates }
import ./history { Version }
import ./shape { BatchLimit, Name }
import ./state { database }

// No repair's step and no RELEASE is let in until this is dropped.
unique type Reverting { volume: Name } cleanup Gates.end_revert(volume)

// Waits for any other REVERT of the volume. One that's refused here outdates no plan.
fn Reverting.new(volume: Name, version: Version) -> Reverting {
  gate.wait_until(volume, it => it.reverts_running == 0)
  database.state().check_fallback(volume, version)
  Gates.begin_revert(volume)
  reverting = Reverting { volume }
  gate.wait_until(volume, it => it.steps_saving == 0 and it.releases_saving == 0)
  reverting
}

// Each step is a change of its own, so other volumes' changes go on between them.
pub fn revert(volume: Name, version: Version, limit: BatchLimit) {
  reverting = Reverting(volume, version)
  var is_first = true
  loop {
    is_done = make_change((state, tx) => {
      if is_first {
        tx.log_after_commit("an operator chose to revert volume {volume} to version {version}")
      }

      state.revert_step(volume, version, limit)
    })

    if is_done { return }
    is_first = false
  }
}

// A REVERT waits until this is dropped, or it could lose its fallback after its first step.
unique type Releasing { volume: Name } cleanup Gates.end_release(volume)

pub fn release(volume: Name, version: Version) {
  _ = database.state().mirror(volume)  // No gate is kept for a volume that doesn't exist.
  Gates.begin_release(volume)
  releasing = Releasing { volume }
  change_even_if_full((state, tx) => {
    state.release(volume, version)
    tx.log_after_commit("an operator released volume {volume}'s fallback at version {version}")
  })
}
