// Runs a change to the stored data. It has been saved by the time that one of these returns.
import error
import tasks
import server/rules
import server/saved_state
import ./damage
import ./refusal { Refusal }
import ./state { database, State }

// The store reads a row before it replaces one, and stops the task if that's damaged. So the change
// has a task of its own, and the request fails as it would in a read.
pub fn make_change<T: Copy + Owned>(change: saved_state.Edit<State, T, Refusal>) -> T {
  tasks.isolated(() => database.change(rules.no_caller(), change)) catch tasks.StopReport(stop) {
    fail damage.as_failure(stop) else error.outcome_unknown("a change was stopped", :unknown, :app)
  }
}

// The change may use the room that the store holds back, so it mustn't add blocks. That lets a copy
// whose disk is full hand over to the other, or free some room.
pub fn change_even_if_full<T: Copy + Owned>(change: saved_state.Edit<State, T, Refusal>) -> T {
  make_change((state, tx) => {
    tx.allow_when_full()
    change(edit state, edit tx)
  })
}
