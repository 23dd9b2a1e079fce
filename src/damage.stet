// Recognizes a row that's damaged on the disk, and tells the operator.
import error
import tasks
import ./shape { Name }

// Returns the failure that a read of that row gives, if it was damage that stopped the task.
pub fn as_failure(stop: tasks.StopReport) -> error.Error? {
  if stop.code != "damaged_row" { return none }
  error.new_with_cause(500, "a row that a change needs is damaged", :damaged)
}

pub fn log_if_damaged(volume: Name, failure: error.Error) {
  if failure.cause is :damaged { Log.line("volume {volume}'s stored data is damaged") }
}
