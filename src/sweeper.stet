// Frees the room of fallbacks that have ended, in the background. It goes on after a restart.
import error
import tasks
import ./shape { BatchLimit }
import ./state { change_records, database, log_if_damaged }

const retry_delay = 10s

pub fn run(limit: BatchLimit) {
  while not tasks.is_canceled() {
    take_step(limit) catch e {
      if tasks.is_canceled() { return }
      Log.line("can't free an old fallback's room yet: {e}")
      _ = tasks.sleep(retry_delay)
    }
  }
}

fn take_step(limit: BatchLimit) {
  if database.state().next_to_free() is some(volume) {
    change_records((state, _) => state.free_leftovers(limit)) catch error.Error(failure) {
      log_if_damaged(volume, failure)
      fail failure
    }
  } else {
    news = database.watch(state => state.has_leftovers())
    _ = news.key.wait_until(forever, () => news.is_due())
  }
}
