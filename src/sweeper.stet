// Removes the blocks of fallbacks that have ended, and has the store give back the room of all
// removed blocks. Both happen in the background, and go on after a restart.
import error
import tasks
import ./changes { change_even_if_full }
import ./damage { log_if_damaged }
import ./shape { BatchLimit }
import ./state { database }

const retry_delay = 10s

pub fn run(limit: BatchLimit) { _ = tasks.all(() => free_leftovers(limit), give_back_room) }

// ## Ended fallbacks

fn free_leftovers(limit: BatchLimit) {
  while not tasks.is_canceled() {
    take_step(limit) catch e {
      if tasks.is_canceled() { return }
      Log.line("can't free an old fallback's room yet: {e}")
      _ = tasks.sleep(retry_delay)
    }
  }
}

fn take_step(limit: BatchLimit) {
  if database.state().next_to_free() is some(volume) {
    change_even_if_full((state, _) => state.free_leftovers(limit)) catch error.Error(failure) {
      log_if_damaged(volume, failure)
      fail failure
    }
  } else {
    news = database.watch(state => state.has_leftovers())
    _ = news.key.wait_until(forever, () => news.is_due())
  }
}

// ## Room

// Less than this is left for the store to find by itself.
const min_freed_bytes = 8 << 20

const check_interval = 30s

// A compaction may rewrite every file, so it's followed by a rest of this many times as long.
const rest_factor = 4

// The store only merges its files as writes come in, or once most of their rows have been removed.
fn give_back_room() {
  var given_back = 0, rest = check_interval
  while tasks.sleep(rest) is :woke {
    (freed, began) = (database.state().freed_bytes(), Clock.monotonic())
    if freed - given_back >= min_freed_bytes {
      {
        database.erase_removed_data()
        given_back = freed
      } catch e {
        if tasks.is_canceled() { return }
        Log.line("can't give freed room back yet: {e}")
      }
    }

    rest = max(check_interval, (Clock.monotonic() - began) * rest_factor)
  }
}
