// Deletes the editions and pieces that are no longer needed. Each batch is a change of its own, so
// clubs get their turns in between, however much is due.
import tasks
import ./pieces { Hash }
import ./regions { Region }
import ./state { change, database }

const interval = 1m

pub fn run_regularly() {
  var next_at = Clock.monotonic() + interval
  while tasks.sleep(next_at - Clock.monotonic()) is :woke {
    next_at = Clock.monotonic() + interval
    {
      delete_editions(until: next_at)
      delete_pieces()
    } catch reason {
      if tasks.is_canceled() { return }
      Log.line("a sweep failed ({reason.name}), and has left the rest for the next one")
    }
  }
}

// Every region gets one batch, and then those with a backlog take turns until the time is up. So
// one region's backlog can't keep the others or the pieces from being swept, even as it grows.
fn delete_editions(until: MonotonicTime) {
  var backlogs = Deque<Region>(), last: Region? = none
  while database.state().region_after(last) is some(region) {
    if delete_batch_in(region) { backlogs.push_back(region) }
    last = region
  }

  while Clock.monotonic() < until and backlogs.pop_front() is some(region) {
    if delete_batch_in(region) { backlogs.push_back(region) }
  }
}

// Returns whether more may be due.
fn delete_batch_in(region: Region) -> Bool {
  _ = tasks.yield_now()
  change((state, _) => state.sweep_editions(region), even_when_full: true)
}

fn delete_pieces() {
  var last: Hash? = none
  while tasks.yield_now() {
    last = change((state, now) => state.sweep_pieces(last, now), even_when_full: true)
    if last is none { return }
  }
}
