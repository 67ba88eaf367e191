// Keeps back the memory that clubs need to finish their downloads.
import runtime
import server/listener
import server/slots

// The store refuses to grow past this share of the memory limit.
const store_percent = 75

// Uploads stop here, and the difference is for the clubs. It can't be much lower, since pieces that
// add up to half of the limit can take two thirds of it.
const upload_percent = 70

// The most that one write takes until it's saved, as a request and as a new version of its row.
const bytes_per_write = 1 << 20

// This is so that an upload that has stalled doesn't hold up the others.
const min_uploads_at_once = 4

// It's negative once stored data has passed that share of the limit.
fn bytes_left_under(percent: Int) -> Int {
  limit = runtime.read(:memory_limit) else return Int.max_value()
  used = runtime.read(:memory_long_lived) else return Int.max_value()
  limit / 100 * percent - used
}

// Logs why, if it's true.
pub fn is_full_for_uploads() -> Bool {
  is_full = bytes_left_under(upload_percent) <= 0
  if is_full { Log.line("memory is full, so there's no room for an upload") }
  is_full
}

// Reads and answers an upload in its turn. Otherwise many at once could take the clubs' memory
// before any of them had been counted. `serve` is given the connection when the turn comes.
pub fn serve_upload<E>(
  edit connection: listener.Connection,
  serve: fn(edit listener.Connection) fails E,
) fails E | listener.EndReason {
  connection.flush()  // Earlier replies mustn't wait for this upload's turn.
  slots.run_when_free("uploads", uploads_at_once, 1m, () => serve(edit connection))
    else fail listener.EndReason.full
}

fn uploads_at_once() -> Int? {
  max(bytes_left_under(upload_percent) / bytes_per_write, min_uploads_at_once)
}

// Saves a club's change in its turn, since a row is in memory twice until it's saved. Returns none
// if it's canceled first.
pub fn save_in_turn<T, E>(save: fn() -> T fails E) -> T? fails E {
  slots.run_when_free("progress", saves_at_once, forever, save)
}

fn saves_at_once() -> Int? { max(bytes_left_under(store_percent) / bytes_per_write, 1) }
