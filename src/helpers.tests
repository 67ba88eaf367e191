import ./pieces { Hash }
import ./state { State }

// Runs all the batches of a sweep on a plain State.
pub fn sweep(edit state: State, now: Moment) {
  for region in state.regions() {
    while state.sweep_editions(region) {}
  }

  var last: Hash? = none
  while state.sweep_pieces(last, now) is some(next) { last = next }
}
