const hour = 3_600

fn at(hours: Int) -> Moment { Moment.from_seconds(hours * hour) }

// Uploads a one-byte piece for each letter, and publishes them as an edition.
fn State.publish_letters(edit self, issued_hour: Int, letters: Str) {
  hashes = letters.char_list().map(letter => @put_piece("{letter}", at(issued_hour)))
  @publish(issued_hour * hour, hashes, at(issued_hour))
}

test "a club's latest 1,000 decisions are kept, and another club's aren't disturbed" {
  var state = State {}
  state.publish_letters(0, "a")
  _ = state.plan("reef", 1, at(0))
  for issued_hour in 1..=1_002 {
    state.publish_letters(issued_hour, "a")
    _ = state.plan("bay", 1, at(issued_hour))
  }

  expect state.latest_decisions("bay", 2_000).map(decision => decision.at)
    == List.filled_by(1_000, i => at(1_002 - i))
  expect state.latest_decisions("reef", 2_000).size == 1
}

test "a piece that's in no edition is kept for an hour after its latest upload" {
  var state = State {}
  hash = state.put_piece("a", at(0))
  _ = state.put_piece("a", at(1))
  state.sweep(at(2) - 1s)
  expect state.pieces.has(hash)
  state.sweep(at(2))
  expect not state.pieces.has(hash)
}

test "a piece that comes twice in an edition is deleted with it" {
  var state = State {}
  state.publish_letters(0, "aa")
  for issued_hour in 1..=8 { state.publish_letters(issued_hour, "b") }
  state.sweep(at(8))
  expect state.pieces.all().keys() == [pieces.hash_of("b")]
}
