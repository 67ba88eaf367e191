// A club that loses the reply to PLAN sends it again, and mustn't pay for that. This knows nothing
// of how the planner scores its options.
import ./editions { in_main, Piece }
import ./helpers { Count, fetch_if_wanted, finish_download, Gap, now, piece_of_size, sweep, upload }
import ./state { State }

// The sizes are close, so that a small change in the scores can change the choice.
table Part | piece: Piece {
  wind     | piece_of_size(36_000)
  swell    | piece_of_size(39_600)
  tide     | piece_of_size(41_000)
  rain     | piece_of_size(43_200)
  chart    | piece_of_size(45_000)
  radar    | piece_of_size(50_001)
}

type Speed = Int where 1 <= it <= 1_000
type Progress = nothing | fetch(Part) | lose(Part) | finish

// The first `count` of these editions are published, and the one at a position in the series may be
// withdrawn. Then the club asks, and asks again.
data Round {
  editions: [(Gap, Part, Part); 10],
  count: Count,
  withdrawn: Count?,
  speed: Speed,
  progress: Progress,
}

test "a PLAN that's sent again names the same edition and uses up no switch, even after a sweep" (
  rounds: [Round; 6],
) {
  var state = State(), newest = 0
  for part in Part.all { _ = upload(edit state, part.piece, now) }
  state.publish(in_main(newest), [Part.wind.piece.hash], now)
  for round in rounds {
    for (gap, a, b) in round.editions[..round.count] {
      newest += gap * 3_600
      state.publish(in_main(newest), [a.piece.hash, b.piece.hash], now)
    }

    if round.withdrawn is some(at) and state.series("main").get(at) is some(id) {
      state.withdraw(id) catch :newest {}
    }

    answer = state.plan("bay", round.speed, now)?.edition
    download = state.club("bay").download
    for is_swept in [false, true] {
      if is_swept { sweep(edit state, now) }
      expect state.plan("bay", round.speed, now + 1m)?.edition == answer
      expect state.club("bay").download == download
    }

    match round.progress {
      :nothing => {}
      :fetch(part) => fetch_if_wanted(edit state, part.piece)
      :lose(part) => if download is not none { state.lose_piece("bay", part.piece.hash) }
      :finish => finish_download(edit state)
    }
  }
}
