// A club that loses the reply to PLAN sends it again, and mustn't pay for that. This knows nothing
// of how the planner scores its options.
import ./editions { in_main }
import ./helpers { sweep }
import ./pieces { Hash }
import ./state { State }

// The sizes are close, so that a small change in the scores can change the choice.
table Part | size: Int {
  wind     | 36_000
  swell    | 39_600
  tide     | 41_000
  rain     | 43_200
  chart    | 45_000
  radar    | 50_001
}

type Speed = Int where 1 <= it <= 1_000
type Gap = Int where 1 <= it <= 12    // In hours.
type Count = Int where 0 <= it <= 10  // The most take every earlier edition off offer.
type Progress = nothing | fetch(Part) | lose(Part) | finish

// The first `count` of these editions are published, and the one at a position in the series may be
// withdrawn. Then the club asks, and asks again.
data Round {
  editions: [(Gap, Part, Part); 10],
  count: Count,
  withdrawn: Count?,
  speed: Speed,
  progress: Progress,
}

const now = Moment.from_seconds(1_800_000_000)

fn contents(part: Part) -> Text { "x".repeat(part.size) }

const hashes: List<Hash> = Part.all.map(part => pieces.hash_of(contents(part)))

fn make_progress(edit state: State, progress: Progress) {
  download = state.club("bay").download else return
  wanted = state.edition(download.edition).hashes()
  match progress {
    :nothing => {}
    :fetch(part) => if wanted.has(hashes[Int(part)]) { state.gain_piece("bay", hashes[Int(part)]) }
    :lose(part) => state.lose_piece("bay", hashes[Int(part)])
    :finish => {
      for hash in wanted { state.gain_piece("bay", hash) }
      state.activate("bay", download.edition)
    }
  }
}

test "a PLAN that's sent again names the same edition and uses up no switch, even after a sweep" (
  rounds: [Round; 6],
) {
  var state = State(), newest = 0
  for part in Part.all { _ = state.put_piece(contents(part), now) }
  state.publish(in_main(newest), [hashes[0]], now)
  for round in rounds {
    for (gap, a, b) in round.editions[..round.count] {
      newest += gap * 3_600
      state.publish(in_main(newest), [hashes[Int(a)], hashes[Int(b)]], now)
    }

    if round.withdrawn is some(at) and state.series("main").get(at) is some(id) {
      state.withdraw(id) catch :newest {}
    }

    answer = state.plan("bay", round.speed, now)?.edition
    download = state.club("bay").download
    for is_swept in [false, true] {
      if is_swept { sweep(edit state, now) }
      expect state.plan("bay", round.speed, now + 1m)?.edition == answer
      expect state.club("bay").download == download
    }

    make_progress(edit state, round.progress)
  }
}
