// What happens in one region mustn't reach another's clubs. Two servers take the same requests,
// except that one of them also has editions published and withdrawn in main. This knows nothing of
// the planner.
import ./editions { EditionId, Piece }
import ./helpers { Count, fetch_if_wanted, finish_download, Gap, now, piece_of_size, sweep, upload }
import ./regions { Region }
import ./state { State }

table Part | piece: Piece {
  wind     | piece_of_size(700)
  swell    | piece_of_size(3_000)
  tide     | piece_of_size(9_000)
  chart    | piece_of_size(20_000)
}

type Coast = north | east
type Progress = nothing | fetch(Part) | finish | move(Coast)

data Batch { count: Count, gap: Gap, parts: (Part, Part) }

// Editions are published and swept, and then the club asks, and may get some way with the answer.
data Round { coast: Coast, there: Batch, in_main: Batch, withdraws: Bool, progress: Progress }

fn region_of(coast: Coast) -> Region {
  if coast is :north { "north" } else { "east" }
}

fn publish(edit state: State, region: Region, batch: Batch) {
  for _ in 0..batch.count {
    issued = (state.newest_in(region)?.issued else 0) + batch.gap * 3_600
    wanted = [batch.parts.0.piece.hash, batch.parts.1.piece.hash]
    state.publish(EditionId { region, issued }, wanted, now)
  }
}

fn withdraw_all_from_main(edit state: State) {
  for id in state.series("main") {
    state.withdraw(id) catch :newest {}
  }
}

// The bay club has begun one of main's editions, and been moved to north. It never returns.
fn moved_from_main(gap: Gap) -> State {
  var state = State()
  for part in Part.all { _ = upload(edit state, part.piece, now) }
  publish(edit state, "main", Batch { count: 1, gap, parts: (:wind, :chart) })
  for coast in Coast.all {
    publish(edit state, region_of(coast), Batch { count: 1, gap: 3, parts: (:wind, :tide) })
  }

  _ = state.plan("bay", 1, now)
  state.assign("bay", "north")
  state
}

fn make_progress(edit state: State, progress: Progress) {
  match progress {
    :nothing => {}
    :fetch(part) => fetch_if_wanted(edit state, part.piece)
    :finish => finish_download(edit state)
    :move(coast) => state.assign("bay", region_of(coast))
  }
}

test "publishing in main changes nothing for a club that has left it, or for another region" (
  gap: Gap,
  first: Progress,
  rounds: [Round; 6],
) {
  var quiet = moved_from_main(gap), busy = moved_from_main(gap)
  make_progress(edit quiet, first)
  make_progress(edit busy, first)
  for round in rounds {
    publish(edit quiet, region_of(round.coast), round.there)
    publish(edit busy, region_of(round.coast), round.there)
    publish(edit busy, "main", round.in_main)
    if round.withdraws { withdraw_all_from_main(edit busy) }
    sweep(edit quiet, now)
    sweep(edit busy, now)
    for coast in Coast.all {
      expect busy.series(region_of(coast)) == quiet.series(region_of(coast))
    }

    answer = busy.plan("bay", 1, now)
    expect answer == quiet.plan("bay", 1, now)
    expect busy.latest_decisions("bay", 10) == quiet.latest_decisions("bay", 10)

    // Nor does it change the answer to a retry, which uses no switch.
    download = busy.club("bay").download
    publish(edit busy, "main", round.in_main)
    if round.withdraws { withdraw_all_from_main(edit busy) }
    expect busy.plan("bay", 1, now)?.edition == answer?.edition
    expect busy.club("bay").download == download

    make_progress(edit quiet, round.progress)
    make_progress(edit busy, round.progress)
  }
}
