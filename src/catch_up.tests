// Follows the server's advice until a club is up to date, and adds up how far its display really
// lagged. This knows nothing of the planner's window or its scores.
import ./editions { EditionId, IssueTime, Piece }
import ./helpers { Gap, now, piece_of_size, upload }
import ./regions { Region }
import ./state { State }

// A piece takes from ten seconds to most of a day. Each speed divides each size, so that nothing
// is rounded and the totals can be compared exactly.
table Part | piece: Piece {
  wind     | piece_of_size(600)
  swell    | piece_of_size(3_000)
  tide     | piece_of_size(9_000)
  rain     | piece_of_size(21_000)
  chart    | piece_of_size(24_000)
  radar    | piece_of_size(45_000)
  clouds   | piece_of_size(60_000)
}

table Link | speed: Int {
  crawling | 1
  slow     | 3
  fast     | 60
}

type Bundle = (Part, Part, Part)
type Advances = Int where 0 <= it <= 3

// An edition is published, and the club's download may be withdrawn. Then the club may ask what to
// do, and may get some way with it.
data Round { gap: Gap, bundle: Bundle, recalls: Bool, plans_at: Link?, advances: Advances }

// The club is moved to the edition's region, if it isn't there already.
fn publish(edit state: State, region: Region, issued: IssueTime, bundle: Bundle) {
  wanted = [bundle.0, bundle.1, bundle.2].map(part => part.piece.hash)
  state.publish(EditionId { region, issued }, wanted, now)
  state.assign("bay", region)
}

fn needed(state: State, id: EditionId) -> List<Part> {
  wanted = state.edition(id).manifest.map(piece => piece.hash)
  held = state.club("bay").held
  Part.all.filter(part => wanted.has(part.piece.hash) and not held.has(part.piece.hash))
}

// Fetches one piece of the club's download, or activates it if it's whole. Returns the bytes moved.
fn advance(edit state: State) -> Int {
  download = state.club("bay").download else return 0
  part = needed(state, download.edition).first() else {
    state.activate("bay", download.edition)
    return 0
  }

  state.gain_piece("bay", part.piece.hash)
  part.piece.size
}

fn current_lag(state: State, newest: IssueTime) -> Int {
  newest - (state.club("bay").active?.issued else panic("nothing is displayed"))
}

// What goes on while the club catches up. If `is_withdrawing`, an edition goes before each step.
data Conditions { asks_often: Bool, is_withdrawing: Bool }

// This leaves the club's download alone, since losing that can cost it time.
fn withdraw_latest_other(edit state: State) {
  for id in state.series(state.club("bay").region).reversed() {
    if state.club("bay").download?.edition == id { continue }
    state.withdraw(id) catch :newest { continue }
    return
  }
}

// The display's lag, added up over each second until the club is up to date.
fn lag_as_told(edit state: State, newest: IssueTime, link: Link, conditions: Conditions) -> Int {
  var total = 0
  while current_lag(state, newest) > 0 {
    if conditions.is_withdrawing { withdraw_latest_other(edit state) }
    if conditions.asks_often or state.club("bay").download is none {
      _ = state.plan("bay", link.speed, now)
    }

    lag = current_lag(state, newest)
    total += lag * (advance(edit state) / link.speed)
  }

  total
}

// Supposes that nothing more is published.
fn expect_no_worse_than_straight(
  take state: State,
  newest: IssueTime,
  link: Link,
  conditions: Conditions,
) {
  goal = EditionId { region: state.club("bay").region, issued: newest }

  // A club with no switches left has to finish, so it's judged from then on.
  while not state.club("bay").may_download(goal) and current_lag(state, newest) > 0 {
    _ = advance(edit state)
  }

  seconds_to_newest = needed(state, goal).sum(part => part.piece.size) / link.speed
  lag_going_straight = current_lag(state, newest) * seconds_to_newest
  _ = state.plan("bay", link.speed, now)
  expect lag_as_told(edit state, newest, link, conditions) <= lag_going_straight
}

fn expect_no_detours(first: Bundle, rounds: [Round], in_north: [Bool], conditions: Conditions) {
  var state = State(), newest = 0
  for part in Part.all { _ = upload(edit state, part.piece, now) }
  publish(edit state, "main", newest, first)
  _ = state.plan("bay", 1, now)
  while state.club("bay").active is none { _ = advance(edit state) }

  for at, round in rounds {
    newest += round.gap * 3_600
    publish(edit state, if in_north[at] { "north" } else { "main" }, newest, round.bundle)
    if conditions.is_withdrawing and round.recalls and state.club("bay").download is some(current) {
      state.withdraw(current.edition)
    }

    if round.plans_at is some(link) {
      // A retry after a lost reply gets the same edition, and so doesn't use up a switch.
      first_answer = state.plan("bay", link.speed, now)?.edition
      expect state.plan("bay", link.speed, now)?.edition == first_answer
    }

    for _ in 0..round.advances { _ = advance(edit state) }
    for link in Link.all {
      expect_no_worse_than_straight(copy state, newest, link, conditions)
    }
  }
}

test "a club that follows the advice lags no more than by going straight to the newest edition" (
  first: Bundle,
  rounds: [Round; 10],
  asks_often: Bool,
) {
  set_time_limit(120s)
  expect_no_detours(first, rounds, [false; 10], Conditions { asks_often, is_withdrawing: false })
}

test "nor does a club that's moved between regions" (
  first: Bundle,
  rounds: [Round; 10],
  in_north: [Bool; 10],
  asks_often: Bool,
) {
  set_time_limit(120s)
  expect_no_detours(first, rounds, in_north, Conditions { asks_often, is_withdrawing: false })
}

test "nor does a club whose options are withdrawn as it goes" (
  first: Bundle,
  rounds: [Round; 10],
  asks_often: Bool,
) {
  set_time_limit(120s)
  expect_no_detours(first, rounds, [false; 10], Conditions { asks_often, is_withdrawing: true })
}
