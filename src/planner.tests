import ./editions { in_main, IssueTime, Piece }
import ./pieces

const hour = 3_600

// In these tests a piece is named by a letter, and takes an hour at 10 bytes a second.
fn piece(letter: Char) -> Piece { Piece { hash: pieces.hash_of("{letter}"), size: 10 * hour } }

fn edition(issued_hour: Int, letters: Str) -> Edition {
  Edition {
    id: in_main(issued_hour * hour),
    manifest: letters.char_list().map(letter => piece(letter)),
  }
}

fn Club.download_part(edit self, target: Edition, letters: Str) {
  @commit_to(target.id)
  for letter in letters.chars { @gain_piece(target, piece(letter).hash) }
}

fn showing(issued_hour: Int, letters: Str) -> Club {
  var club = Club()
  club.download_part(edition(issued_hour, letters), letters)
  club.activate(edition(issued_hour, letters))
  club
}

fn decide(club: Club, offered: [Edition], speed: Speed = 10) -> Text {
  choice = choose(club, offered, speed) else return "current"
  "{choice.verdict.name} {choice.edition.issued / hour}"
}

test "a download that's nearly done is finished, and one that has barely begun is switched" {
  offered = [edition(6, "efgh"), edition(12, "ijkl")]
  var club = showing(0, "abcd")
  club.download_part(offered[0], "e")
  expect decide(club, offered) == "switch 12"
  club.download_part(offered[0], "fg")
  expect decide(club, offered) == "finish 6"
}

test "shared pieces make a switch worthwhile" {
  var club = showing(0, "abcd")
  club.download_part(edition(6, "efgh"), "efg")
  expect decide(club, [edition(6, "efgh"), edition(12, "efgi")]) == "switch 12"
}

test "an older edition is only taken if it's cheap enough to repay the delay, at any speed" {
  offered = [edition(6, "abcdefghijklmnop"), edition(12, "ABCDEFGHIJKLMNOP")]
  speed = each(10, 1_000)
  expect decide(showing(0, "abcdefg"), offered, speed) == "skip 12"
  expect decide(showing(0, "abcdefghi"), offered, speed) == "start 6"
}

test "an edition is skipped in the middle of a download" {
  offered = [edition(6, "cd"), edition(12, "ef"), edition(18, "gh")]
  var club = showing(0, "ab")
  club.download_part(offered[0], "")
  expect decide(club, offered) == "skip 18"
}

test "after two switches a download is finished, however good the next edition is" {
  offered = [edition(3, "ef"), edition(23, "a")]
  var club = showing(0, "a")
  for issued_hour in 1..=3 { club.download_part(edition(issued_hour, "ef"), "") }
  expect decide(club, offered) == "finish 3"
}

test "a tie goes to the current download" {
  offered = [edition(6, "bc"), edition(12, "d")]
  var club = showing(0, "a")
  club.download_part(offered[0], "bc")
  choice = choose(club, offered, 10) else panic("no choice")
  tied = choice.compared.map(scored => ScoredRoute { ..scored, staleness: 7 })
  expect least_stale(tied, offered[0].id)?.route.edition == offered[0].id
  expect least_stale(tied, none)?.route.edition == offered[1].id
}

test "downloads that take weeks are still compared" {
  offered = [
    edition(6, "b".repeat(9) + "cdefghijklmnopqrstuvwxyz"),
    edition(12, "BCDEFGHIJKLMNOPQRSTUVWXYZ"),
  ]
  expect decide(showing(0, "a"), offered, speed: 1) == "skip 12"
}

fn largest_edition(issued: IssueTime) -> Edition {
  manifest = List.filled_by(editions.max_pieces, i => Piece {
    hash: pieces.hash_of("{issued} {i}"),
    size: pieces.max_piece_size,
  })

  Edition { id: in_main(issued), manifest }
}

// This is the longest window. No edition is from before 1970 or from the future, so a score fits
// in an Int until the 26th century.
test "the largest bundles are compared at the lowest speed, across five centuries" {
  offered = [edition(1, "a"), largest_edition(2 * hour), largest_edition(500 * 365 * 24 * hour)]
  choice = choose(showing(0, "a"), offered, 1) else panic("no choice")
  expect choice.edition == in_main(1 * hour)
  expect choice.window_seconds == 2 * editions.max_pieces * pieces.max_piece_size
}

test "a club with a blank display finishes its first bundle sooner than one with a forecast" {
  offered = [edition(1, "abcd"), edition(6, "efgh")]
  var blank = Club(), served = showing(0, "z")
  blank.download_part(offered[0], "a")
  served.download_part(offered[0], "a")
  expect decide(blank, offered) == "finish 1"
  expect decide(served, offered) == "switch 6"
}

test "a club that's up to date has nothing to download" {
  expect decide(showing(6, "a"), [edition(0, "b"), edition(6, "a")]) == "current"
  expect decide(Club(), []) == "current"
}
