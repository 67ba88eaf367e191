// Plays a month of editions over one club's link, to see whether the choices really keep its
// forecast fresh. The planner only looks at editions that exist, and here more keep arriving.
import random
import ./clubs { Club }
import ./editions { Edition, Piece }
import ./pieces
import ./planner

const tick = 600  // Seconds. The link moves one piece in each tick.
const piece_size = 6_000
const month = 30 * 24 * 6  // In ticks.

type Policy = planned | always_finish | always_switch

// An edition comes about every `gap` ticks, and changes some share of the pieces up to
// `churn_percent`.
fn season(piece_count: Int, gap: Int, churn_percent: Int) -> List<Edition> {
  var rng = random.new(1), issued = List<Edition>(), at = 0
  var manifest = List.filled_by(piece_count, i => new_piece(-1, i))
  while at < month {
    issued.push(Edition { issued: at * tick, manifest })
    at += gap / 2 + rng.below(gap + 1)
    share = churn_percent / 2 + rng.below(churn_percent / 2 + 1)
    for i in 0..piece_count {
      if rng.below(100) < share { manifest[i] = new_piece(at, i) }
    }
  }

  issued
}

fn new_piece(at: Int, position: Int) -> Piece {
  Piece { hash: pieces.hash_of("{at} {position}"), size: piece_size }
}

fn pick(policy: Policy, club: Club, published: [Edition]) -> editions.IssueTime? {
  current = club.download?.edition
  recent = published.last_items(8)
  newest = recent.last_where(edition => club.may_download(edition.issued))?.issued
  match policy {
    :planned => {
      older = published[..published.size - recent.size].filter(edition => current == edition.issued)
      planner.choose(club, older + recent, piece_size / tick)?.edition
    }
    :always_finish => current else newest
    :always_switch => newest else current
  }
}

// Returns the mean age of the displayed forecast in minutes, from the second day on.
fn mean_age(policy: Policy, issued: [Edition]) -> Int {
  var club = Club(), total = 0
  for at in 0..month {
    published = issued[..issued.partition_point(edition => edition.issued <= at * tick)]
    if at >= 144 {
      total += at * tick - (club.active else panic("nothing is displayed"))
    }

    target = pick(policy, club, published) else continue
    edition = published.last_where(each => each.issued == target) else panic("it isn't published")
    club.commit_to(target)
    if edition.manifest.first_where(piece => not club.held.has(piece.hash)) is some(piece) {
      club.gain_piece(edition, piece.hash)
    }

    if edition.manifest.all(piece => club.held.has(piece.hash)) { club.activate(edition) }
  }

  total / (month - 144) / 60
}

fn mean_ages(issued: [Edition]) -> List<Int> { Policy.all.map(policy => mean_age(policy, issued)) }

test "over many kinds of season, planning beats always finishing and always switching" {
  set_time_limit(120s)
  var seasons = List<List<Int>>()
  for piece_count in [12, 24, 60] {
    for gap in [6, 18, 36] {
      for churn in [20, 60, 100] { seasons.push(mean_ages(season(piece_count, gap, churn))) }
    }
  }

  planned = seasons.sum(ages => ages[0])
  expect planned < seasons.sum(ages => ages[1]) and planned < seasons.sum(ages => ages[2])
  expect seasons.count(ages => ages[0] <= min(ages[1], ages[2])) == 24
}

// This is the worst of those seasons, and NOTES.md mentions it. A bundle takes ten hours and a
// little of it changes every hour, so a switch also shortens downloads that the planner can't see.
test "planning loses when small changes come much faster than a bundle downloads" {
  expect mean_ages(season(60, 6, 20)) == [588, 585, 520]
}
