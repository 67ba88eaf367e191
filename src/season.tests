// Plays a month of editions over one club's link, to see whether the choices really keep its
// forecast fresh. The planner only looks at editions that exist, and here more keep arriving.
import random
import ./clubs { Club }
import ./editions { Edition, EditionId, in_main, Piece }
import ./pieces
import ./planner

const tick = 600  // Seconds. The link moves one piece in each tick.
const piece_size = 6_000
const day = 24 * 6  // In ticks.
const month = 30 * day

type Policy = planned | always_finish | always_switch

// An edition comes about every `gap` ticks, and changes some share of the pieces up to
// `churn_percent`.
fn season(piece_count: Int, gap: Int, churn_percent: Int) -> List<Edition> {
  var rng = random.new(1), issued = List<Edition>(), at = 0
  var manifest = List.filled_by(piece_count, i => new_piece(-1, i))
  while at < month {
    issued.push(Edition { id: in_main(at * tick), manifest })
    at += gap / 2 + rng.below(gap + 1)
    share = churn_percent / 2 + rng.below(churn_percent / 2 + 1)
    for i in 0..piece_count {
      if rng.below(100) < share { manifest[i] = new_piece(at, i) }
    }
  }

  issued
}

fn new_piece(at: Int, position: Int) -> Piece {
  Piece { hash: pieces.hash_of("{at} {position}"), size: piece_size }
}

fn pick(policy: Policy, club: Club, published: [Edition]) -> EditionId? {
  current = club.download?.edition
  recent = published.last_items(8)
  newest = recent.last_where(edition => club.may_download(edition.id))?.id
  match policy {
    :planned => {
      older = published[..published.size - recent.size].filter(edition => current == edition.id)
      planner.choose(club, older + recent, piece_size / tick)?.edition
    }
    :always_finish => current else newest
    :always_switch => newest else current
  }
}

// Returns the mean age of the displayed forecast in minutes. It's measured after a day, or after
// twice the time that a bundle takes if that's longer, so that there's a forecast to measure.
fn mean_age(policy: Policy, issued: [Edition]) -> Int {
  warm_up = max(day, 2 * issued[0].manifest.size)
  var club = Club(), total = 0
  for at in 0..month {
    published = issued[..issued.partition_point(edition => edition.id.issued <= at * tick)]
    if at >= warm_up {
      total += at * tick - (club.active?.issued else panic("nothing is displayed"))
    }

    target = pick(policy, club, published) else continue
    edition = published.last_where(each => each.id == target) else panic("it isn't published")
    _ = club.fix_blank_time(published.last_items(8)[0].id)
    club.commit_to(target)
    if edition.manifest.first_where(piece => not club.held.has(piece.hash)) is some(piece) {
      club.gain_piece(edition, piece.hash)
    }

    if edition.manifest.all(piece => club.held.has(piece.hash)) { club.activate(edition) }
  }

  total / (month - warm_up) / 60
}

fn mean_ages(issued: [Edition]) -> List<Int> { Policy.all.map(policy => mean_age(policy, issued)) }

// `ages` has each policy's mean over the months. Planning loses a month if either other policy
// does better, and the loss is how much older its forecast was than the better one's.
data Summary { ages: List<Int>, months_lost: Int, worst_loss_percent: Int }

// Plays nine months for each size of bundle, with editions about 1, 3 or 6 hours apart.
fn summarize(piece_counts: [Int]) -> Summary {
  var months = List<List<Int>>()
  for piece_count in piece_counts {
    for gap in [6, 18, 36] {
      for churn in [20, 60, 100] { months.push(mean_ages(season(piece_count, gap, churn))) }
    }
  }

  lost = months.filter(ages => ages[0] > min(ages[1], ages[2]))
  Summary {
    ages: Policy.all.map(policy => months.sum(ages => ages[Int(policy)]) / months.size),
    months_lost: lost.size,
    worst_loss_percent: lost.map(ages => loss_percent(ages)).max() else 0,
  }
}

// To the nearest whole number.
fn loss_percent(ages: [Int]) -> Int {
  best = min(ages[1], ages[2])
  (100 * (ages[0] - best) + best / 2) / best
}

// README.md gives the figures in these tests.

test "planning beats always finishing and always switching, with bundles of 2 to 10 hours" {
  set_time_limit(120s)
  expect summarize([12, 24, 60])
    == Summary { ages: [349, 364, 365], months_lost: 3, worst_loss_percent: 13 }
}

test "planning beats always finishing and always switching, with 18-hour bundles" {
  set_time_limit(120s)
  expect summarize([108])
    == Summary { ages: [1_268, 1_326, 1_292], months_lost: 4, worst_loss_percent: 3 }
}

test "planning beats always finishing and about equals always switching, with 24-hour bundles" {
  set_time_limit(120s)
  expect summarize([144])
    == Summary { ages: [1_797, 1_858, 1_796], months_lost: 3, worst_loss_percent: 22 }
}

test "planning beats always finishing and about equals always switching, with 36-hour bundles" {
  set_time_limit(120s)
  expect summarize([216])
    == Summary { ages: [2_869, 2_959, 2_882], months_lost: 5, worst_loss_percent: 8 }
}

// These are the worst months with short bundles and with long ones. A little of the bundle changes
// every one or three hours, so a switch also shortens downloads that the planner can't see.
test "planning loses when small changes come much faster than a bundle downloads" {
  expect mean_ages(season(60, 6, 20)) == [588, 585, 520]
  expect mean_ages(season(144, 18, 20)) == [1_056, 957, 868]
}

test "a club keeps up with a 24-hour bundle, half of which changes every six hours" {
  var issued = List<Edition>(), manifest = List.filled_by(day, i => new_piece(-1, i))
  for at in 0..month by day / 4 {
    issued.push(Edition { id: in_main(at * tick), manifest })
    half = issued.size % 2
    for i in half * day / 2..(half + 1) * day / 2 { manifest[i] = new_piece(at, i) }
  }

  expect mean_ages(issued) == [1_795, 2_155, 2_527]
}
