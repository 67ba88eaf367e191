// Decides which edition a club should download.
//
// Each edition that the club may download gives a route: fetch that edition, activate it, and then
// go on to the newest one. A route is scored by how far the club's display would lag behind the
// newest edition, added up over a window of the coming hours.
import ./clubs { Club }
import ./editions { bytes_to_fetch, Edition, EditionId, has_piece }
import ./pieces { Hash }

// The window opens when the quickest route can first activate. Every route shows the same forecast
// until then. It stays open for at least this long, and until every route has reached the newest
// edition, so that none of a route's lag falls beyond it.
const min_window_seconds = 6 * 3_600

// A display with nothing on it counts as this much older than the oldest edition that the club was
// first offered, or was offered when it last left another region's download.
const blank_penalty_seconds = 24 * 3_600

pub type Speed = Int where 1 <= it <= 1_000_000_000_000  // In bytes a second.

pub type Verdict =
  | finish  // Carry on with the current download.
  | start  // Begin the next edition. There's no download in progress.
  | switch  // Leave the current download for the next edition.
  | skip  // Pass over the next edition for a later one. This counts as a switch during a download.

// Times are in seconds from the decision.
pub data Route {
  edition: EditionId,
  missing_bytes: Size,
  ready_in: Size,   // when this edition can be activated
  newest_in: Size,  // when the newest one can
}

pub data ScoredRoute { route: Route, staleness: Int }

pub data Choice {
  verdict: Verdict,
  edition: EditionId,
  newest: EditionId,
  window_opens_in: Size,

  // The default is for saved choices that lack this field, which were all judged over six hours.
  window_seconds: Size = 21_600,
  compared: List<ScoredRoute>,
}

// `offered` is from one region, oldest first. Returns none if the club is up to date.
pub fn choose(club: Club, offered: [Edition], speed: Speed) -> Choice? {
  // A club is only told to download what it may, and is never left idle when it could catch up.
  claim (result is not none) == offered.any(edition => club.may_download(edition.id))
  claim if result is some(choice) { club.may_download(choice.edition) }
  claim if result is some(choice) { offered.any(edition => edition.id == choice.edition) }

  // Every edition that it may download is compared, and none scores better than the chosen one.
  claim if result is some(choice) {
    every edition in offered {
      if club.may_download(edition.id) {
        any scored in choice.compared { scored.route.edition == edition.id }
      }
    }
  }

  claim if result is some(choice) {
    any best in choice.compared {
      best.route.edition == choice.edition
        and every other in choice.compared { best.staleness <= other.staleness }
    }
  }

  // Work is never abandoned for nothing: a download is only left for a strictly better score.
  claim if result is some(choice)
      and club.download is some(current)
      and choice.edition != current.edition {
    any best in choice.compared {
      best.route.edition == choice.edition and every other in choice.compared {
        if other.route.edition == current.edition { best.staleness < other.staleness }
      }
    }
  }

  // Any other tie goes to the newer edition.
  claim if result is some(choice) and club.download?.edition != choice.edition {
    any best in choice.compared {
      best.route.edition == choice.edition and every other in choice.compared {
        if other.route.edition.issued > choice.edition.issued { best.staleness < other.staleness }
      }
    }
  }

  // The verdict is the word for what the club is told to do.
  claim if result is some(choice) {
    is_verdict_for(choice.verdict, choice.edition, club, offered)
  }

  // The window opens at the earliest activation. It closes six hours later, or when the last route
  // reaches the newest edition, whichever is later.
  claim if result is some(choice) {
    opens = choice.window_opens_in
    closes = opens + choice.window_seconds
    choice.compared.map(scored => scored.route.ready_in).min() == opens
      and choice.compared.map(scored => scored.route.newest_in).max() is some(latest)
      and closes == max(opens + 6 * 3_600, latest)
  }

  // Each option's figures follow from the pieces that the club holds, the pieces that the edition
  // shares with the newest, and the speed. Its score is its total lag, less the part before the
  // window, which all the options share.
  claim if result is some(choice) and offered.last() is some(newest) {
    shown = displayed(club, offered[0].id)
    choice.newest == newest.id and every scored in choice.compared {
      any edition in offered {
        club.may_download(edition.id)
          and is_route_through(scored.route, edition, newest, club, speed)
          and scored.staleness + (newest.id.issued - shown) * choice.window_opens_in
            == total_lag(edition, newest, shown, club, speed)
      }
    }
  }

  // No edition that it may download would leave its display lagging less in total.
  claim if result is some(choice) and offered.last() is some(newest) {
    shown = displayed(club, offered[0].id)
    any chosen in offered {
      chosen.id == choice.edition and every other in offered {
        if club.may_download(other.id) {
          total_lag(chosen, newest, shown, club, speed)
            <= total_lag(other, newest, shown, club, speed)
        }
      }
    }
  }

  // A detour never costs a club: by the time that it has the newest edition, its display has lagged
  // no more in total than if it had gone straight there.
  claim if result is some(choice)
      and club.active?.issued is some(shown)
      and offered.last() is some(newest)
      and club.may_download(newest.id) {
    any chosen in offered {
      chosen.id == choice.edition
        and total_lag(chosen, newest, shown, club, speed)
          <= (newest.id.issued - shown) * bytes_needed(newest, club).ceil_div(speed)
    }
  }

  newest = try offered.last()
  allowed = offered.filter(edition => club.may_download(edition.id))
  routes = allowed.map(edition => route_through(edition, newest, club, speed))
  opens_in = try routes.map(route => route.ready_in).min()
  closes_in = max(opens_in + min_window_seconds, try routes.map(route => route.newest_in).max())
  shown = if club.active is some(active) {
    Int(active.issued)
  } else {
    club.blank_time_given(offered[0].id) - blank_penalty_seconds
  }

  compared = routes.map(route => ScoredRoute {
    route,
    staleness: staleness(route, shown, newest.id, opens_in),
  })

  // Each score is its edition's total lag, less the part before the window.
  prove shown == displayed(club, offered[0].id)
  prove every i in 0..allowed.size {
    is_route_through(compared[i].route, allowed[i], newest, club, speed)
  }

  prove every i in 0..allowed.size {
    compared[i].staleness + (newest.id.issued - shown) * opens_in
      == total_lag(allowed[i], newest, shown, club, speed)
  }

  winner = try least_stale(compared, club.download?.edition)
  edition = winner.route.edition

  // So the best score has the least total lag, and going straight to the newest is one option.
  spec at = compared.find(winner) else 0
  prove at < allowed.size and compared[at] == winner
  spec chosen = allowed[at]
  prove offered.has(chosen) and chosen.id == edition
  prove every i in 0..allowed.size {
    total_lag(chosen, newest, shown, club, speed)
      <= total_lag(allowed[i], newest, shown, club, speed)
  }

  prove total_lag(newest, newest, shown, club, speed)
    == (newest.id.issued - shown) * bytes_needed(newest, club).ceil_div(speed)

  Choice {
    verdict: verdict(club, routes, edition),
    edition,
    newest: newest.id,
    window_opens_in: opens_in,
    window_seconds: closes_in - opens_in,
    compared,
  }
}

// A choice stands. Once the club is committed to it, the options that are left score as they did,
// so it's chosen again.
pub proof fn choice_stands(
  was: Club,
  offered: [Edition],
  now: Club,
  still_offered: [Edition],
  speed: Speed,
) {
  require offered.size > 0 and still_offered.size > 0
  require identical(now.held, was.held)
  require displayed(now, still_offered[0].id) == displayed(was, offered[0].id)
  require still_offered.last() == offered.last()
  require every edition in still_offered {
    offered.has(edition) and if now.may_download(edition.id) { was.may_download(edition.id) }
  }

  require every a in offered {
    every b in offered {
      if a.id == b.id { a == b }
    }
  }

  require any edition in still_offered { now.download?.edition == edition.id }

  claim if choose(was, offered, speed)?.edition == now.download?.edition {
    choose(now, still_offered, speed)?.edition == now.download?.edition
  }
}

pub spec fn is_verdict_for(
  word: Verdict,
  chosen: EditionId,
  club: Club,
  offered: [Edition],
) -> Bool {
  current = club.download?.edition
  passes_one_over = any other in offered {
    other.id.issued < chosen.issued and current != other.id and club.may_download(other.id)
  }

  match word {
    :finish => current == chosen
    :start => current is none and not passes_one_over
    :switch => current is not none and current != chosen and not passes_one_over
    :skip => current != chosen and passes_one_over
  }
}

// The issue time of what a club shows. A blank display counts as a day before the oldest edition in
// the club's first offer. If it has had none, or is leaving another region's download, that's the
// present offer, which begins with `oldest`. An older download from that region counts as offered.
pub spec fn displayed(club: Club, oldest: EditionId) -> Int {
  if club.active is some(shown) { return shown.issued }
  if club.download is some(current) and current.edition.region != oldest.region {
    return oldest.issued - 24 * 3_600
  }

  present = min(oldest.issued, club.download?.edition.issued else oldest.issued)
  (club.earliest_offer else present) - 24 * 3_600
}

pub spec fn bytes_needed(edition: Edition, club: Club) -> Int {
  bytes_to_fetch(edition.manifest, hash => club.held.has(hash))
}

pub spec fn bytes_not_shared(newest: Edition, edition: Edition) -> Int {
  bytes_to_fetch(newest.manifest, hash => has_piece(edition.manifest, hash))
}

// The display's lag behind the newest edition, added up over each second from the decision, if the
// club fetches `edition`, activates it, and then fetches the rest of the newest.
pub spec fn total_lag(
  edition: Edition,
  newest: Edition,
  shown: Int,
  club: Club,
  speed: Speed,
) -> Int {
  opaque
  (newest.id.issued - shown) * bytes_needed(edition, club).ceil_div(speed)
    + (newest.id.issued - edition.id.issued) * bytes_not_shared(newest, edition).ceil_div(speed)
}

pub spec fn is_route_through(
  route: Route,
  edition: Edition,
  newest: Edition,
  club: Club,
  speed: Speed,
) -> Bool {
  route.edition == edition.id
    and route.missing_bytes == bytes_needed(edition, club)
    and route.ready_in == bytes_needed(edition, club).ceil_div(speed)
    and route.newest_in == route.ready_in + bytes_not_shared(newest, edition).ceil_div(speed)
}

fn route_through(edition: Edition, newest: Edition, club: Club, speed: Speed) -> Route {
  claim is_route_through(result, edition, newest, club, speed)

  missing_bytes = edition.bytes_missing_from(club.held)
  ready_in = missing_bytes.ceil_div(speed)

  // Once a club has activated an edition, it holds just that edition's pieces.
  onward_bytes = newest.bytes_missing_from(edition.hashes())
  Route {
    edition: edition.id,
    missing_bytes,
    ready_in,
    newest_in: ready_in + onward_bytes.ceil_div(speed),
  }
}

// Adds up, over each second of the window, how much older the displayed forecast is than the
// newest. Nothing is added once the route has reached the newest, which is before the window
// closes.
fn staleness(route: Route, shown: Int, newest: EditionId, opens_in: Size) -> Int {
  (newest.issued - shown) * (route.ready_in - opens_in)
    + (newest.issued - route.edition.issued) * (route.newest_in - route.ready_in)
}

// A tie goes to the current download, which saves a switch, and otherwise to the newer edition.
fn least_stale(compared: [ScoredRoute], current: EditionId?) -> ScoredRoute? {
  compared.min_by(
    scored => (scored.staleness, current != scored.route.edition, -scored.route.edition.issued)
  )
}

fn verdict(club: Club, routes: [Route], chosen: EditionId) -> Verdict {
  current = club.download?.edition
  if current == chosen { return :finish }
  if routes.any(route => route.edition.issued < chosen.issued and current != route.edition) {
    return :skip
  }

  if current is none { :start } else { :switch }
}
