// The record of a choice, and its explanation for the operator.
import time
import ./clubs { Download }
import ./editions { EditionId }
import ./planner { Choice, ScoredRoute, Speed }

// A choice, with the club's situation just before it.
pub data Decision {
  at: Moment,
  speed: Speed,
  active: EditionId?,
  download: Download?,
  choice: Choice,

  // The newest edition of the club's region, if it was told to finish another region's download.
  waits_for: EditionId? = none,

  // Whether it had to leave its own region's download, because that had been withdrawn.
  leaves_withdrawn: Bool = false,
}

// The newest edition of the region that the club was in.
pub fn Decision.newest_in_region(self) -> EditionId { @waits_for else @choice.newest }

pub fn explain(decision: Decision) -> List<Text> {
  choice = decision.choice
  at = time.Timestamp.of(decision.at.round_down(1s))
  closes_in = choice.window_opens_in + choice.window_seconds
  window = "window_opens={span(choice.window_opens_in)} window_closes={span(closes_in)}"
  [
    "at {at}: {editions.name(choice.edition)} {choice.verdict.name}, because {reason(decision)}",
    "  {situation(decision.active, decision.download)} speed={decision.speed} {window}",
  ] + choice.compared.map(scored => "  {describe(choice, scored)}")
}

pub fn situation(active: EditionId?, download: Download?) -> Text {
  switches = "{download?.switches else 0}/{clubs.max_switches}"
  "active={name_or_none(active)} download={name_or_none(download?.edition)} switches={switches}"
}

fn reason(decision: Decision) -> Text {
  if decision.waits_for is some(newest) { return "it can't move to {newest.region} yet" }
  region = decision.choice.edition.region
  if decision.download is some(left) and left.edition.region != region {
    return "it has moved to {region}"
  }

  if decision.leaves_withdrawn { return "its download was withdrawn" }
  reason_by_scores(decision.choice)
}

fn reason_by_scores(choice: Choice) -> Text {
  others = choice.compared.filter(scored => scored.route.edition != choice.edition)
  runner_up = others.min_by(scored => scored.staleness) else {
    // The newest edition is only left out of the comparison when the club can't switch to it.
    if choice.edition != choice.newest { return "no switches are left" }
    return "there is no other edition to choose"
  }

  chosen = choice.compared.first_where(scored => scored.route.edition == choice.edition)
    else panic("the chosen edition was compared")
  rival = editions.name(runner_up.route.edition)
  if chosen.staleness < runner_up.staleness {
    lag = mean_lag(choice, chosen)
    "the display lags {lag} on average, against {mean_lag(choice, runner_up)} with {rival}"
  } else if choice.verdict is :finish {
    "it ties with {rival}, and saves a switch"
  } else {
    "it ties with {rival}, and is newer"
  }
}

fn describe(choice: Choice, scored: ScoredRoute) -> Text {
  route = scored.route
  times = "ready={span(route.ready_in)} newest_ready={span(route.newest_in)}"
  lag = mean_lag(choice, scored)
  "option {editions.name(route.edition)} missing={route.missing_bytes} {times} lag={lag}"
}

fn mean_lag(choice: Choice, scored: ScoredRoute) -> Text {
  span(scored.staleness.ceil_div(choice.window_seconds))
}

fn name_or_none(id: EditionId?) -> Text { id.map(it => editions.name(it)) else "none" }

// Hours, minutes and seconds.
fn span(seconds: Int) -> Text {
  "{seconds / 3_600}:{(seconds / 60 % 60).zero_pad(2)}:{(seconds % 60).zero_pad(2)}"
}
