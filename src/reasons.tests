import ./editions { in_main, IssueTime }
import ./planner { Route, Verdict }

expect span(0) == "0:00:00"
expect span(100 * 3_600 + 61) == "100:01:01"

// Each lag is that of an edition issued at its position, in seconds, and edition 1 is the newest.
fn reason_for(verdict: Verdict, edition: IssueTime, lags: [Int]) -> Text {
  compared = List.filled_by(lags.size, i => ScoredRoute {
    route: Route { edition: in_main(i), missing_bytes: 0, ready_in: 0, newest_in: 0 },
    staleness: lags[i] * 21_600,
  })

  reason_by_scores(Choice {
    verdict,
    edition: in_main(edition),
    newest: in_main(1),
    window_opens_in: 0,
    window_seconds: 21_600,
    compared,
  })
}

test "the reason names what settled the choice" {
  expect reason_for(:finish, 0, [5]) == "no switches are left"
  expect reason_for(:finish, 0, [5, 5]) == "it ties with 1970-01-01T00:00:01Z, and saves a switch"
  expect reason_for(:skip, 1, [5, 5]) == "it ties with 1970-01-01T00:00:00Z, and is newer"
  expect reason_for(:switch, 1, [60, 5])
    == "the display lags 0:00:05 on average, against 0:01:00 with 1970-01-01T00:00:00Z"
}
