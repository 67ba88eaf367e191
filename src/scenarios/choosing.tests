// Which edition PLAN chooses, and how often a club can switch.
import server/scenarios { wait }
import ./harness {
  activate, edition, finish_download, latest_figures, plan, publish, publish_unrelated,
  report_pieces, restart, send, send_last, why, with_server,
}

with scenarios

// ## Choosing

test "a download is switched twice and must then finish, even across a power failure" {
  with_server(() => {
    publish(edition(0), "a")
    expect plan("bay") == "OK {edition(0)} start"
    publish(edition(1), "b")
    expect plan("bay") == "OK {edition(1)} switch"
    expect plan("bay") == "OK {edition(1)} finish"
    publish(edition(2), "c")
    publish(edition(3), "d")
    expect plan("bay") == "OK {edition(3)} skip"

    restart()
    publish(edition(4), "e")
    expect plan("bay") == "OK {edition(3)} finish"
    finish_download("bay", edition(3), "d")

    // The next download has switches of its own.
    expect plan("bay") == "OK {edition(4)} start"
    publish(edition(5), "f")
    expect plan("bay") == "OK {edition(5)} switch"
  })
}

test "a switch keeps the shared pieces, and the edition that was left can't be activated" {
  with_server(() => {
    publish(edition(0), "abc")
    _ = plan("bay")
    report_pieces("bay", "ab")
    publish(edition(1), "abd")
    expect plan("bay") == "OK {edition(1)} switch"
    expect activate("bay", edition(0)) == "ERR unwanted"
    finish_download("bay", edition(1), "d")
  })
}

test "a speed has to be in range" {
  with_server(() => {
    expect send_last("bay", "PLAN {each("", "0", "-5", "1.5", "1000000000001")}") == "ERR bad"
  })
}

// ## Catching up

// The pieces of editions 0 to 8, which are issued six hours apart. Each changes half of the bundle.
const series: List<Text> = ["AB", "CB", "CD", "ED", "EF", "GF", "GH", "IH", "IJ"]

fn publish_series(first: Int, last: Int) {
  for number in first..=last { publish(edition(number), series[number]) }
}

// The bay club shows edition 0, and the later ones up to `newest` have been published since.
fn with_club_behind(newest: Int, scenario: fn()) {
  with_server(() => {
    publish_series(0, 0)
    _ = plan("bay")
    finish_download("bay", edition(0), series[0])
    publish_series(1, newest)
    scenario()
  })
}

test "a slow club that's eight editions behind goes straight to the newest" {
  with_club_behind(8, () => {
    expect plan("bay", speed: 5) == "OK 2027-01-03T00:00:00Z skip"
    restart()
    (window, lags) = latest_figures()
    expect window == "window_opens=12:00:00 window_closes=48:00:00"
    expect lags == "28:00:00 40:00:00 36:00:00 32:00:00 28:00:00 24:00:00 18:00:00 16:00:00"
    expect why("bay 1").contains("because the display lags 16:00:00 on average, against 18:00:00")
  })
}

test "a slow club that's two editions behind still takes the cheap step" {
  with_club_behind(2, () => {
    expect plan("bay", speed: 5) == "OK 2027-01-01T06:00:00Z start"
    expect latest_figures() == ("window_opens=12:00:00 window_closes=24:00:00", "6:00:00 12:00:00")
  })
}

test "a slow club leaves an old edition that it has fetched nothing of" {
  with_club_behind(1, () => {
    expect plan("bay", speed: 5) == "OK 2027-01-01T06:00:00Z start"
    publish_series(2, 8)
    expect plan("bay", speed: 5) == "OK 2027-01-03T00:00:00Z skip"
    expect send("operator", "CLUBS").contains("switches=1/2")
  })
}

test "a slow club activates an old edition that it holds, and then goes straight to the newest" {
  with_club_behind(1, () => {
    expect plan("bay", speed: 5) == "OK 2027-01-01T06:00:00Z start"
    report_pieces("bay", "C")
    publish_series(2, 8)
    expect plan("bay", speed: 5) == "OK 2027-01-01T06:00:00Z finish"
    (window, lags) = latest_figures()
    expect window == "window_opens=0:00:00 window_closes=48:00:00"
    expect lags.starts_with("21:00:00 ") and lags.ends_with(" 24:00:00")

    expect activate("bay", edition(1)) == "OK"
    expect plan("bay", speed: 5) == "OK 2027-01-03T00:00:00Z skip"
  })
}

test "a fast club is judged over six hours" {
  with_club_behind(8, () => {
    expect plan("bay", speed: 1000) == "OK 2027-01-03T00:00:00Z skip"
    (window, lags) = latest_figures()
    expect window == "window_opens=0:03:36 window_closes=6:03:36"
    expect lags.starts_with("0:50:24 ") and lags.ends_with(" 0:28:48")
  })
}

// ## A blank display

// The bay club has never activated. It started edition 0, and has just left it for edition 8.
fn with_blank_club_after_skip(scenario: fn()) {
  with_server(() => {
    publish_unrelated(0, 0)
    expect plan("bay") == "OK 2027-01-01T00:00:00Z start"
    publish_unrelated(1, 9)
    expect plan("bay") == "OK 2027-01-03T00:00:00Z skip"
    scenario()
  })
}

test "a new club that sends PLAN again keeps its edition, and its last switch for a later one" {
  with_blank_club_after_skip(() => {
    expect latest_figures().1.ends_with(" 10:42:52 11:08:35")
    expect plan("bay") == "OK 2027-01-03T00:00:00Z finish"
    expect send("operator", "CLUBS").contains("switches=1/2")

    publish_unrelated(10, 10)
    expect plan("bay") == "OK 2027-01-03T12:00:00Z skip"
    expect latest_figures()
      == ("window_opens=11:00:00 window_closes=24:00:00", "11:04:37 12:00:00 6:27:42")
    expect send("operator", "CLUBS").contains("switches=2/2")
  })
}

test "a new club's repeated PLAN gets the same edition after a sweep and a power failure" {
  with_blank_club_after_skip(() => {
    wait(2m)
    expect send("operator", "EDITIONS").starts_with("OK 8\n{edition(2)} ")
    restart()
    expect plan("bay") == "OK 2027-01-03T00:00:00Z finish"
  })
}

test "a new club that's started on a later edition isn't switched by asking again" {
  with_server(() => {
    publish_unrelated(0, 7)
    expect plan("bay") == "OK 2027-01-02T12:00:00Z skip"
    expect plan("bay") == "OK 2027-01-02T12:00:00Z finish"
    expect send("operator", "CLUBS").contains("switches=0/2")
  })
}
