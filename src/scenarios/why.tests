// What the operator reads in WHY, and how a club is named there.
import server/scenarios
import /src/pieces { hash_of }
import ./harness {
  assign, edition, north, plan, publish, restart, restart_with_clubs, send, sign_in,
  upload_and_publish, why, with_server,
}

with scenarios

test "the operator reads each choice and its figures, newest first, after a power failure" {
  with_server(() => {
    // With these pieces and an hour between editions, the lags have to be rounded.
    contents = ["a", "b", "c", "d"].map(letter => letter.repeat(1_000))
    later = "2027-01-01T01:00:00Z"
    expect upload_and_publish(edition(0), contents[..2]) == "OK"
    _ = plan("bay")
    expect send("bay", "GOT {hash_of(contents[0])}") == "OK"
    expect upload_and_publish(later, contents[2..]) == "OK"
    for _ in 0..3 { expect plan("bay") == "OK {edition(0)} finish" }
    restart()

    // Finishing lags an hour for 2,000 s. Switching leaves the display blank for 1,000 s longer,
    // which counts as 25 hours behind. Both are spread over six hours.
    expect why("bay") == """
      OK 7
      {edition(0)} finish, because the display lags 0:05:34 on average, against 1:09:27 with {later}
        active=none download={edition(0)} switches=0/2 speed=1 window_opens=0:16:40 window_closes=6:16:40
        option {edition(0)} missing=1000 ready=0:16:40 newest_ready=0:50:00 lag=0:05:34
        option {later} missing=2000 ready=0:33:20 newest_ready=0:33:20 lag=1:09:27
      {edition(0)} start, because there is no other edition to choose
        active=none download=none switches=0/2 speed=1 window_opens=0:33:20 window_closes=6:33:20
        option {edition(0)} missing=2000 ready=0:33:20 newest_ready=0:33:20 lag=0:00:00
      """
    expect why("bay 1").starts_with("OK 4\n{edition(0)} finish")
    expect why("reef") == "OK 0"
    expect send("operator", "CLUBS")
      == "OK 1\nbay active=none download={edition(0)} switches=0/2 held=1"
  })
}

test "WHY tells a mistyped club from one that has never asked, or has left the settings" {
  with_server(() => {
    publish(edition(0), "a")
    expect plan("bay") == "OK {edition(0)} start"
    expect why("bya") == "ERR missing"
    expect why("reef") == "OK 0"

    restart_with_clubs(["reef"])
    expect why("bay").starts_with("OK 3\n{edition(0)} start, because")
  })
}

type Past = nothing | was_moved | has_asked

test "a command that names a club says when there's no such club, and keeps the connection" {
  (past, is_in_settings) = (each(Past.all), each(false, true))
  with_server(() => {
    for name in [edition(0), north(0)] { publish(name, "a") }
    match past {
      :nothing => {}
      :was_moved => assign("bay", "north")
      :has_asked => _ = plan("bay")
    }

    restart_with_clubs(if is_in_settings { ["bay", "reef"] } else { ["reef"] })
    for name in ["bay", "Bay", "ba", "bay%20", "operator"] {
      is_known = name == "bay" and is_in_settings
      has_records = name == "bay" and past is :has_asked
      listing = if has_records { "OK 3" } else if is_known { "OK 0" } else { "ERR missing" }
      for count in ["", " 1"] { expect why(name + count).lines()[0] == listing }
      expect why("{name} 0") == if has_records { "OK 0" } else { listing }
      expect send("operator", "ASSIGN {name} north") == if is_known { "OK" } else { "ERR missing" }
    }
  })
}

// Starts a server with just these clubs, and has the first choose at speed 1, the next at 2, and so
// on. Returns what the operator reads by asking WHY of each name that CLUBS lists.
fn reasons_of_listed_clubs(names: [Text]) -> List<Text> {
  restart_with_clubs(names)
  publish(edition(0), "a")
  for i, name in names {
    sign_in(name)
    expect plan(name, speed: i + 1) == "OK {edition(0)} start"
  }

  send("operator", "CLUBS").lines()[1..].map(line => why(line.cut_text(" active=").0))
}

test "the operator can read the reasons of a club whose name has a space" {
  with_server(() => {
    reasons = reasons_of_listed_clubs([each("Byron Bay", "Pier 39")])
    expect reasons.size == 1 and reasons[0].starts_with("OK 3\n{edition(0)} start, because")
  })
}

// The settings allow any of these inside a name. They refuse a tab, or any other control character.
table NamePart | text: Str {
  space        | " "
  wide_space   | "\u{a0}"
  percent      | "%"
  twenty       | "20"
  plus         | "+"
  apostrophe   | "'"
  accent       | "ā"
}

test "whatever the clubs are called, each name in CLUBS leads WHY to that club alone" (
  middles: [(NamePart, NamePart); 3],
) {
  set_time_limit(120s)
  drawn = middles.map(((first, second)) => "Pier{first.text}{second.text}9")
  names = Set.of(drawn + ["Pier"]).keys().sorted()
  with_server(() => {
    reasons = reasons_of_listed_clubs(names)
    expect reasons.size == names.size
    for i, reason in reasons {
      expect reason.starts_with("OK 3\n") and reason.contains(" speed={i + 1} ")
    }
  })
}
