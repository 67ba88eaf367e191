// Regions, and moving a club from one to another.
import server/scenarios { wait }
import ./harness {
  activate, assign, east, edition, finish_download, hash, latest_figures, latest_record,
  listed_editions, north, plan, publish, report_pieces, restart, restart_with_clubs, send,
  send_last, try_publishing, why, with_server,
}

with scenarios

// ## Regions

fn with_three_regions(scenario: fn()) {
  with_server(() => {
    publish(edition(1), "ab")
    publish(north(1), "ac")
    publish(east(0), "d")
    scenario()
  })
}

test "each region is its own series of editions" {
  with_three_regions(() => {
    expect try_publishing(north(1), "ac") == "ERR exists"
    expect try_publishing(north(1), "ad") == "ERR taken"
    expect try_publishing(north(0), "a") == "ERR stale"
    expect try_publishing("north/2207-01-01T00:00:00Z", "a") == "ERR future"
    restart()
    expect listed_editions() == [edition(1), east(0), north(1)]
    expect try_publishing("{each("main", "North", "")}/{edition(2)}", "a") == "ERR bad"
  })
}

test "a club can read another region's edition, but isn't offered it" {
  with_server(() => {
    publish(north(1), "a")
    expect send("bay", "MANIFEST {north(1)}") == "OK 1\n{hash('a')} 3600 needed"
    expect send("bay", "GET {hash('a')} 3599") == "OK 1\na"
    expect send("bay", "MANIFEST {edition(1)}") == "ERR missing"
    expect plan("bay") == "ERR empty"
    publish(edition(0), "b")
    expect plan("bay") == "OK {edition(0)} start"
  })
}

// ## Moving a club

fn record_count() -> Int {
  send("operator", "WHY bay 1000").lines().count(line => line.starts_with("at "))
}

test "a move survives a power failure, and the club is then served by its region" {
  with_three_regions(() => {
    assign("bay", "north")
    expect send("operator", "ASSIGN bay west") == "ERR missing"
    expect send("operator", "ASSIGN nobody north") == "ERR missing"
    restart()
    expect send("operator", "CLUBS")
      == "OK 1\nbay active=none download=none switches=0/2 held=0 region=north"
    expect plan("bay") == "OK {north(1)} start"
    expect plan("reef") == "OK {edition(1)} start"
    expect send("bay", "GOT {hash('b')}") == "ERR unwanted"
    report_pieces("bay", "ac")
    expect activate("bay", edition(1)) == "ERR unwanted"
    expect activate("bay", north(1)) == "OK"
    expect send("operator", "CLUBS")
      .contains("{north(1)} download=none switches=0/2 held=2 region=north\n")
    expect send("operator", "REGIONS") == """
      OK 3
      main newest={edition(1)} clubs=1 behind=1
      east newest={east(0)} clubs=0 behind=0
      north newest={north(1)} clubs=1 behind=0
      """
  })
}

test "naming a club's present region changes nothing, and a club that's moved back stays listed" {
  with_server(() => {
    publish(north(0), "a")
    expect send("operator", "ASSIGN bay main") == "ERR missing"
    publish(edition(0), "a")
    assign("bay", "main")
    expect send("operator", "CLUBS") == "OK 0"
    for region in ["north", "north", "main"] { assign("bay", region) }
    expect send("operator", "CLUBS") == "OK 1\nbay active=none download=none switches=0/2 held=0"
  })
}

test "REGIONS leaves out an empty main, and counts another region's display as behind" {
  with_server(() => {
    expect send("operator", "REGIONS") == "OK 0"
    publish(north(1), "a")
    assign("bay", "north")
    _ = plan("bay")
    finish_download("bay", north(1), "a")
    expect send("operator", "REGIONS") == "OK 1\nnorth newest={north(1)} clubs=1 behind=0"

    // Its display is as new as east's newest edition, or newer, but isn't that one.
    newest = east(each(0, 1))
    publish(newest, "a")
    for club in ["bay", "reef"] { assign(club, "east") }
    expect send("operator", "REGIONS")
      == "OK 2\neast newest={newest} clubs=2 behind=2\nnorth newest={north(1)} clubs=0 behind=0"
  })
}

test "ASSIGN spells a club as WHY does, and needs a well-formed region" {
  with_three_regions(() => {
    restart_with_clubs(["Byron Bay"])
    assign("Byron%20Bay", "north")
    expect send("operator", "CLUBS").starts_with("OK 1\nByron%20Bay active=none ")
    expect send("operator", "ASSIGN {each("bay", "operator")} north") == "ERR missing"
    arguments = each("", "Byron%20Bay", "Byron Bay north", "Byron%20Bay North", "Byron%2 north")
    expect send_last("operator", "ASSIGN {arguments}") == "ERR bad"
  })
}

test "a moved club waits for an edition that was issued later than the one that it shows" {
  with_server(() => {
    publish(edition(1), "ab")
    _ = plan("bay")
    finish_download("bay", edition(1), "ab")
    publish(north(1), "ac")
    assign("bay", "north")
    publish(edition(2), "b")
    expect plan("bay") == "OK current"
    expect activate("bay", north(1)) == "ERR unwanted"

    // It can still repair what it shows.
    expect send("bay", "LOST {hash('a')}") == "OK"
    report_pieces("bay", "a")
    publish(north(2), "ad")
    expect plan("bay") == "OK {north(2)} start"
    expect why("bay 1").contains(" missing=3600 ")
  })
}

test "a moved club finishes its download until there's a candidate, and then has to leave it" {
  with_server(() => {
    publish(edition(0), "ab")
    _ = plan("bay")
    finish_download("bay", edition(0), "ab")
    publish(edition(2), "cd")
    expect plan("bay") == "OK {edition(2)} start"
    report_pieces("bay", "c")
    publish(north(0), "ae")
    assign("bay", "north")
    expect plan("bay") == "OK {edition(2)} finish"
    expect latest_record()[0] == "{edition(2)} finish, because it can't move to north yet"

    publish(north(1), "ce")
    expect send("operator", "EDITIONS").contains("\n{edition(2)} pieces=2 bytes=7200 committed=1")
    expect plan("bay") == "OK {north(1)} switch"
    expect plan("bay") == "OK {north(1)} finish"
    restart()
    expect latest_record() == [
      "{north(1)} switch, because it has moved to north",
      "option {north(1)} missing=3600 ready=1:00:00 newest_ready=1:00:00 lag=0:00:00",
    ]
    expect why("bay 2").contains("because it can't move to north yet")
    expect send("operator", "CLUBS")
      == "OK 1\nbay active={edition(0)} download={north(1)} switches=1/2 held=3 region=north"
    expect send("operator", "EDITIONS").contains("\n{edition(2)} pieces=2 bytes=7200 committed=0")
  })
}

test "STATUS shows a moved club's old download until PLAN switches it" {
  with_server(() => {
    publish(edition(0), "a")
    expect plan("bay") == "OK {edition(0)} start"
    publish(north(1), "b")
    assign("bay", "north")
    expect send("bay", "STATUS") == "OK active=none download={edition(0)} switches=0/2"
    expect plan("bay") == "OK {north(1)} switch"
    expect send("bay", "STATUS") == "OK active=none download={north(1)} switches=1/2"
  })
}

test "a blank club's time is fixed afresh when it leaves another region's download" {
  with_server(() => {
    publish(edition(9), "a")
    expect plan("bay") == "OK {edition(9)} start"
    publish(north(0), "b")
    publish(north(1), "bcd")
    assign("bay", "north")
    expect plan("bay") == "OK {north(0)} switch"
    expect latest_figures() == ("window_opens=1:00:00 window_closes=7:00:00", "2:00:00 10:00:00")
    expect plan("bay") == "OK {north(0)} finish"
  })
}

test "a moved club leaves even a whole download, and moving it about gives it no third switch" {
  with_server(() => {
    publish(edition(1), "a")
    expect plan("bay") == "OK {edition(1)} start"
    report_pieces("bay", "a")
    publish(north(0), "b")
    publish(north(1), "c")
    assign("bay", "north")
    expect plan("bay") == "OK {north(1)} skip"
    expect latest_record()[0] == "{north(1)} skip, because it has moved to north"
    assign("bay", "main")
    expect plan("bay") == "OK {edition(1)} switch"
    expect latest_record()[0] == "{edition(1)} switch, because it has moved to main"
    assign("bay", "north")
    expect plan("bay") == "OK {edition(1)} finish"
    expect activate("bay", edition(1)) == "OK"
    expect plan("bay") == "OK current"
  })
}

// The bay club has switched twice, to edition 2 of main, and has just been moved to north.
fn with_club_moved_after_two_switches(scenario: fn()) {
  with_server(() => {
    for number, (letter, word) in [("a", "start"), ("b", "switch"), ("c", "switch")] {
      publish(edition(number), letter)
      expect plan("bay") == "OK {edition(number)} {word}"
    }

    publish(north(3), "d")
    assign("bay", "north")
    scenario()
  })
}

test "a moved club with no switch left finishes its download first" {
  with_club_moved_after_two_switches(() => {
    expect plan("bay") == "OK {edition(2)} finish"
    expect latest_record() == [
      "{edition(2)} finish, because it can't move to north yet",
      "option {edition(2)} missing=3600 ready=1:00:00 newest_ready=1:00:00 lag=0:00:00",
    ]
    finish_download("bay", edition(2), "c")
    expect plan("bay") == "OK {north(3)} start"
    expect send("operator", "CLUBS").contains(" switches=0/2 ")
  })
}

test "a repeated finish is only recorded if the club's region or its newest edition differs" {
  with_club_moved_after_two_switches(() => {
    publish(east(3), "d")
    for (request, records) in [
      ("ASSIGN bay north", 4),
      ("PUBLISH {edition(4)} {hash('a')}", 4),
      ("PUBLISH {north(4)} {hash('a')}", 5),
      ("ASSIGN bay east", 6),
      ("ASSIGN bay main", 7),
    ] {
      expect send("operator", request) == "OK"
      for _ in 0..2 { expect plan("bay") == "OK {edition(2)} finish" }
      expect record_count() == records
    }

    expect latest_record()[0] == "{edition(2)} finish, because no switches are left"
    for region in ["north", "main"] { assign("bay", region) }
    expect plan("bay") == "OK {edition(2)} finish" and record_count() == 7
  })
}

test "a sweep goes by region, and keeps what a moved club is committed to" {
  with_server(() => {
    for name in [east(0), north(0)] { publish(name, "a") }
    publish(edition(0), "b")
    expect plan("bay") == "OK {edition(0)} start"
    assign("reef", "north")
    expect plan("reef") == "OK {north(0)} start"
    assign("reef", "east")
    for number in 1..=9 { publish(north(number), "c") }
    wait(2m)
    expect listed_editions()
      == [edition(0), east(0), north(0)] + List.filled_by(8, i => north(2 + i))
    expect plan("bay") == "OK {edition(0)} finish"
    expect record_count() == 1
  })
}
