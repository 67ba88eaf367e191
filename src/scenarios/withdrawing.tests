// WITHDRAW, and what becomes of the clubs that have the edition.
import runtime
import server/scenarios { wait }
import ./harness {
  activate, assign, east, edition, finish_download, hash, latest_figures, latest_options,
  latest_record, listed_editions, north, piece, plan, publish, reconnect, report_pieces, restart,
  send, send_last, try_publishing, why, with_bad_edition, with_club_showing, with_server, withdraw,
}

with scenarios

test "a withdrawn edition is gone for good, and the club goes straight to the correction" {
  with_bad_edition(() => {
    expect withdraw(edition(1)) == "OK"
    expect listed_editions() == [edition(0), edition(2)]
    expect send("bay", "MANIFEST {edition(1)}") == "ERR missing"
    expect plan("bay") == "OK {edition(2)} start"
    expect latest_record()[1..]
      == ["option {edition(2)} missing=10800 ready=3:00:00 newest_ready=3:00:00 lag=0:00:00"]

    restart()
    expect withdraw(edition(1)) == "ERR missing"
    expect try_publishing(edition(1), "c") == "ERR stale"
    expect listed_editions() == [edition(0), edition(2)]
  })
}

test "only an operator withdraws, just the edition that's named, and never a region's newest" {
  with_server(() => {
    for name in [edition(0), edition(1), north(0), north(1)] { publish(name, "a") }
    expect withdraw(north(0)) == "OK"
    expect withdraw(north(1)) == "ERR newest"
    expect withdraw(east(0)) == "ERR missing"
    expect listed_editions() == [edition(0), edition(1), north(1)]

    arguments = each("main/{edition(0)}", "", "2027-01-01", "{edition(0)} {edition(1)}")
    expect send_last("operator", "WITHDRAW {arguments}") == "ERR bad"
    expect send_last("bay", "WITHDRAW {edition(0)}") == "ERR bad"
    reconnect("operator")
    expect listed_editions() == [edition(0), edition(1), north(1)]
  })
}

test "a club that shows a withdrawn edition keeps its display, its pieces and its records" {
  with_club_showing(() => {
    publish(edition(1), "ac")
    records = send("operator", "WHY bay")
    expect withdraw(edition(0)) == "OK"
    expect send("operator", "CLUBS")
      == "OK 1\nbay active={edition(0)} download=none switches=0/2 held=2"
    expect send("operator", "WHY bay") == records
      and records.contains("{edition(0)} start, because")
    expect send("bay", "GOT {hash('b')}") == "ERR unwanted"
    expect plan("bay") == "OK {edition(1)} start"
    expect why("bay 1").contains(" missing=3600 ")
  })
}

test "passing over a withdrawn edition is a switch, and not a skip" {
  with_server(() => {
    publish(edition(0), "abc")
    expect plan("bay") == "OK {edition(0)} start"
    publish(edition(1), "d")
    publish(edition(2), "e")
    expect withdraw(edition(1)) == "OK"
    expect plan("bay") == "OK {edition(2)} switch"
    expect latest_options() == [edition(0), edition(2)]
    expect latest_figures().1 == "14:00:00 0:00:00"
  })
}

test "a region's eight newest are counted among the editions that are left" {
  with_server(() => {
    publish(edition(0), "a")
    for number in 1..=8 { publish(edition(number), "abcd") }
    expect withdraw(edition(4)) == "OK"
    expect plan("bay") == "OK {edition(0)} start"
    expect latest_options() == [0, 1, 2, 3, 5, 6, 7, 8].map(number => edition(number))
    expect latest_figures().1 == "24:00:00{" 36:00:00".repeat(7)}"
  })
}

test "a withdrawn edition's pieces are swept after their hour, unless another edition has them" {
  with_server(() => {
    publish(edition(0), "ab")
    publish(edition(1), "ac")
    expect withdraw(edition(0)) == "OK"
    wait(55m, jumps: 5)
    expect send("bay", "GET {hash('b')} 3599") == "OK 1\nb"
    wait(10m, jumps: 5)
    expect send("bay", "GET {hash('b')}") == "ERR missing"
    expect send("bay", "GET {hash('a')} 3599") == "OK 1\na"
  })
}

test "a withdrawn edition isn't deleted until the last club that's committed to it lets go" {
  with_server(() => {
    publish(edition(0), "a")
    for club in ["bay", "reef"] { expect plan(club) == "OK {edition(0)} start" }
    expect withdraw(edition(0)) == "ERR newest"
    publish(edition(1), "bcd")
    expect withdraw(edition(0)) == "OK"
    finish_download("bay", edition(0), "a")

    // A club that has been moved is still committed, until it's told to switch.
    publish(north(0), "b")
    assign("reef", "north")
    expect withdraw(edition(0)) == "OK"
    wait(2m)
    expect listed_editions() == [edition(0), edition(1), north(0)]
    expect plan("reef") == "OK {north(0)} switch"
    expect why("reef 1").contains("because it has moved to north")
    expect withdraw(edition(0)) == "OK"
    expect listed_editions() == [edition(1), north(0)]
    expect withdraw(edition(0)) == "ERR missing"
  })
}

test "an edition that a club has started goes off offer at once, and is swept once it has left" {
  with_club_showing(() => {
    expect plan("reef") == "OK {edition(0)} start"
    finish_download("reef", edition(0), "ab")
    publish(edition(1), "c")
    expect plan("bay") == "OK {edition(1)} start"
    publish(edition(2), "cde")
    expect withdraw(edition(1)) == "OK"

    restart()
    expect send("operator", "EDITIONS") == """
      OK 3
      {edition(0)} pieces=2 bytes=7200 committed=0
      {edition(1)} pieces=1 bytes=3600 committed=1 withdrawn
      {edition(2)} pieces=3 bytes=10800 committed=0
      """
    expect withdraw(edition(1)) == "OK"
    for letters in ["c", "d"] { expect try_publishing(edition(1), letters) == "ERR stale" }

    option = "option {edition(2)} missing=10800 ready=3:00:00 newest_ready=3:00:00 lag=0:00:00"
    expect plan("reef") == "OK {edition(2)} start"
    expect why("reef 1").lines()[3..] == ["  {option}"]
    expect plan("bay") == "OK {edition(2)} switch"
    expect latest_record() == ["{edition(2)} switch, because its download was withdrawn", option]
    expect plan("bay") == "OK {edition(2)} finish"
    expect send("operator", "CLUBS")
      .contains("bay active={edition(0)} download={edition(2)} switches=1/2 ")
    wait(2m)
    expect listed_editions() == [edition(0), edition(2)]
  })
}

test "a club leaves a withdrawn download even if it holds all of it" {
  with_server(() => {
    publish(edition(0), "a")
    expect plan("bay") == "OK {edition(0)} start"
    report_pieces("bay", "a")
    publish(edition(1), "bcd")
    expect withdraw(edition(0)) == "OK"
    expect plan("bay") == "OK {edition(1)} switch"
    expect activate("bay", edition(0)) == "ERR unwanted"
    expect send("operator", "CLUBS")
      == "OK 1\nbay active=none download={edition(1)} switches=1/2 held=1"
  })
}

test "a club with no switch left finishes a withdrawn edition" {
  with_server(() => {
    for number, (letters, word) in [("abcd", "start"), ("efg", "switch"), ("hi", "switch")] {
      publish(edition(number), letters)
      expect plan("bay") == "OK {edition(number)} {word}"
    }

    publish(edition(3), "j")
    expect withdraw(edition(2)) == "OK"
    expect plan("bay") == "OK {edition(2)} finish"
    expect latest_record()[0] == "{edition(2)} finish, because no switches are left"

    // This is long enough for a piece that's in no edition to be swept.
    wait(65m, jumps: 5)
    expect send("bay", "MANIFEST {edition(2)}")
      == "OK 2\n{hash('h')} 3600 needed\n{hash('i')} 3600 needed"
    for letter in "hi".chars {
      expect send("bay", "GET {hash(letter)}") == "OK 3600\n{piece(letter)}"
    }

    finish_download("bay", edition(2), "hi")
    expect plan("bay") == "OK {edition(3)} start"
  })
}

test "a withdrawn edition that's still stored isn't counted among the eight newest" {
  with_server(() => {
    publish(edition(0), "a")
    _ = plan("bay")
    finish_download("bay", edition(0), "a")
    publish(edition(1), "abcd")
    expect plan("bay") == "OK {edition(1)} start"
    for number in 2..=8 { publish(edition(number), "abcd") }
    expect withdraw(edition(1)) == "OK"

    later = List.filled_by(7, i => edition(2 + i))
    expect plan("reef") == "OK {edition(0)} start"
    options = why("reef 1").lines()[3..].map(line => line.words().list())
    expect options.map(words => "{words[1]} {words[5]}")
      == ["{edition(0)} lag=24:00:00"] + later.map(name => "{name} lag=36:00:00")

    expect plan("bay") == "OK {edition(8)} skip"
    expect latest_record()
      == ["{edition(8)} skip, because its download was withdrawn"] + later.map(
        name => "option {name} missing=10800 ready=3:00:00 newest_ready=3:00:00 lag=0:00:00"
      )
  })
}

test "a club's download can be withdrawn even when the store allows nothing more to be added" {
  with_bad_edition(() => {
    expect plan("bay") == "OK {edition(1)} start"
    runtime.simulate_memory_shortage(true)
    expect withdraw(edition(1)) == "OK"
    expect send("operator", "EDITIONS").contains(" committed=1 withdrawn\n")
  })
}
