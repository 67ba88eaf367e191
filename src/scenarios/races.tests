// Requests that arrive at the same time.
import tasks
import server/scenarios
import ./harness {
  activate, assign, edition, finish_download, hash, is_stored, listed_editions, north, plan,
  publish, report_pieces, send, sign_in, with_bad_edition, with_club_showing, with_server, withdraw,
}

with scenarios

test "two connections of one club share its switches, and only one can activate" {
  with_server(() => {
    publish(edition(0), "a")
    _ = plan("bay")
    publish(edition(1), "b")
    sign_in("bay", connection: "bay-again")
    simulate(only: [], () => {
      plans = tasks.map(["bay", "bay-again"], connection => plan(connection))
      expect plans.sorted() == ["OK {edition(1)} finish", "OK {edition(1)} switch"]
      expect send("operator", "CLUBS").contains("switches=1/2")

      report_pieces("bay", "b")
      activations = tasks.map(["bay", "bay-again"], connection => activate(connection, edition(1)))
      expect activations.sorted() == ["ERR already", "OK"]
    })
  })
}

test "an activation that races with a switch either comes first or is refused" {
  with_server(() => {
    publish(edition(0), "a")
    _ = plan("bay")
    finish_download("bay", edition(0), "a")
    publish(edition(1), "b")
    _ = plan("bay")
    report_pieces("bay", "b")

    // The club already holds all of this edition, so it's worth leaving a finished download for.
    publish(edition(2), "a")
    sign_in("bay", connection: "bay-again")
    outcome = simulate(
      only: [],
      () => tasks.all(() => activate("bay", edition(1)), () => plan("bay-again")),
    )
    expect outcome == ("OK", "OK {edition(2)} start")
      or outcome == ("ERR unwanted", "OK {edition(2)} switch")
  })
}

test "when two editions are published at once, the older is either stored or refused as stale" {
  with_server(() => {
    publish(edition(0), "a")
    sign_in("operator", connection: "operator-again")
    (older, newer) = simulate(
      only: [],
      () => tasks.all(
        () => send("operator", "PUBLISH {edition(1)} {hash('a')}"),
        () => send("operator-again", "PUBLISH {edition(2)} {hash('a')}"),
      ),
    )
    expect newer == "OK" and is_stored(edition(2))
    expect older == if is_stored(edition(1)) { "OK" } else { "ERR stale" }
  })
}

test "two connections of one club can't lose each other's pieces" {
  with_server(() => {
    publish(edition(0), "abc")
    _ = plan("bay")
    report_pieces("bay", "a")
    for name in ["bay-2", "bay-3"] { sign_in("bay", connection: name) }
    replies = simulate(
      only: [],
      () => tasks.all(
        () => send("bay", "LOST {hash('a')}"),
        () => send("bay-2", "GOT {hash('b')}"),
        () => send("bay-3", "GOT {hash('c')}"),
      ),
    )
    expect replies == ("OK", "OK", "OK")
    expect send("bay", "MANIFEST {edition(0)}")
      == "OK 3\n{hash('a')} 3600 needed\n{hash('b')} 3600 held\n{hash('c')} 3600 held"
  })
}

test "a repair that races with an activation leaves the club with just the new edition's pieces" {
  with_club_showing(() => {
    publish(edition(1), "bc")
    _ = plan("bay")
    report_pieces("bay", "c")
    expect send("bay", "LOST {hash('a')}") == "OK"
    sign_in("bay", connection: "bay-again")
    outcome = simulate(
      only: [],
      () => tasks.all(
        () => send("bay", "GOT {hash('a')}"),
        () => activate("bay-again", edition(1)),
      ),
    )
    expect outcome == ("OK", "OK") or outcome == ("ERR unwanted", "OK")
    expect send("operator", "CLUBS").ends_with(" held=2")
  })
}

test "a move, a PLAN and an activation that race with each other happen in some order" {
  with_server(() => {
    publish(edition(1), "a")
    publish(north(0), "b")
    expect plan("bay") == "OK {edition(1)} start"
    report_pieces("bay", "a")
    sign_in("bay", connection: "bay-again")
    (_, planned, activated) = simulate(
      only: [],
      () => tasks.all(
        () => assign("bay", "north"),
        () => plan("bay"),
        () => activate("bay-again", edition(1)),
      ),
    )

    situation = if activated == "OK" {
      expect planned == "OK current" or planned == "OK {edition(1)} finish"
      "active={edition(1)} download=none switches=0/2"
    } else {
      expect activated == "ERR unwanted" and planned == "OK {north(0)} switch"
      "active=none download={north(0)} switches=1/2"
    }

    expect send("operator", "CLUBS") == "OK 1\nbay {situation} held=1 region=north"
  })
}

test "a withdrawal that races with a PLAN either comes first, or takes the club off the edition" {
  with_bad_edition(() => {
    outcome = simulate(only: [], () => tasks.all(() => withdraw(edition(1)), () => plan("bay")))
    if outcome == ("OK", "OK {edition(2)} start") {
      expect listed_editions() == [edition(0), edition(2)]
    } else {
      expect outcome == ("OK", "OK {edition(1)} start")
      expect listed_editions() == [edition(0), edition(1), edition(2)]
      expect plan("bay") == "OK {edition(2)} switch"
    }
  })
}
