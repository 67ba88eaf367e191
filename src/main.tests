// These tests run the real main on a simulated network, disk and clock.
import tasks
import server/scenarios { set_disk_fault, wait, write_bytes }
import ./pieces { hash_of }
import ./scenarios/harness {
  activate, ask_afresh, assign, edition, finish_download, hash, is_stored, join_as_bay,
  listed_editions, north, plan, publish, publish_unrelated, put, report_pieces, send, sign_in,
  with_bad_edition, with_club_showing, with_server, withdraw,
}

with scenarios

// ## Races and failures

test "two connections of one club share its switches, and only one can activate" {
  with_server(() => {
    publish(edition(0), "a")
    _ = plan("bay")
    publish(edition(1), "b")
    sign_in("bay", connection: "bay-again")
    simulate(only: [], () => {
      plans = tasks.map(["bay", "bay-again"], connection => plan(connection))
      expect plans.sorted() == ["OK {edition(1)} finish", "OK {edition(1)} switch"]
      expect send("operator", "CLUBS").contains("switches=1/2")

      report_pieces("bay", "b")
      activations = tasks.map(["bay", "bay-again"], connection => activate(connection, edition(1)))
      expect activations.sorted() == ["ERR already", "OK"]
    })
  })
}

test "an activation that races with a switch either comes first or is refused" {
  with_server(() => {
    publish(edition(0), "a")
    _ = plan("bay")
    finish_download("bay", edition(0), "a")
    publish(edition(1), "b")
    _ = plan("bay")
    report_pieces("bay", "b")

    // The club already holds all of this edition, so it's worth leaving a finished download for.
    publish(edition(2), "a")
    sign_in("bay", connection: "bay-again")
    outcome = simulate(
      only: [],
      () => tasks.all(() => activate("bay", edition(1)), () => plan("bay-again")),
    )
    expect outcome == ("OK", "OK {edition(2)} start")
      or outcome == ("ERR unwanted", "OK {edition(2)} switch")
  })
}

test "when two editions are published at once, the older is either stored or refused as stale" {
  with_server(() => {
    publish(edition(0), "a")
    sign_in("operator", connection: "operator-again")
    (older, newer) = simulate(
      only: [],
      () => tasks.all(
        () => send("operator", "PUBLISH {edition(1)} {hash('a')}"),
        () => send("operator-again", "PUBLISH {edition(2)} {hash('a')}"),
      ),
    )
    expect newer == "OK" and is_stored(edition(2))
    expect older == if is_stored(edition(1)) { "OK" } else { "ERR stale" }
  })
}

test "two connections of one club can't lose each other's pieces" {
  with_server(() => {
    publish(edition(0), "abc")
    _ = plan("bay")
    report_pieces("bay", "a")
    for name in ["bay-2", "bay-3"] { sign_in("bay", connection: name) }
    replies = simulate(
      only: [],
      () => tasks.all(
        () => send("bay", "LOST {hash('a')}"),
        () => send("bay-2", "GOT {hash('b')}"),
        () => send("bay-3", "GOT {hash('c')}"),
      ),
    )
    expect replies == ("OK", "OK", "OK")
    expect send("bay", "MANIFEST {edition(0)}")
      == "OK 3\n{hash('a')} 3600 needed\n{hash('b')} 3600 held\n{hash('c')} 3600 held"
  })
}

test "a repair that races with an activation leaves the club with just the new edition's pieces" {
  with_club_showing(() => {
    publish(edition(1), "bc")
    _ = plan("bay")
    report_pieces("bay", "c")
    expect send("bay", "LOST {hash('a')}") == "OK"
    sign_in("bay", connection: "bay-again")
    outcome = simulate(
      only: [],
      () => tasks.all(
        () => send("bay", "GOT {hash('a')}"),
        () => activate("bay-again", edition(1)),
      ),
    )
    expect outcome == ("OK", "OK") or outcome == ("ERR unwanted", "OK")
    expect send("operator", "CLUBS").ends_with(" held=2")
  })
}

// `ask_for_switch` sends the bay club's PLAN, and returns the reply.
fn expect_whole_switch_or_none(ask_for_switch: fn() -> Text) {
  with_server(() => {
    publish(edition(0), "a")
    _ = plan("bay")
    publish(edition(1), "b")
    reply = ask_for_switch()

    // A write goes on after its connection is reset, and mustn't land between the two reads.
    wait(10s)
    club = ask_afresh("operator", "CLUBS")
    has_reason = ask_afresh("operator", "WHY bay").contains("{edition(1)} switch, because")
    was_saved =
      club == "OK 1\nbay active=none download={edition(1)} switches=1/2 held=0" and has_reason
    was_dropped =
      club == "OK 1\nbay active=none download={edition(0)} switches=0/2 held=0" and not has_reason
    expect was_saved or (was_dropped and not reply.starts_with("OK"))
  })
}

// This runs many times, each with a different fault: a crash, a power loss, a full disk or a failed
// sync, at each write and sync in turn.
test "whatever fails, a switch is saved with its count and its reason, or not at all" {
  set_time_limit(120s)
  expect_whole_switch_or_none(() => simulate(() => plan("bay")))
}

test "whatever fails, a new club that sends PLAN again has used just the one switch" {
  set_time_limit(120s)
  with_server(() => {
    publish_unrelated(0, 0)
    _ = plan("bay")
    publish_unrelated(1, 9)
    sign_in("bay", connection: "bay-again")
    _ = simulate(() => tasks.map(["bay", "bay-again"], connection => plan(connection)))

    expect ask_afresh("bay", "PLAN 1").starts_with("OK {edition(8)} ")
    expect ask_afresh("operator", "CLUBS").contains("download={edition(8)} switches=1/2")
  })
}

test "a move, a PLAN and an activation that race with each other happen in some order" {
  with_server(() => {
    publish(edition(1), "a")
    publish(north(0), "b")
    expect plan("bay") == "OK {edition(1)} start"
    report_pieces("bay", "a")
    sign_in("bay", connection: "bay-again")
    (_, planned, activated) = simulate(
      only: [],
      () => tasks.all(
        () => assign("bay", "north"),
        () => plan("bay"),
        () => activate("bay-again", edition(1)),
      ),
    )

    situation = if activated == "OK" {
      expect planned == "OK current" or planned == "OK {edition(1)} finish"
      "active={edition(1)} download=none switches=0/2"
    } else {
      expect activated == "ERR unwanted" and planned == "OK {north(0)} switch"
      "active=none download={north(0)} switches=1/2"
    }

    expect send("operator", "CLUBS") == "OK 1\nbay {situation} held=1 region=north"
  })
}

test "whatever fails, a confirmed move is kept, and it's safe to send again" {
  set_time_limit(120s)
  with_server(() => {
    publish(edition(1), "a")
    publish(north(0), "b")
    _ = plan("bay")
    reply = simulate(() => send("operator", "ASSIGN bay north"))

    unmoved = "OK 1\nbay active=none download={edition(1)} switches=0/2 held=0"
    club = ask_afresh("operator", "CLUBS")
    expect club == "{unmoved} region=north" or (club == unmoved and reply != "OK")
    expect ask_afresh("operator", "ASSIGN bay north") == "OK"
    expect ask_afresh("bay", "PLAN 1") == "OK {north(0)} switch"
  })
}

test "a switch is saved whole when its connection closes during a slow flush" {
  expect_whole_switch_or_none(() => {
    set_disk_fault(:slow(2s))
    expect write_bytes("bay", "PLAN 1\n", 100ms).bytes().is_empty()
    scenarios.close("bay")
    ""
  })
}

test "a switch is saved whole when its connection makes way for a newer one during a slow flush" {
  expect_whole_switch_or_none(() => {
    set_disk_fault(:slow(2s))
    expect write_bytes("bay", "PLAN 1\n", 100ms).bytes().is_empty()
    _ = join_as_bay(16)
    reply = write_bytes("bay", "", 10s)
    expect reply.is_closed()
    reply.bytes().utf8_lossy()
  })
}

test "whatever fails, a confirmed activation is kept, and a retry tells the club where it stands" {
  set_time_limit(120s)
  with_server(() => {
    publish(edition(0), "a")
    _ = plan("bay")
    report_pieces("bay", "a")
    reply = simulate(() => activate("bay", edition(0)))

    retry = ask_afresh("bay", "ACTIVATE {edition(0)}")
    expect retry == "ERR already" or (retry == "OK" and reply != "OK")
    expect ask_afresh("bay", "PLAN 1") == "OK current"
  })
}

test "whatever fails, a retry that overtakes its activation only says `already` once that's saved" {
  set_time_limit(120s)
  with_server(() => {
    publish(edition(0), "a")
    _ = plan("bay")
    report_pieces("bay", "a")
    sign_in("bay", connection: "bay-again")
    replies = simulate(
      () => tasks.map(["bay", "bay-again"], connection => activate(connection, edition(0)))
    )

    may_display = replies.has("OK") or replies.has("ERR already")
    expect not may_display or ask_afresh("bay", "PLAN 1") == "OK current"
  })
}

test "whatever fails, an edition is published whole or not at all, and a retry says which" {
  set_time_limit(120s)
  with_server(() => {
    publish(edition(0), "ab")
    request = "PUBLISH {edition(1)} {hash('b')} {hash('a')}"
    reply = simulate(() => send("operator", request))

    retry = ask_afresh("operator", request)
    expect retry == "ERR exists" or (retry == "OK" and reply != "OK")
    expect ask_afresh("bay", "MANIFEST {edition(1)}")
      == "OK 2\n{hash('b')} 3600 needed\n{hash('a')} 3600 needed"
  })
}

test "a withdrawal that races with a PLAN either comes first, or takes the club off the edition" {
  with_bad_edition(() => {
    outcome = simulate(only: [], () => tasks.all(() => withdraw(edition(1)), () => plan("bay")))
    if outcome == ("OK", "OK {edition(2)} start") {
      expect listed_editions() == [edition(0), edition(2)]
    } else {
      expect outcome == ("OK", "OK {edition(1)} start")
      expect listed_editions() == [edition(0), edition(1), edition(2)]
      expect plan("bay") == "OK {edition(2)} switch"
    }
  })
}

test "whatever fails, a confirmed withdrawal of a club's download is kept, and so is the edition" {
  set_time_limit(120s)
  with_bad_edition(() => {
    expect plan("bay") == "OK {edition(1)} start"
    sign_in("operator", connection: "operator-again")
    request = "WITHDRAW {edition(1)}"
    replies = simulate(() => tasks.map(["operator", "operator-again"], name => send(name, request)))
    if not replies.has("OK") { expect ask_afresh("operator", request) == "OK" }

    expect ask_afresh("operator", "EDITIONS").contains(" committed=1 withdrawn\n{edition(2)} ")
    expect ask_afresh("bay", "PLAN 1") == "OK {edition(2)} switch"
  })
}

test "whatever fails, no club starts on an edition once it's said to be withdrawn, or missing" {
  set_time_limit(120s)
  with_bad_edition(() => {
    sign_in("operator", connection: "operator-again")
    request = "WITHDRAW {edition(1)}"
    replies = simulate(() => tasks.map(["operator", "operator-again"], name => send(name, request)))
    expect replies.count(reply => reply == "OK") <= 1

    is_said_to_be_gone = replies.has("OK") or replies.has("ERR missing")
    retry = ask_afresh("operator", request)
    expect retry == "ERR missing" or (retry == "OK" and not is_said_to_be_gone)
    expect ask_afresh("bay", "PLAN 1") == "OK {edition(2)} start"
    expect ask_afresh("operator", "EDITIONS").starts_with("OK 2\n{edition(0)} ")
  })
}

test "whatever fails, a confirmed upload is kept" {
  set_time_limit(120s)
  with_server(() => {
    reply = simulate(() => put("swell"))
    stored = ask_afresh("bay", "GET {hash_of("swell")}")
    expect stored == "OK 5\nswell" or (stored == "ERR missing" and not reply.starts_with("OK"))
  })
}

test "whatever fails, a confirmed GOT or LOST decides whether the club can activate" {
  set_time_limit(120s)
  with_server(() => {
    publish(edition(0), "a")
    _ = plan("bay")
    (request, if_saved, if_dropped) =
      each(("GOT", "OK", "ERR incomplete"), ("LOST", "ERR incomplete", "OK"))
    if request == "LOST" { report_pieces("bay", "a") }
    reply = simulate(() => send("bay", "{request} {hash('a')}"))

    outcome = ask_afresh("bay", "ACTIVATE {edition(0)}")
    expect outcome == if_saved or (outcome == if_dropped and reply != "OK")
  })
}
