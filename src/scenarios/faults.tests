// Writes that meet a crash, a bad disk or a lost connection. A test that begins "whatever fails"
// runs many times, each with a different fault: a crash, a power loss, a full disk or a failed
// sync, at each write and sync in turn.
import tasks
import server/scenarios { set_disk_fault, wait, write_bytes }
import /src/pieces { hash_of }
import ./harness {
  activate, ask_afresh, edition, hash, join_as_bay, north, plan, publish, publish_unrelated, put,
  report_pieces, send, sign_in, with_bad_edition, with_server,
}

with scenarios

// `ask_for_switch` sends the bay club's PLAN, and returns the reply.
fn expect_whole_switch_or_none(ask_for_switch: fn() -> Text) {
  with_server(() => {
    publish(edition(0), "a")
    _ = plan("bay")
    publish(edition(1), "b")
    reply = ask_for_switch()

    // A write goes on after its connection is reset, and mustn't land between the two reads.
    wait(10s)
    club = ask_afresh("operator", "CLUBS")
    has_reason = ask_afresh("operator", "WHY bay").contains("{edition(1)} switch, because")
    was_saved =
      club == "OK 1\nbay active=none download={edition(1)} switches=1/2 held=0" and has_reason
    was_dropped =
      club == "OK 1\nbay active=none download={edition(0)} switches=0/2 held=0" and not has_reason
    expect was_saved or (was_dropped and not reply.starts_with("OK"))
  })
}

test "whatever fails, a switch is saved with its count and its reason, or not at all" {
  set_time_limit(120s)
  expect_whole_switch_or_none(() => simulate(() => plan("bay")))
}

test "whatever fails, a new club that sends PLAN again has used just the one switch" {
  set_time_limit(120s)
  with_server(() => {
    publish_unrelated(0, 0)
    _ = plan("bay")
    publish_unrelated(1, 9)
    sign_in("bay", connection: "bay-again")
    _ = simulate(() => tasks.map(["bay", "bay-again"], connection => plan(connection)))

    expect ask_afresh("bay", "PLAN 1").starts_with("OK {edition(8)} ")
    expect ask_afresh("operator", "CLUBS").contains("download={edition(8)} switches=1/2")
  })
}

test "whatever fails, a confirmed move is kept, and it's safe to send again" {
  set_time_limit(120s)
  with_server(() => {
    publish(edition(1), "a")
    publish(north(0), "b")
    _ = plan("bay")
    reply = simulate(() => send("operator", "ASSIGN bay north"))

    unmoved = "OK 1\nbay active=none download={edition(1)} switches=0/2 held=0"
    club = ask_afresh("operator", "CLUBS")
    expect club == "{unmoved} region=north" or (club == unmoved and reply != "OK")
    expect ask_afresh("operator", "ASSIGN bay north") == "OK"
    expect ask_afresh("bay", "PLAN 1") == "OK {north(0)} switch"
  })
}

test "a switch is saved whole when its connection closes during a slow flush" {
  expect_whole_switch_or_none(() => {
    set_disk_fault(:slow(2s))
    expect write_bytes("bay", "PLAN 1\n", 100ms).bytes().is_empty()
    scenarios.close("bay")
    ""
  })
}

test "a switch is saved whole when its connection makes way for a newer one during a slow flush" {
  expect_whole_switch_or_none(() => {
    set_disk_fault(:slow(2s))
    expect write_bytes("bay", "PLAN 1\n", 100ms).bytes().is_empty()
    _ = join_as_bay(16)
    reply = write_bytes("bay", "", 10s)
    expect reply.is_closed()
    reply.bytes().utf8_lossy()
  })
}

test "whatever fails, a confirmed activation is kept, and a retry tells the club where it stands" {
  set_time_limit(120s)
  with_server(() => {
    publish(edition(0), "a")
    _ = plan("bay")
    report_pieces("bay", "a")
    reply = simulate(() => activate("bay", edition(0)))

    retry = ask_afresh("bay", "ACTIVATE {edition(0)}")
    expect retry == "ERR already" or (retry == "OK" and reply != "OK")
    expect ask_afresh("bay", "PLAN 1") == "OK current"
  })
}

test "whatever fails, a retry that overtakes its activation only says `already` once that's saved" {
  set_time_limit(120s)
  with_server(() => {
    publish(edition(0), "a")
    _ = plan("bay")
    report_pieces("bay", "a")
    sign_in("bay", connection: "bay-again")
    replies = simulate(
      () => tasks.map(["bay", "bay-again"], connection => activate(connection, edition(0)))
    )

    may_display = replies.has("OK") or replies.has("ERR already")
    expect not may_display or ask_afresh("bay", "PLAN 1") == "OK current"
  })
}

test "whatever fails, an edition is published whole or not at all, and a retry says which" {
  set_time_limit(120s)
  with_server(() => {
    publish(edition(0), "ab")
    request = "PUBLISH {edition(1)} {hash('b')} {hash('a')}"
    reply = simulate(() => send("operator", request))

    retry = ask_afresh("operator", request)
    expect retry == "ERR exists" or (retry == "OK" and reply != "OK")
    expect ask_afresh("bay", "MANIFEST {edition(1)}")
      == "OK 2\n{hash('b')} 3600 needed\n{hash('a')} 3600 needed"
  })
}

test "whatever fails, a confirmed withdrawal of a club's download is kept, and so is the edition" {
  set_time_limit(120s)
  with_bad_edition(() => {
    expect plan("bay") == "OK {edition(1)} start"
    sign_in("operator", connection: "operator-again")
    request = "WITHDRAW {edition(1)}"
    replies = simulate(() => tasks.map(["operator", "operator-again"], name => send(name, request)))
    if not replies.has("OK") { expect ask_afresh("operator", request) == "OK" }

    expect ask_afresh("operator", "EDITIONS").contains(" committed=1 withdrawn\n{edition(2)} ")
    expect ask_afresh("bay", "PLAN 1") == "OK {edition(2)} switch"
  })
}

test "whatever fails, no club starts on an edition once it's said to be withdrawn, or missing" {
  set_time_limit(120s)
  with_bad_edition(() => {
    sign_in("operator", connection: "operator-again")
    request = "WITHDRAW {edition(1)}"
    replies = simulate(() => tasks.map(["operator", "operator-again"], name => send(name, request)))
    expect replies.count(reply => reply == "OK") <= 1

    is_said_to_be_gone = replies.has("OK") or replies.has("ERR missing")
    retry = ask_afresh("operator", request)
    expect retry == "ERR missing" or (retry == "OK" and not is_said_to_be_gone)
    expect ask_afresh("bay", "PLAN 1") == "OK {edition(2)} start"
    expect ask_afresh("operator", "EDITIONS").starts_with("OK 2\n{edition(0)} ")
  })
}

test "whatever fails, a confirmed upload is kept" {
  set_time_limit(120s)
  with_server(() => {
    reply = simulate(() => put("swell"))
    stored = ask_afresh("bay", "GET {hash_of("swell")}")
    expect stored == "OK 5\nswell" or (stored == "ERR missing" and not reply.starts_with("OK"))
  })
}

test "whatever fails, a confirmed GOT or LOST decides whether the club can activate" {
  set_time_limit(120s)
  with_server(() => {
    publish(edition(0), "a")
    _ = plan("bay")
    (request, if_saved, if_dropped) =
      each(("GOT", "OK", "ERR incomplete"), ("LOST", "ERR incomplete", "OK"))
    if request == "LOST" { report_pieces("bay", "a") }
    reply = simulate(() => send("bay", "{request} {hash('a')}"))

    outcome = ask_afresh("bay", "ACTIVATE {edition(0)}")
    expect outcome == if_saved or (outcome == if_dropped and reply != "OK")
  })
}
