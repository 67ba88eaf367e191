// These tests run the real main on a simulated network, disk and clock.
import runtime
import tasks
import server/scenarios { set_disk_fault, wait, write_bytes }
import ./pieces { hash_of }
import ./scenarios/harness {
  activate, ask_afresh, assign, callers, east, edition, finish_download, hash, is_stored,
  join_as_bay, latest_figures, latest_options, latest_record, listed_editions, north, piece, plan,
  publish, publish_unrelated, put, reconnect, report_pieces, restart, send, send_last, sign_in,
  try_publishing, why, with_bad_edition, with_club_showing, with_server, withdraw,
}

with scenarios

// ## Withdrawing

test "a withdrawn edition is gone for good, and the club goes straight to the correction" {
  with_bad_edition(() => {
    expect withdraw(edition(1)) == "OK"
    expect listed_editions() == [edition(0), edition(2)]
    expect send("bay", "MANIFEST {edition(1)}") == "ERR missing"
    expect plan("bay") == "OK {edition(2)} start"
    expect latest_record()[1..]
      == ["option {edition(2)} missing=10800 ready=3:00:00 newest_ready=3:00:00 lag=0:00:00"]

    restart()
    expect withdraw(edition(1)) == "ERR missing"
    expect try_publishing(edition(1), "c") == "ERR stale"
    expect listed_editions() == [edition(0), edition(2)]
  })
}

test "only an operator withdraws, just the edition that's named, and never a region's newest" {
  with_server(() => {
    for name in [edition(0), edition(1), north(0), north(1)] { publish(name, "a") }
    expect withdraw(north(0)) == "OK"
    expect withdraw(north(1)) == "ERR newest"
    expect withdraw(east(0)) == "ERR missing"
    expect listed_editions() == [edition(0), edition(1), north(1)]

    arguments = each("main/{edition(0)}", "", "2027-01-01", "{edition(0)} {edition(1)}")
    expect send_last("operator", "WITHDRAW {arguments}") == "ERR bad"
    expect send_last("bay", "WITHDRAW {edition(0)}") == "ERR bad"
    reconnect("operator")
    expect listed_editions() == [edition(0), edition(1), north(1)]
  })
}

test "a club that shows a withdrawn edition keeps its display, its pieces and its records" {
  with_club_showing(() => {
    publish(edition(1), "ac")
    records = send("operator", "WHY bay")
    expect withdraw(edition(0)) == "OK"
    expect send("operator", "CLUBS")
      == "OK 1\nbay active={edition(0)} download=none switches=0/2 held=2"
    expect send("operator", "WHY bay") == records
      and records.contains("{edition(0)} start, because")
    expect send("bay", "GOT {hash('b')}") == "ERR unwanted"
    expect plan("bay") == "OK {edition(1)} start"
    expect why("bay 1").contains(" missing=3600 ")
  })
}

test "passing over a withdrawn edition is a switch, and not a skip" {
  with_server(() => {
    publish(edition(0), "abc")
    expect plan("bay") == "OK {edition(0)} start"
    publish(edition(1), "d")
    publish(edition(2), "e")
    expect withdraw(edition(1)) == "OK"
    expect plan("bay") == "OK {edition(2)} switch"
    expect latest_options() == [edition(0), edition(2)]
    expect latest_figures().1 == "14:00:00 0:00:00"
  })
}

test "a region's eight newest are counted among the editions that are left" {
  with_server(() => {
    publish(edition(0), "a")
    for number in 1..=8 { publish(edition(number), "abcd") }
    expect withdraw(edition(4)) == "OK"
    expect plan("bay") == "OK {edition(0)} start"
    expect latest_options() == [0, 1, 2, 3, 5, 6, 7, 8].map(number => edition(number))
    expect latest_figures().1 == "24:00:00{" 36:00:00".repeat(7)}"
  })
}

test "a withdrawn edition's pieces are swept after their hour, unless another edition has them" {
  with_server(() => {
    publish(edition(0), "ab")
    publish(edition(1), "ac")
    expect withdraw(edition(0)) == "OK"
    wait(55m, jumps: 5)
    expect send("bay", "GET {hash('b')} 3599") == "OK 1\nb"
    wait(10m, jumps: 5)
    expect send("bay", "GET {hash('b')}") == "ERR missing"
    expect send("bay", "GET {hash('a')} 3599") == "OK 1\na"
  })
}

test "a withdrawn edition isn't deleted until the last club that's committed to it lets go" {
  with_server(() => {
    publish(edition(0), "a")
    for club in ["bay", "reef"] { expect plan(club) == "OK {edition(0)} start" }
    expect withdraw(edition(0)) == "ERR newest"
    publish(edition(1), "bcd")
    expect withdraw(edition(0)) == "OK"
    finish_download("bay", edition(0), "a")

    // A club that has been moved is still committed, until it's told to switch.
    publish(north(0), "b")
    assign("reef", "north")
    expect withdraw(edition(0)) == "OK"
    wait(2m)
    expect listed_editions() == [edition(0), edition(1), north(0)]
    expect plan("reef") == "OK {north(0)} switch"
    expect why("reef 1").contains("because it has moved to north")
    expect withdraw(edition(0)) == "OK"
    expect listed_editions() == [edition(1), north(0)]
    expect withdraw(edition(0)) == "ERR missing"
  })
}

test "an edition that a club has started goes off offer at once, and is swept once it has left" {
  with_club_showing(() => {
    expect plan("reef") == "OK {edition(0)} start"
    finish_download("reef", edition(0), "ab")
    publish(edition(1), "c")
    expect plan("bay") == "OK {edition(1)} start"
    publish(edition(2), "cde")
    expect withdraw(edition(1)) == "OK"

    restart()
    expect send("operator", "EDITIONS") == """
      OK 3
      {edition(0)} pieces=2 bytes=7200 committed=0
      {edition(1)} pieces=1 bytes=3600 committed=1 withdrawn
      {edition(2)} pieces=3 bytes=10800 committed=0
      """
    expect withdraw(edition(1)) == "OK"
    for letters in ["c", "d"] { expect try_publishing(edition(1), letters) == "ERR stale" }

    option = "option {edition(2)} missing=10800 ready=3:00:00 newest_ready=3:00:00 lag=0:00:00"
    expect plan("reef") == "OK {edition(2)} start"
    expect why("reef 1").lines()[3..] == ["  {option}"]
    expect plan("bay") == "OK {edition(2)} switch"
    expect latest_record() == ["{edition(2)} switch, because its download was withdrawn", option]
    expect plan("bay") == "OK {edition(2)} finish"
    expect send("operator", "CLUBS")
      .contains("bay active={edition(0)} download={edition(2)} switches=1/2 ")
    wait(2m)
    expect listed_editions() == [edition(0), edition(2)]
  })
}

test "a club with no switch left finishes a withdrawn edition" {
  with_server(() => {
    for number, (letters, word) in [("abcd", "start"), ("efg", "switch"), ("hi", "switch")] {
      publish(edition(number), letters)
      expect plan("bay") == "OK {edition(number)} {word}"
    }

    publish(edition(3), "j")
    expect withdraw(edition(2)) == "OK"
    expect plan("bay") == "OK {edition(2)} finish"
    expect latest_record()[0] == "{edition(2)} finish, because no switches are left"

    // This is long enough for a piece that's in no edition to be swept.
    wait(65m, jumps: 5)
    expect send("bay", "MANIFEST {edition(2)}")
      == "OK 2\n{hash('h')} 3600 needed\n{hash('i')} 3600 needed"
    for letter in "hi".chars {
      expect send("bay", "GET {hash(letter)}") == "OK 3600\n{piece(letter)}"
    }

    finish_download("bay", edition(2), "hi")
    expect plan("bay") == "OK {edition(3)} start"
  })
}

test "a withdrawn edition that's still stored isn't counted among the eight newest" {
  with_server(() => {
    publish(edition(0), "a")
    _ = plan("bay")
    finish_download("bay", edition(0), "a")
    publish(edition(1), "abcd")
    expect plan("bay") == "OK {edition(1)} start"
    for number in 2..=8 { publish(edition(number), "abcd") }
    expect withdraw(edition(1)) == "OK"

    later = List.filled_by(7, i => edition(2 + i))
    expect plan("reef") == "OK {edition(0)} start"
    options = why("reef 1").lines()[3..].map(line => line.words().list())
    expect options.map(words => "{words[1]} {words[5]}")
      == ["{edition(0)} lag=24:00:00"] + later.map(name => "{name} lag=36:00:00")

    expect plan("bay") == "OK {edition(8)} skip"
    expect latest_record()
      == ["{edition(8)} skip, because its download was withdrawn"] + later.map(
        name => "option {name} missing=10800 ready=3:00:00 newest_ready=3:00:00 lag=0:00:00"
      )
  })
}

test "a club's download can be withdrawn even when the store allows nothing more to be added" {
  with_bad_edition(() => {
    expect plan("bay") == "OK {edition(1)} start"
    runtime.simulate_memory_shortage(true)
    expect withdraw(edition(1)) == "OK"
    expect send("operator", "EDITIONS").contains(" committed=1 withdrawn\n")
  })
}

// ## Races and failures

test "two connections of one club share its switches, and only one can activate" {
  with_server(() => {
    publish(edition(0), "a")
    _ = plan("bay")
    publish(edition(1), "b")
    sign_in("bay", connection: "bay-again")
    simulate(only: [], () => {
      plans = tasks.map(["bay", "bay-again"], connection => plan(connection))
      expect plans.sorted() == ["OK {edition(1)} finish", "OK {edition(1)} switch"]
      expect send("operator", "CLUBS").contains("switches=1/2")

      report_pieces("bay", "b")
      activations = tasks.map(["bay", "bay-again"], connection => activate(connection, edition(1)))
      expect activations.sorted() == ["ERR already", "OK"]
    })
  })
}

test "an activation that races with a switch either comes first or is refused" {
  with_server(() => {
    publish(edition(0), "a")
    _ = plan("bay")
    finish_download("bay", edition(0), "a")
    publish(edition(1), "b")
    _ = plan("bay")
    report_pieces("bay", "b")

    // The club already holds all of this edition, so it's worth leaving a finished download for.
    publish(edition(2), "a")
    sign_in("bay", connection: "bay-again")
    outcome = simulate(
      only: [],
      () => tasks.all(() => activate("bay", edition(1)), () => plan("bay-again")),
    )
    expect outcome == ("OK", "OK {edition(2)} start")
      or outcome == ("ERR unwanted", "OK {edition(2)} switch")
  })
}

test "when two editions are published at once, the older is either stored or refused as stale" {
  with_server(() => {
    publish(edition(0), "a")
    sign_in("operator", connection: "operator-again")
    (older, newer) = simulate(
      only: [],
      () => tasks.all(
        () => send("operator", "PUBLISH {edition(1)} {hash('a')}"),
        () => send("operator-again", "PUBLISH {edition(2)} {hash('a')}"),
      ),
    )
    expect newer == "OK" and is_stored(edition(2))
    expect older == if is_stored(edition(1)) { "OK" } else { "ERR stale" }
  })
}

test "two connections of one club can't lose each other's pieces" {
  with_server(() => {
    publish(edition(0), "abc")
    _ = plan("bay")
    report_pieces("bay", "a")
    for name in ["bay-2", "bay-3"] { sign_in("bay", connection: name) }
    replies = simulate(
      only: [],
      () => tasks.all(
        () => send("bay", "LOST {hash('a')}"),
        () => send("bay-2", "GOT {hash('b')}"),
        () => send("bay-3", "GOT {hash('c')}"),
      ),
    )
    expect replies == ("OK", "OK", "OK")
    expect send("bay", "MANIFEST {edition(0)}")
      == "OK 3\n{hash('a')} 3600 needed\n{hash('b')} 3600 held\n{hash('c')} 3600 held"
  })
}

test "a repair that races with an activation leaves the club with just the new edition's pieces" {
  with_club_showing(() => {
    publish(edition(1), "bc")
    _ = plan("bay")
    report_pieces("bay", "c")
    expect send("bay", "LOST {hash('a')}") == "OK"
    sign_in("bay", connection: "bay-again")
    outcome = simulate(
      only: [],
      () => tasks.all(
        () => send("bay", "GOT {hash('a')}"),
        () => activate("bay-again", edition(1)),
      ),
    )
    expect outcome == ("OK", "OK") or outcome == ("ERR unwanted", "OK")
    expect send("operator", "CLUBS").ends_with(" held=2")
  })
}

// `ask_for_switch` sends the bay club's PLAN, and returns the reply.
fn expect_whole_switch_or_none(ask_for_switch: fn() -> Text) {
  with_server(() => {
    publish(edition(0), "a")
    _ = plan("bay")
    publish(edition(1), "b")
    reply = ask_for_switch()

    // A write goes on after its connection is reset, and mustn't land between the two reads.
    wait(10s)
    club = ask_afresh("operator", "CLUBS")
    has_reason = ask_afresh("operator", "WHY bay").contains("{edition(1)} switch, because")
    was_saved =
      club == "OK 1\nbay active=none download={edition(1)} switches=1/2 held=0" and has_reason
    was_dropped =
      club == "OK 1\nbay active=none download={edition(0)} switches=0/2 held=0" and not has_reason
    expect was_saved or (was_dropped and not reply.starts_with("OK"))
  })
}

// This runs many times, each with a different fault: a crash, a power loss, a full disk or a failed
// sync, at each write and sync in turn.
test "whatever fails, a switch is saved with its count and its reason, or not at all" {
  set_time_limit(120s)
  expect_whole_switch_or_none(() => simulate(() => plan("bay")))
}

test "whatever fails, a new club that sends PLAN again has used just the one switch" {
  set_time_limit(120s)
  with_server(() => {
    publish_unrelated(0, 0)
    _ = plan("bay")
    publish_unrelated(1, 9)
    sign_in("bay", connection: "bay-again")
    _ = simulate(() => tasks.map(["bay", "bay-again"], connection => plan(connection)))

    expect ask_afresh("bay", "PLAN 1").starts_with("OK {edition(8)} ")
    expect ask_afresh("operator", "CLUBS").contains("download={edition(8)} switches=1/2")
  })
}

test "a move, a PLAN and an activation that race with each other happen in some order" {
  with_server(() => {
    publish(edition(1), "a")
    publish(north(0), "b")
    expect plan("bay") == "OK {edition(1)} start"
    report_pieces("bay", "a")
    sign_in("bay", connection: "bay-again")
    (_, planned, activated) = simulate(
      only: [],
      () => tasks.all(
        () => assign("bay", "north"),
        () => plan("bay"),
        () => activate("bay-again", edition(1)),
      ),
    )

    situation = if activated == "OK" {
      expect planned == "OK current" or planned == "OK {edition(1)} finish"
      "active={edition(1)} download=none switches=0/2"
    } else {
      expect activated == "ERR unwanted" and planned == "OK {north(0)} switch"
      "active=none download={north(0)} switches=1/2"
    }

    expect send("operator", "CLUBS") == "OK 1\nbay {situation} held=1 region=north"
  })
}

test "whatever fails, a confirmed move is kept, and it's safe to send again" {
  set_time_limit(120s)
  with_server(() => {
    publish(edition(1), "a")
    publish(north(0), "b")
    _ = plan("bay")
    reply = simulate(() => send("operator", "ASSIGN bay north"))

    unmoved = "OK 1\nbay active=none download={edition(1)} switches=0/2 held=0"
    club = ask_afresh("operator", "CLUBS")
    expect club == "{unmoved} region=north" or (club == unmoved and reply != "OK")
    expect ask_afresh("operator", "ASSIGN bay north") == "OK"
    expect ask_afresh("bay", "PLAN 1") == "OK {north(0)} switch"
  })
}

test "a switch is saved whole when its connection closes during a slow flush" {
  expect_whole_switch_or_none(() => {
    set_disk_fault(:slow(2s))
    expect write_bytes("bay", "PLAN 1\n", 100ms).bytes().is_empty()
    scenarios.close("bay")
    ""
  })
}

test "a switch is saved whole when its connection makes way for a newer one during a slow flush" {
  expect_whole_switch_or_none(() => {
    set_disk_fault(:slow(2s))
    expect write_bytes("bay", "PLAN 1\n", 100ms).bytes().is_empty()
    _ = join_as_bay(16)
    reply = write_bytes("bay", "", 10s)
    expect reply.is_closed()
    reply.bytes().utf8_lossy()
  })
}

test "whatever fails, a confirmed activation is kept, and a retry tells the club where it stands" {
  set_time_limit(120s)
  with_server(() => {
    publish(edition(0), "a")
    _ = plan("bay")
    report_pieces("bay", "a")
    reply = simulate(() => activate("bay", edition(0)))

    retry = ask_afresh("bay", "ACTIVATE {edition(0)}")
    expect retry == "ERR already" or (retry == "OK" and reply != "OK")
    expect ask_afresh("bay", "PLAN 1") == "OK current"
  })
}

test "whatever fails, a retry that overtakes its activation only says `already` once that's saved" {
  set_time_limit(120s)
  with_server(() => {
    publish(edition(0), "a")
    _ = plan("bay")
    report_pieces("bay", "a")
    sign_in("bay", connection: "bay-again")
    replies = simulate(
      () => tasks.map(["bay", "bay-again"], connection => activate(connection, edition(0)))
    )

    may_display = replies.has("OK") or replies.has("ERR already")
    expect not may_display or ask_afresh("bay", "PLAN 1") == "OK current"
  })
}

test "whatever fails, an edition is published whole or not at all, and a retry says which" {
  set_time_limit(120s)
  with_server(() => {
    publish(edition(0), "ab")
    request = "PUBLISH {edition(1)} {hash('b')} {hash('a')}"
    reply = simulate(() => send("operator", request))

    retry = ask_afresh("operator", request)
    expect retry == "ERR exists" or (retry == "OK" and reply != "OK")
    expect ask_afresh("bay", "MANIFEST {edition(1)}")
      == "OK 2\n{hash('b')} 3600 needed\n{hash('a')} 3600 needed"
  })
}

test "a withdrawal that races with a PLAN either comes first, or takes the club off the edition" {
  with_bad_edition(() => {
    outcome = simulate(only: [], () => tasks.all(() => withdraw(edition(1)), () => plan("bay")))
    if outcome == ("OK", "OK {edition(2)} start") {
      expect listed_editions() == [edition(0), edition(2)]
    } else {
      expect outcome == ("OK", "OK {edition(1)} start")
      expect listed_editions() == [edition(0), edition(1), edition(2)]
      expect plan("bay") == "OK {edition(2)} switch"
    }
  })
}

test "whatever fails, a confirmed withdrawal of a club's download is kept, and so is the edition" {
  set_time_limit(120s)
  with_bad_edition(() => {
    expect plan("bay") == "OK {edition(1)} start"
    sign_in("operator", connection: "operator-again")
    request = "WITHDRAW {edition(1)}"
    replies = simulate(() => tasks.map(["operator", "operator-again"], name => send(name, request)))
    if not replies.has("OK") { expect ask_afresh("operator", request) == "OK" }

    expect ask_afresh("operator", "EDITIONS").contains(" committed=1 withdrawn\n{edition(2)} ")
    expect ask_afresh("bay", "PLAN 1") == "OK {edition(2)} switch"
  })
}

test "whatever fails, no club starts on an edition once it's said to be withdrawn, or missing" {
  set_time_limit(120s)
  with_bad_edition(() => {
    sign_in("operator", connection: "operator-again")
    request = "WITHDRAW {edition(1)}"
    replies = simulate(() => tasks.map(["operator", "operator-again"], name => send(name, request)))
    expect replies.count(reply => reply == "OK") <= 1

    is_said_to_be_gone = replies.has("OK") or replies.has("ERR missing")
    retry = ask_afresh("operator", request)
    expect retry == "ERR missing" or (retry == "OK" and not is_said_to_be_gone)
    expect ask_afresh("bay", "PLAN 1") == "OK {edition(2)} start"
    expect ask_afresh("operator", "EDITIONS").starts_with("OK 2\n{edition(0)} ")
  })
}

test "whatever fails, a confirmed upload is kept" {
  set_time_limit(120s)
  with_server(() => {
    reply = simulate(() => put("swell"))
    stored = ask_afresh("bay", "GET {hash_of("swell")}")
    expect stored == "OK 5\nswell" or (stored == "ERR missing" and not reply.starts_with("OK"))
  })
}

test "whatever fails, a confirmed GOT or LOST decides whether the club can activate" {
  set_time_limit(120s)
  with_server(() => {
    publish(edition(0), "a")
    _ = plan("bay")
    (request, if_saved, if_dropped) =
      each(("GOT", "OK", "ERR incomplete"), ("LOST", "ERR incomplete", "OK"))
    if request == "LOST" { report_pieces("bay", "a") }
    reply = simulate(() => send("bay", "{request} {hash('a')}"))

    outcome = ask_afresh("bay", "ACTIVATE {edition(0)}")
    expect outcome == if_saved or (outcome == if_dropped and reply != "OK")
  })
}

// ## A club's own view
//
// The rules are about what a club really has, which the server can't see. This club keeps its own
// disk and display, follows README.md, and judges each reply by them.

type Letter = a | b | c | d | e

type Event =
  | publish(Letter, Letter, Letter)
  | publish_many  // Enough to take every earlier edition off offer, and time to delete it.
  | corrupt(Letter)
  | wipe
  | power_cut
  | ask_for_plan
  | fetch_piece
  | repair
  | try_activating

// `bundles` has the letters of each edition, and `target` and `shown` are positions in it.
data Viewer {
  bundles: List<Text> = [],
  disk: Map<Text, Text> = Map(),
  wiped: Set<Text> = Set(),  // The pieces that a wipe took, until the server has been told.
  target: Int? = none,
  switches: Int = 0,
  shown: Int = -1,
}

fn Viewer.publish_next(edit self, letters: Str) {
  publish(edition(@bundles.size), letters)
  @bundles.push(letters)
}

fn Viewer.has_reported(self, name: Str) -> Bool { @disk.has(name) or @wiped.has(name) }

fn Viewer.ask_for_plan(edit self) {
  reply = plan("bay")
  if @shown == @bundles.size - 1 {
    expect reply == "OK current"
    return
  }

  chosen = List.filled_by(@bundles.size, i => edition(i)).find(reply.words().list()[1])
    else panic("it named no published edition: {reply}")
  expect chosen > @shown
  if @target is some(earlier) and earlier != chosen { @switches += 1 }
  expect @switches <= 2

  // WHY names the download, and a new one's missing bytes are those that aren't on the disk.
  reasons = why("bay 1")
  expect reasons.lines()[1].starts_with(edition(chosen))
  if @target != chosen {
    missing = Set.of(@bundles[chosen].char_list()).count(letter => not @has_reported(hash(letter)))
    expect reasons.contains("option {edition(chosen)} missing={missing * 3_600} ")
  }

  @target = chosen
}

// Returns the hashes in the manifest, which has to ask for just the pieces that haven't been
// reported. Any other that isn't on the disk is then reported lost.
fn Viewer.read_manifest(edit self, target: Int) -> List<Text> {
  rows = send("bay", "MANIFEST {edition(target)}").lines()[1..].map(line => line.words().list())
  expect rows.size == @bundles[target].size
  for row in rows {
    expect row[2] == if @has_reported(row[0]) { "held" } else { "needed" }
  }

  for row in rows {
    if @wiped.swap_remove(row[0]) { expect send("bay", "LOST {row[0]}") == "OK" }
  }

  rows.map(row => "{row[0]}")
}

// The club loses its disk, and the server has to tell it all that it knew of where it stood.
fn Viewer.wipe(edit self) {
  @wiped.extend(@disk.keys())
  @disk.clear()
  reconnect("bay")
  active = if @shown < 0 { "none" } else { edition(@shown) }
  download = @target.map(target => edition(target)) else "none"
  expect send("bay", "STATUS") == "OK active={active} download={download} switches={@switches}/2"
}

fn Viewer.fetch_piece(edit self) {
  if @target is some(target) { @fetch_piece_of(target) }
}

// An older display than this may be deleted at any moment. The model's test covers those.
fn Viewer.repair(edit self) {
  if @shown >= max(@bundles.size - 8, 0) { @fetch_piece_of(@shown) }
}

fn Viewer.corrupt(edit self, letter: Char) {
  @disk.swap_remove(hash(letter))
  @wiped.swap_remove(hash(letter))
  expect send("bay", "LOST {hash(letter)}") == "OK"
}

fn Viewer.fetch_piece_of(edit self, number: Int) {
  needed = @read_manifest(number).first_where(name => not @disk.has(name)) else return
  reply = send("bay", "GET {needed}")
  @disk[needed] = reply.strip_prefix("OK 3600\n") else panic("it can't be fetched: {reply}")
  expect send("bay", "GOT {needed}") == "OK"
}

fn Viewer.try_activating(edit self) {
  target = @target else return
  names = @read_manifest(target)
  is_whole = names.all(name => @disk.has(name))
  expect activate("bay", edition(target)) == if is_whole { "OK" } else { "ERR incomplete" }
  if not is_whole { return }

  displayed = names.filter_map(name => @disk.get(name)).join("")
  expect displayed == @bundles[target].char_list().map(letter => piece(letter)).join("")
  @disk.retain((name, _) => names.has(name))
  @wiped.clear()
  @shown = target
  @target = none
  @switches = 0
}

test "a club only shows whole editions, never fetches what it has, and can always finish" (
  events: [Event; 24],
) {
  set_time_limit(120s)
  with_server(() => {
    var viewer = Viewer {}
    viewer.publish_next("abc")
    viewer.ask_for_plan()
    for event in events {
      match event {
        :publish(x, y, z) => viewer.publish_next(x.name + y.name + z.name)
        :publish_many => {
          for _ in 0..8 { viewer.publish_next("y") }
          wait(65m, jumps: 3)
          for name in callers { reconnect(name) }
        }
        :corrupt(letter) => viewer.corrupt(letter.name.char_list()[0])
        :wipe => viewer.wipe()
        :power_cut => restart()
        :ask_for_plan => viewer.ask_for_plan()
        :fetch_piece => viewer.fetch_piece()
        :repair => viewer.repair()
        :try_activating => viewer.try_activating()
      }
    }

    // Whatever it was left with can be finished, and it can then go on to the newest.
    for _ in 0..viewer.bundles.size {
      for _ in 0..3 { viewer.fetch_piece() }
      viewer.try_activating()
      viewer.ask_for_plan()
      if viewer.target is none { break }
    }

    expect viewer.shown == viewer.bundles.size - 1

    // It can then fetch all that it shows again, or mend one piece, and isn't asked for more.
    viewer.wipe()
    for _ in 0..3 { viewer.repair() }
    viewer.corrupt(viewer.bundles[viewer.shown].char_list()[0])
    viewer.repair()
    names = viewer.read_manifest(viewer.shown)
    expect names.all(name => viewer.disk.has(name))
  })
}
