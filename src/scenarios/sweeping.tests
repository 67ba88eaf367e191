// What a sweep deletes, and what it keeps.
import runtime
import server/scenarios { checkpoint, set_disk_fault, wait }
import ./harness {
  activate, edition, finish_download, hash, is_stored, listed_editions, north, piece, plan, publish,
  put, send, with_server,
}

with scenarios

test "an old edition and its pieces stay until the last club that's committed to it lets go" {
  with_server(() => {
    publish(edition(0), "ab")
    for club in ["bay", "reef"] { _ = plan(club) }
    for number in 1..=9 { publish(edition(number), "ac") }
    wait(90m, jumps: 5)
    expect is_stored(edition(0)) and not is_stored(edition(1)) and is_stored(edition(2))

    finish_download("bay", edition(0), "ab")
    wait(2m)
    expect send("operator", "EDITIONS").contains("{edition(0)} pieces=2 bytes=7200 committed=1")
    expect send("reef", "GET {hash('b')} 3599") == "OK 1\nb"

    expect plan("reef") == "OK {edition(9)} skip"
    wait(2m)
    expect not is_stored(edition(0))
    expect send("reef", "GET {hash('b')}") == "ERR missing"
    expect send("reef", "GET {hash('a')} 3599") == "OK 1\na"
    expect activate("bay", edition(0)) == "ERR already"
  })
}

test "a sweep that fails is named in the log, and a later one does its work" {
  with_server(() => {
    for number in 0..=8 { publish(edition(number), "a") }
    since = checkpoint()
    set_disk_fault(:full)
    wait(90s)
    expect is_stored(edition(0)) and since.was_logged("a sweep failed")

    set_disk_fault(:ok)
    wait(1m)
    expect not is_stored(edition(0))
  })
}

type SeriesSize = Int where 1 <= it <= 40

// Sends all of the requests at once, so that they arrive between two sweeps.
fn publish_backlog(names: [Text]) {
  requests = names.map(name => "PUBLISH {name} {hash('a')}\n").join("")
  wanted = "OK\n".repeat(names.size)
  replies =
    scenarios.write_bytes_until("operator", requests, 10s, it => it.bytes().size >= wanted.size)
  expect replies.bytes() == wanted.bytes
}

test "a sweep clears any backlog, even when memory is full, and deletes nothing else" (
  sizes: [SeriesSize; 3],
  is_full: Bool,
) {
  set_time_limit(120s)
  with_server(() => {
    publish(edition(0), "a")
    expect plan("bay") == "OK {edition(0)} start"
    var kept: List<Text> = [edition(0)]
    for i, prefix in ["", "east/", "north/"] {
      names = List.filled_by(sizes[i], number => prefix + edition(1 + number))
      publish_backlog(names)
      kept.extend(names.last_items(8))
    }

    runtime.simulate_memory_shortage(is_full)
    wait(1m)
    expect listed_editions() == kept
  })
}

test "a backlog that outlasts several sweeps doesn't hold up another region's" {
  with_server(() => {
    expect put(piece('a')) == "OK {hash('a')}"

    // These count back from edition 0, since 400 later ones would reach into the future.
    backlog = List.filled_by(400, i => edition(i - 400))
    publish_backlog(backlog + List.filled_by(9, i => north(i)))
    set_disk_fault(:slow(2s))
    wait(80s)
    expect listed_editions().last_items(9) == [backlog[399]] + List.filled_by(8, i => north(1 + i))

    // This one falls due while main's are still going.
    expect send("operator", "PUBLISH {north(9)} {hash('a')}") == "OK"
    wait(70s)
    expect not is_stored(north(1)) and is_stored(backlog[300])

    wait(4m)
    expect listed_editions().size == 16
  })
}
