// PUT and PUBLISH, with and without room for them.
import runtime
import server/scenarios { set_disk_fault, write_bytes }
import /src/pieces { hash_of }
import ./harness {
  edition, hash, piece, publish, put, restart, send, send_last, sign_in, with_bad_edition,
  with_server,
}

with scenarios

// ## Pieces

test "a piece is named by its hash" {
  with_server(() => {
    expect put("swell\n") == "OK {hash_of("swell\n")}"
    expect put("swell\n") == "OK {hash_of("swell\n")}"
  })
}

test "the bytes of a piece with a bad size aren't run as commands" {
  with_server(() => {
    size = each("0", "-1", "262145", "x")
    expect send_last("operator", "PUT {size}\nPUT 1\nx") == "ERR bad"
  })
}

test "a full disk is reported, and the piece can be sent again" {
  with_server(() => {
    set_disk_fault(:full)
    expect put("swell") == "ERR full"
    set_disk_fault(:ok)
    expect put("swell") == "OK {hash_of("swell")}"
  })
}

// ## Editions

test "published editions survive a power failure" {
  with_server(() => {
    publish(edition(0), "ab")
    publish(edition(6), "aca")
    restart()
    expect send("operator", "EDITIONS")
      == "OK 2\n{edition(0)} pieces=2 bytes=7200 committed=0\n{edition(6)} pieces=3 bytes=10800 committed=0"
  })
}

test "an edition has to be whole, the newest so far, and not from the future" {
  with_server(() => {
    publish(edition(6), "a")
    expect send("operator", "PUBLISH {edition(7)} {hash('a')} {hash('b')}") == "ERR missing"
    expect send("operator", "PUBLISH {edition(6)} {hash('a')}") == "ERR exists"
    expect send("operator", "PUBLISH {edition(5)} {hash('a')}") == "ERR stale"
    expect send("operator", "PUBLISH 2207-01-01T00:00:00Z {hash('a')}") == "ERR future"
    expect send("operator", "EDITIONS") == "OK 1\n{edition(6)} pieces=1 bytes=3600 committed=0"
  })
}

test "a PUBLISH isn't said to have gone through if other pieces have its name" {
  with_server(() => {
    publish(edition(0), "ab")
    expect put(piece('c')) == "OK {hash('c')}"
    expect send("operator", "PUBLISH {edition(0)} {hash('a')} {hash('c')}") == "ERR taken"
    expect send("operator", "PUBLISH {edition(0)} {hash('a')} {hash('b')}") == "ERR exists"
  })
}

test "an edition has from 1 to 1,000 pieces" {
  with_server(() => {
    publish(edition(0), "a")
    expect send("operator", "PUBLISH {edition(1)}{" {hash('a')}".repeat(1_000)}") == "OK"
    count = each(0, 1_001)
    expect send_last("operator", "PUBLISH {edition(2)}{" {hash('a')}".repeat(count)}") == "ERR bad"
  })
}

test "when memory is full, an upload is refused and its connection stays in step" {
  with_bad_edition(() => {
    runtime.simulate_memory_shortage(true)
    expect put("swell") == "ERR full"
    expect send("operator", "PUBLISH {edition(3)} {hash('c')}") == "ERR full"
    expect send("operator", "PUBLISH {edition(3)}{" {hash('c')}".repeat(1_000)}") == "ERR full"

    // An operator who retries still learns what became of the first try.
    expect send("operator", "PUBLISH {edition(1)} {hash('c')}") == "ERR exists"
    runtime.simulate_memory_shortage(false)
    publish(edition(3), "c")
  })
}

test "when memory is full, uploads that have stalled don't hold up a withdrawal or a club" {
  with_bad_edition(() => {
    for i in 0..6 { sign_in("operator", connection: "stalled-{i}") }

    runtime.simulate_memory_shortage(true)
    for i in 0..6 {
      expect write_bytes("stalled-{i}", "PUT 5\nsw", 1s).bytes().is_empty()
    }

    expect send("operator", "WITHDRAW {edition(1)}\nPUT 5\nsw") == "OK"
      and send("bay", "LOST {hash('a')}") == "OK"

    // One that has had no turn for a minute is turned away.
    reply = write_bytes("stalled-5", "", 1m)
    expect reply.bytes() == "ERR full\n".bytes and reply.is_closed()
    expect write_bytes("stalled-0", "ell", 1s).bytes() == "ERR full\n".bytes
    expect send("stalled-0", "WHY reef") == "OK 0"
  })
}
