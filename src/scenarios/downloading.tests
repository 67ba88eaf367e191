// How a club fetches a bundle, activates it and repairs it.
import server/scenarios { set_disk_fault, wait }
import ./harness {
  activate, edition, finish_download, hash, piece, plan, publish, put, reconnect, report_pieces,
  restart, send, send_last, why, with_club_showing, with_server,
}

with scenarios

// ## Fetching

test "a club reads a manifest and its pieces, and can resume one partway" {
  with_server(() => {
    publish(edition(0), "aba")
    expect send("bay", "MANIFEST {edition(0)}")
      == "OK 3\n{hash('a')} 3600 needed\n{hash('b')} 3600 needed\n{hash('a')} 3600 needed"
    expect send("bay", "GET {hash('b')}") == "OK 3600\n{piece('b')}"
    expect send("bay", "GET {hash('b')} 3597") == "OK 3\nbbb"
    expect send("bay", "GET {hash('b')} 3600") == "OK 0"
    expect send("bay", "GET {hash('b')} 3601") == "ERR range"
    expect send("bay", "GET {hash('c')}") == "ERR missing"
  })
}

// ## Downloading and activating

test "a club can only activate once it holds every piece" {
  with_server(() => {
    expect plan("bay") == "ERR empty"
    publish(edition(0), "ab")
    expect activate("bay", edition(0)) == "ERR unwanted"
    expect plan("bay") == "OK {edition(0)} start"
    report_pieces("bay", "a")
    expect activate("bay", edition(0)) == "ERR incomplete"

    report_pieces("bay", "b")
    expect send("bay", "LOST {hash('a')}") == "OK"
    expect activate("bay", edition(0)) == "ERR incomplete"

    report_pieces("bay", "a")
    expect activate("reef", edition(0)) == "ERR unwanted"
    expect activate("bay", edition(0)) == "OK"
    expect activate("bay", edition(0)) == "ERR already"
    expect plan("bay") == "OK current"
  })
}

test "unchanged pieces are reused, even after a power failure, and a club can't go back" {
  with_server(() => {
    publish(edition(0), "ab")
    _ = plan("bay")
    finish_download("bay", edition(0), "ab")
    publish(edition(6), "ac")
    expect send("bay", "GOT {hash('c')}") == "ERR unwanted"
    _ = plan("bay")

    restart()
    expect send("bay", "MANIFEST {edition(6)}")
      == "OK 2\n{hash('a')} 3600 held\n{hash('c')} 3600 needed"
    report_pieces("bay", "b")
    expect put(piece('d')) == "OK {hash('d')}"
    expect send("bay", "GOT {hash('d')}") == "ERR unwanted"
    finish_download("bay", edition(6), "c")
    expect activate("bay", edition(0)) == "ERR unwanted"
  })
}

test "a club is refused while the disk is full, and can finish once there's room" {
  with_server(() => {
    publish(edition(0), "ab")
    _ = plan("bay")
    report_pieces("bay", "a")
    set_disk_fault(:full)
    expect plan("reef") == "ERR full"
    expect send("bay", "GET {hash('b')} 3599") == "OK 1\nb"
    expect send("bay", "GOT {hash('b')}") == "ERR full"

    set_disk_fault(:ok)
    finish_download("bay", edition(0), "b")
  })
}

// ## Repairing

test "LOST from a club that has asked for nothing is accepted, and doesn't list it in CLUBS" {
  with_server(() => {
    expect put(piece('a')) == "OK {hash('a')}"
    expect send("bay", "LOST {hash('a')}") == "OK"
    expect send("operator", "CLUBS") == "OK 0"
  })
}

test "a club repairs the bundle that it shows, and the next choice counts that piece as held" {
  with_club_showing(() => {
    expect send("bay", "LOST {hash('a')}") == "OK"
    expect plan("bay") == "OK current"
    report_pieces("bay", "a")
    expect send("operator", "CLUBS").ends_with(" download=none switches=0/2 held=2")
    expect send("bay", "GOT {hash('c')}") == "ERR unwanted"

    restart()
    publish(edition(1), "ac")
    expect plan("bay") == "OK 2027-01-01T06:00:00Z start"
    expect why("bay 1").contains(" missing=3600 ")
  })
}

test "a repair during a download doesn't complete it, and is dropped when the club activates" {
  with_club_showing(() => {
    publish(edition(1), "bc")
    expect plan("bay") == "OK {edition(1)} start"
    expect send("bay", "LOST {hash('a')}") == "OK"
    report_pieces("bay", "a")
    expect activate("bay", edition(1)) == "ERR incomplete"
    finish_download("bay", edition(1), "c")
    expect send("operator", "CLUBS").ends_with(" held=2")
    expect send("bay", "GOT {hash('a')}") == "ERR unwanted"
  })
}

test "a displayed edition can still be deleted, and then can't be repaired" {
  with_club_showing(() => {
    expect send("bay", "LOST {hash('a')}") == "OK"
    for number in 1..=8 { publish(edition(number), "c") }
    wait(2m)
    expect send("bay", "MANIFEST {edition(0)}") == "ERR missing"
    expect send("bay", "GOT {hash('a')}") == "ERR unwanted"
  })
}

test "a club whose machine was wiped learns from STATUS what to fetch" {
  with_club_showing(() => {
    expect send("reef", "STATUS") == "OK active=none download=none switches=0/2"
    expect send("operator", "CLUBS").starts_with("OK 1\nbay ")

    reconnect("bay")
    expect plan("bay") == "OK current"
    expect send("bay", "STATUS") == "OK active={edition(0)} download=none switches=0/2"
    for letter in "ab".chars { expect send("bay", "LOST {hash(letter)}") == "OK" }
    expect send("bay", "MANIFEST {edition(0)}").count(" needed") == 2
    report_pieces("bay", "ab")

    publish(edition(1), "ac")
    expect plan("bay") == "OK {edition(1)} start"
    expect send("bay", "STATUS") == "OK active={edition(0)} download={edition(1)} switches=0/2"
    expect send_last("bay", "STATUS reef") == "ERR bad"
    expect send_last("operator", "STATUS") == "ERR bad"
  })
}
