// These tests run the real main on a simulated network, disk and clock.
import server/scenarios { checkpoint, send_sigterm, set_disk_fault, write_bytes }
import ./pieces { hash_of }

with scenarios

// Each caller's name is also the name of its connection.
fn token_of(name: Str) -> Text { "{name}-0123456789abcdef" }

fn with_server(scenario: fn()) {
  settings = ["--listen", "127.0.0.1:8090", "OPERATORS=operator:{token_of("operator")}"]
  scenarios.run(main, settings: settings.map(setting => setting[..]), () => {
    sign_in("operator")
    scenario()
  })
}

// Sends a request on the named connection, which stays open. Returns the reply, which is empty if
// there wasn't one.
fn send(connection: Str, request: Str) -> Text {
  write_bytes(connection, "{request}\n", 10s).bytes().utf8_lossy().trim_end()
}

// Returns the reply to a request that has to end its connection.
fn send_last(connection: Str, request: Str) -> Text {
  reply = write_bytes(connection, "{request}\n", 10s)
  expect reply.is_closed()
  reply.bytes().utf8_lossy().trim_end()
}

fn sign_in(name: Str) { expect send(name, "OPERATOR {token_of(name)}") == "OK" }

fn put(piece: Str) -> Text {
  write_bytes("operator", "PUT {piece.size}\n{piece}", 10s).bytes().utf8_lossy().trim_end()
}

// ## Connections

test "nothing is allowed without the right token" {
  with_server(() => {
    expect send_last("a", "PUT 1\nx") == "ERR bad"
    expect send_last("b", "OPERATOR guess\nPUT 1\nx") == "ERR denied"
    expect send_last("c", "OPERATOR {"x".repeat(2_000)}") == "ERR bad"
  })
}

test "a shutdown doesn't wait for an idle caller" {
  with_server(() => {
    since = checkpoint()
    send_sigterm()
    expect since.exit_codes() == [0]
    expect checkpoint().at - since.at < 1000
  })
}

// ## Pieces

test "a piece is named by its hash" {
  with_server(() => {
    expect put("swell\n") == "OK {hash_of("swell\n")}"
    expect put("swell\n") == "OK {hash_of("swell\n")}"
  })
}

test "the bytes of a piece with a bad size aren't run as commands" {
  with_server(() => {
    size = each("0", "-1", "262145", "x")
    expect send_last("operator", "PUT {size}\nPUT 1\nx") == "ERR bad"
  })
}

test "a full disk is reported, and the piece can be sent again" {
  with_server(() => {
    set_disk_fault(:full)
    expect put("swell") == "ERR full"
    set_disk_fault(:ok)
    expect put("swell") == "OK {hash_of("swell")}"
  })
}
