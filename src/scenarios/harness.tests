// The helpers that this folder's tests share. Those tests run the real main on a simulated network,
// disk and clock. A helper that only one file needs is in that file, above its first use.
import codec
import tasks
import time
import server/scenarios { power_loss, start, write_bytes }
import /src/main
import /src/pieces { hash_of }

// ## The server and its connections

// Each caller's name is also the name of its connection.
pub const callers: List<Text> = ["operator", "bay", "reef"]

// A token has to be one word, whatever is in the name.
pub fn token_of(name: Str) -> Text { "{codec.hex(name)}-0123456789abcdef" }

pub fn with_server(scenario: fn()) {
  operators = "OPERATORS=operator:{token_of("operator")}"
  clubs = "CLUBS=bay:{token_of("bay")},reef:{token_of("reef")}"
  scenarios.run(main.main, settings: ["--listen", "127.0.0.1:8090", operators, clubs], () => {
    for name in callers { sign_in(name) }
    scenario()
  })
}

// Sends a request on the named connection, which stays open. Returns the reply, which is empty if
// there wasn't one.
pub fn send(connection: Str, request: Str) -> Text {
  write_bytes(connection, "{request}\n", 10s).bytes().utf8_lossy().trim_end()
}

// Returns the reply to a request that has to end its connection.
pub fn send_last(connection: Str, request: Str) -> Text {
  reply = write_bytes(connection, "{request}\n", 10s)
  expect reply.is_closed()
  reply.bytes().utf8_lossy().trim_end()
}

// Signs a caller in, on the connection that has its name unless another is given.
pub fn sign_in(caller: Str, connection: Str? = none) {
  role = if caller == "operator" { "OPERATOR" } else { "CLUB" }
  expect send(connection else caller, "{role} {token_of(caller)}") == "OK"
}

pub fn reconnect(name: Str) {
  scenarios.close(name)
  sign_in(name)
}

// Signs the bay club in this many more times, all at once. Returns the connections' names.
pub fn join_as_bay(count: Int) -> List<Text> {
  names = List.filled_by(count, i => "bay-{i}")
  _ = tasks.map(names, name => sign_in("bay", connection: name))
  names
}

// Signs in on a new connection, since a fault may have ended the old one.
pub fn ask_afresh(name: Str, request: Str) -> Text {
  sign_in(name, connection: "{name}-afresh")
  reply = send("{name}-afresh", request)
  scenarios.close("{name}-afresh")
  reply
}

pub fn restart() {
  power_loss()
  start([])
  for name in callers { reconnect(name) }
}

// Starts the server again with just these clubs in its settings, and signs the operator in.
pub fn restart_with_clubs(names: [Text]) {
  power_loss()
  start(["CLUBS={names.map(name => "{name}:{token_of(name)}").join(",")}"])
  reconnect("operator")
}

// ## Editions and pieces

// Editions are numbered. Edition 0 was issued at 2027-01-01T00:00:00Z, and they're six hours apart.
// A scenario begins on 2027-03-01, so the numbers past 237 are in the future.
pub fn edition(number: Int) -> Text {
  "{time.Timestamp.of(Moment.from_seconds(1_798_761_600) + 6h * number)}"
}

pub fn north(number: Int) -> Text { "north/{edition(number)}" }

pub fn east(number: Int) -> Text { "east/{edition(number)}" }

// A piece is one letter, repeated. A small letter's takes an hour at 1 byte a second, and a
// capital's takes 12 hours at 5 bytes a second.
pub fn piece(letter: Char) -> Text {
  "{letter}".repeat(if letter is 'A'..='Z' { 216_000 } else { 3_600 })
}

pub fn hash(letter: Char) -> Text { hash_of(piece(letter)) }

// ## The operator's requests

pub fn put(contents: Str) -> Text {
  write_bytes("operator", "PUT {contents.size}\n{contents}", 10s).bytes().utf8_lossy().trim_end()
}

// Returns the reply to PUBLISH. This is for pieces that no letter stands for.
pub fn upload_and_publish(name: Str, contents: [Text]) -> Text {
  hashes = contents.map(each => hash_of(each))
  for i, each in contents { expect put(each) == "OK {hashes[i]}" }
  send("operator", "PUBLISH {name} {hashes.join(" ")}")
}

// Uploads a piece for each letter, and returns the reply to PUBLISH.
pub fn try_publishing(name: Str, letters: Str) -> Text {
  upload_and_publish(name, letters.char_list().map(letter => piece(letter)))
}

pub fn publish(name: Str, letters: Str) { expect try_publishing(name, letters) == "OK" }

// Publishes editions with one piece each, of 12 hours at 1 byte a second. Two are a little smaller.
pub fn publish_unrelated(first: Int, last: Int) {
  for number in first..=last {
    size = match number {
      6 => 36_000
      8 => 39_600
      else => 43_200
    }

    expect upload_and_publish(edition(number), [number.zero_pad(2).repeat(size / 2)]) == "OK"
  }
}

pub fn withdraw(name: Str) -> Text { send("operator", "WITHDRAW {name}") }

pub fn assign(club: Str, region: Str) { expect send("operator", "ASSIGN {club} {region}") == "OK" }

pub fn listed_editions() -> List<Text> {
  send("operator", "EDITIONS").lines()[1..].map(line => "{line.cut(' ').0}")
}

pub fn is_stored(name: Str) -> Bool { listed_editions().has(name) }

// ## A club's requests

pub fn plan(club: Str, speed: Int = 1) -> Text { send(club, "PLAN {speed}") }

pub fn report_pieces(club: Str, letters: Str) {
  for letter in letters.chars { expect send(club, "GOT {hash(letter)}") == "OK" }
}

pub fn activate(club: Str, name: Str) -> Text { send(club, "ACTIVATE {name}") }

// Reports the pieces that are left, and activates the edition.
pub fn finish_download(club: Str, name: Str, letters: Str) {
  report_pieces(club, letters)
  expect activate(club, name) == "OK"
}

// ## Reading WHY

// Returns the reply to WHY, without the time of each decision.
pub fn why(arguments: Str) -> Text {
  lines = send("operator", "WHY {arguments}")
    .lines()
    .map(line => if line.starts_with("at ") { line[25..] } else { line })
  lines.join("\n")
}

// The bay club's latest record, without the line on its situation.
pub fn latest_record() -> List<Text> {
  lines = why("bay 1").lines().map(line => "{line.trim()}")
  [lines[1]] + lines[3..]
}

// The editions that the bay club's latest record compares.
pub fn latest_options() -> List<Text> {
  latest_record()[1..].map(line => "{line.words().list()[1]}")
}

// The window of the bay club's latest choice, and each option's lag, oldest edition first.
pub fn latest_figures() -> (Text, Text) {
  lines = why("bay 1").lines().map(line => line.words().list())
  window = lines[2].last_items(2).join(" ")
  (window, lines[3..].map(words => words[words.size - 1].trim_prefix("lag=")).join(" "))
}

// ## Starting points

// The bay club has activated edition 0, which is the pieces a and b.
pub fn with_club_showing(scenario: fn()) {
  with_server(() => {
    publish(edition(0), "ab")
    _ = plan("bay")
    finish_download("bay", edition(0), "ab")
    scenario()
  })
}

// Edition 1 is a bad one, which the bay club would be told to start, and edition 2 corrects it.
pub fn with_bad_edition(scenario: fn()) {
  with_club_showing(() => {
    publish(edition(1), "c")
    publish(edition(2), "cde")
    scenario()
  })
}
