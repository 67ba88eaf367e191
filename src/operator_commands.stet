// What an operator can ask for.
import server/listener
import ./editions { IssueTime }
import ./pieces { Hash, PieceSize }
import ./rejection { Rejection }
import ./reply
import ./state { change, database, State }

type Command = put(PieceSize) | publish(IssueTime, List<Hash>) | editions

fn parse(words: [Str]) -> Command? {
  match words {
    ["PUT", size] => :put(try PieceSize.of(try size.parse_digits(10)))
    ["PUBLISH", name, _, ..] =>
      :publish(try editions.parse_name(name), try parse_hashes(words[2..]))
    ["EDITIONS"] => :editions
    else => none
  }
}

fn parse_hashes(words: [Str]) -> List<Hash>? {
  if words.size > editions.max_pieces { return none }
  var hashes = List<Hash>()
  for word in words { hashes.push(try Hash.of(word)) }
  hashes
}

pub fn respond(edit connection: listener.Connection, words: [Str]) {
  text = match parse(words) else fail Rejection.bad {
    :put(size) => {
      bytes = connection.read_exact(size)
      "OK {change((state, now) => state.put_piece(bytes, now))}"
    }
    :publish(issued, hashes) => {
      change((state, now) => state.publish(issued, hashes, now))
      "OK"
    }
    :editions => list_editions(database.state())
  }

  connection.send("{text}\n")
}

fn list_editions(state: State) -> Text {
  reply.listing(state.issue_times().map(issued => {
    manifest = state.edition(issued).manifest
    "{editions.name(issued)} pieces={manifest.size} bytes={manifest.sum(piece => piece.size)}"
  }))
}
