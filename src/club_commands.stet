// What a club can ask for.
import server/listener
import ./editions { IssueTime }
import ./pieces { Hash }
import ./rejection { Rejection }
import ./reply
import ./state { database, State }

type Command = manifest(IssueTime) | get(Hash, offset: Size)

fn parse(words: [Str]) -> Command? {
  match words {
    ["MANIFEST", name] => :manifest(try editions.parse_name(name))
    ["GET", hash] => :get(try Hash.of(hash), 0)
    ["GET", hash, offset] => :get(try Hash.of(hash), try Size.of(try offset.parse_digits(10)))
    else => none
  }
}

pub fn respond(edit connection: listener.Connection, words: [Str]) {
  text = match parse(words) else fail Rejection.bad {
    :manifest(issued) => list_manifest(database.state(), issued)
    :get(hash, offset) => {
      bytes = database.state().piece_from(hash, offset)
      return connection.send(concat(["OK {bytes.size}\n", bytes]))
    }
  }

  connection.send("{text}\n")
}

fn list_manifest(state: State, issued: IssueTime) -> Text {
  reply.listing(state.edition(issued).manifest.map(piece => "{piece.hash} {piece.size}"))
}
