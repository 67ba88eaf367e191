// What an operator can ask for.
import server/listener
import ./pieces { PieceSize }
import ./rejection { Rejection }
import ./state { change }

type Command = put(PieceSize)

fn parse(words: [Str]) -> Command? {
  match words {
    ["PUT", size] => :put(try PieceSize.of(try size.parse_digits(10)))
    else => none
  }
}

pub fn respond(edit connection: listener.Connection, words: [Str]) {
  reply = match parse(words) else fail Rejection.bad {
    :put(size) => {
      bytes = connection.read_exact(size)
      "OK {change((state, now) => state.put_piece(bytes, now))}"
    }
  }

  connection.send("{reply}\n")
}
