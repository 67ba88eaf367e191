// What a club can ask for.
import server/listener
import ./editions { IssueTime }
import ./pieces { Hash }
import ./planner { Speed }
import ./rejection { Rejection }
import ./reply
import ./state { change, database, State }

type Command =
  | plan(Speed)
  | manifest(IssueTime)
  | get(Hash, offset: Size)
  | got(Hash)
  | lost(Hash)
  | activate(IssueTime)

fn parse(words: [Str]) -> Command? {
  match words {
    ["PLAN", speed] => :plan(try Speed.of(try speed.parse_digits(10)))
    ["MANIFEST", name] => :manifest(try editions.parse_name(name))
    ["GET", hash] => :get(try Hash.of(hash), 0)
    ["GET", hash, offset] => :get(try Hash.of(hash), try Size.of(try offset.parse_digits(10)))
    ["GOT", hash] => :got(try Hash.of(hash))
    ["LOST", hash] => :lost(try Hash.of(hash))
    ["ACTIVATE", name] => :activate(try editions.parse_name(name))
    else => none
  }
}

pub fn respond(edit connection: listener.Connection, club: Str, words: [Str]) {
  text = match parse(words) else fail Rejection.bad {
    :plan(speed) => match change((state, now) => state.plan(club, speed, now)) {
      some(choice) => "OK {editions.name(choice.edition)} {choice.verdict.name}"
      none => "OK current"
    }
    :manifest(issued) => list_manifest(database.state(), club, issued)
    :get(hash, offset) => {
      bytes = database.state().piece_from(hash, offset)
      return connection.send(concat(["OK {bytes.size}\n", bytes]))
    }
    :got(hash) => {
      change((state, _) => state.gain_piece(club, hash))
      "OK"
    }
    :lost(hash) => {
      change((state, _) => state.lose_piece(club, hash))
      "OK"
    }
    :activate(issued) => {
      change((state, _) => state.activate(club, issued))
      "OK"
    }
  }

  connection.send("{text}\n")
}

fn list_manifest(state: State, club: Str, issued: IssueTime) -> Text {
  held = state.club(club).held
  reply.listing(state.edition(issued).manifest.map(piece => {
    "{piece.hash} {piece.size} {if held.has(piece.hash) { "held" } else { "needed" }}"
  }))
}
