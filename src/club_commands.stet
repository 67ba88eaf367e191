// What a club can ask for.
import server/listener
import ./editions { IssueTime }
import ./pieces { Hash }
import ./planner { Choice, Speed }
import ./rejection { Rejection }
import ./reply
import ./state { change, database, State }

type Command =
  | plan(Speed)
  | manifest(IssueTime)
  | get(Hash, offset: Size)
  | got(Hash)
  | lost(Hash)
  | activate(IssueTime)

fn parse(words: [Str]) -> Command? {
  match words {
    ["PLAN", speed] => :plan(try Speed.of(try speed.parse_digits(10)))
    ["MANIFEST", name] => :manifest(try editions.parse_name(name))
    ["GET", hash] => :get(try Hash.of(hash), 0)
    ["GET", hash, offset] => :get(try Hash.of(hash), try Size.of(try offset.parse_digits(10)))
    ["GOT", hash] => :got(try Hash.of(hash))
    ["LOST", hash] => :lost(try Hash.of(hash))
    ["ACTIVATE", name] => :activate(try editions.parse_name(name))
    else => none
  }
}

spec fn asks_for_plan(words: [Str]) -> Bool { words is ["PLAN", ..] }

spec fn is_plan_at(words: [Str], speed: Speed) -> Bool {
  words is [_, digits] and digits.parse_digits(10) == speed
}

spec fn is_reply_for(answer: Choice?, sent: [u8]) -> Bool {
  match answer {
    some(choice) => sent == "OK {editions.name(choice.edition)} {choice.verdict.name}\n".bytes
    none => sent == "OK current\n".bytes
  }
}

pub fn respond(edit connection: listener.Connection, club: Str, words: [Str]) {
  // The reply to PLAN names the choice that was saved for this club, at the speed that it gave.
  claim before listener.Connection.send(_, sent) {
    if asks_for_plan(words) {
      any State.plan(_, name, speed, _) returned answer {
        name == club and is_plan_at(words, speed) and any change<Choice?>(_, _) returned saved {
          saved == answer and is_reply_for(saved, sent)
        }
      }
    }
  }

  text = match parse(words) else fail Rejection.bad {
    :plan(speed) => match save_progress((state, now) => state.plan(club, speed, now)) {
      some(choice) => "OK {editions.name(choice.edition)} {choice.verdict.name}"
      none => "OK current"
    }
    :manifest(issued) => list_manifest(database.state(), club, issued)
    :get(hash, offset) => {
      bytes = database.state().piece_from(hash, offset)
      return connection.send(concat(["OK {bytes.size}\n", bytes]))
    }
    :got(hash) => {
      save_progress((state, _) => state.gain_piece(club, hash))
      "OK"
    }
    :lost(hash) => {
      save_progress((state, _) => state.lose_piece(club, hash))
      "OK"
    }
    :activate(issued) => {
      save_progress((state, _) => state.activate(club, issued))
      "OK"
    }
  }

  connection.send("{text}\n")
}

// A club's changes are small, and its finishing is what frees old editions. So they go through even
// when uploads have filled the server.
fn save_progress<T: Copy + Owned>(
  apply: pure fn(edit State, Moment) -> T fails Rejection uses nothing,
) -> T fails Rejection {
  change(apply, even_when_full: true)
}

fn list_manifest(state: State, club: Str, issued: IssueTime) -> Text {
  held = state.club(club).held
  reply.listing(state.edition(issued).manifest.map(piece => {
    "{piece.hash} {piece.size} {if held.has(piece.hash) { "held" } else { "needed" }}"
  }))
}
