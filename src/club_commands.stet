// What a club can ask for.
import server/listener
import server/saved_state
import ./editions { EditionId }
import ./pieces { Hash }
import ./planner { Choice, Speed }
import ./reasons
import ./rejection { Rejection }
import ./reply
import ./request { has_verb }
import ./room
import ./state { change, database, State }

type Command =
  | status
  | plan(Speed)
  | manifest(EditionId)
  | get(Hash, offset: Size)
  | got(Hash)
  | lost(Hash)
  | activate(EditionId)

fn parse(words: [Str]) -> Command? {
  match words {
    ["STATUS"] => :status
    ["PLAN", speed] => :plan(try Speed.of(try speed.parse_digits(10)))
    ["MANIFEST", name] => :manifest(try editions.parse_name(name))
    ["GET", hash] => :get(try Hash.of(hash), 0)
    ["GET", hash, offset] => :get(try Hash.of(hash), try Size.of(try offset.parse_digits(10)))
    ["GOT", hash] => :got(try Hash.of(hash))
    ["LOST", hash] => :lost(try Hash.of(hash))
    ["ACTIVATE", name] => :activate(try editions.parse_name(name))
    else => none
  }
}

// Whether these are the protocol's words for a write.
spec fn asks(words: [Str], command: Command) -> Bool {
  match command {
    :plan(speed) => words is ["PLAN", digits] and digits.parse_digits(10) == speed
    :got(hash) => words is ["GOT", given] and given == hash
    :lost(hash) => words is ["LOST", given] and given == hash
    :activate(id) => words is ["ACTIVATE", name] and name == editions.name(id)
    :status | :manifest(_) | :get(_, _) => false
  }
}

spec fn is_write(words: [Str]) -> Bool { words is ["PLAN" | "GOT" | "LOST" | "ACTIVATE", ..] }

spec fn is_reply_for(answer: Choice?, sent: [u8]) -> Bool {
  match answer {
    some(choice) => sent == "OK {editions.name(choice.edition)} {choice.verdict.name}\n".bytes
    none => sent == "OK current\n".bytes
  }
}

pub fn respond(edit connection: listener.Connection, club: Str, words: [Str]) {
  // A club only changes its own record, and only in the way that it asked.
  claim before State.plan(_, name, speed, _) { name == club and asks(words, :plan(speed)) }
  claim before State.gain_piece(_, name, hash) { name == club and asks(words, :got(hash)) }
  claim before State.lose_piece(_, name, hash) { name == club and asks(words, :lost(hash)) }
  claim before State.activate(_, name, id) { name == club and asks(words, :activate(id)) }

  // A write is only confirmed once the store has said that it's on disk.
  claim before listener.Connection.send(_, _) {
    if is_write(words) { saved_state.Database.change returned _ }
  }

  // And only if the change that it asked for was accepted. A club displays a bundle on this word.
  claim before listener.Connection.send(_, _) {
    (if has_verb(words, "GOT") { State.gain_piece returned _ })
      and (if has_verb(words, "LOST") { State.lose_piece returned _ })
      and (if has_verb(words, "ACTIVATE") { State.activate returned _ })
  }

  // The reply to PLAN names the choice that was saved.
  claim before listener.Connection.send(_, sent) {
    if has_verb(words, "PLAN") {
      any State.plan(_, _, _, _) returned answer {
        any change<Choice?>(_, _) returned saved { saved == answer and is_reply_for(saved, sent) }
      }
    }
  }

  text = match parse(words) else fail Rejection.bad {
    :status => {
      saved = database.state().club(club)
      "OK {reasons.situation(saved.active, saved.download)}"
    }
    :plan(speed) => match save_progress((state, now) => state.plan(club, speed, now)) {
      some(choice) => "OK {editions.name(choice.edition)} {choice.verdict.name}"
      none => "OK current"
    }
    :manifest(id) => list_manifest(database.state(), club, id)
    :get(hash, offset) => {
      bytes = database.state().piece_from(hash, offset)
      return connection.send(concat(["OK {bytes.size}\n", bytes]))
    }
    :got(hash) => {
      save_progress((state, _) => state.gain_piece(club, hash))
      "OK"
    }
    :lost(hash) => {
      save_progress((state, _) => state.lose_piece(club, hash))
      "OK"
    }
    :activate(id) => {
      save_progress((state, _) => state.activate(club, id))
      "OK"
    }
  }

  connection.send("{text}\n")
}

// A club's finishing is what frees old editions, so its changes may use the memory that uploads are
// kept out of, and then the store's own reserve.
fn save_progress<T: Copy + Owned>(
  apply: pure fn(edit State, Moment) -> T fails Rejection uses nothing,
) -> T fails Rejection {
  room.save_in_turn(() => change(apply, even_when_full: true)) else fail Rejection.down
}

fn list_manifest(state: State, club: Str, id: EditionId) -> Text {
  held = state.club(club).held
  reply.listing(state.edition(id).manifest.map(piece => {
    "{piece.hash} {piece.size} {if held.has(piece.hash) { "held" } else { "needed" }}"
  }))
}
