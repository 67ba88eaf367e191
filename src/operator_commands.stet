// What an operator can ask for.
import server/config
import server/listener
import server/saved_state
import ./editions { EditionId }
import ./pieces { Hash, PieceSize }
import ./reasons
import ./regions { main_region, Region }
import ./rejection { Rejection }
import ./reply
import ./request { has_verb }
import ./room
import ./state { change, database, State }
import ./uploads

const usual_decision_count = 10

type Command =
  | put(PieceSize)
  | publish(EditionId, List<Hash>)
  | withdraw(EditionId)
  | assign(club: Text, region: Region)
  | editions
  | clubs
  | regions
  | why(club: Text, count: Size)

fn parse(words: [Str]) -> Command? {
  match words {
    ["PUT", size] => :put(try PieceSize.of(try size.parse_digits(10)))
    ["PUBLISH", name, _, ..] =>
      :publish(try editions.parse_name(name), try parse_hashes(words[2..]))
    ["WITHDRAW", name] => :withdraw(try editions.parse_name(name))
    ["ASSIGN", club, region] => :assign(try club.percent_decode(), try Region.of(region))
    ["EDITIONS"] => :editions
    ["CLUBS"] => :clubs
    ["REGIONS"] => :regions
    ["WHY", club] => :why(try club.percent_decode(), usual_decision_count)
    ["WHY", club, count] => :why(try club.percent_decode(), try Size.of(try count.parse_digits(10)))
    else => none
  }
}

fn parse_hashes(words: [Str]) -> List<Hash>? {
  if words.size > editions.max_pieces { return none }
  var hashes = List<Hash>()
  for word in words { hashes.push(try Hash.of(word)) }
  hashes
}

spec fn is_write(words: [Str]) -> Bool { words is ["PUT" | "PUBLISH" | "WITHDRAW" | "ASSIGN", ..] }

spec fn asks_to_withdraw(words: [Str], id: EditionId) -> Bool {
  words is ["WITHDRAW", name] and name == editions.name(id)
}

spec fn asks_to_assign(words: [Str], club: Str, region: Region) -> Bool {
  words is ["ASSIGN", spelled, named] and spelled.percent_decode() == club and named == region
}

spec fn asks_to_publish(words: [Str], id: EditionId, hashes: [Hash]) -> Bool {
  words is ["PUBLISH", name, ..]
    and name == editions.name(id)
    and hashes.size == words.size - 2
    and every i in 0..hashes.size { hashes[i] == words[i + 2] }
}

pub fn respond(edit connection: listener.Connection, known_clubs: config.Tokens, words: [Str]) {
  // A write is only confirmed once the store has said that it's on disk.
  claim before listener.Connection.send(_, _) {
    if is_write(words) { saved_state.Database.change returned _ }
  }

  // And only if the change that it asked for was accepted.
  claim before listener.Connection.send(_, _) {
    (if has_verb(words, "PUT") { State.put_piece returned _ })
      and (if has_verb(words, "PUBLISH") { State.publish returned _ })
      and (if has_verb(words, "WITHDRAW") { State.withdraw returned _ })
      and (if has_verb(words, "ASSIGN") { State.assign returned _ })
  }

  // No upload is accepted into the memory that's kept for clubs.
  claim before listener.Connection.send(_, _) {
    if words is ["PUT" | "PUBLISH", ..] { last room.is_full_for_uploads() returned false }
  }

  // An edition is published under the name that was given, with those pieces in that order.
  claim before State.publish(_, id, hashes, _) { asks_to_publish(words, id, hashes) }

  // Only the edition that was named is withdrawn.
  claim before State.withdraw(_, id) { asks_to_withdraw(words, id) }

  // Only the club that was named is moved, and to the region that was named.
  claim before State.assign(_, club, region) { asks_to_assign(words, club, region) }

  text = match parse(words) else fail Rejection.bad {
    :put(size) => uploads.save(:piece(connection.read_exact(size)))
    :publish(id, hashes) => uploads.save(:edition(id, hashes))
    :withdraw(id) => {
      change((state, _) => state.withdraw(id), even_when_full: true)
      "OK"
    }
    :assign(club, region) => {
      if not known_clubs.has(club) { fail Rejection.missing }

      // A move adds one small row at most, so it goes through even when uploads have filled the
      // server.
      change((state, _) => state.assign(club, region), even_when_full: true)
      "OK"
    }
    :editions => list_editions(database.state())
    :clubs => list_clubs(database.state())
    :regions => list_regions(database.state())
    :why(club, count) => {
      saved = database.state()
      if not known_clubs.has(club) and not saved.has_decisions(club) { fail Rejection.missing }
      decisions = saved.latest_decisions(club, count)
      reply.listing(decisions.flat_map(decision => reasons.explain(decision)))
    }
  }

  connection.send("{text}\n")
}

fn list_editions(state: State) -> Text {
  ids = state.regions().flat_map(region => state.series(region))
  reply.listing(ids.map(id => {
    manifest = state.edition(id).manifest
    size = "pieces={manifest.size} bytes={manifest.sum(piece => piece.size)}"
    mark = if state.is_withdrawn(id) { " withdrawn" } else { "" }
    "{editions.name(id)} {size} committed={state.committed_clubs(id)}{mark}"
  }))
}

fn list_clubs(state: State) -> Text {
  reply.listing(state.all_clubs().map(((name, club)) => {
    region = if club.region == main_region { "" } else { " region={club.region}" }
    "{as_word(name)} {reasons.situation(club.active, club.download)} held={club.held.size}{region}"
  }))
}

fn list_regions(state: State) -> Text {
  var displays = Map<Region, List<EditionId?>>()
  for (_, club) in state.all_clubs() { displays.get_or_insert(club.region, []).push(club.active) }
  reply.listing(state.regions().map(region => {
    newest = state.newest_in(region) else panic("a region has an edition")
    shown = displays.get(region) else []
    behind = shown.count(active => active != newest)
    "{region} newest={editions.name(newest)} clubs={shown.size} behind={behind}"
  }))
}

// Spells a club's name as WHY reads it. The settings allow no separator in a name but a space.
fn as_word(name: Str) -> Text { name.replace("%", "%25").replace(" ", "%20") }

expect as_word("Byron Bay") == "Byron%20Bay"
expect as_word("Māhia's") == "Māhia's"
