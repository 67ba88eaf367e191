// The stored data, and the changes that can be made to it.
part state_lemmas, state_pieces, state_publishing, state_rules, state_series, state_sweep

import error
import server/rules
import server/saved_state
import server/store
import ./clubs { Club, max_switches }
import ./editions { Edition, EditionId, has_piece, IssueTime, Manifest, Piece }
import ./pieces { Hash }
import ./planner { Choice, Speed }
import ./reasons { Decision }
import ./regions { main_region, Region }
import ./rejection { Rejection }

const decisions_kept_per_club = 1_000

data StoredPiece { bytes: List<u8>, uploaded_at: Moment }
  where 1 <= bytes.size <= pieces.max_piece_size

// Setting the flag adds nothing to memory, so the store allows it however full that is.
data StoredEdition { manifest: Manifest, is_withdrawn: Bool = false }

data EditionIndexes { piece: store.Index<Hash> }

EditionIndexes is store.Indexes<EditionId, StoredEdition> {
  fn add_keys(edit self, _id: EditionId, edition: StoredEdition) {
    claim every hash: Hash {
      @piece.has(hash)
        == ((old @piece).has(hash) or any piece in edition.manifest { piece.hash == hash })
    }

    for piece in edition.manifest { @piece.add(piece.hash) }
  }
}

data ClubIndexes { download: store.Index<EditionId> }

ClubIndexes is store.Indexes<Text, Club> {
  fn add_keys(edit self, _name: Text, club: Club) {
    if club.download is some(download) { @download.add(download.edition) }
  }
}

pub type State {
  pieces: store.Table<Hash, StoredPiece> = store.Table(),
  editions: store.Table<EditionId, StoredEdition, store.InMemory, EditionIndexes> = store.Table(),
  clubs: store.Table<Text, Club, store.InMemory, ClubIndexes> = store.Table(),

  // Each club's decisions are numbered from 1.
  decisions: store.Table<(Text, Int), Decision> = store.Table(),
}

pub fn State.new() -> State { State {} }

pub State is store.Tables { editions as store.key_version(2, by: key_in_main) }

fn key_in_main(issued: IssueTime) -> EditionId? { editions.in_main(issued) }

pub const database = saved_state.Database<State>.new()

// Runs `apply` on a draft of the State, and waits until its edits are on disk. If it's rejected,
// they're discarded.
pub fn change<T: Copy + Owned>(
  apply: pure fn(edit State, Moment) -> T fails Rejection uses nothing,
  even_when_full: Bool = false,
) -> T fails Rejection {
  database.change(rules.no_caller(), (state, tx) => {
    if even_when_full { tx.allow_when_full() }
    apply(edit state, tx.now)
  }) catch e {
    match e {
      Rejection(reason) => fail reason
      error.Error(failure) => {
        Log.line("can't save a change: {failure}")
        fail if failure.status == 507 { Rejection.full } else { Rejection.down }
      }
    }
  }
}

// ## Clubs

// A club that hasn't been moved or asked for anything yet has no row.
pub fn State.club(self, name: Str) -> Club { @clubs.get(name) else Club() }

pub fn State.all_clubs(self) -> List<(Text, Club)> { @clubs.all().to_list() }

pub fn State.assign(edit self, name: Str, region: Region) {
  spec was = (old self).club(name)

  // Any region that has an edition is accepted, and nothing changes but that club's region.
  claim succeeds
    == any id: EditionId { id.region == region and (old @editions).row(id) is not none }
  claim if succeeds {
    @club(name).region == region and is_only_moved(was, @club(name))
  }

  claim if fails or region == was.region { identical(self, old self) }
  claim identical(self, State { ..old self, clubs: @clubs })
  claim every other: Text {
    other == name or @clubs.row(other) == (old @clubs).row(other)
  }

  if @newest_in(region) is none { fail Rejection.missing }
  var club = @club(name)
  if club.region == region { return }
  club.move_to(region)
  @clubs.put(name, club)
}

// Whether the club has a download from another region.
spec fn has_foreign_download(club: Club) -> Bool {
  club.download is some(download) and download.edition.region != club.region
}

// Whether it's one of the eight newest in the club's region, and later than what the club shows.
spec fn State.is_candidate(self, club: Club, id: EditionId) -> Bool {
  id.region == club.region and @is_recent(id) and id.issued > (club.active?.issued else -1)
}

// Whether the club has to finish another region's download, with no switch left or no candidate.
spec fn State.is_held_back(self, club: Club) -> Bool {
  has_foreign_download(club)
    and (club.download?.switches == 2 or not any id: EditionId { @is_candidate(club, id) })
}

// Whether the club is downloading a withdrawn edition of its own region, and has a switch left.
spec fn State.is_recalled(self, club: Club) -> Bool {
  club.download is some(download)
    and download.edition.region == club.region
    and @is_withdrawn(download.edition)
    and download.switches < 2
}

// A club that's held back is offered just its download. Any other is offered its region's eight
// newest editions, and its download if that's from there and the club hasn't been recalled from it.
spec fn State.is_on_offer(self, club: Club, id: EditionId) -> Bool {
  is_download = club.download?.edition == id and @editions.row(id) is not none
  if @is_held_back(club) {
    is_download
  } else {
    id.region == club.region and (@is_recent(id) or (is_download and not @is_recalled(club)))
  }
}

// Whether these are the editions on offer to the club, as stored, oldest first.
spec fn State.is_offer_to(self, club: Club, offered: [Edition]) -> Bool {
  (every edition in offered { @editions.row(edition.id)?.manifest == edition.manifest })
    and (every id: EditionId {
      (any edition in offered { edition.id == id }) == @is_on_offer(club, id)
    })
    and every i in 0..offered.size {
      every j in i + 1..offered.size { offered[i].id.issued < offered[j].id.issued }
    }
}

fn State.offered_to(self, club: Club) -> List<Edition> {
  claim succeeds and @is_offer_to(club, result)

  // Unless the club is held back, the last of them is its region's newest edition.
  claim if succeeds and not @is_held_back(club) and @can_serve_downloads() {
    result.last()?.id == @newest_stored(club.region)
  }

  @ids_offered_to(club).map(id => @edition(id))
}

fn State.ids_offered_to(self, club: Club) -> List<EditionId> {
  claim every id: EditionId { result.has(id) == @is_on_offer(club, id) }
  claim is_oldest_first(result)

  recent = @recent(club.region)
  download = club.download else return recent
  current = download.edition
  stored: List<EditionId> = if @editions.has(current) { [current] } else { [] }
  if current.region != club.region {
    return if recent.any(id => club.may_download(id)) { recent } else { stored }
  }

  if @is_withdrawn(current) and download.switches < max_switches { return recent }
  recent.filter(id => id.issued < current.issued)
    + stored
    + recent.filter(id => id.issued > current.issued)
}

// Chooses an edition for the club, and commits the club to it. Returns none if it's up to date.
pub fn State.plan(edit self, name: Str, speed: Speed, now: Moment) -> Choice? {
  spec was = (old self).club(name)

  // Once its region has an edition, the answer is the planner's, from the editions on offer.
  claim succeeds == ((old self).newest_in(was.region) is not none)
  claim if succeeds {
    result == planner.choose(was, (old self).offered_to(was), speed)
  }

  // A club is never told that it's up to date while its region has a newer edition.
  claim if succeeds and result is none and (old self).can_serve_downloads() {
    every id: EditionId {
      id.region != was.region
        or @editions.row(id) is none
        or id.issued <= (was.active?.issued else -1)
    }
  }

  // The club is committed to the chosen edition, and keeps its region, its display and its pieces.
  claim if succeeds and result is some(choice) {
    club = @club(name)
    club.download?.edition == choice.edition
      and club.region == was.region
      and club.active == was.active
      and club.held == was.held
  }

  // It keeps another region's download just when it has no switch left or no candidate.
  claim if succeeds and has_foreign_download(was) and (old self).can_serve_downloads() {
    result is some(choice)
      and if (old self).is_held_back(was) {
        was.download?.edition == choice.edition
      } else {
        (old self).is_candidate(was, choice.edition)
      }
  }

  // It leaves a withdrawn edition of its own region for a later one, if it has a switch left.
  claim if succeeds and (old self).is_recalled(was) and (old self).can_serve_downloads() {
    result is some(choice)
      and (old self).is_recent(choice.edition)
      and choice.edition.issued > (was.download?.edition.issued else -1)
  }

  // Only a change of edition uses up a switch, and each download begins with none used.
  claim if succeeds and result is some(choice) {
    @club(name).download?.switches == match was.download {
      none => 0
      some(current) => current.switches + if current.edition == choice.edition { 0 } else { 1 }
    }
  }

  // A blank club's first answer fixes the edition that its display's age is counted from, and so
  // does one that takes it from another region's download.
  claim if succeeds and result is not none and was.active is none {
    oldest = (old self).offered_to(was)[0].id.issued
    is_leaving = has_foreign_download(was) and not (old self).is_held_back(was)
    first = was.earliest_offer else min(oldest, was.download?.edition.issued else oldest)
    @club(name).earliest_offer == if is_leaving { oldest } else { first }
  }

  // Asked again at the same speed, the planner names the same edition. So a retry uses no switch.
  claim if succeeds and planner.choose(@club(name), @offered_to(@club(name)), speed) returns again {
    again?.edition == result?.edition
  }

  // That same choice is the club's latest record, unless it only repeats that it should carry on.
  claim if succeeds and result is some(choice) {
    @has_recorded(name, Decision {
      at: now,
      speed,
      active: was.active,
      download: was.download,
      choice,
      waits_for: if (old self).is_held_back(was) { @newest_in(was.region) } else { none },
      leaves_withdrawn: (old self).is_recalled(was),
    })
  }

  claim if fails or result is none { identical(self, old self) }
  claim identical(self, State { ..old self, clubs: @clubs, decisions: @decisions })
  claim every other: Text {
    other == name or @clubs.row(other) == (old @clubs).row(other)
  }

  var club = @club(name)
  newest = @newest_in(club.region) else fail Rejection.empty
  offered = @offered_to(club)
  choice = try planner.choose(club, offered, speed)
  waits_for = if choice.edition.region == club.region { none } else { some(newest) }
  leaves_withdrawn = club.download?.edition is some(left)
    and left != choice.edition
    and left.region == club.region
    and @is_withdrawn(left)
  @record(name, Decision {
    at: now,
    speed,
    active: club.active,
    download: club.download,
    choice,
    waits_for,
    leaves_withdrawn,
  })

  has_fixed_time = club.note_offer(offered[0].id)
  if has_fixed_time or choice.verdict is not :finish {
    club.commit_to(choice.edition)
    @clubs.put(name, club)
  }

  prove @club(name).download?.edition == choice.edition
  proof offer_is_its_own(self, old self, @club(name))
  proof offer_only_shrinks(old self, was, @club(name))
  spec still_offered = @offered_to(@club(name))
  proof planner.choice_stands(was, offered, @club(name), still_offered, speed)
  choice
}

spec fn State.lists_piece(self, edition: EditionId?, hash: Hash) -> Bool {
  edition is some(id) and @editions.row(id) is some(stored) and has_piece(stored.manifest, hash)
}

pub fn State.gain_piece(edit self, name: Str, hash: Hash) {
  spec was = (old self).club(name)

  // Any piece of the club's download or of its stored display is accepted, and no other comes too.
  claim succeeds
    == ((old self).lists_piece(was.download?.edition, hash)
      or (old self).lists_piece(was.active, hash))
  claim if succeeds {
    every other: Hash {
      @club(name).held.has(other) == (was.held.has(other) or other == hash)
    }
  }

  // A repair commits the club to nothing.
  claim @club(name).download == was.download and @club(name).active == was.active

  claim every other: Text {
    other == name or @clubs.row(other) == (old @clubs).row(other)
  }

  var club = @club(name)
  edition = @edition_with(club.download?.edition, hash)
    else @edition_with(club.active, hash)
    else fail Rejection.unwanted
  club.gain_piece(edition, hash)
  @clubs.put(name, club)
}

// Returns that edition, if it's stored and has the piece.
fn State.edition_with(self, named: EditionId?, hash: Hash) -> Edition? {
  id = try named
  manifest = (try @editions.get(id)).manifest
  if manifest.any(piece => piece.hash == hash) { Edition { id, manifest } } else { none }
}

pub fn State.lose_piece(edit self, name: Str, hash: Hash) {
  claim every other: Hash {
    @club(name).held.has(other) == ((old self).club(name).held.has(other) and other != hash)
  }

  claim every other: Text {
    other == name or @clubs.row(other) == (old @clubs).row(other)
  }

  _ = @clubs.update(name, club => club.lose_piece(hash))
}

pub fn State.activate(edit self, name: Str, id: EditionId) {
  spec was = (old self).club(name)

  // A club can activate exactly when it holds all of its download, as that was published.
  claim succeeds
    == (was.download?.edition == id
      and (old @editions).row(id) is some(edition)
      and every piece in edition.manifest { was.held.has(piece.hash) })
  claim if succeeds { @club(name).active == id and @club(name).download is none }

  // `already` tells a club that retries that it may display the bundle.
  claim (fails :already) == (was.active == id)

  claim every other: Text {
    other == name or @clubs.row(other) == (old @clubs).row(other)
  }

  var club = @club(name)
  if club.active == id { fail Rejection.already }
  club.activate(@edition(id))
  @clubs.put(name, club)
}

// ## Decisions

spec fn State.is_latest_record(self, name: Text, number: Int) -> Bool {
  @decisions.row((name, number)) is not none
    and every later: Int { later <= number or @decisions.row((name, later)) is none }
}

spec fn State.has_recorded(self, name: Text, decision: Decision) -> Bool {
  any number: Int {
    @is_latest_record(name, number)
      and @decisions.row((name, number)) is some(latest)
      and (latest == decision
        or (decision.choice.verdict is :finish
          and (latest.waits_for else latest.choice.newest)
            == (decision.waits_for else decision.choice.newest)))
  }
}

fn State.latest_record(self, name: Str) -> (Int, Decision)? {
  claim if result is some((number, decision)) { @decisions.row((name, number)) == decision }
  claim if result is some((number, _)) { @is_latest_record(name, number) }
  claim if result is none {
    every number: Int { @decisions.row((name, number)) is none }
  }

  rows = @decisions.all().under(name).reversed().limit(1).to_list()
  ((_, number), decision) = try rows.first()
  (number, decision)
}

// A club may ask after every piece. Telling it again to carry on isn't a new choice, unless it's
// in another region or that has a new edition. Recording each would soon push out the real choices.
fn State.record(edit self, name: Str, decision: Decision) {
  claim @has_recorded(name, decision)
  claim if decision.choice.verdict is not :finish {
    any added: Int {
      @is_latest_record(name, added)
        and @decisions.row((name, added)) == decision
        and (old @decisions).row((name, added)) is none
    }
  }

  var number = 1
  if @latest_record(name) is some((last_number, last)) {
    has_news = decision.newest_in_region() != last.newest_in_region()
    if decision.choice.verdict is :finish and not has_news { return }
    number = last_number + 1
  }

  @decisions.insert((name, number), decision)
  @decisions.remove((name, number - decisions_kept_per_club))
  prove @decisions.row((name, number)) == decision and @is_latest_record(name, number)
}

pub fn State.has_decisions(self, name: Str) -> Bool { @latest_record(name) is not none }

// Newest first.
pub fn State.latest_decisions(self, name: Str, count: Size) -> List<Decision> {
  @decisions.all().under(name).reversed().limit(count).values()
}

// ## Deleting

pub fn State.committed_clubs(self, id: EditionId) -> Int {
  claim (result == 0) == every name: Text { @clubs.row(name)?.download?.edition != id }

  @clubs.count_by(it => it.download, id)
}
