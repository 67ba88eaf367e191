import ./helpers { sweep }

const hour = 3_600

fn at(hours: Int) -> Moment { Moment.from_seconds(hours * hour) }

fn id_at(hours: Int, region: Region = main_region) -> EditionId {
  EditionId { region, issued: hours * hour }
}

// Uploads a one-byte piece for each letter, and publishes them as an edition.
fn State.publish_letters(edit self, issued_hour: Int, letters: Str, region: Region = main_region) {
  hashes = letters.char_list().map(letter => @put_piece("{letter}", at(issued_hour)))
  @publish(id_at(issued_hour, region), hashes, at(issued_hour))
}

test "a club's latest 1,000 decisions are kept, and another club's aren't disturbed" {
  var state = State {}
  state.publish_letters(0, "a")
  _ = state.plan("reef", 1, at(0))
  for issued_hour in 1..=1_002 {
    state.publish_letters(issued_hour, "a")
    _ = state.plan("bay", 1, at(issued_hour))
  }

  expect state.latest_decisions("bay", 2_000).map(decision => decision.at)
    == List.filled_by(1_000, i => at(1_002 - i))
  expect state.latest_decisions("reef", 2_000).size == 1
}

test "a piece that's in no edition is kept for an hour after its latest upload" {
  var state = State {}
  hash = state.put_piece("a", at(0))
  _ = state.put_piece("a", at(1))
  sweep(edit state, at(2) - 1s)
  expect state.pieces.has(hash)
  sweep(edit state, at(2))
  expect not state.pieces.has(hash)
}

test "a piece that comes twice in an edition is deleted with it" {
  var state = State {}
  state.publish_letters(0, "aa")
  for issued_hour in 1..=8 { state.publish_letters(issued_hour, "b") }
  sweep(edit state, at(8))
  expect state.pieces.all().keys() == [pieces.hash_of("b")]
}

test "a piece is kept while any region's edition has it" {
  var state = State {}
  state.publish_letters(0, "ab")
  state.publish_letters(0, "a", "north")
  for issued_hour in 1..=8 { state.publish_letters(issued_hour, "c") }
  sweep(edit state, at(8))
  expect state.pieces.has(pieces.hash_of("a")) and not state.pieces.has(pieces.hash_of("b"))

  for issued_hour in 1..=8 { state.publish_letters(issued_hour, "c", "north") }
  sweep(edit state, at(8))
  expect state.pieces.all().keys() == [pieces.hash_of("c")]
}

test "main is listed first, and regions whose names begin alike are kept apart" {
  names: List<Region> = ["main", "a", "main-2", "n", "n-e", "n1", "na"]
  var state = State {}
  for name in reverse names { state.publish_letters(0, "a", name) }
  expect state.regions() == names
  expect state.region_after(none) == "a"
  for i, name in names.sorted() { expect state.region_after(name) == names.sorted().get(i + 1) }
  for name in names { expect state.series(name) == [id_at(0, name)] }
}

test "a batch of a sweep takes 1,000 pieces, and the next goes on from there" {
  var state = State {}
  for number in 0..10_001 { _ = state.put_piece("{number}", at(0)) }
  last = state.sweep_pieces(none, at(1))
  expect state.pieces.size() == 9_001

  // A batch that has nothing to delete still moves on.
  later = state.sweep_pieces(last, at(0))
  expect state.pieces.size() == 9_001
  _ = state.sweep_pieces(later, at(1))
  expect state.pieces.size() == 8_001 and state.pieces.all().after(later).count() == 7_001

  sweep(edit state, at(1))
  expect state.pieces.size() == 0
}

test "a blank download from an earlier release has its time fixed by the next PLAN, even a finish" {
  (download, oldest) = each((0, 0), (9, 2))
  var state = State {}
  for issued_hour in 0..=9 { state.publish_letters(issued_hour, "{issued_hour}") }
  state.clubs.put("bay", downloading(download))
  expect state.plan("bay", 1, at(9))?.verdict == if download == 9 { :finish } else { :skip }
  expect state.club("bay").earliest_offer == oldest * hour

  for issued_hour in 10..=20 { state.publish_letters(issued_hour, "a") }
  _ = state.plan("bay", 1, at(20))
  sweep(edit state, at(20))
  expect state.club("bay").earliest_offer == oldest * hour
}

test "a blank download from an earlier release still sets the time once it's withdrawn" {
  var state = State {}
  for issued_hour in 0..=1 { state.publish_letters(issued_hour, "{issued_hour}") }
  state.clubs.put("bay", downloading(0))
  state.withdraw(id_at(0))
  expect state.plan("bay", 1, at(1))?.edition == id_at(1)
  expect state.club("bay").earliest_offer == 0
}

// ## The rules refuse a bad change, which the commands never make

// The bay club shows edition 1, and holds half of edition 2, which it's downloading.
fn judge(make_edit: fn(edit State) fails Rejection) -> Text {
  var before = State()
  before.publish_letters(0, "a")
  before.publish_letters(1, "a")
  _ = before.plan("bay", 1, at(1))
  before.gain_piece("bay", pieces.hash_of("a"))
  before.activate("bay", id_at(1))
  before.publish_letters(2, "ab")
  _ = before.plan("bay", 1, at(2))
  judge_from(before, make_edit)
}

// Returns the name of the first rule that an edit breaks, or "allowed". The edit is made at hour 3.
fn judge_from(before: State, make_edit: fn(edit State) fails Rejection) -> Text {
  var after = copy before, tx = saved_state.fake_tx("", at(3))
  tx.skip_proof()
  make_edit(edit after)
  saved_state.run_rules(before, after, edit tx)
  tx.broken_rule?.text() else "allowed"
}

// Stores edition 1's pieces under another name, without any of `publish`'s checks.
fn State.add_copy(edit self, issued: IssueTime) {
  @editions.put(editions.in_main(issued), StoredEdition { manifest: @edition(id_at(1)).manifest })
}

fn downloading(issued_hour: Int) -> Club {
  var club = Club()
  club.commit_to(id_at(issued_hour))
  club
}

// A club that shows this edition, whatever its real pieces are.
fn showing(issued_hour: Int) -> Club {
  piece = Piece { hash: pieces.hash_of("a"), size: 1 }
  edition = Edition { id: id_at(issued_hour), manifest: [piece] }
  var club = downloading(issued_hour)
  club.gain_piece(edition, piece.hash)
  club.activate(edition)
  club
}

test "the rules refuse a partial or older bundle, and a download that's dropped or not counted" {
  activation = "an activated bundle is whole, and newer than the last"
  switching = "a download is switched at most twice before it finishes"
  expect judge(state => state.gain_piece("bay", pieces.hash_of("b"))) == "allowed"
  expect judge(state => state.clubs.put("bay", showing(each(0, 2, 3)))) == activation
  expect judge(state => state.clubs.put("bay", Club())) == activation
  expect judge(state => state.clubs.remove("bay")) == activation
  expect judge(state => state.clubs.put("bay", showing(1))) == switching
  expect judge(state => {
    var club = showing(1)
    club.commit_to(id_at(3))
    state.clubs.put("bay", club)
  }) == switching
}

test "the rules refuse to delete or alter what a club is downloading" {
  expect judge(state => state.editions.remove(id_at(0))) == "allowed"
  expect judge(state => state.editions.remove(id_at(2)))
    == "an edition is never deleted under a club"
  expect judge(state => state.pieces.remove(pieces.hash_of("b")))
    == "a piece is never deleted from an edition"
  expect judge(state => {
    state.editions.put(id_at(2), StoredEdition { manifest: state.edition(id_at(0)).manifest })
  }) == "a published edition never changes, except to be withdrawn"

  expect judge(state => { _ = state.put_piece("b", at(3)) }) == "allowed"
  expect judge(state => {
    state.pieces.put(pieces.hash_of("b"), StoredPiece { bytes: ['x'], uploaded_at: at(3) })
  }) == "a stored piece's bytes never change"
}

test "the rules refuse an edition that's out of order, or that takes a deleted one's name" {
  order = "a new edition is its region's newest, and isn't from the future"
  expect judge(state => state.add_copy(3 * hour)) == "allowed"
  expect judge(state => state.add_copy(each(1, 2 * hour - 1, 3 * hour + 1))) == order

  var swept = State()
  for issued_hour in 0..=8 { swept.publish_letters(issued_hour, "a") }
  sweep(edit swept, at(8))
  expect swept.publish(id_at(0), [pieces.hash_of("a")], at(8)) fails :stale
  expect judge_from(swept, state => state.add_copy(0)) == order
  expect judge_from(swept, state => state.editions.remove(id_at(8)))
    == "a region's newest edition is never deleted"
}

test "the rules judge an edition's order, and which is the newest, within its region" {
  var state = State()
  state.publish_letters(1, "a")
  state.publish_letters(2, "a", "north")
  stored = StoredEdition { manifest: state.edition(id_at(1)).manifest }
  expect judge_from(state, it => it.editions.put(id_at(0, each("east", "west")), stored))
    == "allowed"
  expect judge_from(state, it => it.editions.put(id_at(2), stored)) == "allowed"
  expect judge_from(state, it => it.editions.put(id_at(1, "north"), stored))
    == "a new edition is its region's newest, and isn't from the future"
  expect judge_from(state, it => it.editions.remove(id_at(1)))
    == "a region's newest edition is never deleted"
}

// Changes the bay club's row by its own methods, but with none of the State's checks.
fn State.edit_bay(edit self, make_edit: fn(edit Club) fails Rejection) {
  var club = @club("bay")
  make_edit(edit club)
  @clubs.put("bay", club)
}

// Credits the club with these pieces, whether or not its download or display has them.
fn Club.credit(edit self, letters: Str) {
  id = @download?.edition else @active else panic("it has no edition")
  for letter in letters.chars {
    piece = Piece { hash: pieces.hash_of("{letter}"), size: 1 }
    @gain_piece(Edition { id, manifest: [piece] }, piece.hash)
  }
}

// The bay club holds these pieces of edition 1, which it's downloading. Edition 2 is out.
fn partway(letters: Str) -> State {
  var state = State()
  state.publish_letters(1, "abc")
  _ = state.plan("bay", 1, at(1))
  state.edit_bay(club => club.credit(letters))
  state.publish_letters(2, "abd")
  state
}

test "the rules refuse to put a withdrawn edition back on offer" {
  var state = partway("a")
  expect judge_from(state, it => it.withdraw(id_at(1))) == "allowed"
  state.withdraw(id_at(1))
  expect judge_from(state, it => {
    _ = it.editions.update(id_at(1), edition => edition.is_withdrawn = false)
  }) == "a published edition never changes, except to be withdrawn"
}

test "the rules refuse a piece that a club can't have fetched" {
  gaining = "a club gains one piece at a time, of its download or display"
  expect judge_from(partway("a"), state => state.edit_bay(club => club.credit("b"))) == "allowed"
  expect judge_from(
    partway("a"),
    state => state.edit_bay(club => club.credit(each("bc", "d", "z"))),
  ) == gaining
  expect judge_from(partway("a"), state => state.clubs.put("reef", state.club("bay"))) == gaining
  expect judge_from(partway("a"), state => state.edit_bay(club => {
    club.lose_piece(pieces.hash_of("a"))
    club.credit(each("b", "bc"))
  })) == gaining

  expect judge_from(partway("a"), state => state.edit_bay(club => {
    club.commit_to(id_at(2))
    club.credit("b")
  })) == gaining
}

test "the rules only allow a repair of one piece of the displayed edition, while that's stored" {
  gaining = "a club gains one piece at a time, of its download or display"
  var damaged = partway("abc")
  damaged.activate("bay", id_at(1))
  for letter in ["b", "c"] { damaged.lose_piece("bay", pieces.hash_of(letter)) }
  if each(false, true) { _ = damaged.plan("bay", 1, at(2)) }
  expect judge_from(damaged, state => state.edit_bay(club => club.credit("c"))) == "allowed"
  expect judge_from(damaged, state => state.edit_bay(club => club.credit(each("bc", "z"))))
    == gaining

  _ = damaged.editions.remove(id_at(1))
  expect judge_from(damaged, state => state.edit_bay(club => club.credit("c"))) == gaining
}

test "the rules refuse to forget a club's pieces, except one that's lost" {
  keeping = "a club keeps its pieces until it activates, and then that edition's"
  expect judge_from(partway("abc"), state => state.lose_piece("bay", pieces.hash_of("a")))
    == "allowed"
  expect judge_from(partway("abc"), state => state.activate("bay", id_at(1))) == "allowed"
  expect judge_from(partway("abc"), state => state.clubs.put("bay", downloading(1))) == keeping
  expect judge_from(partway("abc"), state => state.clubs.put("bay", showing(1))) == keeping
  expect judge_from(partway("abc"), state => state.edit_bay(club => {
    club.commit_to(id_at(2))
    club.lose_piece(pieces.hash_of("c"))
  })) == keeping
}

test "the rules refuse to credit a club with a piece that it dropped when it activated" {
  expect judge_from(partway("abcd"), state => {
    manifest = state.edition(id_at(1)).manifest + state.edition(id_at(2)).manifest
    state.edit_bay(club => club.activate(Edition { id: id_at(1), manifest }))
  }) == "a club keeps its pieces until it activates, and then that edition's"
}

test "the rules refuse to activate a whole edition that the club isn't downloading" {
  var idle = State()
  for issued_hour in 1..=2 { idle.publish_letters(issued_hour, "a") }
  idle.clubs.put("bay", showing(1))
  expect judge_from(idle, state => state.clubs.put("bay", showing(2)))
    == "an activated bundle is whole, and newer than the last"
}

test "the rules refuse another region's edition, and a move that changes anything else" {
  var state = partway("a")
  state.publish_letters(3, "a", "north")
  expect judge_from(state, it => it.assign("bay", "north")) == "allowed"
  expect judge_from(state, it => it.edit_bay(club => {
    club.move_to("north")
    club.lose_piece(pieces.hash_of("a"))
  })) == "a move changes nothing else about a club"

  state.assign("reef", "north")
  expect judge_from(state, it => {
    var club = downloading(2)
    club.move_to("north")
    it.clubs.put("reef", club)
  }) == "a club only starts on, or switches to, an edition of its region"
}

test "the rules refuse to move or forget a blank display's time" {
  fixing = "a blank display's time is fixed until it activates or its download changes region"
  expect judge_from(partway(""), state => state.clubs.put("bay", downloading(1))) == fixing
  expect judge_from(partway(""), state => {
    var club = Club()
    _ = club.fix_blank_time(id_at(each(0, 2)))
    club.commit_to(id_at(1))
    state.clubs.put("bay", club)
  }) == fixing
}

test "the rules only let a move fix a blank display's time afresh along with its switch" {
  var moved = partway("")
  moved.publish_letters(0, "a", "north")
  moved.assign("bay", "north")
  expect judge_from(moved, state => {
    expect state.plan("bay", 1, at(3))?.edition == id_at(0, "north")
    expect state.club("bay").earliest_offer == 0
  }) == "allowed"

  expect judge_from(moved, state => state.edit_bay(club => {
    _ = club.fix_blank_time(id_at(0, "north"))
  })) == "a blank display's time is fixed until it activates or its download changes region"
}

test "the rules refuse a start or a switch with no record of it" {
  recording = "each start and switch is recorded"
  expect judge_from(partway(""), state => {
    expect state.plan("reef", 1, at(3))?.edition == id_at(2)
  }) == "allowed"

  expect judge_from(partway(""), state => state.clubs.put("reef", downloading(2))) == recording
  expect judge_from(partway(""), state => state.edit_bay(club => club.commit_to(id_at(2))))
    == recording

  // The record names another edition than the one that the club gets.
  expect judge_from(partway(""), state => {
    _ = state.plan("reef", 1, at(3))
    state.clubs.put("reef", downloading(1))
  }) == recording
}

test "the rules refuse to edit a record, or to delete one of a club's latest 1,000" {
  keeping = "a record is never edited, or deleted early"
  expect judge(state => state.decisions.remove(("bay", 1))) == keeping
  expect judge(state => { _ = state.decisions.update(("bay", 1), it => it.speed = 2) }) == keeping

  var full = partway("")
  first = full.latest_decisions("bay", 1)[0]
  for number in 2..=1_000 { full.decisions.insert(("bay", number), first) }
  expect judge_from(full, state => state.decisions.remove(("bay", 1))) == keeping
  expect judge_from(full, state => {
    _ = state.plan("bay", 1, at(3))
    expect not state.decisions.has(("bay", 1))
  }) == "allowed"
}
