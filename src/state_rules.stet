// The rules that every change to the stored data has to follow.
part of state

pub State is saved_state.Stored {
  // This runs after every change, and nothing is saved if a rule is broken.
  fn rules(before: State, after: State, edit tx: saved_state.Tx) {
    editions_are_fixed = after.editions.all_changes(
      before.editions,
      (_, old_row, new_row) => old_row is not some(was)
        or new_row is not some(now)
        or (now.manifest == was.manifest and (now.is_withdrawn or not was.is_withdrawn)),
    )
    kept_editions_fixed =
      tx.keeps_rule("a published edition never changes, except to be withdrawn", editions_are_fixed)
    proved require kept_editions_fixed

    editions_are_in_order = after.editions.all_changes(
      before.editions,
      (id, old_row, _) => old_row is not none
        or (not before.has_edition_after(id) and id.issued <= tx.now.seconds()),
    )
    kept_order = tx.keeps_rule(
      "a new edition is its region's newest, and isn't from the future",
      editions_are_in_order,
    )
    proved require kept_order

    activations_are_valid =
      all_club_changes(before, after, (was, now) => is_valid_activation(was, now, before))
    kept_activations_valid =
      tx.keeps_rule("an activated bundle is whole, and newer than the last", activations_are_valid)
    proved require kept_activations_valid

    gains_are_valid = all_club_changes(before, after, (was, now) => is_valid_gain(was, now, before))
    kept_gains_valid =
      tx.keeps_rule("a club gains one piece at a time, of its download or display", gains_are_valid)
    proved require kept_gains_valid

    losses_are_valid =
      all_club_changes(before, after, (was, now) => is_valid_loss(was, now, before))
    kept_losses_valid = tx.keeps_rule(
      "a club keeps its pieces until it activates, and then that edition's",
      losses_are_valid,
    )
    proved require kept_losses_valid

    switches_are_counted = all_club_changes(before, after, is_valid_download)
    kept_switches_counted =
      tx.keeps_rule("a download is switched at most twice before it finishes", switches_are_counted)
    proved require kept_switches_counted

    regions_are_followed = all_club_changes(before, after, stays_in_region)
    kept_regions_followed = tx.keeps_rule(
      "a club only starts on, or switches to, an edition of its region",
      regions_are_followed,
    )
    proved require kept_regions_followed

    moves_are_valid = all_club_changes(
      before,
      after,
      (was, now) => now.region == was.region or is_only_moved(was, now),
    )
    kept_moves_valid = tx.keeps_rule("a move changes nothing else about a club", moves_are_valid)
    proved require kept_moves_valid

    blank_times_are_fixed = all_club_changes(before, after, keeps_blank_time)
    kept_blank_times = tx.keeps_rule(
      "a blank display's time is fixed until it activates or its download changes region",
      blank_times_are_fixed,
    )
    proved require kept_blank_times

    choices_are_recorded = after.clubs.all_changes(
      before.clubs,
      (name, old_row, new_row) => is_recorded(
        name,
        old_row else Club(),
        new_row else Club(),
        before,
        after,
      ),
    )
    kept_choices_recorded = tx.keeps_rule("each start and switch is recorded", choices_are_recorded)
    proved require kept_choices_recorded

    records_are_kept = after.decisions.all_changes(
      before.decisions,
      ((name, number), old_row, new_row) => old_row is none
        or (new_row is none and after.is_superseded(name, number)),
    )
    kept_records = tx.keeps_rule("a record is never edited, or deleted early", records_are_kept)
    proved require kept_records

    commitments_are_kept = after.editions.all_changes(
      before.editions,
      (id, _, new_row) => new_row is not none or after.committed_clubs(id) == 0,
    )
    kept_commitments =
      tx.keeps_rule("an edition is never deleted under a club", commitments_are_kept)
    proved require kept_commitments

    // A new edition is only compared with those that are still stored, so the newest has to stay.
    newest_is_kept = after.editions.all_changes(
      before.editions,
      (id, _, new_row) => new_row is not none or after.has_edition_after(id),
    )
    kept_newest = tx.keeps_rule("a region's newest edition is never deleted", newest_is_kept)
    proved require kept_newest

    pieces_are_kept = after.pieces.all_changes(
      before.pieces,
      (hash, _, new_row) => new_row is not none or not after.is_in_an_edition(hash),
    )
    kept_pieces = tx.keeps_rule("a piece is never deleted from an edition", pieces_are_kept)
    proved require kept_pieces

    pieces_are_fixed = after.pieces.all_changes(
      before.pieces,
      (_, old_row, new_row) => old_row is not some(was)
        or new_row is not some(now)
        or now.bytes == was.bytes,
    )
    kept_pieces_fixed = tx.keeps_rule("a stored piece's bytes never change", pieces_are_fixed)
    proved require kept_pieces_fixed

    // These are only proved. To check the first, every upload would have to be hashed twice.
    if not tx.skips_proof {
      proved require names_new_pieces_by_hash(before, after)
      proved require reuses_no_name(before, after)
      proved require shuns_retired_editions(before, after)
      proved require deletes_little(before, after)
      proved require if before.is_valid() { after.is_valid() }
    }
  }
}

spec fn names_new_pieces_by_hash(before: State, after: State) -> Bool {
  every hash: Hash {
    if before.pieces.row(hash) is none and after.pieces.row(hash) is some(piece) {
      pieces.hash_of(piece.bytes) == hash
    }
  }
}

// A name that's been reached stays so, and is never given to other pieces, even once it's deleted.
spec fn reuses_no_name(before: State, after: State) -> Bool {
  every id: EditionId {
    if before.has_reached(id) {
      after.has_reached(id)
        and (after.editions.row(id) is none
          or after.editions.row(id)?.manifest == before.editions.row(id)?.manifest)
    }
  }
}

// Clubs wait for a change, and the store refuses one that's too large. So however much is due to be
// deleted, no one change takes more than this.
spec fn deletes_little(before: State, after: State) -> Bool {
  after.editions.size() >= before.editions.size() - 4
    and after.pieces.size() >= before.pieces.size() - 1_000
}

// An edition that's retired stays so, and no club starts on it or switches to it.
spec fn shuns_retired_editions(before: State, after: State) -> Bool {
  every id: EditionId {
    if before.is_retired(id) {
      after.is_retired(id) and every name: Text {
        after.club(name).download?.edition != id or before.club(name).download?.edition == id
      }
    }
  }
}

// Whether its region has reached it, but it's withdrawn or isn't stored.
spec fn State.is_retired(self, id: EditionId) -> Bool {
  (@editions.row(id) is none or @is_withdrawn(id)) and @has_reached(id)
}

spec fn State.has_reached(self, id: EditionId) -> Bool {
  any stored: EditionId {
    stored.region == id.region and stored.issued >= id.issued and @editions.row(stored) is not none
  }
}

// In a valid state, every club's download is of a stored edition, and every stored edition has all
// of its pieces, at the sizes that it lists. A withdrawn edition has a later one for its clubs to
// go on to.
spec fn State.is_valid(self) -> Bool {
  (every name: Text {
    if @clubs.row(name) is some(club) and club.download is some(download) {
      @editions.row(download.edition) is not none
    }
  })
    and (every id: EditionId {
      if @is_withdrawn(id) { @is_followed(id) }
    })
    and every id: EditionId {
      if @editions.row(id) is some(edition) {
        every piece in edition.manifest {
          @pieces.row(piece.hash) is some(stored) and stored.bytes.size == piece.size
        }
      }
    }
}

pub proof fn new_state_is_valid() { claim State().is_valid() }

// Tests each club that has changed. None may be removed, which would forget what it has activated.
inline fn all_club_changes(before: State, after: State, rule: fn(Club, Club) -> Bool) -> Bool {
  after.clubs.all_changes(
    before.clubs,
    (_, old_row, new_row) => new_row is some(club) and rule(old_row else Club(), club),
  )
}

fn is_valid_activation(was: Club, now: Club, before: State) -> Bool {
  if now.active == was.active { return true }
  id = now.active else return false
  edition = before.editions.get(id) else return false
  is_newer = was.active is not some(last) or id.issued > last.issued
  is_newer
    and was.download?.edition == id
    and edition.manifest.all(piece => was.held.has(piece.hash))
}

// No piece comes with a start, a switch or an activation.
fn is_valid_gain(was: Club, now: Club, before: State) -> Bool {
  may_gain = now.active == was.active and now.download == was.download
  if not may_gain or now.held.size <= was.held.size { return was.held.has_all(now.held) }
  is_wanted = gains_piece_of(was.download?.edition, was, now, before)
    or gains_piece_of(was.active, was, now, before)
  is_wanted and now.held.size == was.held.size + 1 and now.held.has_all(was.held)
}

fn gains_piece_of(named: EditionId?, was: Club, now: Club, before: State) -> Bool {
  id = named else return false
  has_gained = before.editions.read(id, edition => {
    edition.manifest.any(piece => not was.held.has(piece.hash) and now.held.has(piece.hash))
  })

  has_gained == true
}

// An activation keeps just its edition's pieces, as the club itself does. A start or a switch keeps
// all of them, and otherwise they're lost one at a time.
fn is_valid_loss(was: Club, now: Club, before: State) -> Bool {
  if now.active != was.active and now.active is some(id) {
    edition = before.editions.get(id) else return false
    wanted = Set.of(edition.manifest.map(piece => piece.hash))
    return now.held.has_all(wanted) and wanted.has_all(now.held)
  }

  // `is_valid_gain` has seen that the smaller set is within the larger, so the sizes tell the rest.
  lost = was.held.size - now.held.size
  lost <= 0 or (lost == 1 and now.download == was.download)
}

fn is_valid_download(was: Club, now: Club) -> Bool {
  earlier = was.download else return true
  later = now.download else return now.active == earlier.edition
  later == earlier
    or ((later.edition.issued > earlier.edition.issued
        or later.edition.region != earlier.edition.region)
      and later.switches == earlier.switches + 1
      and later.switches <= 2)
}

fn stays_in_region(was: Club, now: Club) -> Bool {
  download = now.download else return true
  was.download?.edition == download.edition or download.edition.region == now.region
}

fn is_only_moved(was: Club, now: Club) -> Bool {
  now.active == was.active
    and now.download == was.download
    and now.held == was.held
    and now.earliest_offer == was.earliest_offer
}

fn keeps_blank_time(was: Club, now: Club) -> Bool {
  changes_region = was.download is some(earlier)
    and now.download is some(later)
    and later.edition.region != earlier.edition.region
  was.earliest_offer is none
    or now.earliest_offer == was.earliest_offer
    or now.active is not none
    or changes_region
}

// A download only begins or moves along with a new record of that very choice.
fn is_recorded(name: Str, was: Club, now: Club, before: State, after: State) -> Bool {
  download = now.download else return true
  if was.download?.edition == download.edition { return true }
  (number, decision) = after.latest_record(name) else return false
  not before.decisions.has((name, number))
    and decision.choice.edition == download.edition
    and decision.active == was.active
    and decision.download == was.download
}

fn State.is_superseded(self, name: Str, number: Int) -> Bool {
  number.checked_add(1_000) is some(later) and @decisions.has((name, later))
}
