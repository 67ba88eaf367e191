// Publishing an edition, and withdrawing one.
part of state

pub fn State.publish(edit self, id: EditionId, hashes: [Hash], now: Moment) {
  require 1 <= hashes.size <= editions.max_pieces

  // Any edition of stored pieces is accepted, if it's its region's newest and isn't from the
  // future.
  claim succeeds
    == (not (old self).has_reached(id)
      and id.issued <= now.seconds()
      and every hash in hashes { (old @pieces).row(hash) is not none })
  claim if succeeds {
    @editions.row(id) is some(edition) and edition.manifest.map(piece => piece.hash) == hashes
  }

  // No other edition is touched, in this region or another, and nor is any club.
  claim identical(self, State { ..old self, editions: @editions })
  claim every other: EditionId {
    other == id or @editions.row(other) == (old @editions).row(other)
  }

  // Another region keeps the same editions, and its clubs are offered the same ones as before.
  claim every other: EditionId {
    other.region == id.region or @is_recent(other) == (old self).is_recent(other)
  } by {
    if other.region != id.region { recent_is_its_own(self, old self, other.region) }
  }

  claim every club: Club {
    if club.region != id.region and club.download?.edition != id {
      @offer_to(club).editions == (old self).offer_to(club).editions
    }
  } by {
    offer_is_its_own(self, old self, club)
  }

  // `exists` tells an operator who retries that the request went through.
  claim (fails :exists)
    == (not (old self).is_withdrawn(id)
      and (old @editions).row(id) is some(edition)
      and edition.manifest.map(piece => piece.hash) == hashes)

  if @is_withdrawn(id) { fail Rejection.stale }
  if @editions.get(id) is some(stored) {
    is_repeat = stored.manifest.map(piece => piece.hash) == hashes
    fail if is_repeat { Rejection.exists } else { Rejection.taken }
  }

  if @has_edition_after(id) { fail Rejection.stale }

  // Otherwise a mistyped year would make every real edition stale.
  if id.issued > now.seconds() { fail Rejection.future }

  manifest = hashes.map(hash => {
    size = @pieces.read(hash, piece => piece.bytes.size) else fail Rejection.missing
    Piece { hash, size }
  })

  @editions.insert(id, StoredEdition { manifest })
}

pub fn State.withdraw(edit self, id: EditionId) {
  spec was_stored = (old @editions).row(id) is not none
  spec was_newest = (old self).newest_in(id.region) == id
  spec was_wanted = any name: Text { (old self).club(name).download?.edition == id }

  // Any stored edition is accepted, unless it's its region's newest. It's kept just if a club is
  // downloading it.
  claim succeeds == (was_stored and not was_newest)
  claim if succeeds { (@editions.row(id) is not none) == was_wanted }
  claim (fails :missing) == not was_stored
  claim (fails :newest) == was_newest
  claim if succeeds { @is_retired(id) }

  // No other edition is touched, and nor is any piece, club or record.
  claim if fails { identical(self, old self) }
  claim identical(self, State { ..old self, editions: @editions })
  claim every other: EditionId {
    other == id or @editions.row(other) == (old @editions).row(other)
  }

  if not @editions.has(id) { fail Rejection.missing }

  // The later edition is also what makes this name stale, if it's published again.
  if not @has_edition_after(id) { fail Rejection.newest }
  if @committed_clubs(id) > 0 {
    _ = @editions.update(id, edition => edition.is_withdrawn = true)
  } else {
    @editions.remove(id)
  }
}
