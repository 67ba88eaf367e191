// Facts about a region's editions that the other parts' proofs use.
part of state

// If `found` has all the live editions after some time, and is eight long or leaves none out, then
// it has just the recent ones.
proof fn latest_are_recent(state: State, region: Region, found: [EditionId], time: Int) {
  require is_oldest_first(found)
    and (found.size == 8 or (found.size < 8 and time <= before_any_edition))
  require every id: EditionId {
    found.has(id) == (id.region == region and id.issued > time and state.is_live(id))
  }

  claim every id: EditionId {
    found.has(id) == (id.region == region and state.is_recent(id))
  } by {
    fewer_are_later(state, region, time, id.issued)
    fewer_are_later(state, region, id.issued, time)
  }

  same_members_sorted(found, state.live_after(region, time), (x, y) => x.issued < y.issued)
}

proof fn fewer_are_later(state: State, region: Region, early: Int, late: Int) {
  spec more = state.live_after(region, early)
  spec fewer = state.live_after(region, late)

  claim if early <= late { fewer.size <= more.size }
  claim if any id in more { id.issued <= late } { fewer.size < more.size }

  if early <= late {
    same_members_sorted(fewer, more.filter(id => id.issued > late), (x, y) => x.issued < y.issued)
  }
}

// Which of a region's editions are recent depends on no other region's.
proof fn recent_is_its_own(a: State, b: State, region: Region) {
  require every id: EditionId {
    id.region != region or a.editions.row(id) == b.editions.row(id)
  }

  claim every id: EditionId { id.region != region or a.is_recent(id) == b.is_recent(id) } by {
    same_members_sorted(
      a.live_after(region, id.issued),
      b.live_after(region, id.issued),
      (x, y) => x.issued < y.issued,
    )
  }
}

// This is `newest_in` for a proof, which can't suppose that code returns.
spec fn State.newest_stored(self, region: Region) -> EditionId? {
  opaque

  claim if result is some(newest) {
    newest.region == region and @editions.row(newest) is not none
  }

  claim every id: EditionId {
    if id.region == region and @editions.row(id) is not none {
      result is some(newest) and id.issued <= newest.issued
    }
  }

  @editions.entries().map(((id, _)) => id).filter(id => id.region == region).last()
}

// So long as only editions that have a later one are deleted, each region's newest is still there
// to follow all that it did.
proof fn newest_outlasts(before: State, after: State) {
  require every id: EditionId {
    if before.editions.row(id) is not none and after.editions.row(id) is none {
      before.is_followed(id)
    }
  }

  claim every id: EditionId {
    (if before.is_followed(id) { after.is_followed(id) })
      and (if before.has_reached(id) { after.has_reached(id) })
  } by {
    spec newest = before.newest_stored(id.region) else id
    prove if before.has_reached(id) { after.editions.row(newest) is not none }
  }
}

// An offer depends on nothing but the editions of the club's region, and its download.
proof fn offer_is_its_own(a: State, b: State, club: Club) {
  require every id: EditionId {
    if id.region == club.region or club.download?.edition == id {
      a.editions.row(id) == b.editions.row(id)
    }
  }

  claim a.offer_to(club).editions == b.offer_to(club).editions

  recent_is_its_own(a, b, club.region)
  prove a.is_held_back(club) == b.is_held_back(club)
  same_members_sorted(
    a.offer_to(club).editions,
    b.offer_to(club).editions,
    (x, y) => x.id.issued < y.id.issued,
  )
}

// Once a club is committed to an edition on offer, the editions that are still on offer are among
// those that were, and include that one and the last.
proof fn offer_only_shrinks(state: State, was: Club, now: Club) {
  spec offered = state.offer_to(was).editions
  spec still_offered = state.offer_to(now).editions

  require now.region == was.region and now.active == was.active
  require any edition in offered { now.download?.edition == edition.id }
  require if now.download?.edition == was.download?.edition { now.download == was.download }
  require now.download is some(download) and was.may_download(download.edition)

  claim any edition in still_offered { now.download?.edition == edition.id }
  claim every edition in still_offered { offered.has(edition) }
  claim still_offered.last() == offered.last()
  claim every edition in offered { now.download?.edition.region == edition.id.region }
}
