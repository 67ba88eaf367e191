// Facts about a region's editions that state.stet's proofs use.
part of state

proof fn later_editions_follow(ids: [EditionId], at: Int) {
  require 0 <= at < ids.size
  require every i in 0..ids.size {
    every j in i + 1..ids.size { ids[i].issued < ids[j].issued }
  }

  claim ids.count(other => other.issued > ids[at].issued) == ids.size - 1 - at
}

proof fn series_is_its_own(a: State, b: State, region: Region) {
  require every id: EditionId {
    id.region != region or a.editions.row(id) == b.editions.row(id)
  }

  claim a.series(region) == b.series(region)

  same_members_sorted(a.series(region), b.series(region), (x, y) => x.issued < y.issued)
}

// An offer depends on nothing but the editions of the club's region, and its download.
proof fn offer_is_its_own(a: State, b: State, club: Club) {
  require every id: EditionId {
    if id.region == club.region or club.download?.edition == id {
      a.editions.row(id) == b.editions.row(id)
    }
  }

  claim a.offered_to(club) == b.offered_to(club)

  series_is_its_own(a, b, club.region)
  prove a.is_held_back(club) == b.is_held_back(club)
  prove every id: EditionId { a.is_on_offer(club, id) == b.is_on_offer(club, id) }
  prove every edition in a.offered_to(club) { b.offered_to(club).has(edition) }
  prove every edition in b.offered_to(club) { a.offered_to(club).has(edition) }
  same_members_sorted(a.offered_to(club), b.offered_to(club), (x, y) => x.id.issued < y.id.issued)
}

// Once a club is committed to an edition on offer, the editions that are still on offer are among
// those that were, and include that one and the last.
proof fn offer_only_shrinks(state: State, was: Club, now: Club) {
  spec offered = state.offered_to(was)
  spec still_offered = state.offered_to(now)

  require now.region == was.region and now.active == was.active
  require any edition in offered { now.download?.edition == edition.id }
  require if state.is_held_back(was) { now.download == was.download }

  claim any edition in still_offered { now.download?.edition == edition.id }
  claim every edition in still_offered { offered.has(edition) }
  claim still_offered.last() == offered.last()
  claim every edition in offered { now.download?.edition.region == edition.id.region }

  prove state.is_held_back(now) == state.is_held_back(was)
}
