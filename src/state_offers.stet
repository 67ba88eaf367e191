// Which editions a club is offered to choose among.
part of state

// Whether a club may keep its download, has to leave it or is waiting to move.
type Standing =
  | free       // It has no download, or one from its own region that it may keep.
  | recalled   // It has to leave its download, which has been withdrawn.
  | moving     // It has to leave its download, which is from another region.
  | held_back  // It has to finish another region's download before it can move.

// `editions` is oldest first.
data Offer { standing: Standing, editions: List<Edition> }

fn State.offer_to(self, club: Club) -> Offer {
  claim succeeds and @is_offer_to(club, result.editions)
  claim if succeeds { @has_standing(club, result.standing) }

  // Unless the club is held back, the last of them is its region's newest edition.
  claim if succeeds and not @is_held_back(club) and @is_valid() {
    result.editions.last()?.id == @newest_stored(club.region)
  }

  recent = @recent(club.region)
  standing = @standing(club, recent)
  ids = @ids_offered_to(club, standing, recent)
  Offer { standing, editions: ids.map(id => @edition(id)) }
}

fn State.standing(self, club: Club, recent: [EditionId]) -> Standing {
  proved require @are_recent(club.region, recent)

  claim @has_standing(club, result)

  download = club.download else return :free
  if download.edition.region != club.region {
    return if recent.any(id => club.may_download(id)) { :moving } else { :held_back }
  }

  if @is_withdrawn(download.edition) and download.switches < max_switches {
    :recalled
  } else {
    :free
  }
}

fn State.ids_offered_to(
  self,
  club: Club,
  standing: Standing,
  take recent: List<EditionId>,
) -> List<EditionId> {
  proved require @has_standing(club, standing) and @are_recent(club.region, recent)

  claim every id: EditionId { result.has(id) == @is_on_offer(club, id) }
  claim is_oldest_first(result)

  current = club.download?.edition else return recent
  stored: List<EditionId> = if @editions.has(current) { [current] } else { [] }
  match standing {
    :free => recent.filter(id => id.issued < current.issued)
      + stored
      + recent.filter(id => id.issued > current.issued)
    :recalled | :moving => recent
    :held_back => stored
  }
}

// ## The same rules, as the claims state them

spec fn State.are_recent(self, region: Region, ids: [EditionId]) -> Bool {
  is_oldest_first(ids)
    and every id: EditionId { ids.has(id) == (id.region == region and @is_recent(id)) }
}

// Whether the club has a download from another region.
spec fn has_foreign_download(club: Club) -> Bool {
  club.download is some(download) and download.edition.region != club.region
}

// Whether it's one of the eight newest in the club's region, and later than what the club shows.
spec fn State.is_candidate(self, club: Club, id: EditionId) -> Bool {
  id.region == club.region
    and @is_recent(id)
    and id.issued > (club.active?.issued else before_any_edition)
}

// Whether the club has to finish another region's download, with no switch left or no candidate.
spec fn State.is_held_back(self, club: Club) -> Bool {
  has_foreign_download(club)
    and (club.download?.switches == 2 or not any id: EditionId { @is_candidate(club, id) })
}

// Whether the club is downloading a withdrawn edition of its own region, and has a switch left.
spec fn State.is_recalled(self, club: Club) -> Bool {
  club.download is some(download)
    and download.edition.region == club.region
    and @is_withdrawn(download.edition)
    and download.switches < 2
}

spec fn State.has_standing(self, club: Club, standing: Standing) -> Bool {
  match standing {
    :free => not has_foreign_download(club) and not @is_recalled(club)
    :recalled => @is_recalled(club)
    :moving => has_foreign_download(club) and not @is_held_back(club)
    :held_back => @is_held_back(club)
  }
}

// A club that's held back is offered just its download. Any other is offered its region's eight
// newest editions, and its download if that's from there and the club hasn't been recalled from it.
spec fn State.is_on_offer(self, club: Club, id: EditionId) -> Bool {
  is_download = club.download?.edition == id and @editions.row(id) is not none
  if @is_held_back(club) {
    is_download
  } else {
    id.region == club.region and (@is_recent(id) or (is_download and not @is_recalled(club)))
  }
}

// Whether these are the editions on offer to the club, as stored, oldest first.
spec fn State.is_offer_to(self, club: Club, offered: [Edition]) -> Bool {
  (every edition in offered { @editions.row(edition.id)?.manifest == edition.manifest })
    and (every id: EditionId {
      (any edition in offered { edition.id == id }) == @is_on_offer(club, id)
    })
    and every i in 0..offered.size {
      every j in i + 1..offered.size { offered[i].id.issued < offered[j].id.issued }
    }
}
