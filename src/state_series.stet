// Looking things up in a region's series of editions.
part of state

pub fn State.edition(self, id: EditionId) -> Edition {
  stored = @editions.get(id) else fail Rejection.missing
  Edition { id, manifest: stored.manifest }
}

// This is false again once the edition has been deleted.
pub fn State.is_withdrawn(self, id: EditionId) -> Bool {
  @editions.read(id, edition => edition.is_withdrawn) == true
}

// ## A region's editions in order

// The table keeps a region's editions together, oldest first, between these two keys.
fn lowest_key(region: Region) -> EditionId { EditionId { region, issued: 0 } }

fn highest_key(region: Region) -> EditionId {
  EditionId { region, issued: editions.last_issue_time }
}

inline fn State.rows_in(self, region: Region) -> store.Iter<EditionId, StoredEdition> {
  @editions.all().from(lowest_key(region)).through(highest_key(region))
}

spec fn is_oldest_first(ids: [EditionId]) -> Bool {
  every i in 0..ids.size {
    every j in i + 1..ids.size { ids[i].issued < ids[j].issued }
  }
}

// A region's stored editions, oldest first. There may be any number, so a club's requests and the
// sweep do without this.
pub fn State.series(self, region: Region) -> List<EditionId> {
  claim every id: EditionId {
    result.has(id) == (id.region == region and @editions.row(id) is not none)
  }

  claim is_oldest_first(result)

  @rows_in(region).keys()
}

pub fn State.newest_in(self, region: Region) -> EditionId? {
  claim if result is some(newest) {
    newest.region == region and @editions.row(newest) is not none
  }

  claim every id: EditionId {
    if id.region == region and @editions.row(id) is not none {
      result is some(newest) and id.issued <= newest.issued
    }
  }

  @rows_in(region).reversed().limit(1).keys().first()
}

fn State.oldest_in(self, region: Region) -> EditionId? {
  claim if result is some(oldest) {
    oldest.region == region and @editions.row(oldest) is not none
  }

  claim every id: EditionId {
    if id.region == region and @editions.row(id) is not none {
      result is some(oldest) and id.issued >= oldest.issued
    }
  }

  @rows_in(region).limit(1).keys().first()
}

// The stored edition that comes just before this one in its region.
fn State.edition_before(self, end: EditionId) -> EditionId? {
  claim if result is some(latest) {
    latest.region == end.region and latest.issued < end.issued and @editions.row(latest) is not none
  }

  claim every id: EditionId {
    if id.region == end.region and id.issued < end.issued and @editions.row(id) is not none {
      result is some(latest) and id.issued <= latest.issued
    }
  }

  @rows_in(end.region).before(end).reversed().limit(1).keys().first()
}

// The stored edition that comes just after this one in its region.
fn State.edition_after(self, start: EditionId) -> EditionId? {
  claim if result is some(earliest) {
    earliest.region == start.region
      and earliest.issued > start.issued
      and @editions.row(earliest) is not none
  }

  claim every id: EditionId {
    if id.region == start.region and id.issued > start.issued and @editions.row(id) is not none {
      result is some(earliest) and id.issued >= earliest.issued
    }
  }

  @rows_in(start.region).after(start).limit(1).keys().first()
}

spec fn State.is_followed(self, id: EditionId) -> Bool {
  any later: EditionId {
    later.region == id.region and later.issued > id.issued and @editions.row(later) is not none
  }
}

fn State.has_edition_after(self, id: EditionId) -> Bool {
  claim result == @is_followed(id)

  @edition_after(id) is not none
}

// ## The eight newest

// Whether it's stored, and hasn't been withdrawn.
spec fn State.is_live(self, id: EditionId) -> Bool { @editions.row(id)?.is_withdrawn == false }

// The region's live editions that were issued after this time.
spec fn State.live_after(self, region: Region, time: Int) -> List<EditionId> {
  opaque

  claim every id: EditionId {
    result.has(id) == (id.region == region and id.issued > time and @is_live(id))
  }

  claim is_oldest_first(result)

  ids = @editions.entries().map(((id, _)) => id)
  ids.filter(id => id.region == region and id.issued > time and @is_live(id))
}

// Whether it's one of the eight newest of its region's live editions.
spec fn State.is_recent(self, id: EditionId) -> Bool {
  @is_live(id) and @live_after(id.region, id.issued).size < 8
}

// A club can only start on, or switch to, one of this many newest editions of its region. Those
// that have been withdrawn aren't counted.
const editions_on_offer = 8

fn State.recent(self, region: Region) -> List<EditionId> {
  claim every id: EditionId { result.has(id) == (id.region == region and @is_recent(id)) }
  claim is_oldest_first(result)

  // It has the latest live edition, whatever others it leaves out.
  claim every id: EditionId {
    if id.region == region and @is_live(id) and not result.has(id) {
      result.size > 0 and every later in result { id.issued < later.issued }
    }
  }

  var found = List<EditionId>(), next = @newest_in(region)
  while found.size < editions_on_offer and next is some(id) {
    invariant if next is some(it) { it.region == region and @editions.row(it) is not none }
    invariant every it: EditionId {
      found.has(it)
        == (it.region == region
          and it.issued > (next?.issued else before_any_edition)
          and @is_live(it))
    }

    if not @is_withdrawn(id) { found.insert(0, id) }
    next = @edition_before(id)
  }

  proof latest_are_recent(self, region, found, next?.issued else before_any_edition)
  found
}

// ## The regions

// The regions that have an edition: `main` first, and then the others by name.
pub fn State.regions(self) -> List<Region> {
  claim every id: EditionId { @editions.row(id) is none or result.has(id.region) }

  names = Set.of(@editions.all().keys().map(id => id.region)).keys()
  names.sorted_by(region => (region != main_region, region[..]))
}

// The next region by name that has an edition, or the first if there's no `last`.
pub fn State.region_after(self, last: Region?) -> Region? {
  claim every id: EditionId {
    if @editions.row(id) is not none and (last is not some(passed) or id.region > passed) {
      result is some(next) and next <= id.region
    }
  }

  claim if result is some(next) and last is some(passed) { next > passed }

  end = last.map(region => highest_key(region))
  (try @editions.all().after(end).limit(1).keys().first()).region
}
