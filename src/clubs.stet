// One club: its region, what it displays, what it's downloading and the pieces that it holds. Other
// modules can't write its fields.
import server/store
import ./editions { before_any_edition, Edition, EditionId, IssueTime }
import ./pieces { Hash }
import ./regions { main_region, Region }
import ./rejection { Rejection }

pub const max_switches = 2

pub type Switches = Int where 0 <= it <= max_switches

// The edition that a club is committed to, and how often it has switched since it last activated.
pub data Download { edition: EditionId, switches: Switches }

pub type Club {
  pub readonly region: Region = main_region,
  pub readonly active: EditionId? = none,
  pub readonly download: Download? = none,
  pub readonly held: Set<Hash> = Set(),

  // The blank time, which a blank display's age is counted from. `fix_blank_time` sets it, and it
  // has this name because that's saved in the data. It's none once the club has activated, and in a
  // row that was saved before this was kept.
  pub readonly earliest_offer: IssueTime? = none,
} where if active is some(shown) and download is some(next) { next.edition.issued > shown.issued }

pub Club is store.Row
pub Club is Equal

pub fn Club.new() -> Club { Club {} }

pub fn Club.move_to(edit self, region: Region) { @region = region }

// Whether the club may be told to download this edition.
pub fn Club.may_download(self, id: EditionId) -> Bool {
  // A club can always carry on. It never goes back, or on to another region's edition.
  claim if @download?.edition == id { result }
  claim if @download?.edition != id and id.region != @region { not result }
  claim if @active is some(shown) and id.issued <= shown.issued { not result }
  claim if @download is some(current)
      and current.edition.region == id.region
      and id.issued <= current.edition.issued {
    result == (id == current.edition)
  }

  // Unless it has switched twice, it can move on to a later edition than its download, or leave
  // another region's download for an earlier one.
  claim if id.region == @region
      and (@active?.issued else before_any_edition) < id.issued
      and (@download?.edition.region != @region
        or (@download?.edition.issued else before_any_edition) < id.issued) {
    result == (@download?.switches != 2)
  }

  if @download?.edition == id { return true }
  if id.region != @region or @download?.switches == max_switches { return false }
  to_pass = if @download?.edition.region == @region { @download?.edition } else { @active }
  to_pass is not some(earlier) or id.issued > earlier.issued
}

// What the blank time is, given an offer that begins with `oldest`. It's that of the club's first
// offer, or of one that takes it from another region's download. In a row that has no time saved,
// the download counts as offered, even if it has been withdrawn.
pub fn Club.blank_time_given(self, oldest: EditionId) -> IssueTime {
  current = @download?.edition else oldest
  if current.region != oldest.region { return oldest.issued }
  @earliest_offer else min(oldest.issued, current.issued)
}

// Keeps the blank time. Returns whether this offer has changed it.
pub fn Club.fix_blank_time(edit self, oldest: EditionId) -> Bool {
  blank_time = @blank_time_given(oldest)
  is_new = @active is none and @earliest_offer != blank_time
  if is_new { @earliest_offer = blank_time }
  is_new
}

// Starts a download, carries on with it or switches it. The club keeps its pieces in each case.
pub fn Club.commit_to(edit self, id: EditionId) {
  proved require @may_download(id)

  switches = match @download {
    none => 0
    some(current) => if current.edition == id { current.switches } else { current.switches + 1 }
  }

  @download = Download { edition: id, switches }
}

// Only the pieces of its download or its display count, which keeps `held` from growing without
// limit.
pub fn Club.gain_piece(edit self, edition: Edition, hash: Hash) {
  require @download?.edition == edition.id or @active == edition.id

  if not edition.manifest.any(piece => piece.hash == hash) { fail Rejection.unwanted }
  @held.add(hash)
}

pub fn Club.lose_piece(edit self, hash: Hash) { @held.swap_remove(hash) }

pub fn Club.activate(edit self, edition: Edition) {
  // A club can activate exactly when it has every piece of the edition that it's committed to.
  claim succeeds
    == (old @download?.edition == edition.id
      and every piece in edition.manifest { (old @held).has(piece.hash) })
  claim if succeeds {
    @active == edition.id and @download is none and @region == old @region
  }

  // It then holds that edition's pieces and no others, for the next download to reuse.
  claim if succeeds {
    every hash: Hash {
      @held.has(hash) == any piece in edition.manifest { piece.hash == hash }
    }
  }

  if @download?.edition != edition.id { fail Rejection.unwanted }
  if not edition.manifest.all(piece => @held.has(piece.hash)) { fail Rejection.incomplete }
  self = Club { region: @region, active: edition.id, held: edition.hashes(), earliest_offer: none }
}
