// An edition is one issue of the forecast bundle.
import time
import server/store
import ./pieces { Hash, PieceSize }
import ./regions { main_region, Region }

pub const max_pieces = 1_000

pub const last_issue_time = 253_402_300_799  // The end of the year 9999.

// When an edition was issued, in seconds from 1970.
pub type IssueTime = Int where 0 <= it <= last_issue_time

// This is earlier than every issue time. Claims use it in place of the time of an edition that's
// none, so that every real edition counts as later.
pub const before_any_edition = -1

pub data EditionId { region: Region, issued: IssueTime }

// This order keeps each region's editions together in the store. To tell which of two editions is
// newer, compare `issued`.
pub EditionId is Ordered

// Before there were regions, an edition was saved as just its time.
pub EditionId is store.Row {
  version = 2
  fn upgrade(take old: IssueTime) -> EditionId { in_main(old) }
}

pub fn in_main(issued: IssueTime) -> EditionId { EditionId { region: main_region, issued } }

pub data Piece { hash: Hash, size: PieceSize }

// A bundle is these pieces joined in order. The same piece may come more than once.
pub type Manifest = List<Piece> where 1 <= it.size <= max_pieces

pub data Edition { id: EditionId, manifest: Manifest }

pub spec fn has_piece(manifest: [Piece], hash: Hash) -> Bool {
  any piece in manifest { piece.hash == hash }
}

// The sizes of the pieces that aren't held, each counted where it first comes in the bundle.
pub spec fn bytes_to_fetch(manifest: [Piece], is_held: fn(Hash) -> Bool) -> Int {
  claim result >= 0

  last = manifest.last() else return 0
  earlier = manifest[..manifest.size - 1]
  is_free = is_held(last.hash) or has_piece(earlier, last.hash)
  bytes_to_fetch(earlier, is_held) + if is_free { 0 } else { last.size }
}

pub fn Edition.hashes(self) -> Set<Hash> {
  claim every hash: Hash { result.has(hash) == has_piece(@manifest, hash) }

  Set.of(@manifest.map(piece => piece.hash))
}

// How much is left to fetch. A piece that comes twice is only fetched once.
pub fn Edition.bytes_missing_from(self, held: Set<Hash>) -> Size {
  claim result == bytes_to_fetch(@manifest, hash => held.has(hash))

  // No piece is overlooked: nothing is left to fetch only when every piece is held.
  claim (result == 0) == every piece in @manifest { held.has(piece.hash) }

  var counted = Set<Hash>(), total = 0
  for at, piece in @manifest {
    // `total` is the answer for the pieces so far, and `counted` has those that went into it.
    invariant total == bytes_to_fetch(@manifest[..at], hash => held.has(hash))
    invariant every hash: Hash {
      counted.has(hash) == (not held.has(hash) and has_piece(@manifest[..at], hash))
    }

    if not held.has(piece.hash) and counted.add(piece.hash) { total += piece.size }
  }

  total
}

// An edition of `main` is named by its time alone.
pub fn name(id: EditionId) -> Text {
  issued = time.Timestamp.of(Moment.from_seconds(id.issued))
  if id.region == main_region { "{issued}" } else { "{id.region}/{issued}" }
}

// Accepts only the spelling that `name` gives.
pub fn parse_name(text: Str) -> EditionId? {
  id = match text.cut('/') {
    (region, some(issued)) => EditionId {
      region: try Region.of(region),
      issued: try parse_time(issued),
    }
    (issued, none) => in_main(try parse_time(issued))
  }

  if name(id) == text { id } else { none }
}

fn parse_time(text: Str) -> IssueTime? { IssueTime.of((try time.parse(text)).seconds()) }
