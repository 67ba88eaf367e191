// An edition is one issue of the forecast bundle.
import time
import ./pieces { Hash, PieceSize }

pub const max_pieces = 1_000

// An edition is named by when it was issued, so a newer one has a later time. This counts seconds
// from 1970, up to the end of the year 9999.
pub type IssueTime = Int where 0 <= it <= 253_402_300_799

pub data Piece { hash: Hash, size: PieceSize }

// A bundle is these pieces joined in order. The same piece may come more than once.
pub type Manifest = List<Piece> where 1 <= it.size <= max_pieces

pub data Edition { issued: IssueTime, manifest: Manifest }

pub spec fn has_piece(manifest: [Piece], hash: Hash) -> Bool {
  any piece in manifest { piece.hash == hash }
}

// The sizes of the pieces that aren't held, each counted where it first comes in the bundle.
pub spec fn bytes_to_fetch(manifest: [Piece], is_held: fn(Hash) -> Bool) -> Int {
  claim result >= 0

  last = manifest.last() else return 0
  earlier = manifest[..manifest.size - 1]
  is_free = is_held(last.hash) or has_piece(earlier, last.hash)
  bytes_to_fetch(earlier, is_held) + if is_free { 0 } else { last.size }
}

pub fn Edition.hashes(self) -> Set<Hash> {
  claim every hash: Hash { result.has(hash) == has_piece(@manifest, hash) }

  Set.of(@manifest.map(piece => piece.hash))
}

// How much is left to fetch. A piece that comes twice is only fetched once.
pub fn Edition.bytes_missing_from(self, held: Set<Hash>) -> Size {
  claim result == bytes_to_fetch(@manifest, hash => held.has(hash))

  // No piece is overlooked: nothing is left to fetch only when every piece is held.
  claim (result == 0) == every piece in @manifest { held.has(piece.hash) }

  var counted = Set<Hash>(), total = 0
  for at, piece in @manifest {
    // `total` is the answer for the pieces so far, and `counted` has those that went into it.
    invariant total == bytes_to_fetch(@manifest[..at], hash => held.has(hash))
    invariant every hash: Hash {
      counted.has(hash) == (not held.has(hash) and has_piece(@manifest[..at], hash))
    }

    if not held.has(piece.hash) and counted.add(piece.hash) { total += piece.size }
  }

  total
}

pub fn name(issued: IssueTime) -> Text { "{time.Timestamp.of(Moment.from_seconds(issued))}" }

// Accepts only the spelling that `name` gives.
pub fn parse_name(text: Str) -> IssueTime? {
  issued = try IssueTime.of((try time.parse(text)).seconds())
  if name(issued) == text { issued } else { none }
}
