// An edition is one issue of the forecast bundle.
import time
import ./pieces { Hash, PieceSize }

pub const max_pieces = 1_000

// An edition is named by when it was issued, so a newer one has a later time. This counts seconds
// from 1970, up to the end of the year 9999.
pub type IssueTime = Int where 0 <= it <= 253_402_300_799

pub data Piece { hash: Hash, size: PieceSize }

// A bundle is these pieces joined in order. The same piece may come more than once.
pub type Manifest = List<Piece> where 1 <= it.size <= max_pieces

pub data Edition { issued: IssueTime, manifest: Manifest }

pub fn Edition.hashes(self) -> Set<Hash> { Set.of(@manifest.map(piece => piece.hash)) }

// How much is left to fetch. A piece that comes twice is only fetched once.
pub fn Edition.bytes_missing_from(self, held: Set<Hash>) -> Size {
  var counted = Set<Hash>(), total = 0
  for piece in @manifest {
    if not held.has(piece.hash) and counted.add(piece.hash) { total += piece.size }
  }

  total
}

pub fn name(issued: IssueTime) -> Text { "{time.Timestamp.of(Moment.from_seconds(issued))}" }

// Accepts only the spelling that `name` gives.
pub fn parse_name(text: Str) -> IssueTime? {
  issued = try IssueTime.of((try time.parse(text)).seconds())
  if name(issued) == text { issued } else { none }
}
