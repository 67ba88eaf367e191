// Storing a piece, and reading it back.
part of state

pub fn State.put_piece(edit self, bytes: [u8], now: Moment) -> Hash {
  hash = pieces.hash_of(bytes)
  is_stored = @pieces.update(hash, piece => piece.uploaded_at = now)
  if not is_stored {
    @pieces.insert(hash, StoredPiece { bytes, uploaded_at: now })
  }

  hash
}

pub fn State.piece_from(self, hash: Hash, offset: Size) -> List<u8> {
  claim succeeds == (@pieces.row(hash) is some(stored) and offset <= stored.bytes.size)
  claim if succeeds and @pieces.row(hash) is some(stored) { result == stored.bytes[offset..] }

  piece = @pieces.get(hash) else fail Rejection.missing
  if offset > piece.bytes.size { fail Rejection.range }
  copy piece.bytes[offset..]
}
