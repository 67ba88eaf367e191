// Helpers for the tests that work on a plain State, with no server around it.
import ./editions { Piece }
import ./pieces { Hash, PieceSize }
import ./state { State }

pub type Gap = Int where 1 <= it <= 12    // In hours, from one edition to the next.
pub type Count = Int where 0 <= it <= 10  // Of editions. Eight take every earlier one off offer.

// This is later than any edition that's drawn.
pub const now = Moment.from_seconds(1_800_000_000)

fn contents(size: PieceSize) -> Text { "x".repeat(size) }

// Each file has its own table of these, with sizes that suit what it tests.
pub fn piece_of_size(size: PieceSize) -> Piece {
  Piece { hash: pieces.hash_of(contents(size)), size }
}

pub fn upload(edit state: State, piece: Piece, at: Moment) -> Hash {
  state.put_piece(contents(piece.size), at)
}

// The bay club reports the piece, if it's in its download.
pub fn fetch_if_wanted(edit state: State, piece: Piece) {
  download = state.club("bay").download else return
  if state.edition(download.edition).hashes().has(piece.hash) {
    state.gain_piece("bay", piece.hash)
  }
}

// The bay club reports every piece of its download, if it has one, and activates it.
pub fn finish_download(edit state: State) {
  download = state.club("bay").download else return
  for hash in state.edition(download.edition).hashes() { state.gain_piece("bay", hash) }
  state.activate("bay", download.edition)
}

// Runs all the batches of a sweep on a plain State.
pub fn sweep(edit state: State, at: Moment) {
  for region in state.regions() {
    while state.sweep_editions(region) {}
  }

  var last: Hash? = none
  while state.sweep_pieces(last, at) is some(next) { last = next }
}
