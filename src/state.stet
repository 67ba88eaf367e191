// The stored data, and the rules that every change to it has to follow.
import error
import server/rules
import server/saved_state
import server/store
import ./pieces { Hash, PieceSize }
import ./rejection { Rejection }

data StoredPiece { bytes: List<u8>, uploaded_at: Moment }
  where 1 <= bytes.size <= pieces.max_piece_size

pub type State { pieces: store.Table<Hash, StoredPiece> = store.Table() }

pub State is store.Tables

pub State is saved_state.Stored {
  fn rules(_before: State, _after: State, edit _tx: saved_state.Tx) {}
}

pub const database = saved_state.Database<State>.new()

// Runs `apply` on a draft of the State, and waits until its edits are on disk. If it's rejected,
// they're discarded.
pub fn change<T: Copy + Owned>(
  apply: pure fn(edit State, Moment) -> T fails Rejection uses nothing,
) -> T fails Rejection {
  database.change(rules.no_caller(), (state, tx) => apply(edit state, tx.now)) catch e {
    match e {
      Rejection(reason) => fail reason
      error.Error(failure) => {
        Log.line("can't save a change: {failure}")
        fail if failure.status == 507 { Rejection.full } else { Rejection.down }
      }
    }
  }
}

// ## Pieces

pub fn State.put_piece(edit self, bytes: [u8], now: Moment) -> Hash {
  hash = pieces.hash_of(bytes)
  @pieces.put(hash, StoredPiece { bytes, uploaded_at: now })
  hash
}
