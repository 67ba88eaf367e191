// The stored data, and the rules that every change to it has to follow.
import error
import server/rules
import server/saved_state
import server/store
import ./editions { Edition, IssueTime, Manifest, Piece }
import ./pieces { Hash }
import ./rejection { Rejection }

data StoredPiece { bytes: List<u8>, uploaded_at: Moment }
  where 1 <= bytes.size <= pieces.max_piece_size

data StoredEdition { manifest: Manifest }

pub type State {
  pieces: store.Table<Hash, StoredPiece> = store.Table(),
  editions: store.Table<IssueTime, StoredEdition> = store.Table(),
}

pub State is store.Tables

pub State is saved_state.Stored {
  // This runs after every change, and nothing is saved if a rule is broken.
  fn rules(before: State, after: State, edit tx: saved_state.Tx) {
    editions_are_fixed = after.editions.all_changes(
      before.editions,
      (_, old_row, new_row) => old_row is none or new_row is none or old_row == new_row,
    )
    kept_editions_fixed = tx.keeps_rule("a published edition never changes", editions_are_fixed)
    proved require kept_editions_fixed
  }
}

pub const database = saved_state.Database<State>.new()

// Runs `apply` on a draft of the State, and waits until its edits are on disk. If it's rejected,
// they're discarded.
pub fn change<T: Copy + Owned>(
  apply: pure fn(edit State, Moment) -> T fails Rejection uses nothing,
) -> T fails Rejection {
  database.change(rules.no_caller(), (state, tx) => apply(edit state, tx.now)) catch e {
    match e {
      Rejection(reason) => fail reason
      error.Error(failure) => {
        Log.line("can't save a change: {failure}")
        fail if failure.status == 507 { Rejection.full } else { Rejection.down }
      }
    }
  }
}

// ## Pieces

pub fn State.put_piece(edit self, bytes: [u8], now: Moment) -> Hash {
  hash = pieces.hash_of(bytes)
  @pieces.put(hash, StoredPiece { bytes, uploaded_at: now })
  hash
}

pub fn State.piece_from(self, hash: Hash, offset: Size) -> List<u8> {
  piece = @pieces.get(hash) else fail Rejection.missing
  if offset > piece.bytes.size { fail Rejection.range }
  copy piece.bytes[offset..]
}

// ## Editions

pub fn State.publish(edit self, issued: IssueTime, hashes: [Hash], now: Moment) {
  require 1 <= hashes.size <= editions.max_pieces

  if @editions.has(issued) { fail Rejection.exists }
  if @editions.all().after(issued).count() > 0 { fail Rejection.stale }

  // Otherwise a mistyped year would make every real edition stale.
  if issued > now.seconds() { fail Rejection.future }

  manifest = hashes.map(hash => {
    size = @pieces.read(hash, piece => piece.bytes.size) else fail Rejection.missing
    Piece { hash, size }
  })

  @editions.insert(issued, StoredEdition { manifest })
}

pub fn State.edition(self, issued: IssueTime) -> Edition {
  stored = @editions.get(issued) else fail Rejection.missing
  Edition { issued, manifest: stored.manifest }
}

// Oldest first.
pub fn State.issue_times(self) -> List<IssueTime> { @editions.all().keys() }
