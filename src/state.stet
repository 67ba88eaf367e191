// The stored tables, and how a change to them is saved. The changes themselves are in this module's
// parts, each of which has one subject.
part state_clubs
part state_lemmas
part state_offers
part state_pieces
part state_plan
part state_publishing
part state_records
part state_rules
part state_series
part state_sweep

import error
import server/rules
import server/saved_state
import server/store
import ./clubs { Club, max_switches }
import ./editions { before_any_edition, Edition, EditionId, has_piece, IssueTime, Manifest, Piece }
import ./pieces { Hash }
import ./planner { Choice, Speed }
import ./reasons { Decision }
import ./regions { main_region, Region }
import ./rejection { Rejection }

data StoredPiece { bytes: List<u8>, uploaded_at: Moment }
  where 1 <= bytes.size <= pieces.max_piece_size

// Setting the flag adds nothing to memory, so the store allows it however full that is.
data StoredEdition { manifest: Manifest, is_withdrawn: Bool = false }

data EditionIndexes { piece: store.Index<Hash> }

EditionIndexes is store.Indexes<EditionId, StoredEdition> {
  fn add_keys(edit self, _id: EditionId, edition: StoredEdition) {
    claim every hash: Hash {
      @piece.has(hash)
        == ((old @piece).has(hash) or any piece in edition.manifest { piece.hash == hash })
    }

    for piece in edition.manifest { @piece.add(piece.hash) }
  }
}

data ClubIndexes { download: store.Index<EditionId> }

ClubIndexes is store.Indexes<Text, Club> {
  fn add_keys(edit self, _name: Text, club: Club) {
    if club.download is some(download) { @download.add(download.edition) }
  }
}

pub type State {
  pieces: store.Table<Hash, StoredPiece> = store.Table(),
  editions: store.Table<EditionId, StoredEdition, store.InMemory, EditionIndexes> = store.Table(),
  clubs: store.Table<Text, Club, store.InMemory, ClubIndexes> = store.Table(),

  // Each club's decisions are numbered from 1.
  decisions: store.Table<(Text, Int), Decision> = store.Table(),
}

pub fn State.new() -> State { State {} }

pub State is store.Tables { editions as store.key_version(2, by: key_in_main) }

fn key_in_main(issued: IssueTime) -> EditionId? { editions.in_main(issued) }

pub const database = saved_state.Database<State>.new()

// Runs `apply` on a draft of the State, and waits until its edits are on disk. If it's rejected,
// they're discarded.
pub fn change<T: Copy + Owned>(
  apply: pure fn(edit State, Moment) -> T fails Rejection uses nothing,
  even_when_full: Bool = false,
) -> T fails Rejection {
  database.change(rules.no_caller(), (state, tx) => {
    if even_when_full { tx.allow_when_full() }
    apply(edit state, tx.now)
  }) catch e {
    match e {
      Rejection(reason) => fail reason
      error.Error(failure) => {
        Log.line("can't save a change: {failure}")
        fail if failure.status == 507 { Rejection.full } else { Rejection.down }
      }
    }
  }
}
