// An upload is a PUT or a PUBLISH. They're the requests that can fill memory, so each waits for its
// turn in talk.stet, and is only saved here if there's room.
import ./editions { EditionId }
import ./pieces { Hash }
import ./rejection { Rejection }
import ./room
import ./state { change }

pub type Upload = piece([u8]) | edition(EditionId, [Hash])

// This goes by the verb alone, since an upload has to wait before any more of it is read.
pub fn is_upload(line: Str) -> Bool { line.words().first() is some("PUT" | "PUBLISH") }

// Returns the reply, once the upload is on disk.
pub fn save(upload: Upload) -> Text {
  if room.is_full_for_uploads() {
    // Any other rejection comes first, so that a retry still learns whether it went through.
    if upload is :edition(id, hashes) { rehearse_publishing(id, hashes) }
    fail Rejection.full
  }

  match upload {
    :piece(bytes) => "OK {change((state, now) => state.put_piece(bytes, now))}"
    :edition(id, hashes) => {
      change((state, now) => state.publish(id, hashes, now))
      "OK"
    }
  }
}

// Fails as the PUBLISH would, or else with `full`, which discards the change.
fn rehearse_publishing(id: EditionId, hashes: [Hash]) {
  change((state, now) => {
    state.publish(id, hashes, now)
    fail Rejection.full
  })
}
