// The batches that sweep.stet runs, which delete the editions and pieces that nothing needs.
part of state

// The operator has this long to publish an edition with a piece, after uploading it.
const upload_grace = 1h

// Other writers wait for each batch of a sweep, and it has to fit when memory is full.
const editions_per_batch = 4
const pieces_per_batch = 1_000

// Whether it's withdrawn or isn't among its region's eight newest, and no club is committed to it.
// A region's newest is never due.
spec fn State.is_due(self, id: EditionId) -> Bool {
  @editions.row(id) is not none
    and not @is_recent(id)
    and @is_followed(id)
    and every name: Text { @clubs.row(name)?.download?.edition != id }
}

// Deletes a batch of the region's editions that are due. Returns whether there may be more.
pub fn State.sweep_editions(edit self, region: Region) -> Bool {
  // Nothing is touched but the editions that were due in that region.
  claim identical(self, State { ..old self, editions: @editions })
  claim every id: EditionId {
    @editions.row(id) == (old @editions).row(id)
      or (id.region == region and (old self).is_due(id) and @editions.row(id) is none)
  }

  // Either it has deleted a whole batch, or all that were due.
  claim 0 <= (old @editions).size() - @editions.size() <= 4
  claim if result { (old @editions).size() - @editions.size() == 4 }
  claim if not result {
    every id: EditionId {
      if id.region == region and (old self).is_due(id) { @editions.row(id) is none }
    }
  }

  claim if (old self).is_valid() { @is_valid() }
  claim reuses_no_name(old self, self)

  due = @oldest_due(region)
  for at, id in due {
    invariant @editions.size() == (old @editions).size() - at
    invariant every other: EditionId {
      if due[..at].has(other) {
        @editions.row(other) is none
      } else {
        @editions.row(other) == (old @editions).row(other)
      }
    }

    @editions.remove(id)
  }

  proof newest_outlasts(old self, self)
  due.size == editions_per_batch
}

fn State.oldest_due(self, region: Region) -> List<EditionId> {
  claim result.size <= 4 and is_oldest_first(result)
  claim every id in result { id.region == region and @is_due(id) }
  claim every id: EditionId {
    if id.region == region and @is_due(id) { result.has(id) or result.size == 4 }
  }

  recent = @recent(region)
  var due = List<EditionId>(), next = @oldest_in(region)
  while due.size < editions_per_batch and next is some(id) {
    invariant if next is some(it) { it.region == region and @editions.row(it) is not none }
    invariant every it: EditionId {
      due.has(it)
        == (it.region == region
          and @is_due(it)
          and (next is not some(end) or it.issued < end.issued))
    }

    later = @edition_after(id)
    is_due = later is not none and not recent.has(id) and @committed_clubs(id) == 0
    if is_due { due.push(id) }
    next = later
  }

  due
}

fn State.is_in_an_edition(self, hash: Hash) -> Bool { @editions.count_by(it => it.piece, hash) > 0 }

// Deletes the unused ones among a batch of the pieces that come after `last`. Returns the batch's
// last piece, unless it has reached the end.
pub fn State.sweep_pieces(edit self, last: Hash?, now: Moment) -> Hash? {
  claim identical(self, State { ..old self, pieces: @pieces })
  claim every hash: Hash {
    @pieces.row(hash) == (old @pieces).row(hash)
      or (@pieces.row(hash) is none and not @is_in_an_edition(hash))
  }

  claim (old @pieces).size() - @pieces.size() <= 1_000
  claim if (old self).is_valid() { @is_valid() }

  batch = @pieces.all().after(last).limit(pieces_per_batch).keys()
  for at, hash in batch {
    // So far, only pieces that are in no edition have gone.
    invariant every other: Hash {
      @pieces.row(other) == (old @pieces).row(other)
        or (@pieces.row(other) is none and not @is_in_an_edition(other))
    }

    invariant (old @pieces).size() - @pieces.size() <= at

    if @is_in_an_edition(hash) { continue }
    if @pieces.read(hash, piece => now < piece.uploaded_at + upload_grace) == true { continue }
    @pieces.remove(hash)
  }

  if batch.size == pieces_per_batch { batch.last() } else { none }
}
