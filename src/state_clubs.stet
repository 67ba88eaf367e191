// Each club's row: its region, the pieces that it reports and what it activates.
part of state

// A club that hasn't been moved or asked for anything yet has no row.
pub fn State.club(self, name: Str) -> Club { @clubs.get(name) else Club() }

pub fn State.all_clubs(self) -> List<(Text, Club)> { @clubs.all().to_list() }

pub fn State.committed_clubs(self, id: EditionId) -> Int {
  claim (result == 0) == every name: Text { @clubs.row(name)?.download?.edition != id }

  @clubs.count_by(it => it.download, id)
}

pub fn State.assign(edit self, name: Str, region: Region) {
  spec was = (old self).club(name)

  // Any region that has an edition is accepted, and nothing changes but that club's region.
  claim succeeds
    == any id: EditionId { id.region == region and (old @editions).row(id) is not none }
  claim if succeeds {
    @club(name).region == region and is_only_moved(was, @club(name))
  }

  claim if fails or region == was.region { identical(self, old self) }
  claim identical(self, State { ..old self, clubs: @clubs })
  claim every other: Text {
    other == name or @clubs.row(other) == (old @clubs).row(other)
  }

  if @newest_in(region) is none { fail Rejection.missing }
  var club = @club(name)
  if club.region == region { return }
  club.move_to(region)
  @clubs.put(name, club)
}

spec fn State.lists_piece(self, edition: EditionId?, hash: Hash) -> Bool {
  edition is some(id) and @editions.row(id) is some(stored) and has_piece(stored.manifest, hash)
}

pub fn State.gain_piece(edit self, name: Str, hash: Hash) {
  spec was = (old self).club(name)

  // Any piece of the club's download or of its stored display is accepted, and no other comes too.
  claim succeeds
    == ((old self).lists_piece(was.download?.edition, hash)
      or (old self).lists_piece(was.active, hash))
  claim if succeeds {
    every other: Hash {
      @club(name).held.has(other) == (was.held.has(other) or other == hash)
    }
  }

  // A repair commits the club to nothing.
  claim @club(name).download == was.download and @club(name).active == was.active

  claim every other: Text {
    other == name or @clubs.row(other) == (old @clubs).row(other)
  }

  var club = @club(name)
  edition = @edition_with(club.download?.edition, hash)
    else @edition_with(club.active, hash)
    else fail Rejection.unwanted
  club.gain_piece(edition, hash)
  @clubs.put(name, club)
}

// Returns that edition, if it's stored and has the piece.
fn State.edition_with(self, named: EditionId?, hash: Hash) -> Edition? {
  id = try named
  manifest = (try @editions.get(id)).manifest
  if manifest.any(piece => piece.hash == hash) { Edition { id, manifest } } else { none }
}

pub fn State.lose_piece(edit self, name: Str, hash: Hash) {
  claim every other: Hash {
    @club(name).held.has(other) == ((old self).club(name).held.has(other) and other != hash)
  }

  claim every other: Text {
    other == name or @clubs.row(other) == (old @clubs).row(other)
  }

  _ = @clubs.update(name, club => club.lose_piece(hash))
}

pub fn State.activate(edit self, name: Str, id: EditionId) {
  spec was = (old self).club(name)

  // A club can activate exactly when it holds all of its download, as that was published.
  claim succeeds
    == (was.download?.edition == id
      and (old @editions).row(id) is some(edition)
      and every piece in edition.manifest { was.held.has(piece.hash) })
  claim if succeeds { @club(name).active == id and @club(name).download is none }

  // `already` tells a club that retries that it may display the bundle.
  claim (fails :already) == (was.active == id)

  claim every other: Text {
    other == name or @clubs.row(other) == (old @clubs).row(other)
  }

  var club = @club(name)
  if club.active == id { fail Rejection.already }
  club.activate(@edition(id))
  @clubs.put(name, club)
}
