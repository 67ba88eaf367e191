// PLAN, which has the planner choose from a club's offer, and saves the choice.
part of state

// Chooses an edition for the club, and commits the club to it. Returns none if it's up to date.
pub fn State.plan(edit self, name: Str, speed: Speed, now: Moment) -> Choice? {
  spec was = (old self).club(name)

  // Once its region has an edition, the answer is the planner's, from the editions on offer.
  claim succeeds == ((old self).newest_in(was.region) is not none)
  claim if succeeds {
    result == planner.choose(was, (old self).offer_to(was).editions, speed)
  }

  // A club is never told that it's up to date while its region has a newer edition.
  claim if succeeds and result is none and (old self).is_valid() {
    every id: EditionId {
      id.region != was.region
        or @editions.row(id) is none
        or id.issued <= (was.active?.issued else before_any_edition)
    }
  }

  // The club is committed to the chosen edition, and keeps its region, its display and its pieces.
  claim if succeeds and result is some(choice) {
    club = @club(name)
    club.download?.edition == choice.edition
      and club.region == was.region
      and club.active == was.active
      and club.held == was.held
  }

  // It keeps another region's download just when it has no switch left or no candidate.
  claim if succeeds and has_foreign_download(was) and (old self).is_valid() {
    result is some(choice)
      and if (old self).is_held_back(was) {
        was.download?.edition == choice.edition
      } else {
        (old self).is_candidate(was, choice.edition)
      }
  }

  // It leaves a withdrawn edition of its own region for a later one, if it has a switch left.
  claim if succeeds and (old self).is_recalled(was) and (old self).is_valid() {
    result is some(choice)
      and (old self).is_recent(choice.edition)
      and choice.edition.issued > (was.download?.edition.issued else before_any_edition)
  }

  // Only a change of edition uses up a switch, and each download begins with none used.
  claim if succeeds and result is some(choice) {
    @club(name).download?.switches == match was.download {
      none => 0
      some(current) => current.switches + if current.edition == choice.edition { 0 } else { 1 }
    }
  }

  // A blank club's first answer fixes the edition that its display's age is counted from, and so
  // does one that takes it from another region's download.
  claim if succeeds and result is not none and was.active is none {
    oldest = (old self).offer_to(was).editions[0].id.issued
    is_leaving = has_foreign_download(was) and not (old self).is_held_back(was)
    first = was.earliest_offer else min(oldest, was.download?.edition.issued else oldest)
    @club(name).earliest_offer == if is_leaving { oldest } else { first }
  }

  // Asked again at the same speed, the planner names the same edition. So a retry uses no switch.
  claim if succeeds
      and planner.choose(@club(name), @offer_to(@club(name)).editions, speed) returns again {
    again?.edition == result?.edition
  }

  // That same choice is the club's latest record, unless it only repeats that it should carry on.
  claim if succeeds and result is some(choice) {
    @has_recorded(name, Decision {
      at: now,
      speed,
      active: was.active,
      download: was.download,
      choice,
      waits_for: if (old self).is_held_back(was) { @newest_in(was.region) } else { none },
      leaves_withdrawn: (old self).is_recalled(was),
    })
  }

  claim if fails or result is none { identical(self, old self) }
  claim identical(self, State { ..old self, clubs: @clubs, decisions: @decisions })
  claim every other: Text {
    other == name or @clubs.row(other) == (old @clubs).row(other)
  }

  var club = @club(name)
  newest = @newest_in(club.region) else fail Rejection.empty
  offer = @offer_to(club)
  choice = try planner.choose(club, offer.editions, speed)
  @record(name, Decision {
    at: now,
    speed,
    active: club.active,
    download: club.download,
    choice,
    waits_for: if offer.standing is :held_back { newest } else { none },
    leaves_withdrawn: offer.standing is :recalled,
  })

  has_new_blank_time = club.fix_blank_time(offer.editions[0].id)
  if has_new_blank_time or choice.verdict is not :finish {
    club.commit_to(choice.edition)
    @clubs.put(name, club)
  }

  prove @club(name).download?.edition == choice.edition
  proof offer_is_its_own(self, old self, @club(name))
  proof offer_only_shrinks(old self, was, @club(name))
  spec still_offered = @offer_to(@club(name)).editions
  proof planner.choice_stands(was, offer.editions, @club(name), still_offered, speed)
  choice
}
