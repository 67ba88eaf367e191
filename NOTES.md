# Notes

## Open questions about the spec
None.

## Rules that must always hold
1. A club only activates a bundle when it holds every piece of that one edition. It only counts as
   holding a piece that it has reported, and hasn't since lost or dropped. When it was reported, the
   piece was in the club's download or in the edition that it showed.
2. A club's forecast never goes back: each bundle that it activates was issued later than the last,
   whatever their regions.
3. A download is switched at most twice, and then it has to finish. Leaving it for another region's
   edition is one of those switches.
4. An edition is only deleted when no club is committed to it, and it's withdrawn or isn't among its
   region's eight newest. Its pieces stay for as long as it does. A commitment never lapses by
   itself, even for a club that has been moved or is no longer in the settings. Every edition that
   may be deleted is deleted in the end, whatever the backlog, even when memory is full, and without
   holding up the clubs. WITHDRAW touches just the edition that was named, and never a region's
   newest. Once it has got `OK`, no club starts on that edition or switches to it.
5. Each edition that a club may download gives one route: fetch it, activate it, and go straight on
   to the newest. Of those routes, the club is given the one that keeps its forecast freshest.
   Routes through further editions aren't compared. A moved club may only keep another region's
   download while it has no switch left or no candidate, and any other club may only keep a
   withdrawn download while it has no switch left. A club is never asked for a piece that it already
   holds.
6. The operator can read why each choice was made. The figures in WHY are the ones that the choice
   was made by.
7. What the server has confirmed survives a crash, and only the operator can publish, withdraw or
   move a club.
8. If nothing more is published and its speed holds, a club that shows a forecast and does as it's
   told lags no more in total, rounding apart, than by going straight to its region's newest
   edition, where that's allowed. If its own download is withdrawn, this counts afresh from then.
9. A name always means the same thing. A new edition is newer than all before it in its region,
   even deleted ones, and a piece's bytes never change.
10. No one club can take the connections that the operator and the other clubs need. Within
    README.md's limits, no amount of uploading or publishing stops a club from finishing its
    download.
11. A PLAN that's sent again at the same speed, with no PUBLISH or withdrawal in its region, GOT,
    LOST, ACTIVATE, other PLAN or move in between, names the same edition and uses up no switch,
    whether or not the club is blank.
12. Regions are kept apart. A club only starts on, or switches to, an edition of the region that
    it's in, and a move changes nothing about it but its region. Publishing in one region never
    changes what PLAN tells another region's clubs, or which editions another region keeps.

## Other rules that a user would notice
- REGIONS leaves out `main` until it has an edition, as it does any other region.
- Regions are sorted by their names' bytes, so a hyphen comes before a digit, and a digit before a
  letter.
- ASSIGN gets `ERR bad` for a region's name that's malformed, whichever club it names. Naming a
  club's present region changes nothing.
- Options are compared before their lags are rounded, so two with the same `lag` in WHY needn't tie.
- A blank club that's downloading in data from before its display's time was saved has that time
  fixed at its next PLAN, as a day before the oldest of its download and the editions on offer. Rule
  11 holds from that PLAN on. That one PLAN may use a switch, even if it repeats one sent to the
  earlier release.
- A sweep deletes four editions at a time, oldest first, and the regions take turns. What's left of
  a backlog after a minute waits for the next sweep. One that fails logs `a sweep failed`, and keeps
  the deletions that it had saved.
- PLAN takes a club with a switch left off a withdrawn download even if it holds every piece.
- A withdrawn name gets `ERR stale` from PUBLISH whichever pieces are sent.
- WHY shows a six-hour window for a choice that was recorded before windows could be longer.
- When memory is full, PUT gets `ERR full` even for a piece that's stored. PUBLISH only gets it if
  it would otherwise have been accepted, and ASSIGN goes through. Right at the 70% mark, an upload
  may be accepted just after one was refused.
- An operator's line may have about 66,000 bytes, and a club's about 1,000. A longer one gets
  `ERR bad`.
- LOST gets `OK` for a piece that the club doesn't hold, and doesn't get the club listed in CLUBS.
- A token has to be one word of about 1,000 bytes at most, or it can't be used to sign in.
- A caller has a minute to sign in, and is then disconnected after two hours of silence.
- The server won't start if a club and an operator have the same token.
