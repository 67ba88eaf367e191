# Notes

## Open questions about the spec
None.

## Rules that must always hold
1. A club only activates a bundle when it holds every piece of that one edition. It only counts as
   holding a piece that it has reported, and hasn't since lost or dropped. When it was reported, the
   piece was in the club's download or in the edition that it showed.
2. A club's forecast never goes back: each bundle that it activates was issued later than the last,
   whatever their regions.
3. A download is switched at most twice, and then it has to finish. Leaving it for another region's
   edition is one of those switches.
4. An edition and its pieces are never deleted while a club is committed to it. A commitment never
   lapses by itself, even for a club that has been moved or is no longer in the settings.
5. Each edition that a club may download gives one route: fetch it, activate it, and go straight on
   to the newest. Of those routes, the club is given the one that keeps its forecast freshest.
   Routes through further editions aren't compared. A moved club may only keep another region's
   download while it has no switch left or no candidate, and any other club may only keep a
   withdrawn download while it has no switch left. A club is never asked for a piece that it already
   holds.
6. The operator can read why each choice was made. The figures in WHY are the ones that the choice
   was made by.
7. What the server has confirmed survives a crash, and only the operator can publish, withdraw or
   move a club.
8. If nothing more is published and its speed holds, a club that shows a forecast and does as it's
   told lags no more in total, rounding apart, than by going straight to its region's newest
   edition, where that's allowed. If its own download is withdrawn, this counts afresh from then.
9. A name always means the same thing. A new edition is newer than all before it in its region,
   even deleted ones, and a piece's bytes never change.
10. No one club can take the connections that the operator and the other clubs need.
11. A PLAN that's sent again at the same speed, with no PUBLISH or withdrawal in its region, GOT,
    LOST, ACTIVATE, other PLAN or move in between, names the same edition and uses up no switch,
    whether or not the club is blank.
12. A club only starts on, or switches to, an edition of the region that it's in.
13. Publishing in one region never changes what PLAN tells another region's clubs, or which editions
    another region keeps.
14. A move leaves the club's display, pieces, switches and commitment as they were.
15. Once WITHDRAW has got `OK`, no club starts on that edition or switches to it, even after a
    crash. Rule 4 still holds for it.
16. WITHDRAW touches no edition but the one that was named, and never a region's newest.
17. Every edition that's due to be swept is deleted in the end, and no other is. That holds for any
    backlog, even when memory is full, and a sweep doesn't hold up the clubs.
18. Within README.md's limits, no amount of uploading or publishing stops a club from finishing its
    download.

## Other rules that a user would notice
- REGIONS leaves out `main` until it has an edition, as it does any other region.
- Regions are sorted by their names' bytes, so a hyphen comes before a digit, and a digit before a
  letter.
- ASSIGN gets `ERR bad` for a region's name that's malformed, whichever club it names.
- `ASSIGN bay main` gets `ERR missing` while `main` has no edition, even if bay is in `main`.
- WITHDRAW of a region's newest edition gets `ERR newest`, whether or not a club is downloading it.
- An edition whose issue time is in the future is refused, since it would make real ones stale.
- A tie goes to the current download, and otherwise to the newer edition.
- Options are compared before their lags are rounded, so two with the same `lag` in WHY needn't tie.
- A blank display counts as a day older than the oldest edition that was on offer at the club's
  first PLAN that named an edition. That time stays fixed until the club activates, through
  switches, new editions, deletions, restarts and moves. The exception is a PLAN that leaves another
  region's download, which first fixes it afresh at a day before the oldest candidate.
- A blank club that's downloading in data from before that time was saved has it fixed at its next
  PLAN, as a day before the oldest of its download and the editions on offer. Rule 11 holds from
  that PLAN on. That one PLAN may use a switch, even if it repeats one sent to the earlier release.
- A speed is a whole number of bytes a second, from 1 to 10^12.
- Each minute, the server deletes the editions that are withdrawn or aren't among their region's
  eight newest, and that no club is committed to. Displaying an edition isn't a commitment to it.
- A sweep deletes four editions at a time, oldest first, and the regions take turns. What's left of
  a backlog after a minute waits for the next sweep. One that fails logs `a sweep failed`, and keeps
  the deletions that it had saved.
- A piece that's in no edition is deleted once an hour has passed since it was last uploaded.
- A club can still activate a withdrawn download if it does so before its next PLAN. That PLAN takes
  it off the edition even if it holds every piece.
- A withdrawn name gets `ERR stale` from PUBLISH whichever pieces are sent.
- A repeated `finish` is only recorded for WHY if the club's region, or that region's newest
  edition, differs from its last record's. A withdrawal changes neither. Each club's latest 1,000
  records are kept.
- A choice that was recorded when every window was six hours keeps its verdict, reason and figures.
  WHY shows its window closing six hours after it opened.
- When memory is full, PUT gets `ERR full` even for a piece that's stored. PUBLISH only gets it if
  it would otherwise have been accepted. Clubs can still be moved.
- A token has to be one word of about 1,000 bytes at most, or it can't be used to sign in.
- A caller has a minute to sign in, and is then disconnected after two hours of silence.
- The server won't start if a club and an operator have the same token.
