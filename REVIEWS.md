# Reviews

## 2027-01-09, at 02dbd12
I ran the built server against a separate model of README.md's rules: about 570,000 random steps in
up to three regions, with withdrawals, moves and 3,000 kills. Every reply, listing and figure in WHY
agreed. I also tried WITHDRAW in races with PLAN and with itself, strangers, odd names, requests cut
short, a second server on one folder, a damaged log, README.md's examples, and full memory with
limits from 64 MB to 1 GB. Four servers, three of them full, ran for over an hour after withdrawals.
Each swept just the unused pieces, and then took uploads. I found one bug.

### Bug: when memory is full, a club can't finish a bundle of more than 128 pieces
Input, with `STET_MEMORY=1G` and just one club:
1. Upload 200 different pieces of 100,000 bytes (a 20 MB bundle), and publish them as one edition.
2. Upload different pieces of 262,144 bytes until PUT gets `ERR full`. That takes about 2,900.
3. As the club, send `PLAN 300`, GOT for each of the 200 pieces, and ACTIVATE.

The right answer is `OK` to each. NOTES.md says "When memory is full, PUT and PUBLISH get
`ERR full`. Clubs can still finish".

The first 128 GOTs got `OK`, the other 72 got `ERR full`, and ACTIVATE got `ERR incomplete`. It was
the same a minute later, and after a restart. With `STET_MEMORY=2G` the club then finished. While
it's stuck, it keeps its commitment, so its edition can't be withdrawn or swept.

The same promise fails in two more ways on a small server, once it's been filled as in step 2:
- With eight editions of 1,000 pieces of 2,000 bytes, each differing from the last by one piece, a
  new club's `PLAN 300` gets no reply, and its connection is reset. At 64M that happened to all 20
  clubs, asking one at a time. At 128M it happened in some runs.
- At 128M, with 80 such pieces to an edition and 100 clubs starting at once, every club got
  `ERR full` to its PLAN or to one of its GOTs. One that then tried alone finished. At 1G all did.

### For the owner to decide
README.md or NOTES.md allows each of these. I saw each one, and each could hurt a user.
1. **WITHDRAW doesn't stop a bad edition once a club has been sent to it,** which is the ticket's
   own story, and NOTES.md's open question. In case 1, have bay send PLAN before the WITHDRAW. That
   gets `ERR committed`, bay is told to `finish` E1, and a second club is then sent to E1 too. If
   that club vanishes, WITHDRAW is still refused after it's taken out of CLUBS, and a third club is
   sent to E1. Taking the edition off offer, while keeping it for those committed, would meet
   SPEC.md.
2. **When memory is full, a bad edition that's the newest can't be replaced.** WITHDRAW gets
   `ERR newest`, and the correction's PUT and PUBLISH get `ERR full`.
3. **A moved club can be told `current` while it shows a withdrawn edition.** That lasts until its
   new region issues one that's later than the bad one.
4. **A club can't repair a withdrawn edition that it shows.** After LOST, MANIFEST gets
   `ERR missing` and GOT gets `ERR unwanted`, so it has a damaged bundle until it activates another.
5. **A mistyped region stays for good.** Its only edition gets `ERR newest` from WITHDRAW.
6. **A partly fetched piece counts for nothing.** A club on a 12-hour piece is told to `switch` to a
   new edition of the same size, however near the end it is.
7. **A log that's been cut short opens as older data.** With half of it gone, as from a bad copy,
   the server started with 183 of its 391 editions, and just logged that it had removed a torn line.
   A flipped bit or an empty log stops it with exit code 4.
