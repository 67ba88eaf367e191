# Reviews

## 2027-01-09, at 02dbd12
I ran the built server against a separate model of README.md's rules: about 570,000 random steps in
up to three regions, with withdrawals, moves and 3,000 kills. Every reply, listing and figure in WHY
agreed. I also tried WITHDRAW in races with PLAN and with itself, strangers, odd names, requests cut
short, a second server on one folder, a damaged log, README.md's examples, and full memory with
limits from 64 MB to 1 GB. Four servers, three of them full, ran for over an hour after withdrawals.
Each swept just the unused pieces, and then took uploads. I found one bug.

### Bug: when memory is full, a club can't finish a bundle of more than 128 pieces
Input, with `STET_MEMORY=1G` and just one club:
1. Upload 200 different pieces of 100,000 bytes (a 20 MB bundle), and publish them as one edition.
2. Upload different pieces of 262,144 bytes until PUT gets `ERR full`. That takes about 2,900.
3. As the club, send `PLAN 300`, GOT for each of the 200 pieces, and ACTIVATE.

The right answer is `OK` to each. NOTES.md says "When memory is full, PUT and PUBLISH get
`ERR full`. Clubs can still finish".

The first 128 GOTs got `OK`, the other 72 got `ERR full`, and ACTIVATE got `ERR incomplete`. It was
the same a minute later, and after a restart. With `STET_MEMORY=2G` the club then finished. While
it's stuck, it keeps its commitment, so its edition can't be withdrawn or swept.

The same promise fails in two more ways on a small server, once it's been filled as in step 2:
- With eight editions of 1,000 pieces of 2,000 bytes, each differing from the last by one piece, a
  new club's `PLAN 300` gets no reply, and its connection is reset. At 64M that happened to all 20
  clubs, asking one at a time. At 128M it happened in some runs.
- At 128M, with 80 such pieces to an edition and 100 clubs starting at once, every club got
  `ERR full` to its PLAN or to one of its GOTs. One that then tried alone finished. At 1G all did.

### For the owner to decide
README.md or NOTES.md allows each of these. I saw each one, and each could hurt a user.
1. **WITHDRAW doesn't stop a bad edition once a club has been sent to it,** which is the ticket's
   own story, and NOTES.md's open question. In case 1, have bay send PLAN before the WITHDRAW. That
   gets `ERR committed`, bay is told to `finish` E1, and a second club is then sent to E1 too. If
   that club vanishes, WITHDRAW is still refused after it's taken out of CLUBS, and a third club is
   sent to E1. Taking the edition off offer, while keeping it for those committed, would meet
   SPEC.md.
2. **When memory is full, a bad edition that's the newest can't be replaced.** WITHDRAW gets
   `ERR newest`, and the correction's PUT and PUBLISH get `ERR full`.
3. **A moved club can be told `current` while it shows a withdrawn edition.** That lasts until its
   new region issues one that's later than the bad one.
4. **A club can't repair a withdrawn edition that it shows.** After LOST, MANIFEST gets
   `ERR missing` and GOT gets `ERR unwanted`, so it has a damaged bundle until it activates another.
5. **A mistyped region stays for good.** Its only edition gets `ERR newest` from WITHDRAW.
6. **A partly fetched piece counts for nothing.** A club on a 12-hour piece is told to `switch` to a
   new edition of the same size, however near the end it is.
7. **A log that's been cut short opens as older data.** With half of it gone, as from a bad copy,
   the server started with 183 of its 391 editions, and just logged that it had removed a torn line.
   A flipped bit or an empty log stops it with exit code 4.

## 2027-01-09, at 0a7a913
This one looked where the review above didn't, and its bug and gaps still stand. I found one more
bug. All of these went as they should:
- Data written by two earlier releases, with up to 1,500 editions or nine 20 MB bundles, and kills
  as the new one started on it.
- 49 kills and shutdowns with 20 clubs busy, 15 of them during a rewrite of the log.
- README.md's six regions of 20 MB bundles in 2.2 GB, with 120 clubs fetching at once.
- Eight servers of 64 MB to 2.2 GB, full of small pieces. Each was swept after the hour.
- A 256 KiB piece fetched at 70 bytes a second and uploaded at 100, a caller that stops sending
  before it reads, one club flooding the server, and odd names for clubs.
- A data folder that's reached through a link, or is removed or replaced while in use.

### Bug: after an archive is published, every sweep fails, and holds up all the clubs
Input, with no `STET_MEMORY` on a 24 GB machine. It all has to arrive between two sweeps, as from a
script that loads past forecasts into a new server. It took 25 seconds, and every reply was `OK`.
1. Upload 1,000 different pieces of 2,000 bytes (a 2 MB bundle).
2. For each of 2,920 editions, six hours apart (two years), upload one new piece in place of one of
   those, and publish the 1,000.
3. Publish nine editions of three pieces in `north`, and move a club there. Have it send PLAN, and
   then GOT and LOST in turn, five times a second.

The right answer is that EDITIONS lists 16 after a minute. NOTES.md says "Each minute, the server
deletes the editions that aren't among their region's eight newest and that no club is committed
to", and README.md says to allow room for just nine editions of each region.

Nothing was deleted, in either region: EDITIONS listed all 2,929 four minutes later, and after a
restart. At each try, the club in `north` waited about 30 seconds for its reply. In a run of just
steps 1 and 2, all 41 sweeps in 64 minutes failed, and a piece that was in no edition outlived its
hour. So such a server can only fill up. It logs "a change can write at most 67108864 bytes", with
no word of the sweep, and uploads still get `OK`. Six regions of 480 editions stopped it too.

It takes less on a smaller server. With `STET_MEMORY=256M` and 1,460 editions, nothing had been
deleted after four minutes and a restart. The process neared 500 MB at times, and the club had its
connection reset four times and got `ERR full` twice. On a 64M server that was then filled with
uploads, 120 editions were enough to stop the sweep for the four minutes that I watched.

With 4G, 1,460 editions were swept. Withdrawing three quarters of the editions, one at a time, got
the sweep going again on both the 24 GB and the 256M server.

### For the owner to decide
I saw each of these, and each could hurt a user.
1. **A club whose machine is wiped is told `current`, and can't find out what to fetch.** If it had
   activated the newest edition, the reply names none, MANIFEST needs a name, and EDITIONS is for
   operators. So it stays blank until the next edition, unless the operator tells it the name.
2. **When the disk is full, clubs can't finish.** With a limit on the size of the server's files
   standing in for that, 47 of 300 GOTs got `OK`, and the rest `ERR full`. NOTES.md only speaks of
   memory. Busy clubs can also need more than README.md's "five times over": nine 20 MB editions
   took up to 1,170 MB while 30 clubs fetched them over loopback.
3. **Copying a backup over the log of a running server isn't noticed.** PUBLISH went on getting
   `OK`, and the next start stopped with exit code 4. Replacing the whole folder gives `ERR down`.
   README.md says to take a backup, but not how to take or restore one.
4. **WHY of a mistyped club gets `OK 0`,** just like a real club that has never asked. ASSIGN says
   `ERR missing` for the same name.
