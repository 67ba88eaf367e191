# Overtaken by a Newer Forecast
A TCP server that hands forecast bundles to surf clubs on slow links. When a new edition comes out
in the middle of a download, it decides whether the club should finish, switch or skip ahead, and
records why. Pieces that haven't changed are never fetched again. Each stretch of coast can be a
*region*, with its own editions.

## Running it
Build it with `stet build`. Give each operator and each club a random token, as `name:token` pairs
separated by commas:

    export OPERATORS=desk:$(openssl rand -hex 16) CLUBS=bay:$(openssl rand -hex 16)
    tmp/main --listen 127.0.0.1:7070 --data data &

Once it's listening, this publishes a one-piece edition and downloads it, in the same bash shell:

    piece=$(printf '2m SW' | sha256sum | cut -c1-64) edition=2027-01-01T06:00:00Z
    exec 3<>/dev/tcp/127.0.0.1/7070 4<>/dev/tcp/127.0.0.1/7070

    printf 'OPERATOR %s\nPUT 5\n2m SWPUBLISH %s %s\n' ${OPERATORS#*:} $edition $piece >&3
    head -3 <&3
    printf '%s\n' "CLUB ${CLUBS#*:}" 'PLAN 300' "GET $piece" "GOT $piece" "ACTIVATE $edition" >&4
    head -5 <&4
    echo 'WHY bay' >&3
    head -4 <&3

That edition and that club are in the region `main`. To set up a second region, publish its first
edition with the region's name in front, and then move its clubs there:

    printf '%s\n' "PUBLISH north/2027-01-01T12:00:00Z $piece" 'ASSIGN bay north' REGIONS >&3
    head -5 <&3
    echo 'PLAN 300' >&4
    head -1 <&4

Everything is saved in the data folder, and also held in memory. Allow room for nine editions of
each region, since one is only swept once its region has eight newer ones. So six regions with
20 MB bundles need up to 6 × 9 × 20 MB, or about 1.1 GB. A piece that editions or regions share is
stored once, and each takes about 300 bytes more than its size. The regions share the room, so with
less, publishing stops in all of them until you add more. Also allow for pieces uploaded in the last
hour, and older editions that clubs are still downloading. All that should fit in half of the memory
(`STET_MEMORY`, or else the machine's), and five times over on the disk. A commitment never lapses
by itself, so a club that vanishes partway through a download keeps that edition stored, even once
it's taken out of CLUBS. Nor can a region be removed: it keeps its eight newest editions even if it
has no clubs, or its name was mistyped.

PUT and PUBLISH get `ERR full` once 70% of the memory is in use, which leaves room for the clubs.
**No amount of uploading or publishing stops a club from finishing, within these limits:**
- The server has at least 256 MB, and 12 MB for each club. That's 21 clubs at 256M, or 85 at 1G,
  whatever the size of their bundles.
- Each club uses one or two connections at a time, and operators have at most one for each 4 MB.

Data that an earlier release filled, or that was saved with more memory, may already take the clubs'
room. Give that server more memory, or wait for sweeps to free some.

Data from before there were regions opens with everything in `main`. An earlier release may refuse
data that this one has written, so take a backup first if you may want to go back.

Nothing is encrypted, so use a tunnel on a network that you don't trust.

## Replacing a bad edition
Publish the correction first, with a later issue time, and then withdraw the bad edition. Going on
in the same shell, this replaces the first example's edition:

    fixed=$(printf '3m SW' | sha256sum | cut -c1-64)
    printf 'PUT 5\n3m SWPUBLISH 2027-01-01T06:10:00Z %s\nWITHDRAW %s\n' $fixed $edition >&3
    head -3 <&3

Once WITHDRAW gets `OK`, no club can start on the edition or switch to it, and publishing its name
again gets `ERR stale`. A club that shows it goes on showing it until it activates a later one, and
keeps its pieces. WHY's records stay as they are, and the edition's pieces are left for the sweep.
The region's eight newest are counted among those that haven't been withdrawn, so an older edition
that hasn't been swept can come back on offer.

If no club is downloading the edition, it's deleted at once. Otherwise it stays stored, its line in
EDITIONS ends with ` withdrawn`, and those clubs can still fetch and activate it. At its next PLAN,
each of them uses one switch to leave it, and just the later editions on offer are compared. The
word is `switch` for the oldest and otherwise `skip`, and WHY's reason is `its download was
withdrawn`. **A club with no switch left is told to `finish` the bad edition.** One that's now in
another region follows the rules of a move. Once no club is committed, a sweep or another WITHDRAW
deletes the edition.

## The protocol
A request is one line of words. The reply is `OK …` or `ERR word` (src/rejection.stet explains each
word), and a listing is `OK n` followed by n lines. A write is confirmed once it's on disk.

A *piece* has from 1 byte to 256 KiB, and is named by its SHA-256 in lower-case hex. An *edition* is
from 1 to 1,000 pieces in order, and is named by when it was issued, as in `2027-01-01T06:00:00Z`.
Outside `main`, its region comes first, as in `north/2027-01-01T06:00:00Z`. A region's name is 1 to
32 characters from a-z, 0-9 and hyphen, beginning with a letter. Any other form gets `ERR bad`, as
does `main/` before a time. In a club's name, ASSIGN, CLUBS and WHY spell a space as `%20` and a
percent sign as `%25`.

| An operator sends | And gets |
|-|-|
| `OPERATOR token` | `OK`. This comes first |
| `PUT size`, and then that many bytes | `OK hash` |
| `PUBLISH edition hash…` | `OK`, if the pieces are stored and the edition is its region's newest so far |
| `WITHDRAW edition` | `OK` once it's off offer, even when memory is full. It's `ERR missing` if it isn't stored, or `ERR newest` if it's its region's newest |
| `ASSIGN club region` | `OK` once the club is there, or `ERR missing` if it isn't in the settings or the region has no edition |
| `EDITIONS` | A listing of the stored editions, how many clubs are committed to each, and which are `withdrawn`. `main` is first, then the other regions by name, each oldest first |
| `CLUBS` | A listing of what each club shows and is downloading, once it has started or been moved. Outside `main`, a line ends with ` region=north` |
| `REGIONS` | A listing of `north newest=edition clubs=3 behind=1`, in the order of EDITIONS. It counts the region's clubs that CLUBS lists, and those of them that don't show that very edition |
| `WHY club [count]` | A listing that explains the club's latest choices, newest first (10 by default). It's `ERR missing` if the club isn't in the settings and has no records |

| A club sends | And gets |
|-|-|
| `CLUB token` | `OK`. This comes first |
| `STATUS` | `OK active=edition download=edition switches=0/2`, spelled as in CLUBS, where an edition may be `none`. It changes nothing |
| `PLAN bytes-per-second` | `OK edition choice`, which commits it to that edition, or `OK current`. It's `ERR empty` if its region has no edition |
| `MANIFEST edition` | A listing of `hash size held` or `hash size needed`, in the bundle's order |
| `GET hash [offset]` | `OK n`, and then the piece's last n bytes |
| `GOT hash` | `OK`, for a piece of its download, or of the edition that it shows while that's stored. Send it once the piece has been checked against its hash and saved |
| `LOST hash` | `OK`. The piece has to be fetched again |
| `ACTIVATE edition` | `OK`, and only then should it display the bundle |

A club sends PLAN with its measured speed, fetches what's needed, and activates. It keeps every
piece until it activates, and then just that edition's. If a piece that it has is listed as
`needed`, it can send GOT without fetching it. Any club may read any region's manifests and pieces.

It should send PLAN again between pieces, after each GOT, and read the new manifest if the edition
has changed. A partly fetched piece counts as missing. So a club that asks in the middle of one may
be told to leave its edition, even minutes from the end of a 12-hour piece. That uses up a switch,
and wastes what it has fetched of the piece unless the new edition has it too.

To repair the bundle that it shows, a club sends LOST for the damaged piece, fetches it with GET,
checks and saves it, and sends GOT. The piece then counts as held again. This works with or without
a download in progress, and MANIFEST of the displayed edition lists what's still `needed`. PLAN
doesn't ask for a repair, and says `current` if nothing is newer. A repair commits the club to
nothing, so the edition can be withdrawn, or swept once its region has eight newer ones. MANIFEST
then gets `ERR missing`, as GET may, and GOT gets `ERR unwanted` unless the piece is in the club's
download. The club should then send PLAN, and move on to a newer edition. A moved club may have to
wait for its new region to issue one.

A club whose machine has been wiped sends STATUS to learn its editions. The server still counts the
lost pieces as held, so the club reads MANIFEST of each, and sends LOST for every piece that's
called `held`. It then fetches the `active` edition as in a repair, and shows it once it's whole,
with no ACTIVATE. It carries on with any `download` as usual. With a bundle of one piece:

    STATUS                            OK active=2027-01-01T06:00:00Z download=none switches=0/2
    MANIFEST 2027-01-01T06:00:00Z     OK 1, and then: HASH 5 held
    LOST HASH                         OK
    GET HASH                          OK 5, and then the piece
    GOT HASH                          OK

If the `active` edition is no longer stored, the club sends PLAN and moves on. It may also be
credited with pieces that neither manifest listed. So until it next activates, it should check each
new manifest in the same way, and send LOST for any `held` piece that it doesn't have.

A club may have 16 connections, and a further one ends its oldest. When the server has no room for
another connection, a new caller gets `ERR full` and is disconnected. As memory fills, uploads take
turns, and the same happens to one that has waited a minute for its turn.

The server closes the connection after `ERR bad`, `denied`, `later` or `down`. After `ERR down` or a
lost reply, it's safe to send the request again: `ERR already` then means that an ACTIVATE went
through, and `ERR exists` that a PUBLISH did. If the name was published with other pieces, the reply
is `ERR taken`. A WITHDRAW that went through gets `ERR missing`, or `OK` while the edition is still
stored. A repeated PLAN names the same edition and uses up no switch, so long as it gives the same
speed, nothing has been published or withdrawn in its region, and the club hasn't been moved or sent
another write in between.

## How it chooses
The options are the club's current download, unless that has been withdrawn, and those of its
region's eight newest editions that are newer still. After two switches, the current download is the
only option, withdrawn or not. For each option the server works out when the club could activate it,
and when it could have the newest edition by going straight on to that. It picks the one whose
display would be freshest on average, over one window that all the options share. The window opens
at the earliest activation. It closes six hours later, or when the last option would have the newest
edition, whichever is later.

A club that has never activated a bundle is *blank*. Its display is scored as if it showed a
forecast from a day before the oldest edition that it was first offered.

Only editions that have been published are compared, and a club is never told to sit idle for one to
come. The club measures its own speed. That sets the times and lags, but a slower link stretches all
the options alike, so it only changes the choice through rounding to whole seconds.

| Choice | Means |
|-|-|
| `finish` | Carry on with the current download |
| `start` | Begin the next edition |
| `switch` | Leave the current download for the next edition |
| `skip` | Pass over the next edition, and download the later one that's named. During a download, this counts as a switch |

WHY gives `window_opens` and `window_closes`, and then each option's missing bytes, its times, and
its `lag`. That's how far the display would be behind the newest edition, averaged over the window
and rounded up to a second. Times are hours, minutes and seconds, counted from the decision.

## Moving a club
Every club begins in `main`. A move leaves its display, pieces, switches and commitment as they
were, so it can still activate its download. Its *candidates* are those of its new region's eight
newest editions that were issued later than the one that it shows, or all eight if it's blank.

| The club has | PLAN | WHY's reason |
|-|-|-|
| No download | Chooses among the candidates, or says `current` if there are none | As usual |
| Another region's download, a switch left and a candidate | Compares just the candidates, even if they're earlier than the download, and uses one switch. It says `switch` for the oldest, and otherwise `skip` | `it has moved to north` |
| Such a download, but no switch left or no candidate | Says `finish`, and scores the download as if it were the newest | `it can't move to north yet` |

So a club goes on showing its old coast's forecast until it has a later one from its new coast.

## How well it chooses
This is the mean age of the displayed forecast, in hours, over 54 simulated months. Editions came
about every 1, 3 or 6 hours, and changed from a tenth of the bundle to all of it. Planning loses a
month if always finishing (and then taking the newest) or always switching gave a fresher forecast.

| A bundle takes | Planning | Always finishing | Always switching | Months lost | Worst loss |
|-|-|-|-|-|-|
| 2 to 10 hours | 5.8 | 6.1 | 6.1 | 3 of 27 | 13% older |
| 18 hours | 21.1 | 22.1 | 21.5 | 4 of 9 | 3% older |
| 24 hours | 30.0 | 31.0 | 29.9 | 3 of 9 | 22% older |
| 36 hours | 47.8 | 49.3 | 48.0 | 5 of 9 | 8% older |

So planning beats always finishing overall, and is about level with always switching on the longest
bundles. The worst loss was with a 24-hour bundle, 10 to 20% of which changed about every three
hours. The forecast was 17.6 hours old, against 16.0 by always finishing and 14.5 by always
switching. The server doesn't guess at editions to come, so it can't see that a switch would shorten
later downloads too.

In one more month, half of a 24-hour bundle changed every six hours. The forecast was 30 hours old
with planning, 36 by always finishing and 42 by always switching.

## What's proved
Of every change that the server saves:
- A club only activates the edition that it's downloading, only if that's newer than its last, and
  only when the server counts every piece as held.
- A club gains one piece at a time, and only a piece of its download or of the stored edition that
  it shows. It keeps all its pieces when it starts or switches, and just that edition's when it
  activates.
- A download is switched at most twice, and only ends by being activated.
- A club only starts on, or switches to, an edition of the region that it's in.
- A move changes nothing else about the club. The other rules here hold through any moves, so none
  takes its forecast back, gives it a third switch or deletes its download.
- A blank display is scored from the same time until the club activates, or switches from one
  region's edition to another's.
- Each start or switch is saved with a record for WHY. A record is never edited, and is only deleted
  once the club has 1,000 later ones.
- A new edition is newer than all before it in its region, even deleted ones, and isn't from the
  future. A region's newest is never deleted, and no edition's name is ever given to other pieces.
- An edition that has been withdrawn or swept never comes back on offer, and no club starts on it or
  switches to it.
- No change takes away more than four editions or 1,000 pieces.
- A piece is stored under its SHA-256, and its bytes never change.
- While a club is committed to an edition, that edition and all its pieces are stored, at the sizes
  that it lists.

Most of these are also checked as each change is saved. Data that was already in the folder at
startup isn't checked against them.

Of PLAN:
- The options come from the eight newest editions of the club's region that haven't been withdrawn,
  and its download if that's from there. Just those that the club may download are compared.
- A club with a withdrawn download from its own region leaves it for a later edition, if it has a
  switch left. That download then isn't compared.
- A club with another region's download leaves it for a candidate, unless it has no switch left or
  no candidate. Then that download is its only option, and is scored as if it were the newest.
- Each option's missing bytes are those of the pieces that the club doesn't hold, counted once each.
  Its times follow from those, the pieces that it shares with the newest edition, and the speed. The
  scores and the window follow from the times, as described above.
- No option would leave the display lagging less in total than the one that's picked, if each were
  followed by the newest edition. So it lags no more than going straight there, where that's
  allowed. This is about one choice, with times rounded up to a second, and supposes that nothing
  more is published. Taking several editions in turn can lag less than the pick.
- A tie goes to the current download, and otherwise to the newer edition. The word for the choice is
  the one in the table under "How it chooses".
- The club is committed to the edition that was picked, and the reply names it. The choice is
  recorded with its figures, unless it's a `finish` and the club's region and that region's newest
  edition are the same as in its last record.
- A club is never told `current` while its region has an edition that's later than its display.
- A blank display is scored from a day before the oldest edition on offer when PLAN first named one.
  That time is set afresh when the club leaves another region's download.
- A PLAN that's sent again straight away at the same speed names the same edition and uses up no
  switch. That a sweep or a restart in between makes no difference is only tested.

Of the other requests:
- PUT, PUBLISH, WITHDRAW and ASSIGN are only carried out for a connection that gave an operator's
  token. PLAN, GOT, LOST and ACTIVATE only change the club whose token was given, with the speed,
  piece or edition that it named. GOT and LOST change no other piece, and GOT commits the club to
  nothing.
- An edition is published under the name that was sent, with the pieces that were sent, in order.
- PUBLISH changes no club and no other edition. Another region has the same eight newest as before,
  and its clubs are offered the same editions, so PLAN tells them the same.
- WITHDRAW touches just the edition that was named, and changes no piece, club or record. It keeps
  the edition if a club is downloading it, and otherwise deletes it. It's allowed for any stored
  edition that isn't its region's newest. Any other is refused, and nothing changes.
- ASSIGN moves just the club that was named, to the region that was named, and only if that has an
  edition. Naming its present region changes nothing. Refusing an unknown club is only tested.
- A write only gets `OK` if its change was accepted, and the store has said that it's on disk.
- PUBLISH is refused as `exists` just when that very edition is stored and hasn't been withdrawn,
  and ACTIVATE as `already` just when the club has that edition active.
- Every valid PLAN, GOT, ACTIVATE and PUBLISH is allowed, memory apart. So a club that holds every
  piece of its download may activate it.
- Each batch of a sweep deletes only editions that are withdrawn or aren't among their region's
  eight newest, and have no club committed. It deletes four of its region's, or else all of them.
  That a sweep goes on until none is left is only tested.

**It isn't proved that an allowed request goes through.** That its line is understood and its change
is saved is only tested, and nothing rules out a panic. Nor is anything proved of how much memory
the server takes, so the limits under "Running it" come from tests.

The proofs take the toolchain's word for the store, the check of a token, and SHA-256.

## What's only tested
- That MANIFEST asks for just the pieces that a club lacks, and that GET sends the right bytes. In
  src/main.tests, a club with its own disk judges the replies, and those of STATUS, through crashes,
  wipes and sweeps.
- What WHY prints from a record: its figures (against a plain model, in src/model.tests), its
  reasons and its order.
- How an edition's or a region's name is spelled (src/editions.tests), and what EDITIONS, CLUBS and
  REGIONS list (src/main.tests).
- That a run of publishing, withdrawals and sweeps in one region leaves another's answers and
  records as they'd have been without it (src/isolation.tests).
- That WITHDRAW works when memory is full (test/largest.py, test/full_memory.py), and that a
  withdrawn name is refused with the word `stale` (src/model.tests).
- That sweeps are run, take the regions in turn and log a failure (src/main.tests), and delete
  unused pieces, though not within an hour of their upload (src/state.tests).
- That sweeps clear thousands of the largest editions, even when memory is full, while a club gets
  each reply within two seconds (slow/backlog.py).
- That clubs can finish when memory is full, even during a flood of uploads, and that half of the
  memory can be used for pieces (test/full_memory.py, slow/most_pieces.py).
- That once publishing stops, a club that follows one choice after another lags no more in total
  than by going straight to the newest edition, even if editions other than its download are
  withdrawn (src/catch_up.tests).
- That a repeated PLAN names the same edition after a sweep (src/retry.tests), or after a crash
  (src/main.tests).
- That the choices keep a forecast fresh while editions keep coming (src/season.tests).
- Reading the settings and each request, the rest of the protocol and its timeouts, races, and that
  each kind of write survives a crash (src/main.tests).
- That the rules checked on saving do refuse a bad change (src/state.tests).
- The largest bundle, a hundred clubs at once, 500 regions, and that clubs can finish a ten-piece
  bundle when memory is full (test/largest.py).
- That neither strangers nor one club can take all the connections (test/crowds.py).
- That data from earlier releases opens, that its choices keep their figures, and that a blank club
  in it can repeat a PLAN (test/upgrade.py).

The scripts in slow/ take minutes, so they're run by hand. Each says how.

The server can't see a club's disk or screen, so it takes the club's word for its speed and for the
pieces that it holds.

## The code
- **main.stet** starts the server, and **talk.stet** handles a connection. It passes each line to
  **operator_commands.stet** or **club_commands.stet**. **connections.stet** limits each club's
  connections.
- **planner.stet** makes the choice, and **reasons.stet** explains it.
- **clubs.stet**, **editions.stet**, **pieces.stet** and **regions.stet** have the types and their
  rules.
- **state.stet** has the stored tables and the changes to them, and **state_rules.stet** has the
  rules that every change has to follow. **state_lemmas.stet** has facts for their proofs.
- **sweep.stet** deletes what's no longer needed, a batch at a time, and **room.stet** keeps back
  memory for the clubs.
