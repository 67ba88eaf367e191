# Overtaken by a Newer Forecast
This is a TCP server that hands forecasts to surf clubs whose links are so slow that a new edition
often comes out before they have downloaded the last. Each time a club asks, the server tells it
whether to finish its download, switch to the next edition or skip ahead, whichever keeps its
display freshest, and records why.

An *operator* uploads each forecast as a bundle of *pieces*, and publishes it as an *edition*. A
*club* fetches just the pieces that it doesn't hold already, and *activates* the edition, which
means that it may now display it. Each stretch of coast can be a *region*, with its own editions.

## Running it
Run these in one bash shell, from the top of the project. The first part builds the server, makes a
token for one operator and one club, and starts the server with its data in the folder `data`.

    stet build
    export OPERATORS=desk:$(openssl rand -hex 16) CLUBS=bay:$(openssl rand -hex 16)
    tmp/main --listen 127.0.0.1:7070 --data data &
    sleep 1

The operator then signs in on one connection, uploads a piece and publishes it as an edition. The
club signs in on another, asks what to download at 300 bytes a second, fetches the piece and
activates the edition. Last, the operator reads the reason for that choice.

    piece=$(printf '2m SW' | sha256sum | cut -c1-64) edition=2027-01-01T06:00:00Z
    exec 3<>/dev/tcp/127.0.0.1/7070 4<>/dev/tcp/127.0.0.1/7070

    printf 'OPERATOR %s\nPUT 5\n2m SWPUBLISH %s %s\n' ${OPERATORS#*:} $edition $piece >&3
    head -3 <&3
    printf '%s\n' "CLUB ${CLUBS#*:}" 'PLAN 300' "GET $piece" "GOT $piece" "ACTIVATE $edition" >&4
    head -5 <&4
    echo 'WHY bay' >&3
    head -4 <&3

Every reply begins with `OK`. The club's PLAN gets `OK 2027-01-01T06:00:00Z start`, and WHY says
that this was `because there is no other edition to choose`. `kill $!` stops the server, but the
examples below go on with it.

OPERATORS and CLUBS are lists of `name:token` pairs, separated by commas. Nothing is encrypted, so
use a tunnel on a network that you don't trust.

### Adding a region
That edition and that club are in the region `main`. To set up a second region, publish its first
edition with the region's name in front, and then move its clubs there:

    printf '%s\n' "PUBLISH north/2027-01-01T12:00:00Z $piece" 'ASSIGN bay north' REGIONS >&3
    head -5 <&3
    echo 'PLAN 300' >&4
    head -1 <&4

A region can't be removed. It keeps its eight newest editions even if it has no clubs, or its name
was mistyped.

### Replacing a bad edition
Publish the correction first, with a later issue time, and then withdraw the bad edition. This
replaces the first example's edition:

    fixed=$(printf '3m SW' | sha256sum | cut -c1-64)
    printf 'PUT 5\n3m SWPUBLISH 2027-01-01T06:10:00Z %s\nWITHDRAW %s\n' $fixed $edition >&3
    head -3 <&3

Once WITHDRAW gets `OK`, no club can start on the edition or switch to it, and publishing its name
again gets `ERR stale`. A club that shows it goes on showing it until it activates a later one, and
keeps its pieces. WHY's records stay as they are, and the edition's pieces are left for the sweep.
The region's eight newest are counted among those that haven't been withdrawn, so an older edition
that hasn't been swept can come back on offer.

If no club is downloading the edition, it's deleted at once. Otherwise it stays stored, its line in
EDITIONS ends with ` withdrawn`, and those clubs can still fetch and activate it. At its next PLAN,
each of them uses one switch to leave it, and just the later editions on offer are compared. The
word is `switch` for the oldest and otherwise `skip`, and WHY's reason is `its download was
withdrawn`. **A club with no switch left is told to `finish` the bad edition.** One that's now in
another region follows the rules of a move. Once no club is committed, a sweep or another WITHDRAW
deletes the edition.

**A bad edition that's its region's newest can't be replaced while memory is full.** WITHDRAW gets
`ERR newest`, and the correction's PUT and PUBLISH get `ERR full`. Give the server more memory, or
wait for a sweep to free some.

## Looking after it
### What it keeps
Everything is saved in the data folder, and also held in memory. Each minute, a *sweep* deletes the
editions that have been withdrawn or aren't among their region's eight newest, unless a club is
*committed* to one, which means that it's downloading it. The sweep also deletes any piece that's in
no edition, once an hour has passed since it was last uploaded.

A commitment never lapses by itself. So a club that vanishes partway through a download keeps that
edition stored, even once it's taken out of CLUBS.

### Memory
Allow room for nine editions of each region, since one is only swept once its region has eight newer
ones. So six regions with 20 MB bundles need up to 6 × 9 × 20 MB, or about 1.1 GB. A piece that
editions or regions share is stored once, and each takes about 300 bytes more than its size. Also
allow for pieces uploaded in the last hour, and older editions that clubs are still downloading.

All that should fit in half of the server's memory, which is `STET_MEMORY` (such as `1G`) or else
the machine's. The regions share the room, so with less, publishing stops in all of them until you
add more.

PUT and PUBLISH get `ERR full` once 70% of the memory is in use, which leaves room for the clubs.
**So long as the disk has room, no amount of uploading or publishing stops a club from finishing,
within these limits:**
- The server has at least 256 MB, and 12 MB for each club. That's 21 clubs at 256M, or 85 at 1G,
  whatever the size of their bundles.
- Each club uses one or two connections at a time, and operators have at most one for each 4 MB.

Data that an earlier release filled, or that was saved with more memory, may already take the clubs'
room. Give that server more memory, or wait for sweeps to free some.

### Disk
Allow twelve times the size of the data, which is about 13 GB for those six regions. The server adds
each change to a log that it only rewrites now and then, so busy clubs take disk space too. Nine
editions of 20 MB, or 180 MB in all, have been seen to take 1,170 MB while 30 clubs fetched them.
Twelve times is the toolchain's advice for a store that's written to without a pause.

No disk is kept back for the clubs. While the disk is full, a request that has a change to save gets
`ERR full`, and that includes a club's PLAN, GOT and ACTIVATE. Once there's room, the club can send
it again and finish.

### Backups
To take a backup, stop the server, copy the whole data folder, and start the server again:

    kill $!; wait
    cp -a data backup
    tmp/main --listen 127.0.0.1:7070 --data data &

To restore one, stop the server, replace the whole folder with the copy, and start it again:

    kill $!; wait
    mv data replaced && cp -a backup data
    tmp/main --listen 127.0.0.1:7070 --data data &

**The server has to be stopped for a restore.** If files are copied over those of a running server,
it may go on answering `OK`, and then refuse to start with exit code 4, which means damaged data.

**A log that was cut short, as by a copy that didn't finish, can open as older data.** The server
refuses it if the folder was copied after a clean stop. If the server was running or had been
killed, it may just log that it removed some bytes, and start. So after a restore, check that
EDITIONS and CLUBS list what you expect.

A restore loses everything since the backup: uploads, editions, withdrawals, moves, each club's
progress and WHY's records. So afterward:
- Publish the lost editions again, and repeat any WITHDRAW and ASSIGN. Until then, a withdrawn
  edition may be back on offer, and a club may be sent to an older edition than the one it displays.
- Have each club send STATUS to learn where the server thinks it stands, and check each manifest as
  a wiped club does (see "The protocol"). It sends LOST for a `held` piece that it no longer has,
  and GOT for a `needed` one that it has.

### Upgrading
Data from earlier releases opens, and if it's from before there were regions, everything in it is in
`main`. An earlier release may refuse data that this one has written, so take a backup first if you
may want to go back.

## The protocol
A request is one line of words. The reply is `OK …` or `ERR word` (src/rejection.stet explains each
word), and a listing is `OK n` followed by n lines. A write is confirmed once it's on disk.

A *piece* has from 1 byte to 256 KiB, and is named by its SHA-256 in lower-case hex. An *edition* is
from 1 to 1,000 pieces in order, and is named by when it was issued, as in `2027-01-01T06:00:00Z`.
Outside `main`, its region comes first, as in `north/2027-01-01T06:00:00Z`. A region's name is 1 to
32 characters from a-z, 0-9 and hyphen, beginning with a letter. Any other form gets `ERR bad`, as
does `main/` before a time. In a club's name, ASSIGN, CLUBS and WHY spell a space as `%20` and a
percent sign as `%25`. A speed is a whole number of bytes a second, from 1 to 10^12.

| An operator sends | And gets |
|-|-|
| `OPERATOR token` | `OK`. This comes first |
| `PUT size`, and then that many bytes | `OK hash` |
| `PUBLISH edition hash…` | `OK`, if the pieces are stored and the edition is its region's newest so far and isn't from the future |
| `WITHDRAW edition` | `OK` once it's off offer, even when memory is full. It's `ERR missing` if it isn't stored, or `ERR newest` if it's its region's newest |
| `ASSIGN club region` | `OK` once the club is there, or `ERR missing` if it isn't in the settings or the region has no edition |
| `EDITIONS` | A listing of the stored editions, how many clubs are committed to each, and which are `withdrawn`. `main` is first, then the other regions by name, each oldest first |
| `CLUBS` | A listing of what each club shows and is downloading, once it has started or been moved. Outside `main`, a line ends with ` region=north` |
| `REGIONS` | A listing of `north newest=edition clubs=3 behind=1`, in the order of EDITIONS. It counts the region's clubs that CLUBS lists, and those of them that don't show that very edition |
| `WHY club [count]` | A listing that explains the club's latest choices, newest first (10 by default). It's `ERR missing` if the club isn't in the settings and has no records |

| A club sends | And gets |
|-|-|
| `CLUB token` | `OK`. This comes first |
| `STATUS` | `OK active=edition download=edition switches=0/2`, spelled as in CLUBS, where an edition may be `none`. It changes nothing |
| `PLAN bytes-per-second` | `OK edition choice`, which commits it to that edition, or `OK current`. It's `ERR empty` if its region has no edition |
| `MANIFEST edition` | A listing of `hash size held` or `hash size needed`, in the bundle's order |
| `GET hash [offset]` | `OK n`, and then the piece's last n bytes |
| `GOT hash` | `OK`, for a piece of its download, or of the edition that it shows while that's stored. Send it once the piece has been checked against its hash and saved |
| `LOST hash` | `OK`. The piece has to be fetched again |
| `ACTIVATE edition` | `OK`, and only then should it display the bundle |

A club sends PLAN with its measured speed, fetches what's needed, and activates. It keeps every
piece until it activates, and then just that edition's. If a piece that it has is listed as
`needed`, it can send GOT without fetching it. Any club may read any region's manifests and pieces.

It should send PLAN again between pieces, after each GOT, and read the new manifest if the edition
has changed. A partly fetched piece counts as missing. So a club that asks in the middle of one may
be told to leave its edition, even minutes from the end of a 12-hour piece. That uses up a switch,
and wastes what it has fetched of the piece unless the new edition has it too.

To repair the bundle that it shows, a club sends LOST for the damaged piece, fetches it with GET,
checks and saves it, and sends GOT. The piece then counts as held again. This works with or without
a download in progress, and MANIFEST of the displayed edition lists what's still `needed`. PLAN
doesn't ask for a repair, and says `current` if nothing is newer. A repair commits the club to
nothing, so the edition can be withdrawn, or swept once its region has eight newer ones. MANIFEST
then gets `ERR missing`, as GET may, and GOT gets `ERR unwanted` unless the piece is in the club's
download. The club should then send PLAN, and move on to a newer edition. A moved club may have to
wait for its new region to issue one.

A club whose machine has been wiped sends STATUS to learn its editions. The server still counts the
lost pieces as held, so the club reads MANIFEST of each, and sends LOST for every piece that's
called `held`. It then fetches the `active` edition as in a repair, and shows it once it's whole,
with no ACTIVATE. It carries on with any `download` as usual. With a bundle of one piece:

    STATUS                            OK active=2027-01-01T06:00:00Z download=none switches=0/2
    MANIFEST 2027-01-01T06:00:00Z     OK 1, and then: HASH 5 held
    LOST HASH                         OK
    GET HASH                          OK 5, and then the piece
    GOT HASH                          OK

If the `active` edition is no longer stored, the club sends PLAN and moves on. It may also be
credited with pieces that neither manifest listed. So until it next activates, it should check each
new manifest in the same way, and send LOST for any `held` piece that it doesn't have.

A club may have 16 connections, and a further one ends its oldest. When the server has no room for
another connection, a new caller gets `ERR full` and is disconnected. As memory fills, uploads take
turns, and the same happens to one that has waited a minute for its turn.

The server closes the connection after `ERR bad`, `denied`, `later` or `down`. After `ERR down` or a
lost reply, it's safe to send the request again: `ERR already` then means that an ACTIVATE went
through, and `ERR exists` that a PUBLISH did. If the name was published with other pieces, the reply
is `ERR taken`. A WITHDRAW that went through gets `ERR missing`, or `OK` while the edition is still
stored. A repeated PLAN names the same edition and uses up no switch, so long as it gives the same
speed, nothing has been published or withdrawn in its region, and the club hasn't been moved or sent
another write in between.

## How it chooses
The options are the club's current download, unless that has been withdrawn, and those of its
region's eight newest editions that are newer still. After two switches, the current download is the
only option, withdrawn or not. For each option the server works out when the club could activate it,
and when it could have the newest edition by going straight on to that. It picks the one whose
display would be freshest on average, over one window that all the options share. The window opens
at the earliest activation. It closes six hours later, or when the last option would have the newest
edition, whichever is later. A tie goes to the current download, and otherwise to the newer edition.

A club that has never activated a bundle is *blank*. Its display is scored as if it showed a
forecast from a day before the oldest edition that it was first offered. That time stays fixed until
the club activates, unless it leaves another region's download, which fixes the time afresh at a day
before the oldest edition that it's then offered.

Only editions that have been published are compared, and a club is never told to sit idle for one to
come. The club measures its own speed. That sets the times and lags, but a slower link stretches all
the options alike, so it only changes the choice through rounding to whole seconds.

| Choice | Means |
|-|-|
| `finish` | Carry on with the current download |
| `start` | Begin the next edition |
| `switch` | Leave the current download for the next edition |
| `skip` | Pass over the next edition, and download the later one that's named. During a download, this counts as a switch |

WHY gives `window_opens` and `window_closes`, and then each option's missing bytes, its times, and
its `lag`. That's how far the display would be behind the newest edition, averaged over the window
and rounded up to a second. Times are hours, minutes and seconds, counted from the decision. Each
club's latest 1,000 choices are kept. A repeated `finish` is only recorded if the club's region, or
that region's newest edition, differs from its last record's.

## Moving a club
Every club begins in `main`. A move leaves its display, pieces, switches and commitment as they
were, so it can still activate its download. Its *candidates* are those of its new region's eight
newest editions that were issued later than the one that it shows, or all eight if it's blank.

| The club has | PLAN | WHY's reason |
|-|-|-|
| No download | Chooses among the candidates, or says `current` if there are none | As usual |
| Another region's download, a switch left and a candidate | Compares just the candidates, even if they're earlier than the download, and uses one switch. It says `switch` for the oldest, and otherwise `skip` | `it has moved to north` |
| Such a download, but no switch left or no candidate | Says `finish`, and scores the download as if it were the newest | `it can't move to north yet` |

So a club goes on showing its old coast's forecast until it has a later one from its new coast.

## How well it chooses
This is the mean age of the displayed forecast, in hours, over 54 simulated months. Editions came
about every 1, 3 or 6 hours, and changed from a tenth of the bundle to all of it. Planning loses a
month if always finishing (and then taking the newest) or always switching gave a fresher forecast.

| A bundle takes | Planning | Always finishing | Always switching | Months lost | Worst loss |
|-|-|-|-|-|-|
| 2 to 10 hours | 5.8 | 6.1 | 6.1 | 3 of 27 | 13% older |
| 18 hours | 21.1 | 22.1 | 21.5 | 4 of 9 | 3% older |
| 24 hours | 30.0 | 31.0 | 29.9 | 3 of 9 | 22% older |
| 36 hours | 47.8 | 49.3 | 48.0 | 5 of 9 | 8% older |

So planning beats always finishing overall, and is about level with always switching on the longest
bundles. The worst loss was with a 24-hour bundle, 10 to 20% of which changed about every three
hours. The forecast was 17.6 hours old, against 16.0 by always finishing and 14.5 by always
switching. The server doesn't guess at editions to come, so it can't see that a switch would shorten
later downloads too.

In one more month, half of a 24-hour bundle changed every six hours. The forecast was 30 hours old
with planning, 36 by always finishing and 42 by always switching.

## What's proved
`stet prove` checks these for every input. The claims in the source have their exact wording.

- **Bundles are whole, and never go back.** A club only activates the edition that it's downloading,
  when that's newer than its last and the server counts every piece as held. The server only counts
  a piece that the club has reported, and goes on counting it until the club loses it or activates
  an edition that lacks it.
- **A download isn't restarted forever.** It's switched at most twice, and only ends by being
  activated. Its edition and pieces stay stored while the club is committed to it, and a club that
  holds all of it may activate.
- **PLAN chooses as described above,** from the right options and with the right figures. No option
  would leave the display lagging less in total, if each were followed by the newest edition and
  nothing more were published. That's about one choice, with times rounded up to a second, and
  taking several editions in turn can lag less. The same PLAN sent again straight away names the
  same edition, and uses no switch.
- **Each start or switch is recorded** with the figures that it was chosen by. A record is never
  edited, and stays until the club has 1,000 later ones.
- **Names keep their meaning.** A piece is stored under its SHA-256, and an edition has the pieces
  that were sent for it. A piece's bytes never change, and an edition's name is never given to other
  pieces.
- **Only the right editions go.** WITHDRAW touches just the edition that was named, a sweep deletes
  only what "What it keeps" allows, and neither takes a region's newest. No club then starts on that
  edition, or switches to it.
- **Regions are kept apart.** A club only starts on, or switches to, an edition of its region, and a
  move changes nothing else about it. Publishing in one region doesn't change what another's clubs
  are offered.
- **Callers only do what they may.** Uploading, publishing, withdrawing and moving need an
  operator's token, and a club only changes its own progress. A write only gets `OK` if its change
  was accepted, and the store has said that it's on disk.

Many of these rules are also checked as each change is saved. Data that was already in the folder at
startup isn't checked against them.

**It isn't proved that an allowed request goes through.** That its line is understood and its change
is saved is only tested, and nothing rules out a panic. The proofs take the toolchain's word for the
store, the check of a token, and SHA-256. The server can't see a club's disk or screen, so it takes
the club's word for its speed and for the pieces that it holds.

## What's only tested
`stet test --scripts` runs all but the scripts in slow/, which take minutes and say how to run them.

- The protocol is tested on the real server, with a simulated network and disk (src/scenarios/).
  That covers the settings, reading each request, the listings, the bytes that GET sends, timeouts,
  races, a full disk, and that each kind of write survives a crash.
- What WHY prints is compared with a plain model of this page (src/model.tests).
- Longer runs of choices are tested. Once publishing stops, a club that does as it's told lags no
  more than by going straight to the newest edition (src/catch_up.tests). Forecasts stay fresh while
  editions keep coming (src/season.tests). A sweep or a crash doesn't change a repeated PLAN
  (src/retry.tests, src/scenarios/), and nor does another region's activity (src/isolation.tests).
- Sweeps are tested to run, to clear any backlog without holding up the clubs, and to leave an
  unused piece for its hour (src/scenarios/sweeping.tests, src/state.tests, slow/backlog.py).
- The limits on memory and connections come from tests of the built server (test/full_memory.py,
  test/crowds.py, slow/most_pieces.py). It's also run with the largest bundle, a hundred clubs at
  once and 500 regions (test/largest.py). The advice on disk space is neither proved nor tested.
- Restoring a backup, and opening data from earlier releases, are tested on real folders
  (test/backup.py, test/upgrade.py).

## The code
These are in src/.
- **main.stet** starts the server, and **talk.stet** handles a connection. It passes each line to
  **operator_commands.stet** or **club_commands.stet**. **connections.stet** limits each club's
  connections.
- **uploads.stet** saves a PUT or a PUBLISH if there's room, and **room.stet** keeps back memory for
  the clubs.
- **planner.stet** makes the choice, and **reasons.stet** explains it.
- **clubs.stet**, **editions.stet**, **pieces.stet** and **regions.stet** have the types and their
  rules.
- **state.stet** has the stored tables, and a part for each subject, such as **state_offers.stet**
  and **state_plan.stet**. **state_rules.stet** has the rules that every change has to follow, and
  **state_lemmas.stet** has facts for the proofs.
- **sweep.stet** deletes what's no longer needed, a batch at a time.

The tests have three sets of helpers. src/scenarios/harness.tests is for tests of the whole server,
src/helpers.tests is for tests of a plain State, and test/harness.py is for the scripts.
