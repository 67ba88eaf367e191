# Overtaken by a Newer Forecast
A TCP server that hands forecast bundles to surf clubs on slow links. When a new edition comes out
in the middle of a download, it decides whether the club should finish, switch or skip ahead, and
records why. Pieces that haven't changed are never fetched again.

## Running it
Build it with `stet build`. Give each operator and each club a random token, as `name:token` pairs
separated by commas:

    export OPERATORS=desk:$(openssl rand -hex 16) CLUBS=bay:$(openssl rand -hex 16)
    tmp/main --listen 127.0.0.1:7070 --data data &

Once it's listening, this publishes a one-piece edition and downloads it, in the same bash shell:

    piece=$(printf '2m SW' | sha256sum | cut -c1-64) edition=2027-01-01T06:00:00Z
    exec 3<>/dev/tcp/127.0.0.1/7070 4<>/dev/tcp/127.0.0.1/7070

    printf 'OPERATOR %s\nPUT 5\n2m SWPUBLISH %s %s\n' ${OPERATORS#*:} $edition $piece >&3
    head -3 <&3
    printf '%s\n' "CLUB ${CLUBS#*:}" 'PLAN 300' "GET $piece" "GOT $piece" "ACTIVATE $edition" >&4
    head -5 <&4
    echo 'WHY bay' >&3
    head -4 <&3

Everything is saved in the data folder, and also held in memory. Allow room for eight editions, and
for any older ones that clubs are still downloading. Nothing is encrypted, so use a tunnel on a
network that you don't trust.

## The protocol
A request is one line of words. The reply is `OK …` or `ERR word` (src/rejection.stet explains each
word), and a listing is `OK n` followed by n lines. A write is confirmed once it's on disk.

A *piece* has from 1 byte to 256 KiB, and is named by its SHA-256 in lower-case hex. An *edition* is
from 1 to 1,000 pieces in order, and is named by when it was issued, as in `2027-01-01T06:00:00Z`.

| An operator sends | And gets |
|-|-|
| `OPERATOR token` | `OK`. This comes first |
| `PUT size`, and then that many bytes | `OK hash` |
| `PUBLISH edition hash…` | `OK`, if the pieces are stored and the edition is the newest so far |
| `EDITIONS` | A listing of the stored editions, and how many clubs are committed to each |
| `CLUBS` | A listing of what each club shows and is downloading |
| `WHY club [count]` | A listing that explains the club's latest choices, newest first (10 by default) |

| A club sends | And gets |
|-|-|
| `CLUB token` | `OK`. This comes first |
| `PLAN bytes-per-second` | `OK edition choice`, which commits it to that edition, or `OK current` |
| `MANIFEST edition` | A listing of `hash size held` or `hash size needed`, in the bundle's order |
| `GET hash [offset]` | `OK n`, and then the piece's last n bytes |
| `GOT hash` | `OK`. Send it once the piece has been checked against its hash and saved |
| `LOST hash` | `OK`. The piece has to be fetched again |
| `ACTIVATE edition` | `OK`, and only then should it display the bundle |

A club sends PLAN with its measured speed, fetches what's needed, and activates. It should send PLAN
again every few minutes or after each piece, and read the new manifest if the edition has changed.
It keeps every piece until it activates, and then just that edition's.

The server closes the connection after `ERR bad`, `denied`, `later` or `down`. After `ERR down` or a
lost reply, it's safe to send the request again: `ERR already` then means that an ACTIVATE went
through, and `ERR exists` that a PUBLISH did.

## How it chooses
The options are the club's current download, and those of the eight newest editions that are newer
still. After two switches, only the current download is left. For each option the server works out
when the club could activate it, and when it could then have the newest edition. It picks the one
whose display would be freshest on average, over one window that all the options share. The window
opens at the earliest activation. It closes six hours later, or when the last option would have the
newest edition, whichever is later.

| Choice | Means |
|-|-|
| `finish` | Carry on with the current download |
| `start` | Begin the next edition |
| `switch` | Leave the current download for the next edition |
| `skip` | Pass over the next edition, and download the later one that's named. During a download, this counts as a switch |

WHY gives `window_opens` and `window_closes`, and then each option's missing bytes, its times, and
its `lag`. That's how far the display would be behind the newest edition, averaged over the window
and rounded up to a second. Times are hours, minutes and seconds, counted from the decision.

## How well it chooses
This is the mean age of the displayed forecast, in hours, over 54 simulated months. Editions came
about every 1, 3 or 6 hours, and changed from a tenth of the bundle to all of it. Planning loses a
month if always finishing (and then taking the newest) or always switching gave a fresher forecast.

| A bundle takes | Planning | Always finishing | Always switching | Months lost | Worst loss |
|-|-|-|-|-|-|
| 2 to 10 hours | 5.8 | 6.1 | 6.1 | 3 of 27 | 13% older |
| 18 hours | 21.1 | 22.1 | 21.5 | 4 of 9 | 3% older |
| 24 hours | 30.0 | 31.0 | 29.9 | 3 of 9 | 22% older |
| 36 hours | 47.8 | 49.3 | 48.0 | 5 of 9 | 8% older |

So planning beats always finishing overall, and is about level with always switching on the longest
bundles. The worst loss was with a 24-hour bundle, 10 to 20% of which changed about every three
hours. The forecast was 17.6 hours old, against 16.0 by always finishing and 14.5 by always
switching. The server doesn't guess at editions to come, so it can't see that a switch would shorten
later downloads too.

In one more month, half of a 24-hour bundle changed every six hours. The forecast was 30 hours old
with planning, 36 by always finishing and 42 by always switching.

## What's proved
Of every change that the server saves:
- A club only activates an edition that's newer than its last, and only when it's recorded as
  holding every piece. A stored edition's list of pieces is never edited.
- A download is switched at most twice, and only ends by being activated.
- While a club is committed to an edition, that edition and all its pieces are stored.

Of the functions that decide:
- A club that holds every piece of its download can always activate it.
- Of the editions that the planner is offered, it compares each that the club may download, and
  picks one with the best score. It only leaves a download for a strictly better score.
- The window that it records opens and closes as described above, given the options' times.
- If a club shows a forecast and may go straight to the newest edition, the option that's picked
  lags no more in total than that would. This is about one choice, and goes by the times that the
  planner worked out, which are only tested.

## What's only tested
- Finding the editions to offer, working out their times and scores, the window and lags in WHY,
  reusing pieces, and deleting what's no longer needed. These are compared with a plain model, in
  src/model.tests.
- That once publishing stops, a club that follows one choice after another lags no more in total
  than by going straight to the newest edition (src/catch_up.tests).
- That the choices keep a forecast fresh while editions keep coming (src/season.tests).
- The recorded reasons, signing in, the protocol, races, and surviving crashes (src/main.tests).
- The largest bundle, a hundred clubs at once, and full memory (test/largest.py).
- That choices saved with a six-hour window keep their figures (test/upgrade.py).

The server can't see a club's disk or screen, so it takes the club's word for its speed and for the
pieces that it holds.

## The code
- **main.stet** starts the server, and **talk.stet** handles a connection. It passes each line to
  **operator_commands.stet** or **club_commands.stet**.
- **planner.stet** makes the choice, and **reasons.stet** explains it.
- **clubs.stet**, **editions.stet** and **pieces.stet** have the types and their rules.
- **state.stet** has the stored tables and the changes to them, and **state_rules.stet** has the
  rules that every change has to follow.
