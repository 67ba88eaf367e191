// The rules are about what a club really has, which the server can't see. This club keeps its own
// disk and display, follows README.md, and judges each reply by them.
import server/scenarios { wait }
import ./harness {
  activate, callers, edition, hash, piece, plan, publish, reconnect, restart, send, why,
  with_server,
}

with scenarios

type Letter = a | b | c | d | e

type Event =
  | publish(Letter, Letter, Letter)
  | publish_many  // Enough to take every earlier edition off offer, and time to delete it.
  | corrupt(Letter)
  | wipe
  | power_cut
  | ask_for_plan
  | fetch_piece
  | repair
  | try_activating

// `bundles` has the letters of each edition, and `target` and `shown` are positions in it.
data Viewer {
  bundles: List<Text> = [],
  disk: Map<Text, Text> = Map(),
  wiped: Set<Text> = Set(),  // The pieces that a wipe took, until the server has been told.
  target: Int? = none,
  switches: Int = 0,
  shown: Int = -1,
}

fn Viewer.publish_next(edit self, letters: Str) {
  publish(edition(@bundles.size), letters)
  @bundles.push(letters)
}

fn Viewer.has_reported(self, name: Str) -> Bool { @disk.has(name) or @wiped.has(name) }

fn Viewer.ask_for_plan(edit self) {
  reply = plan("bay")
  if @shown == @bundles.size - 1 {
    expect reply == "OK current"
    return
  }

  chosen = List.filled_by(@bundles.size, i => edition(i)).find(reply.words().list()[1])
    else panic("it named no published edition: {reply}")
  expect chosen > @shown
  if @target is some(earlier) and earlier != chosen { @switches += 1 }
  expect @switches <= 2

  // WHY names the download, and a new one's missing bytes are those that aren't on the disk.
  reasons = why("bay 1")
  expect reasons.lines()[1].starts_with(edition(chosen))
  if @target != chosen {
    missing = Set.of(@bundles[chosen].char_list()).count(letter => not @has_reported(hash(letter)))
    expect reasons.contains("option {edition(chosen)} missing={missing * 3_600} ")
  }

  @target = chosen
}

// Returns the hashes in the manifest, which has to ask for just the pieces that haven't been
// reported. Any other that isn't on the disk is then reported lost.
fn Viewer.read_manifest(edit self, target: Int) -> List<Text> {
  rows = send("bay", "MANIFEST {edition(target)}").lines()[1..].map(line => line.words().list())
  expect rows.size == @bundles[target].size
  for row in rows {
    expect row[2] == if @has_reported(row[0]) { "held" } else { "needed" }
  }

  for row in rows {
    if @wiped.swap_remove(row[0]) { expect send("bay", "LOST {row[0]}") == "OK" }
  }

  rows.map(row => "{row[0]}")
}

// The club loses its disk, and the server has to tell it all that it knew of where it stood.
fn Viewer.wipe(edit self) {
  @wiped.extend(@disk.keys())
  @disk.clear()
  reconnect("bay")
  active = if @shown < 0 { "none" } else { edition(@shown) }
  download = @target.map(target => edition(target)) else "none"
  expect send("bay", "STATUS") == "OK active={active} download={download} switches={@switches}/2"
}

fn Viewer.fetch_piece(edit self) {
  if @target is some(target) { @fetch_piece_of(target) }
}

// An older display than this may be deleted at any moment. The model's test covers those.
fn Viewer.repair(edit self) {
  if @shown >= max(@bundles.size - 8, 0) { @fetch_piece_of(@shown) }
}

fn Viewer.corrupt(edit self, letter: Char) {
  @disk.swap_remove(hash(letter))
  @wiped.swap_remove(hash(letter))
  expect send("bay", "LOST {hash(letter)}") == "OK"
}

fn Viewer.fetch_piece_of(edit self, number: Int) {
  needed = @read_manifest(number).first_where(name => not @disk.has(name)) else return
  reply = send("bay", "GET {needed}")
  @disk[needed] = reply.strip_prefix("OK 3600\n") else panic("it can't be fetched: {reply}")
  expect send("bay", "GOT {needed}") == "OK"
}

fn Viewer.try_activating(edit self) {
  target = @target else return
  names = @read_manifest(target)
  is_whole = names.all(name => @disk.has(name))
  expect activate("bay", edition(target)) == if is_whole { "OK" } else { "ERR incomplete" }
  if not is_whole { return }

  displayed = names.filter_map(name => @disk.get(name)).join("")
  expect displayed == @bundles[target].char_list().map(letter => piece(letter)).join("")
  @disk.retain((name, _) => names.has(name))
  @wiped.clear()
  @shown = target
  @target = none
  @switches = 0
}

test "a club only shows whole editions, never fetches what it has, and can always finish" (
  events: [Event; 24],
) {
  set_time_limit(120s)
  with_server(() => {
    var viewer = Viewer {}
    viewer.publish_next("abc")
    viewer.ask_for_plan()
    for event in events {
      match event {
        :publish(x, y, z) => viewer.publish_next(x.name + y.name + z.name)
        :publish_many => {
          for _ in 0..8 { viewer.publish_next("y") }
          wait(65m, jumps: 3)
          for name in callers { reconnect(name) }
        }
        :corrupt(letter) => viewer.corrupt(letter.name.char_list()[0])
        :wipe => viewer.wipe()
        :power_cut => restart()
        :ask_for_plan => viewer.ask_for_plan()
        :fetch_piece => viewer.fetch_piece()
        :repair => viewer.repair()
        :try_activating => viewer.try_activating()
      }
    }

    // Whatever it was left with can be finished, and it can then go on to the newest.
    for _ in 0..viewer.bundles.size {
      for _ in 0..3 { viewer.fetch_piece() }
      viewer.try_activating()
      viewer.ask_for_plan()
      if viewer.target is none { break }
    }

    expect viewer.shown == viewer.bundles.size - 1

    // It can then fetch all that it shows again, or mend one piece, and isn't asked for more.
    viewer.wipe()
    for _ in 0..3 { viewer.repair() }
    viewer.corrupt(viewer.bundles[viewer.shown].char_list()[0])
    viewer.repair()
    names = viewer.read_manifest(viewer.shown)
    expect names.all(name => viewer.disk.has(name))
  })
}
