// Compares the State with a slow, plain model of README.md, which calls none of the server's code.
import ./editions { in_main }
import ./pieces
import ./planner { Choice }
import ./reasons { Decision }
import ./rejection { Rejection }
import ./state { State }

// There are few pieces, so that editions overlap. At 1 byte a second, some take over six hours.
table Part | size: Int {
  wind     | 700
  swell    | 3_000
  tide     | 4_001
  rain     | 9_000
  chart    | 20_000
}

table Link | speed: Int {
  crawling | 1
  slow     | 3
  fast     | 5_000
}

type Name = bay | reef
type Gap = Int where 1 <= it <= 12  // In hours.

type Step =
  | publish(Gap, Part, Part, Part)
  | publish_many(Part)  // Enough to take every earlier edition off offer.
  | plan(Name, Link)
  | got(Name, Part)
  | lost(Name, Part)
  | activate(Name)
  | finish(Name)  // Fetch everything, and activate.
  | sweep

data Member {
  active: Int? = none,
  blank_time: Int? = none,
  target: Int? = none,
  switches: Int = 0,
  held: Set<Part> = Set(),
}

// `editions` is in the order of issue.
data Model {
  now: Int = 0,
  editions: Map<Int, List<Part>> = Map(),
  members: Map<Name, Member> = Map(),
}

fn Model.member(self, name: Name) -> Member { @members.get(name) else Member {} }

fn Model.parts(self, issued: Int?) -> List<Part> { @editions.get(issued else -1) else [] }

fn bytes_to_fetch(wanted: [Part], held: Set<Part>) -> Int {
  Part.all.filter(part => wanted.has(part) and not held.has(part)).sum(part => part.size)
}

fn seconds_to_fetch(wanted: [Part], held: Set<Part>, speed: Int) -> Int {
  (bytes_to_fetch(wanted, held) + speed - 1) / speed
}

// When the member could activate this edition, and when it could then activate the newest.
fn Model.activation_times(self, member: Member, issued: Int, speed: Int) -> (Int, Int) {
  first = seconds_to_fetch(@parts(issued), member.held, speed)
  (first, first + seconds_to_fetch(@parts(@editions.keys().last()), Set.of(@parts(issued)), speed))
}

data Option { issued: Int, missing: Int, first: Int, second: Int, total_lag: Int }

// Of two options that tie, the preferred one comes first.
data Comparison { opens: Int, closes: Int, options: List<Option> }

// Tries each edition, and adds up the lag of the displayed forecast one second at a time.
fn Model.compare(self, member: Member, speed: Int) -> Comparison? {
  recent = copy @editions.keys().last_items(8)
  var options = List<Int>()
  if member.target is some(target) { options.push(target) }
  for issued in reverse recent {
    if member.switches < 2 and issued > (member.target else member.active else -1) {
      options.push(issued)
    }
  }

  newest = try recent.last()
  opens = try options.map(issued => seconds_to_fetch(@parts(issued), member.held, speed)).min()
  var closes = opens + 21_600
  for issued in options {
    closes = max(closes, @activation_times(member, issued, speed).1)
  }

  shown = member.active else member.blank_time else panic("a blank display has no time")
  judged = options.map(issued => {
    (first, second) = @activation_times(member, issued, speed)
    var total_lag = 0
    for t in opens..closes {
      total_lag += newest - if t >= second { newest } else if t >= first { issued } else { shown }
    }

    missing = bytes_to_fetch(@parts(issued), member.held)
    Option { issued, missing, first, second, total_lag }
  })

  Comparison { opens, closes, options: judged }
}

fn clock(seconds: Int) -> Text {
  "{seconds / 3_600}:{(seconds % 3_600 / 60).zero_pad(2)}:{(seconds % 60).zero_pad(2)}"
}

// WHY's window, bytes, times and lags have to be the ones that the model chose by.
fn expect_figures(choice: Choice, speed: Int, model: Comparison) {
  at = Moment.from_seconds(0)
  lines = reasons.explain(Decision { at, speed, active: none, download: none, choice })
  expect lines[1].ends_with(
    " window_opens={clock(model.opens)} window_closes={clock(model.closes)}"
  )
  expect lines.size == 2 + model.options.size

  length = model.closes - model.opens
  for i, option in model.options.sorted_by(each => each.issued) {
    times = "ready={clock(option.first)} newest_ready={clock(option.second)}"
    lag = clock((option.total_lag + length - 1) / length)
    expect lines[2 + i]
      == "  option {editions.name(in_main(option.issued))} missing={option.missing} {times} lag={lag}"
  }
}

fn contents(part: Part) -> Text { "x".repeat(part.size) }

const hashes: List<pieces.Hash> = Part.all.map(part => pieces.hash_of(contents(part)))

fn is_accepted(request: fn() fails Rejection) -> Bool {
  request() catch _ { return false }
  true
}

fn take_step(edit state: State, edit model: Model, step: Step) {
  now = Moment.from_seconds(model.now)
  match step {
    :publish(gap, a, b, c) => {
      model.now += gap * 3_600
      model.editions[model.now] = [a, b, c]
      issued_at = Moment.from_seconds(model.now)
      state.publish(
        in_main(model.now),
        [a, b, c].map(part => state.put_piece(contents(part), issued_at)),
        issued_at,
      )
    }
    :publish_many(part) => for _ in 0..8 {
      take_step(edit state, edit model, :publish(1, part, :wind, :wind))
    }
    :plan(name, link) => {
      if model.editions.is_empty() { return }
      if model.member(name).active is none and model.member(name).blank_time is none {
        oldest = model.editions.keys().last_items(8)[0]
        model.members.get_or_insert(name, Member {}).blank_time = oldest - 86_400
      }

      comparison = model.compare(model.member(name), link.speed)
      best = comparison?.options.min_by(option => option.total_lag)?.issued
      choice = state.plan(name.name, link.speed, now)
      expect choice?.edition.issued == best
      if choice is some(made) and comparison is some(figures) {
        expect_figures(made, link.speed, figures)
      }

      edit member = model.members.get_or_insert(name, Member {})
      if member.target is not none and member.target != best { member.switches += 1 }
      member.target = best
    }
    :got(name, part) => {
      member = model.member(name)
      is_wanted = model.parts(member.target).has(part) or model.parts(member.active).has(part)
      expect is_accepted(() => state.gain_piece(name.name, hashes[Int(part)])) == is_wanted
      if is_wanted { model.members.get_or_insert(name, Member {}).held.add(part) }
    }
    :lost(name, part) => {
      state.lose_piece(name.name, hashes[Int(part)])
      model.members.get_or_insert(name, Member {}).held.swap_remove(part)
    }
    :activate(name) => for issued in model.editions.keys() {
      member = model.member(name)
      parts = model.parts(issued)
      is_ready = member.target == issued and parts.all(part => member.held.has(part))
      expect is_accepted(() => state.activate(name.name, in_main(issued))) == is_ready
      if is_ready {
        model.members[name] = Member { active: issued, held: Set.of(parts) }
      }
    }
    :finish(name) => {
      for part in Part.all { take_step(edit state, edit model, :got(name, part)) }
      take_step(edit state, edit model, :activate(name))
    }
    :sweep => {
      state.sweep(now + 1h)
      recent = copy model.editions.keys().last_items(8)
      targets = Name.all.map(name => model.member(name).target)
      model.editions.retain((issued, _) => recent.has(issued) or targets.has(issued))
      for part in Part.all {
        is_needed = model.editions.any((_, parts) => parts.has(part))
        expect is_accepted(() => { _ = state.piece_from(hashes[Int(part)], 0) }) == is_needed
      }
    }
  }
}

test "the server agrees with the model" (steps: List<Step>) {
  set_time_limit(120s)
  var state = State(), model = Model {}
  for step in steps {
    take_step(edit state, edit model, step)
    expect state.series("main").map(id => id.issued) == model.editions.keys()
    for name in Name.all {
      club = state.club(name.name)
      member = model.member(name)
      expect club.active?.issued == member.active and club.download?.edition.issued == member.target
      expect (club.download?.switches else 0) == member.switches
      expect club.held == Set.of(member.held.map(part => hashes[Int(part)]))
    }
  }
}
