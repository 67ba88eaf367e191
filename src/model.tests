// Compares the State with a slow, plain model of README.md, which calls none of the server's code.
import ./editions { EditionId, Piece }
import ./helpers { Gap, piece_of_size, sweep, upload }
import ./reasons { Decision }
import ./regions { Region }
import ./rejection { Rejection }
import ./state { State }

// There are few pieces, so that editions overlap. At 1 byte a second, some take over six hours.
table Part | piece: Piece {
  wind     | piece_of_size(700)
  swell    | piece_of_size(3_000)
  tide     | piece_of_size(4_001)
  rain     | piece_of_size(9_000)
  chart    | piece_of_size(20_000)
}

table Link | speed: Int {
  crawling | 1
  slow     | 3
  fast     | 5_000
}

table Coast | region: Region {
  main      | "main"
  north     | "north"
  east      | "east"
}

type Name = bay | reef
type Age = Int where 0 <= it <= 9  // How many editions its region has published since.

type Step =
  | publish(Coast, Gap, Part, Part, Part)
  | publish_many(Coast, Part)  // Enough to take every earlier edition off offer.
  | withdraw(Coast, Age)
  | withdraw_download(Name)
  | assign(Name, Coast)
  | plan(Name, Link)
  | got(Name, Part)
  | lost(Name, Part)
  | activate(Name)
  | finish(Name)  // Fetch everything, and activate.
  | sweep

data Member {
  region: Region = "main",
  active: EditionId? = none,
  blank_time: Int? = none,
  target: EditionId? = none,
  switches: Int = 0,
  held: Set<Part> = Set(),
  records: Int = 0,
  newest_at_last_record: EditionId? = none,
}

// `editions` is in the order of publishing. Each region keeps its own pace, so their times overlap.
data Model {
  now: Int = 0,
  editions: Map<EditionId, List<Part>> = Map(),
  published: List<EditionId> = [],    // This keeps those that have been deleted.
  withdrawn: Set<EditionId> = Set(),  // So does this.
  members: Map<Name, Member> = Map(),
}

fn Model.member(self, name: Name) -> Member { @members.get(name) else Member {} }

fn Model.parts(self, id: EditionId?) -> List<Part> { @editions.get(id else return []) else [] }

fn Model.series(self, region: Region) -> List<EditionId> {
  @editions.keys().filter(id => id.region == region)
}

fn Model.recent(self, region: Region) -> List<EditionId> {
  copy @series(region).filter(id => not @withdrawn.has(id)).last_items(8)
}

// `at_home` is a club with no download, or one from its own region that it may keep. `recalled` is
// one that has to leave a withdrawn edition.
type Standing = at_home | recalled | leaving | waiting

// The editions that are compared. Of two that tie, the preferred one comes first.
fn Model.options(self, member: Member) -> (Standing, List<EditionId>) {
  candidates =
    @recent(member.region).reversed().filter(id => id.issued > (member.active?.issued else -1))
  target = member.target else return (:at_home, candidates)
  if target.region == member.region {
    if member.switches == 2 { return (:at_home, [target]) }
    later = candidates.filter(id => id.issued > target.issued)
    return if @withdrawn.has(target) { (:recalled, later) } else { (:at_home, [target] + later) }
  }

  if member.switches < 2 and candidates.size > 0 {
    (:leaving, candidates)
  } else {
    (:waiting, [target])
  }
}

fn bytes_to_fetch(wanted: [Part], held: Set<Part>) -> Int {
  Part.all.filter(part => wanted.has(part) and not held.has(part)).sum(part => part.piece.size)
}

fn seconds_to_fetch(wanted: [Part], held: Set<Part>, speed: Int) -> Int {
  (bytes_to_fetch(wanted, held) + speed - 1) / speed
}

// When the member could activate this edition, and when it could then activate the newest.
fn Model.activation_times(
  self,
  member: Member,
  id: EditionId,
  newest: EditionId,
  speed: Int,
) -> (Int, Int) {
  first = seconds_to_fetch(@parts(id), member.held, speed)
  (first, first + seconds_to_fetch(@parts(newest), Set.of(@parts(id)), speed))
}

data Option { id: EditionId, missing: Int, first: Int, second: Int, total_lag: Int }

data Comparison { opens: Int, closes: Int, options: List<Option> }

// Tries each edition, and adds up the lag of the displayed forecast one second at a time.
fn Model.compare(self, member: Member, speed: Int) -> Comparison? {
  (standing, options) = @options(member)
  newest = try if standing is :waiting { member.target } else { @series(member.region).last() }
  opens = try options.map(id => seconds_to_fetch(@parts(id), member.held, speed)).min()
  var closes = opens + 21_600
  for id in options {
    closes = max(closes, @activation_times(member, id, newest, speed).1)
  }

  shown = member.active?.issued else member.blank_time else panic("a blank display has no time")
  judged = options.map(id => {
    (first, second) = @activation_times(member, id, newest, speed)
    (goal, issued) = (Int(newest.issued), Int(id.issued))
    var total_lag = 0
    for t in opens..closes {
      total_lag += goal - if t >= second { goal } else if t >= first { issued } else { shown }
    }

    missing = bytes_to_fetch(@parts(id), member.held)
    Option { id, missing, first, second, total_lag }
  })

  Comparison { opens, closes, options: judged }
}

fn clock(seconds: Int) -> Text {
  "{seconds / 3_600}:{(seconds % 3_600 / 60).zero_pad(2)}:{(seconds % 60).zero_pad(2)}"
}

// WHY's window, bytes, times and lags have to be the ones that the model chose by.
fn expect_figures(decision: Decision, model: Comparison) {
  lines = reasons.explain(decision)
  expect lines[1].ends_with(
    " window_opens={clock(model.opens)} window_closes={clock(model.closes)}"
  )
  expect lines.size == 2 + model.options.size

  length = model.closes - model.opens
  for i, option in model.options.sorted_by(each => each.id.issued) {
    times = "ready={clock(option.first)} newest_ready={clock(option.second)}"
    lag = clock((option.total_lag + length - 1) / length)
    expect lines[2 + i]
      == "  option {editions.name(option.id)} missing={option.missing} {times} lag={lag}"
  }
}

fn is_accepted(request: fn() fails Rejection) -> Bool {
  request() catch _ { return false }
  true
}

fn word_for(chosen: EditionId, member: Member, options: [EditionId]) -> Str {
  if member.target == chosen { return "finish" }
  next = options.filter(id => member.target != id).min_by(id => id.issued)
  if next != chosen { "skip" } else if member.target is none { "start" } else { "switch" }
}

fn take_plan(edit state: State, edit model: Model, name: Name, speed: Int) {
  now = Moment.from_seconds(model.now)
  var member = model.member(name)
  newest = model.series(member.region).last() else {
    expect state.plan(name.name, speed, now) fails :empty
    return
  }

  (standing, options) = model.options(member)
  if member.active is none and (member.blank_time is none or standing is :leaving) {
    member.blank_time = model.recent(member.region)[0].issued - 86_400
  }

  choice = state.plan(name.name, speed, now)
  comparison = model.compare(member, speed)
  best = comparison?.options.min_by(option => option.total_lag)?.id
  if choice is some(made) and model.withdrawn.has(made.edition) {
    expect member.target == made.edition
  }

  expect choice?.edition == best
  if choice is some(made) and comparison is some(figures) {
    word = word_for(made.edition, member, options)
    expect made.verdict.name == word
    latest = state.latest_decisions(name.name, 1)[0]
    expect_figures(Decision { ..latest, choice: made }, figures)
    if word != "finish" or member.newest_at_last_record != newest {
      member.records += 1
      member.newest_at_last_record = newest
      expect latest.choice == made
      reason = reasons.explain(latest)[0]
      expect reason.ends_with("because its download was withdrawn") == (standing is :recalled)
      expect reason.ends_with("because it has moved to {member.region}") == (standing is :leaving)
      expect reason.ends_with("because it can't move to {member.region} yet")
        == (standing is :waiting)
    }
  }

  expect state.latest_decisions(name.name, 1_000).size == min(member.records, 1_000)
  if member.target is not none and member.target != best { member.switches += 1 }
  member.target = best
  model.members[name] = member
}

fn take_withdrawal(edit state: State, edit model: Model, id: EditionId) {
  if not model.editions.has(id) {
    expect state.withdraw(id) fails :missing
  } else if model.series(id.region).last() == id {
    expect state.withdraw(id) fails :newest
  } else {
    state.withdraw(id)
    model.withdrawn.add(id)
    if not model.members.any((_, member) => member.target == id) {
      model.editions.retain((other, _) => other != id)
    }

    expect state.publish(id, [Part.wind.piece.hash], Moment.from_seconds(model.now)) fails :stale
  }
}

fn take_step(edit state: State, edit model: Model, step: Step) {
  now = Moment.from_seconds(model.now)
  match step {
    :publish(coast, gap, a, b, c) => {
      issued = (model.series(coast.region).last()?.issued else 0) + gap * 3_600
      id = EditionId { region: coast.region, issued }
      model.now = max(model.now, issued)
      model.editions[id] = [a, b, c]
      model.published.push(id)
      sent_at = Moment.from_seconds(model.now)
      state.publish(id, [a, b, c].map(part => upload(edit state, part.piece, sent_at)), sent_at)
    }
    :publish_many(coast, part) => for _ in 0..8 {
      take_step(edit state, edit model, :publish(coast, 1, part, :wind, :wind))
    }
    :withdraw(coast, age) => {
      newest_first = model.published.filter(id => id.region == coast.region).reversed()
      id = newest_first.get(age) else EditionId { region: coast.region, issued: 0 }
      take_withdrawal(edit state, edit model, id)
    }
    :withdraw_download(name) => if model.member(name).target is some(id) {
      take_withdrawal(edit state, edit model, id)
    }
    :assign(name, coast) => {
      exists = model.series(coast.region).size > 0
      expect is_accepted(() => state.assign(name.name, coast.region)) == exists
      if exists {
        model.members.get_or_insert(name, Member {}).region = coast.region
      }
    }
    :plan(name, link) => take_plan(edit state, edit model, name, link.speed)
    :got(name, part) => {
      member = model.member(name)
      is_wanted = model.parts(member.target).has(part) or model.parts(member.active).has(part)
      expect is_accepted(() => state.gain_piece(name.name, part.piece.hash)) == is_wanted
      if is_wanted { model.members.get_or_insert(name, Member {}).held.add(part) }
    }
    :lost(name, part) => {
      state.lose_piece(name.name, part.piece.hash)
      model.members.get_or_insert(name, Member {}).held.swap_remove(part)
    }
    :activate(name) => for id in model.editions.keys() {
      member = model.member(name)
      parts = model.parts(id)
      is_ready = member.target == id and parts.all(part => member.held.has(part))
      expect is_accepted(() => state.activate(name.name, id)) == is_ready
      if is_ready {
        model.members[name] = Member {
          ..member,
          active: id,
          target: none,
          switches: 0,
          held: Set.of(parts),
        }
      }
    }
    :finish(name) => {
      for part in Part.all { take_step(edit state, edit model, :got(name, part)) }
      take_step(edit state, edit model, :activate(name))
    }
    :sweep => {
      sweep(edit state, now + 1h)
      recent = Coast.all.flat_map(coast => model.recent(coast.region))
      targets = Name.all.map(name => model.member(name).target)
      model.editions.retain((id, _) => recent.has(id) or targets.has(id))
      for part in Part.all {
        is_needed = model.editions.any((_, parts) => parts.has(part))
        expect is_accepted(() => { _ = state.piece_from(part.piece.hash, 0) }) == is_needed
      }
    }
  }
}

fn expect_agreement(steps: [Step]) {
  var state = State(), model = Model {}
  for step in steps {
    take_step(edit state, edit model, step)
    for coast in Coast.all {
      expect state.series(coast.region) == model.series(coast.region)
    }

    for name in Name.all {
      club = state.club(name.name)
      member = model.member(name)
      expect club.region == member.region
      expect club.active == member.active and club.download?.edition == member.target
      expect (club.download?.switches else 0) == member.switches
      expect club.held == Set.of(member.held.map(part => part.piece.hash))
    }
  }
}

test "the server agrees with the model" (steps: List<Step>) {
  set_time_limit(120s)
  expect_agreement(steps)
}

// One region gets longer runs of editions than three do.
test "the server agrees with the model when only main is used" (steps: List<Step>) {
  set_time_limit(120s)
  expect_agreement(steps.map(step => match step {
    :publish(_, gap, a, b, c) => :publish(:main, gap, a, b, c)
    :publish_many(_, part) => :publish_many(:main, part)
    :withdraw(_, age) => :withdraw(:main, age)
    else => step
  }))
}

// Few drawn runs move a club in the middle of a download, so here each round moves one and asks.
test "the server agrees with the model when a club is moved often" (
  rounds: [(Step, Step, Coast, Link); 6],
) {
  set_time_limit(120s)
  var steps = Coast.all.map(coast => Step.publish(coast, 1, :wind, :swell, :tide))
  for (first, second, coast, link) in rounds {
    steps.append([first, second, :assign(:bay, coast), :plan(:bay, link)])
  }

  expect_agreement(steps)
}

// Few drawn runs withdraw from a long series that clubs are downloading, so here each round does.
test "the server agrees with the model when editions are withdrawn often" (
  rounds: [(Step, Gap, Part, Age, Name, Link); 8],
) {
  set_time_limit(120s)
  var steps: List<Step> = [:publish_many(:main, :swell)]
  for (other, gap, part, age, name, link) in rounds {
    steps.append([:publish(:main, gap, part, :wind, :tide), other])
    steps.append([:withdraw(:main, age), :plan(name, link)])
  }

  expect_agreement(steps)
}

test "the server agrees with the model when a club's own download is withdrawn often" (
  rounds: [(Coast, Gap, Part, Step, Name, Link); 8],
) {
  set_time_limit(120s)
  var steps = List<Step>()
  for (coast, gap, part, other, name, link) in rounds {
    steps.append([:publish(coast, gap, part, :wind, :tide), :withdraw_download(name), other])
    steps.append([:assign(name, coast), :plan(name, link), :publish(coast, 1, part, part, :rain)])
    steps.append([:withdraw_download(name), :plan(name, link)])
  }

  expect_agreement(steps)
}
