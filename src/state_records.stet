// The records of each club's choices, which WHY reads.
part of state

const decisions_kept_per_club = 1_000

spec fn State.is_latest_record(self, name: Text, number: Int) -> Bool {
  @decisions.row((name, number)) is not none
    and every later: Int { later <= number or @decisions.row((name, later)) is none }
}

spec fn State.has_recorded(self, name: Text, decision: Decision) -> Bool {
  any number: Int {
    @is_latest_record(name, number)
      and @decisions.row((name, number)) is some(latest)
      and (latest == decision
        or (decision.choice.verdict is :finish
          and (latest.waits_for else latest.choice.newest)
            == (decision.waits_for else decision.choice.newest)))
  }
}

fn State.latest_record(self, name: Str) -> (Int, Decision)? {
  claim if result is some((number, decision)) { @decisions.row((name, number)) == decision }
  claim if result is some((number, _)) { @is_latest_record(name, number) }
  claim if result is none {
    every number: Int { @decisions.row((name, number)) is none }
  }

  rows = @decisions.all().under(name).reversed().limit(1).to_list()
  ((_, number), decision) = try rows.first()
  (number, decision)
}

// A club may ask after every piece. Telling it again to carry on isn't a new choice, unless it's
// in another region or that has a new edition. Recording each would soon push out the real choices.
fn State.record(edit self, name: Str, decision: Decision) {
  claim @has_recorded(name, decision)
  claim if decision.choice.verdict is not :finish {
    any added: Int {
      @is_latest_record(name, added)
        and @decisions.row((name, added)) == decision
        and (old @decisions).row((name, added)) is none
    }
  }

  var number = 1
  if @latest_record(name) is some((last_number, last)) {
    has_news = decision.newest_in_region() != last.newest_in_region()
    if decision.choice.verdict is :finish and not has_news { return }
    number = last_number + 1
  }

  @decisions.insert((name, number), decision)
  @decisions.remove((name, number - decisions_kept_per_club))
  prove @decisions.row((name, number)) == decision and @is_latest_record(name, number)
}

pub fn State.has_decisions(self, name: Str) -> Bool { @latest_record(name) is not none }

// Newest first.
pub fn State.latest_decisions(self, name: Str, count: Size) -> List<Decision> {
  @decisions.all().under(name).reversed().limit(count).values()
}
