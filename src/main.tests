// Tests of the whole server. Each makes up a history, and model_checks.tests compares the replies
// with the plain model in model.tests.
import keys
import random
import server/scenarios { TestClient }
import ./model { Entry, days, deal_count, quarters, team_names }
import ./model_checks { check_reports, enter }
import ./scenes { add_team, admin, with_server }

with scenarios
with keys.Keys, keys.KeyChecks = scenes.test_keys()

type Entries = List<Entry> where it.size <= 24

test "the reports agree with a plain list of what was entered" (entries: Entries) {
  set_time_limit(5m)
  check_reports(entries)
}

fn busy_days(seed: Int, has_handovers: Bool) -> List<Entry> {
  var rng = random.new(seed)
  List.filled_by(30, _ => {
    deal = rng.below(deal_count)
    Entry {
      deal,
      day: rng.below(4),
      stage: rng.below(6),
      cents: rng.below(100_000),
      close: rng.below(4),
      is_renamed: rng.below(2) == 1,
      owner: if has_handovers { rng.below(4) } else { deal % 2 },
    }
  })
}

// Generated lists tend to be short, and a team's own win rate takes a longer history.
test "the reports agree with the list after a busy four days" {
  set_time_limit(5m)
  check_reports(busy_days(each(0..12), each(false, true)))
}

fn reports_about(day: Int, readers: [TestClient]) -> List<Text> {
  (as_of, between) = ("as_of={days[day]}", "from={days[0]}&to={days[day]}")
  readers.flat_map(reader => [
    reader.get("/win-rates?{as_of}").body,
    reader.get("/quarters/2027-Q1/forecast?{as_of}").body,
    reader.get("/quarters/2027-Q1/changes?{between}").body,
    reader.get("/quarters/2027-Q1/forecast/changes?{between}").body,
  ])
}

test "a day's reports stay the same whatever is entered for later days" {
  set_time_limit(5m)
  entries = busy_days(each(0..12), true)
  with_server(() => {
    teams = team_names.map(name => add_team(name))
    readers = teams.map(team => team.manager.client) + [admin()]
    var log = List<Entry>(), ids = Map<Int, Int>(), seen = List<List<Text>>()
    for day in 0..days.size {
      enter(entries.filter(entry => entry.day == day), teams, edit log, edit ids)
      seen.push(reports_about(day, readers))
    }

    for day, reports in seen { expect reports_about(day, readers) == reports }
  })
}

// Generated entries seldom differ in just one way.
test "a change of any one thing is kept, and a change of nothing isn't" {
  set_time_limit(5m)
  first = Entry { deal: 0, day: 0, stage: 2, cents: 100, close: 1, is_renamed: false, owner: 0 }
  same = Entry { ..first, day: 1 }
  check_reports([
    first,
    each(
      same,
      Entry { ..same, is_renamed: true },
      Entry { ..same, stage: 3 },
      Entry { ..same, cents: 101 },
      Entry { ..same, close: 2 },
      Entry { ..same, owner: 1 },
      Entry { ..same, owner: 2 },
    ),
  ])
}

// Nor do they often win one deal, and then correct it or win it again.
test "a sale's closing date can be corrected up to the day that it was last won, and no further" {
  set_time_limit(5m)
  won = Entry { deal: 0, day: 1, stage: 4, cents: 100, close: 0, is_renamed: false, owner: 0 }
  check_reports([
    Entry { ..won, day: 0, stage: each(2, 4) },
    Entry { ..won, stage: each(2, 4, 5), cents: 90 },
    Entry { ..won, day: 2 },
    Entry { ..won, day: 3, close: each(1, 2) },
  ])
}

// Or reopen a deal, hand it to another team and finish it there.
test "a deal that changes teams is explained however it began and ended" {
  set_time_limit(5m)
  open = Entry { deal: 0, day: 2, stage: 2, cents: 100, close: 1, is_renamed: false, owner: 0 }
  check_reports([
    Entry { ..open, deal: 1 },
    Entry { ..open, deal: 1, stage: 4 },
    Entry { ..open, stage: each(2, 4, 5) },
    Entry { ..open, day: 3 },
    Entry { ..open, day: 3, stage: each(2, 4, 5), cents: 70, is_renamed: true, owner: 1 },
  ])
}
