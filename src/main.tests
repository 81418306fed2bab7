// Tests of the whole server. Each makes up a history, and model_checks.tests compares the replies
// with the plain model in model.tests.
import keys
import random
import server/scenarios { TestClient }
import ./model { Closing, Day, Entry, Owner, Stage, deal_count }
import ./model_checks { add_company, check_reports }
import ./scenes { admin, with_server }

with scenarios
with keys.Keys, keys.KeyChecks = scenes.test_keys()

type Entries = List<Entry> where it.size <= 24

test "the reports agree with a plain list of what was entered" (entries: Entries) {
  set_time_limit(5m)
  check_reports(entries)
}

fn any_of<T: Copy>(choices: [T], edit rng: random.Rng) -> T { choices[rng.below(choices.size)] }

fn busy_days(seed: Int, has_handovers: Bool) -> List<Entry> {
  var rng = random.new(seed)
  List.filled_by(30, _ => {
    deal = rng.below(deal_count)
    usual_owner: Owner = if deal % 2 == 0 { :east_seller } else { :west_seller }
    Entry {
      deal,
      day: any_of(Day.all, edit rng),
      stage: any_of(Stage.all, edit rng),
      cents: rng.below(100_000),
      close: any_of(Closing.all, edit rng),
      is_renamed: rng.below(2) == 1,
      owner: if has_handovers { any_of(Owner.all, edit rng) } else { usual_owner },
    }
  })
}

// Generated lists tend to be short, and a team's own win rate takes a longer history.
test "the reports agree with the list after a busy four days" {
  set_time_limit(5m)
  check_reports(busy_days(each(0..12), each(false, true)))
}

fn reports_about(day: Day, readers: [TestClient]) -> List<Text> {
  (as_of, between) = ("as_of={day.date}", "from={Day.dec_30.date}&to={day.date}")
  readers.flat_map(reader => [
    reader.get("/win-rates?{as_of}").body,
    reader.get("/quarters/2027-Q1/forecast?{as_of}").body,
    reader.get("/quarters/2027-Q1/changes?{between}").body,
    reader.get("/quarters/2027-Q1/forecast/changes?{between}").body,
  ])
}

test "a day's reports stay the same whatever is entered for later days" {
  set_time_limit(5m)
  entries = busy_days(each(0..12), true)
  with_server(() => {
    var company = add_company(), seen = Map<Day, List<Text>>()
    readers = [company.person(:east_manager).client, company.person(:west_manager).client, admin()]
    for day in Day.all {
      company.enter(entries.filter(entry => entry.day == day))
      seen[day] = reports_about(day, readers)
    }

    for day, reports in seen { expect reports_about(day, readers) == reports }
  })
}

const proposal = Entry {
  deal: 0,
  day: :dec_30,
  stage: :proposal,
  cents: 100,
  close: :start_of_q1,
  is_renamed: false,
  owner: :east_seller,
}

// Generated entries seldom differ in just one way.
test "a change of any one thing is kept, and a change of nothing isn't" {
  set_time_limit(5m)
  same = Entry { ..proposal, day: :dec_31 }
  check_reports([
    proposal,
    each(
      same,
      Entry { ..same, is_renamed: true },
      Entry { ..same, stage: :negotiation },
      Entry { ..same, cents: 101 },
      Entry { ..same, close: :end_of_q1 },
      Entry { ..same, owner: :west_seller },
      Entry { ..same, owner: :east_manager },
    ),
  ])
}

// Nor do they often win one deal, and then correct it or win it again.
test "a sale's closing date can be corrected up to the day that it was last won, and no further" {
  set_time_limit(5m)
  won = Entry { ..proposal, day: :dec_31, stage: :won, close: :end_of_q4 }
  check_reports([
    Entry { ..won, day: :dec_30, stage: each(:proposal, :won) },
    Entry { ..won, stage: each(:proposal, :won, :lost), cents: 90 },
    Entry { ..won, day: :jan_1 },
    Entry { ..won, day: :jan_2, close: each(:start_of_q1, :end_of_q1) },
  ])
}

// Or reopen a deal, hand it to another team and finish it there.
test "a deal that changes teams is explained however it began and ended" {
  set_time_limit(5m)
  open = Entry { ..proposal, day: :jan_1 }
  handed = Entry { ..open, day: :jan_2, cents: 70, is_renamed: true, owner: :west_seller }
  check_reports([
    Entry { ..open, deal: 1 },
    Entry { ..open, deal: 1, stage: :won },
    Entry { ..open, stage: each(:proposal, :won, :lost) },
    Entry { ..open, day: :jan_2 },
    Entry { ..handed, stage: each(:proposal, :won, :lost) },
  ])
}
