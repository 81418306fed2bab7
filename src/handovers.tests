// Handing a deal to another owner, through the server.
import json
import keys
import random
import tasks
import server/scenarios { Reply, TestClient }
import ./access
import ./replies {
  column, forecast_changes, forecast_lines, history_of, list_at, pipeline_changes, pipeline_lines,
  refusal_of,
}
import ./scenes {
  Cast, Mark, Person, TestDeal, add_cast, add_team, admin, change, change_on, enter_on, new_deal,
  owner_field, stage_field, with_minimum,
}
import ./terms { Stage }

with scenarios
with keys.Keys, keys.KeyChecks = scenes.test_keys()

// These are all A's.
const won_deal = TestDeal(1)
const lost_deal = TestDeal(2)
const deal = TestDeal(3)

// The company's rate for proposal is 1 of 2.
fn with_cast(scene: fn(Cast)) {
  with_minimum(10, () => {
    cast = add_cast()
    for outcome in [Stage.won, :lost] {
      finished = enter_on("2026-09-01", cast.a, :proposal, 1000, "2026-09-01")
      _ = change_on("2026-09-01", finished, stage_field(outcome))
    }

    expect enter_on("2026-11-02", cast.a, :proposal).id == deal.id
    scene(cast)
  })
}

// `more` is the request's other fields.
fn hand(by: TestClient, to: Person, more: Str = "", which: TestDeal = deal) -> Reply {
  by.patch(which.path, "\{{owner_field(to)}{if more.is_empty() { "" } else { "," }}{more}}")
}

const on_the_5th: Str = `"effective_on":"2026-11-05"`

fn listed_deals(person: Person) -> List<Int> { column<Int>(person.client.get("/deals"), "id") }

fn is_out_of_reach(person: Person) -> Bool {
  person.client.get(deal.path).status() == 404
    and person.client.get("{deal.path}/history").status() == 404
    and person.client.patch(deal.path, `{"amount":1}`).status() == 404
    and hand(person.client, person).status() == 404
    and not listed_deals(person).has(deal.id)
}

test "the new owner gets the deal and its history, and the old one loses them" {
  with_cast(cast => {
    Cast { manager, a, b, .. } = cast
    handed = hand(manager.client, b)
    expect handed.status() == 200
    expect handed.body
      == "\{\"id\":3,\"team_id\":1,\"owner_id\":{b.id},"
        + `"version":2,"name":"Acme","stage":"proposal","amount":10000.00,"close_on":"2026-12-15"}`

    kept = b.client.get("{deal.path}/history")
    expect history_of<Int>(b.client, deal, "owner_id") == [a.id, b.id]
    expect kept.text_at("items.1.effective_on") == "2027-03-01"
    expect kept.int_at("items.1.changed_by") == manager.id
    expect listed_deals(b) == [deal.id] and is_out_of_reach(a)
    expect b.client.patch(deal.path, `{"amount":9000}`).int_at("version") == 3
    expect history_of<Int>(b.client, deal, "owner_id") == [a.id, b.id, b.id]
  })
}

test "a handover shares a version with other changes, and a line shows the second day's owner" {
  with_cast(cast => {
    expect hand(admin(), cast.b, `"amount":12000,` + on_the_5th).int_at("version") == 2
    expect pipeline_lines(pipeline_changes(admin())) == "10000.00 to 12000.00, resized 2000.00"

    report = forecast_changes(admin())
    expect forecast_lines(report) == "5000.00 to 6000.00, resized 1000.00"
    expect report.int_at("changes.0.owner_id") == cast.b.id

    earlier = forecast_changes(admin(), "from=2026-11-01&to=2026-11-04")
    expect forecast_lines(earlier) == "0.00 to 5000.00, added 5000.00"
    expect earlier.int_at("changes.0.owner_id") == cast.a.id
  })
}

test "a handover within a team isn't reported, and can be undone by a later one" {
  with_cast(cast => {
    expect hand(admin(), cast.b, on_the_5th).status() == 200
    expect pipeline_lines(pipeline_changes(admin())) == "10000.00 to 10000.00"
    expect forecast_lines(forecast_changes(admin())) == "5000.00 to 5000.00"
    expect forecast_changes(admin()).json_at("rate_changes") == "[]"

    expect hand(admin(), cast.a, `"effective_on":"2026-11-04"`).status() == 409
    expect hand(admin(), cast.a, `"effective_on":"2026-11-06"`).int_at("version") == 3
    expect cast.a.client.get(deal.path).status() == 200 and is_out_of_reach(cast.b)
  })
}

test "naming the present owner changes nothing" {
  with_cast(cast => {
    for person in [cast.manager, cast.a] {
      reply = hand(person.client, cast.a)
      expect reply.status() == 200 and reply.int_at("version") == 1
    }
  })
}

test "a deal only goes to someone for whom the caller could add one, and a refusal saves nothing" {
  with_cast(cast => {
    Cast { manager, a, b, c, .. } = cast
    before = admin().get(deal.path).body
    for (client, owner_id) in [
      (a.client, b.id),
      (manager.client, c.id),
      (admin(), 1),
      (admin(), 999),
    ] {
      patch = json.object().put("owner_id", owner_id).put("amount", 1)
      refusal = client.patch(deal.path, (copy patch).finish())
      expect refusal.status() == 400 and refusal.contains("owner_id")

      new = patch.put("name", "Bolt").put("stage", "proposal").put("close_on", "2026-12-15")
      expect refusal.body == client.post("/deals", new.finish()).body
    }

    refusal = admin().patch(deal.path, `{"owner_id":null,"amount":1}`)
    expect refusal.status() == 400 and refusal.contains("owner_id")
    expect hand(manager.client, b, `"amount":1,` + on_the_5th).status() == 403

    // This one passes every check but the last.
    expect hand(admin(), c, `"stage":"won","close_on":"2027-03-02"`).status() == 400
    expect a.client.get(deal.path).body == before
      and history_of<Int>(a.client, deal, "owner_id") == [a.id]
    expect is_out_of_reach(b) and is_out_of_reach(c)
  })
}

test "a finished deal stays with its owner, but an open one can be handed over and won at once" {
  with_cast(cast => {
    Cast { manager, a, b, .. } = cast
    expect hand(manager.client, b, which: won_deal).status() == 409
    expect hand(manager.client, b, which: lost_deal).status() == 409
    expect hand(manager.client, b, `"stage":"proposal"`, lost_deal).status() == 409
    expect hand(manager.client, a, which: won_deal).status() == 200
    for finished in [won_deal, lost_deal] {
      expect history_of<Int>(a.client, finished, "owner_id") == [a.id, a.id]
    }

    won = hand(manager.client, b, `"stage":"won"`)
    expect won.status() == 200 and won.int_at("owner_id") == b.id and won.int_at("version") == 2
    expect won.text_at("stage") == "won" and won.text_at("close_on") == "2027-03-01"
  })
}

test "when someone leaves, their manager can take their deal and pass it on" {
  with_cast(cast => {
    Cast { manager, a, b, .. } = cast
    expect admin().delete("/accounts/{a.id}/token").status() == 204
    taken = hand(manager.client, manager)
    expect taken.status() == 200 and taken.int_at("version") == 2
    expect is_out_of_reach(b)
    expect hand(manager.client, b).status() == 200
    expect history_of<Int>(b.client, deal, "owner_id") == [a.id, manager.id, b.id]
  })
}

test "a deal can be handed to someone who has no working token" {
  with_cast(cast => {
    expect admin().delete("/accounts/{cast.b.id}/token").status() == 204
    expect hand(cast.manager.client, cast.b).int_at("owner_id") == cast.b.id
  })
}

// Hands a deal over in someone's name, without going through the server.
fn database_refuses(
  which: TestDeal,
  to: Person,
  changed_by: Int = access.admin_id,
  former_team_ids: [Int] = [],
) -> Bool {
  scenes.is_refused("""
    with moved as (
      update deal set team_id = {to.team_id}, owner_id = {to.id},
        former_team_ids = {former_team_ids}::bigint[]
      where id = {which.id})
    insert into deal_version
    select deal_id, version + 1, effective_on, recorded_at, {changed_by}, name, stage, amount,
      close_on, {to.team_id}, {to.id}
    from deal_version where deal_id = {which.id} order by version desc limit 1
    """)
}

test "the database refuses to hand over a finished deal, or to forget a deal's old team" {
  with_cast(cast => {
    east = cast.a.team_id
    expect database_refuses(won_deal, cast.c, former_team_ids: [east])
    expect database_refuses(lost_deal, cast.c, former_team_ids: [east])
    expect database_refuses(deal, cast.c, former_team_ids: [])
    expect not database_refuses(deal, cast.c, former_team_ids: [east])
  })
}

// ## Deals that were once won

test "only a director hands over a sale that's been reopened" {
  with_cast(cast => {
    Cast { a, b, c, .. } = cast
    manager = cast.manager.client
    _ = change_on("2026-11-05", deal, `"stage":"won"`)
    expect hand(manager, b).status() == 409
    reopened = manager.patch(deal.path, `{"stage":"proposal"}`)
    expect reopened.int_at("version") == 3 and reopened.int_at("owner_id") == a.id

    expect hand(manager, b).status() == 403
    expect hand(manager, b, `"stage":"won","close_on":"2026-11-05"`).status() == 403
    refusal = hand(manager, c)
    expect refusal.status() == 400 and refusal.contains("owner_id")
    expect hand(manager, a).status() == 200
    expect a.client.get(deal.path).body == reopened.body and is_out_of_reach(b)

    expect hand(admin(), b).status() == 200
    expect hand(manager, a).status() == 403
  })
}

test "an update that's wrong in several ways gets the first of their refusals" {
  with_cast(cast => {
    Cast { b, c, .. } = cast
    manager = cast.manager.client
    _ = change_on("2026-11-05", deal, `"stage":"won"`)
    earlier = `"effective_on":"2026-11-04"`
    expect refusal_of(hand(manager, c, earlier)) == "400 owner_id"
    expect refusal_of(hand(manager, b, earlier))
      == "403 Only a director can date a change in the past."
    expect refusal_of(hand(admin(), b, `"effective_on":"2099-01-01"`)) == "400 effective_on"
    expect refusal_of(hand(admin(), b, earlier)) == "409 out_of_order"
    expect refusal_of(hand(admin(), b, `"close_on":"2026-11-20"`)) == "409 deal_is_finished"
    expect admin().get(deal.path).int_at("version") == 2

    _ = change(manager, deal, `"stage":"proposal"`)
    expect refusal_of(hand(manager, b, `"stage":"won","close_on":"2099-01-01"`))
      == "403 Only a director can hand over a deal that has been won."
  })
}

test "a manager can hand over a loss that's been reopened, if it was never won" {
  with_cast(cast => {
    _ = change(cast.a.client, lost_deal, `"stage":"proposal"`)
    expect hand(cast.manager.client, cast.b, which: lost_deal).int_at("owner_id") == cast.b.id
  })
}

test "the database refuses a handover of a former sale, unless a director made it" {
  with_cast(cast => {
    Cast { manager, a, b, .. } = cast
    for finished in [won_deal, lost_deal] { _ = change(a.client, finished, `"stage":"proposal"`) }
    expect database_refuses(won_deal, b, changed_by: manager.id)
    expect database_refuses(won_deal, b, changed_by: a.id)
    expect not database_refuses(won_deal, b, changed_by: access.admin_id)
    expect not database_refuses(lost_deal, b, changed_by: manager.id)
  })
}

// Each request names an owner, who's the present one unless it swaps A and B.
data Request { is_by_director: Bool, mark: Mark, swaps_owner: Bool }
type Requests = List<Request> where it.size <= 16

// `marks` are the stages that the deal has been saved at.
fn status_for(request: Request, marks: [Mark]) -> Int {
  if not request.swaps_owner { return 200 }
  if marks.last() != :proposal { return 409 }
  if marks.has(:won) and not request.is_by_director { 403 } else { 200 }
}

fn check_credit(first: Mark, requests: [Request]) {
  with_cast(cast => {
    sale = new_deal(cast.a, first.stage, 100, "2026-11-05")
    var marks: List<Mark> = [first], owner = cast.a, seller: Int? = none
    for request in requests {
      if marks.last() == :won { seller = owner.id }
      other = if owner.id == cast.a.id { cast.b } else { cast.a }
      named = if request.swaps_owner { other } else { copy owner }
      client = if request.is_by_director { admin() } else { cast.manager.client }
      before = admin().get(sale.path).body
      status = hand(client, named, stage_field(request.mark.stage), sale).status()
      after = admin().get(sale.path)

      // Once someone has made the sale, it's theirs until a director says otherwise.
      if seller is some(id) {
        if request.is_by_director {
          seller = after.int_at("owner_id")
        } else {
          expect after.int_at("owner_id") == id
        }
      }

      expect status == status_for(request, marks)
      if status == 200 {
        marks.push(request.mark)
        owner = named
      } else {
        expect after.body == before
      }
    }
  })
}

test "whatever a manager sends, a sale stays with its owner" (first: Mark, requests: Requests) {
  check_credit(first, requests)
}

// Generated lists tend to be short.
test "a sale stays with its owner through a long run of requests" {
  var rng = random.new(each(0..6))
  requests = List.filled_by(16, _ => Request {
    is_by_director: rng.below(4) == 0,
    mark: [Mark.proposal, :proposal, :won, :lost][rng.below(4)],
    swaps_owner: rng.below(2) == 0,
  })

  check_credit(each(Mark.all), requests)
}

// ## Between teams

test "a deal that a director hands to another team leaves one's reports and joins the other's" {
  with_cast(cast => {
    (east, west) = (cast.manager.client, cast.west_manager.client)
    earlier = "from=2026-11-01&to=2026-11-04"
    seen = [east, west, admin()].map(reader => forecast_changes(reader, earlier).body)
    expect hand(admin(), cast.c, `"amount":12000,` + on_the_5th).int_at("team_id") == 2
    expect history_of<Int>(west, deal, "owner_id") == [cast.a.id, cast.c.id]
      and is_out_of_reach(cast.manager)

    expect pipeline_lines(pipeline_changes(east)) == "10000.00 to 0.00, handed_out -10000.00"
    expect pipeline_lines(pipeline_changes(west))
      == "0.00 to 12000.00, resized 2000.00, handed_in 10000.00"
    expect pipeline_lines(pipeline_changes(admin())) == "10000.00 to 12000.00, resized 2000.00"

    expect forecast_lines(forecast_changes(east)) == "5000.00 to 0.00, handed_out -5000.00"
    expect forecast_lines(forecast_changes(west))
      == "0.00 to 6000.00, handed_in 5000.00, resized 1000.00"
    expect forecast_lines(forecast_changes(admin()))
      == "5000.00 to 6000.00, handed_out -5000.00, handed_in 5000.00, resized 1000.00"

    expect pipeline_lines(pipeline_changes(east, earlier)) == "0.00 to 10000.00, added 10000.00"
    expect [east, west, admin()].map(reader => forecast_changes(reader, earlier).body) == seen
  })
}

test "a report that ends the day before a handover shows what the old team had done" {
  with_cast(cast => {
    east = cast.manager.client
    _ = change_on("2026-11-03", deal, `"amount":1000`)
    expect hand(admin(), cast.c, on_the_5th).status() == 200
    expect pipeline_lines(pipeline_changes(east)) == "10000.00 to 0.00, handed_out -10000.00"
    expect pipeline_lines(pipeline_changes(east, "from=2026-11-02&to=2026-11-04"))
      == "10000.00 to 1000.00, resized -9000.00"
    expect pipeline_lines(pipeline_changes(east, "from=2026-11-04&to=2026-11-09"))
      == "1000.00 to 0.00, handed_out -1000.00"
  })
}

test "a deal that goes to another team and back is judged by the report's two days alone" {
  with_cast(cast => {
    (east, west) = (cast.manager.client, cast.west_manager.client)
    _ = change_on("2026-11-05", deal, owner_field(cast.c))
    _ = change_on("2026-11-06", deal, `"name":"Bolt","amount":7000`)
    _ = change_on("2026-11-07", deal, owner_field(cast.b))
    expect pipeline_lines(pipeline_changes(west)) == "0.00 to 0.00"

    later = "from=2026-11-06&to=2026-11-09"
    for (report, lines) in [
      (pipeline_changes(east), "10000.00 to 7000.00, resized -3000.00"),
      (pipeline_changes(east, later), "0.00 to 7000.00, handed_in 7000.00"),
      (pipeline_changes(west, later), "7000.00 to 0.00, handed_out -7000.00"),
    ] {
      expect pipeline_lines(report) == lines and report.text_at("changes.0.name") == "Bolt"
    }
  })
}

test "the forecast's totals have both sides of a handover, even if the limit cuts one off" {
  with_minimum(10, () => {
    Cast { a, c, .. } = add_cast()
    handed = enter_on("2026-11-02", a, :proposal)
    for outcome in [Stage.won, :lost] {
      _ = change_on("2026-09-01", enter_on("2026-08-01", a, :proposal), stage_field(outcome))
    }

    _ = change_on("2026-11-05", handed, owner_field(c) + `,"amount":12000,"stage":"won"`)
    report = forecast_changes(admin(), "{replies.week}&limit=2")
    expect forecast_lines(report) == "5000.00 to 12000.00, won 6000.00, handed_out -5000.00"
    expect report.json_at("others") == `{"count":2,"amount":6000.00}`
    expect report.json_at("rate_changes") == "[]"
    expect report.json_at("totals")
      == `{"added":0.00,"won":6000.00,"lost":0.00,"resized":1000.00,"postponed":0.00,`
        + `"pulled_forward":0.00,"advanced":0.00,"moved_back":0.00,"handed_in":5000.00,`
        + `"handed_out":-5000.00,"win_rates":0.00,"rounding":0.00}`
  })
}

// Each line's reason, amount, team and owner.
fn lines_with_owners(report: Reply) -> List<(Text, Text, Int, Int)> {
  list_at(
    report,
    "changes",
    line => (
      report.text_at("{line}.reason"),
      report.json_at("{line}.amount"),
      report.int_at("{line}.team_id"),
      report.int_at("{line}.owner_id"),
    ),
  )
}

test "a deal that left is shown with its first day's owner, wherever it went next" {
  with_cast(cast => {
    Cast { manager, a, b, c, .. } = cast
    north = add_team("North")
    for (owner, day) in [(b, "2026-11-03"), (c, "2026-11-05"), (north.seller, "2026-11-12")] {
      _ = change_on(day, deal, owner_field(owner))
    }

    for (days, owner) in [
      ("from=2026-11-02&to=2026-11-09", a),
      ("from=2026-11-02&to=2026-11-13", a),
      ("from=2026-11-04&to=2026-11-13", b),
    ] {
      expect lines_with_owners(forecast_changes(manager.client, days))
        == [("handed_out", "-5000.00", 1, owner.id)]
    }

    expect lines_with_owners(forecast_changes(admin(), "from=2026-11-02&to=2026-11-13"))
      == [("handed_out", "-5000.00", 1, a.id), ("handed_in", "5000.00", north.id, north.seller.id)]
  })
}

// ## At once, and when things fail

test "when a deal is handed to two people at once, it ends up with just the last of them" {
  set_time_limit(5m)
  with_cast(cast => {
    Cast { manager, a, b, c, .. } = cast
    requests = [(manager.client, b), (admin(), c)]
    statuses =
      simulate(only: [], () => tasks.map_index(2, i => hand(requests[i].0, requests[i].1).status()))

    // Once the deal is West's, East's manager can't reach it.
    expect statuses == [200, 200] or statuses == [404, 200]
    expected: List<Int> = if statuses[0] == 200 { [a.id, b.id, c.id] } else { [a.id, c.id] }
    expect history_of<Int>(c.client, deal, "owner_id") == expected
    expect is_out_of_reach(a) and is_out_of_reach(b)
  })
}

test "when a deal is won and handed over at once, only the first of those happens" {
  set_time_limit(5m)
  with_cast(cast => {
    Cast { manager, a, b, .. } = cast
    statuses = simulate(only: [], () => tasks.map_index(2, i => {
      if i == 0 {
        a.client.patch(deal.path, `{"stage":"won"}`).status()
      } else {
        hand(manager.client, b).status()
      }
    }))

    if admin().get(deal.path).text_at("stage") == "won" {
      expect statuses == [200, 409] and history_of<Int>(a.client, deal, "owner_id") == [a.id, a.id]
    } else {
      expect statuses == [404, 200] and history_of<Int>(b.client, deal, "owner_id") == [a.id, b.id]
    }
  })
}

test "a sale that's reopened as a manager hands it over stays with its owner" {
  set_time_limit(5m)
  with_cast(cast => {
    Cast { manager, a, b, .. } = cast
    statuses = simulate(only: [], () => tasks.map_index(2, i => {
      if i == 0 {
        a.client.patch(won_deal.path, `{"stage":"proposal"}`).status()
      } else {
        hand(manager.client, b, which: won_deal).status()
      }
    }))

    expect statuses == [200, 403] or statuses == [200, 409]
    expect history_of<Int>(a.client, won_deal, "owner_id") == [a.id, a.id, a.id]
  })
}

test "whatever fails, a handover and its retry make one version between them" {
  set_time_limit(5m)
  with_cast(cast => {
    director = admin().with_header("idempotency-key", "k")
    first = simulate(() => hand(director, cast.c, `"amount":1`))
    shown = admin().get(deal.path)
    if shown.int_at("version") == 1 {
      expect first.end is not :status(200) and shown.int_at("owner_id") == cast.a.id
    } else {
      expect shown.int_at("owner_id") == cast.c.id and shown.json_at("amount") == "1.00"
    }

    expect hand(director, cast.c, `"amount":1`).status() == 200
    expect history_of<Int>(cast.c.client, deal, "owner_id") == [cast.a.id, cast.c.id]
      and is_out_of_reach(cast.a)
  })
}

test "an old owner who repeats a request changes nothing, and learns nothing new" {
  with_cast(cast => {
    a = cast.a.client.with_header("idempotency-key", "k")
    first = a.patch(deal.path, `{"amount":80}`)
    handed = hand(cast.manager.client, cast.b, `"amount":60`)
    expect a.patch(deal.path, `{"amount":80}`).body == first.body
    expect cast.b.client.get(deal.path).body == handed.body
  })
}
