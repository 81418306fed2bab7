import json
import keys
import sql { Sql }
import tasks
import server/scenarios
import server/test_db
import ./database
import ./main
import ./replies { column, history_of, refusal_of }
import ./scenes {
  TestDeal, add_cast, add_person, add_team, admin, change, change_on, enter_on, new_deal, skip_days,
  with_server,
}
import ./terms { Money }

with scenarios
with keys.Keys, keys.KeyChecks = scenes.test_keys()

test "a new deal belongs to the salesperson who adds it" {
  with_server(() => {
    seller = add_team("east").seller.client
    body = `{"name":"Acme","stage":"proposal","amount":1200.5,"close_on":"2027-03-20"}`
    added = seller.post("/deals", body)
    expect added.status() == 201
    expect added.body
      == `{"id":1,"team_id":1,"owner_id":3,"version":1,"name":"Acme",`
        + `"stage":"proposal","amount":1200.50,"close_on":"2027-03-20"}`
    expect seller.get("/deals/1").body == added.body
  })
}

test "a deal with bad terms is refused, and nothing of it is saved" {
  with_server(() => {
    seller = add_team("east").seller.client
    for terms in [
      `"stage":"maybe","amount":1,"close_on":"2027-03-20"`,
      `"stage":"proposal","amount":-0.01,"close_on":"2027-03-20"`,
      `"stage":"proposal","amount":1.005,"close_on":"2027-03-20"`,
      `"stage":"proposal","amount":10000000000.01,"close_on":"2027-03-20"`,
      `"stage":"proposal","amount":1,"close_on":"2027-02-30"`,
      `"stage":"proposal","amount":1,"close_on":"0000-01-01"`,
      `"stage":"won","amount":1,"close_on":"2027-03-02"`,
    ] {
      expect seller.post("/deals", `{"name":"Acme",` + terms + "}").status() == 400
    }

    expect seller.get("/deals").int_at("items.size") == 0
  })
}

test "a salesperson sees their own deals, a manager their team's, and a director all" {
  with_server(() => {
    (east, west) = (add_team("east"), add_team("west"))
    colleague = add_person("colleague", :salesperson, east.id)
    deal = new_deal(east.seller, :proposal, 100, "2027-03-20")

    for client in [east.seller.client, east.manager.client, admin()] {
      expect client.get(deal.path).status() == 200
      expect client.get("/deals").int_at("items.size") == 1
    }

    for client in [colleague.client, west.manager.client] {
      expect client.get(deal.path).status() == 404
      expect client.get("/deals").int_at("items.size") == 0
    }
  })
}

test "only a salesperson's manager or a director adds a deal for them" {
  with_server(() => {
    (east, west) = (add_team("east"), add_team("west"))
    colleague = add_person("colleague", :salesperson, east.id)
    terms = `{"name":"Acme","stage":"proposal","amount":1,"close_on":"2027-03-20"`
    body = terms + ",\"owner_id\":{east.seller.id}}"
    expect east.manager.client.post("/deals", body).int_at("owner_id") == east.seller.id
    expect admin().post("/deals", body).int_at("team_id") == east.id
    expect colleague.client.post("/deals", body).status() == 400
    expect west.manager.client.post("/deals", body).status() == 400
    expect admin().post("/deals", terms + "}").status() == 400
  })
}

test "a retry doesn't add a deal twice, even if a reply is lost" {
  with_server(() => {
    seller = add_team("east").seller.client.with_header("idempotency-key", "k")
    body = `{"name":"Acme","stage":"proposal","amount":1,"close_on":"2027-03-20"}`
    _ = simulate(only: [:lost_reply], () => seller.post("/deals", body))
    expect seller.post("/deals", body).status() == 201
    expect seller.get("/deals").int_at("items.size") == 1
  })
}

test "every change is kept, with its day and who made it" {
  with_server(() => {
    (east, west) = (add_team("east"), add_team("west"))
    deal = new_deal(east.seller, :proposal, 100, "2027-03-20")
    expect east.seller.client.patch(deal.path, `{"amount":80}`).int_at("version") == 2
    skip_days(2)
    moved = east.manager.client.patch(deal.path, `{"name":"Acme","close_on":"2027-04-02"}`)
    expect moved.text_at("name") == "Acme" and moved.json_at("amount") == "80.00"

    // None of these is a change.
    expect east.seller.client.patch(deal.path, `{"amount":80}`).int_at("version") == 3
    expect east.seller.client.patch(deal.path, `{"amount":null}`).status() == 400
    expect west.manager.client.patch(deal.path, `{"amount":1}`).status() == 404

    kept = east.seller.client.get("{deal.path}/history")
    expect kept.int_at("items.size") == 3
    expect kept.json_at("items.0.amount") == "100.00" and kept.json_at("items.1.amount") == "80.00"
    expect kept.text_at("items.1.effective_on") == "2027-03-01"
    expect kept.text_at("items.1.close_on") == "2027-03-20"
    expect kept.text_at("items.2.effective_on") == "2027-03-03"
    expect kept.int_at("items.2.changed_by") == east.manager.id
    expect kept.int_at("items.2.owner_id") == east.seller.id
    expect west.manager.client.get("{deal.path}/history").status() == 404
  })
}

test "a deal closes on the day that it's won, unless it's given an earlier one" {
  with_server(() => {
    seller = add_team("east").seller
    deal = new_deal(seller, :proposal, 100, "2027-05-20")
    expect seller.client.patch(deal.path, `{"stage":"won","close_on":"2027-03-02"}`).status() == 400
    expect seller.client.patch(deal.path, `{"stage":"won"}`).text_at("close_on") == "2027-03-01"
    skip_days(1)
    corrected = seller.client.patch(deal.path, `{"stage":"won","amount":90}`)
    expect corrected.text_at("close_on") == "2027-03-01"
    expect seller.client.patch(deal.path, `{"close_on":"2027-02-27"}`).status() == 200
  })
}

test "a sale can't be moved into a quarter that began after it was won" {
  with_server(() => {
    east = add_team("east")
    deal = enter_on("2026-12-01", east.seller, :proposal, 100, "2027-01-15")
    _ = change_on("2026-12-28", deal, `"stage":"won"`)

    expect east.seller.client.patch(deal.path, `{"close_on":"2027-01-15"}`).status() == 400
    expect admin().get("/quarters/2026-Q4/forecast").json_at("total.won") == "100.00"
    expect admin().get("/quarters/2027-Q1/forecast").json_at("total.won") == "0.00"
  })
}

// A build from before that rule saved this sale, which closes after the day that it was won.
const late_sale: Sql = """
  insert into team (name) values ('east');
  insert into account (name, role, team_id) values ('ann', 'salesperson', 1);
  insert into deal (team_id, owner_id) values (1, 2);
  insert into deal_version (deal_id, version, effective_on, changed_by, name, stage, amount, close_on)
  values (1, 1, '2026-11-05', 1, 'Acme', 'won', 100, '2026-11-05'),
    (1, 2, '2026-11-20', 1, 'Acme', 'won', 100, '2026-11-20')
  """

test "a sale that was saved with too late a date can be corrected, but not made later" {
  test_db.run(main.main, database.Migrations.steps[..10], inserts: [late_sale], () => {
    sale = TestDeal(1)
    expect change(admin(), sale, `"amount":90`).text_at("close_on") == "2026-11-20"
    expect change(admin(), sale, `"close_on":"2026-11-10"`).text_at("close_on") == "2026-11-10"
    expect refusal_of(admin().patch(sale.path, `{"close_on":"2026-11-11"}`)) == "400 close_on"
  })
}

test "a name has up to 200 characters, and an empty update saves nothing" {
  with_server(() => {
    a = add_cast().a
    deal = enter_on("2026-11-02", a, :proposal)
    expect change(a.client, deal, "\"name\":\"{"é".repeat(200)}\"").int_at("version") == 2
    for name in ["é".repeat(201), "   "] {
      expect refusal_of(a.client.patch(deal.path, json.object().put("name", name).finish()))
        == "400 name"
    }

    expect change(a.client, deal, "").int_at("version") == 2
  })
}

test "the deals and a deal's history come in pages" {
  with_server(() => {
    a = add_cast().a
    deals = List.filled_by(3, _ => enter_on("2026-11-02", a, :proposal))
    for amount in [9000, 8000] { _ = change(a.client, deals[0], "\"amount\":{amount}") }
    for (list, key) in [("/deals", "id"), ("{deals[0].path}/history", "version")] {
      first = a.client.get("{list}?limit=2")
      last = a.client.get("{list}?limit=2&after={first.text_at("next")}")
      expect column<Int>(first, key) == [1, 2] and column<Int>(last, key) == [3]
      expect not last.body.contains(`"next"`)
    }

    for limit in [0, 101] {
      expect refusal_of(a.client.get("/deals?limit={limit}")) == "400 limit"
    }

    expect a.client.get("/deals?after=junk").status() == 400
  })
}

test "only a director dates a change in the past, and never before the deal's last one" {
  with_server(() => {
    east = add_team("east")
    body = `{"name":"Acme","stage":"proposal","amount":1,"close_on":"2027-03-20",`
      + `"owner_id":3,"effective_on":"2027-02-10"}`
    expect east.manager.client.post("/deals", body).status() == 403
    deal = TestDeal(admin().post("/deals", body).int_at("id"))

    for (client, day, status) in [
      (east.seller.client, "2027-02-28", 403),
      (admin(), "2027-02-09", 409),
      (admin(), "2027-03-02", 400),
      (admin(), "2027-02-10", 200),
      (east.seller.client, "2027-03-01", 200),
    ] {
      patch = json.object().put("amount", 2).put("effective_on", day).finish()
      expect client.patch(deal.path, patch).status() == status
    }
  })
}

test "when three people change a deal at once, every change is kept" {
  with_server(() => {
    east = add_team("east")
    deal = new_deal(east.seller, :proposal, 100, "2027-03-20")
    clients = [east.seller.client, east.manager.client, admin()]
    bodies = [`{"amount":80}`, `{"stage":"negotiation"}`, `{"close_on":"2027-04-02"}`]
    statuses = simulate(
      only: [],
      () => tasks.map_index(3, i => clients[i].patch(deal.path, bodies[i]).status()),
    )
    expect statuses == [200, 200, 200]

    shown = admin().get(deal.path)
    expect shown.int_at("version") == 4 and shown.json_at("amount") == "80.00"
    expect shown.text_at("stage") == "negotiation" and shown.text_at("close_on") == "2027-04-02"
  })
}

test "when two people change the same field at once, each gets a version of their own" {
  with_server(() => {
    east = add_team("east")
    deal = new_deal(east.seller, :proposal, 100, "2027-03-20")
    clients = [east.seller.client, east.manager.client]
    replies = simulate(only: [], () => tasks.map_index(2, i => {
      clients[i].patch(deal.path, json.object().put("amount", i).finish())
    }))

    kept = history_of<Money>(admin(), deal, "amount")
    expect kept.size == 3 and kept[0] == 100
    for i, reply in replies {
      expect kept[reply.int_at("version") - 1] == Money.units(i * 100)
    }
  })
}

test "whatever fails, a change that was confirmed is kept, and its retry doesn't undo a later one" {
  set_time_limit(5m)
  with_server(() => {
    east = add_team("east")
    deal = new_deal(east.seller, :proposal, 100, "2027-03-20")
    seller = east.seller.client.with_header("idempotency-key", "k")
    first = simulate(() => seller.patch(deal.path, `{"amount":80}`))
    was_saved = history_of<Money>(admin(), deal, "amount") == [100, 80]
    expect was_saved or first.end is not :status(200)

    // A write whose caller was cut off may still be running, so the next version says which was
    // first.
    came_first = east.manager.client.patch(deal.path, `{"amount":60}`).int_at("version") == 3
    expect came_first or not was_saved
    expect seller.patch(deal.path, `{"amount":80}`).status() == 200
    expect history_of<Money>(admin(), deal, "amount")
      == if came_first { [100, 80, 60] } else { [100, 60, 80] }
  })
}

test "an idempotency key can't be used for a different change" {
  with_server(() => {
    a = add_cast().a
    deal = enter_on("2026-11-02", a, :proposal)
    keyed = a.client.with_header("idempotency-key", "k")
    _ = change(keyed, deal, `"amount":9000`)
    expect refusal_of(keyed.patch(deal.path, `{"amount":8000}`)) == "409 key_reused"
    expect a.client.get(deal.path).json_at("amount") == "9000.00"
  })
}

test "repeating a colleague's request, with their key, doesn't get their reply" {
  with_server(() => {
    east = add_team("east")
    deal = new_deal(east.seller, :proposal, 100, "2027-03-20")
    for (person, status) in [
      (east.seller, 200),
      (add_person("colleague", :salesperson, east.id), 404),
    ] {
      client = person.client.with_header("idempotency-key", "k")
      expect client.patch(deal.path, `{"amount":80}`).status() == status
    }
  })
}

test "the database refuses to rewrite a deal's history" {
  with_server(() => {
    _ = new_deal(add_team("east").seller, :proposal, 100, "2027-03-20")
    expect scenes.is_refused("update deal_version set amount = 1")
    expect scenes.is_refused("delete from deal_version")
    expect scenes.is_refused("truncate deal_version")
    expect scenes.is_refused("""
      insert into deal_version select deal_id, 2, effective_on - 1, recorded_at, changed_by, name,
        stage, amount, close_on, team_id, owner_id from deal_version
      """)
    expect not scenes.is_refused("""
      insert into deal_version select deal_id, 2, effective_on, recorded_at, changed_by, name,
        stage, amount, close_on, team_id, owner_id from deal_version
      """)
  })
}

test "the database refuses an owner that the deal's last version doesn't show" {
  with_server(() => {
    east = add_team("east")
    _ = new_deal(east.seller, :proposal, 100, "2027-03-20")
    expect scenes.is_refused("update deal set owner_id = {east.manager.id}")
    expect scenes.is_refused(
      "insert into deal (team_id, owner_id) select team_id, owner_id from deal"
    )
    expect scenes.is_refused("""
      insert into deal_version select deal_id, 2, effective_on, recorded_at, changed_by, name,
        stage, amount, close_on, team_id, {east.manager.id} from deal_version
      """)
  })
}
