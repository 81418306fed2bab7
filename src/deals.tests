import keys
import server/scenarios
import ./scenes { new_deal, add_person, add_team, admin, with_server }

with scenarios
with keys.Keys, keys.KeyChecks = scenes.test_keys()

test "a new deal belongs to the salesperson who adds it" {
  with_server(() => {
    seller = add_team("east").seller.client
    body = `{"name":"Acme","stage":"proposal","amount":1200.5,"close_on":"2027-03-20"}`
    added = seller.post("/deals", body)
    expect added.status() == 201
    expect added.body
      == `{"id":1,"team_id":1,"owner_id":3,"version":1,"name":"Acme",`
        + `"stage":"proposal","amount":1200.50,"close_on":"2027-03-20"}`
    expect seller.get("/deals/1").body == added.body
  })
}

test "a deal with bad terms is refused, and nothing of it is saved" {
  with_server(() => {
    seller = add_team("east").seller.client
    for terms in [
      `"stage":"maybe","amount":1,"close_on":"2027-03-20"`,
      `"stage":"proposal","amount":-0.01,"close_on":"2027-03-20"`,
      `"stage":"proposal","amount":1.005,"close_on":"2027-03-20"`,
      `"stage":"proposal","amount":10000000000.01,"close_on":"2027-03-20"`,
      `"stage":"proposal","amount":1,"close_on":"2027-02-30"`,
      `"stage":"proposal","amount":1,"close_on":"0000-01-01"`,
      `"stage":"won","amount":1,"close_on":"2027-03-02"`,
    ] {
      expect seller.post("/deals", `{"name":"Acme",` + terms + "}").status() == 400
    }

    expect seller.get("/deals").int_at("items.size") == 0
  })
}

test "a salesperson sees their own deals, a manager their team's, and a director all" {
  with_server(() => {
    (east, west) = (add_team("east"), add_team("west"))
    colleague = add_person("colleague", :salesperson, east.id)
    id = new_deal(east.seller, :proposal, 100, "2027-03-20")

    for client in [east.seller.client, east.manager.client, admin()] {
      expect client.get("/deals/{id}").status() == 200
      expect client.get("/deals").int_at("items.size") == 1
    }

    for client in [colleague.client, west.manager.client] {
      expect client.get("/deals/{id}").status() == 404
      expect client.get("/deals").int_at("items.size") == 0
    }
  })
}

test "only a salesperson's manager or a director adds a deal for them" {
  with_server(() => {
    (east, west) = (add_team("east"), add_team("west"))
    colleague = add_person("colleague", :salesperson, east.id)
    terms = `{"name":"Acme","stage":"proposal","amount":1,"close_on":"2027-03-20"`
    body = terms + ",\"owner_id\":{east.seller.id}}"
    expect east.manager.client.post("/deals", body).int_at("owner_id") == east.seller.id
    expect admin().post("/deals", body).int_at("team_id") == east.id
    expect colleague.client.post("/deals", body).status() == 400
    expect west.manager.client.post("/deals", body).status() == 400
    expect admin().post("/deals", terms + "}").status() == 400
  })
}

test "a retry doesn't add a deal twice, even if a reply is lost" {
  with_server(() => {
    seller = add_team("east").seller.client.with_header("idempotency-key", "k")
    body = `{"name":"Acme","stage":"proposal","amount":1,"close_on":"2027-03-20"}`
    _ = simulate(only: [:lost_reply], () => seller.post("/deals", body))
    expect seller.post("/deals", body).status() == 201
    expect seller.get("/deals").int_at("items.size") == 1
  })
}
