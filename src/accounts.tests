import keys
import server/scenarios
import ./scenes { add_team, admin, with_server }

with scenarios
with keys.Keys, keys.KeyChecks = scenes.test_keys()

test "only a director hands out tokens, and a replaced or revoked one stops working" {
  with_server(() => {
    east = add_team("east")
    (seller, manager) = (east.seller.client, east.manager.client)
    expect seller.get("/teams").status() == 200
    expect manager.post("/accounts/{east.seller.id}/token", "").status() == 403

    expect admin().post("/accounts/{east.seller.id}/token", "").status() == 201
    expect seller.get("/teams").status() == 401

    expect admin().delete("/accounts/{east.manager.id}/token").status() == 204
    expect manager.get("/teams").status() == 401
  })
}

test "ADMIN_TOKEN isn't said to be revoked or replaced, since only the setting can do that" {
  with_server(() => {
    expect admin().delete("/accounts/1/token").status() == 409
    expect admin().post("/accounts/1/token", "").status() == 409
    expect admin().get("/teams").status() == 200
  })
}

test "everyone but a director is in a team" {
  with_server(() => {
    _ = add_team("east")
    expect admin().post("/accounts", `{"name":"a","role":"director"}`).status() == 201
    expect admin().post("/accounts", `{"name":"b","role":"director","team_id":1}`).status() == 400
    expect admin().post("/accounts", `{"name":"c","role":"manager"}`).status() == 400
    expect admin().post("/accounts", `{"name":"d","role":"manager","team_id":9}`).status() == 400
  })
}

test "a salesperson sees themselves, a manager their team, and a director everyone" {
  with_server(() => {
    (east, _) = (add_team("east"), add_team("west"))
    expect east.seller.client.get("/accounts").int_at("items.size") == 1
    expect east.manager.client.get("/accounts").int_at("items.size") == 2
    expect admin().get("/accounts").int_at("items.size") == 5
    expect east.manager.client.get("/teams").json_at("items") == `[{"id":1,"name":"east"}]`
    expect admin().get("/teams").int_at("items.size") == 2
  })
}
