import keys
import server/scenarios { TestClient }
import server/test_db
import ./database
import ./main
import ./scenes { add_team, admin, with_server, with_token }

with scenarios
with keys.Keys, keys.KeyChecks = scenes.test_keys()

test "only a director hands out tokens, and a replaced or revoked one stops working" {
  with_server(() => {
    east = add_team("east")
    (seller, manager) = (east.seller.client, east.manager.client)
    expect seller.get("/teams").status() == 200
    expect manager.post("/accounts/{east.seller.id}/token", "").status() == 403

    expect admin().post("/accounts/{east.seller.id}/token", "").status() == 201
    expect seller.get("/teams").status() == 401

    expect admin().delete("/accounts/{east.manager.id}/token").status() == 204
    expect manager.get("/teams").status() == 401
  })
}

test "ADMIN_TOKEN isn't said to be revoked or replaced, since only the setting can do that" {
  with_server(() => {
    expect admin().delete("/accounts/1/token").status() == 409
    expect admin().post("/accounts/1/token", "").status() == 409
    expect admin().get("/teams").status() == 200
  })
}

test "an upgrade ends a stored token of the admin's, and nobody else's" {
  tokens: Sql = """
    update account set token_hash = sha256('issued-for-the-admin');
    insert into account (name, role, token_hash) values ('d', 'director', sha256('issued-for-another'))
    """
  test_db.run(main.main, database.Migrations.steps[..9], inserts: [tokens], () => {
    expect with_token("admin", "issued-for-the-admin").get("/teams").status() == 401
    expect with_token("director", "issued-for-another").get("/teams").status() == 200
  })
}

// The admin, a manager, a salesperson and another director.
type AccountId = Int where 1 <= it <= 4
type TokenStep = issue(AccountId) | revoke(AccountId) | change_setting
type TokenSteps = List<TokenStep> where it.size <= 6

// Does the step as `director`. If it's done, returns whose token it was about, and their new one.
fn try_step(director: TestClient, step: TokenStep, at: Int) -> (Int, TestClient?)? {
  match step {
    :issue(id) => {
      reply = director.post("/accounts/{id}/token", "")
      if id == 1 and reply.status() == 409 { return none }
      (id, with_token("holder {at}", reply.text_at("token")))
    }
    :revoke(id) => {
      reply = director.delete("/accounts/{id}/token")
      if id == 1 and reply.status() == 409 { return none }
      expect reply.status() == 204
      (id, none)
    }
    :change_setting => {
      token = "the admin's token since step {at}"
      keys.Keys.put("ADMIN_TOKEN", token.bytes)
      scenarios.start([])
      (1, with_token("holder {at}", token))
    }
  }
}

data Holder { account: Int, client: TestClient, is_current: Bool = true }

test "once a token is replaced or revoked in any way, no earlier one works" (steps: TokenSteps) {
  set_time_limit(5m)
  with_server(() => {
    east = add_team("east")
    var holders: List<Holder> = [
      Holder { account: 1, client: admin() },
      Holder { account: east.manager.id, client: east.manager.client },
      Holder { account: east.seller.id, client: east.seller.client },
    ]
    expect admin().post("/accounts", `{"name":"d","role":"director"}`).int_at("id") == 4
    expect admin().post("/accounts", `{"name":"e","role":"director"}`).int_at("id") == 5
    director = with_token("director", admin().post("/accounts/5/token", "").text_at("token"))

    for at, step in steps {
      if try_step(director, step, at) is some((account, new)) {
        for edit holder in holders {
          if holder.account == account { holder.is_current = false }
        }

        if new is some(client) { holders.push(Holder { account, client }) }
      }

      for holder in holders {
        expect holder.client.get("/teams").status() == if holder.is_current { 200 } else { 401 }
      }
    }
  })
}

test "everyone but a director is in a team" {
  with_server(() => {
    _ = add_team("east")
    expect admin().post("/accounts", `{"name":"a","role":"director"}`).status() == 201
    expect admin().post("/accounts", `{"name":"b","role":"director","team_id":1}`).status() == 400
    expect admin().post("/accounts", `{"name":"c","role":"manager"}`).status() == 400
    expect admin().post("/accounts", `{"name":"d","role":"manager","team_id":9}`).status() == 400
  })
}

test "a salesperson sees themselves, a manager their team, and a director everyone" {
  with_server(() => {
    (east, _) = (add_team("east"), add_team("west"))
    expect east.seller.client.get("/accounts").int_at("items.size") == 1
    expect east.manager.client.get("/accounts").int_at("items.size") == 2
    expect admin().get("/accounts").int_at("items.size") == 5
    expect east.manager.client.get("/teams").json_at("items") == `[{"id":1,"name":"east"}]`
    expect admin().get("/teams").int_at("items.size") == 2
  })
}
