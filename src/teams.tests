import keys
import server/scenarios { anonymous }
import ./scenes { admin, with_server }

with scenarios
with keys.Keys, keys.KeyChecks = scenes.test_keys()

test "a director adds teams, each with a name of its own" {
  with_server(() => {
    expect anonymous().post("/teams", `{"name":"East"}`).status() == 401
    expect admin().post("/teams", `{"name":"East"}`).body == `{"id":1,"name":"East"}`
    expect admin().post("/teams", `{"name":"East"}`).status() == 409
    expect admin().post("/teams", `{"name":" "}`).status() == 400
  })
}
