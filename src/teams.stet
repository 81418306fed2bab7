// Directors set up the sales teams.
import error
import json { Json }
import sql { Row }
import server/db { Page, Tx }
import server/http { Created }
import server/owned
import server/row_ids { Id }
import server/verbs { Verbs }
import ./access { Director, Employee, Login, Teams }
import ./names { Name }

pub fn add_routes(edit router: http.Router<Login>) {
  router.change("POST /teams", add_team)
  router.query("GET /teams", list_teams)
}

pub data Team is Json, Row { id: Int, name: Text }

data NewTeam is Json { name: Name }

// A reply that's kept for an Idempotency-Key has to name its row by an `Id` if it shows any text.
// That's all that sets this apart from Team, whose plain id the reports calculate with.
data AddedTeam is Json, Row { id: Id<Teams>, name: Text }

fn add_team(director: Director, edit tx: Tx, new: NewTeam) -> Created<AddedTeam> {
  added = tx.execute_one<AddedTeam>("""
    insert into {access.editable_teams(director)} (name) values ({new.name})
    on conflict (name) do nothing returning *
    """)
  Created(added else fail error.conflict("Another team has that name.", code: "name_taken"))
}

fn list_teams(caller: Employee, edit tx: Tx, paging: owned.Wanted<100>) -> Page<Team> {
  tx.page<Team>(access.visible_teams(caller), "id", paging.page())
}
