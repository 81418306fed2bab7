// Managers say what they expect their team to sell in a quarter. Each submission is kept, so that a
// report about a past day shows what they said then.
import json { Json }
import sql { Row }
import time { Date }
import server/db { Tx }
import server/http { Created }
import server/row
import server/verbs { Verbs }
import ./access { Leader, Login }
import ./calendar
import ./quarter { Quarter }
import ./terms { Total }

pub fn add_routes(edit router: http.Router<Login>) {
  router.change("POST /quarters/:quarter/forecast", submit)
}

data NewSubmission is Json { amount: Total }

pub data Submission is Json, Row {
  team_id: Int,
  manager_id: Int,
  submitted_on: Date,
  amount: Total,
}

fn submit(
  leader: Leader,
  edit tx: Tx,
  quarter: Quarter,
  new: NewSubmission,
) -> Created<Submission> {
  own = access.own_forecasts(leader)
  manager = leader.employee.account
  today = calendar.today(edit tx)
  Created(row.required(tx.execute_one<Submission>("""
    insert into {own} (team_id, manager_id, quarter, submitted_on, amount)
    values ({manager.team_id}, {manager.id}, {quarter}, {today}, {new.amount}) returning *
    """)))
}

// The last that each manager had submitted by the end of `day`.
pub fn latest(edit tx: Tx, leader: Leader, quarter: Quarter, day: Date) -> List<Submission> {
  tx.all<Submission>("""
    select distinct on (manager_id) * from {access.visible_forecasts(leader)}
    where quarter = {quarter} and submitted_on <= {day} order by manager_id, id desc
    """)
}
