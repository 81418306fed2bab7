// The reports that managers and directors read. Each is worked out from one snapshot of the deals.
import error
import format
import json { Json }
import time { Date }
import server/db { Tx }
import server/http
import server/verbs { Verbs }
import ./access { DealRows, Leader }
import ./bridge { Bridge }
import ./history
import ./quarter { Quarter }
import ./teams { Team }
import ./terms { Day }

pub fn add_routes(edit router: http.Router<Text>) {
  router.query("GET /quarters/:quarter/changes", show_changes)
}

// With no `team_id`, a report covers all that the caller may see. Another's team gets 404.
fn deals_in_report(leader: Leader, edit tx: Tx, team_id: Int?) -> DealRows {
  deals = access.deals_of(leader.employee)
  id = team_id else return deals
  _ = error.found(tx.find<Team>(access.visible_teams(leader.employee), id))
  deals.where("team_id = {id}")
}

data ChangesQuery is http.Query { from: Day, to: Day?, team_id: Int? }
data ChangesReport is Json { quarter: Quarter, from: Date, to: Date, bridge: format.Flat<Bridge> }

fn show_changes(
  leader: Leader,
  edit tx: Tx,
  quarter: Quarter,
  query: ChangesQuery,
) -> ChangesReport {
  to = history.day_up_to(history.today(edit tx), "to", query.to)
  error.check(query.from <= to, "`from` can't be after `to`.")
  deals = deals_in_report(leader, edit tx, query.team_id)
  movements = history.movements(edit tx, deals, quarter, query.from, to)
  ChangesReport {
    quarter,
    from: query.from,
    to,
    bridge: format.Flat(bridge.explain(quarter, movements)),
  }
}
