// The queue in which reports wait for their turn.
import error
import server/db { Tx }
import server/slots
import ./access { Leader }

const max_running = 4
const max_running_per_account = 2
const max_wait = 20s

// A report holds one of the database's 16 connections for seconds, so only a few run at once, and
// the others wait without one. That leaves enough for people who are saving deals.
pub fn in_turn<R, E>(leader: Leader, report: fn(edit Tx) -> R fails E) -> R {
  slots.run_when_free(
    "reports",
    () => max_running,
    max_wait,
    max_per_tenant: max_running_per_account,
    () => db.snapshot(tx => {
      _ = access.employee_of(leader.employee.login, edit tx)
      report(edit tx)
    }),
  ) else fail too_busy()
}

fn too_busy() -> error.Error {
  busy = error.with_retry_after(error.unavailable(code: "busy"), 10s)
  error.with_client_message(busy, "Too many reports are waiting.")
}
