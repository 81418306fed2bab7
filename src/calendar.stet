// What day it is, and whether the day that a request names has come.
import error
import time { Date }
import server/db { Tx }
import server/row

// The database's clock is the one that every copy of the server shares.
pub fn today(edit tx: Tx) -> Date { time.date(row.required(tx.one<Moment>("select now()"))) }

// Reads a request's `field`, which is today if it's left out, and can't be later.
pub fn day_up_to(today: Date, field: Str, wanted: Date?) -> Date {
  day = wanted else today
  if day > today {
    fail error.with_field(error.bad_request("That day hasn't come yet."), field)
  }

  day
}
