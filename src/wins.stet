// What a deal's history says of its wins. Each question reads only what it needs, since a deal may
// have any number of versions, and most updates ask none of them.
import sql
import time { Date }
import server/db { Tx }
import ./access { Employee, Versions }
import ./history { Deal }
import ./terms { WinFlip }

pub type Wins { versions: sql.Rows<Versions>, is_won_now: Bool }

// `deal` has to be at its last version.
pub fn Wins.new(caller: Employee, deal: Deal) -> Wins {
  versions = access.versions_of(access.deals_of(caller)).where("deal_id = {deal.id}")
  Wins { versions, is_won_now: deal.terms.stage is :won }
}

// Whether the deal has ever been saved as won, however briefly.
pub fn Wins.has_any(self, edit tx: Tx) -> Bool {
  tx.one<Int>("select version from {@versions} where stage = 'won' limit 1") is not none
}

// The day that the deal last became won. It's none if the deal isn't won now.
pub fn Wins.won_on(self, edit tx: Tx) -> Date? {
  tx.one<Date>("""
    select effective_on from {@versions}
    where version > (select coalesce(max(version), 0) from {@versions} where stage <> 'won')
    order by version limit 1
    """)
}

// The last time that the deal went into or out of `won`, if it ever has.
pub fn Wins.last_flip(self, edit tx: Tx) -> WinFlip? {
  tx.one<WinFlip>("""
    select effective_on as day, earlier.close_on as close_on_before
    from (
      select version, close_on from {@versions}
      where (stage = 'won') <> {@is_won_now} order by version desc limit 1) earlier
    join {@versions} on deal_version.version = earlier.version + 1
    """)
}
