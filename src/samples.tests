// The values that the tests of the calculations share. Those tests run no server.
import time { Date }
import ./quarter { Quarter }
import ./terms { Amount, Stage, Terms }
import ./win_rates { WinRate }

pub const q1 = Quarter { year: 2027, number: 1 }
pub const q2 = Quarter { year: 2027, number: 2 }

// The days on each side of the two ends of `q1`.
pub const december = Date { year: 2026, month: 12, day: 31 }
pub const january = Date { year: 2027, month: 1, day: 1 }
pub const march = Date { year: 2027, month: 3, day: 31 }
pub const april = Date { year: 2027, month: 4, day: 1 }

pub fn deal(stage: Stage, amount: Amount, close_on: Date = march) -> Terms {
  Terms { stage, amount, close_on }
}

pub fn rate(won: Int, finished: Int) -> WinRate { WinRate { basis: :team, won, finished } }
