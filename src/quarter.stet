// A calendar quarter, which is written as 2027-Q1.
import time { Date }

type Year = Int where 1 <= it <= 9999
type Number = Int where 1 <= it <= 4

pub data Quarter { year: Year, number: Number }

pub Quarter is Shown {
  fn text(self) -> Text { "{@year.zero_pad(4)}-Q{@number}" }
}

pub Quarter is FromText {
  fn read(text: Str) -> Quarter? {
    (year, number) = text.cut_text("-Q")
    if text.size != 7 or year.size != 4 { return none }
    Quarter {
      year: try Year.of(Int(try year.parse_digits(10))),
      number: try Number.of(Int(try (try number).parse_digits(10))),
    }
  }
}

pub fn Quarter.first_day(self) -> Date { Date { year: @year, month: @number * 3 - 2, day: 1 } }

pub fn Quarter.last_day(self) -> Date {
  time.YearMonth { year: @year, month: @number * 3 }.last_day()
}

pub fn Quarter.has(self, day: Date) -> Bool {
  // Statements pick a quarter's deals by its first and last days, so the two have to agree.
  claim result == (@first_day() <= day <= @last_day())

  day.year == @year and (day.month + 2) / 3 == @number
}
