test "a quarter reads back from its text" (quarter: Quarter) {
  expect Quarter.read("{quarter}") == quarter
}

test "other text isn't a quarter" {
  text =
    each("", "2027", "2027-Q0", "2027-Q5", "0000-Q1", "27-Q1", "+027-Q1", "2027-q1", "2027-Q01")
  expect Quarter.read(text) is none
}

test "the quarters of a year" {
  days = [1, 2, 3, 4].map(number => {
    quarter = Quarter { year: 2027, number }
    "{quarter.first_day()} {quarter.last_day()}"
  })

  expect days == [
    "2027-01-01 2027-03-31",
    "2027-04-01 2027-06-30",
    "2027-07-01 2027-09-30",
    "2027-10-01 2027-12-31",
  ]
}
