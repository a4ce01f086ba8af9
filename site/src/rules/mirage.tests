import ./checks

test "each mirage of a whole year is well laid out, and has the right par" {
  first = Date { year: 2027, month: 1, day: 1 }
  for date in first.through(Date { year: 2027, month: 12, day: 31 }) {
    checks.expect_fair(for_date(date))
  }
}

test "a date always gives the same mirage, and a week later the same road has other sand" {
  date = Date { year: each(1969, 2027, 9999), month: 1, day: 8 }
  expect for_date(date) == for_date(date)
  expect for_date(date).crossing.sand != for_date(date.with_day(15)).crossing.sand
}
