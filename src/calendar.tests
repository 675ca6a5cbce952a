fn day(text: Str) -> Day { parse_day(text) else panic("the test's date is wrong") }

test "a year runs to the day before its anniversary" {
  expect year_from(date_of(day("2027-01-07")))
    == Period { first: day("2027-01-07"), last: day("2028-01-06") }
  expect year_from(date_of(day("2028-01-01")))?.size() == 366
  expect year_from(date_of(day("2028-02-29")))?.size() == 365
  expect year_from(date_of(day("9999-01-01"))) is none
}

test "weekdays agree with the library's" (any_day: Day) {
  expect weekday_of(any_day) + 1 == date_of(any_day).weekday()
}

test "every time of day reads back" {
  for minute in 0..=1440 { expect parse_minute(clock_text(minute)) == minute }
  expect parse_minute("9:30") == 570
}

test "what isn't a time of day is refused" {
  expect parse_minute(each("", "9", "9:5", "24:01", "12:60", "-1:00", "9:00:00", "9am")) is none
}
