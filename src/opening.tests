// Returns the open minutes of each day from Monday 2027-01-04 to the next Monday.
fn minutes(hours: Str, closed: Str = "") -> List<Int> {
  opening = Opening { week: parse_week(hours), closed: parse_closures(closed) }
  monday = calendar.parse_day("2027-01-04") else panic("that's a date")
  List.filled_by(8, step => Int(opening.minutes_on(monday + step)))
}

test "each day of the week has its own hours" {
  expect minutes("Mon-Fri 09:00-17:00; Sat 9:00-12:00") == [480, 480, 480, 480, 480, 180, 0, 480]
  expect minutes("mon, WED 10:00-11:00;") == [60, 0, 60, 0, 0, 0, 0, 60]
  expect minutes("Sun-Tue 00:00-24:00") == [1440, 1440, 0, 0, 0, 0, 1440, 1440]
}

test "a closure includes both of its ends" {
  expect minutes("Mon-Sun 10:00-11:00", "2027-01-09; 2027-01-05..2027-01-07")
    == [60, 0, 0, 0, 60, 0, 60, 60]
}

test "unclear hours are refused" {
  expect parse_week(
    each("", ";", "Mon", "09:00-17:00", "Mon 09:00", "Mun 09:00-17:00")
  ) fails :bad_hours
  expect parse_week("Mon 09:00-12:00 13:00-17:00") fails :bad_hours
  expect parse_week("Mon 22:00-02:00") fails :closes_too_soon
  expect parse_week("Mon 09:00-09:00") fails :closes_too_soon
  expect parse_week("Mon-Fri 09:00-12:00; Fri 13:00-17:00") fails :repeated_day
}

test "unclear closures are refused" {
  expect parse_closures(each("2027-02-29", "2027-01-01..", "Christmas")) fails :bad_closure
  expect parse_closures("2027-01-02..2027-01-01") fails :reversed_dates
}
