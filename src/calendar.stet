// Days and times of day, as numbers that the planner can add and compare.
import time

pub type Day = time.DayNumber
pub type Minute = Int where 0 <= it <= 1440  // Counted from midnight.

// A run of days, including both ends.
pub data Period { first: Day, last: Day } where first <= last

pub fn Period.has(self, day: Int) -> Bool { @first <= day <= @last }

pub fn Period.size(self) -> Int { @last - @first + 1 }

// Returns the twelve months that begin at `start`, or none if the calendar ends first.
pub fn year_from(start: time.Date) -> Period? {
  next_year = try start.plus_months(12)
  Period { first: start.day_number(), last: next_year.day_number() - 1 }
}

pub fn parse_day(text: Str) -> Day? { time.Date.parse(text.trim()).map(date => date.day_number()) }

pub fn date_of(day: Day) -> time.Date { time.Date.from_day_number(day) }

pub const weekday_names: [Str; 7] = ["Mon", "Tue", "Wed", "Thu", "Fri", "Sat", "Sun"]

// Returns 0 for Monday, up to 6 for Sunday.
pub fn weekday_of(day: Day) -> Int {
  (day + 3).floor_mod(7)  // Day 0, 1970-01-01, was a Thursday.
}

// Reads a time from 0:00 to 24:00.
pub fn parse_minute(text: Str) -> Minute? {
  (hour_digits, some(minute_digits)) = text.cut(':') else return none
  hour = try hour_digits.parse_digits(10)
  minute = try minute_digits.parse_digits(10)
  if hour > 24 or minute > 59 or minute_digits.size != 2 { return none }
  Minute.of(hour * 60 + minute)
}

pub fn clock_text(minute: Minute) -> Text {
  "{(minute / 60).zero_pad(2)}:{(minute % 60).zero_pad(2)}"
}
