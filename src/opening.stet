// When a site is open, or a person is at work.
import ./calendar { Day, Minute, Period }

pub data Hours { opens: Minute, closes: Minute } where opens < closes

pub data Opening {
  week: [Hours?; 7],  // Monday comes first.
  closed: List<Period> = [],
}

const a_monday = 20_822  // 2027-01-04

// Returns none if the site is shut all day.
pub fn Opening.hours_on(self, day: Day) -> Hours? {
  // The plan's claims rest on this function, so this one doesn't use its helpers.
  claim result
    == if any closure in @closed { closure.first <= day <= closure.last } {
      none
    } else {
      @week[(day - a_monday).floor_mod(7)]
    }

  if @closed.any(period => period.has(day)) { return none }
  @week[calendar.weekday_of(day)]
}

pub fn Opening.minutes_on(self, day: Day) -> Minute {
  hours = @hours_on(day) else return 0
  hours.closes - hours.opens
}

pub table Problem | message: Str {
  bad_hours       | "it has to look like Mon-Fri 09:00-17:00; Sat 09:00-12:00"
  closes_too_soon | "a site has to close after it opens, on the same day"
  repeated_day    | "a day of the week can have only one opening period"
  bad_closure     | "it has to look like 2027-05-03; 2027-12-24..2027-12-31"
  reversed_dates  | "a closure can't end before it starts"
}

pub fn Problem.message_for_person(self) -> Str {
  match self {
    :bad_hours | :bad_closure => @message
    :closes_too_soon => "work has to end after it starts, on the same day"
    :repeated_day => "a day of the week can have only one working period"
    :reversed_dates => "time away can't end before it starts"
  }
}

// Reads text such as "Mon-Fri 09:00-17:00; Sat 09:00-12:00".
pub fn parse_week(text: Str) -> [Hours?; 7] {
  var week: [Hours?; 7] = [none; 7]
  for entry in text.split(';') {
    if entry.is_blank() { continue }
    (days, some(times)) = entry.trim().cut_last(' ') else fail Problem.bad_hours
    hours = parse_hours(times)
    for run in days.split(',') {
      for weekday in parse_weekdays(run) else fail Problem.bad_hours {
        if week[weekday] is not none { fail Problem.repeated_day }
        week[weekday] = hours
      }
    }
  }

  if week.all(hours => hours is none) { fail Problem.bad_hours }
  week
}

fn parse_hours(text: Str) -> Hours {
  (start, some(end)) = text.cut('-') else fail Problem.bad_hours
  opens = calendar.parse_minute(start) else fail Problem.bad_hours
  closes = calendar.parse_minute(end) else fail Problem.bad_hours
  if closes <= opens { fail Problem.closes_too_soon }
  Hours { opens, closes }
}

// Reads "Mon", "Mon-Fri", or a run that passes the end of the week, such as "Sun-Thu".
fn parse_weekdays(text: Str) -> List<Int>? {
  (start, end) = text.cut('-')
  first = try parse_weekday(start)
  last = try parse_weekday(end else start)
  List.filled_by((last - first).floor_mod(7) + 1, step => (first + step) % 7)
}

fn parse_weekday(text: Str) -> Int? {
  calendar.weekday_names.find_where(name => name.equals_no_case_ascii(text.trim()))
}

// Reads text such as "2027-05-03; 2027-12-24..2027-12-31", which may be blank.
pub fn parse_closures(text: Str) -> List<Period> {
  var closures = List<Period>()
  for entry in text.split(';') {
    if entry.is_blank() { continue }
    (start, end) = entry.cut_text("..")
    first = calendar.parse_day(start) else fail Problem.bad_closure
    last = calendar.parse_day(end else start) else fail Problem.bad_closure
    if last < first { fail Problem.reversed_dates }
    closures.push(Period { first, last })
  }

  closures
}
