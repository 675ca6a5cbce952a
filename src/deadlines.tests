import ./samples { job, open, person }

const period = Period { first: 0, last: 29 }

fn ten_day_job(last_done: Day) -> Job { job(last_done + 10, 10, 3) }

test "a job that's done on each deadline is never overdue" {
  expect lapses(ten_day_job(0), [10, 20], period).is_empty()
}

test "an early service brings the next deadline forward" {
  expect lapses(ten_day_job(0), [7, 20], period) == [Lapse { due: 17, done: 20 }]
}

test "a late service puts the next deadline back" {
  expect lapses(ten_day_job(0), [12, 22], period) == [Lapse { due: 10, done: 12 }]
}

test "a job that's overdue before the plan starts is reported" {
  expect lapses(ten_day_job(-50), [0, 10, 20], period) == [Lapse { due: -40, done: 0 }]
}

test "a deadline on the last day belongs to this plan" {
  expect lapses(ten_day_job(0), [10, 19], period) == [Lapse { due: 29, done: none }]
}

test "dates that are too early, out of order or outside the period aren't allowed" {
  expect are_allowed(ten_day_job(0), [7, 14], period)
  expect not are_allowed(ten_day_job(0), [6], period)
  expect not are_allowed(ten_day_job(0), [7, 13], period)
  expect not are_allowed(ten_day_job(0), [20, 10], period)
  expect not are_allowed(ten_day_job(0), [30], period)
  expect not are_allowed(ten_day_job(-50), [-1], period)
}

test "a deadline is at risk if it's missed, or met with less than the margin" {
  expect at_risk(ten_day_job(0), [8, 19], period, 0) == [18, 29]
  expect at_risk(ten_day_job(0), [8, 17, 25], period, 2) == [18]
  expect at_risk(ten_day_job(0), [7, 15, 22], period, 90) == [17]
}

// Day 29 is a Friday. The job takes an hour, and the site is half an hour away.
fn last_counted(hours: Str, closed: List<Period> = [], staff: [Person] = []) -> Day {
  site = Site { name: "test", trip_cost: 1, opening: open(hours, closed), travel_minutes: 30 }
  counted_period(site, Job { ..ten_day_job(0), skills: ["Power"] }, staff, period).last
}

test "deadlines count until the site is next open for long enough" {
  expect last_counted("Sat 09:00-10:00") == 29
  expect last_counted("Sat 09:00-09:59; Tue 09:00-10:00") == 32
  expect last_counted("Sat 09:00-09:59") == 119
  expect last_counted("Mon-Fri 09:00-17:00") == 31
  expect last_counted("Mon-Fri 09:00-17:00", [Period { first: 32, last: 36 }]) == 38
  expect last_counted("Mon-Sun 09:00-17:00", [Period { first: 31, last: 50 }]) == 29
  expect last_counted("Mon-Sun 09:00-17:00", [Period { first: 30, last: 500 }]) == 119
}

test "with staff, they count until one person has the skills, and the time for both journeys" {
  hours = "Mon-Sun 09:00-17:00"
  expect last_counted(hours, staff: [person("Sat 08:30-10:30", ["power"])]) == 29
  unable = each(
    person("Sat 08:30-10:30", skills: []),
    person("Sat 08:30-10:30", ["power"], away: [Period { first: 30, last: 30 }]),
    person("Sat 08:31-10:30", ["power"]),
    person("Sat 06:00-10:29", ["power"]),
    person("Sat 15:31-20:00", ["power"]),
  )
  expect last_counted(hours, staff: [unable, person("Wed 08:00-17:00", ["power"])]) == 33
  expect last_counted(hours, staff: [person(hours, skills: ["backup"])]) == 119
}
