const period = Period { first: 0, last: 29 }

fn ten_day_job(last_done: Day) -> Job {
  Job { name: "test", last_done, interval: 10, early_limit: 3, minutes: 60 }
}

test "a job that's done on each deadline is never overdue" {
  expect lapses(ten_day_job(0), [10, 20], period).is_empty()
}

test "an early service brings the next deadline forward" {
  expect lapses(ten_day_job(0), [7, 20], period) == [Lapse { due: 17, done: 20 }]
}

test "a late service puts the next deadline back" {
  expect lapses(ten_day_job(0), [12, 22], period) == [Lapse { due: 10, done: 12 }]
}

test "a job that's overdue before the plan starts is reported" {
  expect lapses(ten_day_job(-50), [0, 10, 20], period) == [Lapse { due: -40, done: 0 }]
}

test "a deadline on the last day belongs to this plan" {
  expect lapses(ten_day_job(0), [10, 19], period) == [Lapse { due: 29, done: none }]
}

test "dates that are too early, out of order or outside the period aren't allowed" {
  expect are_allowed(ten_day_job(0), [7, 14], period)
  expect not are_allowed(ten_day_job(0), [6], period)
  expect not are_allowed(ten_day_job(0), [7, 13], period)
  expect not are_allowed(ten_day_job(0), [20, 10], period)
  expect not are_allowed(ten_day_job(0), [30], period)
  expect not are_allowed(ten_day_job(-50), [-1], period)
}
