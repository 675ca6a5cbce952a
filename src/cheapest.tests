import ./model { Score }
import ./samples { job }

const month = Period { first: 0, last: 29 }

fn dates_in_month(
  tried: Job,
  per_early_day: Int,
  margin: Margin,
  price_on: fn(Day) -> Int?,
) -> List<Day> {
  choose(tried, month, month.last, per_early_day, margin, price_on).dates
}

test "with every day alike, a job is done on its deadlines" {
  expect choose(job(10, 10, 3), month, month.last, 1, 0, _ => 50)
    == Choice { dates: [10, 20], cost: Cost { money: 100 } }
}

test "a cheap day is used only if it saves more than it wastes" {
  expect dates_in_month(job(20, 20, 5), 9, 0, day => if day == 15 { 0 } else { 50 }) == [15]
  expect dates_in_month(job(20, 20, 5), 11, 0, day => if day == 15 { 0 } else { 50 }) == [20]
}

test "a cheap day is passed over if it would bring another service into the plan" {
  expect dates_in_month(job(15, 15, 5), 1, 0, day => if day == 14 { 0 } else { 50 }) == [15]
}

test "a job moves ahead over several cycles to get around a long closure" {
  dates = dates_in_month(job(10, 10, 3), 1, 0, day => if 15 <= day <= 23 { none } else { 0 })
  expect dates == [7, 14, 24]
}

test "no price is worth a day of the margin, and no margin is worth an overdue day" {
  expect dates_in_month(job(20, 20, 5), 9, 3, day => if day < 18 { 999 } else { 0 }) == [17]

  choice = choose(job(10, 10, 3), month, 19, 1, 3, day => if day is 7 | 10 | 20 { 0 } else { none })
  expect choice.dates == [10]
}

test "a job gets as much of the margin as its limit allows, and then lacks none" {
  expect choose(job(20, 20, 2), month, month.last, 1, 5, _ => 0)
    == Choice { dates: [18], cost: Cost { money: 2 } }
  expect choose(job(7, 7, 3), month, month.last, 1, each(3, 5, 14), _ => 0).dates
    == [4, 8, 12, 16, 20, 24]
}

test "a job gives up a day of the margin if that spares it a service that lacks two" {
  expect choose(job(15, 15, 3), month, 27, 1, 3, day => if day is 12 | 13 | 26 { 0 } else { none })
    == Choice { dates: [13], cost: Cost { shortfall: Shortfall { lacking_days: 1 }, money: 2 } }
}

test "of two equal plans, the one that ends sooner is chosen, and its other services are put off" {
  expect choose(job(10, 10, 3), month, 27, 0, 0, _ => 0).dates == [10, 18]
  expect choose(job(30, 30, 3), month, month.last, 0, 0, _ => 0).dates == []
}

type Small = Int where 0 <= it <= 5

// Returns the cost of some dates, or none if they aren't possible.
fn model_cost(
  job: Job,
  dates: [Day],
  per_early_day: Int,
  margin: Int,
  prices: [Small?],
  days_after: Int,
) -> Score? {
  var due = job.last_done + job.interval
  var overdue_days = 0, misses = 0, lacking_days = 0, money = 0
  for date in dates {
    if date < due - job.early_limit { return none }
    overdue_days += max(date - due, 0)
    misses += Int(date > due)
    lacking_days += max(min(margin, job.early_limit) - max(due - date, 0), 0)
    money += max(due - date, 0) * per_early_day + try prices[date]
    due = date + job.interval
  }

  Score { overdue_days, misses, lacking_days, money }.later_by(prices.size + days_after - due)
}

test "no set of dates is cheaper" (
  days_ago: Small,
  early_limit: Small,
  spare_days: Small,
  per_early_day: Small,
  margin: Small,
  prices: [Small?; 10],
  days_after: Small,
) {
  interval = early_limit + spare_days + 1
  tried = job(interval - days_ago, interval, early_limit)
  choice = choose(
    tried,
    Period { first: 0, last: 9 },
    9 + days_after,
    per_early_day,
    margin,
    day => prices[day],
  )
  Shortfall { overdue_days, misses, lacking_days } = choice.cost.shortfall
  cost = Score { overdue_days, misses, lacking_days, money: choice.cost.money }
  expect model_cost(tried, choice.dates, per_early_day, margin, prices, days_after) == cost

  for mask in 0..1024 {
    var dates = List<Day>()
    for day in 0..10 {
      if ((mask >> day) & 1) == 1 { dates.push(day) }
    }

    if model_cost(tried, dates, per_early_day, margin, prices, days_after) is some(other) {
      expect cost <= other
    }
  }
}

test "the largest costs that a year can have stay exact" {
  year = Period { first: 0, last: 365 }
  dearest_day = 1_000_000_000_000_000
  every_day = List.filled_by(366, day => Day(day))

  // This job has been overdue for nearly two thousand years.
  expect choose(job(-699_999, 1, 0), year, year.last, 2 * dearest_day, 0, _ => dearest_day)
    == Choice {
      dates: every_day,
      cost: Cost {
        shortfall: Shortfall { overdue_days: 699_999, misses: 1 },
        money: 366 * dearest_day,
      },
    }

  // And this one isn't due for thousands of years.
  expect choose(job(3_652_424, 3_652_424, 3_652_423), year, year.last, 700_000_000, 90, _ => 0)
    == Choice { dates: [], cost: Cost {} }
}
