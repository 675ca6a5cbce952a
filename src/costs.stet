// What a trip and early work cost, so that one can be weighed against the other.
import ./sites { Job, Margin, Money, Price, Site }

const units_per_cent = 1000  // The units are those of `Cost.money`.

// This is more than all of a year's early days add up to, at one unit each.
const trip_money_if_labor_is_free = 1_000_000_000

// The extra unit settles a tie in favor of fewer visits. If labor is free, only the number of trips
// matters, and even a free one has to outweigh the token price of early days.
pub fn trip_money(trip_cost: Price, hourly_rate: Price) -> Int {
  if hourly_rate == 0 { return trip_money_if_labor_is_free }
  trip_cost.units * units_per_cent + 1
}

// The most that a trip's price comes to in `trip_money`, which a year of them has room for.
const max_trip_money = 1_000_000_000 * 100 * units_per_cent

// Returns what a trip to each site costs, when one site is weighed against another. If labor is
// free, a cent is made as large as it can be, to outweigh the token price of early days.
pub fn trip_money_by_site(all_sites: [Site], hourly_rate: Price) -> List<Int> {
  if hourly_rate > 0 {
    return all_sites.map(site => trip_money(site.trip_cost, hourly_rate))
  }

  dearest = all_sites.map(site => site.trip_cost.units).max() else return []
  cent = max_trip_money / max(dearest, 1)
  all_sites.map(site => site.trip_cost.units * cent + cent / units_per_cent)
}

// This is never zero, so even when labor is free, no job is done early for nothing.
pub fn money_per_early_day(job: Job, hourly_rate: Price) -> Int {
  max(hourly_rate.units * units_per_cent * job.minutes / (60 * job.interval), 1)
}

// Returns what a search charges for doing a job on `day`, apart from the trip.
pub fn early_money(due: Int, day: Int, per_early_day: Int) -> Int {
  max(due - day, 0) * per_early_day
}

// Returns how many days a service on `day` lacks of the margin.
pub fn lacking_days(due: Int, day: Int, margin: Margin) -> Int {
  claim if day >= due { result == margin }
  claim if day <= due - margin { result == 0 }
  claim if due - margin <= day <= due { day - result == due - margin }

  if day > due { margin } else { max(margin - (due - day), 0) }
}

// The labor's cost in cents, times the share of the interval that's lost, with a half rounded up.
pub spec fn wasted_cents(job: Job, due: Int, day: Int, hourly_rate: Price) -> Int {
  if day >= due { return 0 }
  (2 * hourly_rate.units * job.minutes * (due - day) + 60 * job.interval) / (120 * job.interval)
}

// Returns the share of the job's labor that's thrown away by doing it on `day`, to the nearest
// cent.
pub fn waste(job: Job, due: Int, day: Int, hourly_rate: Price) -> Money {
  claim result.units == wasted_cents(job, due, day, hourly_rate)

  Money(hourly_rate).mul_div(job.minutes * max(due - day, 0), 60 * job.interval, :half_up)
    else panic("a job that fits in a day wastes less than 24 hours")
}

test "waste is the share of the interval that's thrown away" {
  job = Job { name: "test", last_done: 0, interval: 100, early_limit: 20, minutes: 120 }
  expect waste(job, 100, 90, 100) == 20
  expect waste(job, 100, 100, 100) == 0
  expect waste(job, 100, 110, 100) == 0
  expect early_money(100, 90, money_per_early_day(job, 100)) == 2000 * units_per_cent
}

test "waste is rounded to the nearest cent, and half a cent goes up" {
  job = Job { name: "test", last_done: 0, interval: 100, early_limit: 99, minutes: 60 }
  expect waste(job, 100, 51, 0.01) == 0
  expect waste(job, 100, 50, 0.01) == 0.01
}

expect [96, 97, 99, 100, 101].map(day => lacking_days(100, day, 3)) == [0, 0, 2, 3, 3]
