import ./plan
import ./samples { job, open }
import ./site_model { indexes }
import ./sites { Job }

const three_weeks = Period { first: 0, last: 20 }

const two_months = Period { first: 0, last: 59 }

// Day 4 is a Monday.
fn site(trip_cost: Price, jobs: List<Job>, hours: Str = "Mon-Sun 09:00-17:00") -> Site {
  Site { name: "test", trip_cost, opening: open(hours), jobs }
}

fn dates_for(site: Site, days: Int, margin: Margin = 0) -> Dates {
  choose_dates(site, Period { first: 0, last: days - 1 }, 100, margin: margin)
}

// Short hours and long jobs make many of these sites too busy to keep every deadline.
fn small_site(seed: Int) -> Site {
  var rng = random.new(seed), jobs = List<Job>()
  for _ in 0..rng.between(2, 4) {
    interval = rng.between(3, 10)
    due = rng.between(-2, interval)
    jobs.push(job(due, interval, rng.below(interval), 30 * rng.between(1, 4)))
  }

  hours = ["Mon-Sun 09:00-17:00", "Mon-Fri 09:00-12:00", "Mon,Wed,Fri 09:00-11:00; Sat 09:00-10:00"]
  site(Price.units(rng.below(10_000)), jobs, hours[rng.below(3)])
}

fn expect_none_better_moved_alone(small: Site, margin: Margin = 0, round_limit: Int = max_rounds) {
  dates = choose_dates(small, three_weeks, 60, round_limit, margin)
  _ = plan.lay_out(small, three_weeks, dates)

  found = site_model.score_of(small, 21, margin, dates)
  for moved in 0..dates.size {
    best = site_model.best_score(small, 21, margin, found, (day, chosen) => {
      indexes(dates.size).all(index => index == moved or chosen.has(index) == dates[index].has(day))
    })

    expect best.without_money() == found.without_money()
  }
}

// Most of these have more work than open hours. They're all open on the day after `two_months`.
fn crowded_site(seed: Int) -> Site {
  var rng = random.new(seed), jobs = List<Job>()
  for _ in 0..rng.between(5, 30) {
    interval = rng.between(5, 40)
    due = rng.between(-2, interval)
    jobs.push(job(due, interval, rng.below(interval), 30 * rng.between(1, 4)))
  }

  hours = ["Mon-Fri 09:00-12:00", "Mon,Wed,Fri 09:00-13:00; Sat 09:00-10:00"]
  site(Price.units(rng.below(50_000)), jobs, hours[rng.below(2)])
}

fn expect_none_needlessly_late(seed: Int, round_limit: Int) {
  crowded = crowded_site(seed)
  dates = choose_dates(crowded, two_months, 60, round_limit)
  expect site_model.needlessly_late(crowded, two_months, dates) == []
}

test "jobs share a visit only if the trip costs at least as much as the waste" {
  jobs: List<Job> = [job(10, 100, 20), job(20, 100, 20)]  // Ten days early wastes 10.00.
  expect dates_for(site(10.00, jobs), 30) == [[10], [10]]
  expect dates_for(site(9.99, jobs), 30) == [[10], [20]]
}

test "when labor is free, jobs share a visit even if the trip is free too" {
  jobs: List<Job> = [job(0, 400, 0), job(360, 400, 360), job(360, 400, 360), job(360, 400, 360)]
  year = Period { first: 0, last: 364 }
  expect choose_dates(site(each(0, 0.01, 50), jobs), year, 0) == [[0], [0], [0], [0]]
}

test "when labor is free, no job is done early for nothing" {
  month = Period { first: 0, last: 29 }
  expect choose_dates(site(each(0, 50), [job(20, 100, 20)]), month, 0) == [[20]]
}

test "no trip is dear enough to break a limit or to make a job late" {
  expect dates_for(site(1_000_000_000, [job(10, 100, 9), job(20, 100, 9)]), 30) == [[10], [20]]
}

test "jobs that don't fit in one day get two visits" {
  dates = dates_for(site(500, [job(10, 100, 0, 240), job(10, 100, 5, 241)]), 30)
  expect dates == [[10], [9]]
}

test "a deadline on a weekend is met on Friday, if the limit allows" {
  expect dates_for(site(50, [job(10, 100, 2)], "Mon-Fri 09:00-17:00"), 30) == [[8]]
  expect dates_for(site(50, [job(10, 100, 1)], "Mon-Fri 09:00-17:00"), 30) == [[11]]
}

test "a job that's already overdue is done at once" {
  expect dates_for(site(500, [job(-30, 100, 20), job(1, 100, 0)]), 30) == [[0], [1]]
}

test "a job that's longer than any day gets no dates, and the others go ahead" {
  jobs: List<Job> = [job(10, 100, 20, Int.max_value()), job(20, 100, 20)]
  expect dates_for(site(500, jobs), 30) == [[], [20]]
}

test "a site with nothing due gets no visits" {
  expect dates_for(site(0, []), 30).is_empty()
  expect dates_for(site(0, [job(30, 100, 20)]), 30) == [[]]
}

test "two jobs move together to share a third one's visit" {
  // Neither saves a trip by leaving the other.
  jobs: List<Job> = [job(20, 100, 5), job(20, 100, 5), job(25, 100, 0), job(16, 100, 0)]
  expect dates_for(site(50, jobs), 30) == [[16], [16], [25], [16]]
}

test "a visit of thirty jobs moves to share another job's visit" {
  jobs = List.filled(30, job(20, 100, 5, 10)) + [job(17, 100, 10)]
  expect dates_for(site(320, jobs), 30).all(dates => dates == [17])
}

// Every job may be done on day 10, all of them fit in it, and a trip costs more than all the waste.
test "batches of any size that could all share one visit get just one" (seed: Int) {
  set_time_limit(120s)
  var rng = random.new(seed), jobs = List<Job>()
  for _ in 0..rng.between(2, 3) {
    due = rng.between(10, 18)
    early_limit = rng.between(due - 10, 10)
    for _ in 0..rng.between(1, 50) {
      jobs.push(job(due, rng.between(90, 365), early_limit, rng.between(1, 3)))
    }
  }

  dates = choose_dates(site(500, jobs), three_weeks, 100, round_limit: 1000)
  expect dates.all(planned => planned.size == 1 and planned == dates[0])
}

test "a job moves ahead over several cycles to meet one that can't move" {
  expect dates_for(site(500, [job(10, 10, 1), job(27, 100, 0)]), 35) == [[9, 18, 27], [27]]
}

test "no trip is dear enough to leave a job short of the margin" {
  dear = site(1_000_000_000, [job(10, 100, 5), job(14, 100, 5)])
  expect dates_for(dear, 30, margin: 1) == [[9], [9]]
  expect dates_for(dear, 30, margin: 2) == [[8], [12]]
}

test "a job that's due too soon for the margin is done on the first day" {
  expect dates_for(site(50, [job(2, 100, 20)]), 30, margin: 90) == [[0]]
}

test "a job goes without the margin if another needs the day to be on time" {
  jobs: List<Job> = [job(10, 100, 3, 480), job(7, 100, 0, 480)]
  expect dates_for(site(50, jobs), 30, margin: 3) == [[8], [7]]
}

// The search isn't sure to find the best plan, so these sites are fixed and not generated. The
// two that it misses are so crowded that even their best plans have jobs overdue.
test "small sites get the best plan that there is, apart from two crowded ones" {
  set_time_limit(120s)
  var missed = List<Int>()
  for seed in 0..200 {
    small = small_site(seed)
    found = site_model.score_of(small, 21, 0, choose_dates(small, three_weeks, 60))
    best = site_model.best_score(small, 21, 0, found, (_, _) => true)
    if found == best { continue }
    expect best.overdue_days > 0
    missed.push(seed)
  }

  expect missed == [34, 93]
}

test "with a margin, small sites get the best plan that there is, apart from two crowded ones" {
  set_time_limit(120s)
  var missed = List<Int>()
  for seed in 0..100 {
    small = small_site(seed)
    margin = 1 + seed % 4
    found =
      site_model.score_of(small, 21, margin, choose_dates(small, three_weeks, 60, margin: margin))
    best = site_model.best_score(small, 21, margin, found, (_, _) => true)
    if found == best { continue }
    expect best.overdue_days > 0
    missed.push(seed)
  }

  expect missed == [34, 93]
}

test "the dates keep the rules, and moving one job saves no overdue day or missed deadline" (
  seed: Int,
) {
  set_time_limit(120s)
  expect_none_better_moved_alone(small_site(seed))
}

test "moving one job saves no overdue day or missed deadline, at a site that's shut at the end" (
  seed: Int,
  shuts: u8,
  length: u8,
) {
  set_time_limit(120s)
  var small = small_site(seed)
  first = 22 - Int(shuts % 8)
  small.opening.closed.push(Period { first, last: first + Int(length % 128) })
  expect_none_better_moved_alone(small)
}

test "no job is short of the margin when moving it would help, even if the search is cut short" (
  seed: Int,
  margin: Margin,
  round_limit: u8,
) {
  set_time_limit(120s)
  expect_none_better_moved_alone(small_site(seed), each(margin, 1 + margin % 5), round_limit % 32)
}

// A very large site gets only a few rounds for each job, as these do.
test "moving one job saves no overdue day or missed deadline, even if the search is cut short" (
  seed: Int,
  round_limit: u8,
) {
  expect_none_needlessly_late(seed, round_limit % 32)
}

test "the search's last moves can make room for an overdue job" {
  for seed in 0..40 { expect_none_needlessly_late(seed, 20) }
}

test "a job that moves at no gain can make room for an overdue one" {
  expect_none_needlessly_late(134, 3)
  expect_none_needlessly_late(497, 20)
}

test "no prices give a later plan than a search that doesn't know them" (
  seed: Int,
  trip_cost: Price,
  hourly_rate: Price,
  round_limit: u8,
) {
  crowded = Site { ..crowded_site(seed), trip_cost }
  rounds = Int(round_limit % 32)
  priced = choose_dates(crowded, two_months, hourly_rate, rounds)
  unpriced = site_unpriced.meet_deadlines(
    crowded.jobs,
    crowded.opening,
    two_months,
    Rounds(rounds, margin: 0).unpriced,
  )
  expect site_model.total_lateness(crowded, two_months, priced)
    <= site_model.total_lateness(crowded, two_months, unpriced)
}

test "no margin gives more overdue days than the plan without one, or as many and more misses" (
  seed: Int,
  margin: Margin,
  round_limit: u8,
) {
  crowded = crowded_site(seed)
  rounds = Int(round_limit % 32)
  expect site_model.total_lateness(
    crowded,
    two_months,
    choose_dates(crowded, two_months, 60, rounds, margin),
  ) <= site_model.total_lateness(crowded, two_months, choose_dates(crowded, two_months, 60, rounds))
}

test "once the margin exceeds every job's limit, raising it changes no date" (
  seed: Int,
  extra: Margin,
  round_limit: u8,
) {
  set_time_limit(120s)
  tried = each(small_site(seed), crowded_site(seed))
  enough = 1 + (tried.jobs.map(each_job => each_job.early_limit).max() else panic("it has jobs"))
  dates = [enough, min(enough + 1 + extra, 90)].map(margin => {
    choose_dates(tried, two_months, 60, round_limit % 32, margin)
  })

  expect dates[0] == dates[1]
}
