import ./calendar { Day }
import ./deadlines { Lapse }
import ./opening { Opening }
import ./plan
import ./sites { Job }

// Day 4 is a Monday.
fn site(trip_cost: Price, jobs: List<Job>, hours: Str = "Mon-Sun 09:00-17:00") -> Site {
  Site { name: "test", trip_cost, opening: Opening { week: opening.parse_week(hours) }, jobs }
}

fn job(due: Int, interval: Int, early_limit: Int, minutes: Int = 60) -> Job {
  Job { name: "test", last_done: due - interval, interval, early_limit, minutes }
}

fn dates_for(site: Site, days: Int) -> Dates {
  choose_dates(site, Period { first: 0, last: days - 1 }, 100)
}

test "jobs share a visit only if the trip costs at least as much as the waste" {
  jobs: List<Job> = [job(10, 100, 20), job(20, 100, 20)]  // Ten days early wastes 10.00.
  expect dates_for(site(10.00, jobs), 30) == [[10], [10]]
  expect dates_for(site(9.99, jobs), 30) == [[10], [20]]
}

test "no trip is dear enough to break a limit or to make a job late" {
  expect dates_for(site(1_000_000_000, [job(10, 100, 9), job(20, 100, 9)]), 30) == [[10], [20]]
}

test "jobs that don't fit in one day get two visits" {
  dates = dates_for(site(500, [job(10, 100, 0, 240), job(10, 100, 5, 241)]), 30)
  expect dates == [[10], [9]]
}

test "a deadline on a weekend is met on Friday, if the limit allows" {
  expect dates_for(site(50, [job(10, 100, 2)], "Mon-Fri 09:00-17:00"), 30) == [[8]]
  expect dates_for(site(50, [job(10, 100, 1)], "Mon-Fri 09:00-17:00"), 30) == [[11]]
}

test "a job that's already overdue is done at once" {
  expect dates_for(site(500, [job(-30, 100, 20), job(1, 100, 0)]), 30) == [[0], [1]]
}

test "a job that's longer than any day gets no dates, and the others go ahead" {
  jobs: List<Job> = [job(10, 100, 20, Int.max_value()), job(20, 100, 20)]
  expect dates_for(site(500, jobs), 30) == [[], [20]]
}

test "a site with nothing due gets no visits" {
  expect dates_for(site(0, []), 30).is_empty()
  expect dates_for(site(0, [job(30, 100, 20)]), 30) == [[]]
}
