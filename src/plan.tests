import ./samples { job, open }
import ./sites { Job }

// Day 4 is a Monday.
const period = Period { first: 4, last: 17 }
const weekly = job(7, 7, 2, 60)

fn site(jobs: List<Job>, closed: List<Period> = []) -> Site {
  Site { name: "test", trip_cost: 100, opening: open("Mon-Fri 09:00-12:00", closed), jobs }
}

test "jobs on one day share a visit, with each skill listed once" {
  both = site([job(7, 7, 2, 60, ["power", "ladder"]), job(7, 7, 2, 120, ["power", "backup"])])
  plan = lay_out(both, period, [[5, 12], [5, 13]])
  expect plan.visits.map(visit => visit.day) == [5, 12, 13]
  expect plan.visits[0].skills == ["backup", "ladder", "power"]
  expect plan.visits[0].tasks == [
    Task { job: 0, due: 7, starts: 540, ends: 600 },
    Task { job: 1, due: 7, starts: 600, ends: 720 },
  ]
  expect plan.visits[2].tasks == [Task { job: 1, due: 12, starts: 540, ends: 660 }]
  expect plan.lapses == [[], [Lapse { due: 12, done: 13 }]]
}

test "a job with no dates is reported overdue" {
  expect lay_out(site([weekly]), period, [[]])
    == Plan { visits: [], lapses: [[Lapse { due: 7, done: none }]] }
}

test "a visit can't run past closing time, or fall on a day when the site is shut" {
  expect lay_out(site([weekly, job(7, 7, 2, 121)]), period, [[7], [7]]) fails :outside_open_hours
  expect lay_out(site([weekly]), period, [[9]]) fails :outside_open_hours
  expect lay_out(site([weekly], [Period { first: 7, last: 7 }]), period, [
    [7],
  ]) fails :outside_open_hours
}

test "a job can't be pulled too far forward, or left out" {
  expect lay_out(site([weekly]), period, [[4]]) fails :dates_not_allowed
  expect lay_out(site([weekly]), period, []) fails :dates_not_allowed
}
