// Finds the cheapest dates for one job, given what each day would cost it.
//
// This is a shortest path through the days, on which each step is a service. A step can come from
// any earlier service whose window is open, or whose deadline has passed. In either group, the
// costs all change at the same rate from day to day, so the best of a group stays the best while
// it's there. That lets the search take constant time for each day.
import ./calendar { Day, Period }
import ./costs { Cost }
import ./sites { Job }

pub data Choice { dates: List<Day>, cost: Cost }

// A service, with the cheapest way to reach it. The first step is the service before the plan.
data Step { day: Day, due: Int, cost: Cost, previous: Size }

// The dates are in `period`, and deadlines count up to `last_deadline`, which may be after it.
// `price_on` returns the price of using a day, or none if the job can't be done then.
pub fn choose(
  job: Job,
  period: Period,
  last_deadline: Day,
  per_early_day: Int,
  price_on: fn(Day) -> Int?,
) -> Choice {
  var steps = List<Step>()
  steps.reserve(period.size() + 1)
  steps.push(Step {
    day: job.last_done,
    due: job.last_done + job.interval,
    cost: Cost {},
    previous: 0,
  })

  var on_time = Deque<Size>()              // Steps whose window is open, with the cheapest first.
  var late: Size? = none                   // The cheapest step whose deadline has passed.
  var opened: Size = 0, expired: Size = 0  // How many steps have reached each of those points.

  for day in period.first..=period.last {
    while expired < steps.size and steps[expired].due < day {
      if on_time.first() == expired { _ = on_time.pop_front() }
      late = cheaper(steps, late, expired, day, per_early_day)
      expired += 1
    }

    opened = max(opened, expired)
    while opened < steps.size and steps[opened].due - job.early_limit <= day {
      while on_time.last() is some(rival)
          and cheaper(steps, rival, opened, day, per_early_day) == opened {
        _ = on_time.pop_back()
      }

      on_time.push_back(opened)
      opened += 1
    }

    price = price_on(day) else continue
    previous = if on_time.first() is some(first) {
      cheaper(steps, late, first, day, per_early_day)
    } else {
      late else continue
    }

    cost = steps[previous].cost_on(day, per_early_day).plus(Cost { money: price })
    steps.push(Step { day, due: day + job.interval, cost, previous })
  }

  trace_back(steps, last_deadline)
}

// Returns the cost so far if this step's next service is on `day`.
fn Step.cost_on(self, day: Day, per_early_day: Int) -> Cost {
  @cost.plus(costs.of_service(@due, day, per_early_day))
}

// Returns the whole cost if this step is the last.
fn Step.final_cost(self, last_deadline: Day) -> Cost {
  @cost.plus(Cost { overdue_days: max(last_deadline + 1 - @due, 0) })
}

// Returns the better step to come from on `day`. A tie goes to the later one, which puts off early
// work for as long as possible.
fn cheaper(steps: [Step], earlier: Size?, later: Size, day: Day, per_early_day: Int) -> Size {
  rival = earlier else return later
  is_cheaper = steps[rival].cost_on(day, per_early_day) < steps[later].cost_on(day, per_early_day)
  if is_cheaper { rival } else { later }
}

fn trace_back(steps: [Step], last_deadline: Day) -> Choice {
  last =
    steps.find_min_by(step => step.final_cost(last_deadline)) else panic("there's a first step")
  var dates = List<Day>(), index = last
  while index > 0 {
    dates.push(steps[index].day)
    index = steps[index].previous
  }

  dates.reverse()
  Choice { dates, cost: steps[last].final_cost(last_deadline) }
}
