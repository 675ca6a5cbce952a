// Finds the cheapest dates for one job, given what each day would cost it.
//
// This is a shortest path through the days, on which each step is a service. A step can come from
// an earlier service whose deadline leaves the whole margin, leaves less, or has passed. In each
// group, the costs all change at the same rate from day to day, so the best of a group stays the
// best while it's there. That lets the search take constant time for each day.
import ./calendar { Day, Period }
import ./costs { Cost }
import ./sites { Job, Margin }

pub data Choice { dates: List<Day>, cost: Cost }

// A service, with the cheapest way to reach it. The first step is the service before the plan.
data Step { day: Day, due: Int, cost: Cost, previous: Size }

// The steps whose deadline is from `least` to `most` days ahead.
data Window {
  least: Int,
  most: Int,
  per_day: Cost,                 // What each day further ahead adds to a service's cost.
  queue: Deque<Size> = Deque(),  // Those that may yet be the cheapest, with the cheapest first.
  seen: Size = 0,                // How many steps have come as near as `most`.
}

// The dates are in `period`, and deadlines count up to `last_deadline`, which may be after it.
// `price_on` returns the price of using a day, or none if the job can't be done then.
pub fn choose(
  job: Job,
  period: Period,
  last_deadline: Day,
  per_early_day: Int,
  wanted_margin: Margin,
  price_on: fn(Day) -> Int?,
) -> Choice {
  margin = job.margin(wanted_margin)
  var steps = List<Step>()
  steps.reserve(period.size() + 1)
  steps.push(Step {
    day: job.last_done,
    due: job.last_done + job.interval,
    cost: Cost {},
    previous: 0,
  })

  var in_hand = Window {
    least: margin,
    most: job.early_limit,
    per_day: Cost { money: per_early_day },
  }

  var short = Window {
    least: 0,
    most: margin - 1,
    per_day: Cost { lacking_days: -1, money: per_early_day },
  }

  var late: Size? = none  // The cheapest step whose deadline has passed.
  var expired: Size = 0   // How many steps have a deadline that's passed.

  for day in period.first..=period.last {
    while expired < steps.size and steps[expired].due < day {
      stays = late is some(rival) and steps[rival].beats(steps[expired], Cost { overdue_days: -1 })
      if not stays { late = expired }
      expired += 1
    }

    price = price_on(day) else continue
    cheapest_short = if margin > 0 { short.cheapest_on(day, steps) } else { none }
    var best: Step? = none
    for found in [late, cheapest_short, in_hand.cheapest_on(day, steps)] {
      previous = found else continue
      service = costs.of_service(steps[previous].due, day, per_early_day, margin)
      cost = steps[previous].cost.plus(service).plus(Cost { money: price })
      if best is some(rival) and rival.cost < cost { continue }
      best = Step { day, due: day + job.interval, cost, previous }
    }

    if best is some(step) { steps.push(step) }
  }

  trace_back(steps, last_deadline)
}

// Moves the window on to `day`, and returns its cheapest step.
inline fn Window.cheapest_on(edit self, day: Day, steps: [Step]) -> Size? {
  while @seen < steps.size and steps[@seen].due - @most <= day {
    while @queue.last() is some(rival) and not steps[rival].beats(steps[@seen], @per_day) {
      _ = @queue.pop_back()
    }

    @queue.push_back(@seen)
    @seen += 1
  }

  while @queue.first() is some(first) {
    if steps[first].due - @least >= day { return first }
    _ = @queue.pop_front()
  }

  none
}

// Whether this is better to come from than a later step of its group, in which each day of a later
// deadline adds `per_day`. A tie goes to the later one, which puts off early work.
inline fn Step.beats(self, later: Step, per_day: Cost) -> Bool {
  @cost < later.cost.plus(per_day.times(later.day - @day))
}

// Returns the whole cost if this step is the last.
fn Step.final_cost(self, last_deadline: Day) -> Cost {
  if @due > last_deadline { return @cost }
  @cost.plus(Cost { overdue_days: last_deadline + 1 - @due, misses: 1 })
}

fn trace_back(steps: [Step], last_deadline: Day) -> Choice {
  last =
    steps.find_min_by(step => step.final_cost(last_deadline)) else panic("there's a first step")
  var dates = List<Day>(), index = last
  while index > 0 {
    dates.push(steps[index].day)
    index = steps[index].previous
  }

  dates.reverse()
  Choice { dates, cost: steps[last].final_cost(last_deadline) }
}
