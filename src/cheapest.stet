// Finds the cheapest dates for one job, given what each day would cost it.
//
// This is a shortest path through the days, on which each step is a service. A step can come from
// an earlier service whose deadline leaves the whole margin, leaves less, or has passed. In each
// group, the costs all change at the same rate from day to day, so the best of a group stays the
// best while it's there. That lets the search take constant time for each day.
//
// Nearly all of a run's time is spent here, so little is worked out for each day. A path is charged
// for an early day on every day that passes, and gets that back at the end. Then any service that's
// on time adds the same money, which is that of a whole interval, however early it is.
import ./calendar { Day, Period }
import ./costs
import ./rank { Rank, Window, max_tag, unreachable }
import ./score { Cost, Shortfall }
import ./sites { Job, Margin }

pub data Choice { dates: List<Day>, cost: Cost }

// The cheapest path to a service on each day from `start`. A step is a day's position here.
data Paths {
  start: Int,
  ranks: List<Rank>,    // Each is tagged with its own step.
  previous: List<Int>,  // The step that each comes from.
}

const before_plan = -1  // The step of the job's last service before the plan.

// A later step has a lower tag, so a tie goes to it. That puts off early work.
inline fn from_step(path: Rank, step: Int) -> Rank { rank.with_tag(path, max_tag - 1 - step) }

inline fn step_of(path: Rank) -> Int { max_tag - 1 - rank.tag(path) }

// The dates are in `period`, and deadlines count up to `last_deadline`, which may be after it.
// `price_on` returns the price of using a day, or none if the job can't be done then.
pub fn choose(
  job: Job,
  period: Period,
  last_deadline: Day,
  per_early_day: Int,
  wanted_margin: Margin,
  price_on: fn(Day) -> Int?,
) -> Choice {
  require period.size() <= max_tag

  margin = job.margin(wanted_margin)
  interval = job.interval
  least_gap = interval - job.early_limit
  first_due = job.last_done + interval
  start = max(period.first, job.last_done + least_gap)
  size = max(period.last + 1 - start, 0)
  var ranks = List.filled(size, unreachable), previous = List.filled(size, before_plan)

  on_time_cost = rank.of(Cost { money: per_early_day * interval })
  lateness = Cost { shortfall: Shortfall { misses: 1, lacking_days: margin } }
  late_day = rank.of(Cost { shortfall: Shortfall { overdue_days: 1 }, money: per_early_day })
  day_late_cost = on_time_cost + rank.of(lateness) + late_day

  // The first deadline is on no step, so the paths from it are worked out by themselves.
  eve = max(first_due, start - 1)  // The day before the first on which a service would be late.
  waiting = Cost {
    shortfall: Shortfall { overdue_days: eve - first_due },
    money: per_early_day * (eve - start),
  }

  first = from_step(rank.of(waiting), before_plan)

  var in_hand = Window(min(job.early_limit - margin, size) + 1), short = Window(margin)
  var late = first + rank.of(lateness)
  for step in 0..size {
    day = start + step
    var best = if day <= first_due {
      first + lacking(costs.lacking_days(first_due, day, margin))
    } else {
      late += late_day
      if step > interval { late = min(late, ranks[step - interval - 1] + day_late_cost) }
      late
    }

    if step >= least_gap {
      var on_time = in_hand.slide(ranks[step - least_gap])
      newest = step - interval + margin - 1  // A service after this step would lack one day.
      if margin > 0 and newest >= 0 {
        on_time = min(on_time, short.slide(ranks[newest] - lacking(newest)) + lacking(newest + 1))
      }

      best = min(best, on_time + on_time_cost)
    }

    price = price_on(day) else continue
    previous[step] = step_of(best)
    ranks[step] = from_step(best + rank.of(Cost { money: price }), step)
  }

  Paths { start, ranks, previous }.trace_back(job, last_deadline, per_early_day)
}

inline fn lacking(days: Int) -> Rank {
  rank.of(Cost { shortfall: Shortfall { lacking_days: days } })
}

// Returns the cost of leaving a job undone when it's due on this day.
inline fn undone(due: Int, last_deadline: Day) -> Rank {
  if due > last_deadline { return 0 }
  rank.of(Cost { shortfall: Shortfall { overdue_days: last_deadline + 1 - due, misses: 1 } })
}

// Returns the cheapest whole path. Here a tie goes to the one that ends sooner.
fn Paths.trace_back(self, job: Job, last_deadline: Day, per_early_day: Int) -> Choice {
  var best = undone(job.last_done + job.interval, last_deadline)
  for step in reverse 0..@ranks.size {
    due = @start + step + job.interval
    if last_deadline + 1 - due > rank.overdue_days(best) { break }  // Any earlier end is worse.
    whole =
      @ranks[step] - rank.of(Cost { money: step * per_early_day }) + undone(due, last_deadline)
    best = min(best, rank.with_tag(whole, step - before_plan))
  }

  var dates = List<Day>(), step = before_plan + rank.tag(best)
  while step != before_plan {
    dates.push(@start + step)
    step = @previous[step]
  }

  dates.reverse()
  Choice { dates, cost: rank.cost(best) }
}
