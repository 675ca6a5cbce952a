// Finds the cheapest dates for one job, given what each day would cost it.
//
// This is a shortest path through the days, from one service to the next. Seen from any day, the
// earlier services are in three groups. Doing the job now would leave the margin in hand, or be on
// time but short of the margin, or be late. In each group, the costs all change at the same rate
// from day to day, so the best of a group stays the best while it's there. That lets the search
// take constant time for each day.
//
// Nearly all of a run's time is spent here, so little is worked out for each day. A path pays a
// toll of one early day's price for every day that passes, and gets it all back at the end. A
// service that's a day earlier wastes a day more and pays a day's toll less. So any service that's
// on time adds the same money, which is that of a whole interval.
import ./calendar { Day, Period }
import ./costs
import ./rank { Rank, Window, max_tag, unreachable }
import ./score { Cost, Shortfall }
import ./sites { Job, Margin }

pub data Choice { dates: List<Day>, cost: Cost }

// The cheapest path to a service on each day from `start`. A step is a day's position here.
data Paths {
  start: Int,
  ranks: List<Rank>,    // Each is tagged with its own step.
  previous: List<Int>,  // The step that each comes from.
}

const before_plan = -1  // The step of the job's last service before the plan.

// A later step has a lower tag, so a tie goes to it. That puts off early work.
inline fn tagged(path: Rank, step: Int) -> Rank { rank.with_tag(path, max_tag - 1 - step) }

inline fn step_of(path: Rank) -> Int { max_tag - 1 - rank.tag(path) }

// What a service adds to a path, with the toll since the one before, and without the day's price.
data Charges {
  service: Rank,      // Every service adds this.
  miss: Rank,         // A late one also misses a deadline, and lacks the whole margin.
  overdue_day: Rank,  // It adds this too, for each day that it's late.
}

inline fn Charges.new(job: Job, per_early_day: Int, margin: Margin) -> Charges {
  Charges {
    service: rank.of_money(per_early_day * job.interval),
    miss: rank.of_shortfall(Shortfall { misses: 1, lacking_days: margin }),
    overdue_day: overdue(1) + rank.of_money(per_early_day),
  }
}

// The dates are in `period`, and deadlines count up to `last_deadline`, which may be after it.
// `price_on` returns the price of using a day, or none if the job can't be done then.
pub fn choose(
  job: Job,
  period: Period,
  last_deadline: Day,
  per_early_day: Int,
  wanted_margin: Margin,
  price_on: fn(Day) -> Int?,
) -> Choice {
  require period.size() <= max_tag

  margin = job.margin(wanted_margin)
  interval = job.interval
  least_gap = interval - job.early_limit
  first_due = job.last_done + interval
  start = max(period.first, job.last_done + least_gap)
  size = max(period.last + 1 - start, 0)
  var ranks = List.filled(size, unreachable), previous = List.filled(size, before_plan)

  charges = Charges(job, per_early_day, margin)
  one_day_late = charges.service + charges.miss + charges.overdue_day
  unserved = path_with_no_service(first_due, start, per_early_day)

  // A path passes through these groups in turn, and never leaves the last.
  var in_hand = Window(min(job.early_limit - margin, size) + 1)
  var short = Window(margin)
  var best_late = unserved + charges.miss

  for step in 0..size {
    day = start + step
    var best = if day <= first_due {
      unserved + lacking(costs.lacking_days(first_due, day, margin))
    } else {
      best_late += charges.overdue_day
      if step > interval {
        best_late = min(best_late, ranks[step - interval - 1] + one_day_late)
      }

      best_late
    }

    if step >= least_gap {
      var best_on_time = in_hand.slide(ranks[step - least_gap])
      oldest_in_hand = step - interval + margin
      if margin > 0 and oldest_in_hand > 0 {
        best_on_time = min(best_on_time, slide_short(edit short, ranks, oldest_in_hand))
      }

      best = min(best, best_on_time + charges.service)
    }

    price = price_on(day) else continue
    previous[step] = step_of(best)
    ranks[step] = tagged(best + rank.of_money(price), step)
  }

  Paths { start, ranks, previous }.trace_back(job, last_deadline, per_early_day)
}

// Returns the path that has only waited, up to the last day before a service would be late. That's
// its deadline, unless it's already overdue at the start.
inline fn path_with_no_service(first_due: Int, start: Int, per_early_day: Int) -> Rank {
  until = max(first_due, start - 1)
  toll = rank.of_money(per_early_day * (until - start))
  tagged(overdue(until - first_due) + toll, before_plan)
}

// Adds the path that has just stopped leaving the margin in hand. Returns the best of those that
// are short of it, with the days that a service would now lack.
//
// After a given step, it would lack `oldest_in_hand - step` days. That changes daily, and a rank in
// a window can't. So a path goes in with its own step taken off, and the part that's the same for
// all of them is added to the one that comes out.
inline fn slide_short(edit short: Window, ranks: [Rank], oldest_in_hand: Int) -> Rank {
  step = oldest_in_hand - 1
  short.slide(ranks[step] - lacking(step)) + lacking(oldest_in_hand)
}

inline fn overdue(days: Int) -> Rank { rank.of_shortfall(Shortfall { overdue_days: days }) }

inline fn lacking(days: Int) -> Rank { rank.of_shortfall(Shortfall { lacking_days: days }) }

// Returns the cost of leaving a job undone when it's due on this day.
inline fn undone(due: Int, last_deadline: Day) -> Rank {
  if due > last_deadline { return 0 }
  rank.of_shortfall(Shortfall { overdue_days: last_deadline + 1 - due, misses: 1 })
}

// Returns the cheaper of two whole paths. Here a tie goes to the one that ends sooner.
inline fn better_end(sooner: Rank, later: Rank) -> Rank {
  if rank.with_tag(sooner, 0) <= later { sooner } else { later }
}

// Returns the cheapest whole path, which may have no service.
fn Paths.trace_back(self, job: Job, last_deadline: Day, per_early_day: Int) -> Choice {
  never_done = tagged(undone(job.last_done + job.interval, last_deadline), before_plan)
  var best = never_done
  for step in reverse 0..@ranks.size {
    if @ranks[step] == unreachable { continue }
    due = @start + step + job.interval
    if last_deadline + 1 - due > rank.overdue_days(best) { break }  // Any earlier end is worse.
    toll = rank.of_money(step * per_early_day)
    best = better_end(@ranks[step] - toll + undone(due, last_deadline), best)
  }

  best = better_end(never_done, best)

  var dates = List<Day>(), step = step_of(best)
  while step != before_plan {
    dates.push(@start + step)
    step = @previous[step]
  }

  dates.reverse()
  Choice { dates, cost: rank.cost(best) }
}
