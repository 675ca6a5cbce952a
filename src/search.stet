// Chooses the dates of all of a site's jobs, for the fewest overdue days and then the lowest cost.
//
// One job can be placed exactly, but jobs that share a visit hold each other there, even when they
// would all be better off elsewhere. So the search keeps lifting out a group of jobs and placing
// them again at distorted trip prices. At first it accepts a result that costs a little more, and
// it grows stricter as it goes (simulated annealing).
import random { Rng }
import ./calendar { Day, Period }
import ./costs { Cost }
import ./draft { Draft }
import ./on_time
import ./plan { Dates }
import ./sites { Price, Site }

// These were tuned on generated sites. On those of up to a dozen jobs, ten times the rounds saved
// less than 1% on average.
const rounds_per_job = 300
const max_rounds = 30_000
const on_time_round_ratio = 3  // The rounds of `on_time` are quicker, so it may have more.
const usual_max_group = 24
const whole_group_work = 0.25  // What larger groups may add, as a share of a round's work.
const max_reach_days = 30
const starting_slack_in_trips = 0.4
const starting_slack_in_days = 2.0

data Move {
  jobs: List<Size>,          // These are placed again, in a random order.
  trip_prices: List<Int>,    // There's one for each day of the period.
  reserved: List<Day> = [],  // Only the job that's placed last may use these days.
}

// The seed is fixed, so the same site always gets the same dates.
pub fn choose_dates(
  site: Site,
  period: Period,
  hourly_rate: Price,
  round_limit: Int = max_rounds,
) -> Dates {
  var first = Draft(site, period, hourly_rate)
  first.fill()
  cheap = anneal(first, round_limit, starting_slack_in_days)
  if cheap.cost.overdue_days == 0 { return cheap.dates() }

  // Prices can lead the search away from plans with fewer overdue days, so look again without them.
  dates = on_time.choose_dates(site.jobs, site.opening, period, on_time_round_ratio * round_limit)
  var timely = Draft(site, period, hourly_rate)
  for index in cheap.possible_jobs {
    timely.place_by(index, (day, _) => if dates[index].has(day) { 0 } else { none })
  }

  if timely.cost.overdue_days >= cheap.cost.overdue_days { return cheap.dates() }

  // With any slack in days, the search might never get back to so few, and so save nothing.
  anneal(timely, round_limit, 0.0).dates()
}

// Returns the best plan that it comes across, which is never worse than the one that it's given.
fn anneal(take draft: Draft, round_limit: Int, slack_in_days: F64) -> Draft {
  var best = copy draft, rng = random.new(0)
  rounds = min(rounds_per_job * draft.possible_jobs.size, round_limit)
  for round in 0..rounds {
    move = draw_move(draft, edit rng)
    share_of_rounds_left = F64(rounds - round) / F64(rounds)
    slack = draw_slack(slack_in_days, draft.trip_money, share_of_rounds_left, edit rng)
    attempt(edit draft, move, slack, edit rng)
    if draft.cost < best.cost { best = copy draft }
  }

  // A move only improves the jobs that it lifts, and may have made room for another that's overdue.
  best.settle(draft.possible_jobs)
  best
}

fn draw_move(draft: Draft, edit rng: Rng) -> Move {
  var move = if rng.chance(0.5) { shift_visit(draft, edit rng) } else { regroup(draft, edit rng) }

  // Where jobs compete for open hours, the best plan may have each of them give way a little, and
  // no price would make them do that.
  if draft.cost.overdue_days > 0 and rng.chance(0.5) {
    taken = draft.dates_of(rng.choice(move.jobs) else panic("every move has a job"))
    move.reserved = rng.sample(taken, min(rng.between(1, 4), taken.size))
  }

  move
}

// Pushes the jobs out of one visit, and offers them and their neighbors a free day nearby.
fn shift_visit(draft: Draft, edit rng: Rng) -> Move {
  period = draft.period
  lead = rng.choice(draft.possible_jobs) else panic("a site with no jobs has no rounds")
  day = rng.choice(draft.dates_of(lead)) else rng.between(period.first, period.last)
  reach = if rng.chance(0.5) { 0 } else { rng.between(1, max_reach_days) }

  var trip_prices = noisy_prices(draft, draft.trip_money, edit rng)
  offered = day + rng.between(-reach, reach)
  if period.has(offered) { trip_prices[offered - period.first] = 0 }
  trip_prices[day - period.first] = 10 * draft.trip_money

  jobs = draft.possible_jobs.filter(index => {
    index == lead or draft.dates_of(index).any(date => (date - day).abs() <= reach)
  })

  Move { jobs, trip_prices }
}

// Picks jobs from anywhere, and prices each trip as if it will be shared.
fn regroup(draft: Draft, edit rng: Rng) -> Move {
  count = min(rng.between(1, usual_max_group), draft.possible_jobs.size)
  var trip_prices = noisy_prices(draft, draft.trip_money / rng.between(1, 4), edit rng)
  trip_prices[rng.below(trip_prices.size)] = 0
  Move { jobs: rng.sample(draft.possible_jobs, count), trip_prices }
}

// Many dates tie for a job by itself, and the noise gets each of them tried.
fn noisy_prices(draft: Draft, trip_money: Int, edit rng: Rng) -> List<Int> {
  List.filled_by(draft.period.size(), _ => trip_money + rng.below(trip_money / 4 + 1))
}

// Returns how much more a move may cost and still be kept.
fn draw_slack(
  slack_in_days: F64,
  trip_money: Int,
  share_of_rounds_left: F64,
  edit rng: Rng,
) -> Cost {
  scale = -(1.0 - rng.float()).ln() * share_of_rounds_left
  days = (scale * slack_in_days).to_int() else panic("the slack is a few days")
  money = (scale * starting_slack_in_trips * F64(trip_money)).to_int()
    else panic("the slack is a few trips")
  Cost { overdue_days: days, money }
}

// Makes a move, and undoes it if it adds more than `slack` to the cost.
fn attempt(edit draft: Draft, take move: Move, slack: Cost, edit rng: Rng) {
  rng.shuffle(edit move.jobs)
  if not keeps_group_whole(move.jobs.size, edit rng) { move.jobs.truncate(usual_max_group) }
  before = draft.cost
  first_day = draft.period.first

  lifted = move.jobs.map(index => draft.lift(index))
  for position, index in move.jobs {
    reserved: [Day] = if position == move.jobs.size - 1 { [] } else { move.reserved }
    draft.place(index, reserved, day => move.trip_prices[day - first_day])
  }

  draft.improve(move.jobs)
  if not is_within(draft.cost.minus(before), slack) { draft.undo(move.jobs, lifted) }
}

// A trip is only saved if all of its jobs leave, so a group of any size sometimes moves whole. The
// larger it is, the rarer that is, which keeps the time that a round takes on average.
fn keeps_group_whole(size: Size, edit rng: Rng) -> Bool {
  size <= usual_max_group or rng.chance(whole_group_work * F64(usual_max_group) / F64(size))
}

// Money only counts when the overdue days are unchanged.
fn is_within(rise: Cost, slack: Cost) -> Bool {
  if rise.overdue_days == 0 {
    rise.money <= slack.money
  } else {
    rise.overdue_days <= slack.overdue_days
  }
}
