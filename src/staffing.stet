// Chooses the trips of all the people, for the fewest overdue days, then the fewest missed
// deadlines, then the fewest days that services lack of the margin, and then the lowest cost.
//
// It anneals as `search` does, with the same moves at one site at a time. But a move may also lift
// the jobs of other sites that are in its way, and those are placed again after its own. Before
// that, `catch_up` has done what it can about all but the cost.
import parallel
import random { Rng }
import ./annealing
import ./calendar { Period }
import ./catch_up
import ./moves { Move }
import ./people { Person }
import ./roster { Roster }
import ./rota { Trip }
import ./score { Cost }
import ./search
import ./sites { Margin, Price, Site }

// These were tuned on generated firms of 40 sites and 4 people. Effort is as in
// `Roster.effort_for`.
const effort_per_job = 50_000
const usual_max_effort = 2_000_000
const usual_max_jobs = 500  // With more jobs, the limit grows in proportion.

// `catch_up` places each job once in a round and not twice, so it may make more effort. With a
// margin it doesn't, since it may have to run twice.
const catch_up_effort_ratio = 2

const max_rival_visits = 3
const max_reach_days = 10

// The seed is fixed, so the same input always gets the same trips.
pub fn choose_trips(
  all_sites: [Site],
  staff: [Person],
  period: Period,
  hourly_rate: Price,
  effort_limit: Int = usual_max_effort,
  margin: Margin = 0,
) -> List<Trip> {
  firm = Firm { all_sites, staff, period, hourly_rate }
  chosen = if margin == 0 {
    plan_without_margin(firm, effort_limit)
  } else {
    plan_with_margin(firm, effort_limit, margin)
  }

  chosen.routes.trips()
}

data Firm { all_sites: [Site], staff: [Person], period: Period, hourly_rate: Price }

fn plan_without_margin(firm: Firm, effort_limit: Int) -> Roster {
  start = fit_sites_to_people(firm, margin: 0)
  effort = scale_to_jobs(effort_limit, start)
  timely = catch_up.meet_deadlines(start, catch_up_effort_ratio * effort)
  anneal(timely, effort)
}

fn plan_with_margin(firm: Firm, effort_limit: Int, margin: Margin) -> Roster {
  start = fit_sites_to_people(firm, margin)
  effort = scale_to_jobs(effort_limit, start)
  var timely = catch_up.leave_margin(start, effort)

  // A margin can lead the search away from plans that are less late, so look again without it.
  if catch_up.may_be_less_overdue(timely) {
    var plain = plan_without_margin(firm, effort_limit)
    plain.change_margin(margin)
    if plain.total < timely.total { timely = catch_up.leave_margin(plain, effort) }
  }

  anneal(timely, effort)
}

// Plans each site by itself, and gives that work to the people. In an ordinary year with people
// enough, this is already as good as the plan without staff.
fn fit_sites_to_people(firm: Firm, margin: Margin) -> Roster {
  Firm { all_sites, staff, period, hourly_rate } = firm
  apart = parallel.map(all_sites, site => search.choose_start(site, period, hourly_rate, margin))
  var roster = Roster(all_sites, staff, period, hourly_rate, margin)
  roster.fill_near(apart)
  roster
}

fn scale_to_jobs(effort_limit: Int, roster: Roster) -> Int {
  effort_limit * max(roster.routes.jobs.size, usual_max_jobs) / usual_max_jobs
}

// Returns the best plan that it comes across. It never accepts one that falls further short.
fn anneal(take roster: Roster, effort_limit: Int) -> Roster {
  var best = copy roster, rng = random.new(0), round = 0
  effort = min(effort_per_job * roster.routes.jobs.size, effort_limit)
  var left = effort
  while left > 0 {
    site = roster.site_of(rng.below(roster.routes.jobs.size))
    var move = moves.draw(roster.view(site), edit rng)
    moves.line_up(edit move.jobs, edit rng)
    rivals = if rng.chance(0.5) { draw_rivals(roster, move.jobs, edit rng) } else { [] }
    slack = annealing.draw_slack(annealing.strict, roster.trip_money[site], left, effort, edit rng)
    attempt(edit roster, move, rivals, slack, rng.below(roster.routes.staff_size()))

    left -= roster.effort_for(move.jobs) + roster.effort_for(rivals)
    round += 1
    if (left <= 0 or round % roster.rounds_per_copy() == 0) and roster.total < best.total {
      best = copy roster
    }
  }

  // A move only improves the jobs that it lifts, and may have made room for another that's overdue.
  best.settle()
  best
}

// Makes a move, and undoes it if it adds more than `slack` to the total.
fn attempt(edit roster: Roster, move: Move, rivals: [Size], slack: Cost, turn: Size) {
  group = move.jobs + rivals
  lifted = roster.lift(group)
  for position, id in move.jobs {
    roster.place_by(id, turn, (day, has_visit) => move.trip_price_on(position, day, has_visit))
  }

  for id in rivals { roster.place(id, turn) }

  roster.improve(group, turn)
  if not roster.total.is_within(lifted.total, slack) { roster.undo(lifted) }
}

// Returns other jobs that may keep the first of these from a better day.
fn draw_rivals(roster: Roster, jobs: [Size], edit rng: Rng) -> List<Size> {
  period = roster.period
  day = rng.choice(roster.placements.dates_of(jobs[0])) else rng.between(period.first, period.last)
  reach = rng.between(0, max_reach_days)
  var rivals =
    roster.routes.draw_rivals(jobs[0], day - reach, day + reach, max_rival_visits, edit rng)
  rivals.retain(id => not jobs.has(id))
  moves.line_up(edit rivals, edit rng)
  rivals
}
