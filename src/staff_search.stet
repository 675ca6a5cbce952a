// Chooses the trips of all the people, for the fewest overdue days, then the fewest missed
// deadlines, then the fewest days that services lack of the margin, and then the lowest cost.
//
// It fits each site's own plan to the people, has `staff_unpriced` do what it can about the
// shortfall, and then anneals the cost. That makes the same moves as `site_search`, at one site at
// a time. But a move may also lift the jobs of other sites that are in its way, and those are
// placed again after its own.
import parallel
import random { Rng }
import ./annealing
import ./calendar { Period }
import ./moves { Move }
import ./people { Person }
import ./score { Cost }
import ./site_search
import ./sites { Margin, Price, Site }
import ./staff_draft { StaffDraft }
import ./staff_plan { Trip }
import ./staff_unpriced

// These were tuned on generated firms of 40 sites and 4 people. Effort is as in
// `StaffDraft.effort_for`.
const effort_per_job = 50_000
const usual_max_effort = 2_000_000
const usual_max_jobs = 500  // With more jobs, the limit grows in proportion.

// `staff_unpriced` places each job once in a round and not twice, so it may make more effort. With
// a margin it doesn't, since it may have to run twice.
const unpriced_effort_ratio = 2

const max_rival_visits = 3
const max_reach_days = 10

// The seed is fixed, so the same input always gets the same trips.
pub fn choose_trips(
  all_sites: [Site],
  staff: [Person],
  period: Period,
  hourly_rate: Price,
  effort_limit: Int = usual_max_effort,
  margin: Margin = 0,
) -> List<Trip> {
  firm = Firm { all_sites, staff, period, hourly_rate }
  chosen = if margin == 0 {
    plan_without_margin(firm, effort_limit)
  } else {
    plan_with_margin(firm, effort_limit, margin)
  }

  chosen.bookings.trips()
}

data Firm { all_sites: [Site], staff: [Person], period: Period, hourly_rate: Price }

fn plan_without_margin(firm: Firm, effort_limit: Int) -> StaffDraft {
  start = fit_sites_to_people(firm, margin: 0)
  effort = scale_to_jobs(effort_limit, start)
  timely = staff_unpriced.meet_deadlines(start, unpriced_effort_ratio * effort)
  anneal(timely, effort)
}

fn plan_with_margin(firm: Firm, effort_limit: Int, margin: Margin) -> StaffDraft {
  start = fit_sites_to_people(firm, margin)
  effort = scale_to_jobs(effort_limit, start)
  var timely = staff_unpriced.leave_margin(start, effort)

  // A margin can lead the search away from plans that are less late, so look again without it.
  if staff_unpriced.may_be_less_late(timely) {
    var plain = plan_without_margin(firm, effort_limit)
    plain.change_margin(margin)
    if plain.total < timely.total { timely = staff_unpriced.leave_margin(plain, effort) }
  }

  anneal(timely, effort)
}

// Plans each site by itself, and gives that work to the people. In an ordinary year with people
// enough, this is already as good as the plan without staff.
fn fit_sites_to_people(firm: Firm, margin: Margin) -> StaffDraft {
  Firm { all_sites, staff, period, hourly_rate } = firm
  apart =
    parallel.map(all_sites, site => site_search.choose_start(site, period, hourly_rate, margin))
  var draft = StaffDraft(all_sites, staff, period, hourly_rate, margin)
  draft.fill_near(apart)
  draft
}

fn scale_to_jobs(effort_limit: Int, draft: StaffDraft) -> Int {
  effort_limit * max(draft.bookings.jobs.size, usual_max_jobs) / usual_max_jobs
}

// Returns the best plan that it comes across. It never accepts one that falls further short.
fn anneal(take draft: StaffDraft, effort_limit: Int) -> StaffDraft {
  var best = copy draft, rng = random.new(0), round = 0
  effort = min(effort_per_job * draft.bookings.jobs.size, effort_limit)
  var left = effort
  while left > 0 {
    site = draft.site_of(rng.below(draft.bookings.jobs.size))
    var move = moves.draw(draft.view(site), edit rng)
    moves.line_up(edit move.jobs, edit rng)
    rivals = if rng.chance(0.5) { draw_rivals(draft, move.jobs, edit rng) } else { [] }
    slack = annealing.draw_slack(annealing.strict, draft.trip_money[site], left, effort, edit rng)
    attempt(edit draft, move, rivals, slack, rng.below(draft.bookings.staff_size()))

    left -= draft.effort_for(move.jobs) + draft.effort_for(rivals)
    round += 1
    if (left <= 0 or round % draft.rounds_per_copy() == 0) and draft.total < best.total {
      best = copy draft
    }
  }

  // A move only improves the jobs that it lifts, and may have made room for another that's overdue.
  best.settle()
  best
}

// Makes a move, and undoes it if it adds more than `slack` to the total.
fn attempt(edit draft: StaffDraft, move: Move, rivals: [Size], slack: Cost, turn: Size) {
  group = move.jobs + rivals
  lifted = draft.lift(group)
  for position, id in move.jobs {
    draft.place_by(id, turn, (day, has_visit) => move.trip_price_on(position, day, has_visit))
  }

  for id in rivals { draft.place(id, turn) }

  draft.improve(group, turn)
  if not draft.total.is_within(lifted.total, slack) { draft.undo(lifted) }
}

// Returns other jobs that may keep the first of these from a better day.
fn draw_rivals(draft: StaffDraft, jobs: [Size], edit rng: Rng) -> List<Size> {
  period = draft.period
  day = rng.choice(draft.placements.dates_of(jobs[0])) else rng.between(period.first, period.last)
  reach = rng.between(0, max_reach_days)
  var rivals =
    draft.bookings.draw_rivals(jobs[0], day - reach, day + reach, max_rival_visits, edit rng)
  rivals.retain(id => not jobs.has(id))
  moves.line_up(edit rivals, edit rng)
  rivals
}
