// Looks for the dates with the fewest overdue days and missed deadlines, or that lack the fewest
// days of a margin. It doesn't look at what a trip or an hour costs.
//
// It keeps lifting out a job that falls short and a few that are in its way, and placing them again
// with a random price on each day. Like the search for a cheap plan, it grows stricter as it goes.
import random { Rng }
import ./annealing
import ./calendar { Period }
import ./deadlines
import ./moves
import ./opening { Opening }
import ./plan { Dates }
import ./score { Shortfall }
import ./site_draft { SiteDraft }
import ./sites { Job, Price, Site }

// These were tuned on generated sites that have just enough room for their jobs.
const rounds_per_job = 2500
const max_rivals = 6
const max_reach_days = 30
const starting_slack_in_days = 5

// These made-up prices only break ties. They keep jobs from using up open hours by coming early.
const nominal_trip_cost: Price = 10
const nominal_rate: Price = 100
const noise_in_trips = 3

// Returns dates with few overdue days and missed deadlines, and no thought of a margin. The seed is
// fixed, so the same jobs and hours always get the same dates.
pub fn meet_deadlines(
  jobs: List<Job>,
  opening: Opening,
  period: Period,
  round_limit: Int,
) -> Dates {
  site = Site { name: "", trip_cost: nominal_trip_cost, opening, jobs }
  var draft = SiteDraft(site, period, nominal_rate, margin: 0)
  draft.fill()
  search(draft, round_limit, annealing.loose_by(starting_slack_in_days))
}

// Returns dates that are no later than the draft's, and may lack less of its margin.
pub fn leave_margin(given: SiteDraft, round_limit: Int) -> Dates {
  site = Site { ..given.site, trip_cost: nominal_trip_cost }
  var draft = SiteDraft(site, given.period, nominal_rate, given.margin)
  draft.fill_from(given.dates())
  search(draft, round_limit, Shortfall { lacking_days: starting_slack_in_days })
}

fn search(take draft: SiteDraft, round_limit: Int, starting_slack: Shortfall) -> Dates {
  unavoidable = shortfalls_if_alone(draft)
  var best = copy draft, rng = random.new(0)
  rounds = min(rounds_per_job * draft.possible_jobs.size, round_limit)
  for round in 0..rounds {
    // If no job is held up by the others, no plan falls less short.
    held_up =
      draft.possible_jobs.filter(index => draft.placements.shortfall_of(index) > unavoidable[index])
    lead = rng.choice(held_up) else break
    group = draw_group(draft, lead, edit rng)
    slack = annealing.draw_unpriced_slack(starting_slack, rounds - round, rounds, edit rng)
    attempt(edit draft, group, slack, edit rng)
    if draft.total.shortfall < best.total.shortfall { best = copy draft }
  }

  best.dates()
}

// If this is false, no plan has fewer overdue days, or as many and fewer missed deadlines.
pub fn may_be_less_late(draft: SiteDraft) -> Bool {
  score.sum(shortfalls_if_alone(draft)).is_less_late(draft.total.shortfall)
}

// Returns each job's shortfall if it had the site to itself.
fn shortfalls_if_alone(given: SiteDraft) -> List<Shortfall> {
  var draft = SiteDraft(given.site, given.period, nominal_rate, given.margin)
  var shortfalls = List.filled(given.site.jobs.size, Shortfall {})
  for index in given.possible_jobs {
    draft.place_by(index, (_, _) => 0)
    shortfalls[index] = draft.placements.shortfall_of(index)
    _ = draft.lift([index])
  }

  shortfalls
}

// Returns a job that falls short and some that compete with it for days, in a random order.
fn draw_group(draft: SiteDraft, lead: Size, edit rng: Rng) -> List<Size> {
  job = draft.site.jobs[lead]
  at_risk =
    deadlines.at_risk(job, draft.placements.dates_of(lead), draft.counted[lead], draft.margin)
  (first, last) = moves.draw_contested_days(job, at_risk, draft.period, max_reach_days, edit rng)
  rivals = draft.possible_jobs.filter(index => {
    index != lead and draft.placements.dates_of(index).any(date => first <= date <= last)
  })

  var group = rng.sample(rivals, min(rng.between(1, max_rivals), rivals.size))
  group.push(lead)
  rng.shuffle(edit group)
  group
}

// Places a group again, and undoes that if it adds more than `slack` to the shortfall.
fn attempt(edit draft: SiteDraft, group: [Size], slack: Shortfall, edit rng: Rng) {
  first_day = draft.period.first
  prices = List.filled_by(draft.period.size(), _ => rng.below(noise_in_trips * draft.trip_money))

  lifted = draft.lift(group)
  for index in group { draft.place_by(index, (day, _) => prices[day - first_day]) }

  if not draft.total.shortfall.is_within(lifted.total.shortfall, slack) { draft.undo(lifted) }
}
