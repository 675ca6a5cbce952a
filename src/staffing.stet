// Chooses the trips of all the people, for the fewest overdue days and then the lowest cost.
//
// It anneals as `search` does, with the same moves at one site at a time. But a move may also lift
// the jobs of other sites that are in its way, and those are placed again after its own.
import parallel
import random { Rng }
import ./calendar { Day, Period }
import ./costs { Cost }
import ./moves { Move }
import ./people { Person }
import ./roster { Roster, Total }
import ./rota { Trip }
import ./search
import ./sites { Price, Site }

// These were tuned on generated firms. With 40 sites and 4 people, ten times the rounds saved about
// 1% or less.
const rounds_per_job = 300
const usual_max_rounds = 24_000
const usual_max_sites = 120  // With more sites, the limit on rounds grows in proportion.
const max_rival_visits = 3
const max_reach_days = 10
const starting_slack_in_days = 2.0

// The seed is fixed, so the same input always gets the same trips.
pub fn choose_trips(
  all_sites: [Site],
  staff: [Person],
  period: Period,
  hourly_rate: Price,
  round_limit: Int = usual_max_rounds,
) -> List<Trip> {
  // Where there are people enough, this start is already as good as the plan without staff.
  apart = parallel.map(all_sites, site => search.choose_dates(site, period, hourly_rate))
  var roster = Roster(all_sites, staff, period, hourly_rate)
  roster.follow(apart)
  limit = round_limit * max(all_sites.size, usual_max_sites) / usual_max_sites
  rounds = min(rounds_per_job * roster.routes.jobs.size, limit)
  anneal(roster, rounds, starting_slack_in_days).routes.trips()
}

// Returns the best plan that it comes across, which is never worse than the one that it's given.
fn anneal(take roster: Roster, rounds: Int, slack_in_days: F64) -> Roster {
  var best = copy roster, rng = random.new(0)
  for round in 0..rounds {
    site = roster.site_of(rng.below(roster.routes.jobs.size))
    move = moves.draw(roster.view(site), edit rng)
    share_of_rounds_left = F64(rounds - round) / F64(rounds)
    slack = moves.draw_slack(slack_in_days, roster.trip_money[site], share_of_rounds_left, edit rng)
    attempt(edit roster, move, slack, edit rng)
    if (rounds - 1 - round) % roster.rounds_per_copy() == 0 and roster.total < best.total {
      best = copy roster
    }
  }

  // A move only improves the jobs that it lifts, and may have made room for another that's overdue.
  best.settle()
  best
}

// Makes a move, and undoes it if it adds more than `slack` to the total.
fn attempt(edit roster: Roster, take move: Move, slack: Cost, edit rng: Rng) {
  moves.line_up(edit move.jobs, edit rng)
  rivals = if rng.chance(0.5) { draw_rivals(roster, move.jobs, edit rng) } else { [] }
  first_day = roster.period.first
  turn = rng.below(roster.routes.staff_size())

  group = move.jobs + rivals
  lifted = roster.lift(group)
  for position, id in move.jobs {
    reserved: [Day] = if position == move.jobs.size - 1 { [] } else { move.reserved }
    roster.place_by(id, turn, (day, has_visit) => {
      if reserved.has(day) {
        none
      } else if has_visit {
        0
      } else {
        move.trip_prices[day - first_day]
      }
    })
  }

  for id in rivals { roster.place(id, turn) }

  roster.improve(group, turn)
  if not is_within(lifted.total, roster.total, slack) { roster.undo(lifted) }
}

// Returns other jobs that may keep the first of these from a better day.
fn draw_rivals(roster: Roster, jobs: [Size], edit rng: Rng) -> List<Size> {
  period = roster.period
  day = rng.choice(roster.dates_of(jobs[0])) else rng.between(period.first, period.last)
  reach = rng.between(0, max_reach_days)
  var rivals =
    roster.routes.draw_rivals(jobs[0], day - reach, day + reach, max_rival_visits, edit rng)
  rivals.retain(id => not jobs.has(id))
  moves.line_up(edit rivals, edit rng)
  rivals
}

// Money only counts when the overdue days are unchanged.
fn is_within(before: Total, after: Total, slack: Cost) -> Bool {
  if after.overdue_days == before.overdue_days {
    after.money - before.money <= slack.money
  } else {
    after.overdue_days - before.overdue_days <= slack.overdue_days
  }
}
