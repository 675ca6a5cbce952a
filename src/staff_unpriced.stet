// Looks for the staff's trips with the fewest overdue days and missed deadlines, or that lack the
// fewest days of a margin. It doesn't look at what a trip or an hour costs.
//
// It works like `site_unpriced`, but the jobs in the way may be at any site, and it weighs each
// choice by how much of people's time it uses up.
import random { Rng }
import ./annealing
import ./deadlines
import ./moves { Move }
import ./score { Shortfall }
import ./staff_draft { StaffDraft }

// These were tuned on generated firms that have barely enough people, or too few.
const effort_per_job = 250_000
const max_rival_visits = 4
const max_reach_days = 15
const starting_slack_in_days = 3

// Prices here are in thousandths of a minute.
const minute = 1000
const noise = 30 * minute
const early_work_weight = 3

// Looks for fewer overdue days and missed deadlines, in a draft that has no margin.
pub fn meet_deadlines(take draft: StaffDraft, effort_limit: Int) -> StaffDraft {
  search(draft, effort_limit, annealing.loose_by(starting_slack_in_days))
}

// Looks for fewer lacking days too. It keeps no move that makes the plan later.
pub fn leave_margin(take draft: StaffDraft, effort_limit: Int) -> StaffDraft {
  search(draft, effort_limit, Shortfall { lacking_days: starting_slack_in_days })
}

// Returns a draft that falls no further short than the one that it's given. The seed is fixed.
fn search(take draft: StaffDraft, effort_limit: Int, starting_slack: Shortfall) -> StaffDraft {
  ids = draft.ids()
  unavoidable = shortfalls_if_alone(draft)
  var best = copy draft, rng = random.new(0), round = 0
  effort = min(effort_per_job * ids.size, effort_limit)
  var left = effort
  while left > 0 {
    // If no job is held up by the others, no plan falls less short.
    held_up = ids.filter(id => draft.placements.shortfall_of(id) > unavoidable[id])
    lead = rng.choice(held_up) else return draft
    group = draw_group(draft, lead, edit rng)
    slack = annealing.draw_unpriced_slack(starting_slack, left, effort, edit rng)
    move = draw_move(draft, group, edit rng)
    attempt(edit draft, move, slack, edit rng)

    left -= draft.effort_for(move.jobs)
    round += 1
    if (left <= 0 or round % draft.rounds_per_copy() == 0)
        and draft.total.shortfall < best.total.shortfall {
      best = copy draft
    }
  }

  best
}

// If this is false, no plan has fewer overdue days, or as many and fewer missed deadlines.
pub fn may_be_less_late(draft: StaffDraft) -> Bool {
  score.sum(shortfalls_if_alone(draft)).is_less_late(draft.total.shortfall)
}

// Returns each job's shortfall if nobody had any other work.
fn shortfalls_if_alone(full: StaffDraft) -> List<Shortfall> {
  var draft = copy full
  _ = draft.lift(full.ids())
  full.ids().map(id => {
    draft.place_by(id, 0, (_, _) => 0, per_early_day: 1)
    shortfall = draft.placements.shortfall_of(id)
    _ = draft.lift([id])
    shortfall
  })
}

// Returns a job that falls short and some that compete with it for people, in a random order.
fn draw_group(draft: StaffDraft, lead: Size, edit rng: Rng) -> List<Size> {
  job = draft.job(lead)
  at_risk =
    deadlines.at_risk(job, draft.placements.dates_of(lead), draft.counted[lead], draft.margin)
  (first, last) = moves.draw_contested_days(job, at_risk, draft.period, max_reach_days, edit rng)
  var group = draft.bookings.draw_rivals(lead, first, last, max_rival_visits, edit rng)
  moves.line_up(edit group, edit rng)
  group.insert(rng.between(0, group.size), lead)
  group
}

// Returns a move with a random price on each day, which now and then has days reserved.
fn draw_move(draft: StaffDraft, take group: List<Size>, edit rng: Rng) -> Move {
  prices = List.filled_by(draft.period.size(), _ => rng.below(noise))
  dates = if rng.chance(0.1) { draft.placements.dates_of(group[rng.below(group.size)]) } else { [] }

  reserved = moves.draw_reserved(dates, edit rng)
  Move { jobs: group, period: draft.period, prices, reserved }
}

// Makes a move, and undoes it if it adds more than `slack` to the shortfall.
fn attempt(edit draft: StaffDraft, move: Move, slack: Shortfall, edit rng: Rng) {
  lifted = draft.lift(move.jobs)
  for position, id in move.jobs {
    travel = 2 * draft.all_sites[draft.site_of(id)].travel_minutes * minute
    per_early_day =
      max(early_work_weight * draft.job(id).minutes * minute / draft.job(id).interval, 1)
    turn = rng.below(draft.bookings.staff_size())
    draft.place_by(id, turn, (day, has_visit) => {
      price = try move.price_on(position, day)
      if has_visit { price } else { price + travel }
    }, per_early_day)
  }

  if not draft.total.shortfall.is_within(lifted.total.shortfall, slack) { draft.undo(lifted) }
}
