// Chooses the dates of all of a site's jobs, for the fewest overdue days, then the fewest missed
// deadlines, then the fewest days that they lack of the margin, and then the lowest cost.
//
// One job can be placed exactly, but jobs that share a visit hold each other there, even when they
// would all be better off elsewhere. So the search keeps lifting out a group of jobs and placing
// them again at distorted trip prices. At first it accepts a result that costs a little more, and
// it grows stricter as it goes (simulated annealing).
import random { Rng }
import ./annealing
import ./calendar { Period }
import ./site_draft { SiteDraft }
import ./moves { Move }
import ./site_unpriced
import ./plan { Dates }
import ./score { Cost, Shortfall }
import ./sites { Margin, Price, Site }

// These were tuned on generated sites. On those of up to a dozen jobs, ten times the rounds saved
// less than 1% on average.
const rounds_per_job = 300
const max_rounds = 30_000
const unpriced_round_ratio = 3  // The rounds of `site_unpriced` are quicker, so it may have more.
const margin_round_ratio = 3    // With a margin, rounds are slower and more searches may run.
const last_round_ratio = 3      // A search that only has to lower a good plan's cost needs fewer.
const first_search_slack = annealing.loose_by(2)

// If sites of up to a dozen jobs counted as small, an overloaded firm would take twice as long.
const max_small_site_jobs = 6

// The seed is fixed, so the same site always gets the same dates.
pub fn choose_dates(
  site: Site,
  period: Period,
  hourly_rate: Price,
  round_limit: Int = max_rounds,
  margin: Margin = 0,
) -> Dates {
  limit = limit_with(margin, round_limit)
  cheap = search_afresh(site, period, hourly_rate, margin, limit)
  if cheap.total.shortfall.is_zero() { return cheap.dates() }

  // Prices can lead the search away from plans that fall less short, so look again without them.
  dates = if margin == 0 {
    site_unpriced.meet_deadlines(site.jobs, site.opening, period, unpriced_round_ratio * limit)
  } else {
    site_unpriced.leave_margin(least_late_start(cheap, round_limit), unpriced_round_ratio * limit)
  }

  var timely = SiteDraft(site, period, hourly_rate, margin)
  timely.fill_from(dates)
  if timely.total.shortfall < cheap.total.shortfall {
    // That search scatters the whole year's jobs, even if only a few days are crowded.
    timely.gather_like(cheap)

    // With any slack in days, the search might never get back to so few, and so save nothing.
    return anneal(timely, limit, annealing.strict).dates()
  }

  // While jobs make each other late, most moves are judged by that and not by what they cost.
  if not site_unpriced.may_be_less_late(cheap) { return cheap.dates() }
  anneal(cheap, limit / last_round_ratio, annealing.strict).dates()
}

// Returns the dates that the search for people's trips starts from. At a large site, it takes long
// to look further for ways in which its jobs could share one visit a day. That's of little use to
// people, who can make several visits at once, and whose own search looks for the same gains.
pub fn choose_start(site: Site, period: Period, hourly_rate: Price, margin: Margin) -> Dates {
  if site.jobs.size <= max_small_site_jobs {
    return choose_dates(site, period, hourly_rate, margin: margin)
  }

  search_afresh(site, period, hourly_rate, margin, limit_with(margin, max_rounds)).dates()
}

fn limit_with(margin: Margin, round_limit: Int) -> Int {
  if margin == 0 { round_limit } else { round_limit / margin_round_ratio }
}

fn search_afresh(
  site: Site,
  period: Period,
  hourly_rate: Price,
  margin: Margin,
  round_limit: Int,
) -> SiteDraft {
  var draft = SiteDraft(site, period, hourly_rate, margin)
  draft.fill()
  anneal(draft, round_limit, first_search_slack)
}

// A margin can lead the search away from plans that are less late. So this returns the plan that
// the site gets without one, if that's better than the draft.
fn least_late_start(draft: SiteDraft, round_limit: Int) -> SiteDraft {
  if not site_unpriced.may_be_less_late(draft) { return draft }
  var plain = SiteDraft(draft.site, draft.period, draft.hourly_rate, draft.margin)
  plain.fill_from(choose_dates(draft.site, draft.period, draft.hourly_rate, round_limit))
  if plain.total < draft.total { plain } else { draft }
}

// Returns the best plan that it comes across, which is never worse than the one that it's given.
fn anneal(take draft: SiteDraft, round_limit: Int, starting_slack: Shortfall) -> SiteDraft {
  var best = copy draft, rng = random.new(0)
  rounds = min(rounds_per_job * draft.possible_jobs.size, round_limit)
  for round in 0..rounds {
    var move = moves.draw(draft.view(), edit rng)
    slack = annealing.draw_slack(starting_slack, draft.trip_money, rounds - round, rounds, edit rng)
    moves.line_up(edit move.jobs, edit rng)
    attempt(edit draft, move, slack)
    if draft.total < best.total { best = copy draft }
  }

  // A move only improves the jobs that it lifts, and may have made room for another that's overdue.
  best.settle(draft.possible_jobs)
  best
}

// Makes a move, and undoes it if it adds more than `slack` to the total.
fn attempt(edit draft: SiteDraft, move: Move, slack: Cost) {
  lifted = draft.lift(move.jobs)
  for position, index in move.jobs {
    draft.place_by(index, (day, has_visit) => move.trip_price_on(position, day, has_visit))
  }

  draft.improve(move.jobs)
  if not draft.total.is_within(lifted.total, slack) { draft.undo(lifted) }
}
