// Chooses the dates of all of a site's jobs, for the fewest overdue days, then the fewest missed
// deadlines, then the fewest days that they lack of the margin, and then the lowest cost.
//
// Up to three searches run, in this order:
// 1. `search_afresh` looks for a cheap plan. If nothing in it falls short, that's the answer.
// 2. `site_unpriced` looks for less shortfall, since prices can lead a search away from that.
// 3. `finish` takes whichever of their plans falls less short, and lowers its cost.
import random { Rng }
import ./annealing
import ./calendar { Period }
import ./moves { Move }
import ./plan { Dates }
import ./score { Cost, Shortfall }
import ./site_draft { SiteDraft }
import ./site_unpriced
import ./sites { Margin, Price, Site }

// These were tuned on generated sites. On those of up to a dozen jobs, ten times the rounds saved
// less than 1% on average.
const rounds_per_job = 300
const max_rounds = 30_000
const first_search_slack = annealing.loose_by(2)

// If sites of up to a dozen jobs counted as small, an overloaded firm would take twice as long.
const max_small_site_jobs = 6

// The most rounds that each search may have.
data Rounds {
  priced: Int,
  unpriced: Int,  // These are quicker, so there may be more.
  polish: Int,    // A search that only has to lower a good plan's cost needs fewer.
}

fn Rounds.new(round_limit: Int, margin: Margin) -> Rounds {
  // With a margin, rounds are slower and more searches may run.
  priced = if margin == 0 { round_limit } else { round_limit / 3 }
  Rounds { priced, unpriced: 3 * priced, polish: priced / 3 }
}

// The seed is fixed, so the same site always gets the same dates.
pub fn choose_dates(
  site: Site,
  period: Period,
  hourly_rate: Price,
  round_limit: Int = max_rounds,
  margin: Margin = 0,
) -> Dates {
  chosen = if margin == 0 {
    plan_without_margin(site, period, hourly_rate, round_limit)
  } else {
    plan_with_margin(site, period, hourly_rate, round_limit, margin)
  }

  chosen.dates()
}

// Returns the dates that the search for people's trips starts from. At a large site, it takes long
// to look further for ways in which its jobs could share one visit a day. That's of little use to
// people, who can make several visits at once, and whose own search looks for the same gains.
pub fn choose_start(site: Site, period: Period, hourly_rate: Price, margin: Margin) -> Dates {
  if site.jobs.size <= max_small_site_jobs {
    return choose_dates(site, period, hourly_rate, margin: margin)
  }

  search_afresh(SiteDraft(site, period, hourly_rate, margin), Rounds(max_rounds, margin)).dates()
}

fn plan_without_margin(
  site: Site,
  period: Period,
  hourly_rate: Price,
  round_limit: Int,
) -> SiteDraft {
  rounds = Rounds(round_limit, margin: 0)
  cheap = search_afresh(SiteDraft(site, period, hourly_rate, margin: 0), rounds)
  if cheap.total.shortfall.is_zero() { return cheap }

  timely_dates = site_unpriced.meet_deadlines(site.jobs, site.opening, period, rounds.unpriced)
  finish(cheap, timely_dates, rounds)
}

fn plan_with_margin(
  site: Site,
  period: Period,
  hourly_rate: Price,
  round_limit: Int,
  margin: Margin,
) -> SiteDraft {
  rounds = Rounds(round_limit, margin)
  cheap = search_afresh(SiteDraft(site, period, hourly_rate, margin), rounds)
  if cheap.total.shortfall.is_zero() { return cheap }

  // A margin can lead the search away from plans that are less late. So go on from the plan that
  // the site gets without one, if that's better.
  var start = copy cheap
  if site_unpriced.may_be_less_late(cheap) {
    var plain = SiteDraft(site, period, hourly_rate, margin)
    plain.fill_from(plan_without_margin(site, period, hourly_rate, round_limit).dates())
    if plain.total < cheap.total { start = plain }
  }

  timely_dates = site_unpriced.leave_margin(start, rounds.unpriced)
  finish(cheap, timely_dates, rounds)
}

fn search_afresh(take draft: SiteDraft, rounds: Rounds) -> SiteDraft {
  draft.fill()
  anneal(draft, rounds.priced, first_search_slack)
}

// These searches are strict, since one that fell further short might never get back, and so would
// save nothing.
fn finish(take cheap: SiteDraft, timely_dates: Dates, rounds: Rounds) -> SiteDraft {
  var timely = SiteDraft(cheap.site, cheap.period, cheap.hourly_rate, cheap.margin)
  timely.fill_from(timely_dates)
  if timely.total.shortfall < cheap.total.shortfall {
    // Ignoring prices scatters the whole year's jobs, even if only a few days are crowded.
    timely.gather_like(cheap)
    anneal(timely, rounds.priced, annealing.strict)
  } else if site_unpriced.may_be_less_late(cheap) {
    // While jobs made each other late, most moves were judged by that and not by what they cost.
    anneal(cheap, rounds.polish, annealing.strict)
  } else {
    cheap
  }
}

// Returns the best plan that it comes across, which is never worse than the one that it's given.
//
// One job can be placed exactly, but jobs that share a visit hold each other there, even when they
// would all be better off elsewhere. So this keeps lifting out a group of jobs and placing them
// again at distorted trip prices.
fn anneal(take draft: SiteDraft, round_limit: Int, starting_slack: Shortfall) -> SiteDraft {
  var best = copy draft, rng = random.new(0)
  rounds = min(rounds_per_job * draft.possible_jobs.size, round_limit)
  for round in 0..rounds {
    var move = moves.draw(draft.view(), edit rng)
    slack = annealing.draw_slack(starting_slack, draft.trip_money, rounds - round, rounds, edit rng)
    moves.line_up(edit move.jobs, edit rng)
    attempt(edit draft, move, slack)
    if draft.total < best.total { best = copy draft }
  }

  // A move only improves the jobs that it lifts, and may have made room for another that's overdue.
  best.settle(draft.possible_jobs)
  best
}

// Makes a move, and undoes it if it adds more than `slack` to the total.
fn attempt(edit draft: SiteDraft, move: Move, slack: Cost) {
  lifted = draft.lift(move.jobs)
  for position, index in move.jobs {
    draft.place_by(index, (day, has_visit) => move.trip_price_on(position, day, has_visit))
  }

  draft.improve(move.jobs)
  if not draft.total.is_within(lifted.total, slack) { draft.undo(lifted) }
}
