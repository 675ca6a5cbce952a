// The random changes that a search tries at one site.
import random { Rng }
import ./calendar { Day, Period }
import ./placements { Placements }
import ./score { Shortfall }

// These were tuned on generated sites.
const usual_max_group = 24
const whole_group_work = 0.25  // What larger groups may add, as a share of a round's work.
const max_reach_days = 30

// What's planned at a site so far. `jobs` has those that can move, as positions in `placements`.
pub data SiteView {
  period: Period,
  trip_money: Int,
  jobs: [Size],
  placements: read Placements,
  shortfall: Shortfall,  // This is the whole plan's, so with staff it covers every site.
}

pub data Move {
  jobs: List<Size>,          // These are placed again, in a random order.
  trip_prices: List<Int>,    // There's one for each day of the period.
  reserved: List<Day> = [],  // Only the job that's placed last may use these days.
}

pub fn draw(site: SiteView, edit rng: Rng) -> Move {
  var move = if rng.chance(0.5) { shift_visit(site, edit rng) } else { regroup(site, edit rng) }

  // Where jobs compete for open hours, the best plan may have each of them give way a little, and
  // no price would make them do that.
  if not site.shortfall.is_zero() and rng.chance(0.5) {
    taken = site.placements.dates_of(rng.choice(move.jobs) else panic("every move has a job"))
    move.reserved = rng.sample(taken, min(rng.between(1, 4), taken.size))
  }

  move
}

// Pushes the jobs out of one visit, and offers them and their neighbors a free day nearby.
fn shift_visit(site: SiteView, edit rng: Rng) -> Move {
  period = site.period
  lead = rng.choice(site.jobs) else panic("a site with no jobs has no rounds")
  day = rng.choice(site.placements.dates_of(lead)) else rng.between(period.first, period.last)
  reach = if rng.chance(0.5) { 0 } else { rng.between(1, max_reach_days) }

  var trip_prices = noisy_prices(site, site.trip_money, edit rng)
  offered = day + rng.between(-reach, reach)
  if period.has(offered) { trip_prices[offered - period.first] = 0 }
  trip_prices[day - period.first] = 10 * site.trip_money

  jobs = site.jobs.filter(index => {
    index == lead or site.placements.dates_of(index).any(date => (date - day).abs() <= reach)
  })

  Move { jobs, trip_prices }
}

// Picks jobs from anywhere, and prices each trip as if it will be shared.
fn regroup(site: SiteView, edit rng: Rng) -> Move {
  count = min(rng.between(1, usual_max_group), site.jobs.size)
  var trip_prices = noisy_prices(site, site.trip_money / rng.between(1, 4), edit rng)
  trip_prices[rng.below(trip_prices.size)] = 0
  Move { jobs: rng.sample(site.jobs, count), trip_prices }
}

// Many dates tie for a job by itself, and the noise gets each of them tried.
fn noisy_prices(site: SiteView, trip_money: Int, edit rng: Rng) -> List<Int> {
  List.filled_by(site.period.size(), _ => trip_money + rng.below(trip_money / 4 + 1))
}

// Puts a group in a random order, and usually cuts a large one short.
pub fn line_up(edit jobs: List<Size>, edit rng: Rng) {
  rng.shuffle(edit jobs)
  if not keeps_group_whole(jobs.size, edit rng) { jobs.truncate(usual_max_group) }
}

// A trip is only saved if all of its jobs leave, so a group of any size sometimes moves whole. The
// larger it is, the rarer that is, which keeps the time that a round takes on average.
fn keeps_group_whole(size: Size, edit rng: Rng) -> Bool {
  size <= usual_max_group or rng.chance(whole_group_work * F64(usual_max_group) / F64(size))
}
