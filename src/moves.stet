// The random changes that the searches try, with or without staff.
import random { Rng }
import ./calendar { Day, Period }
import ./placements { Placements }
import ./score { Shortfall }
import ./sites { Job }

// These were tuned on generated sites.
const usual_max_group = 24
const whole_group_work = 0.25  // What larger groups may add, as a share of a round's work.
const max_reach_days = 30
const max_reserved_days = 4

// What's planned at a site so far. `jobs` has those that can move, as positions in `placements`.
pub data SiteView {
  period: Period,
  trip_money: Int,
  jobs: [Size],
  placements: read Placements,
  shortfall: Shortfall,  // This is the whole plan's, so with staff it covers every site.
}

// Some jobs to lift out and place again, at prices that steer them somewhere new.
pub data Move {
  jobs: List<Size>,  // They're placed in this order.
  period: Period,
  prices: List<Int>,         // There's one for each day of the period.
  reserved: List<Day> = [],  // Only the job that's placed last may use these days.
}

// Returns the price of a day for the job at this position in the move, or none if it's kept off it.
pub inline fn Move.price_on(self, position: Size, day: Day) -> Int? {
  if @reserved.has(day) and position < @jobs.size - 1 { return none }
  @prices[day - @period.first]
}

// Takes that as the price of a trip, so a job rides along free if the day has a visit.
pub inline fn Move.trip_price_on(self, position: Size, day: Day, has_visit: Bool) -> Int? {
  price = try @price_on(position, day)
  if has_visit { 0 } else { price }
}

// Returns a move that may lower the cost at one site. Its jobs still have to be lined up.
pub fn draw(site: SiteView, edit rng: Rng) -> Move {
  var move = if rng.chance(0.5) { shift_visit(site, edit rng) } else { regroup(site, edit rng) }
  if not site.shortfall.is_zero() and rng.chance(0.5) {
    giving_way = rng.choice(move.jobs) else panic("every move has a job")
    move.reserved = draw_reserved(site.placements.dates_of(giving_way), edit rng)
  }

  move
}

// Returns a few of a job's dates, to be kept for another. Where jobs compete for time, the best
// plan may have each of them give way a little, and no price would make them do that.
pub fn draw_reserved(dates: [Day], edit rng: Rng) -> List<Day> {
  rng.sample(dates, min(rng.between(1, max_reserved_days), dates.size))
}

// Returns the first and last of some days on which others may be in the way of a job that falls
// short. `at_risk` has the deadlines at which it does.
pub fn draw_contested_days(
  job: Job,
  at_risk: [Int],
  period: Period,
  max_reach: Int,
  edit rng: Rng,
) -> (Int, Int) {
  due = rng.choice(at_risk) else panic("the job falls short")

  // A missed deadline may come from where the job was put in another cycle.
  day = if rng.chance(0.7) {
    max(due, period.first)
  } else {
    rng.between(period.first, period.last)
  }

  reach = rng.between(0, max_reach)
  (day - job.early_limit - reach, day + rng.between(0, reach))
}

// Pushes the jobs out of one visit, and offers them and their neighbors a free day nearby.
fn shift_visit(site: SiteView, edit rng: Rng) -> Move {
  period = site.period
  lead = rng.choice(site.jobs) else panic("a site with no jobs has no rounds")
  day = rng.choice(site.placements.dates_of(lead)) else rng.between(period.first, period.last)
  reach = if rng.chance(0.5) { 0 } else { rng.between(1, max_reach_days) }

  var prices = noisy_prices(site, site.trip_money, edit rng)
  offered = day + rng.between(-reach, reach)
  if period.has(offered) { prices[offered - period.first] = 0 }
  prices[day - period.first] = 10 * site.trip_money

  jobs = site.jobs.filter(index => {
    index == lead or site.placements.dates_of(index).any(date => (date - day).abs() <= reach)
  })

  Move { jobs, period, prices }
}

// Picks jobs from anywhere, and prices each trip as if it will be shared.
fn regroup(site: SiteView, edit rng: Rng) -> Move {
  count = min(rng.between(1, usual_max_group), site.jobs.size)
  var prices = noisy_prices(site, site.trip_money / rng.between(1, 4), edit rng)
  prices[rng.below(prices.size)] = 0
  Move { jobs: rng.sample(site.jobs, count), period: site.period, prices }
}

// Many dates tie for a job by itself, and the noise gets each of them tried.
fn noisy_prices(site: SiteView, trip_money: Int, edit rng: Rng) -> List<Int> {
  List.filled_by(site.period.size(), _ => trip_money + rng.below(trip_money / 4 + 1))
}

// Puts a group in a random order, and usually cuts a large one short.
pub fn line_up(edit jobs: List<Size>, edit rng: Rng) {
  rng.shuffle(edit jobs)
  if not keeps_group_whole(jobs.size, edit rng) { jobs.truncate(usual_max_group) }
}

// A trip is only saved if all of its jobs leave, so a group of any size sometimes moves whole. The
// larger it is, the rarer that is, which keeps the time that a round takes on average.
fn keeps_group_whole(size: Size, edit rng: Rng) -> Bool {
  size <= usual_max_group or rng.chance(whole_group_work * F64(usual_max_group) / F64(size))
}
