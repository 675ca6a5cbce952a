// One site's plan while it's being searched for. Jobs can be lifted out of it and placed again.
import ./calendar { Day, Period }
import ./cheapest { Choice }
import ./costs
import ./deadlines
import ./moves { SiteView }
import ./plan { Dates }
import ./score { Shortfall, Total }
import ./sites { Margin, Price, Site }

pub type Draft {
  pub readonly site: read Site,
  pub readonly period: Period,
  pub readonly counted: List<Period>,  // By job. Its deadlines count on these days.
  pub readonly hourly_rate: Price,
  pub readonly margin: Margin,
  pub readonly trip_money: Int,

  // The positions of the jobs that fit in at least one of the site's days.
  pub readonly possible_jobs: List<Size>,

  // This covers the trips and the jobs that are placed.
  pub readonly total: Total = Total {},

  slots: List<Slot>,          // There's one for each day of the period.
  placements: List<Choice?>,  // There's one for each job. Its cost leaves out the trips.
}

data Slot { open_minutes: Int, used_minutes: Int = 0 }

// Returns a draft with no job placed.
pub fn Draft.new(site: Site, period: Period, hourly_rate: Price, margin: Margin) -> Draft {
  slots = List.filled_by(period.size(), step => Slot {
    open_minutes: site.opening.minutes_on(period.first + step),
  })

  var possible_jobs = List<Size>()
  for index, job in site.jobs {
    if slots.any(slot => job.minutes <= slot.open_minutes) { possible_jobs.push(index) }
  }

  Draft {
    site,
    period,
    counted: site.jobs.map(job => deadlines.counted_period(site, job, [], period)),
    hourly_rate,
    margin,
    trip_money: costs.trip_money(site.trip_cost, hourly_rate),
    possible_jobs,
    slots,
    placements: List.filled_by(site.jobs.size, _ => none),
  }
}

pub fn Draft.dates(self) -> Dates {
  @placements.map(placed => if placed is some(choice) { copy choice.dates } else { [] })
}

pub fn Draft.dates_of(self, index: Size) -> [Day] {
  if @placements[index] is some(choice) { choice.dates } else { [] }
}

pub fn Draft.view(self) -> SiteView {
  SiteView {
    period: @period,
    trip_money: @trip_money,
    jobs: @possible_jobs,
    placements: @placements,
    shortfall: @total.shortfall,
  }
}

pub fn Draft.shortfall_of(self, index: Size) -> Shortfall {
  if @placements[index] is some(choice) { choice.cost.shortfall } else { Shortfall {} }
}

// Gives a job its cheapest dates beside the jobs that are already placed. It rides along free on
// their visits, and takes a new visit to cost what `trip_price` says for that day. It stays off the
// days in `reserved`, even if that makes it late.
pub fn Draft.place(edit self, index: Size, reserved: [Day], trip_price: fn(Day) -> Int) {
  @place_by(index, (day, has_visit) => {
    if reserved.has(day) { none } else if has_visit { 0 } else { trip_price(day) }
  })
}

// Gives a job the dates that are cheapest by `price_on`, among those that have room. That's told
// whether the day already has a visit, and returns none to rule it out. The prices only steer the
// choice, and the total stays true.
pub fn Draft.place_by(edit self, index: Size, price_on: fn(Day, Bool) -> Int?) {
  job = @site.jobs[index]
  per_early_day = costs.money_per_early_day(job, @hourly_rate)
  last_deadline = @counted[index].last
  var choice = cheapest.choose(job, @period, last_deadline, per_early_day, @margin, day => {
    slot = @slots[day - @period.first]
    if job.minutes > slot.open_minutes - slot.used_minutes { return none }
    price_on(day, slot.used_minutes > 0)
  })

  for day in choice.dates {
    has_visit = @slots[day - @period.first].used_minutes > 0
    choice.cost.money -= price_on(day, has_visit) else panic("a chosen day has a price")
  }

  @put_back(index, choice)
}

// Places every job. Those that can move least go first, so that the others can join their visits.
pub fn Draft.fill(edit self) {
  trip_money = @trip_money
  jobs = @possible_jobs.sorted_by(index => @site.jobs[index].early_limit)
  for index in jobs { @place(index, [], _ => trip_money) }

  @settle(jobs)
}

// Places every job on the dates that are given for it, apart from any that it's better off without.
pub fn Draft.follow(edit self, dates: Dates) {
  for index in copy @possible_jobs {
    @place_by(index, (day, _) => if dates[index].has(day) { 0 } else { none })
  }
}

// Moves each job in turn onto the days when `other` has visits, as far as it can without falling
// further short.
pub fn Draft.gather_like(edit self, other: Draft) {
  trip_money = @trip_money
  for index in copy @possible_jobs {
    _ = @lift(index)
    @place_by(index, (day, _) => {
      if other.slots[day - other.period.first].used_minutes > 0 { 0 } else { trip_money }
    })
  }
}

// Moves these jobs back to where they were lifted from.
pub fn Draft.undo(edit self, jobs: [Size], take lifted: List<Choice>) {
  for index in jobs { _ = @lift(index) }
  for position, choice in take lifted { @put_back(jobs[position], choice) }
}

// Removes a job, and any visit that leaves empty. The result is for `put_back`.
pub fn Draft.lift(edit self, index: Size) -> Choice {
  choice = @placements[index].take() else panic("only a placed job is lifted")
  for day in choice.dates {
    edit slot = @slots[day - @period.first]
    slot.used_minutes -= @site.jobs[index].minutes
    if slot.used_minutes == 0 { @total.money -= @trip_money }
  }

  @total.subtract(choice.cost)
  choice
}

pub fn Draft.put_back(edit self, index: Size, take choice: Choice) {
  require @placements[index] is none

  for day in choice.dates {
    edit slot = @slots[day - @period.first]
    if slot.used_minutes == 0 { @total.money += @trip_money }
    slot.used_minutes += @site.jobs[index].minutes
  }

  @total.add(choice.cost)
  @placements[index] = choice
}

// Places each of these jobs again at true prices, which can't raise the total.
pub fn Draft.improve(edit self, jobs: [Size]) {
  trip_money = @trip_money
  for index in jobs {
    _ = @lift(index)
    @place(index, [], _ => trip_money)
  }
}

// Improves these jobs until none of them can do better by itself.
pub fn Draft.settle(edit self, jobs: [Size]) {
  loop {
    before = @total
    @improve(jobs)
    if @total != before { continue }

    // A job that moved at no gain may have made room for one that had already had its turn. So the
    // last pass has to be one in which nothing moves.
    for index in jobs { @move_if_cheaper(index) }
    if @total == before { return }
  }
}

fn Draft.move_if_cheaper(edit self, index: Size) {
  before = @total
  trip_money = @trip_money
  kept = @lift(index)
  @place(index, [], _ => trip_money)
  if @total < before { return }

  _ = @lift(index)
  @put_back(index, kept)
}
