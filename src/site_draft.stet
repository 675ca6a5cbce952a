// One site's plan, without staff, while it's being searched for. Jobs can be lifted out of it and
// placed again. A job is known by its position in `Site.jobs`.
import ./calendar { Day, Period }
import ./cheapest { Choice }
import ./costs
import ./deadlines
import ./moves { SiteView }
import ./placements { Lifted, Placements }
import ./plan { Dates }
import ./score { Shortfall, Total }
import ./sites { Margin, Price, Site }

pub type SiteDraft {
  pub readonly site: read Site,
  pub readonly period: Period,
  pub readonly counted: List<Period>,  // By job. Its deadlines count on these days.
  pub readonly hourly_rate: Price,
  pub readonly margin: Margin,
  pub readonly trip_money: Int,
  pub readonly placements: Placements,

  // The positions of the jobs that fit in at least one of the site's days.
  pub readonly possible_jobs: List<Size>,

  // This covers the trips and the jobs that are placed.
  pub readonly total: Total = Total {},

  slots: List<Slot>,  // There's one for each day of the period.
}

data Slot { open_minutes: Int, used_minutes: Int = 0 }

// Returns a draft with no job placed.
pub fn SiteDraft.new(site: Site, period: Period, hourly_rate: Price, margin: Margin) -> SiteDraft {
  slots = List.filled_by(period.size(), step => Slot {
    open_minutes: site.opening.minutes_on(period.first + step),
  })

  var possible_jobs = List<Size>()
  for index, job in site.jobs {
    if slots.any(slot => job.minutes <= slot.open_minutes) { possible_jobs.push(index) }
  }

  SiteDraft {
    site,
    period,
    counted: site.jobs.map(job => deadlines.counted_period(site, job, [], period)),
    hourly_rate,
    margin,
    trip_money: costs.trip_money(site.trip_cost, hourly_rate),
    possible_jobs,
    slots,
    placements: Placements(site.jobs.size),
  }
}

pub fn SiteDraft.dates(self) -> Dates {
  List.filled_by(@site.jobs.size, index => copy @placements.dates_of(index))
}

pub fn SiteDraft.view(self) -> SiteView {
  SiteView {
    period: @period,
    trip_money: @trip_money,
    jobs: @possible_jobs,
    placements: @placements,
    shortfall: @total.shortfall,
  }
}

// Gives a lifted job its cheapest dates at true prices. It rides along free on others' visits.
pub fn SiteDraft.place(edit self, index: Size) {
  trip_money = @trip_money
  @place_by(index, (_, has_visit) => if has_visit { 0 } else { trip_money })
}

// Gives a job the dates that are cheapest by `price_on`, among those that have room. That's told
// whether the day already has a visit, and returns none to rule it out. The prices only steer the
// choice, and the total stays true.
pub fn SiteDraft.place_by(edit self, index: Size, price_on: fn(Day, Bool) -> Int?) {
  job = @site.jobs[index]
  per_early_day = costs.money_per_early_day(job, @hourly_rate)
  last_deadline = @counted[index].last
  var choice = cheapest.choose(job, @period, last_deadline, per_early_day, @margin, day => {
    slot = @slots[day - @period.first]
    if job.minutes > slot.open_minutes - slot.used_minutes { return none }
    price_on(day, slot.used_minutes > 0)
  })

  for day in choice.dates {
    has_visit = @slots[day - @period.first].used_minutes > 0
    choice.cost.money -= price_on(day, has_visit) else panic("a chosen day has a price")
  }

  @add(index, choice)
}

// Places every job. Those that can move least go first, so that the others can join their visits.
pub fn SiteDraft.fill(edit self) {
  jobs = @possible_jobs.sorted_by(index => @site.jobs[index].early_limit)
  for index in jobs { @place(index) }

  @settle(jobs)
}

// Places every job on the dates that are given for it, apart from any that it's better off without.
pub fn SiteDraft.fill_from(edit self, dates: Dates) {
  for index in copy @possible_jobs {
    @place_by(index, (day, _) => if dates[index].has(day) { 0 } else { none })
  }
}

// Moves each job in turn onto the days when `other` has visits, as far as it can without falling
// further short.
pub fn SiteDraft.gather_like(edit self, other: SiteDraft) {
  trip_money = @trip_money
  for index in copy @possible_jobs {
    _ = @remove(index)
    @place_by(index, (day, _) => {
      if other.slots[day - other.period.first].used_minutes > 0 { 0 } else { trip_money }
    })
  }
}

// Removes these jobs, and any visit that leaves empty.
pub fn SiteDraft.lift(edit self, jobs: [Size]) -> Lifted {
  total = @total
  Lifted { total, choices: jobs.map(index => (index, @remove(index))) }
}

// Goes back to before the last `lift`. Just the lifted jobs have to have been placed since then.
pub fn SiteDraft.undo(edit self, take lifted: Lifted) {
  for (index, _) in lifted.choices { _ = @remove(index) }
  for (index, choice) in take lifted.choices { @add(index, choice) }
}

fn SiteDraft.remove(edit self, index: Size) -> Choice {
  choice = @placements.remove(index)
  for day in choice.dates {
    edit slot = @slots[day - @period.first]
    slot.used_minutes -= @site.jobs[index].minutes
    if slot.used_minutes == 0 { @total.money -= @trip_money }
  }

  @total.subtract(choice.cost)
  choice
}

fn SiteDraft.add(edit self, index: Size, take choice: Choice) {
  require not @placements.has(index)

  for day in choice.dates {
    edit slot = @slots[day - @period.first]
    if slot.used_minutes == 0 { @total.money += @trip_money }
    slot.used_minutes += @site.jobs[index].minutes
  }

  @total.add(choice.cost)
  @placements.put(index, choice)
}

// Places each of these jobs again at true prices, which can't raise the total.
pub fn SiteDraft.improve(edit self, jobs: [Size]) {
  for index in jobs {
    _ = @remove(index)
    @place(index)
  }
}

// Improves these jobs until none of them can do better by itself.
pub fn SiteDraft.settle(edit self, jobs: [Size]) {
  loop {
    before = @total
    @improve(jobs)
    if @total != before { continue }

    // A job that moved at no gain may have made room for one that had already had its turn. So the
    // last pass has to be one in which nothing moves.
    for index in jobs { @move_if_cheaper(index) }
    if @total == before { return }
  }
}

fn SiteDraft.move_if_cheaper(edit self, index: Size) {
  lifted = @lift([index])
  @place(index)
  if @total >= lifted.total { @undo(lifted) }
}
