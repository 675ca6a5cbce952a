// The plan for all the sites and people while it's being searched for. As in a `SiteDraft`, jobs
// can be lifted out of it and placed again. A job is known by its id in `Bookings.jobs`.
import ./calendar { Day, Period }
import ./cheapest { Choice }
import ./costs
import ./deadlines
import ./moves { SiteView }
import ./people { Person }
import ./placements { Lifted, Placements }
import ./plan { Dates }
import ./score { Shortfall, Total }
import ./sites { Job, Margin, Price, Site }
import ./staff_bookings { Bookings }

pub type StaffDraft {
  pub readonly all_sites: [Site],
  pub readonly period: Period,
  pub readonly counted: List<Period>,  // By job. Its deadlines count on these days.
  pub readonly hourly_rate: Price,
  pub readonly margin: Margin,
  pub readonly trip_money: List<Int>,  // By site.
  pub readonly bookings: Bookings,
  pub readonly placements: Placements,

  // This covers the trips and the jobs that are placed.
  pub readonly total: Total = Total {},

  ids_by_site: List<List<Size>>,
  changes: List<Change> = [],  // What's been done to the bookings since `lift` was last called.
}

data Change { id: Size, day: Day, person: Size, is_added: Bool }

// Returns a draft with no job placed.
pub fn StaffDraft.new(
  all_sites: [Site],
  staff: [Person],
  period: Period,
  hourly_rate: Price,
  margin: Margin = 0,
) -> StaffDraft {
  bookings = Bookings(all_sites, staff, period)
  var ids_by_site = List.filled(all_sites.size, List<Size>())
  for id, work in bookings.jobs { ids_by_site[work.site].push(id) }

  counted = bookings.jobs.map(work => {
    site = all_sites[work.site]
    deadlines.counted_period(site, site.jobs[work.position], staff, period)
  })

  StaffDraft {
    all_sites,
    period,
    counted,
    hourly_rate,
    margin,
    trip_money: costs.trip_money_by_site(all_sites, hourly_rate),
    ids_by_site,
    placements: Placements(bookings.jobs.size),
    bookings,
  }
}

pub fn StaffDraft.ids(self) -> List<Size> { List.filled_by(@bookings.jobs.size, id => id) }

pub fn StaffDraft.site_of(self, id: Size) -> Size { @bookings.jobs[id].site }

pub fn StaffDraft.job(self, id: Size) -> read Job {
  @all_sites[@site_of(id)].jobs[@bookings.jobs[id].position]
}

pub fn StaffDraft.view(self, site: Size) -> SiteView {
  SiteView {
    period: @period,
    trip_money: @trip_money[site],
    jobs: @ids_by_site[site],
    placements: @placements,
    shortfall: @total.shortfall,
  }
}

// Returns about how long it takes to move these jobs, so that a search can last the same time for
// any mix of jobs. Looking through the year is like booking twenty services.
pub fn StaffDraft.effort_for(self, jobs: [Size]) -> Int {
  jobs.sum(id => 20 + @placements.dates_of(id).size)
}

// A copy takes longer the more sites and people there are, and a round of a search doesn't.
pub fn StaffDraft.rounds_per_copy(self) -> Int {
  1 + (@all_sites.size + @bookings.staff_size()) / 10
}

// Gives a lifted job the dates that are cheapest by `price_on`, among those on which somebody has
// room. That's told whether the job could join a visit, and returns none to rule the day out. An
// early day has its true price, unless one is given. The prices only steer the choice, and the
// total stays true. `turn` decides who's asked first.
pub fn StaffDraft.place_by(
  edit self,
  id: Size,
  turn: Size,
  price_on: fn(Day, Bool) -> Int?,
  per_early_day: Int? = none,
) {
  job = @all_sites[@site_of(id)].jobs[@bookings.jobs[id].position]
  true_price = costs.money_per_early_day(job, @hourly_rate)
  last_deadline = @counted[id].last
  var choice = cheapest.choose(
    job,
    @period,
    last_deadline,
    per_early_day else true_price,
    @margin,
    day => price_on(day, try @bookings.offer(id, day, turn) is not :new_visit(_)),
  )

  choice.cost.money = 0
  for index, day in choice.dates {
    due = deadlines.deadline(job, choice.dates, index)
    choice.cost.money += costs.early_money(due, day, true_price)
    match @bookings.offer(id, day, turn) else panic("a chosen day has room") {
      :join(person) | :new_visit(person) => @change(Change { id, day, person, is_added: true })
      :take_over(person, from) => {
        for other in copy @bookings.jobs_of_visit(@site_of(id), day, from) {
          @change(Change { id: other, day, person: from, is_added: false })
          @change(Change { id: other, day, person, is_added: true })
        }

        @change(Change { id, day, person, is_added: true })
      }
    }
  }

  @total.add(choice.cost)
  @placements.put(id, choice)
}

// Gives a lifted job its cheapest dates at true prices.
pub fn StaffDraft.place(edit self, id: Size, turn: Size) {
  trip_money = @trip_money[@site_of(id)]
  @place_by(id, turn, (_, has_visit) => if has_visit { 0 } else { trip_money })
}

// Removes these jobs, and any visit that leaves empty.
pub fn StaffDraft.lift(edit self, jobs: [Size]) -> Lifted {
  @changes.clear()
  total = @total
  Lifted { total, choices: jobs.map(id => (id, @remove(id))) }
}

// Goes back to before the last `lift`. Just the lifted jobs have to have been placed since then.
pub fn StaffDraft.undo(edit self, take lifted: Lifted) {
  while @changes.pop() is some(change) {
    @apply(Change { ..change, is_added: not change.is_added })
  }

  @total = lifted.total
  for (id, choice) in take lifted.choices { @placements.put(id, choice) }
}

fn StaffDraft.remove(edit self, id: Size) -> Choice {
  choice = @placements.remove(id)
  for day in choice.dates {
    @change(Change { id, day, person: @bookings.person_for(id, day), is_added: false })
  }

  @total.subtract(choice.cost)
  choice
}

fn StaffDraft.change(edit self, change: Change) {
  @apply(change)
  @changes.push(change)
}

fn StaffDraft.apply(edit self, change: Change) {
  trip_money = @trip_money[@site_of(change.id)]
  if change.is_added {
    if @bookings.add(change.id, change.day, change.person) { @total.money += trip_money }
  } else if @bookings.remove(change.id, change.day, change.person) {
    @total.money -= trip_money
  }
}

// Places each of these jobs again at true prices, which can't raise the total.
pub fn StaffDraft.improve(edit self, jobs: [Size], turn: Size) {
  for id in jobs {
    _ = @remove(id)
    @place(id, turn)
  }
}

// Places every job on the dates that are given for its site, as far as people have room. It only
// leaves them otherwise if that saves more than its new trips cost. Those that can move least go
// first.
pub fn StaffDraft.fill_near(edit self, dates_by_site: [Dates]) {
  for id in @ids().sorted_by(id => @job(id).early_limit) {
    dates = dates_by_site[@site_of(id)][@bookings.jobs[id].position]
    trip_money = @trip_money[@site_of(id)]
    @place_by(id, 0, (day, _) => if dates.has(day) { 0 } else { trip_money })
  }

  @settle()
}

// Weighs the same trips by another margin, and then settles them.
pub fn StaffDraft.change_margin(edit self, margin: Margin) {
  @margin = margin
  for id in 0..@bookings.jobs.size {
    job = @all_sites[@site_of(id)].jobs[@bookings.jobs[id].position]
    var choice = @placements.remove(id)
    @total.subtract(choice.cost)
    choice.cost.shortfall.lacking_days = 0
    for index, day in choice.dates {
      due = deadlines.deadline(job, choice.dates, index)
      choice.cost.shortfall.lacking_days += costs.lacking_days(due, day, job.margin(margin))
    }

    @total.add(choice.cost)
    @placements.put(id, choice)
  }

  @settle()
}

// Moves jobs one at a time, and only for a gain, until none can do better by itself.
pub fn StaffDraft.settle(edit self) {
  loop {
    before = @total
    for id in 0..@bookings.jobs.size {
      lifted = @lift([id])
      @place(id, 0)
      if @total >= lifted.total { @undo(lifted) }
    }

    if @total == before { return }
  }
}
