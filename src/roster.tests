import random
import ./made_up { Firm }
import ./opening { Opening }
import ./rota

fn busy_firm(seed: Int) -> Firm {
  made_up.firm(seed, max_sites: 5, max_jobs_at_site: 5, max_people: 4, days: 21)
}

fn no_dates(firm: Firm) -> List<Dates> { firm.sites.map(site => site.jobs.map(_ => List<Day>())) }

test "a full roster keeps the rules, and no job is overdue when moving it would help" (seed: Int) {
  firm = busy_firm(seed)
  var roster = Roster(firm.sites, firm.staff, firm.period, 60)
  roster.fill_near(no_dates(firm))
  expect firm.better_moved_alone(roster.routes.trips()) == []
}

// Works the total out again from the visits and the missed deadlines.
fn recount(firm: Firm, roster: Roster) -> Total {
  plans = rota.lay_out(firm.sites, firm.staff, firm.period, roster.routes.trips())
  var total = Total {}
  for work in roster.routes.jobs {
    lapses = plans[work.site].lapses[work.position]
    total.shortfall.overdue_days += firm.overdue_days(work.site, work.position, lapses)
    total.shortfall.misses += lapses.size
  }

  for site, laid_out in plans {
    for visit in laid_out.visits {
      total.shortfall.lacking_days += visit.tasks.sum(task => {
        made_up.lacking_days(firm.sites[site].jobs[task.job], task.due, visit.day, roster.margin)
      })

      total.money += costs.trip_money(firm.sites[site].trip_cost, 60) + visit.tasks.sum(task => {
        max(task.due - visit.day, 0)
          * costs.money_per_early_day(firm.sites[site].jobs[task.job], 60)
      })
    }
  }

  total
}

test "the total stays true at any prices, and a move can be undone" (seed: Int) {
  firm = busy_firm(seed)
  var roster = Roster(firm.sites, firm.staff, firm.period, 60, each(0, 3)), rng = random.new(seed)
  roster.fill_near(no_dates(firm))
  for _ in 0..10 {
    before = roster.routes.trips()
    group = rng.sample(roster.ids(), min(3, roster.ids().size))
    prices = List.filled_by(21, _ => rng.below(10_000_000))
    lifted = roster.lift(group)
    for id in group {
      roster.place_by(id, rng.below(4), (day, _) => prices[day], rng.below(500_000))
    }

    if rng.chance(0.5) {
      roster.undo(lifted)
      expect roster.routes.trips() == before
    }

    expect roster.total == recount(firm, roster)
  }
}

test "the total stays true when the margin changes" (seed: Int, before: Margin, after: Margin) {
  firm = busy_firm(seed)
  var roster = Roster(firm.sites, firm.staff, firm.period, 60, before)
  roster.fill_near(no_dates(firm))
  roster.change_margin(after)
  expect roster.margin == after and roster.total == recount(firm, roster)
}

test "the total of many sites may be too large for an Int" {
  always = Opening { week: opening.parse_week("Mon-Sun 00:00-24:00") }
  daily = Job { name: "test", last_done: -1, interval: 1, early_limit: 0, minutes: 60 }
  site = Site { name: "test", trip_cost: 1_000_000_000, opening: always, jobs: [daily] }
  all_sites = List.filled(260, site)
  staff = List.filled(11, Person { name: "test", skills: [], working: always })
  var roster = Roster(all_sites, staff, Period { first: 0, last: 364 }, 100)
  for id in roster.ids() { roster.place(id, id) }

  expect roster.total.shortfall.overdue_days == 0 and roster.total.money > Int.max_value()
}
