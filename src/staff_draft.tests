import random
import ./made_up { Firm }
import ./samples { job, open, person }
import ./staff_plan

fn busy_firm(seed: Int) -> Firm {
  made_up.firm(seed, max_sites: 5, max_jobs_at_site: 5, max_people: 4, days: 21)
}

fn no_dates(firm: Firm) -> List<Dates> { firm.sites.map(site => site.jobs.map(_ => List<Day>())) }

test "a full draft keeps the rules, and moving one job saves no overdue day or missed deadline" (
  seed: Int,
) {
  firm = busy_firm(seed)
  var draft = StaffDraft(firm.sites, firm.staff, firm.period, 60)
  draft.fill_near(no_dates(firm))
  expect firm.better_moved_alone(draft.bookings.trips()) == []
}

// Works the total out again from the visits and the missed deadlines.
fn recount(firm: Firm, draft: StaffDraft) -> Total {
  plans = staff_plan.lay_out(firm.sites, firm.staff, firm.period, draft.bookings.trips())
  var total = Total {}
  for work in draft.bookings.jobs {
    lapses = plans[work.site].lapses[work.position]
    total.shortfall.overdue_days += firm.overdue_days(work.site, work.position, lapses)
    total.shortfall.misses += lapses.size
  }

  for site, laid_out in plans {
    for visit in laid_out.visits {
      total.shortfall.lacking_days += visit.tasks.sum(task => {
        made_up.lacking_days(firm.sites[site].jobs[task.job], task.due, visit.day, draft.margin)
      })

      total.money += costs.trip_money(firm.sites[site].trip_cost, 60) + visit.tasks.sum(task => {
        max(task.due - visit.day, 0)
          * costs.money_per_early_day(firm.sites[site].jobs[task.job], 60)
      })
    }
  }

  total
}

test "the total stays true at any prices, and a move can be undone" (seed: Int) {
  firm = busy_firm(seed)
  var draft = StaffDraft(firm.sites, firm.staff, firm.period, 60, each(0, 3))
  var rng = random.new(seed)
  draft.fill_near(no_dates(firm))
  for _ in 0..10 {
    before = draft.bookings.trips()
    group = rng.sample(draft.ids(), min(3, draft.ids().size))
    prices = List.filled_by(21, _ => rng.below(10_000_000))
    lifted = draft.lift(group)
    for id in group {
      draft.place_by(id, rng.below(4), (day, _) => prices[day], rng.below(500_000))
    }

    if rng.chance(0.5) {
      draft.undo(lifted)
      expect draft.bookings.trips() == before
    }

    expect draft.total == recount(firm, draft)
  }
}

test "the total stays true when the margin changes" (seed: Int, before: Margin, after: Margin) {
  firm = busy_firm(seed)
  var draft = StaffDraft(firm.sites, firm.staff, firm.period, 60, before)
  draft.fill_near(no_dates(firm))
  draft.change_margin(after)
  expect draft.margin == after and draft.total == recount(firm, draft)
}

test "the total of many sites may be too large for an Int" {
  always = "Mon-Sun 00:00-24:00"
  daily = job(0, 1, 0)
  site = Site { name: "test", trip_cost: 1_000_000_000, opening: open(always), jobs: [daily] }
  all_sites = List.filled(260, site)
  staff = List.filled(11, person(always))
  var draft = StaffDraft(all_sites, staff, Period { first: 0, last: 364 }, 100)
  for id in draft.ids() { draft.place(id, id) }

  expect draft.total.shortfall.overdue_days == 0 and draft.total.money > Int.max_value()
}
