import ./made_up { Firm }
import ./opening { Opening }
import ./plan { Plan }
import ./rota

// The overdue days, and the money in units of 1/`scale` of a cent.
type Score = (Int, Int)

// Every interval of a made-up firm divides this, so the waste is exact.
const scale = 2520

// At 60.00 an hour, a minute costs 100 cents.
fn score_of(firm: Firm, plans: [Plan]) -> Score {
  var overdue = 0, money = 0
  for index, site in firm.sites {
    overdue += plans[index].lapses.sum(lapses => firm.overdue_days(index, lapses))
    for visit in plans[index].visits {
      money += site.trip_cost.units * scale + visit.tasks.sum(task => {
        job = site.jobs[task.job]
        100 * job.minutes * max(task.due - visit.day, 0) * scale / job.interval
      })
    }
  }

  (overdue, money)
}

fn score_of_trips(firm: Firm, trips: [Trip]) -> Score {
  score_of(firm, rota.lay_out(firm.sites, firm.staff, firm.period, trips))
}

test "where staff are never the limit, the plan is as good as the one without them" (seed: Int) {
  set_time_limit(120s)
  var firm = made_up.firm(seed, max_sites: 3, max_jobs_at_site: 4, max_people: 1, days: 21)
  always_in = Opening { week: opening.parse_week("Mon-Sun 00:00-24:00") }
  firm.staff =
    List.filled(12, Person { name: "test", skills: ["backup", "power"], working: always_in })

  apart = score_of(firm, firm.sites.map(site => {
    plan.lay_out(site, firm.period, search.choose_dates(site, firm.period, 60))
  }))

  together = score_of_trips(firm, choose_trips(firm.sites, firm.staff, firm.period, 60))

  // The search rounds each early day's price, which can add up to less than a cent.
  expect together < (apart.0, apart.1 + scale)
}
