// Slow, plain ways to score a firm's plan and to find the best, which judge `staff_search`.
import ./calendar { Day }
import ./made_up { Firm }
import ./model { Score, scale }
import ./plan { Plan }

// At 60.00 an hour, a minute costs 100 cents.
pub fn score_of(firm: Firm, plans: [Plan], margin: Int) -> Score {
  var overdue_days = 0, lacking_days = 0, money = 0
  for index, site in firm.sites {
    for job, lapses in plans[index].lapses { overdue_days += firm.overdue_days(index, job, lapses) }

    for visit in plans[index].visits {
      lacking_days += visit.tasks.sum(task => {
        made_up.lacking_days(site.jobs[task.job], task.due, visit.day, margin)
      })

      money += site.trip_cost.units * scale + visit.tasks.sum(task => {
        job = site.jobs[task.job]
        100 * job.minutes * max(task.due - visit.day, 0) * scale / job.interval
      })
    }
  }

  misses = plans.sum(laid_out => laid_out.lapses.sum(lapses => lapses.size))
  Score { overdue_days, misses, lacking_days, money }
}

// A job's site, and its position there.
type JobAt = (Size, Size)

// Returns the least that trips could cost to do just these jobs on `day`, by trying every way to
// share them out. It's none if they can't all be done.
fn cheapest_trips(firm: Firm, day: Day, jobs: [JobAt]) -> Int? {
  var cheapest: Int? = none
  for way in 0..firm.staff.size.pow(jobs.size) {
    var work = List.filled(firm.staff.size, List.filled(firm.sites.size, List<Size>()))
    for index, (site, position) in jobs {
      work[way / firm.staff.size.pow(index) % firm.staff.size][site].push(position)
    }

    if not every person, theirs in work { firm.is_workable(person, day, theirs) } { continue }
    var money = 0
    for index, site in firm.sites {
      money += site.trip_cost.units * scale * work.count(theirs => not theirs[index].is_empty())
    }

    cheapest = min(money, cheapest else money)
  }

  cheapest
}

// Returns the best score of any plan, by trying every set of jobs on each day. A score never falls,
// so a plan is dropped as soon as it passes `bound`.
pub fn best_score(firm: Firm, margin: Int, bound: Score) -> Score {
  var places = List<JobAt>()
  for index, site in firm.sites {
    for position in 0..site.jobs.size { places.push((index, position)) }
  }

  jobs = places.map(((site, position)) => copy firm.sites[site].jobs[position])
  last_deadlines = places.map(((site, position)) => firm.last_deadline(site, position))
  indexes = List.filled_by(jobs.size, index => index)
  var best = Map<List<Int>, Score>()  // By the jobs' deadlines.
  best[jobs.map(job => job.last_done + job.interval)] = Score {}
  for day in firm.period.first..=firm.period.last {
    var next = Map<List<Int>, Score>()
    for mask in 0..(1 << jobs.size) {
      chosen = indexes.filter(index => ((mask >> index) & 1) == 1)
      trips = cheapest_trips(firm, day, chosen.map(index => places[index])) else continue
      for dues, so_far in best {
        if chosen.any(index => dues[index] - day > jobs[index].early_limit) { continue }
        overdue_days = chosen.sum(index => max(day - dues[index], 0))
        misses = chosen.count(index => day > dues[index])
        lacking_days =
          chosen.sum(index => made_up.lacking_days(jobs[index], dues[index], day, margin))
        waste = chosen.sum(index => {
          100 * jobs[index].minutes * max(dues[index] - day, 0) * scale / jobs[index].interval
        })

        added = Score { overdue_days, misses, lacking_days, money: trips + waste }
        score = so_far.plus(added)
        if score > bound { continue }
        var next_dues = copy dues
        for index in chosen { next_dues[index] = day + jobs[index].interval }
        edit known = next.get_or_insert(next_dues, score)
        if score < known { known = score }
      }
    }

    best = next
  }

  best
      .map((dues, score) => {
        undone = indexes.sum(index => max(last_deadlines[index] + 1 - dues[index], 0))
        misses = indexes.count(index => dues[index] <= last_deadlines[index])
        score.plus(Score { overdue_days: undone, misses })
      })
      .min()
    else panic("no plan is as good as the one that was found")
}
