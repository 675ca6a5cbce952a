// Slow, plain ways to score a site's dates and to find the best, which judge `site_search`.
import ./calendar { Day, Period }
import ./deadlines { Lapse }
import ./model { Score, scale }
import ./plan { Dates }
import ./sites { Job, Site }

// Returns the score of doing these jobs on `day`, at 60.00 an hour, or none if that's not allowed.
fn score_of_day(
  site: Site,
  last_deadlines: [Int],
  margin: Int,
  day: Day,
  dues: [Int],
  chosen: [Int],
) -> Score? {
  if chosen.sum(index => site.jobs[index].minutes) > site.opening.minutes_on(day) { return none }
  var money = if chosen.is_empty() { 0 } else { site.trip_cost.units * scale }, lacking_days = 0
  for index in chosen {
    done = site.jobs[index]
    days_early = max(dues[index] - day, 0)
    if days_early > done.early_limit { return none }
    lacking_days += max(min(margin, done.early_limit) - days_early, 0)
    money += 100 * done.minutes * days_early * scale / done.interval
  }

  // These jobs will be overdue tomorrow.
  overdue_days = indexes(dues.size).count(index => {
    dues[index] <= day <= last_deadlines[index] and not chosen.has(index)
  })

  // A deadline is missed as its day ends, or at once if that was before the plan.
  misses = indexes(dues.size).count(index => {
    (dues[index] < day == 0)
      or (dues[index] == day <= last_deadlines[index] and not chosen.has(index))
  })

  Score { overdue_days, misses, lacking_days, money }
}

pub fn indexes(count: Size) -> List<Int> { List.filled_by(count, index => index) }

// Returns the day before the job could first be done after the plan's `last` day, up to 90 days on.
fn last_deadline(site: Site, waiting: Job, last: Day) -> Int {
  wait = indexes(90).find_where(step => site.opening.minutes_on(last + 1 + step) >= waiting.minutes)
  last + (wait else 90)
}

// Returns the best score of any plan, by trying on each day every set of jobs that `may_do` allows.
// A score never falls, so a plan is dropped as soon as it passes `bound`.
pub fn best_score(
  site: Site,
  days: Int,
  margin: Int,
  bound: Score?,
  may_do: fn(Day, [Int]) -> Bool,
) -> Score {
  var best = Map<List<Int>, Score>()  // By the jobs' deadlines.
  best[site.jobs.map(each_job => each_job.last_done + each_job.interval)] = Score {}
  last_deadlines = site.jobs.map(each_job => last_deadline(site, each_job, days - 1))
  for day in 0..=(last_deadlines.max() else panic("a site has jobs")) {
    var next = Map<List<Int>, Score>()
    for mask in 0..(1 << site.jobs.size) {
      chosen = indexes(site.jobs.size).filter(index => ((mask >> index) & 1) == 1)
      if (day >= days and mask != 0) or not may_do(day, chosen) { continue }
      for dues, so_far in best {
        added = score_of_day(site, last_deadlines, margin, day, dues, chosen) else continue
        score = so_far.plus(added)
        if bound is some(worst) and score > worst { continue }

        var next_dues = copy dues
        for index in chosen { next_dues[index] = day + site.jobs[index].interval }
        edit known = next.get_or_insert(next_dues, score)
        if score < known { known = score }
      }
    }

    best = next
  }

  best.values().min() else panic("the dates break a rule")
}

pub fn score_of(site: Site, days: Int, margin: Int, dates: Dates) -> Score {
  best_score(site, days, margin, none, (day, chosen) => {
    chosen == indexes(dates.size).filter(index => dates[index].has(day))
  })
}

// Returns the least late that a job can be, if it's only done on days that are `free`.
fn least_late(moved: Job, period: Period, free: fn(Day) -> Bool) -> Score {
  // A deadline, and how late the job has been so far.
  var ways: List<(Int, Score)> = [(moved.last_done + moved.interval, Score {})]
  for day in period.first..=period.last {
    if not free(day) { continue }
    allowed = ways.filter(((due, _)) => due - day <= moved.early_limit)
    least = allowed.map(((due, late)) => late.later_by(day - due)).min() else continue
    ways.push((day + moved.interval, least))
  }

  ways.map(((due, late)) => late.later_by(period.last + 1 - due)).min() else panic("there's a way")
}

fn lateness_of(lapses: [Lapse], period: Period) -> Score {
  days = lapses.sum(lapse => (lapse.done.map(day => Int(day)) else period.last + 1) - lapse.due)
  Score { overdue_days: days, misses: lapses.size }
}

// Returns the jobs that would be less late on other dates, at whatever cost.
pub fn needlessly_late(site: Site, period: Period, dates: Dates) -> List<Int> {
  lapses = plan.lay_out(site, period, dates).lapses
  indexes(dates.size).filter(moved => {
    lateness_of(lapses[moved], period) != least_late(site.jobs[moved], period, day => {
      sharing = indexes(dates.size).filter(index => index == moved or dates[index].has(day))
      sharing.sum(index => site.jobs[index].minutes) <= site.opening.minutes_on(day)
    })
  })
}

pub fn total_lateness(site: Site, period: Period, dates: Dates) -> Score {
  lateness_of(plan.lay_out(site, period, dates).lapses.flat_map(lapses => lapses), period)
}
