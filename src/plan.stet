// Turns the dates that were chosen for each job into one site's visits. All of a plan's rules are
// enforced here, so the code that chooses the dates doesn't have to be trusted.
import ./calendar { Day, Minute, Period }
import ./deadlines { Lapse }
import ./people { Person }
import ./sites { Job, Site }

// The planned dates of each of a site's jobs, in the order of `Site.jobs`.
pub type Dates = List<List<Day>>

// `job` is a position in `Site.jobs`.
pub data Task { job: Size, due: Int, starts: Minute, ends: Minute }

// Who makes a visit, as a position in the staff file, and when they're out of the office for it.
pub data Outing { person: Size, leaves: Minute, returns: Minute }

// `outing` is none in a plan that's made without staff.
pub data Visit { day: Day, tasks: List<Task>, skills: List<Text>, outing: Outing? = none }

pub data Plan {
  visits: List<Visit>,
  lapses: List<List<Lapse>>,  // There's a list for each job.
}

pub type Refusal = dates_not_allowed | outside_open_hours

// The jobs get their full length, one after another, while the site is open.
pub spec fn fits_open_hours(site: Site, day: Day, tasks: [Task]) -> Bool {
  every index, task in tasks {
    task.job < site.jobs.size
      and task.ends - task.starts == site.jobs[task.job].minutes
      and (index == 0 or tasks[index - 1].ends <= task.starts)
      and site.opening.hours_on(day) is some(hours)
      and hours.opens <= task.starts
      and task.ends <= hours.closes
  }
}

// Each job's deadline is counted from its previous service, and it isn't too far ahead.
pub spec fn keeps_deadlines(site: Site, dates: Dates, day: Day, tasks: [Task]) -> Bool {
  every task in tasks {
    task.job < site.jobs.size
      and task.job < dates.size
      and dates[task.job].has(day)
      and deadlines.is_deadline_on(site.jobs[task.job], dates[task.job], day, task.due)
      and task.due - day <= site.jobs[task.job].early_limit
  }
}

spec fn lists_jobs(dates: Dates, day: Day, tasks: [Task]) -> Bool {
  every job in 0..dates.size {
    if dates[job].has(day) {
      any task in tasks { task.job == job }
    }
  }
}

// The jobs go in the file's order, so none is listed twice, and there's no wait before any of them.
spec fn is_lined_up(site: Site, day: Day, tasks: [Task]) -> Bool {
  every index, task in tasks {
    if index == 0 {
      site.opening.hours_on(day) is some(hours) and task.starts == hours.opens
    } else {
      tasks[index - 1].job < task.job and task.starts == tasks[index - 1].ends
    }
  }
}

pub spec fn lists_skills(site: Site, tasks: [Task], skills: [Text]) -> Bool {
  every task in tasks {
    task.job < site.jobs.size and every skill in site.jobs[task.job].skills { skills.has(skill) }
  }
}

// Each skill is listed once, and only if one of the jobs needs it.
pub spec fn has_no_spare_skills(site: Site, tasks: [Task], skills: [Text]) -> Bool {
  every skill in skills {
    skills.count_of(skill) == 1 and any task in tasks {
      task.job < site.jobs.size and site.jobs[task.job].skills.has(skill)
    }
  }
}

// Returns the minutes of work that the first `count` jobs have on `day`.
spec fn booked_minutes(site: Site, dates: Dates, day: Day, count: Int) -> Int {
  claim result >= 0

  if not (0 < count <= min(site.jobs.size, dates.size)) { return 0 }
  booked_minutes(site, dates, day, count - 1)
    + if dates[count - 1].has(day) { site.jobs[count - 1].minutes } else { 0 }
}

spec fn has_room(site: Site, dates: Dates, day: Day) -> Bool {
  booked_minutes(site, dates, day, dates.size) <= site.opening.minutes_on(day)
}

// Whether no later plan could do the job before `day`.
spec fn has_to_wait_until(site: Site, job: Job, staff: [Person], period: Period, day: Int) -> Bool {
  every earlier in period.last + 1..day {
    Day.of(earlier) is not none and not deadlines.could_be_done(site, job, staff, earlier)
  }
}

pub spec fn reports_overdue_jobs(
  site: Site,
  staff: [Person],
  period: Period,
  dates: Dates,
  lapses: [List<Lapse>],
) -> Bool {
  lapses.size == site.jobs.size
    and dates.size == site.jobs.size
    // A job is reported overdue on exactly the days when it has gone too long.
    and every index, job in site.jobs {
      counted_days = deadlines.counted_period(site, job, staff, period)
      every day in job.last_done + 1..=counted_days.last + 1 {
        deadlines.is_reported(lapses[index], counted_days, day)
          == not deadlines.is_current(job, dates[index], day)
      }
    }
    and every index, job in site.jobs {
      counted_days = deadlines.counted_period(site, job, staff, period)
      deadlines.are_reported_once(job, dates[index], counted_days, lapses[index])
    }
    // No job goes overdue unreported before it could next be done, even 90 days after the plan.
    and every index, job in site.jobs {
      every day in job.last_done + 1..=period.last + 91 {
        if has_to_wait_until(site, job, staff, period, day)
            and not deadlines.is_current(job, dates[index], day) {
          any lapse in lapses[index] {
            lapse.due < day and if lapse.done is some(done) { day <= done }
          }
        }
      }
    }
}

pub fn are_allowed(site: Site, period: Period, dates: Dates) -> Bool {
  dates.size == site.jobs.size
    and every job in 0..dates.size { deadlines.are_allowed(site.jobs[job], dates[job], period) }
}

// Fails if the dates would break a rule.
pub fn lay_out(site: Site, period: Period, dates: Dates) -> Plan {
  // Dates that keep the rules are never refused.
  claim succeeds
    == (are_allowed(site, period, dates)
      and every day in period.first..=period.last { has_room(site, dates, day) })

  claim if succeeds {
    every visit in result.visits {
      fits_open_hours(site, visit.day, visit.tasks)
        and keeps_deadlines(site, dates, visit.day, visit.tasks)
        and lists_jobs(dates, visit.day, visit.tasks)
        and lists_skills(site, visit.tasks, visit.skills)
    }
  }

  // Nobody is sent for nothing, or outside the plan's days.
  claim if succeeds {
    every visit in result.visits {
      period.has(visit.day)
        and not visit.tasks.is_empty()
        and is_lined_up(site, visit.day, visit.tasks)
        and has_no_spare_skills(site, visit.tasks, visit.skills)
    }
  }

  // Every planned date has one visit, so the deadlines rest on work that someone is sent to do.
  claim if succeeds {
    every job in 0..dates.size {
      every date in dates[job] {
        any visit in result.visits { visit.day == date }
      }
    }
  }

  claim if succeeds {
    every index in 1..result.visits.size { result.visits[index - 1].day < result.visits[index].day }
  }

  claim if succeeds { reports_overdue_jobs(site, [], period, dates, result.lapses) }

  if not are_allowed(site, period, dates) { fail Refusal.dates_not_allowed }

  var visits = List<Visit>()
  for day in period.first..period.last + 1 {
    invariant every job in 0..dates.size {
      every date in dates[job] {
        date >= day or any visit in visits { visit.day == date }
      }
    }

    tasks = tasks_on(site, period, dates, day)
    if tasks.is_empty() { continue }
    visits.push(Visit { day, skills: skills_for(site, tasks), tasks })
  }

  Plan { visits, lapses: lapses_at(site, [], period, dates) }
}

// Returns each job's missed deadlines. `staff` is empty in a plan that's made without it.
pub fn lapses_at(site: Site, staff: [Person], period: Period, dates: Dates) -> List<List<Lapse>> {
  proved require are_allowed(site, period, dates)
  claim reports_overdue_jobs(site, staff, period, dates, result)

  var lapses = List<List<Lapse>>()
  for index, job in site.jobs {
    counted = deadlines.counted_period(site, job, staff, period)
    lapses.push(deadlines.lapses(job, dates[index], counted))
  }

  lapses
}

// Lines up a day's jobs from the time that the site opens.
fn tasks_on(site: Site, period: Period, dates: Dates, day: Day) -> List<Task> {
  proved require are_allowed(site, period, dates)
  claim succeeds == has_room(site, dates, day)
  claim if succeeds {
    fits_open_hours(site, day, result)
      and keeps_deadlines(site, dates, day, result)
      and lists_jobs(dates, day, result)
      and is_lined_up(site, day, result)
  }

  var tasks = List<Task>()
  for index, job in site.jobs {
    invariant booked_minutes(site, dates, day, index)
      == if tasks.is_empty() { 0 } else { tasks[tasks.size - 1].ends - tasks[0].starts }

    proof booked_minutes_rise(site, dates, day, index + 1, dates.size)

    due = deadlines.deadline_of_service(job, dates[index], period, day) else continue
    hours = site.opening.hours_on(day) else fail Refusal.outside_open_hours
    starts = tasks.last()?.ends else hours.opens
    if job.minutes > hours.closes - starts { fail Refusal.outside_open_hours }
    tasks.push(Task { job: index, due, starts, ends: starts + job.minutes })
  }

  tasks
}

pub fn skills_for(site: Site, tasks: [Task]) -> List<Text> {
  claim lists_skills(site, tasks, result) and has_no_spare_skills(site, tasks, result)

  var skills = List<Text>()
  for task in tasks {
    for skill in site.jobs[task.job].skills { skills.push_unique(skill) }
  }

  skills.sorted()
}

proof fn booked_minutes_rise(site: Site, dates: Dates, day: Day, fewer: Int, more: Int) {
  require 0 <= fewer <= more <= dates.size, dates.size == site.jobs.size
  claim booked_minutes(site, dates, day, fewer) <= booked_minutes(site, dates, day, more)

  if fewer < more { booked_minutes_rise(site, dates, day, fewer, more - 1) }
}
