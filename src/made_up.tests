// Made-up sites and staff, for the tests of planning with people.
import random { Rng }
import ./calendar { Period }
import ./deadlines { Lapse }
import ./model { Score }
import ./opening { Opening }
import ./people { Person }
import ./sites { Job, Price, Site }
import ./staff_plan { Trip }

pub data Firm { sites: List<Site>, staff: List<Person>, period: Period }

const site_hours = ["Mon-Sun 09:00-17:00", "Mon-Fri 09:00-12:00", "Mon,Wed,Sat 11:00-15:00"]
const shifts = ["Mon-Sun 08:00-18:00", "Mon-Fri 08:30-13:00", "Wed-Sun 10:00-15:00"]

// Many of these firms are too short of skills or hours to keep every deadline.
pub fn firm(seed: Int, max_sites: Int, max_jobs_at_site: Int, max_people: Int, days: Int) -> Firm {
  var rng = random.new(seed)
  all_sites = List.filled_by(rng.between(1, max_sites), _ => Site {
    name: "test",
    trip_cost: Price.units(rng.below(10_000)),
    opening: draw_opening(site_hours, days, edit rng),
    travel_minutes: 15 * rng.below(5),
    jobs: List.filled_by(rng.between(1, max_jobs_at_site), _ => draw_job(edit rng)),
  })

  staff = List.filled_by(rng.between(1, max_people), _ => Person {
    name: "test",
    skills: draw_skills(0.7, edit rng),
    working: draw_opening(shifts, days, edit rng),
  })

  Firm { sites: all_sites, staff, period: Period { first: 0, last: days - 1 } }
}

fn draw_job(edit rng: Rng) -> Job {
  interval = rng.between(3, 10)
  Job {
    name: "test",
    last_done: rng.between(-2, interval) - interval,
    interval,
    early_limit: rng.below(interval),
    minutes: 30 * rng.between(1, 5),
    skills: draw_skills(0.3, edit rng),
  }
}

fn draw_skills(chance: F64, edit rng: Rng) -> List<Text> {
  var chosen = List<Text>()
  for skill in ["backup", "power"] {
    if rng.chance(chance) { chosen.push(skill) }
  }

  chosen
}

fn draw_opening(weeks: [Str], days: Int, edit rng: Rng) -> Opening {
  first = rng.below(2 * days)
  closure = Period { first, last: first + rng.below(4) }
  Opening { week: opening.parse_week(weeks[rng.below(weeks.size)]), closed: [closure] }
}

// Whether a person could make these trips on one day. It goes by the words of the
// rules, and shares nothing with the program.
pub fn Firm.is_workable(self, person: Size, day: Int, jobs_by_site: [List<Size>]) -> Bool {
  var calls = List<(Int, Size)>()
  for index, jobs in jobs_by_site {
    if jobs.is_empty() { continue }
    hours = @sites[index].opening.hours_on(day) else return false
    calls.push((hours.opens + hours.closes, index))
  }

  if calls.is_empty() { return true }
  shift = @staff[person].working.hours_on(day) else return false
  var clock = Int(shift.opens)
  for (_, index) in calls.sorted() {
    site = @sites[index]
    hours = site.opening.hours_on(day) else return false
    clock += site.travel_minutes
    while clock < hours.opens { clock += 1 }
    for job in jobs_by_site[index] {
      if not site.jobs[job].skills.all(skill => @staff[person].skills.has(skill)) { return false }
      clock += site.jobs[job].minutes
    }

    if clock > hours.closes { return false }
    clock += site.travel_minutes
  }

  clock <= shift.closes
}

// Returns the jobs that a person does on a day, for each site.
pub fn Firm.jobs_by_site(self, trips: [Trip], person: Size, day: Int) -> List<List<Size>> {
  var jobs = List.filled(@sites.size, List<Size>())
  for trip in trips {
    if trip.person == person and trip.day == day { jobs[trip.site].extend(trip.jobs) }
  }

  jobs
}

// Whether this person could do one more job on a day, beside these trips.
pub fn Firm.has_room(self, trips: [Trip], person: Size, day: Int, site: Size, job: Size) -> Bool {
  var jobs = @jobs_by_site(trips, person, day)
  jobs[site].push(job)
  @is_workable(person, day, jobs)
}

// Returns the day before somebody could first do the job after the plan, up to 90 days on.
pub fn Firm.last_deadline(self, site: Size, job: Size) -> Int {
  for day in @period.last + 1..=@period.last + 90 {
    if any person in 0..@staff.size { @has_room([], person, day, site, job) } { return day - 1 }
  }

  @period.last + 90
}

pub fn Firm.overdue_days(self, site: Size, job: Size, lapses: [Lapse]) -> Int {
  lapses.sum(lapse => {
    (lapse.done.map(day => Int(day)) else @last_deadline(site, job) + 1) - lapse.due
  })
}

// A service lacks each day of the margin that the job's limit allows, and that it doesn't have.
pub fn lacking_days(job: Job, due: Int, day: Int, margin: Int) -> Int {
  List.filled_by(margin, step => step + 1).count(days => due - day < days <= job.early_limit)
}

// Returns the best score that a job could have, apart from money, if it alone moved to any days and
// people.
fn Firm.best_alone(self, trips: [Trip], site: Size, position: Size, margin: Int) -> Score {
  moved = @sites[site].jobs[position]
  others = trips.map(trip => {
    Trip { ..trip, jobs: trip.jobs.filter(job => trip.site != site or job != position) }
  })

  // A deadline, and the score so far.
  var ways: List<(Int, Score)> = [(moved.last_done + moved.interval, Score {})]
  for day in @period.first..=@period.last {
    if not any person in 0..@staff.size { @has_room(others, person, day, site, position) } {
      continue
    }

    allowed = ways.filter(((due, _)) => due - day <= moved.early_limit)
    reached = allowed.map(((due, so_far)) => {
      so_far.later_by(day - due).plus(Score { lacking_days: lacking_days(moved, due, day, margin) })
    })

    best = reached.min() else continue
    ways.push((day + moved.interval, best))
  }

  last = @last_deadline(site, position)
  ways.map(((due, so_far)) => so_far.later_by(last + 1 - due)).min() else panic("there's a way")
}

// Returns the site and position of each job that would fall less short if it moved alone. Fails
// if the trips break a rule.
pub fn Firm.better_moved_alone(self, trips: [Trip], margin: Int = 0) -> List<(Size, Size)> {
  var found = List<(Size, Size)>()
  for site, laid_out in staff_plan.lay_out(@sites, @staff, @period, trips) {
    for position, lapses in laid_out.lapses {
      job = @sites[site].jobs[position]
      lacking = laid_out.visits.sum(visit => visit.tasks.sum(task => {
        if task.job == position { lacking_days(job, task.due, visit.day, margin) } else { 0 }
      }))

      overdue_days = @overdue_days(site, position, lapses)
      score = Score { overdue_days, misses: lapses.size, lacking_days: lacking }
      if score != @best_alone(trips, site, position, margin) { found.push((site, position)) }
    }
  }

  found
}
