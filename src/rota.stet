// Turns the trips that were chosen for the staff into each site's visits. As in `plan`, all of the
// rules are enforced here, so the code that chooses the trips doesn't have to be trusted.
import ./calendar { Day, Minute, Period }
import ./deadlines
import ./people { Person }
import ./plan { Dates, Outing, Plan, Task, Visit }
import ./sites { Site }

// `person`, `site` and `jobs` are positions in their lists. The jobs are in the file's order.
pub data Trip { day: Day, person: Size, site: Size, jobs: List<Size> }

pub type Refusal =
  | dates_not_allowed
  | jobs_not_lined_up
  | missing_skill
  | outside_open_hours
  | outside_working_hours
  | repeated_visit

// Returns a plan for each site. Fails if the trips would break a rule.
pub fn lay_out(all_sites: [Site], staff: [Person], period: Period, trips: [Trip]) -> List<Plan> {
  ordered = trips.sorted_by(trip => {
    (trip.day, trip.person, twice_midpoint(all_sites[trip.site], trip.day), trip.site)
  })

  dates = List.filled_by(all_sites.size, index => dates_at(all_sites[index], index, ordered))
  if not every index, site in all_sites { plan.are_allowed(site, period, dates[index]) } {
    fail Refusal.dates_not_allowed
  }

  var visits = List.filled(all_sites.size, List<Visit>()), back_at: Minute = 0
  for position, trip in ordered {
    if position > 0 {
      before = ordered[position - 1]
      if before.day != trip.day or before.person != trip.person {
        back_at = 0
      } else if before.site == trip.site {
        fail Refusal.repeated_visit
      }
    }

    visit = visit_for(all_sites[trip.site], staff, period, dates[trip.site], trip, back_at)
    back_at = visit.outing?.returns else panic("a trip has a person")
    visits[trip.site].push(visit)
  }

  List.filled_by(all_sites.size, index => Plan {
    visits: visits[index],
    lapses: plan.lapses_at(all_sites[index], period, dates[index]),
  })
}

// This is doubled so that half a minute counts. A site that's shut is refused later.
fn twice_midpoint(site: Site, day: Day) -> Int {
  hours = site.opening.hours_on(day) else return 0
  hours.opens + hours.closes
}

fn dates_at(site: Site, position: Size, trips: [Trip]) -> Dates {
  here = trips.filter(trip => trip.site == position)
  List.filled_by(
    site.jobs.size,
    job => here.filter(trip => trip.jobs.has(job)).map(trip => trip.day),
  )
}

// Starts the visit as early as it can, given that its person is out until `back_at`.
fn visit_for(
  site: Site,
  staff: [Person],
  period: Period,
  dates: Dates,
  trip: Trip,
  back_at: Minute,
) -> Visit {
  proved require plan.are_allowed(site, period, dates)

  person = staff[trip.person]
  hours = site.opening.hours_on(trip.day) else fail Refusal.outside_open_hours
  shift = person.working.hours_on(trip.day) else fail Refusal.outside_working_hours
  leaves = max(max(back_at, shift.opens), hours.opens - site.travel_minutes)

  var tasks = List<Task>(), ends = leaves + site.travel_minutes
  for index in trip.jobs {
    job = site.jobs[index]
    if tasks.last() is some(last) and last.job >= index { fail Refusal.jobs_not_lined_up }
    if not person.has_skills_for(job) { fail Refusal.missing_skill }
    if job.minutes > hours.closes - ends { fail Refusal.outside_open_hours }
    due = deadlines.deadline_of_service(job, dates[index], period, trip.day)
      else panic("the dates are those of the trips")
    tasks.push(Task { job: index, due, starts: ends, ends: ends + job.minutes })
    ends += job.minutes
  }

  if tasks.is_empty() { fail Refusal.jobs_not_lined_up }
  returns = ends + site.travel_minutes
  if returns > shift.closes { fail Refusal.outside_working_hours }
  outing = Outing { person: trip.person, leaves, returns }
  Visit { day: trip.day, skills: plan.skills_for(site, tasks), tasks, outing }
}
