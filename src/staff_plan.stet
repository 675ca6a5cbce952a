// Turns the trips that were chosen for the staff into each site's visits. As in `plan`, all of the
// rules are enforced here, so the code that chooses the trips doesn't have to be trusted.
import unicode
import ./calendar { Day, Minute, Period }
import ./deadlines
import ./people { Person }
import ./plan { Dates, Outing, Plan, Task, Visit }
import ./sites { Site }

// `person`, `site` and `jobs` are positions in their lists. The jobs are in the file's order.
pub data Trip { day: Day, person: Size, site: Size, jobs: List<Size> }

pub type Refusal =
  | dates_not_allowed
  | jobs_not_lined_up
  | missing_skill
  | outside_open_hours
  | outside_working_hours
  | repeated_visit

// The visit's person has every skill that it needs, and is at work from when they set out until
// they're back. They have time for both journeys.
spec fn suits_person(site: Site, staff: [Person], visit: Visit) -> Bool {
  visit.outing is some(outing)
    and staff.get(outing.person) is some(person)
    and person.working.hours_on(visit.day) is some(shift)
    and shift.opens <= outing.leaves < outing.returns <= shift.closes
    and every task in visit.tasks {
      outing.leaves + site.travel_minutes <= task.starts
        and task.ends + site.travel_minutes <= outing.returns
        and task.job < site.jobs.size
        and every skill in site.jobs[task.job].skills { person.skills.has(unicode.name_key(skill)) }
    }
}

spec fn keeps_rules(
  site: Site,
  staff: [Person],
  period: Period,
  dates: Dates,
  visit: Visit,
) -> Bool {
  period.has(visit.day)
    and not visit.tasks.is_empty()
    and suits_person(site, staff, visit)
    and plan.fits_open_hours(site, visit.day, visit.tasks)
    and plan.keeps_deadlines(site, dates, visit.day, visit.tasks)
    and plan.lists_skills(site, visit.tasks, visit.skills)
    and plan.has_no_spare_skills(site, visit.tasks, visit.skills)
}

spec fn does(visit: Visit, job: Int, day: Day) -> Bool {
  visit.day == day and any task in visit.tasks { task.job == job }
}

// Whether someone would have to be out on both visits at the same time.
spec fn clash(one: Visit, other: Visit) -> Bool {
  one.day == other.day
    and one.outing is some(first)
    and other.outing is some(second)
    and first.person == second.person
    and first.leaves < second.returns
    and second.leaves < first.returns
}

// Returns a plan for each site. Fails if the trips would break a rule.
pub fn lay_out(all_sites: [Site], staff: [Person], period: Period, trips: [Trip]) -> List<Plan> {
  spec planned = dates_of(all_sites, in_order(all_sites, trips))
  claim if succeeds {
    result.size == all_sites.size and planned.size == all_sites.size
  }

  claim if succeeds {
    every index, site in all_sites {
      every visit in result[index].visits {
        keeps_rules(site, staff, period, planned[index], visit)
      }
    }
  }

  // Nobody is in two places at once.
  claim if succeeds {
    every site in 0..result.size {
      every other_site in 0..result.size {
        every index, visit in result[site].visits {
          every other_index, other in result[other_site].visits {
            (site == other_site and index == other_index) or not clash(visit, other)
          }
        }
      }
    }
  }

  // Being short of people hides no missed deadline. They're counted from the planned dates, and
  // someone is sent to do the job on each of those.
  claim if succeeds {
    every index, site in all_sites {
      plan.reports_overdue_jobs(site, staff, period, planned[index], result[index].lapses)
    }
  }

  claim if succeeds {
    every index in 0..planned.size {
      every job, job_dates in planned[index] {
        every date in job_dates {
          any visit in result[index].visits { does(visit, job, date) }
        }
      }
    }
  }

  ordered = in_order(all_sites, trips)
  dates = dates_of(all_sites, ordered)
  if not every index, site in all_sites { plan.are_allowed(site, period, dates[index]) } {
    fail Refusal.dates_not_allowed
  }

  var visits = List.filled(all_sites.size, List<Visit>()), back_at: Minute = 0
  for position, trip in ordered {
    invariant visits.size == all_sites.size
    invariant every index, site in all_sites {
      every visit in visits[index] { keeps_rules(site, staff, period, dates[index], visit) }
    }

    invariant every earlier in ordered[..position] {
      earlier.site < visits.size and every job in earlier.jobs {
        any visit in visits[earlier.site] { does(visit, job, earlier.day) }
      }
    }

    invariant every made in visits {
      every visit in made {
        position > 0 and is_over(visit, ordered[position - 1], back_at)
      }
    }

    invariant every site in 0..visits.size {
      every other_site in 0..visits.size {
        every index, visit in visits[site] {
          every other_index, other in visits[other_site] {
            (site == other_site and index == other_index) or not clash(visit, other)
          }
        }
      }
    }

    if position > 0 {
      before = ordered[position - 1]
      if before.day != trip.day or before.person != trip.person {
        back_at = 0
      } else if before.site == trip.site {
        fail Refusal.repeated_visit
      }
    }

    visit = visit_for(all_sites[trip.site], staff, period, dates[trip.site], trip, back_at)
    back_at = visit.outing?.returns else panic("a trip has a person")
    visits[trip.site].push(visit)
  }

  List.filled_by(all_sites.size, index => Plan {
    visits: visits[index],
    lapses: plan.lapses_at(all_sites[index], staff, period, dates[index]),
  })
}

// Whether the visit belongs to an earlier day or person than the trip, or else ends by `time`.
spec fn is_over(visit: Visit, trip: Trip, time: Int) -> Bool {
  visit.outing is some(outing)
    and (visit.day < trip.day
      or (visit.day == trip.day
        and (outing.person < trip.person
          or (outing.person == trip.person and outing.returns <= time))))
}

// Sorts the trips by day and person, and then as that person makes them.
fn in_order(all_sites: [Site], trips: [Trip]) -> List<Trip> {
  claim every index in 1..result.size {
    (result[index - 1].day, result[index - 1].person) <= (result[index].day, result[index].person)
  }

  trips.sorted_by(trip => {
    (trip.day, trip.person, twice_midpoint(all_sites[trip.site], trip.day), trip.site)
  })
}

// This is doubled so that half a minute counts. A site that's shut is refused later.
fn twice_midpoint(site: Site, day: Day) -> Int {
  hours = site.opening.hours_on(day) else return 0
  hours.opens + hours.closes
}

fn dates_of(all_sites: [Site], trips: [Trip]) -> List<Dates> {
  claim result.size == all_sites.size
  claim every index in 0..result.size {
    every job, job_dates in result[index] {
      every date in job_dates {
        any trip in trips {
          trip.site == index and trip.day == date and trip.jobs.has(job)
        }
      }
    }
  }

  var dates = all_sites.map(site => List.filled(site.jobs.size, List<Day>()))
  for trip in trips {
    for job in trip.jobs { dates[trip.site][job].push(trip.day) }
  }

  dates
}

// Starts the visit as early as it can, given that its person is out until `back_at`.
fn visit_for(
  site: Site,
  staff: [Person],
  period: Period,
  dates: Dates,
  trip: Trip,
  back_at: Minute,
) -> Visit {
  proved require plan.are_allowed(site, period, dates)
  claim if succeeds {
    keeps_rules(site, staff, period, dates, result)
      and result.day == trip.day
      and result.outing is some(outing)
      and outing.person == trip.person
      and outing.leaves >= back_at
      and every job in trip.jobs { does(result, job, trip.day) }
  }

  person = staff[trip.person]
  hours = site.opening.hours_on(trip.day) else fail Refusal.outside_open_hours
  shift = person.working.hours_on(trip.day) else fail Refusal.outside_working_hours
  leaves = max(max(back_at, shift.opens), hours.opens - site.travel_minutes)

  var tasks = List<Task>(), ends = leaves + site.travel_minutes
  for index in trip.jobs {
    job = site.jobs[index]
    if tasks.last() is some(last) and last.job >= index { fail Refusal.jobs_not_lined_up }
    if not person.has_skills_for(job) { fail Refusal.missing_skill }
    if job.minutes > hours.closes - ends { fail Refusal.outside_open_hours }
    due = deadlines.deadline_of_service(job, dates[index], period, trip.day)
      else panic("the dates are those of the trips")
    tasks.push(Task { job: index, due, starts: ends, ends: ends + job.minutes })
    ends += job.minutes
  }

  if tasks.is_empty() { fail Refusal.jobs_not_lined_up }
  returns = ends + site.travel_minutes
  if returns > shift.closes { fail Refusal.outside_working_hours }
  outing = Outing { person: trip.person, leaves, returns }
  Visit { day: trip.day, skills: plan.skills_for(site, tasks), tasks, outing }
}
