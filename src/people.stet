// What the planner is told about each person who can be sent on a visit.
import unicode
import ./calendar { Day, Period }
import ./opening { Opening }
import ./sites { Job, Site }

pub data Person {
  name: Text,
  skills: List<Text>,  // Each is a `unicode.name_key`, since sites spell them in their own ways.
  working: Opening,    // Its closures are the days when they're away.
}

pub fn Person.has_skills_for(self, job: Job) -> Bool {
  job.skills.all(skill => @skills.has(unicode.name_key(skill)))
}

// Whether the job and both journeys would fit in this day, if they had no other work.
pub fn Person.has_hours_on(self, site: Site, job: Job, day: Day) -> Bool {
  site.opening.hours_on(day) is some(hours)
    and @working.hours_on(day) is some(shift)
    and job.minutes
      <= min(hours.closes, shift.closes - site.travel_minutes)
        - max(hours.opens, shift.opens + site.travel_minutes)
}

pub fn Person.has_hours_for(self, site: Site, job: Job, period: Period) -> Bool {
  any day in period.first..=period.last { @has_hours_on(site, job, day) }
}
