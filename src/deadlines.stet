// When one job falls due and when it's overdue, given the dates that are planned for it.
import unicode
import ./calendar { Day, Period }
import ./people { Person }
import ./sites { Job, Margin, Site }

const max_days_past_plan = 90

// Whether the job could be done on `day`, if there were no other work. `staff` is empty in a plan
// that's made without it. This uses none of the helpers of the code that it judges.
pub spec fn could_be_done(site: Site, job: Job, staff: [Person], day: Int) -> Bool {
  Day.of(day) is some(date)
    and site.opening.hours_on(date) is some(hours)
    and hours.opens + job.minutes <= hours.closes
    and (staff.is_empty() or any person in staff {
      person.working.hours_on(date) is some(shift)
        and shift.opens + site.travel_minutes + job.minutes <= hours.closes
        and hours.opens + job.minutes + site.travel_minutes <= shift.closes
        and shift.opens + job.minutes + 2 * site.travel_minutes <= shift.closes
        and every skill in job.skills { person.skills.has(unicode.name_key(skill)) }
    })
}

// Returns the days on which a plan answers for the job's deadlines. They run on past its last day
// for as long as the job can't be done, since no later plan could meet a deadline then.
pub fn counted_period(site: Site, job: Job, staff: [Person], period: Period) -> Period {
  claim result.first == period.first and period.last <= result.last <= period.last + 90
  claim every day in period.last + 1..=result.last { not could_be_done(site, job, staff, day) }
  claim if result.last < period.last + 90 and Day.of(result.last + 1) is some(next) {
    could_be_done(site, job, staff, next)
  }

  var last = period.last
  while last < period.last + max_days_past_plan {
    next = Day.of(last + 1) else break  // The calendar ends with the year 9999.
    if fits_on(site, job, staff, next) { break }
    last = next
  }

  Period { first: period.first, last }
}

fn fits_on(site: Site, job: Job, staff: [Person], day: Day) -> Bool {
  claim result == could_be_done(site, job, staff, day)

  if staff.is_empty() { return job.minutes <= site.opening.minutes_on(day) }
  staff.any(person => person.has_hours_on(site, job, day) and person.has_skills_for(job))
}

// A deadline that's missed. `done` is none if the plan ends before the job is done.
pub data Lapse { due: Day, done: Day? }

// Returns the last overdue day. A lapse that's never ended counts up to the day after the period.
pub spec fn Lapse.last_day(self, period: Period) -> Int {
  if @done is some(day) { Int(day) } else { period.last + 1 }
}

// Returns the deadline that follows the first `count` of the planned services.
pub fn deadline(job: Job, dates: [Day], count: Size) -> Int {
  require count <= dates.size

  previous = if count == 0 { job.last_done } else { dates[count - 1] }
  previous + job.interval
}

// Tests that the dates are in the period, and that none is pulled forward beyond the job's limit.
// They're then in order too, since that limit is less than the interval.
pub fn are_allowed(job: Job, dates: [Day], period: Period) -> Bool {
  every index in 0..dates.size {
    period.has(dates[index]) and deadline(job, dates, index) - dates[index] <= job.early_limit
  }
}

// Whether the job was done in the allowed days before `day`. This says nothing of deadlines, so
// that it can judge the code that does.
pub spec fn is_current(job: Job, dates: [Day], day: Int) -> Bool {
  job.last_done < day <= job.last_done + job.interval
    or any date in dates { date < day <= date + job.interval }
}

// Whether `due` is one interval after the job's latest service before `day`.
pub spec fn is_deadline_on(job: Job, dates: [Day], day: Int, due: Int) -> Bool {
  previous = due - job.interval
  job.last_done <= previous < day
    and (previous == job.last_done or any date in dates { date == previous })
    and every date in dates { date <= previous or date >= day }
}

// Returns the deadline of the service on `day`, or none if the job isn't planned for that day.
pub fn deadline_of_service(job: Job, dates: [Day], period: Period, day: Day) -> Int? {
  proved require are_allowed(job, dates, period)
  claim (result is not none) == dates.has(day)
  claim if result is some(due) {
    is_deadline_on(job, dates, day, due) and due - day <= job.early_limit
  }

  proof dates_rise(job, dates, period, dates.size)
  deadline(job, dates, try dates.find(day))
}

pub spec fn is_reported(lapses: [Lapse], period: Period, day: Int) -> Bool {
  any lapse in lapses { lapse.due < day <= lapse.last_day(period) }
}

// Whether the lapse runs from one of the job's deadlines right up to its next service, if it has
// one.
pub spec fn is_whole(job: Job, dates: [Day], period: Period, lapse: Lapse) -> Bool {
  lapse.due < lapse.last_day(period)
    and is_deadline_on(job, dates, lapse.last_day(period), lapse.due)
    and if lapse.done is some(day) { dates.has(day) }
}

// No deadline is reported twice or in pieces.
pub spec fn are_reported_once(job: Job, dates: [Day], period: Period, lapses: [Lapse]) -> Bool {
  every index, lapse in lapses {
    is_whole(job, dates, period, lapse) and (index == 0 or lapses[index - 1].due < lapse.due)
  }
}

// Returns each deadline up to the end of the period that the dates miss.
pub fn lapses(job: Job, dates: [Day], period: Period) -> List<Lapse> {
  require are_allowed(job, dates, period)

  // The job is reported overdue on exactly the days when it has gone too long.
  claim every day in job.last_done + 1..=period.last + 1 {
    is_reported(result, period, day) == not is_current(job, dates, day)
  }

  claim are_reported_once(job, dates, period, result)

  proof dates_rise(job, dates, period, dates.size)
  var missed = List<Lapse>()
  for index, date in dates {
    invariant every lapse in missed { lapse.due < deadline(job, dates, index) }
    invariant every day in job.last_done + 1..=deadline(job, dates, index) {
      is_current(job, dates, day) or is_reported(missed, period, day)
    }

    due = deadline(job, dates, index)
    if due < date { missed.push(Lapse { due, done: date }) }
  }

  last_due = deadline(job, dates, dates.size)
  if last_due <= period.last { missed.push(Lapse { due: last_due, done: none }) }
  missed
}

// Returns each deadline up to the end of the period that's missed, or met with less than the job's
// margin.
pub fn at_risk(job: Job, dates: [Day], period: Period, margin: Margin) -> List<Int> {
  var found = List<Int>()
  for count in 0..=dates.size {
    due = deadline(job, dates, count)
    is_at_risk = if dates.get(count) is some(date) {
      due - date < job.margin(margin)
    } else {
      due <= period.last
    }

    if is_at_risk { found.push(due) }
  }

  found
}

proof fn dates_rise(job: Job, dates: [Day], period: Period, count: Size) {
  require are_allowed(job, dates, period), count <= dates.size
  claim every later in 0..count {
    job.last_done < dates[later] and every earlier in 0..later { dates[earlier] < dates[later] }
  }

  if count > 0 { dates_rise(job, dates, period, count - 1) }
}
