// The plans of all the sites, and the views of them that the reports share.
import parallel
import ./calendar { Period }
import ./costs
import ./deadlines { Lapse }
import ./people { Person }
import ./plan { Plan, Visit }
import ./site_search
import ./sites { Job, Margin, Money, Price, Site }
import ./staff_plan
import ./staff_search

pub type Schedule {
  pub readonly period: Period,
  pub readonly hourly_rate: Price,
  pub readonly margin: Margin,
  pub readonly sites: List<PlannedSite>,
  pub readonly staff: List<Person> = [],  // This is empty in a plan that's made without staff.
}
  claim every planned in @sites { planned.plan.lapses.size == planned.site.jobs.size }

pub data PlannedSite { site: Site, plan: Plan }
pub data SiteVisit { site: read Site, visit: read Visit }
pub data Overdue { site: read Site, job: read Job, lapse: Lapse }

pub fn Schedule.new(
  all_sites: [Site],
  period: Period,
  hourly_rate: Price,
  margin: Margin,
) -> Schedule {
  claim result.period == period and result.hourly_rate == hourly_rate and result.margin == margin

  // Each site gets the plan that it would get by itself.
  claim result.sites.size == all_sites.size
  claim every index, site in all_sites {
    result.sites[index] == plan_site(site, period, hourly_rate, margin)
  }

  planned = parallel.map(all_sites, site => plan_site(site, period, hourly_rate, margin))
  Schedule { period, hourly_rate, margin, sites: planned }
}

fn plan_site(site: Site, period: Period, hourly_rate: Price, margin: Margin) -> PlannedSite {
  // The plan is one that `lay_out` made for this site, so all of its claims apply.
  claim result.site == site
  claim result.plan == plan.lay_out(
    site,
    period,
    site_search.choose_dates(site, period, hourly_rate, margin: margin),
  )

  dates = site_search.choose_dates(site, period, hourly_rate, margin: margin)
  checked = plan.lay_out(site, period, dates) catch _ { panic("the search broke a rule") }
  PlannedSite { site, plan: checked }
}

pub fn Schedule.with_staff(
  all_sites: [Site],
  take staff: List<Person>,
  period: Period,
  hourly_rate: Price,
  margin: Margin,
) -> Schedule {
  claim result.period == period and result.hourly_rate == hourly_rate and result.margin == margin
  claim result.staff == old staff

  // The plans are those that `lay_out` made for these sites and people, so all of its claims apply.
  claim result.sites.map(planned => planned.site) == all_sites
  claim result.sites.map(planned => planned.plan) == staff_plan.lay_out(
    all_sites,
    old staff,
    period,
    staff_search.choose_trips(all_sites, old staff, period, hourly_rate, margin: margin),
  )

  trips = staff_search.choose_trips(all_sites, staff, period, hourly_rate, margin: margin)
  plans = staff_plan.lay_out(all_sites, staff, period, trips) catch _ {
    panic("the search broke a rule")
  }

  planned = List.filled_by(all_sites.size, index => PlannedSite {
    site: all_sites[index],
    plan: plans[index],
  })

  Schedule { period, hourly_rate, margin, sites: planned, staff }
}

// Returns every visit, in order of its start, then of the sites, and then of the staff.
pub fn Schedule.visits(self) -> List<SiteVisit> {
  claim result.size == @sites.sum(planned => planned.plan.visits.size)
  claim every planned in @sites {
    every visit in planned.plan.visits {
      any entry in result { entry.site == planned.site and entry.visit == visit }
    }
  }

  var found = List<SiteVisit>()
  for planned in @sites {
    for visit in planned.plan.visits { found.push(SiteVisit { site: planned.site, visit }) }
  }

  found.sort_by(entry => (entry.visit.day, entry.visit.tasks[0].starts))
  found
}

// Returns every missed deadline, with the oldest first.
pub fn Schedule.overdue(self) -> List<Overdue> {
  // No missed deadline is lost on its way to the reports and the exit code, and none is made up.
  claim every planned in @sites {
    every index, job in planned.site.jobs {
      every lapse in planned.plan.lapses[index] {
        any entry in result {
          entry.site == planned.site and entry.job == job and entry.lapse == lapse
        }
      }
    }
  }

  claim result.size == @sites.sum(planned => planned.plan.lapses.sum(lapses => lapses.size))

  var found = List<Overdue>()
  for planned in @sites {
    for index, job in planned.site.jobs {
      for lapse in planned.plan.lapses[index] {
        found.push(Overdue { site: planned.site, job, lapse })
      }
    }
  }

  found.sort_by(entry => entry.lapse.due)
  found
}

// Returns how many planned services have less than the whole margin, whatever their jobs' limits.
pub fn Schedule.short_service_count(self) -> Int {
  claim if @margin > 0 {
    result == @sites.sum(planned => planned.plan.visits.sum(visit => {
      visit.tasks.count(task => visit.day + @margin > task.due)
    }))
  }

  @sites.sum(planned => planned.plan.visits.sum(visit => {
    visit.tasks.count(task => costs.lacking_days(task.due, visit.day, @margin) > 0)
  }))
}

pub fn PlannedSite.service_count(self) -> Int { @plan.visits.sum(visit => visit.tasks.size) }

pub fn PlannedSite.travel(self) -> Money {
  claim result.units == @site.trip_cost.units * @plan.visits.size

  Money(@site.trip_cost) * @plan.visits.size
}

pub fn PlannedSite.waste(self, hourly_rate: Price) -> Money {
  claim result.units == @plan.visits.sum(visit => wasted_cents(@site, visit, hourly_rate))

  @plan.visits.sum(visit => visit_waste(@site, visit, hourly_rate))
}

spec fn wasted_cents(site: Site, visit: Visit, hourly_rate: Price) -> Int {
  visit.tasks.sum(task => {
    if site.jobs.get(task.job) is some(job) {
      costs.wasted_cents(job, task.due, visit.day, hourly_rate)
    } else {
      0
    }
  })
}

fn visit_waste(site: Site, visit: Visit, hourly_rate: Price) -> Money {
  claim result.units == wasted_cents(site, visit, hourly_rate)

  visit.tasks.sum(task => costs.waste(site.jobs[task.job], task.due, visit.day, hourly_rate))
}
