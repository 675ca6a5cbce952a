// Chooses the dates of all of a site's jobs, for the fewest overdue days and then the lowest cost.
import ./calendar { Period }
import ./draft { Draft }
import ./plan { Dates }
import ./sites { Price, Site }

pub fn choose_dates(site: Site, period: Period, hourly_rate: Price) -> Dates {
  first_draft(site, period, hourly_rate).dates()
}

// The jobs that can move least go first, so that the others can join their visits.
fn first_draft(site: Site, period: Period, hourly_rate: Price) -> Draft {
  var draft = Draft(site, period, hourly_rate)
  trip_money = draft.trip_money
  jobs = draft.possible_jobs.sorted_by(index => site.jobs[index].early_limit)
  for index in jobs { draft.place(index, _ => trip_money) }

  draft.settle(jobs)
  draft
}
