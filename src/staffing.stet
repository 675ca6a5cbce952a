// Chooses the trips of all the people, for the fewest overdue days and then the lowest cost.
import parallel
import ./calendar { Period }
import ./people { Person }
import ./roster { Roster }
import ./rota { Trip }
import ./search
import ./sites { Price, Site }

pub fn choose_trips(
  all_sites: [Site],
  staff: [Person],
  period: Period,
  hourly_rate: Price,
) -> List<Trip> {
  // Where there are people enough, this start is already as good as the plan without staff.
  apart = parallel.map(all_sites, site => search.choose_dates(site, period, hourly_rate))
  var roster = Roster(all_sites, staff, period, hourly_rate)
  roster.follow(apart)
  roster.routes.trips()
}
