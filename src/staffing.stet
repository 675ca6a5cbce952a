// Chooses the trips of all the people, for the fewest overdue days and then the lowest cost.
import ./calendar { Period }
import ./people { Person }
import ./roster { Roster }
import ./rota { Trip }
import ./sites { Price, Site }

pub fn choose_trips(
  all_sites: [Site],
  staff: [Person],
  period: Period,
  hourly_rate: Price,
) -> List<Trip> {
  var roster = Roster(all_sites, staff, period, hourly_rate)
  roster.fill()
  roster.routes.trips()
}
