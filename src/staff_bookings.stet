// Where each person goes on each day, while a plan is being searched for. It knows who has room for
// a job, and nothing of deadlines or costs.
import random { Rng }
import ./calendar { Day, Period }
import ./opening { Hours }
import ./people { Person }
import ./sites { Site }
import ./staff_plan { Trip }

// A job at any site. `position` is in `Site.jobs`, and `able` has the people who could ever do it.
pub data Work { site: Size, position: Size, minutes: Int, able: List<Size> }

pub type Bookings {
  // This has the jobs that somebody could do. A job's position here is its id.
  pub readonly jobs: Frozen<List<Work>>,

  first_day: Day,
  routes: List<List<Route>>,       // By day of the period, and then by person.
  site_days: List<List<SiteDay>>,  // By site, and then by day of the period.
}

// Where a site comes in a route, and the time that it takes to get there.
data Place { site: Size, hours: Hours, travel_minutes: Int }

data SiteDay { place: Place?, visitors: List<Size> = [] }  // `place` is none if it's shut.
data Stop { place: Place, minutes: Int = 0, jobs: List<Size> = [] }

// One person's day. `spare_minutes` is what their work and travel leave of their shift.
data Route { shift: Hours?, spare_minutes: Int, stops: List<Stop> = [] }

// A way to get a job done on some day.
pub type Offer =
  | join(person: Size)                   // They're going to the site anyway.
  | take_over(person: Size, from: Size)  // They make another's visit, which then has room for it.
  | new_visit(person: Size)

pub fn Bookings.new(all_sites: [Site], staff: [Person], period: Period) -> Bookings {
  var jobs = List<Work>()
  for index, site in all_sites {
    for position, job in site.jobs {
      able = List.filled_by(staff.size, person => Size(person)).filter(person => {
        staff[person].has_skills_for(job) and staff[person].has_hours_for(site, job, period)
      })

      if not able.is_empty() {
        jobs.push(Work { site: index, position, minutes: job.minutes, able })
      }
    }
  }

  days = List.filled_by(period.size(), step => Day(period.first + step))
  routes = days.map(day => staff.map(person => Route {
    shift: person.working.hours_on(day),
    spare_minutes: person.working.minutes_on(day),
  }))

  site_days = List.filled_by(all_sites.size, site => days.map(day => {
    travel_minutes = all_sites[site].travel_minutes
    hours_then = all_sites[site].opening.hours_on(day)
    SiteDay { place: hours_then.map(hours => Place { site, hours, travel_minutes }) }
  }))

  Bookings { jobs: Frozen.of(jobs), first_day: period.first, routes, site_days }
}

// Returns a way to do the job on this day with no new visit, or else one with a new visit, or else
// none. `turn` can be any number, and decides who's asked first.
pub fn Bookings.offer(self, id: Size, day: Day, turn: Size) -> Offer? {
  job = @jobs[id]
  site_day = @site_days[job.site][day - @first_day]
  place = try site_day.place
  routes = @routes[day - @first_day]
  for person in site_day.visitors {
    if job.able.has(person) and routes[person].has_room(place, job.minutes) { return :join(person) }
  }

  var found: Offer? = none
  for step in 0..job.able.size {
    person = job.able[(turn + step) % job.able.size]
    if site_day.visitors.has(person) or not routes[person].has_room(place, job.minutes) { continue }
    if site_day.visitors.is_empty() { return :new_visit(person) }

    for from in site_day.visitors {
      stop = routes[from].stop_at(job.site)
      if routes[person].has_room(place, stop.minutes + job.minutes)
          and stop.jobs.all(other => @jobs[other].able.has(person)) {
        return :take_over(person, from)
      }
    }

    if found is none { found = :new_visit(person) }
  }

  found
}

// Gives the job to this person, who has to have room for it. Returns whether that's a new visit.
pub fn Bookings.add(edit self, id: Size, day: Day, person: Size) -> Bool {
  job = @jobs[id]
  edit site_day = @site_days[job.site][day - @first_day]
  edit route = @routes[day - @first_day][person]
  place = site_day.place else panic("a job is only added when its site is open")
  at = route.stops.count(stop => stop.place.comes_before(place))
  is_new = not site_day.visitors.has(person)
  if is_new {
    site_day.visitors.push(person)
    route.stops.insert(at, Stop { place })
    route.spare_minutes -= 2 * place.travel_minutes
  }

  route.spare_minutes -= job.minutes
  route.stops[at].minutes += job.minutes
  route.stops[at].jobs.push(id)
  is_new
}

// Takes the job away from this person. Returns whether that was the last of its visit.
pub fn Bookings.remove(edit self, id: Size, day: Day, person: Size) -> Bool {
  job = @jobs[id]
  edit route = @routes[day - @first_day][person]
  at = route.stops.find_where(stop => stop.place.site == job.site) else panic("the job was added")
  route.spare_minutes += job.minutes
  route.stops[at].minutes -= job.minutes
  route.stops[at].jobs.retain(other => other != id)
  if not route.stops[at].jobs.is_empty() { return false }

  route.spare_minutes += 2 * route.stops.remove(at).place.travel_minutes
  @site_days[job.site][day - @first_day].visitors.retain(other => other != person)
  true
}

// Returns who does the job on this day, which has to be one of its dates.
pub fn Bookings.person_for(self, id: Size, day: Day) -> Size {
  site = @jobs[id].site
  visitors = @site_days[site][day - @first_day].visitors
  visitors.first_where(person => @jobs_of_visit(site, day, person).has(id))
    else panic("the job was added")
}

pub fn Bookings.jobs_of_visit(self, site: Size, day: Day, person: Size) -> [Size] {
  @routes[day - @first_day][person].stop_at(site).jobs
}

pub fn Bookings.staff_size(self) -> Size { @routes[0].size }

// Returns jobs that take up the time of someone who could do this one, from `first` to `last`.
// They come from up to `max_visits` visits, and are either one job of a visit or all of them.
pub fn Bookings.draw_rivals(
  self,
  id: Size,
  first: Int,
  last: Int,
  max_visits: Int,
  edit rng: Rng,
) -> List<Size> {
  var visits = List<[Size]>()
  for step in max(first - @first_day, 0)..min(last - @first_day + 1, @routes.size) {
    for person in @jobs[id].able {
      for stop in @routes[step][person].stops { visits.push(stop.jobs) }
    }
  }

  var rivals = List<Size>()
  for _ in 0..rng.between(1, max_visits) {
    jobs = rng.choice(visits) else break
    for rival in rng.sample(jobs, if rng.chance(0.5) { 1 } else { jobs.size }) {
      if rival != id { rivals.push_unique(rival) }
    }
  }

  rivals
}

pub fn Bookings.trips(self) -> List<Trip> {
  var trips = List<Trip>()
  for step, routes in @routes {
    for person, route in routes {
      for stop in route.stops {
        jobs = stop.jobs.map(id => @jobs[id].position).sorted()
        trips.push(Trip { day: @first_day + step, person, site: stop.place.site, jobs })
      }
    }
  }

  trips
}

fn Route.stop_at(self, site: Size) -> read Stop {
  @stops.first_where(stop => stop.place.site == site) else panic("a visitor has a stop")
}

// Whether every visit would still fit, with this much more work at `place`.
fn Route.has_room(self, place: Place, minutes: Int) -> Bool {
  if minutes > @spare_minutes { return false }
  shift = @shift else return false
  var back_at = Int(shift.opens), unplaced = minutes
  for stop in @stops {
    var work = stop.minutes
    if stop.place.site == place.site {
      work += replace(edit unplaced, 0)
    } else if unplaced > 0 and place.comes_before(stop.place) {
      back_at = place.return_time(back_at, replace(edit unplaced, 0)) else return false
    }

    back_at = stop.place.return_time(back_at, work) else return false
  }

  if unplaced > 0 {
    back_at = place.return_time(back_at, unplaced) else return false
  }

  back_at <= shift.closes
}

fn Place.comes_before(self, other: Place) -> Bool {
  (@hours.opens + @hours.closes, @site) < (other.hours.opens + other.hours.closes, other.site)
}

// Returns when someone who's free from `free_at` gets back, or none if the site closes too soon.
fn Place.return_time(self, free_at: Int, minutes: Int) -> Int? {
  ends = max(free_at + @travel_minutes, @hours.opens) + minutes
  if ends > @hours.closes { return none }
  ends + @travel_minutes
}
