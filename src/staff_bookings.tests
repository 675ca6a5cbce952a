import random
import ./made_up
import ./samples { job, open, person }

const one_day = Period { first: 0, last: 0 }

test "a job joins a visit if it can, even one that someone else has to take over" {
  jobs = ["power", "power", "backup", "diving", "flying"].map(skill => job(9, 9, 0, 60, [skill]))
  hours = "Mon-Sun 09:00-17:00"
  site = Site { name: "test", trip_cost: 1, opening: open(hours), jobs }
  staff = [
    person(hours, ["power"]),
    person(hours, ["backup", "diving"]),
    person(hours, ["backup", "power"]),
  ]
  var bookings = Bookings([site], staff, one_day)
  expect bookings.jobs.map(work => work.position) == [0, 1, 2, 3]
  expect bookings.offer(0, 0, 0) == :new_visit(0) and bookings.offer(0, 0, 1) == :new_visit(2)

  expect bookings.add(0, 0, 0)
  expect bookings.offer(1, 0, 1) == :join(0)
  expect bookings.offer(2, 0, 0) == :take_over(2, 0)
  expect bookings.offer(3, 0, 0) == :new_visit(1)
}

test "a job gets an offer just when someone has room for it, as jobs come and go" (seed: Int) {
  firm = made_up.firm(seed, max_sites: 5, max_jobs_at_site: 4, max_people: 3, days: 2)
  var bookings = Bookings(firm.sites, firm.staff, firm.period), rng = random.new(seed)
  for _ in 0..10 * bookings.jobs.size {
    id = rng.below(bookings.jobs.size)
    day = rng.below(2)
    Work { site, position, .. } = copy bookings.jobs[id]
    trips = bookings.trips()
    if trips.any(trip => trip.day == day and trip.site == site and trip.jobs.has(position)) {
      is_last = bookings.remove(id, day, bookings.person_for(id, day))
      expect bookings.trips().size == trips.size - Int(is_last)
      continue
    }

    offer = bookings.offer(id, day, rng.below(3))
    expect (offer is not none)
      == any person in 0..firm.staff.size { firm.has_room(trips, person, day, site, position) }
    if offer is some(:join(person) | :new_visit(person)) {
      expect firm.has_room(trips, person, day, site, position)
      expect bookings.add(id, day, person) == (offer is some(:new_visit(_)))
    }
  }
}
