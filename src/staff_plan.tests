import ./deadlines { Lapse }
import ./samples { job, open, person }
import ./sites { Job }

// Day 4 is a Monday.
const period = Period { first: 4, last: 10 }

fn thursday_job(minutes: Int, skills: List<Text> = []) -> Job { job(7, 20, 2, minutes, skills) }

fn site(hours: Str, travel_minutes: Minute, jobs: List<Job>) -> Site {
  Site { name: "test", trip_cost: 100, opening: open("Mon-Fri {hours}"), travel_minutes, jobs }
}

fn trip(site: Size, jobs: List<Size> = [0], person: Size = 0, day: Day = 7) -> Trip {
  Trip { day, person, site, jobs }
}

fn all_day() -> Person { person("Mon-Sun 08:00-17:00") }

// Returns when the person leaves and gets back, for each visit in the sites' order.
fn times(all_sites: [Site], staff: [Person], trips: [Trip]) -> List<Text> {
  lay_out(all_sites, staff, period, trips).flat_map(laid_out => laid_out.visits).map(visit => {
    outing = visit.outing else panic("a trip has a person")
    "{calendar.clock_text(outing.leaves)}-{calendar.clock_text(outing.returns)}"
  })
}

test "a visit's jobs are lined up from when its person gets there" {
  both = site("08:00-12:00", 30, [thursday_job(60, ["Power"]), thursday_job(120), thursday_job(5)])
  ann = person("Thu 08:00-17:00", ["power"])
  expect lay_out([both], [ann], period, [trip(0, [0, 1])]) == [
    Plan {
      visits: [
        Visit {
          day: 7,
          tasks: [
            Task { job: 0, due: 7, starts: 510, ends: 570 },
            Task { job: 1, due: 7, starts: 570, ends: 690 },
          ],
          skills: ["Power"],
          outing: Outing { person: 0, leaves: 480, returns: 720 },
        },
      ],
      lapses: [[], [], [Lapse { due: 7, done: none }]],
    },
  ]
}

test "a person goes to sites in order of their midpoints, and then of the file" {
  all_sites =
    ["09:00-15:01", "10:00-14:00", "08:00-16:00"].map(hours => site(hours, 10, [thursday_job(40)]))
  expect times(all_sites, [all_day()], [trip(2), trip(0), trip(1)])
    == ["11:50-12:50", "09:50-10:50", "10:50-11:50"]
}

test "one visit holds up no other person or day" {
  all_sites = [site("09:00-12:00", 10, [thursday_job(160), thursday_job(160), thursday_job(160)])]
  trips = [trip(0, [0]), trip(0, [1], person: 1), trip(0, [2], person: 1, day: 8)]
  expect times(all_sites, [all_day(), all_day()], trips) == List.filled(3, Text("08:50-11:50"))
}

test "the work has to fit the site's hours, even after another visit" {
  first = site("09:00-10:00", 0, [thursday_job(60)])
  trips = [trip(0), trip(1)]
  expect times([first, site("09:00-11:00", 5, [thursday_job(55)])], [all_day()], trips).size == 2
  expect times(
    [first, site("09:00-11:00", 5, [thursday_job(56)])],
    [all_day()],
    trips,
  ) fails :outside_open_hours
  expect times([first], [all_day()], [trip(0, day: 9)]) fails :outside_open_hours
}

test "the work and both journeys have to fit the person's hours" {
  far = [site("00:00-24:00", 60, [thursday_job(60)])]
  expect times(far, [person("Thu 09:00-12:00")], [trip(0)]) == ["09:00-12:00"]
  unable = each(
    person("Thu 09:00-11:59"),
    person("Fri 09:00-12:00"),
    person("Thu 09:00-12:00", away: [Period { first: 7, last: 7 }]),
  )
  expect times(far, [unable], [trip(0)]) fails :outside_working_hours
}

test "a trip that breaks another rule is refused" {
  one = [site("09:00-17:00", 0, [thursday_job(5), thursday_job(5), thursday_job(5, ["power"])])]
  staff = [all_day(), all_day()]
  expect times(one, staff, [trip(0, [0, 2])]) fails :missing_skill
  expect times(one, staff, [trip(0, [0]), trip(0, [1])]) fails :repeated_visit
  expect times(one, staff, [trip(0), trip(0, person: 1)]) fails :dates_not_allowed
  expect times(one, staff, [trip(0, day: each(4, 11))]) fails :dates_not_allowed
  expect times(one, staff, [trip(0, [0, 0])]) fails :dates_not_allowed
  muddled = each(trip(0, []), trip(0, [1, 0]))
  expect times(one, staff, [muddled]) fails :jobs_not_lined_up
}
