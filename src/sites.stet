// What the planner is told about each site and its jobs.
import ./calendar { Day, Minute }
import ./opening { Opening }

pub type Money = Decimal(2)

// The limit keeps a year's totals exact.
pub type Price = Money where 0 <= it <= 1_000_000_000

// How many days before its deadline each service should be.
pub type Margin = Int where 0 <= it <= 90

// The calendar, which runs from the year 0 to 9999, has no longer gap than this.
const longest_gap = 3_652_424

pub type Interval = Int where 1 <= it <= longest_gap
pub type EarlyLimit = Int where 0 <= it <= longest_gap
pub type Length = Int where it >= 1

pub data Job {
  name: Text,
  last_done: Day,
  interval: Interval,       // The most days that may pass between two services.
  early_limit: EarlyLimit,  // The most days that a service may come before its deadline.
  minutes: Length,
  skills: List<Text> = [],
} where early_limit < interval

// Returns the job's own margin, by which plans are compared. If its services lacked days that they
// may not have, the fewest services would lack least, and those are on their deadlines.
pub fn Job.margin(self, wanted: Margin) -> Margin { min(wanted, @early_limit) }

pub data Site {
  name: Text,
  trip_cost: Price,
  opening: Opening,
  travel_minutes: Minute = 0,  // Each way. It's only read when there are people to plan for.
  jobs: List<Job> = [],
}
