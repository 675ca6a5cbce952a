// Short ways to write a job, a person or some hours in a test. Day 4 is a Monday.
import ./calendar { Period }
import ./opening { Opening }
import ./people { Person }
import ./sites { Job }

// `due` is the job's first deadline.
pub fn job(
  due: Int,
  interval: Int,
  early_limit: Int,
  minutes: Int = 60,
  skills: List<Text> = [],
) -> Job {
  Job { name: "test", last_done: due - interval, interval, early_limit, minutes, skills }
}

// `hours` is as in the files, such as "Mon-Fri 09:00-17:00".
pub fn open(hours: Str, closed: List<Period> = []) -> Opening {
  Opening { week: opening.parse_week(hours), closed }
}

pub fn person(hours: Str, skills: List<Text> = [], away: List<Period> = []) -> Person {
  Person { name: "test", skills, working: open(hours, away) }
}
