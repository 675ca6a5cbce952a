// What the planner is told about each person who can be sent on a visit.
import unicode
import ./opening { Opening }
import ./sites { Job }

pub data Person {
  name: Text,
  skills: List<Text>,  // Each is a `unicode.name_key`, since sites spell them in their own ways.
  working: Opening,    // Its closures are the days when they're away.
}

pub fn Person.has_skills_for(self, job: Job) -> Bool {
  job.skills.all(skill => @skills.has(unicode.name_key(skill)))
}
