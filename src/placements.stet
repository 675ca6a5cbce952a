// The dates that each job has in a draft, with or without staff.
import ./calendar { Day }
import ./cheapest { Choice }
import ./score { Shortfall, Total }

// A job has no choice while it's lifted. A choice's cost leaves out the trips, which jobs share.
pub type Placements { choices: List<Choice?> }

// What a draft needs to undo a move: its total before that, and where each lifted job was.
pub data Lifted { total: Total, choices: List<(Size, Choice)> }

pub fn Placements.new(job_count: Size) -> Placements {
  Placements { choices: List.filled_by(job_count, _ => none) }
}

pub fn Placements.dates_of(self, job: Size) -> [Day] {
  if @choices[job] is some(choice) { choice.dates } else { [] }
}

pub fn Placements.shortfall_of(self, job: Size) -> Shortfall {
  if @choices[job] is some(choice) { choice.cost.shortfall } else { Shortfall {} }
}

pub fn Placements.has(self, job: Size) -> Bool { @choices[job] is not none }

pub fn Placements.put(edit self, job: Size, take choice: Choice) { @choices[job] = choice }

pub fn Placements.remove(edit self, job: Size) -> Choice {
  @choices[job].take() else panic("only a placed job is lifted")
}
