// Writes a schedule as CSV, for a spreadsheet.
import csv
import ./calendar { clock_text, date_of }
import ./schedule { Schedule }

const columns: List<Text> = [
  "date", "site", "starts", "ends", "job", "due", "status", "visit_skills",
]

// There's a row for each service. An overdue job that gets no service has a row with no date, and
// those come first.
pub fn text(year: Schedule) -> Text {
  var writer = csv.Writer.for_people(',', line_ending: :lf)
  writer.write_row(columns)
  for entry in year.overdue() {
    if entry.lapse.done is not none { continue }
    due = "{date_of(entry.lapse.due)}"
    writer.write_row(["", entry.site.name, "", "", entry.job.name, due, "overdue", ""])
  }

  for entry in year.visits() {
    for task in entry.visit.tasks {
      writer.write_row([
        "{date_of(entry.visit.day)}",
        entry.site.name,
        clock_text(task.starts),
        clock_text(task.ends),
        entry.site.jobs[task.job].name,
        "{date_of(task.due)}",
        status(task.due, entry.visit.day),
        entry.visit.skills.join("; "),
      ])
    }
  }

  writer.take_text()
}

fn status(due: Int, day: Int) -> Str {
  if day > due { "overdue" } else if day < due { "early" } else { "on time" }
}
