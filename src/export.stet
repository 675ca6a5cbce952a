// Writes a schedule as CSV, for a spreadsheet.
import csv
import ./calendar { clock_text, date_of }
import ./schedule { Schedule }

const columns: List<Text> = [
  "date", "site", "starts", "ends", "job", "due", "status", "visit_skills", "person",
]

// There's a row for each service. An overdue job that gets no service has a row with no date, and
// those come first.
pub fn text(year: Schedule) -> Text {
  var writer = csv.Writer.for_people(',', line_ending: :lf)

  // The last column is only there in a plan with staff.
  width = if year.staff.is_empty() { columns.size - 1 } else { columns.size }
  writer.write_row(columns[..width])
  for entry in year.overdue() {
    if entry.lapse.done is not none { continue }
    due = "{date_of(entry.lapse.due)}"
    row: List<Text> = ["", entry.site.name, "", "", entry.job.name, due, "overdue", "", ""]
    writer.write_row(row[..width])
  }

  for entry in year.visits() {
    for task in entry.visit.tasks {
      row: List<Text> = [
        "{date_of(entry.visit.day)}",
        entry.site.name,
        clock_text(task.starts),
        clock_text(task.ends),
        entry.site.jobs[task.job].name,
        "{date_of(task.due)}",
        status(task.due, entry.visit.day),
        entry.visit.skills.join("; "),
        if entry.visit.outing is some(outing) { year.staff[outing.person].name } else { "" },
      ]
      writer.write_row(row[..width])
    }
  }

  writer.take_text()
}

fn status(due: Int, day: Int) -> Str {
  if day > due { "overdue" } else if day < due { "early" } else { "on time" }
}
