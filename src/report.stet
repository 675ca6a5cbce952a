// Writes a schedule for people to read.
import printf { replace_control_chars }
import unicode
import ./calendar { Day, Period, clock_text, date_of }
import ./schedule { Overdue, PlannedSite, Schedule, SiteVisit }
import ./sites { Price }

// What's overdue comes first, where it can't be missed.
pub fn text(year: Schedule) -> Text {
  var sections: List<Text> = [
    "Plan for {date_of(year.period.first)} to {date_of(year.period.last)}\n",
    overdue_section(year),
  ]
  for entry in year.visits() { sections.push(visit_section(entry)) }

  sections.push(totals_section(year))
  sections.join("\n")
}

fn overdue_section(year: Schedule) -> Text {
  rows = year.overdue().map(entry => overdue_row(entry, year.period))
  if rows.is_empty() { return "Nothing is overdue.\n" }
  "OVERDUE\n" + indented_table(rows, [])
}

fn overdue_row(entry: Overdue, period: Period) -> List<Text> {
  [entry.site.name, entry.job.name, "due {date_of(entry.lapse.due)}", outcome(entry, period)]
}

fn outcome(entry: Overdue, period: Period) -> Text {
  if entry.lapse.done is some(day) {
    return "planned for {date_of(day)}, {timing(entry.lapse.due, day)}"
  }

  minutes = entry.job.minutes
  if any day in period.first..=period.last { minutes <= entry.site.opening.minutes_on(day) } {
    "not planned: no room in the rest of the year"
  } else {
    "not planned: the site is never open for {minutes} min"
  }
}

fn timing(due: Int, day: Day) -> Text {
  days = (day - due).abs().with_noun("day", "days")
  if day < due { "{days} early" } else if day > due { "{days} late" } else { "on the day" }
}

fn visit_section(entry: SiteVisit) -> Text {
  visit = entry.visit
  weekday = calendar.weekday_names[calendar.weekday_of(visit.day)]
  starts = clock_text(visit.tasks[0].starts)
  ends = clock_text(visit.tasks[visit.tasks.size - 1].ends)
  heading = "{weekday} {date_of(visit.day)}  {starts}-{ends}  {entry.site.name}"
  skills = if visit.skills.is_empty() { "none" } else { visit.skills.join(", ") }

  var rows = List<List<Text>>()
  for task in visit.tasks {
    job = entry.site.jobs[task.job]
    due = "due {date_of(task.due)}"
    rows.push([
      clock_text(task.starts),
      job.name,
      "{job.minutes} min",
      due,
      timing(task.due, visit.day),
    ])
  }

  "{replace_control_chars(heading)}\n  Skills: {replace_control_chars(skills)}\n"
    + indented_table(rows, [:left, :left, :right])
}

fn totals_section(year: Schedule) -> Text {
  var rows: List<List<Text>> = [["Site", "Visits", "Services", "Travel", "Waste", "Total"]]
  for index, planned in year.sites {
    rows.push(totals_row(planned.site.name, year.sites[index..index + 1], year.hourly_rate))
  }

  rows.push(totals_row("All sites", year.sites, year.hourly_rate))
  unicode.format_table(rows, [:left, :right, :right, :right, :right, :right])
    + "Waste is the labor lost by doing jobs early, at {year.hourly_rate} an hour.\n"
}

fn totals_row(name: Str, group: [PlannedSite], hourly_rate: Price) -> List<Text> {
  visits = group.sum(planned => planned.plan.visits.size)
  services = group.sum(planned => planned.service_count())
  travel = group.sum(planned => planned.travel())
  waste = group.sum(planned => planned.waste(hourly_rate))
  [name, "{visits}", "{services}", "{travel}", "{waste}", "{travel + waste}"]
}

fn indented_table(rows: [List<Text>], alignments: [unicode.Align]) -> Text {
  unicode.format_table(rows, alignments).lines().map(line => "  {line}\n").join("")
}
