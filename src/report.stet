// Writes a schedule for people to read.
import printf { replace_control_chars }
import unicode
import ./calendar { Day, clock_text, date_of }
import ./people { Person }
import ./plan { Visit }
import ./schedule { Overdue, PlannedSite, Schedule, SiteVisit }
import ./sites { Job, Price, Site }

// What's overdue comes first, where it can't be missed.
pub fn text(year: Schedule) -> Text {
  var sections: List<Text> = [
    "Plan for {date_of(year.period.first)} to {date_of(year.period.last)}\n{margin_line(year)}",
    overdue_section(year),
  ]
  for entry in year.visits() { sections.push(visit_section(entry, year.staff)) }

  sections.push(totals_section(year))
  if not year.staff.is_empty() { sections.push(staff_section(year)) }
  sections.join("\n")
}

fn margin_line(year: Schedule) -> Text {
  if year.margin == 0 { return "" }
  days = year.margin.with_noun("day", "days")
  "Margin: {days}. Services with less: {year.short_service_count()}.\n"
}

fn overdue_section(year: Schedule) -> Text {
  rows = year.overdue().map(entry => overdue_row(entry, year))
  if rows.is_empty() { return "Nothing is overdue.\n" }
  "OVERDUE\n" + indented_table(rows, [])
}

fn overdue_row(entry: Overdue, year: Schedule) -> List<Text> {
  [entry.site.name, entry.job.name, "due {date_of(entry.lapse.due)}", outcome(entry, year)]
}

fn outcome(entry: Overdue, year: Schedule) -> Text {
  if entry.lapse.done is some(day) {
    return "planned for {date_of(day)}, {timing(entry.lapse.due, day)}"
  }

  "not planned: {obstacle(entry.site, entry.job, year)}"
}

fn obstacle(site: Site, job: Job, year: Schedule) -> Text {
  period = year.period
  if not any day in period.first..=period.last { job.minutes <= site.opening.minutes_on(day) } {
    return "the site is never open for {job.minutes} min"
  }

  if not year.staff.is_empty() {
    skilled = year.staff.filter(person => person.has_skills_for(job))
    if skilled.is_empty() { return "nobody has all its skills" }
    if not skilled.any(person => person.has_hours_for(site, job, period)) {
      return "nobody's hours fit it"
    }
  }

  "no room in the rest of the year"
}

fn timing(due: Int, day: Day) -> Text {
  days = (day - due).abs().with_noun("day", "days")
  if day < due { "{days} early" } else if day > due { "{days} late" } else { "on the day" }
}

fn visit_section(entry: SiteVisit, staff: [Person]) -> Text {
  visit = entry.visit
  weekday = calendar.weekday_names[calendar.weekday_of(visit.day)]
  starts = clock_text(visit.tasks[0].starts)
  ends = clock_text(visit.tasks[visit.tasks.size - 1].ends)
  heading = "{weekday} {date_of(visit.day)}  {starts}-{ends}  {entry.site.name}"
  skills = if visit.skills.is_empty() { "none" } else { visit.skills.join(", ") }

  var rows = List<List<Text>>()
  for task in visit.tasks {
    job = entry.site.jobs[task.job]
    due = "due {date_of(task.due)}"
    rows.push([
      clock_text(task.starts),
      job.name,
      "{job.minutes} min",
      due,
      timing(task.due, visit.day),
    ])
  }

  "{replace_control_chars(heading)}\n{person_line(visit, staff)}"
    + "  Skills: {replace_control_chars(skills)}\n"
    + indented_table(rows, [:left, :left, :right])
}

fn person_line(visit: Visit, staff: [Person]) -> Text {
  outing = visit.outing else return ""
  name = replace_control_chars(staff[outing.person].name)
  "  Person: {name}, out {clock_text(outing.leaves)}-{clock_text(outing.returns)}\n"
}

fn totals_section(year: Schedule) -> Text {
  var rows: List<List<Text>> = [["Site", "Visits", "Services", "Travel", "Waste", "Total"]]
  for index, planned in year.sites {
    rows.push(totals_row(planned.site.name, year.sites[index..index + 1], year.hourly_rate))
  }

  rows.push(totals_row("All sites", year.sites, year.hourly_rate))
  unicode.format_table(rows, [:left, :right, :right, :right, :right, :right])
    + "Waste is the labor lost by doing jobs early, at {year.hourly_rate} an hour.\n"
}

fn totals_row(name: Str, group: [PlannedSite], hourly_rate: Price) -> List<Text> {
  visits = group.sum(planned => planned.plan.visits.size)
  services = group.sum(planned => planned.service_count())
  travel = group.sum(planned => planned.travel())
  waste = group.sum(planned => planned.waste(hourly_rate))
  [name, "{visits}", "{services}", "{travel}", "{waste}", "{travel + waste}"]
}

fn staff_section(year: Schedule) -> Text {
  visits = year.visits()
  var rows: List<List<Text>> = [["Person", "Visits", "Work min", "Travel min"]]
  for index, person in year.staff {
    theirs = visits.filter(entry => entry.visit.outing?.person == index)
    work = theirs.sum(entry => entry.visit.tasks.sum(task => task.ends - task.starts))
    travel = theirs.sum(entry => 2 * entry.site.travel_minutes)
    rows.push([person.name, "{theirs.size}", "{work}", "{travel}"])
  }

  unicode.format_table(rows, [:left, :right, :right, :right])
}

fn indented_table(rows: [List<Text>], alignments: [unicode.Align]) -> Text {
  unicode.format_table(rows, alignments).lines().map(line => "  {line}\n").join("")
}
