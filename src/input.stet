// Reads the files of sites, jobs and staff, and refuses anything that's unclear.
import csv
import unicode
import ./calendar { Day, Minute }
import ./opening { Opening }
import ./people { Person }
import ./sites { EarlyLimit, Interval, Job, Length, Money, Price, Site }

pub data Mistake { line: Int, message: Text }

// Every column has to be there, even if it's left blank. Otherwise a misspelled "closed" would be
// skipped like any other extra column, and the plan would use days when the site is shut.
const site_columns = ["site", "trip_cost", "hours", "closed"]
const job_columns = ["site", "job", "last_done", "every_days", "early_days", "minutes", "skills"]
const staff_columns = ["person", "skills", "hours", "away"]

// Returns the sites in the file's order, with no jobs yet.
pub fn read_sites(text: Str, needs_travel: Bool = false) -> List<Site> {
  var columns: List<Str> = site_columns
  if needs_travel { columns.push("travel_minutes") }

  var found = List<Site>(), names = Set<Text>()
  for row in read_rows(text, columns) {
    site = Site {
      name: row.name("site"),
      trip_cost: row.price("trip_cost"),
      opening: row.opening(),
      travel_minutes: if needs_travel { row.travel_minutes() } else { 0 },
    }

    if not names.add(unicode.name_key(site.name)) { fail row.mistake("site", "it's listed twice") }
    found.push(site)
  }

  found
}

// Returns the sites with their jobs added. `start` is the plan's first day.
pub fn read_jobs(text: Str, take known: List<Site>, start: Day) -> List<Site> {
  var positions = Map<Text, Size>()
  for index, site in known { positions[unicode.name_key(site.name)] = index }

  var names = Set<(Size, Text)>(), skill_spellings = Map<(Size, Text), Text>()
  for row in read_rows(text, job_columns) {
    position = positions.get(unicode.name_key(row.name("site")))
      else fail row.mistake("site", "it isn't in the sites file")
    var job = row.job(start)
    if not names.add((position, unicode.name_key(job.name))) {
      fail row.mistake("job", "it's listed twice for this site")
    }

    // Each site has its own spellings, or one site could change another's plan.
    for edit skill in job.skills {
      skill = copy skill_spellings.get_or_insert((position, unicode.name_key(skill)), copy skill)
    }

    known[position].jobs.push(job)
  }

  known
}

// Returns the people in the file's order.
pub fn read_staff(text: Str) -> List<Person> {
  var staff = List<Person>(), names = Set<Text>()
  for row in read_rows(text, staff_columns) {
    person = row.person()
    if not names.add(unicode.name_key(person.name)) {
      fail row.mistake("person", "it's listed twice")
    }

    staff.push(person)
  }

  if staff.is_empty() { fail Mistake { line: 1, message: "nobody is listed" } }
  staff
}

// A row's trimmed cells, by the names of their columns.
data Row { line: Int, cells: Map<Text, Text> }

// This doesn't use `csv.named_reader`, which refuses a repeated name even in an ignored column.
fn read_rows(text: Str, columns: [Str]) -> List<Row> {
  {
    var reader = csv.reader(text, ',')
    headings = if reader.next() { copy reader.row } else { [] }
    header_line = reader.line
    if headings.any(cell => may_hide_row(cell, headings.size)) { fail joined_rows(header_line) }

    header = headings.map(name => unicode.name_key(name))
    positions = columns.map(column => position_of(column, header, header_line))

    var rows = List<Row>()
    while reader.next() {
      if reader.row.all(cell => cell.is_blank()) { continue }  // Spreadsheets leave such rows.
      if reader.row.any(cell => may_hide_row(cell, header.size)) { fail joined_rows(reader.line) }
      if reader.row.size != header.size {
        fail csv.ParseError { line: reader.line, kind: :wrong_cell_count }
      }

      var cells = Map<Text, Text>()
      for index, column in columns { cells[column] = unicode.trim(reader.row[positions[index]]) }
      rows.push(Row { line: reader.line, cells })
    }

    if rows.is_empty() and may_have_swallowed_rows(headings, columns) {
      fail joined_rows(header_line)
    }

    rows
  } catch csv.ParseError(e) {
    fail Mistake { line: e.line, message: "{e.kind.message()}" }
  }
}

// Two stray quotes, such as ditto marks, make one cell of all that's between them. That's valid
// CSV, so only the cell's commas tell it from an address of several lines.
fn may_hide_row(cell: Str, header_size: Size) -> Bool {
  (cell.has('\n') or cell.has('\r')) and cell.count(",") >= header_size - 1
}

// A quote that opens in the header can turn a row's cells into headings, and then no one cell has
// enough commas. Any row that's left would be too short, so this only matters if there are none.
fn may_have_swallowed_rows(headings: [Text], columns: [Str]) -> Bool {
  headings.join(",").lines().count(line => line.count(",") >= columns.size - 1) > 1
}

fn joined_rows(line: Int) -> Mistake {
  Mistake {
    line,
    message: "a stray quote may have joined rows, so check this row's quotes and commas",
  }
}

fn position_of(column: Str, header: [Text], line: Int) -> Size {
  if header.count(name => name == column) > 1 {
    fail Mistake { line, message: "the column {column} is there twice" }
  }

  header.find_where(name => name == column)
    else fail Mistake { line, message: "the column {column} is missing" }
}

fn Row.cell(self, column: Str) -> Str {
  @cells.get(column) else panic("only the listed columns are asked for")
}

fn Row.mistake(self, column: Str, reason: Str) -> Mistake {
  Mistake { line: @line, message: "{column} is \"{@cell(column)}\", but {reason}" }
}

fn Row.name(self, column: Str) -> Text {
  if @cell(column).is_empty() { fail @mistake(column, "it needs a name") }
  @cell(column)
}

fn Row.price(self, column: Str) -> Price {
  if Money.read(@cell(column)) is some(amount) and Price.of(amount) is some(price) { return price }
  fail @mistake(column, "it has to be an amount from 0 to 1000000000, such as 85.50")
}

fn Row.number(self, column: Str) -> Int {
  @cell(column).to_int() else fail @mistake(column, "it has to be a whole number")
}

fn Row.opening(self) -> Opening {
  Opening {
    week: opening.parse_week(@cell("hours")) catch e { fail @mistake("hours", e.message) },
    closed: opening.parse_closures(@cell("closed")) catch e { fail @mistake("closed", e.message) },
  }
}

fn Row.travel_minutes(self) -> Minute {
  Minute.of(@number("travel_minutes"))
    else fail @mistake("travel_minutes", "it has to be from 0 to 1440")
}

fn Row.skills(self) -> List<Text> {
  listed = @cell("skills").split(';').map(skill => Text(unicode.trim(skill)))
  listed.filter(skill => not skill.is_empty())
}

fn Row.person(self) -> Person {
  name = @name("person")
  week = opening.parse_week(@cell("hours")) catch e {
    fail @mistake("hours", e.message_for_person())
  }

  away = opening.parse_closures(@cell("away")) catch e {
    fail @mistake("away", e.message_for_person())
  }

  skills = @skills().map(skill => unicode.name_key(skill))
  Person { name, skills, working: Opening { week, closed: away } }
}

fn Row.job(self, start: Day) -> Job {
  name = @name("job")
  last_done = calendar.parse_day(@cell("last_done"))
    else fail @mistake("last_done", "it has to be a date, such as 2027-01-31")

  // A mistyped year would otherwise keep the job out of every plan, with no warning.
  if last_done > start {
    fail @mistake("last_done", "the plan starts before that, on {calendar.date_of(start)}")
  }

  interval = Interval.of(@number("every_days"))
    else fail @mistake("every_days", "it has to be at least 1, and under 10,000 years")
  early_limit = @number("early_days")
  if not (0 <= early_limit < interval) {
    fail @mistake("early_days", "it has to be at least 0, and less than every_days")
  }

  minutes = Length.of(@number("minutes")) else fail @mistake("minutes", "it has to be at least 1")
  Job { name, last_done, interval, early_limit, minutes, skills: @skills() }
}
