const sites_header = "site,trip_cost,hours,closed\n"
const jobs_header = "site,job,last_done,every_days,early_days,minutes,skills\n"
const one_site = "Café,85.50,Mon-Fri 09:00-17:00,\n"

// The plan starts on 1970-01-11.
fn read(site_rows: Str, job_rows: Str) -> List<Site> {
  read_jobs(jobs_header + job_rows, read_sites(sites_header + site_rows), 10)
}

fn complaint(site_rows: Str, job_rows: Str = "") -> Text {
  _ = read(site_rows, job_rows) catch e { return "{e.line}: {e.message}" }
  "none"
}

test "jobs go to their site, however its name is typed" {
  [site] =
    read(one_site, " CAFÉ , Test UPS ,1970-01-11,90,14,45,Power; ladder;\n") else panic("one site")
  expect site.name == "Café" and site.trip_cost == 85.50
  expect site.jobs == [
    Job {
      name: "Test UPS",
      last_done: 10,
      interval: 90,
      early_limit: 14,
      minutes: 45,
      skills: ["Power", "ladder"],
    },
  ]
}

test "a skill keeps its first spelling" {
  found = read(one_site, "Café,a,1970-01-01,9,0,5,CCNA\nCafé,b,1970-01-01,9,0,5,ccna\n")
  expect found[0].jobs[1].skills == ["CCNA"]
}

test "a spreadsheet's export is read" {
  text = "\u{feff}Hours,Notes, Site,closed,Trip_Cost\r\n\"Mon,Tue 09:00-10:00\",hi,A,,0\r\n,,,,\r\n"
  expect read_sites(text).map(site => site.name) == ["A"]
}

test "a missing or repeated column is refused" {
  expect read_sites("") fails Mistake { line: 1, .. }
  expect read_sites("site,trip_cost,hours,close\n") fails Mistake {
    line: 1,
    message: "the column closed is missing",
  }

  expect read_sites("site,trip_cost,hours,closed,Closed\n") fails Mistake { line: 1, .. }
}

test "a row with too many or too few cells is refused, unless they're all blank" {
  expect complaint(each("A,1,Mon 09:00-10:00", "A,1,Mon 09:00-10:00,2027-05-03,2027-05-04"))
    == "2: a row has a different number of cells than the header"
  expect complaint(one_site + each(" ", ",", ",,,,,,")) == "none"
}

test "an extra column is ignored, even if it's there twice" {
  text = "site,Notes,trip_cost,hours,notes,closed\nA,by train,5,Mon 09:00-10:00,ring first,\n"
  expect read_sites(text).map(site => site.name) == ["A"]
}

type Extra = (u8, u8)  // These choose a column's position and its name.

test "other columns make no difference, whatever they're called and wherever they are" (
  extras: List<Extra>,
) {
  headings: [Str] = ["", " ", "Notes", "notes", "job", "close", "site name"]
  var header: List<Text> = ["site", "trip_cost", "hours", "closed"]
  var row: List<Text> = ["A", "5", "Mon 09:00-10:00", "2027-05-03"]
  plain = read_sites("{header.join(",")}\n{row.join(",")}")
  for (position, heading) in extras {
    at = Int(position) % (header.size + 1)
    header.insert(at, headings[Int(heading) % headings.size])
    row.insert(at, "other")
  }

  expect read_sites("{header.join(",")}\n{row.join(",")}") == plain
}

test "a mistake in a site names its line and column" {
  expect complaint(one_site + "\ncafé,1,Mon 09:00-10:00,")
    == `4: site is "café", but it's listed twice`
  expect complaint(",1,Mon 09:00-10:00,") == `2: site is "", but it needs a name`
  expect complaint("A,{each("", "-1", "1.005", "$5", "1000000000.01")},Mon 09:00-10:00,")
    .starts_with("2: trip_cost is")
  expect complaint("A,1,always,").starts_with("2: hours is")
  expect complaint("A,1,Mon 09:00-10:00,soon").starts_with("2: closed is")
  expect complaint("A,1").starts_with("2: ")
}

test "a mistake in a job names its line and column" {
  for (row, start) in [
    ("Bar,a,1970-01-01,9,0,5,", "2: site is"),
    ("Café,,1970-01-01,9,0,5,", "2: job is"),
    ("Café,a,1970-01-01,9,0,5,\nCafé,A,1970-01-01,9,0,5,", "3: job is"),
    ("Café,a,,9,0,5,", "2: last_done is"),
    ("Café,a,1970-01-12,9,0,5,", "2: last_done is"),
    ("Café,a,1970-01-01,0,0,5,", "2: every_days is"),
    ("Café,a,1970-01-01,9223372036854775807,0,5,", "2: every_days is"),
    ("Café,a,1970-01-01,9,9,5,", "2: early_days is"),
    ("Café,a,1970-01-01,9,-1,5,", "2: early_days is"),
    ("Café,a,1970-01-01,9,0,0,", "2: minutes is"),
    ("Café,a,1970-01-01,9,0,1.5,", "2: minutes is"),
  ] {
    expect complaint(one_site, row).starts_with(start)
  }
}

test "damaged input is read or refused, and never panics" (position: u8, byte: u8) {
  var rows = copy "A,1.50,Mon-Fri 09:00-17:00; Sat 9:00-9:30,1970-02-01..1970-02-03\nA,a,1970-01-01,9,2,5,x;y".bytes
  rows[Int(position) % rows.size] = byte
  (site_row, job_row) = rows.utf8_lossy().cut('\n')
  _ = complaint(site_row, job_row else "")
}

fn is_joined(text: Str, line: Int) -> Bool {
  _ = read_sites(text) catch e {
    return e.line == line and e.message.starts_with("a stray quote")
  }

  false
}

test "a cell is refused only if it has both a line break and a row's commas" {
  line_break = each("\n", "\r\n", "\r")
  start = "site,trip_cost,hours,closed,notes\nA,1,Mon 09:00-10:00,,\"two\nlines\"\n"
  expect read_sites(start + "\"B,,,,\",1,Mon 09:00-10:00,,\",,{line_break},\"").size == 2
  expect is_joined(start + "B,1,Mon 09:00-10:00,,\",,,,{line_break}\"", 4)
  expect is_joined(start + "\"{line_break}B,,,,\",1,Mon 09:00-10:00,,", 4)
  expect is_joined(start + "B,\",,{line_break},,\"", 4)
}

test "a heading is held to the same rule" {
  expect read_sites("site,trip_cost,hours,closed,\"a,b\nc,d,e\"\nA,1,Mon 09:00-10:00,,").size == 1
  expect read_sites("site,trip_cost,hours,closed,\"a,b\nc,d\"\n").is_empty()
  expect is_joined("site,trip_cost,hours,closed,\"a,b,c\nd,e,f\"\nA,1,Mon 09:00-10:00,,", 1)
  expect is_joined("site,trip_cost,hours,\"closed\nA,1,Mon 09:00-10:00,\"\n", 1)
}

test "a header that has swallowed the only row is refused" {
  expect is_joined("site,trip_cost,hours,closed,notes,\"\nA,1,Mon 09:00-10:00,,\",x\n", 1)
}

// Returns a jobs file in which each of these cells has a stray quote. They're counted from the
// header's first. A quote goes at the start of its cell, unless it has one to close.
fn jobs_with_quotes(job_count: Int, strays: [Int], line_end: Str) -> Text {
  var lines: List<Text> = ["ref,{jobs_header.trim()},notes,more"]
  for number in 0..job_count { lines.push(",Café,job {number},1970-01-01,9,0,5,,,") }

  var text = "", position = 0, is_open = false
  for line in lines {
    var cells = List<Text>()
    for cell in line.split(',') {
      if strays.has(position) {
        cells.push(if is_open { "{cell}\"" } else { "\"{cell}" })
        is_open = not is_open
      } else {
        cells.push(cell)
      }

      position += 1
    }

    text.add(cells.join(",") + line_end)
  }

  text
}

const cells_per_row = 10

fn expect_read_whole_or_refused(job_count: Int, strays: [Int], line_end: Str) {
  text = jobs_with_quotes(job_count, strays, line_end)
  found = read_jobs(text, read_sites(sites_header + one_site), 10) catch _ {
    expect not strays.is_empty()
    return
  }

  expect found[0].jobs.size == job_count
}

test "two stray quotes never make a row vanish, wherever they are" {
  line_end = each("\n", "\r\n")
  for job_count in 1..=3 {
    for second in 0..(job_count + 1) * cells_per_row {
      for first in 0..second {
        expect_read_whole_or_refused(job_count, [first, second], line_end)
      }
    }
  }
}

type Column = Int where 0 <= it < cells_per_row

test "no number of stray quotes below the header makes a row vanish" (rows: [List<Column>; 5]) {
  var strays = List<Int>()
  for index, columns in rows {
    for column in columns { strays.push((index + 1) * cells_per_row + column) }
  }

  expect_read_whole_or_refused(rows.size, strays, "\n")
}

const travel_header = "site,trip_cost,hours,closed,travel_minutes\n"

test "travel takes a whole number of minutes from 0 to 1440" {
  minutes = each(0, 30, 1440)
  found = read_sites(travel_header + "A,1,Mon 09:00-10:00,, {minutes} ", needs_travel: true)
  expect found[0].travel_minutes == minutes
}

test "travel is only looked at when it's needed" {
  text = each(
    sites_header + one_site,
    travel_header + "A,1,Mon 09:00-10:00,,{each("", "-1", "1441", "1.5", "far")}",
    "travel_minutes,{travel_header}5,A,1,Mon 09:00-10:00,,5",
  )
  expect read_sites(text).size == 1
  expect read_sites(text, needs_travel: true) fails Mistake { .. }
}

const staff_header = "person,skills,hours,away\n"

fn staff_complaint(text: Str) -> Text {
  _ = read_staff(text) catch e { return "{e.line}: {e.message}" }
  "none"
}

test "a person's skills match a job's, however they're typed" {
  staff = read_staff(staff_header + " Ann ,POWER ; Échelle;,Mon 09:00-10:00,\nBo,,Tue 9:00-9:30,")
  expect staff.map(person => person.name) == ["Ann", "Bo"]

  jobs = read(one_site, """
    Café,a,1970-01-01,9,0,5,éCHELLE; Power
    Café,b,1970-01-01,9,0,5,power; diving
    Café,c,1970-01-01,9,0,5,
    """)[0].jobs
  expect jobs.map(job => staff[0].has_skills_for(job)) == [true, false, true]
  expect jobs.map(job => staff[1].has_skills_for(job)) == [false, false, true]
}

test "a person works their hours, unless they're away" {
  [ann] = read_staff(staff_header + "Ann,,Thu-Sat 09:00-10:00,1970-01-02") else panic("one person")
  expect List.filled_by(4, day => Int(ann.working.minutes_on(day))) == [60, 0, 60, 0]
}

test "a mistake in a person names its line and column" {
  for (rows, start) in [
    (",,Mon 09:00-10:00,", "2: person is"),
    ("Ann,,Mon 09:00-10:00,\n ann,,Tue 09:00-10:00,", `3: person is "ann", but it's listed twice`),
    ("Ann,,,", "2: hours is"),
    ("Ann,,Mon 22:00-02:00,", `2: hours is "Mon 22:00-02:00", but work has to end after`),
    ("Ann,,Mon 09:00-10:00,soon", "2: away is"),
    ("Ann,,Mon 09:00-10:00", "2: a row has a different number of cells"),
    ("Ann,\",Mon 09:00-10:00,\nBo,\",Mon 09:00-10:00,", "2: a stray quote"),
  ] {
    expect staff_complaint(staff_header + rows).starts_with(start)
  }
}

test "a staff file needs all of its columns, and somebody in it" {
  expect staff_complaint(staff_header + each("", ",,,\n")) == "1: nobody is listed"
  expect staff_complaint("person,skills,hours\nAnn,,Mon 09:00-10:00")
    == "1: the column away is missing"
}
