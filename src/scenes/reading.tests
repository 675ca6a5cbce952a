// Which files and options are read, and which are refused.
import server/scenarios { CommandResult, run_command, write_file }
import /src/main {
  all_day_sites, harbor, harbor_jobs, staffed, twin_jobs, with_files, with_staff, with_whole_files,
}

const stray_quote = "a stray quote may have joined rows, so check this row's quotes and commas"

fn with_address(address: Str, scene: fn()) {
  sites = """
    site,trip_cost,hours,closed,address
    Harbor Dental,60,Mon-Fri 09:00-17:00,,"{address}"

    """
  jobs = """
    site,job,last_done,every_days,early_days,minutes,skills
    Harbor Dental,Test UPS batteries,2027-01-05,365,0,45,electrical

    """
  with_whole_files(sites, jobs, scene)
}

test "a spreadsheet's export is planned, whatever its case and spacing" with scenarios {
  sites = "\u{feff}Hours, Site ,Notes,CLOSED,Trip_Cost\r\n"
    + "mon-fri 9:00-17:00, Harbor Dental ,ring first,,85.50\r\n"
    + ",,,,\r\n"
  jobs = "site,job,last_done,every_days,early_days,minutes,skills\r\n"
    + "HARBOR DENTAL, Test UPS batteries ,2026-02-03,400,0,45,CCNA\r\n"
    + " harbor dental,Patch the router,2026-02-05,400,5,30, ccna ;\r\n"
  expected = """
    Plan for 2027-01-07 to 2028-01-06

    Nothing is overdue.

    Wed 2027-03-10  09:00-10:15  Harbor Dental
      Skills: CCNA
      09:00  Test UPS batteries  45 min  due 2027-03-10  on the day
      09:45  Patch the router    30 min  due 2027-03-12  2 days early

    Site           Visits  Services  Travel  Waste  Total
    Harbor Dental       1         2   85.50   0.25  85.75
    All sites           1         2   85.50   0.25  85.75
    Waste is the labor lost by doing jobs early, at 100.00 an hour.

    """
  with_whole_files(sites, jobs, () => {
    expect run_command("sites jobs --start 2027-01-07") == CommandResult { stdout: expected }
  })
}

test "wrong input gets a message and no plan" with scenarios {
  with_files(all_day_sites, twin_jobs, () => {
    for (arguments, message) in [
      ("sites lost", "lost: no such file or folder"),
      ("jobs sites", "jobs:1: the column trip_cost is missing"),
      (
        "sites jobs --start 2026-03-10",
        `jobs:3: last_done is "2026-03-11", but the plan starts before that, on 2026-03-10`,
      ),
      ("sites jobs --start 9999-01-01", "the plan has to start before the year 9999"),
    ] {
      expect run_command(arguments) == CommandResult { exit_code: 2, stderr: "visits: {message}\n" }
    }

    expect run_command("sites jobs --rate -1").exit_code == 2
    expect run_command("sites jobs --start 2027-02-30").exit_code == 2
  })
}

test "a job may have been done on the plan's first day, but not after it" with scenarios {
  jobs = """
    Harbor Dental,Test UPS batteries,2027-01-07,365,30,45,
    Harbor Dental,Restore a backup,2027-01-08,365,30,90,
    """
  with_files(harbor, jobs, () => {
    run = run_command("sites jobs --start 2027-01-07")
    expect run.exit_code == 2 and run.stdout == "" and run.stderr.starts_with("visits: jobs:3: ")
  })
}

test "two rows that end with a ditto mark are refused" with scenarios {
  sites = "site,trip_cost,hours,closed\nHarbor Dental,60,Mon-Fri 09:00-17:00,\n"
  jobs = """
    site,job,last_done,every_days,early_days,minutes,skills,notes
    Harbor Dental,Test UPS batteries,2027-01-05,365,0,45,electrical,ask for the key
    Harbor Dental,Test alarm battery,2027-01-05,365,0,30,electrical,"
    Harbor Dental,Test generator,2025-11-02,365,0,60,electrical,"

    """
  with_whole_files(sites, jobs, () => {
    expect run_command("sites jobs --start 2027-01-07")
      == CommandResult { exit_code: 2, stderr: "visits: jobs:3: {stray_quote}\n" }
  })
}

test "an address of several lines is read" with scenarios {
  expected = """
    Plan for 2027-01-07 to 2028-01-06

    Nothing is overdue.

    Wed 2028-01-05  09:00-09:45  Harbor Dental
      Skills: electrical
      09:00  Test UPS batteries  45 min  due 2028-01-05  on the day

    Site           Visits  Services  Travel  Waste  Total
    Harbor Dental       1         1   60.00   0.00  60.00
    All sites           1         1   60.00   0.00  60.00
    Waste is the labor lost by doing jobs early, at 100.00 an hour.

    """
  with_address("Unit 2, Floor 3,\n14 Quay Street\nEastport, EP1 4QS", () => {
    expect run_command("sites jobs --start 2027-01-07") == CommandResult { stdout: expected }
  })
}

test "an address of several lines is refused if its commas could hide a row" with scenarios {
  with_address("Unit 2, Floor 3,\n14 Quay Street,\nEastport, EP1 4QS", () => {
    expect run_command("sites jobs --start 2027-01-07")
      == CommandResult { exit_code: 2, stderr: "visits: sites:2: {stray_quote}\n" }
  })
}

test "a repeated person is refused, and so is a file with nobody" with scenarios {
  (staff, message) = each(
    (
      "Ann,electrical,Mon-Fri 08:00-17:00,\n ann,backup,Mon-Fri 08:00-17:00,",
      `staff:3: person is "ann", but it's listed twice`,
    ),
    ("", "staff:1: nobody is listed"),
  )
  with_staff("Harbor Dental,60.00,Mon-Fri 08:00-17:00,,30", "", staff, () => {
    expect run_command(staffed) == CommandResult { exit_code: 2, stderr: "visits: {message}\n" }
  })
}

test "with staff, the sites file needs travel times" with scenarios {
  with_files(all_day_sites, twin_jobs, () => {
    write_file("staff", "person,skills,hours,away\nAnn,electrical,Mon-Fri 08:00-17:00,\n")
    expect run_command(staffed) == CommandResult {
      exit_code: 2,
      stderr: "visits: sites:1: the column travel_minutes is missing\n",
    }
  })
}

test "a margin that isn't a whole number from 0 to 90 is refused" with scenarios {
  with_files(harbor, harbor_jobs, () => {
    run = run_command("sites jobs --start 2027-01-07 --margin {each("91", "-1", "1.5", "3d", "")}")
    expect run.exit_code == 2 and run.stdout == "" and run.stderr.starts_with("visits: --margin ")
  })
}
