// These tests run the real main on a simulated machine.
import server/scenarios { CommandResult, run_command, write_file }

fn with_whole_files(sites_file: Str, jobs_file: Str, scene: fn()) {
  scenarios.run(main, autostart: false, files: [("sites", sites_file), ("jobs", jobs_file)], scene)
}

fn with_files(site_rows: Str, job_rows: Str, scene: fn()) {
  sites_file = "site,trip_cost,hours,closed\n{site_rows}"
  jobs_file = "site,job,last_done,every_days,early_days,minutes,skills\n{job_rows}"
  with_whole_files(sites_file, jobs_file, scene)
}

// The same two jobs are at each site. Doing the second one 10 days early wastes 20.00 at the usual
// rate, which is less than a trip to the clinic and more than a trip to the mill.
const twin_jobs = """
  Clinic,Batteries,2026-03-01,365,0,30,power
  Clinic,Backup,2026-03-11,365,30,438,backup; power
  Mill,Batteries,2026-03-01,365,0,30,power
  Mill,Backup,2026-03-11,365,30,438,
  """

const all_day_sites = "Clinic,50,Mon-Fri 09:00-17:00,\nMill,10,Mon-Fri 08:00-16:00,"

test "jobs are bundled where the trip costs more than the waste" with scenarios {
  expected = """
    Plan for 2027-01-07 to 2028-01-06

    Nothing is overdue.

    Mon 2027-03-01  08:00-08:30  Mill
      Skills: power
      08:00  Batteries  30 min  due 2027-03-01  on the day

    Mon 2027-03-01  09:00-16:48  Clinic
      Skills: backup, power
      09:00  Batteries   30 min  due 2027-03-01  on the day
      09:30  Backup     438 min  due 2027-03-11  10 days early

    Thu 2027-03-11  08:00-15:18  Mill
      Skills: none
      08:00  Backup  438 min  due 2027-03-11  on the day

    Site       Visits  Services  Travel  Waste  Total
    Clinic          1         2   50.00  20.00  70.00
    Mill            2         2   20.00   0.00  20.00
    All sites       3         4   70.00  20.00  90.00
    Waste is the labor lost by doing jobs early, at 100.00 an hour.

    """
  with_files(all_day_sites, twin_jobs, () => {
    expect run_command("sites jobs --start 2027-01-07") == CommandResult { stdout: expected }
  })
}

test "the hourly rate tips the balance" with scenarios {
  with_files(all_day_sites, twin_jobs, () => {
    expect run_command("sites jobs --start 2027-01-07 --rate 0").stdout
      .contains("All sites       2 ")
    expect run_command("sites jobs --start 2027-01-07 --rate 300").stdout
      .contains("All sites       4 ")
  })
}

test "jobs share a visit if the trip costs just what that wastes, and not for a cent less"
    with scenarios {
  sites = """
    Harbor Dental,12.50,Mon-Fri 09:00-17:00,
    Mill Bakery,12.49,Mon-Fri 08:00-16:00,
    """
  jobs = """
    Harbor Dental,Test UPS batteries,2026-01-25,400,0,45,electrical
    Harbor Dental,Restore a backup,2026-02-04,400,10,120,backup
    Mill Bakery,Test UPS batteries,2026-01-25,400,0,45,electrical
    Mill Bakery,Restore a backup,2026-02-04,400,10,120,backup
    """
  expected = """
    Plan for 2027-01-07 to 2028-01-06

    Nothing is overdue.

    Mon 2027-03-01  08:00-08:45  Mill Bakery
      Skills: electrical
      08:00  Test UPS batteries  45 min  due 2027-03-01  on the day

    Mon 2027-03-01  09:00-11:45  Harbor Dental
      Skills: backup, electrical
      09:00  Test UPS batteries   45 min  due 2027-03-01  on the day
      09:45  Restore a backup    120 min  due 2027-03-11  10 days early

    Thu 2027-03-11  08:00-10:00  Mill Bakery
      Skills: backup
      08:00  Restore a backup  120 min  due 2027-03-11  on the day

    Site           Visits  Services  Travel  Waste  Total
    Harbor Dental       1         2   12.50  12.50  25.00
    Mill Bakery         2         2   24.98   0.00  24.98
    All sites           3         4   37.48  12.50  49.98
    Waste is the labor lost by doing jobs early, at 250.00 an hour.

    """
  with_files(sites, jobs, () => {
    expect run_command("sites jobs --start 2027-01-07 --rate 250")
      == CommandResult { stdout: expected }
  })
}

test "a site's skills don't take their spelling or their order from another site" with scenarios {
  jobs = """
    Mill,Batteries,2026-03-01,365,0,30,Power
    Clinic,Batteries,2026-03-02,365,0,30,power; backup
    """
  with_files(all_day_sites, jobs, () => {
    expect run_command("sites jobs --start 2027-01-07").stdout
      .contains("Clinic\n  Skills: backup, power\n")
  })
}

const overdue_jobs = """
  Clinic,Rewire,2026-05-01,365,30,181,
  Clinic,Alarm,2026-06-02,365,1,60,
  Mill,Backup,2026-01-05,365,30,60,
  Mill,Winter check,2026-12-21,365,0,60,
  """

const closing_sites = """
  Clinic,50,Mon-Fri 09:00-12:00,2027-06-01..2027-06-04
  Mill,10,Mon-Fri 08:00-16:00,2027-12-20..2028-01-31
  """

test "every missed deadline is listed first, and the exit code is 1" with scenarios {
  expected = """
    Plan for 2027-01-07 to 2028-01-06

    OVERDUE
      Mill    Backup        due 2027-01-05  planned for 2027-01-07, 2 days late
      Clinic  Rewire        due 2027-05-01  not planned: the site is never open for 181 min
      Clinic  Alarm         due 2027-06-02  planned for 2027-06-07, 5 days late
      Mill    Winter check  due 2027-12-21  not planned: no room in the rest of the year

    Thu 2027-01-07
    """
  with_files(closing_sites, overdue_jobs, () => {
    run = run_command("sites jobs --start 2027-01-07")
    expect run.stdout.starts_with(expected)
    expect run.exit_code == 1 and run.stderr == "visits: the plan misses 4 deadlines\n"
  })
}

test "the deadline after a late service is counted from that service" with scenarios {
  jobs = "Harbor Dental,Restore a backup,2026-06-11,200,0,90,backup"
  expected = """
    date,site,starts,ends,job,due,status,visit_skills
    2027-01-07,Harbor Dental,09:00,10:30,Restore a backup,2026-12-28,overdue,backup
    2027-07-26,Harbor Dental,09:00,10:30,Restore a backup,2027-07-26,on time,backup

    """
  with_files(harbor, jobs, () => {
    run = run_command("sites jobs --start 2027-01-07 --csv")
    expect run.stdout == expected and run.exit_code == 1
  })
}

test "a site with just enough room meets every deadline, at any rate" with scenarios {
  set_time_limit(120s)
  jobs = """
    Depot,a,2027-04-10,60,10,90,
    Depot,b,2027-05-26,30,10,90,
    Depot,c,2027-04-21,60,10,90,
    Depot,d,2027-05-01,60,7,60,
    Depot,e,2027-05-26,60,10,90,
    Depot,f,2027-05-30,30,10,90,
    Depot,g,2027-05-25,30,10,90,
    Depot,h,2027-05-28,90,10,60,
    Depot,i,2027-05-12,30,14,90,
    Depot,j,2027-04-05,90,14,60,
    """
  with_files("Depot,300,Mon 09:00-12:00,", jobs, () => {
    run = run_command("sites jobs --start 2027-06-01 --rate {each(0, 100, 1000)}")
    expect run.stderr == "" and run.exit_code == 0
  })
}

test "a plan that starts on 29 February ends on 27 February" with scenarios {
  jobs = """
    Harbor Dental,Test UPS batteries,2028-01-24,400,0,45,electrical
    Harbor Dental,Restore a backup,2028-01-25,400,10,90,backup
    """
  expected = """
    Plan for 2028-02-29 to 2029-02-27

    Nothing is overdue.

    Tue 2029-02-27  09:00-09:45  Harbor Dental
      Skills: electrical
      09:00  Test UPS batteries  45 min  due 2029-02-27  on the day

    Site           Visits  Services  Travel  Waste  Total
    Harbor Dental       1         1   80.00   0.00  80.00
    All sites           1         1   80.00   0.00  80.00
    Waste is the labor lost by doing jobs early, at 100.00 an hour.

    """
  with_files(harbor, jobs, () => {
    expect run_command("sites jobs --start 2028-02-29") == CommandResult { stdout: expected }
  })
}

const school = "Hill School,60.00,Mon-Fri 09:00-17:00,2027-12-24..2028-01-31"

test "a job that's due in a closure over the end of the year is done before it" with scenarios {
  expected = """
    Plan for 2027-01-07 to 2028-01-06

    Nothing is overdue.

    Thu 2027-12-23  09:00-09:45  Hill School
      Skills: electrical
      09:00  Test UPS batteries  45 min  due 2028-01-07  15 days early

    Site         Visits  Services  Travel  Waste  Total
    Hill School       1         1   60.00   3.08  63.08
    All sites         1         1   60.00   3.08  63.08
    Waste is the labor lost by doing jobs early, at 100.00 an hour.

    """
  with_files(school, "Hill School,Test UPS batteries,2027-01-07,365,30,45,electrical", () => {
    expect run_command("sites jobs --start 2027-01-07") == CommandResult { stdout: expected }
  })
}

test "a job whose limit keeps it from being done before that closure is overdue" with scenarios {
  expected = """
    Plan for 2027-01-07 to 2028-01-06

    OVERDUE
      Hill School  Test UPS batteries  due 2028-01-07  not planned: no room in the rest of the year

    Site         Visits  Services  Travel  Waste  Total
    Hill School       0         0    0.00   0.00   0.00
    All sites         0         0    0.00   0.00   0.00
    Waste is the labor lost by doing jobs early, at 100.00 an hour.

    """
  with_files(school, "Hill School,Test UPS batteries,2027-01-07,365,14,45,electrical", () => {
    run = run_command("sites jobs --start 2027-01-07")
    expect run.stdout == expected and run.exit_code == 1
  })
}

test "an earlier service moves too, to meet a deadline after the year" with scenarios {
  expected = """
    Plan for 2027-01-01 to 2027-12-31

    Nothing is overdue.

    Mon 2027-06-28  09:00-10:30  Hill School
      Skills: backup
      09:00  Restore a backup  90 min  due 2027-07-03  5 days early

    Thu 2027-12-23  09:00-10:30  Hill School
      Skills: backup
      09:00  Restore a backup  90 min  due 2027-12-28  5 days early

    Site         Visits  Services  Travel  Waste   Total
    Hill School       2         2  120.00   8.20  128.20
    All sites         2         2  120.00   8.20  128.20
    Waste is the labor lost by doing jobs early, at 100.00 an hour.

    """
  sites = "Hill School,60.00,Mon-Fri 09:00-17:00,2027-12-24..2028-01-03"
  with_files(sites, "Hill School,Restore a backup,2027-01-01,183,5,90,backup", () => {
    expect run_command("sites jobs --start 2027-01-01") == CommandResult { stdout: expected }
  })
}

// The year ends on a Friday. These jobs are due on Sunday, Monday and Saturday.
test "each site's deadlines count up to the day before it next opens" with scenarios {
  sites = "Harbor Dental,60.00,Mon-Fri 09:00-17:00,\nMarina,40.00,Mon-Sun 09:00-17:00,"
  jobs = """
    Harbor Dental,Inspect the cabinet,2026-01-02,730,10,120,network
    Harbor Dental,Test the generator,2026-01-03,730,10,60,electrical
    Marina,Inspect the cabinet,2026-01-01,730,10,120,network
    """
  expected = """
    date,site,starts,ends,job,due,status,visit_skills
    2027-12-31,Harbor Dental,09:00,11:00,Inspect the cabinet,2028-01-02,early,network

    """
  with_files(sites, jobs, () => {
    expect run_command("sites jobs --start 2027-01-01 --csv") == CommandResult { stdout: expected }
  })
}

test "deadlines count for 90 days after the year at most" with scenarios {
  jobs = """
    Ski Lodge,Inspect the mast,2026-03-31,730,30,120,heights
    Ski Lodge,Inspect the cabinet,2026-04-01,730,30,60,network
    """
  expected = """
    Plan for 2027-01-01 to 2027-12-31

    OVERDUE
      Ski Lodge  Inspect the mast  due 2028-03-30  not planned: no room in the rest of the year

    Site       Visits  Services  Travel  Waste  Total
    Ski Lodge       0         0    0.00   0.00   0.00
    All sites       0         0    0.00   0.00   0.00
    Waste is the labor lost by doing jobs early, at 100.00 an hour.

    """
  with_files("Ski Lodge,90.00,Mon-Fri 09:00-17:00,2027-12-01..2028-10-31", jobs, () => {
    run = run_command("sites jobs --start 2027-01-01")
    expect run.stdout == expected and run.exit_code == 1
  })
}

test "deadlines count up to the calendar's last day" with scenarios {
  jobs = "Mill,Backup,9998-12-31,365,0,60,\nMill,Alarm,9998-12-31,366,0,60,"
  expected = """
    date,site,starts,ends,job,due,status,visit_skills
    ,Mill,,,Backup,9999-12-31,overdue,

    """
  with_files("Mill,10,Mon 08:00-16:00,", jobs, () => {
    run = run_command("sites jobs --start 9998-12-31 --csv")
    expect run.stdout == expected and run.exit_code == 1
  })
}

test "a spreadsheet's export is planned, whatever its case and spacing" with scenarios {
  sites = "\u{feff}Hours, Site ,Notes,CLOSED,Trip_Cost\r\n"
    + "mon-fri 9:00-17:00, Harbor Dental ,ring first,,85.50\r\n"
    + ",,,,\r\n"
  jobs = "site,job,last_done,every_days,early_days,minutes,skills\r\n"
    + "HARBOR DENTAL, Test UPS batteries ,2026-02-03,400,0,45,CCNA\r\n"
    + " harbor dental,Patch the router,2026-02-05,400,5,30, ccna ;\r\n"
  expected = """
    Plan for 2027-01-07 to 2028-01-06

    Nothing is overdue.

    Wed 2027-03-10  09:00-10:15  Harbor Dental
      Skills: CCNA
      09:00  Test UPS batteries  45 min  due 2027-03-10  on the day
      09:45  Patch the router    30 min  due 2027-03-12  2 days early

    Site           Visits  Services  Travel  Waste  Total
    Harbor Dental       1         2   85.50   0.25  85.75
    All sites           1         2   85.50   0.25  85.75
    Waste is the labor lost by doing jobs early, at 100.00 an hour.

    """
  with_whole_files(sites, jobs, () => {
    expect run_command("sites jobs --start 2027-01-07") == CommandResult { stdout: expected }
  })
}

test "wrong input gets a message and no plan" with scenarios {
  with_files(all_day_sites, twin_jobs, () => {
    for (arguments, message) in [
      ("sites lost", "lost: no such file or folder"),
      ("jobs sites", "jobs:1: the column trip_cost is missing"),
      (
        "sites jobs --start 2026-03-10",
        `jobs:3: last_done is "2026-03-11", but the plan starts before that, on 2026-03-10`,
      ),
      ("sites jobs --start 9999-01-01", "the plan has to start before the year 9999"),
    ] {
      expect run_command(arguments) == CommandResult { exit_code: 2, stderr: "visits: {message}\n" }
    }

    expect run_command("sites jobs --rate -1").exit_code == 2
    expect run_command("sites jobs --start 2027-02-30").exit_code == 2
  })
}

test "a job may have been done on the plan's first day, but not after it" with scenarios {
  jobs = """
    Harbor Dental,Test UPS batteries,2027-01-07,365,30,45,
    Harbor Dental,Restore a backup,2027-01-08,365,30,90,
    """
  with_files(harbor, jobs, () => {
    run = run_command("sites jobs --start 2027-01-07")
    expect run.exit_code == 2 and run.stdout == "" and run.stderr.starts_with("visits: jobs:3: ")
  })
}

const stray_quote = "a stray quote may have joined rows, so check this row's quotes and commas"

test "two rows that end with a ditto mark are refused" with scenarios {
  sites = "site,trip_cost,hours,closed\nHarbor Dental,60,Mon-Fri 09:00-17:00,\n"
  jobs = """
    site,job,last_done,every_days,early_days,minutes,skills,notes
    Harbor Dental,Test UPS batteries,2027-01-05,365,0,45,electrical,ask for the key
    Harbor Dental,Test alarm battery,2027-01-05,365,0,30,electrical,"
    Harbor Dental,Test generator,2025-11-02,365,0,60,electrical,"

    """
  with_whole_files(sites, jobs, () => {
    expect run_command("sites jobs --start 2027-01-07")
      == CommandResult { exit_code: 2, stderr: "visits: jobs:3: {stray_quote}\n" }
  })
}

fn with_address(address: Str, scene: fn()) {
  sites = """
    site,trip_cost,hours,closed,address
    Harbor Dental,60,Mon-Fri 09:00-17:00,,"{address}"

    """
  jobs = """
    site,job,last_done,every_days,early_days,minutes,skills
    Harbor Dental,Test UPS batteries,2027-01-05,365,0,45,electrical

    """
  with_whole_files(sites, jobs, scene)
}

test "an address of several lines is read" with scenarios {
  expected = """
    Plan for 2027-01-07 to 2028-01-06

    Nothing is overdue.

    Wed 2028-01-05  09:00-09:45  Harbor Dental
      Skills: electrical
      09:00  Test UPS batteries  45 min  due 2028-01-05  on the day

    Site           Visits  Services  Travel  Waste  Total
    Harbor Dental       1         1   60.00   0.00  60.00
    All sites           1         1   60.00   0.00  60.00
    Waste is the labor lost by doing jobs early, at 100.00 an hour.

    """
  with_address("Unit 2, Floor 3,\n14 Quay Street\nEastport, EP1 4QS", () => {
    expect run_command("sites jobs --start 2027-01-07") == CommandResult { stdout: expected }
  })
}

test "an address of several lines is refused if its commas could hide a row" with scenarios {
  with_address("Unit 2, Floor 3,\n14 Quay Street,\nEastport, EP1 4QS", () => {
    expect run_command("sites jobs --start 2027-01-07")
      == CommandResult { exit_code: 2, stderr: "visits: sites:2: {stray_quote}\n" }
  })
}

test "names can't send control codes to the terminal" with scenarios {
  with_files(
    "A\u{1b}[2J,1,Mon 09:00-10:00,",
    "A\u{1b}[2J,b\u{1b},2026-01-01,300,0,5,c\u{1b}",
    () => {
      run = run_command("sites jobs --start 2027-01-07")
      expect run.stdout.contains("Skills: c") and not run.stdout.contains("\u{1b}")
    },
  )
}

// A row with a semicolon is quoted, since some spreadsheets would split it there.
test "the CSV has a row for each service, with its visit's skills" with scenarios {
  expected = """
    date,site,starts,ends,job,due,status,visit_skills
    2027-03-01,Mill,08:00,08:30,Batteries,2027-03-01,on time,power
    "2027-03-01","Clinic","09:00","09:30","Batteries","2027-03-01","on time","backup; power"
    "2027-03-01","Clinic","09:30","16:48","Backup","2027-03-11","early","backup; power"
    2027-03-11,Mill,08:00,15:18,Backup,2027-03-11,on time,

    """
  with_files(all_day_sites, twin_jobs, () => {
    expect run_command("sites jobs --start 2027-01-07 --csv") == CommandResult { stdout: expected }
  })
}

test "the CSV has every missed deadline, even of a job that gets no visit" with scenarios {
  expected = """
    date,site,starts,ends,job,due,status,visit_skills
    ,Clinic,,,Rewire,2027-05-01,overdue,
    ,Mill,,,Winter check,2027-12-21,overdue,
    2027-01-07,Mill,08:00,09:00,Backup,2027-01-05,overdue,
    2027-06-07,Clinic,09:00,10:00,Alarm,2027-06-02,overdue,
    2027-12-17,Mill,08:00,09:00,Backup,2028-01-07,early,

    """
  with_files(closing_sites, overdue_jobs, () => {
    run = run_command("sites jobs --start 2027-01-07 --csv")
    expect run.stdout == expected and run.exit_code == 1
  })
}

fn with_staff(site_rows: Str, job_rows: Str, staff_rows: Str, scene: fn()) {
  sites_file = "site,trip_cost,hours,closed,travel_minutes\n{site_rows}"
  jobs_file = "site,job,last_done,every_days,early_days,minutes,skills\n{job_rows}"
  with_whole_files(sites_file, jobs_file, () => {
    write_file("staff", "person,skills,hours,away\n{staff_rows}")
    scene()
  })
}

const staffed = "sites jobs --staff staff --start 2027-01-07"

test "when one person can't do both jobs on the day, the one that wastes less goes early"
    with scenarios {
  sites = """
    Harbor Dental,60.00,Mon-Fri 08:00-17:00,,30
    Ridge Quarry,320.00,Mon-Fri 07:00-15:00,,45
    """
  jobs = """
    Harbor Dental,Test UPS batteries,2026-03-10,365,7,180,electrical
    Ridge Quarry,Test UPS batteries,2026-03-10,365,7,240,electrical
    """
  staff = "Ann,electrical,Mon-Fri 08:00-17:00,"
  expected = """
    Plan for 2027-01-07 to 2028-01-06

    Nothing is overdue.

    Tue 2027-03-09  08:30-11:30  Harbor Dental
      Person: Ann, out 08:00-12:00
      Skills: electrical
      08:30  Test UPS batteries  180 min  due 2027-03-10  1 day early

    Wed 2027-03-10  08:45-12:45  Ridge Quarry
      Person: Ann, out 08:00-13:30
      Skills: electrical
      08:45  Test UPS batteries  240 min  due 2027-03-10  on the day

    Site           Visits  Services  Travel  Waste   Total
    Harbor Dental       1         1   60.00   0.82   60.82
    Ridge Quarry        1         1  320.00   0.00  320.00
    All sites           2         2  380.00   0.82  380.82
    Waste is the labor lost by doing jobs early, at 100.00 an hour.

    Person  Visits  Work min  Travel min
    Ann          2       420         150

    """
  with_staff(sites, jobs, staff, () => {
    expect run_command(staffed) == CommandResult { stdout: expected }
  })
}

test "jobs go early to share the visit of someone who has all their skills" with scenarios {
  sites = "Ridge Quarry,320.00,Mon-Fri 07:00-15:00,,45"
  jobs = """
    Ridge Quarry,Test UPS batteries,2026-03-10,365,14,60,electrical
    Ridge Quarry,Restore a backup,2026-03-12,365,14,120,backup
    """
  staff = """
    Ann,electrical,Mon-Fri 08:00-17:00,
    Bo,backup,Mon-Fri 08:00-17:00,
    Cy,backup; electrical,Mon-Fri 08:00-17:00,2027-03-08..2027-03-19
    """
  expected = """
    Plan for 2027-01-07 to 2028-01-06

    Nothing is overdue.

    Fri 2027-03-05  08:45-11:45  Ridge Quarry
      Person: Cy, out 08:00-12:30
      Skills: backup, electrical
      08:45  Test UPS batteries   60 min  due 2027-03-10  5 days early
      09:45  Restore a backup    120 min  due 2027-03-12  7 days early

    Site          Visits  Services  Travel  Waste   Total
    Ridge Quarry       1         2  320.00   5.21  325.21
    All sites          1         2  320.00   5.21  325.21
    Waste is the labor lost by doing jobs early, at 100.00 an hour.

    Person  Visits  Work min  Travel min
    Ann          0         0           0
    Bo           0         0           0
    Cy           1       180          90

    """
  with_staff(sites, jobs, staff, () => {
    expect run_command(staffed) == CommandResult { stdout: expected }
  })
}

test "when labor is free, a cent still decides which site gets an extra trip" with scenarios {
  sites = """
    Harbor Dental,60.01,Mon-Fri 09:00-17:00,,15
    Mill Bakery,60.00,Mon-Fri 09:00-17:00,,15
    """
  jobs = """
    Harbor Dental,Test UPS batteries,2026-02-03,400,0,60,electrical
    Harbor Dental,Check the alarm,2026-02-03,400,1,60,
    Mill Bakery,Test UPS batteries,2026-02-03,400,0,60,electrical
    Mill Bakery,Check the alarm,2026-02-03,400,1,60,
    """
  staff = "Ann,electrical,Mon-Fri 08:45-12:45,"
  expected = """
    Plan for 2027-01-07 to 2028-01-06

    Nothing is overdue.

    Tue 2027-03-09  09:00-10:00  Mill Bakery
      Person: Ann, out 08:45-10:15
      Skills: none
      09:00  Check the alarm  60 min  due 2027-03-10  1 day early

    Wed 2027-03-10  09:00-11:00  Harbor Dental
      Person: Ann, out 08:45-11:15
      Skills: electrical
      09:00  Test UPS batteries  60 min  due 2027-03-10  on the day
      10:00  Check the alarm     60 min  due 2027-03-10  on the day

    Wed 2027-03-10  11:30-12:30  Mill Bakery
      Person: Ann, out 11:15-12:45
      Skills: electrical
      11:30  Test UPS batteries  60 min  due 2027-03-10  on the day

    Site           Visits  Services  Travel  Waste   Total
    Harbor Dental       1         2   60.01   0.00   60.01
    Mill Bakery         2         2  120.00   0.00  120.00
    All sites           3         4  180.01   0.00  180.01
    Waste is the labor lost by doing jobs early, at 0.00 an hour.

    Person  Visits  Work min  Travel min
    Ann          3       240          90

    """
  with_staff(sites, jobs, staff, () => {
    expect run_command("{staffed} --rate 0") == CommandResult { stdout: expected }
  })
}

test "a person visits several sites in a day, in order of their midpoints" with scenarios {
  sites = """
    Night Clinic,50.00,Mon-Fri 14:00-16:30,,30
    Harbor Dental,60.00,Mon-Fri 07:00-17:00,,20
    Mill Bakery,40.00,Mon-Fri 09:00-12:00,,15
    """
  jobs = """
    Night Clinic,Restore a backup,2026-03-10,365,2,150,backup
    Harbor Dental,Test UPS batteries,2026-03-10,365,2,90,electrical
    Mill Bakery,Check the alarm,2026-03-10,365,2,60,
    """
  staff = "Ann,Electrical; BACKUP,Mon-Fri 08:00-17:00,"
  expected = """
    Plan for 2027-01-07 to 2028-01-06

    Nothing is overdue.

    Wed 2027-03-10  09:00-10:00  Mill Bakery
      Person: Ann, out 08:45-10:15
      Skills: none
      09:00  Check the alarm  60 min  due 2027-03-10  on the day

    Wed 2027-03-10  10:35-12:05  Harbor Dental
      Person: Ann, out 10:15-12:25
      Skills: electrical
      10:35  Test UPS batteries  90 min  due 2027-03-10  on the day

    Wed 2027-03-10  14:00-16:30  Night Clinic
      Person: Ann, out 13:30-17:00
      Skills: backup
      14:00  Restore a backup  150 min  due 2027-03-10  on the day

    Site           Visits  Services  Travel  Waste   Total
    Night Clinic        1         1   50.00   0.00   50.00
    Harbor Dental       1         1   60.00   0.00   60.00
    Mill Bakery         1         1   40.00   0.00   40.00
    All sites           3         3  150.00   0.00  150.00
    Waste is the labor lost by doing jobs early, at 100.00 an hour.

    Person  Visits  Work min  Travel min
    Ann          3       300         130

    """
  with_staff(sites, jobs, staff, () => {
    expect run_command(staffed) == CommandResult { stdout: expected }
  })
}

test "two people may be at a site at once, and the CSV names them" with scenarios {
  sites = "Harbor Dental,60.00,Mon-Fri 09:00-12:00,,30"
  jobs = """
    Harbor Dental,Test UPS batteries,2026-03-10,365,3,120,electrical
    Harbor Dental,Restore a backup,2026-03-10,365,3,90,backup
    Harbor Dental,Inspect the mast,2026-06-01,365,3,60,heights
    """
  staff = """
    Bo,backup,Mon-Fri 08:00-17:00,
    Ann,electrical,Mon-Fri 08:00-17:00,
    """
  expected = """
    date,site,starts,ends,job,due,status,visit_skills,person
    ,Harbor Dental,,,Inspect the mast,2027-06-01,overdue,,
    2027-03-10,Harbor Dental,09:00,10:30,Restore a backup,2027-03-10,on time,backup,Bo
    2027-03-10,Harbor Dental,09:00,11:00,Test UPS batteries,2027-03-10,on time,electrical,Ann

    """
  with_staff(sites, jobs, staff, () => {
    run = run_command("{staffed} --csv")
    expect run.stdout == expected and run.exit_code == 1
  })
}

test "a job with no service gets the first reason that's true" with scenarios {
  sites = "Ridge Quarry,320.00,Mon-Fri 07:00-17:00,,45"
  jobs = """
    Ridge Quarry,Test UPS batteries,2026-03-10,365,2,60,electrical
    Ridge Quarry,Inspect the radio link,2026-04-01,365,5,60,electrical; heights
    Ridge Quarry,Rewire the cabinet,2026-05-03,365,5,451,electrical
    Ridge Quarry,Survey the pit,2026-06-01,365,5,601,diving
    Ridge Quarry,Check the mast,2026-12-20,365,2,60,heights
    """
  staff = """
    Ann,electrical,Mon-Fri 08:00-17:00,2027-03-08..2027-03-12
    Bo,heights,Mon-Fri 08:00-17:00,2027-12-13..2028-01-14
    """
  expected = """
    Plan for 2027-01-07 to 2028-01-06

    OVERDUE
      Ridge Quarry  Test UPS batteries      due 2027-03-10  planned for 2027-03-15, 5 days late
      Ridge Quarry  Inspect the radio link  due 2027-04-01  not planned: nobody has all its skills
      Ridge Quarry  Rewire the cabinet      due 2027-05-03  not planned: nobody's hours fit it
      Ridge Quarry  Survey the pit          due 2027-06-01  not planned: the site is never open for 601 min
      Ridge Quarry  Check the mast          due 2027-12-20  not planned: no room in the rest of the year

    Mon 2027-03-15  08:45-09:45  Ridge Quarry
      Person: Ann, out 08:00-10:30
      Skills: electrical
      08:45  Test UPS batteries  60 min  due 2027-03-10  5 days late

    Site          Visits  Services  Travel  Waste   Total
    Ridge Quarry       1         1  320.00   0.00  320.00
    All sites          1         1  320.00   0.00  320.00
    Waste is the labor lost by doing jobs early, at 100.00 an hour.

    Person  Visits  Work min  Travel min
    Ann          1        60          90
    Bo           0         0           0

    """
  with_staff(sites, jobs, staff, () => {
    run = run_command(staffed)
    expect run.stdout == expected and run.exit_code == 1
  })
}

test "without staff, travel is ignored and visits may overlap" with scenarios {
  sites = """
    Harbor Dental,60.00,Mon-Fri 08:00-17:00,,30
    Ridge Quarry,320.00,Mon-Fri 07:00-15:00,,far
    """
  jobs = """
    Harbor Dental,Test UPS batteries,2026-03-10,365,7,180,electrical
    Ridge Quarry,Test UPS batteries,2026-03-10,365,7,240,electrical
    """
  expected = """
    Plan for 2027-01-07 to 2028-01-06

    Nothing is overdue.

    Wed 2027-03-10  07:00-11:00  Ridge Quarry
      Skills: electrical
      07:00  Test UPS batteries  240 min  due 2027-03-10  on the day

    Wed 2027-03-10  08:00-11:00  Harbor Dental
      Skills: electrical
      08:00  Test UPS batteries  180 min  due 2027-03-10  on the day

    Site           Visits  Services  Travel  Waste   Total
    Harbor Dental       1         1   60.00   0.00   60.00
    Ridge Quarry        1         1  320.00   0.00  320.00
    All sites           2         2  380.00   0.00  380.00
    Waste is the labor lost by doing jobs early, at 100.00 an hour.

    """
  with_staff(sites, jobs, "", () => {
    expect run_command("sites jobs --start 2027-01-07") == CommandResult { stdout: expected }
  })
}

test "a repeated person is refused, and so is a file with nobody" with scenarios {
  (staff, message) = each(
    (
      "Ann,electrical,Mon-Fri 08:00-17:00,\n ann,backup,Mon-Fri 08:00-17:00,",
      `staff:3: person is "ann", but it's listed twice`,
    ),
    ("", "staff:1: nobody is listed"),
  )
  with_staff("Harbor Dental,60.00,Mon-Fri 08:00-17:00,,30", "", staff, () => {
    expect run_command(staffed) == CommandResult { exit_code: 2, stderr: "visits: {message}\n" }
  })
}

test "with staff, the sites file needs travel times" with scenarios {
  with_files(all_day_sites, twin_jobs, () => {
    write_file("staff", "person,skills,hours,away\nAnn,electrical,Mon-Fri 08:00-17:00,\n")
    expect run_command(staffed) == CommandResult {
      exit_code: 2,
      stderr: "visits: sites:1: the column travel_minutes is missing\n",
    }
  })
}

test "a person's name can't send control codes, add a line or run as a formula" with scenarios {
  staff = "\"=A\u{1b}[2J\nB\",,Mon-Fri 08:00-17:00,"
  with_staff("Mill,1,Mon 09:00-10:00,,5", "Mill,b,2026-03-01,365,0,5,", staff, () => {
    shown = run_command(staffed).stdout
    expect shown.count("=A\u{fffd}[2J\u{fffd}B") == 2 and not shown.contains("\u{1b}")
    expect run_command("{staffed} --csv").stdout.contains("\"'=A")
  })
}

test "people are listed even if there's nothing that they could do" with scenarios {
  (sites, jobs) = each(("", ""), ("Mill,1,Mon 09:00-10:00,,1440", "Mill,b,2026-03-01,365,0,5,"))
  with_staff(sites, jobs, "Ann,,Mon-Sun 00:00-24:00,", () => {
    run = run_command(staffed)
    expect run.stdout.ends_with(
      "\n\nPerson  Visits  Work min  Travel min\nAnn          0         0           0\n"
    )
    expect run.stdout.contains("nobody's hours fit it") == (run.exit_code == 1)
    expect run.exit_code == if jobs.is_empty() { 0 } else { 1 }
  })
}

const harbor = "Harbor Dental,80.00,Mon-Fri 09:00-17:00,"
const harbor_and_quarry = "{harbor}\nRidge Quarry,150.00,Mon-Fri 09:00-17:00,"

const ann_on_leave = """
  Ann,electrical,Mon-Fri 08:00-17:00,2027-12-24..2028-01-31
  Bo,backup,Mon-Fri 08:00-17:00,
  """

test "a job that's due in its person's leave over the end of the year is done before it"
    with scenarios {
  jobs = """
    Harbor Dental,Test UPS batteries,2027-01-07,365,30,45,electrical
    Harbor Dental,Restore a backup,2027-01-07,365,30,90,backup
    """
  expected = """
    Plan for 2027-01-07 to 2028-01-06

    Nothing is overdue.

    Thu 2027-12-23  09:00-09:45  Harbor Dental
      Person: Ann, out 08:30-10:15
      Skills: electrical
      09:00  Test UPS batteries  45 min  due 2028-01-07  15 days early

    Site           Visits  Services  Travel  Waste  Total
    Harbor Dental       1         1   80.00   3.08  83.08
    All sites           1         1   80.00   3.08  83.08
    Waste is the labor lost by doing jobs early, at 100.00 an hour.

    Person  Visits  Work min  Travel min
    Ann          1        45          60
    Bo           0         0           0

    """
  with_staff("{harbor},30", jobs, ann_on_leave, () => {
    expect run_command(staffed) == CommandResult { stdout: expected }
  })
}

// These are due on Ann's last day away, her first day back, and 90 and 91 days after the year.
test "a job's deadlines count until somebody could do it, for 90 days at most" with scenarios {
  jobs = """
    Harbor Dental,Test UPS batteries,2026-01-31,730,30,45,electrical
    Harbor Dental,Test the generator,2026-02-01,730,30,60,electrical
    Harbor Dental,Inspect the mast,2026-04-06,730,30,60,heights
    Harbor Dental,Inspect the radio link,2026-04-07,730,30,60,heights
    """
  expected = """
    Plan for 2027-01-07 to 2028-01-06

    OVERDUE
      Harbor Dental  Test UPS batteries  due 2028-01-31  not planned: no room in the rest of the year
      Harbor Dental  Inspect the mast    due 2028-04-05  not planned: nobody has all its skills

    Site           Visits  Services  Travel  Waste  Total
    Harbor Dental       0         0    0.00   0.00   0.00
    All sites           0         0    0.00   0.00   0.00
    Waste is the labor lost by doing jobs early, at 100.00 an hour.

    Person  Visits  Work min  Travel min
    Ann          0         0           0
    Bo           0         0           0

    """
  with_staff("{harbor},30", jobs, ann_on_leave, () => {
    run = run_command(staffed)
    expect run.stdout == expected and run.exit_code == 1
  })
}

test "a job is done within the year if its site reopens for too short a day" with scenarios {
  jobs = """
    Harbor Dental,Restore a backup,2027-01-07,365,10,90,backup
    Harbor Dental,Check the alarm,2027-01-07,365,10,30,
    """
  expected = """
    Plan for 2027-01-07 to 2028-01-06

    Nothing is overdue.

    Thu 2028-01-06  09:00-10:30  Harbor Dental
      Skills: backup
      09:00  Restore a backup  90 min  due 2028-01-07  1 day early

    Site           Visits  Services  Travel  Waste  Total
    Harbor Dental       1         1   80.00   0.41  80.41
    All sites           1         1   80.00   0.41  80.41
    Waste is the labor lost by doing jobs early, at 100.00 an hour.

    """
  with_files("Harbor Dental,80.00,Mon-Thu 09:00-17:00; Fri 09:00-09:30,", jobs, () => {
    expect run_command("sites jobs --start 2027-01-07") == CommandResult { stdout: expected }
  })
}

test "of two plans with the same overdue days, the one that misses fewer deadlines is chosen"
    with scenarios {
  older = "Harbor Dental,Rewire the cabinet,2025-12-01,400,0,300,electrical"
  newer = "Harbor Dental,Test the generator,2025-12-03,400,0,300,electrical"
  expected = """
    Plan for 2027-01-07 to 2028-01-06

    OVERDUE
      Harbor Dental  Rewire the cabinet  due 2027-01-05  planned for 2027-01-08, 3 days late

    Thu 2027-01-07  09:00-14:00  Harbor Dental
      Skills: electrical
      09:00  Test the generator  300 min  due 2027-01-07  on the day

    Fri 2027-01-08  09:00-14:00  Harbor Dental
      Skills: electrical
      09:00  Rewire the cabinet  300 min  due 2027-01-05  3 days late

    Site           Visits  Services  Travel  Waste   Total
    Harbor Dental       2         2  160.00   0.00  160.00
    All sites           2         2  160.00   0.00  160.00
    Waste is the labor lost by doing jobs early, at 100.00 an hour.

    """
  with_files(harbor, each("{older}\n{newer}", "{newer}\n{older}"), () => {
    run = run_command("sites jobs --start 2027-01-07")
    expect run.stdout == expected and run.exit_code == 1
  })
}

test "an extra trip is made if it saves a missed deadline" with scenarios {
  sites = "{harbor},30\nRidge Quarry,320.00,Mon-Fri 09:00-17:00,,30"
  jobs = """
    Harbor Dental,Rewire the cabinet,2025-12-01,400,0,300,electrical
    Ridge Quarry,Test the generator,2025-12-03,400,0,240,electrical
    Ridge Quarry,Test UPS batteries,2025-12-04,400,0,60,electrical
    """
  expected = """
    Plan for 2027-01-07 to 2028-01-06

    OVERDUE
      Harbor Dental  Rewire the cabinet  due 2027-01-05  planned for 2027-01-08, 3 days late

    Thu 2027-01-07  09:00-13:00  Ridge Quarry
      Person: Ann, out 08:30-13:30
      Skills: electrical
      09:00  Test the generator  240 min  due 2027-01-07  on the day

    Fri 2027-01-08  09:00-14:00  Harbor Dental
      Person: Ann, out 08:30-14:30
      Skills: electrical
      09:00  Rewire the cabinet  300 min  due 2027-01-05  3 days late

    Fri 2027-01-08  15:00-16:00  Ridge Quarry
      Person: Ann, out 14:30-16:30
      Skills: electrical
      15:00  Test UPS batteries  60 min  due 2027-01-08  on the day

    Site           Visits  Services  Travel  Waste   Total
    Harbor Dental       1         1   80.00   0.00   80.00
    Ridge Quarry        2         2  640.00   0.00  640.00
    All sites           3         3  720.00   0.00  720.00
    Waste is the labor lost by doing jobs early, at 100.00 an hour.

    Person  Visits  Work min  Travel min
    Ann          3       600         180

    """
  with_staff(sites, jobs, "Ann,electrical,Mon-Fri 08:00-17:00,", () => {
    run = run_command(staffed)
    expect run.stdout == expected and run.exit_code == 1
  })
}

test "a deadline is still missed if meeting it would add overdue days" with scenarios {
  jobs = """
    Harbor Dental,Test the generator,2025-12-03,400,0,300,electrical
    Harbor Dental,Rewire the cabinet,2025-12-01,400,0,200,electrical
    Harbor Dental,Restore a backup,2025-11-30,400,0,200,backup
    """
  expected = """
    Plan for 2027-01-07 to 2028-01-06

    OVERDUE
      Harbor Dental  Restore a backup    due 2027-01-04  planned for 2027-01-07, 3 days late
      Harbor Dental  Rewire the cabinet  due 2027-01-05  planned for 2027-01-07, 2 days late
      Harbor Dental  Test the generator  due 2027-01-07  planned for 2027-01-08, 1 day late

    Thu 2027-01-07  09:00-15:40  Harbor Dental
      Skills: backup, electrical
      09:00  Rewire the cabinet  200 min  due 2027-01-05  2 days late
      12:20  Restore a backup    200 min  due 2027-01-04  3 days late

    Fri 2027-01-08  09:00-14:00  Harbor Dental
      Skills: electrical
      09:00  Test the generator  300 min  due 2027-01-07  1 day late

    Site           Visits  Services  Travel  Waste   Total
    Harbor Dental       2         3  160.00   0.00  160.00
    All sites           2         3  160.00   0.00  160.00
    Waste is the labor lost by doing jobs early, at 100.00 an hour.

    """
  with_files(harbor, jobs, () => {
    run = run_command("sites jobs --start 2027-01-07")
    expect run.stdout == expected and run.exit_code == 1
  })
}

const harbor_jobs = """
  Harbor Dental,Test UPS batteries,2026-03-11,365,20,45,electrical
  Harbor Dental,Restore a backup,2026-03-17,365,20,90,backup
  """

test "a margin brings a shared visit forward, and the report has a line for it" with scenarios {
  expected = """
    Plan for 2027-01-07 to 2028-01-06
    Margin: 3 days. Services with less: 0.

    Nothing is overdue.

    Mon 2027-03-08  09:00-11:15  Harbor Dental
      Skills: backup, electrical
      09:00  Test UPS batteries  45 min  due 2027-03-11  3 days early
      09:45  Restore a backup    90 min  due 2027-03-17  9 days early

    Site           Visits  Services  Travel  Waste  Total
    Harbor Dental       1         2   80.00   4.32  84.32
    All sites           1         2   80.00   4.32  84.32
    Waste is the labor lost by doing jobs early, at 100.00 an hour.

    """
  with_files(harbor, harbor_jobs, () => {
    expect run_command("sites jobs --start 2027-01-07 --margin 3")
      == CommandResult { stdout: expected }
  })
}

test "the margin is in calendar days, and each deadline still follows the last service"
    with scenarios {
  jobs = "Harbor Dental,Restore a backup,2026-09-12,178,10,90,backup"
  expected = """
    date,site,starts,ends,job,due,status,visit_skills
    2027-03-05,Harbor Dental,09:00,10:30,Restore a backup,2027-03-09,early,backup
    2027-08-27,Harbor Dental,09:00,10:30,Restore a backup,2027-08-30,early,backup

    """
  with_files(harbor, jobs, () => {
    expect run_command("sites jobs --start 2027-01-07 --margin 3 --csv")
      == CommandResult { stdout: expected }
  })
}

test "a job goes before a closure to keep a margin of one day" with scenarios {
  jobs = "Harbor Dental,Test UPS batteries,2026-03-15,365,30,45,electrical"
  expected = """
    Plan for 2027-01-07 to 2028-01-06
    Margin: 1 day. Services with less: 0.

    Nothing is overdue.

    Fri 2027-02-26  09:00-09:45  Harbor Dental
      Skills: electrical
      09:00  Test UPS batteries  45 min  due 2027-03-15  17 days early

    Site           Visits  Services  Travel  Waste  Total
    Harbor Dental       1         1   80.00   3.49  83.49
    All sites           1         1   80.00   3.49  83.49
    Waste is the labor lost by doing jobs early, at 100.00 an hour.

    """
  with_files("{harbor}2027-03-01..2027-03-14", jobs, () => {
    expect run_command("sites jobs --start 2027-01-07 --margin 1")
      == CommandResult { stdout: expected }
  })
}

test "a service that's late, or due too soon, is counted as having less" with scenarios {
  jobs = """
    Harbor Dental,Test UPS batteries,2025-11-30,400,10,45,electrical
    Ridge Quarry,Inspect the radio link,2025-12-07,400,10,150,heights
    """
  expected = """
    Plan for 2027-01-07 to 2028-01-06
    Margin: 5 days. Services with less: 2.

    OVERDUE
      Harbor Dental  Test UPS batteries  due 2027-01-04  planned for 2027-01-07, 3 days late

    Thu 2027-01-07  09:00-09:45  Harbor Dental
      Skills: electrical
      09:00  Test UPS batteries  45 min  due 2027-01-04  3 days late

    Thu 2027-01-07  09:00-11:30  Ridge Quarry
      Skills: heights
      09:00  Inspect the radio link  150 min  due 2027-01-11  4 days early

    Site           Visits  Services  Travel  Waste   Total
    Harbor Dental       1         1   80.00   0.00   80.00
    Ridge Quarry        1         1  150.00   2.50  152.50
    All sites           2         2  230.00   2.50  232.50
    Waste is the labor lost by doing jobs early, at 100.00 an hour.

    """
  with_files(harbor_and_quarry, jobs, () => {
    run = run_command("sites jobs --start 2027-01-07 --margin 5")
    expect run.stdout == expected and run.exit_code == 1
  })
}

test "a job keeps the margin by going before its person is away" with scenarios {
  jobs = "Harbor Dental,Test UPS batteries,2026-03-12,365,14,45,electrical"
  staff = """
    Ann,electrical,Mon-Fri 08:00-17:00,2027-03-09..2027-03-11
    Bo,backup,Mon-Fri 08:00-17:00,
    """
  expected = """
    Plan for 2027-01-07 to 2028-01-06
    Margin: 2 days. Services with less: 0.

    Nothing is overdue.

    Mon 2027-03-08  09:00-09:45  Harbor Dental
      Person: Ann, out 08:30-10:15
      Skills: electrical
      09:00  Test UPS batteries  45 min  due 2027-03-12  4 days early

    Site           Visits  Services  Travel  Waste  Total
    Harbor Dental       1         1   80.00   0.82  80.82
    All sites           1         1   80.00   0.82  80.82
    Waste is the labor lost by doing jobs early, at 100.00 an hour.

    Person  Visits  Work min  Travel min
    Ann          1        45          60
    Bo           0         0           0

    """
  with_staff("{harbor},30", jobs, staff, () => {
    expect run_command("{staffed} --margin 2") == CommandResult { stdout: expected }
  })
}

test "a job goes without the margin if its person is needed to keep another on time"
    with scenarios {
  sites = """
    Harbor Dental,80.00,Mon-Fri 09:00-17:00,,30
    Ridge Quarry,320.00,Mon-Fri 09:00-17:00,,45
    """
  jobs = """
    Harbor Dental,Rewire the cabinet,2026-02-04,400,3,300,electrical
    Ridge Quarry,Test the generator,2026-02-01,400,0,300,electrical
    """
  staff = "Ann,electrical,Mon-Fri 08:00-17:00,"
  expected = """
    Plan for 2027-01-07 to 2028-01-06
    Margin: 3 days. Services with less: 2.

    Nothing is overdue.

    Mon 2027-03-08  09:00-14:00  Ridge Quarry
      Person: Ann, out 08:15-14:45
      Skills: electrical
      09:00  Test the generator  300 min  due 2027-03-08  on the day

    Tue 2027-03-09  09:00-14:00  Harbor Dental
      Person: Ann, out 08:30-14:30
      Skills: electrical
      09:00  Rewire the cabinet  300 min  due 2027-03-11  2 days early

    Site           Visits  Services  Travel  Waste   Total
    Harbor Dental       1         1   80.00   2.50   82.50
    Ridge Quarry        1         1  320.00   0.00  320.00
    All sites           2         2  400.00   2.50  402.50
    Waste is the labor lost by doing jobs early, at 100.00 an hour.

    Person  Visits  Work min  Travel min
    Ann          2       600         150

    """
  with_staff(sites, jobs, staff, () => {
    expect run_command("{staffed} --margin 3") == CommandResult { stdout: expected }
  })
}

test "a job gives up a day of the margin if its next service then falls into next year"
    with scenarios {
  sites = "Harbor Dental,80.00,Mon-Fri 09:00-17:00,2027-12-24..2028-01-04"
  jobs = "Harbor Dental,Restore a backup,2026-12-07,199,3,90,backup"
  expected = """
    Plan for 2027-01-07 to 2028-01-06
    Margin: 3 days. Services with less: 1.

    Nothing is overdue.

    Tue 2027-06-22  09:00-10:30  Harbor Dental
      Skills: backup
      09:00  Restore a backup  90 min  due 2027-06-24  2 days early

    Site           Visits  Services  Travel  Waste  Total
    Harbor Dental       1         1   80.00   1.51  81.51
    All sites           1         1   80.00   1.51  81.51
    Waste is the labor lost by doing jobs early, at 100.00 an hour.

    """
  with_files(sites, jobs, () => {
    expect run_command("sites jobs --start 2027-01-07 --margin 3")
      == CommandResult { stdout: expected }
  })
}

test "a margin brings no later deadline into the year" with scenarios {
  jobs = """
    Harbor Dental,Restore a backup,2026-12-02,400,10,90,backup
    Ridge Quarry,Inspect the radio link,2026-12-03,400,10,150,heights
    """
  expected = """
    Plan for 2027-01-07 to 2028-01-06
    Margin: 3 days. Services with less: 0.

    Nothing is overdue.

    Mon 2028-01-03  09:00-10:30  Harbor Dental
      Skills: backup
      09:00  Restore a backup  90 min  due 2028-01-06  3 days early

    Site           Visits  Services  Travel  Waste  Total
    Harbor Dental       1         1   80.00   1.13  81.13
    Ridge Quarry        0         0    0.00   0.00   0.00
    All sites           1         1   80.00   1.13  81.13
    Waste is the labor lost by doing jobs early, at 100.00 an hour.

    """
  with_files(harbor_and_quarry, jobs, () => {
    expect run_command("sites jobs --start 2027-01-07 --margin 3")
      == CommandResult { stdout: expected }
  })
}

const half_yearly_job = "Harbor Dental,Restore a backup,2027-01-06,183,7,90,backup"

test "a margin beyond a job's limit still gets it done as early as it may be" with scenarios {
  expected = """
    Plan for 2027-01-07 to 2028-01-06
    Margin: 14 days. Services with less: 2.

    Nothing is overdue.

    Thu 2027-07-01  09:00-10:30  Harbor Dental
      Skills: backup
      09:00  Restore a backup  90 min  due 2027-07-08  7 days early

    Fri 2027-12-24  09:00-10:30  Harbor Dental
      Skills: backup
      09:00  Restore a backup  90 min  due 2027-12-31  7 days early

    Site           Visits  Services  Travel  Waste   Total
    Harbor Dental       2         2  160.00  11.48  171.48
    All sites           2         2  160.00  11.48  171.48
    Waste is the labor lost by doing jobs early, at 100.00 an hour.

    """
  with_files(harbor, half_yearly_job, () => {
    expect run_command("sites jobs --start 2027-01-07 --margin 14")
      == CommandResult { stdout: expected }
  })
}

test "so does the largest margin, with staff" with scenarios {
  expected = """
    date,site,starts,ends,job,due,status,visit_skills,person
    2027-07-01,Harbor Dental,09:00,10:30,Restore a backup,2027-07-08,early,backup,Bo
    2027-12-24,Harbor Dental,09:00,10:30,Restore a backup,2027-12-31,early,backup,Bo

    """
  with_staff("{harbor},30", half_yearly_job, "Bo,backup,Mon-Fri 08:00-17:00,", () => {
    expect run_command("{staffed} --margin 90 --csv") == CommandResult { stdout: expected }
  })
}

test "a margin as long as a job's interval keeps it off its deadlines" with scenarios {
  with_files(harbor, "Harbor Dental,Check the alarm,2027-01-05,7,3,30,", () => {
    run = run_command("sites jobs --start 2027-01-07 --margin {each(5, 7)}")
    expect run.exit_code == 0 and not run.stdout.contains("on the day")
  })
}

test "a margin of 0 is the same as none" with scenarios {
  expected = """
    Plan for 2027-01-07 to 2028-01-06

    Nothing is overdue.

    Thu 2027-03-11  09:00-11:15  Harbor Dental
      Skills: backup, electrical
      09:00  Test UPS batteries  45 min  due 2027-03-11  on the day
      09:45  Restore a backup    90 min  due 2027-03-17  6 days early

    Site           Visits  Services  Travel  Waste  Total
    Harbor Dental       1         2   80.00   2.47  82.47
    All sites           1         2   80.00   2.47  82.47
    Waste is the labor lost by doing jobs early, at 100.00 an hour.

    """
  with_files(harbor, harbor_jobs, () => {
    option = each("", " --margin 0")
    expect run_command("sites jobs --start 2027-01-07{option}")
      == CommandResult { stdout: expected }
  })
}

test "having less than the margin doesn't change the exit code" with scenarios {
  with_files(harbor, harbor_jobs, () => {
    run = run_command("sites jobs --start 2027-01-07 --margin 90")
    expect run.stdout.lines()[1] == "Margin: 90 days. Services with less: 2."
    expect run.exit_code == 0 and run.stderr == ""
  })
}

test "a job that gets no service isn't counted as having less than the margin" with scenarios {
  with_files(harbor, "Harbor Dental,Rewire,2026-05-01,365,30,481,", () => {
    run = run_command("sites jobs --start 2027-01-07 --margin 3")
    expect run.stdout.lines()[1] == "Margin: 3 days. Services with less: 0." and run.exit_code == 1
  })
}

test "a margin that isn't a whole number from 0 to 90 is refused" with scenarios {
  with_files(harbor, harbor_jobs, () => {
    run = run_command("sites jobs --start 2027-01-07 --margin {each("91", "-1", "1.5", "3d", "")}")
    expect run.exit_code == 2 and run.stdout == "" and run.stderr.starts_with("visits: --margin ")
  })
}
