// Where the year ends, and which deadlines after it still count.
import server/scenarios { CommandResult, run_command }
import /src/main { harbor, harbor_and_quarry, staffed, with_files, with_staff }

const school = "Hill School,60.00,Mon-Fri 09:00-17:00,2027-12-24..2028-01-31"

const ann_on_leave = """
  Ann,electrical,Mon-Fri 08:00-17:00,2027-12-24..2028-01-31
  Bo,backup,Mon-Fri 08:00-17:00,
  """

test "a plan that starts on 29 February ends on 27 February" with scenarios {
  jobs = """
    Harbor Dental,Test UPS batteries,2028-01-24,400,0,45,electrical
    Harbor Dental,Restore a backup,2028-01-25,400,10,90,backup
    """
  expected = """
    Plan for 2028-02-29 to 2029-02-27

    Nothing is overdue.

    Tue 2029-02-27  09:00-09:45  Harbor Dental
      Skills: electrical
      09:00  Test UPS batteries  45 min  due 2029-02-27  on the day

    Site           Visits  Services  Travel  Waste  Total
    Harbor Dental       1         1   80.00   0.00  80.00
    All sites           1         1   80.00   0.00  80.00
    Waste is the labor lost by doing jobs early, at 100.00 an hour.

    """
  with_files(harbor, jobs, () => {
    expect run_command("sites jobs --start 2028-02-29") == CommandResult { stdout: expected }
  })
}

test "a job that's due in a closure over the end of the year is done before it" with scenarios {
  expected = """
    Plan for 2027-01-07 to 2028-01-06

    Nothing is overdue.

    Thu 2027-12-23  09:00-09:45  Hill School
      Skills: electrical
      09:00  Test UPS batteries  45 min  due 2028-01-07  15 days early

    Site         Visits  Services  Travel  Waste  Total
    Hill School       1         1   60.00   3.08  63.08
    All sites         1         1   60.00   3.08  63.08
    Waste is the labor lost by doing jobs early, at 100.00 an hour.

    """
  with_files(school, "Hill School,Test UPS batteries,2027-01-07,365,30,45,electrical", () => {
    expect run_command("sites jobs --start 2027-01-07") == CommandResult { stdout: expected }
  })
}

test "a job whose limit keeps it from being done before that closure is overdue" with scenarios {
  expected = """
    Plan for 2027-01-07 to 2028-01-06

    OVERDUE
      Hill School  Test UPS batteries  due 2028-01-07  not planned: no room in the rest of the year

    Site         Visits  Services  Travel  Waste  Total
    Hill School       0         0    0.00   0.00   0.00
    All sites         0         0    0.00   0.00   0.00
    Waste is the labor lost by doing jobs early, at 100.00 an hour.

    """
  with_files(school, "Hill School,Test UPS batteries,2027-01-07,365,14,45,electrical", () => {
    run = run_command("sites jobs --start 2027-01-07")
    expect run.stdout == expected and run.exit_code == 1
  })
}

test "an earlier service moves too, to meet a deadline after the year" with scenarios {
  expected = """
    Plan for 2027-01-01 to 2027-12-31

    Nothing is overdue.

    Mon 2027-06-28  09:00-10:30  Hill School
      Skills: backup
      09:00  Restore a backup  90 min  due 2027-07-03  5 days early

    Thu 2027-12-23  09:00-10:30  Hill School
      Skills: backup
      09:00  Restore a backup  90 min  due 2027-12-28  5 days early

    Site         Visits  Services  Travel  Waste   Total
    Hill School       2         2  120.00   8.20  128.20
    All sites         2         2  120.00   8.20  128.20
    Waste is the labor lost by doing jobs early, at 100.00 an hour.

    """
  sites = "Hill School,60.00,Mon-Fri 09:00-17:00,2027-12-24..2028-01-03"
  with_files(sites, "Hill School,Restore a backup,2027-01-01,183,5,90,backup", () => {
    expect run_command("sites jobs --start 2027-01-01") == CommandResult { stdout: expected }
  })
}

// The year ends on a Friday. These jobs are due on Sunday, Monday and Saturday.
test "each site's deadlines count up to the day before it next opens" with scenarios {
  sites = "Harbor Dental,60.00,Mon-Fri 09:00-17:00,\nMarina,40.00,Mon-Sun 09:00-17:00,"
  jobs = """
    Harbor Dental,Inspect the cabinet,2026-01-02,730,10,120,network
    Harbor Dental,Test the generator,2026-01-03,730,10,60,electrical
    Marina,Inspect the cabinet,2026-01-01,730,10,120,network
    """
  expected = """
    date,site,starts,ends,job,due,status,visit_skills
    2027-12-31,Harbor Dental,09:00,11:00,Inspect the cabinet,2028-01-02,early,network

    """
  with_files(sites, jobs, () => {
    expect run_command("sites jobs --start 2027-01-01 --csv") == CommandResult { stdout: expected }
  })
}

test "a job is done within the year if its site reopens for too short a day" with scenarios {
  jobs = """
    Harbor Dental,Restore a backup,2027-01-07,365,10,90,backup
    Harbor Dental,Check the alarm,2027-01-07,365,10,30,
    """
  expected = """
    Plan for 2027-01-07 to 2028-01-06

    Nothing is overdue.

    Thu 2028-01-06  09:00-10:30  Harbor Dental
      Skills: backup
      09:00  Restore a backup  90 min  due 2028-01-07  1 day early

    Site           Visits  Services  Travel  Waste  Total
    Harbor Dental       1         1   80.00   0.41  80.41
    All sites           1         1   80.00   0.41  80.41
    Waste is the labor lost by doing jobs early, at 100.00 an hour.

    """
  with_files("Harbor Dental,80.00,Mon-Thu 09:00-17:00; Fri 09:00-09:30,", jobs, () => {
    expect run_command("sites jobs --start 2027-01-07") == CommandResult { stdout: expected }
  })
}

test "deadlines count for 90 days after the year at most" with scenarios {
  jobs = """
    Ski Lodge,Inspect the mast,2026-03-31,730,30,120,heights
    Ski Lodge,Inspect the cabinet,2026-04-01,730,30,60,network
    """
  expected = """
    Plan for 2027-01-01 to 2027-12-31

    OVERDUE
      Ski Lodge  Inspect the mast  due 2028-03-30  not planned: no room in the rest of the year

    Site       Visits  Services  Travel  Waste  Total
    Ski Lodge       0         0    0.00   0.00   0.00
    All sites       0         0    0.00   0.00   0.00
    Waste is the labor lost by doing jobs early, at 100.00 an hour.

    """
  with_files("Ski Lodge,90.00,Mon-Fri 09:00-17:00,2027-12-01..2028-10-31", jobs, () => {
    run = run_command("sites jobs --start 2027-01-01")
    expect run.stdout == expected and run.exit_code == 1
  })
}

test "deadlines count up to the calendar's last day" with scenarios {
  jobs = "Mill,Backup,9998-12-31,365,0,60,\nMill,Alarm,9998-12-31,366,0,60,"
  expected = """
    date,site,starts,ends,job,due,status,visit_skills
    ,Mill,,,Backup,9999-12-31,overdue,

    """
  with_files("Mill,10,Mon 08:00-16:00,", jobs, () => {
    run = run_command("sites jobs --start 9998-12-31 --csv")
    expect run.stdout == expected and run.exit_code == 1
  })
}

test "a job that's due in its person's leave over the end of the year is done before it"
    with scenarios {
  jobs = """
    Harbor Dental,Test UPS batteries,2027-01-07,365,30,45,electrical
    Harbor Dental,Restore a backup,2027-01-07,365,30,90,backup
    """
  expected = """
    Plan for 2027-01-07 to 2028-01-06

    Nothing is overdue.

    Thu 2027-12-23  09:00-09:45  Harbor Dental
      Person: Ann, out 08:30-10:15
      Skills: electrical
      09:00  Test UPS batteries  45 min  due 2028-01-07  15 days early

    Site           Visits  Services  Travel  Waste  Total
    Harbor Dental       1         1   80.00   3.08  83.08
    All sites           1         1   80.00   3.08  83.08
    Waste is the labor lost by doing jobs early, at 100.00 an hour.

    Person  Visits  Work min  Travel min
    Ann          1        45          60
    Bo           0         0           0

    """
  with_staff("{harbor},30", jobs, ann_on_leave, () => {
    expect run_command(staffed) == CommandResult { stdout: expected }
  })
}

// These are due on Ann's last day away, her first day back, and 90 and 91 days after the year.
test "a job's deadlines count until somebody could do it, for 90 days at most" with scenarios {
  jobs = """
    Harbor Dental,Test UPS batteries,2026-01-31,730,30,45,electrical
    Harbor Dental,Test the generator,2026-02-01,730,30,60,electrical
    Harbor Dental,Inspect the mast,2026-04-06,730,30,60,heights
    Harbor Dental,Inspect the radio link,2026-04-07,730,30,60,heights
    """
  expected = """
    Plan for 2027-01-07 to 2028-01-06

    OVERDUE
      Harbor Dental  Test UPS batteries  due 2028-01-31  not planned: no room in the rest of the year
      Harbor Dental  Inspect the mast    due 2028-04-05  not planned: nobody has all its skills

    Site           Visits  Services  Travel  Waste  Total
    Harbor Dental       0         0    0.00   0.00   0.00
    All sites           0         0    0.00   0.00   0.00
    Waste is the labor lost by doing jobs early, at 100.00 an hour.

    Person  Visits  Work min  Travel min
    Ann          0         0           0
    Bo           0         0           0

    """
  with_staff("{harbor},30", jobs, ann_on_leave, () => {
    run = run_command(staffed)
    expect run.stdout == expected and run.exit_code == 1
  })
}

test "a margin brings no later deadline into the year" with scenarios {
  jobs = """
    Harbor Dental,Restore a backup,2026-12-02,400,10,90,backup
    Ridge Quarry,Inspect the radio link,2026-12-03,400,10,150,heights
    """
  expected = """
    Plan for 2027-01-07 to 2028-01-06
    Margin: 3 days. Services with less: 0.

    Nothing is overdue.

    Mon 2028-01-03  09:00-10:30  Harbor Dental
      Skills: backup
      09:00  Restore a backup  90 min  due 2028-01-06  3 days early

    Site           Visits  Services  Travel  Waste  Total
    Harbor Dental       1         1   80.00   1.13  81.13
    Ridge Quarry        0         0    0.00   0.00   0.00
    All sites           1         1   80.00   1.13  81.13
    Waste is the labor lost by doing jobs early, at 100.00 an hour.

    """
  with_files(harbor_and_quarry, jobs, () => {
    expect run_command("sites jobs --start 2027-01-07 --margin 3")
      == CommandResult { stdout: expected }
  })
}
