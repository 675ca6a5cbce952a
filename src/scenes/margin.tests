// Keeping days in hand, with --margin.
import server/scenarios { CommandResult, run_command }
import /src/main { harbor, harbor_and_quarry, harbor_jobs, staffed, with_files, with_staff }

const half_yearly_job = "Harbor Dental,Restore a backup,2027-01-06,183,7,90,backup"

test "a margin brings a shared visit forward, and the report has a line for it" with scenarios {
  expected = """
    Plan for 2027-01-07 to 2028-01-06
    Margin: 3 days. Services with less: 0.

    Nothing is overdue.

    Mon 2027-03-08  09:00-11:15  Harbor Dental
      Skills: backup, electrical
      09:00  Test UPS batteries  45 min  due 2027-03-11  3 days early
      09:45  Restore a backup    90 min  due 2027-03-17  9 days early

    Site           Visits  Services  Travel  Waste  Total
    Harbor Dental       1         2   80.00   4.32  84.32
    All sites           1         2   80.00   4.32  84.32
    Waste is the labor lost by doing jobs early, at 100.00 an hour.

    """
  with_files(harbor, harbor_jobs, () => {
    expect run_command("sites jobs --start 2027-01-07 --margin 3")
      == CommandResult { stdout: expected }
  })
}

test "the margin is in calendar days, and each deadline still follows the last service"
    with scenarios {
  jobs = "Harbor Dental,Restore a backup,2026-09-12,178,10,90,backup"
  expected = """
    date,site,starts,ends,job,due,status,visit_skills
    2027-03-05,Harbor Dental,09:00,10:30,Restore a backup,2027-03-09,early,backup
    2027-08-27,Harbor Dental,09:00,10:30,Restore a backup,2027-08-30,early,backup

    """
  with_files(harbor, jobs, () => {
    expect run_command("sites jobs --start 2027-01-07 --margin 3 --csv")
      == CommandResult { stdout: expected }
  })
}

test "a job goes before a closure to keep a margin of one day" with scenarios {
  jobs = "Harbor Dental,Test UPS batteries,2026-03-15,365,30,45,electrical"
  expected = """
    Plan for 2027-01-07 to 2028-01-06
    Margin: 1 day. Services with less: 0.

    Nothing is overdue.

    Fri 2027-02-26  09:00-09:45  Harbor Dental
      Skills: electrical
      09:00  Test UPS batteries  45 min  due 2027-03-15  17 days early

    Site           Visits  Services  Travel  Waste  Total
    Harbor Dental       1         1   80.00   3.49  83.49
    All sites           1         1   80.00   3.49  83.49
    Waste is the labor lost by doing jobs early, at 100.00 an hour.

    """
  with_files("{harbor}2027-03-01..2027-03-14", jobs, () => {
    expect run_command("sites jobs --start 2027-01-07 --margin 1")
      == CommandResult { stdout: expected }
  })
}

test "a service that's late, or due too soon, is counted as having less" with scenarios {
  jobs = """
    Harbor Dental,Test UPS batteries,2025-11-30,400,10,45,electrical
    Ridge Quarry,Inspect the radio link,2025-12-07,400,10,150,heights
    """
  expected = """
    Plan for 2027-01-07 to 2028-01-06
    Margin: 5 days. Services with less: 2.

    OVERDUE
      Harbor Dental  Test UPS batteries  due 2027-01-04  planned for 2027-01-07, 3 days late

    Thu 2027-01-07  09:00-09:45  Harbor Dental
      Skills: electrical
      09:00  Test UPS batteries  45 min  due 2027-01-04  3 days late

    Thu 2027-01-07  09:00-11:30  Ridge Quarry
      Skills: heights
      09:00  Inspect the radio link  150 min  due 2027-01-11  4 days early

    Site           Visits  Services  Travel  Waste   Total
    Harbor Dental       1         1   80.00   0.00   80.00
    Ridge Quarry        1         1  150.00   2.50  152.50
    All sites           2         2  230.00   2.50  232.50
    Waste is the labor lost by doing jobs early, at 100.00 an hour.

    """
  with_files(harbor_and_quarry, jobs, () => {
    run = run_command("sites jobs --start 2027-01-07 --margin 5")
    expect run.stdout == expected and run.exit_code == 1
  })
}

test "a job keeps the margin by going before its person is away" with scenarios {
  jobs = "Harbor Dental,Test UPS batteries,2026-03-12,365,14,45,electrical"
  staff = """
    Ann,electrical,Mon-Fri 08:00-17:00,2027-03-09..2027-03-11
    Bo,backup,Mon-Fri 08:00-17:00,
    """
  expected = """
    Plan for 2027-01-07 to 2028-01-06
    Margin: 2 days. Services with less: 0.

    Nothing is overdue.

    Mon 2027-03-08  09:00-09:45  Harbor Dental
      Person: Ann, out 08:30-10:15
      Skills: electrical
      09:00  Test UPS batteries  45 min  due 2027-03-12  4 days early

    Site           Visits  Services  Travel  Waste  Total
    Harbor Dental       1         1   80.00   0.82  80.82
    All sites           1         1   80.00   0.82  80.82
    Waste is the labor lost by doing jobs early, at 100.00 an hour.

    Person  Visits  Work min  Travel min
    Ann          1        45          60
    Bo           0         0           0

    """
  with_staff("{harbor},30", jobs, staff, () => {
    expect run_command("{staffed} --margin 2") == CommandResult { stdout: expected }
  })
}

test "a job goes without the margin if its person is needed to keep another on time"
    with scenarios {
  sites = """
    Harbor Dental,80.00,Mon-Fri 09:00-17:00,,30
    Ridge Quarry,320.00,Mon-Fri 09:00-17:00,,45
    """
  jobs = """
    Harbor Dental,Rewire the cabinet,2026-02-04,400,3,300,electrical
    Ridge Quarry,Test the generator,2026-02-01,400,0,300,electrical
    """
  staff = "Ann,electrical,Mon-Fri 08:00-17:00,"
  expected = """
    Plan for 2027-01-07 to 2028-01-06
    Margin: 3 days. Services with less: 2.

    Nothing is overdue.

    Mon 2027-03-08  09:00-14:00  Ridge Quarry
      Person: Ann, out 08:15-14:45
      Skills: electrical
      09:00  Test the generator  300 min  due 2027-03-08  on the day

    Tue 2027-03-09  09:00-14:00  Harbor Dental
      Person: Ann, out 08:30-14:30
      Skills: electrical
      09:00  Rewire the cabinet  300 min  due 2027-03-11  2 days early

    Site           Visits  Services  Travel  Waste   Total
    Harbor Dental       1         1   80.00   2.50   82.50
    Ridge Quarry        1         1  320.00   0.00  320.00
    All sites           2         2  400.00   2.50  402.50
    Waste is the labor lost by doing jobs early, at 100.00 an hour.

    Person  Visits  Work min  Travel min
    Ann          2       600         150

    """
  with_staff(sites, jobs, staff, () => {
    expect run_command("{staffed} --margin 3") == CommandResult { stdout: expected }
  })
}

test "a job gives up a day of the margin if its next service then falls into next year"
    with scenarios {
  sites = "Harbor Dental,80.00,Mon-Fri 09:00-17:00,2027-12-24..2028-01-04"
  jobs = "Harbor Dental,Restore a backup,2026-12-07,199,3,90,backup"
  expected = """
    Plan for 2027-01-07 to 2028-01-06
    Margin: 3 days. Services with less: 1.

    Nothing is overdue.

    Tue 2027-06-22  09:00-10:30  Harbor Dental
      Skills: backup
      09:00  Restore a backup  90 min  due 2027-06-24  2 days early

    Site           Visits  Services  Travel  Waste  Total
    Harbor Dental       1         1   80.00   1.51  81.51
    All sites           1         1   80.00   1.51  81.51
    Waste is the labor lost by doing jobs early, at 100.00 an hour.

    """
  with_files(sites, jobs, () => {
    expect run_command("sites jobs --start 2027-01-07 --margin 3")
      == CommandResult { stdout: expected }
  })
}

test "a margin beyond a job's limit still gets it done as early as it may be" with scenarios {
  expected = """
    Plan for 2027-01-07 to 2028-01-06
    Margin: 14 days. Services with less: 2.

    Nothing is overdue.

    Thu 2027-07-01  09:00-10:30  Harbor Dental
      Skills: backup
      09:00  Restore a backup  90 min  due 2027-07-08  7 days early

    Fri 2027-12-24  09:00-10:30  Harbor Dental
      Skills: backup
      09:00  Restore a backup  90 min  due 2027-12-31  7 days early

    Site           Visits  Services  Travel  Waste   Total
    Harbor Dental       2         2  160.00  11.48  171.48
    All sites           2         2  160.00  11.48  171.48
    Waste is the labor lost by doing jobs early, at 100.00 an hour.

    """
  with_files(harbor, half_yearly_job, () => {
    expect run_command("sites jobs --start 2027-01-07 --margin 14")
      == CommandResult { stdout: expected }
  })
}

test "with staff, the largest margin still gets a job done as early as it may be" with scenarios {
  expected = """
    date,site,starts,ends,job,due,status,visit_skills,person
    2027-07-01,Harbor Dental,09:00,10:30,Restore a backup,2027-07-08,early,backup,Bo
    2027-12-24,Harbor Dental,09:00,10:30,Restore a backup,2027-12-31,early,backup,Bo

    """
  with_staff("{harbor},30", half_yearly_job, "Bo,backup,Mon-Fri 08:00-17:00,", () => {
    expect run_command("{staffed} --margin 90 --csv") == CommandResult { stdout: expected }
  })
}

test "a margin as long as a job's interval keeps it off its deadlines" with scenarios {
  with_files(harbor, "Harbor Dental,Check the alarm,2027-01-05,7,3,30,", () => {
    run = run_command("sites jobs --start 2027-01-07 --margin {each(5, 7)}")
    expect run.exit_code == 0 and not run.stdout.contains("on the day")
  })
}

test "a margin of 0 is the same as none" with scenarios {
  expected = """
    Plan for 2027-01-07 to 2028-01-06

    Nothing is overdue.

    Thu 2027-03-11  09:00-11:15  Harbor Dental
      Skills: backup, electrical
      09:00  Test UPS batteries  45 min  due 2027-03-11  on the day
      09:45  Restore a backup    90 min  due 2027-03-17  6 days early

    Site           Visits  Services  Travel  Waste  Total
    Harbor Dental       1         2   80.00   2.47  82.47
    All sites           1         2   80.00   2.47  82.47
    Waste is the labor lost by doing jobs early, at 100.00 an hour.

    """
  with_files(harbor, harbor_jobs, () => {
    option = each("", " --margin 0")
    expect run_command("sites jobs --start 2027-01-07{option}")
      == CommandResult { stdout: expected }
  })
}

test "having less than the margin doesn't change the exit code" with scenarios {
  with_files(harbor, harbor_jobs, () => {
    run = run_command("sites jobs --start 2027-01-07 --margin 90")
    expect run.stdout.lines()[1] == "Margin: 90 days. Services with less: 2."
    expect run.exit_code == 0 and run.stderr == ""
  })
}

test "a job that gets no service isn't counted as having less than the margin" with scenarios {
  with_files(harbor, "Harbor Dental,Rewire,2026-05-01,365,30,481,", () => {
    run = run_command("sites jobs --start 2027-01-07 --margin 3")
    expect run.stdout.lines()[1] == "Margin: 3 days. Services with less: 0." and run.exit_code == 1
  })
}
