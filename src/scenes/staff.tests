// Planning for people, with --staff.
import server/scenarios { CommandResult, run_command }
import /src/main { staffed, with_staff }

test "when one person can't do both jobs on the day, the one that wastes less goes early"
    with scenarios {
  sites = """
    Harbor Dental,60.00,Mon-Fri 08:00-17:00,,30
    Ridge Quarry,320.00,Mon-Fri 07:00-15:00,,45
    """
  jobs = """
    Harbor Dental,Test UPS batteries,2026-03-10,365,7,180,electrical
    Ridge Quarry,Test UPS batteries,2026-03-10,365,7,240,electrical
    """
  staff = "Ann,electrical,Mon-Fri 08:00-17:00,"
  expected = """
    Plan for 2027-01-07 to 2028-01-06

    Nothing is overdue.

    Tue 2027-03-09  08:30-11:30  Harbor Dental
      Person: Ann, out 08:00-12:00
      Skills: electrical
      08:30  Test UPS batteries  180 min  due 2027-03-10  1 day early

    Wed 2027-03-10  08:45-12:45  Ridge Quarry
      Person: Ann, out 08:00-13:30
      Skills: electrical
      08:45  Test UPS batteries  240 min  due 2027-03-10  on the day

    Site           Visits  Services  Travel  Waste   Total
    Harbor Dental       1         1   60.00   0.82   60.82
    Ridge Quarry        1         1  320.00   0.00  320.00
    All sites           2         2  380.00   0.82  380.82
    Waste is the labor lost by doing jobs early, at 100.00 an hour.

    Person  Visits  Work min  Travel min
    Ann          2       420         150

    """
  with_staff(sites, jobs, staff, () => {
    expect run_command(staffed) == CommandResult { stdout: expected }
  })
}

test "jobs go early to share the visit of someone who has all their skills" with scenarios {
  sites = "Ridge Quarry,320.00,Mon-Fri 07:00-15:00,,45"
  jobs = """
    Ridge Quarry,Test UPS batteries,2026-03-10,365,14,60,electrical
    Ridge Quarry,Restore a backup,2026-03-12,365,14,120,backup
    """
  staff = """
    Ann,electrical,Mon-Fri 08:00-17:00,
    Bo,backup,Mon-Fri 08:00-17:00,
    Cy,backup; electrical,Mon-Fri 08:00-17:00,2027-03-08..2027-03-19
    """
  expected = """
    Plan for 2027-01-07 to 2028-01-06

    Nothing is overdue.

    Fri 2027-03-05  08:45-11:45  Ridge Quarry
      Person: Cy, out 08:00-12:30
      Skills: backup, electrical
      08:45  Test UPS batteries   60 min  due 2027-03-10  5 days early
      09:45  Restore a backup    120 min  due 2027-03-12  7 days early

    Site          Visits  Services  Travel  Waste   Total
    Ridge Quarry       1         2  320.00   5.21  325.21
    All sites          1         2  320.00   5.21  325.21
    Waste is the labor lost by doing jobs early, at 100.00 an hour.

    Person  Visits  Work min  Travel min
    Ann          0         0           0
    Bo           0         0           0
    Cy           1       180          90

    """
  with_staff(sites, jobs, staff, () => {
    expect run_command(staffed) == CommandResult { stdout: expected }
  })
}

test "when labor is free, a cent still decides which site gets an extra trip" with scenarios {
  sites = """
    Harbor Dental,60.01,Mon-Fri 09:00-17:00,,15
    Mill Bakery,60.00,Mon-Fri 09:00-17:00,,15
    """
  jobs = """
    Harbor Dental,Test UPS batteries,2026-02-03,400,0,60,electrical
    Harbor Dental,Check the alarm,2026-02-03,400,1,60,
    Mill Bakery,Test UPS batteries,2026-02-03,400,0,60,electrical
    Mill Bakery,Check the alarm,2026-02-03,400,1,60,
    """
  staff = "Ann,electrical,Mon-Fri 08:45-12:45,"
  expected = """
    Plan for 2027-01-07 to 2028-01-06

    Nothing is overdue.

    Tue 2027-03-09  09:00-10:00  Mill Bakery
      Person: Ann, out 08:45-10:15
      Skills: none
      09:00  Check the alarm  60 min  due 2027-03-10  1 day early

    Wed 2027-03-10  09:00-11:00  Harbor Dental
      Person: Ann, out 08:45-11:15
      Skills: electrical
      09:00  Test UPS batteries  60 min  due 2027-03-10  on the day
      10:00  Check the alarm     60 min  due 2027-03-10  on the day

    Wed 2027-03-10  11:30-12:30  Mill Bakery
      Person: Ann, out 11:15-12:45
      Skills: electrical
      11:30  Test UPS batteries  60 min  due 2027-03-10  on the day

    Site           Visits  Services  Travel  Waste   Total
    Harbor Dental       1         2   60.01   0.00   60.01
    Mill Bakery         2         2  120.00   0.00  120.00
    All sites           3         4  180.01   0.00  180.01
    Waste is the labor lost by doing jobs early, at 0.00 an hour.

    Person  Visits  Work min  Travel min
    Ann          3       240          90

    """
  with_staff(sites, jobs, staff, () => {
    expect run_command("{staffed} --rate 0") == CommandResult { stdout: expected }
  })
}

test "a person visits several sites in a day, in order of their midpoints" with scenarios {
  sites = """
    Night Clinic,50.00,Mon-Fri 14:00-16:30,,30
    Harbor Dental,60.00,Mon-Fri 07:00-17:00,,20
    Mill Bakery,40.00,Mon-Fri 09:00-12:00,,15
    """
  jobs = """
    Night Clinic,Restore a backup,2026-03-10,365,2,150,backup
    Harbor Dental,Test UPS batteries,2026-03-10,365,2,90,electrical
    Mill Bakery,Check the alarm,2026-03-10,365,2,60,
    """
  staff = "Ann,Electrical; BACKUP,Mon-Fri 08:00-17:00,"
  expected = """
    Plan for 2027-01-07 to 2028-01-06

    Nothing is overdue.

    Wed 2027-03-10  09:00-10:00  Mill Bakery
      Person: Ann, out 08:45-10:15
      Skills: none
      09:00  Check the alarm  60 min  due 2027-03-10  on the day

    Wed 2027-03-10  10:35-12:05  Harbor Dental
      Person: Ann, out 10:15-12:25
      Skills: electrical
      10:35  Test UPS batteries  90 min  due 2027-03-10  on the day

    Wed 2027-03-10  14:00-16:30  Night Clinic
      Person: Ann, out 13:30-17:00
      Skills: backup
      14:00  Restore a backup  150 min  due 2027-03-10  on the day

    Site           Visits  Services  Travel  Waste   Total
    Night Clinic        1         1   50.00   0.00   50.00
    Harbor Dental       1         1   60.00   0.00   60.00
    Mill Bakery         1         1   40.00   0.00   40.00
    All sites           3         3  150.00   0.00  150.00
    Waste is the labor lost by doing jobs early, at 100.00 an hour.

    Person  Visits  Work min  Travel min
    Ann          3       300         130

    """
  with_staff(sites, jobs, staff, () => {
    expect run_command(staffed) == CommandResult { stdout: expected }
  })
}

test "two people may be at a site at once, and the CSV names them" with scenarios {
  sites = "Harbor Dental,60.00,Mon-Fri 09:00-12:00,,30"
  jobs = """
    Harbor Dental,Test UPS batteries,2026-03-10,365,3,120,electrical
    Harbor Dental,Restore a backup,2026-03-10,365,3,90,backup
    Harbor Dental,Inspect the mast,2026-06-01,365,3,60,heights
    """
  staff = """
    Bo,backup,Mon-Fri 08:00-17:00,
    Ann,electrical,Mon-Fri 08:00-17:00,
    """
  expected = """
    date,site,starts,ends,job,due,status,visit_skills,person
    ,Harbor Dental,,,Inspect the mast,2027-06-01,overdue,,
    2027-03-10,Harbor Dental,09:00,10:30,Restore a backup,2027-03-10,on time,backup,Bo
    2027-03-10,Harbor Dental,09:00,11:00,Test UPS batteries,2027-03-10,on time,electrical,Ann

    """
  with_staff(sites, jobs, staff, () => {
    run = run_command("{staffed} --csv")
    expect run.stdout == expected and run.exit_code == 1
  })
}

test "people are listed even if there's nothing that they could do" with scenarios {
  (sites, jobs) = each(("", ""), ("Mill,1,Mon 09:00-10:00,,1440", "Mill,b,2026-03-01,365,0,5,"))
  with_staff(sites, jobs, "Ann,,Mon-Sun 00:00-24:00,", () => {
    run = run_command(staffed)
    expect run.stdout.ends_with(
      "\n\nPerson  Visits  Work min  Travel min\nAnn          0         0           0\n"
    )
    expect run.stdout.contains("nobody's hours fit it") == (run.exit_code == 1)
    expect run.exit_code == if jobs.is_empty() { 0 } else { 1 }
  })
}

test "without staff, travel is ignored and visits may overlap" with scenarios {
  sites = """
    Harbor Dental,60.00,Mon-Fri 08:00-17:00,,30
    Ridge Quarry,320.00,Mon-Fri 07:00-15:00,,far
    """
  jobs = """
    Harbor Dental,Test UPS batteries,2026-03-10,365,7,180,electrical
    Ridge Quarry,Test UPS batteries,2026-03-10,365,7,240,electrical
    """
  expected = """
    Plan for 2027-01-07 to 2028-01-06

    Nothing is overdue.

    Wed 2027-03-10  07:00-11:00  Ridge Quarry
      Skills: electrical
      07:00  Test UPS batteries  240 min  due 2027-03-10  on the day

    Wed 2027-03-10  08:00-11:00  Harbor Dental
      Skills: electrical
      08:00  Test UPS batteries  180 min  due 2027-03-10  on the day

    Site           Visits  Services  Travel  Waste   Total
    Harbor Dental       1         1   60.00   0.00   60.00
    Ridge Quarry        1         1  320.00   0.00  320.00
    All sites           2         2  380.00   0.00  380.00
    Waste is the labor lost by doing jobs early, at 100.00 an hour.

    """
  with_staff(sites, jobs, "", () => {
    expect run_command("sites jobs --start 2027-01-07") == CommandResult { stdout: expected }
  })
}
