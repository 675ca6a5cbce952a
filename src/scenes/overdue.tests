// Which deadlines are missed, and how that's reported.
import server/scenarios { run_command }
import /src/main { closing_sites, harbor, overdue_jobs, staffed, with_files, with_staff }

test "every missed deadline is listed first, and the exit code is 1" with scenarios {
  expected = """
    Plan for 2027-01-07 to 2028-01-06

    OVERDUE
      Mill    Backup        due 2027-01-05  planned for 2027-01-07, 2 days late
      Clinic  Rewire        due 2027-05-01  not planned: the site is never open for 181 min
      Clinic  Alarm         due 2027-06-02  planned for 2027-06-07, 5 days late
      Mill    Winter check  due 2027-12-21  not planned: no room in the rest of the year

    Thu 2027-01-07
    """
  with_files(closing_sites, overdue_jobs, () => {
    run = run_command("sites jobs --start 2027-01-07")
    expect run.stdout.starts_with(expected)
    expect run.exit_code == 1 and run.stderr == "visits: the plan misses 4 deadlines\n"
  })
}

test "a job with no service gets the first reason that's true" with scenarios {
  sites = "Ridge Quarry,320.00,Mon-Fri 07:00-17:00,,45"
  jobs = """
    Ridge Quarry,Test UPS batteries,2026-03-10,365,2,60,electrical
    Ridge Quarry,Inspect the radio link,2026-04-01,365,5,60,electrical; heights
    Ridge Quarry,Rewire the cabinet,2026-05-03,365,5,451,electrical
    Ridge Quarry,Survey the pit,2026-06-01,365,5,601,diving
    Ridge Quarry,Check the mast,2026-12-20,365,2,60,heights
    """
  staff = """
    Ann,electrical,Mon-Fri 08:00-17:00,2027-03-08..2027-03-12
    Bo,heights,Mon-Fri 08:00-17:00,2027-12-13..2028-01-14
    """
  expected = """
    Plan for 2027-01-07 to 2028-01-06

    OVERDUE
      Ridge Quarry  Test UPS batteries      due 2027-03-10  planned for 2027-03-15, 5 days late
      Ridge Quarry  Inspect the radio link  due 2027-04-01  not planned: nobody has all its skills
      Ridge Quarry  Rewire the cabinet      due 2027-05-03  not planned: nobody's hours fit it
      Ridge Quarry  Survey the pit          due 2027-06-01  not planned: the site is never open for 601 min
      Ridge Quarry  Check the mast          due 2027-12-20  not planned: no room in the rest of the year

    Mon 2027-03-15  08:45-09:45  Ridge Quarry
      Person: Ann, out 08:00-10:30
      Skills: electrical
      08:45  Test UPS batteries  60 min  due 2027-03-10  5 days late

    Site          Visits  Services  Travel  Waste   Total
    Ridge Quarry       1         1  320.00   0.00  320.00
    All sites          1         1  320.00   0.00  320.00
    Waste is the labor lost by doing jobs early, at 100.00 an hour.

    Person  Visits  Work min  Travel min
    Ann          1        60          90
    Bo           0         0           0

    """
  with_staff(sites, jobs, staff, () => {
    run = run_command(staffed)
    expect run.stdout == expected and run.exit_code == 1
  })
}

test "the deadline after a late service is counted from that service" with scenarios {
  jobs = "Harbor Dental,Restore a backup,2026-06-11,200,0,90,backup"
  expected = """
    date,site,starts,ends,job,due,status,visit_skills
    2027-01-07,Harbor Dental,09:00,10:30,Restore a backup,2026-12-28,overdue,backup
    2027-07-26,Harbor Dental,09:00,10:30,Restore a backup,2027-07-26,on time,backup

    """
  with_files(harbor, jobs, () => {
    run = run_command("sites jobs --start 2027-01-07 --csv")
    expect run.stdout == expected and run.exit_code == 1
  })
}

test "a site with just enough room meets every deadline, at any rate" with scenarios {
  set_time_limit(120s)
  jobs = """
    Depot,a,2027-04-10,60,10,90,
    Depot,b,2027-05-26,30,10,90,
    Depot,c,2027-04-21,60,10,90,
    Depot,d,2027-05-01,60,7,60,
    Depot,e,2027-05-26,60,10,90,
    Depot,f,2027-05-30,30,10,90,
    Depot,g,2027-05-25,30,10,90,
    Depot,h,2027-05-28,90,10,60,
    Depot,i,2027-05-12,30,14,90,
    Depot,j,2027-04-05,90,14,60,
    """
  with_files("Depot,300,Mon 09:00-12:00,", jobs, () => {
    run = run_command("sites jobs --start 2027-06-01 --rate {each(0, 100, 1000)}")
    expect run.stderr == "" and run.exit_code == 0
  })
}

test "of two plans with the same overdue days, the one that misses fewer deadlines is chosen"
    with scenarios {
  older = "Harbor Dental,Rewire the cabinet,2025-12-01,400,0,300,electrical"
  newer = "Harbor Dental,Test the generator,2025-12-03,400,0,300,electrical"
  expected = """
    Plan for 2027-01-07 to 2028-01-06

    OVERDUE
      Harbor Dental  Rewire the cabinet  due 2027-01-05  planned for 2027-01-08, 3 days late

    Thu 2027-01-07  09:00-14:00  Harbor Dental
      Skills: electrical
      09:00  Test the generator  300 min  due 2027-01-07  on the day

    Fri 2027-01-08  09:00-14:00  Harbor Dental
      Skills: electrical
      09:00  Rewire the cabinet  300 min  due 2027-01-05  3 days late

    Site           Visits  Services  Travel  Waste   Total
    Harbor Dental       2         2  160.00   0.00  160.00
    All sites           2         2  160.00   0.00  160.00
    Waste is the labor lost by doing jobs early, at 100.00 an hour.

    """
  with_files(harbor, each("{older}\n{newer}", "{newer}\n{older}"), () => {
    run = run_command("sites jobs --start 2027-01-07")
    expect run.stdout == expected and run.exit_code == 1
  })
}

test "an extra trip is made if it saves a missed deadline" with scenarios {
  sites = "{harbor},30\nRidge Quarry,320.00,Mon-Fri 09:00-17:00,,30"
  jobs = """
    Harbor Dental,Rewire the cabinet,2025-12-01,400,0,300,electrical
    Ridge Quarry,Test the generator,2025-12-03,400,0,240,electrical
    Ridge Quarry,Test UPS batteries,2025-12-04,400,0,60,electrical
    """
  expected = """
    Plan for 2027-01-07 to 2028-01-06

    OVERDUE
      Harbor Dental  Rewire the cabinet  due 2027-01-05  planned for 2027-01-08, 3 days late

    Thu 2027-01-07  09:00-13:00  Ridge Quarry
      Person: Ann, out 08:30-13:30
      Skills: electrical
      09:00  Test the generator  240 min  due 2027-01-07  on the day

    Fri 2027-01-08  09:00-14:00  Harbor Dental
      Person: Ann, out 08:30-14:30
      Skills: electrical
      09:00  Rewire the cabinet  300 min  due 2027-01-05  3 days late

    Fri 2027-01-08  15:00-16:00  Ridge Quarry
      Person: Ann, out 14:30-16:30
      Skills: electrical
      15:00  Test UPS batteries  60 min  due 2027-01-08  on the day

    Site           Visits  Services  Travel  Waste   Total
    Harbor Dental       1         1   80.00   0.00   80.00
    Ridge Quarry        2         2  640.00   0.00  640.00
    All sites           3         3  720.00   0.00  720.00
    Waste is the labor lost by doing jobs early, at 100.00 an hour.

    Person  Visits  Work min  Travel min
    Ann          3       600         180

    """
  with_staff(sites, jobs, "Ann,electrical,Mon-Fri 08:00-17:00,", () => {
    run = run_command(staffed)
    expect run.stdout == expected and run.exit_code == 1
  })
}

test "a deadline is still missed if meeting it would add overdue days" with scenarios {
  jobs = """
    Harbor Dental,Test the generator,2025-12-03,400,0,300,electrical
    Harbor Dental,Rewire the cabinet,2025-12-01,400,0,200,electrical
    Harbor Dental,Restore a backup,2025-11-30,400,0,200,backup
    """
  expected = """
    Plan for 2027-01-07 to 2028-01-06

    OVERDUE
      Harbor Dental  Restore a backup    due 2027-01-04  planned for 2027-01-07, 3 days late
      Harbor Dental  Rewire the cabinet  due 2027-01-05  planned for 2027-01-07, 2 days late
      Harbor Dental  Test the generator  due 2027-01-07  planned for 2027-01-08, 1 day late

    Thu 2027-01-07  09:00-15:40  Harbor Dental
      Skills: backup, electrical
      09:00  Rewire the cabinet  200 min  due 2027-01-05  2 days late
      12:20  Restore a backup    200 min  due 2027-01-04  3 days late

    Fri 2027-01-08  09:00-14:00  Harbor Dental
      Skills: electrical
      09:00  Test the generator  300 min  due 2027-01-07  1 day late

    Site           Visits  Services  Travel  Waste   Total
    Harbor Dental       2         3  160.00   0.00  160.00
    All sites           2         3  160.00   0.00  160.00
    Waste is the labor lost by doing jobs early, at 100.00 an hour.

    """
  with_files(harbor, jobs, () => {
    run = run_command("sites jobs --start 2027-01-07")
    expect run.stdout == expected and run.exit_code == 1
  })
}
