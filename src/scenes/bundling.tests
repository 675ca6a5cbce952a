// When jobs share a visit.
import server/scenarios { CommandResult, run_command }
import /src/main { all_day_sites, twin_jobs, with_files }

test "jobs are bundled where the trip costs more than the waste" with scenarios {
  expected = """
    Plan for 2027-01-07 to 2028-01-06

    Nothing is overdue.

    Mon 2027-03-01  08:00-08:30  Mill
      Skills: power
      08:00  Batteries  30 min  due 2027-03-01  on the day

    Mon 2027-03-01  09:00-16:48  Clinic
      Skills: backup, power
      09:00  Batteries   30 min  due 2027-03-01  on the day
      09:30  Backup     438 min  due 2027-03-11  10 days early

    Thu 2027-03-11  08:00-15:18  Mill
      Skills: none
      08:00  Backup  438 min  due 2027-03-11  on the day

    Site       Visits  Services  Travel  Waste  Total
    Clinic          1         2   50.00  20.00  70.00
    Mill            2         2   20.00   0.00  20.00
    All sites       3         4   70.00  20.00  90.00
    Waste is the labor lost by doing jobs early, at 100.00 an hour.

    """
  with_files(all_day_sites, twin_jobs, () => {
    expect run_command("sites jobs --start 2027-01-07") == CommandResult { stdout: expected }
  })
}

test "the hourly rate tips the balance" with scenarios {
  with_files(all_day_sites, twin_jobs, () => {
    expect run_command("sites jobs --start 2027-01-07 --rate 0").stdout
      .contains("All sites       2 ")
    expect run_command("sites jobs --start 2027-01-07 --rate 300").stdout
      .contains("All sites       4 ")
  })
}

test "jobs share a visit if the trip costs just what that wastes, and not for a cent less"
    with scenarios {
  sites = """
    Harbor Dental,12.50,Mon-Fri 09:00-17:00,
    Mill Bakery,12.49,Mon-Fri 08:00-16:00,
    """
  jobs = """
    Harbor Dental,Test UPS batteries,2026-01-25,400,0,45,electrical
    Harbor Dental,Restore a backup,2026-02-04,400,10,120,backup
    Mill Bakery,Test UPS batteries,2026-01-25,400,0,45,electrical
    Mill Bakery,Restore a backup,2026-02-04,400,10,120,backup
    """
  expected = """
    Plan for 2027-01-07 to 2028-01-06

    Nothing is overdue.

    Mon 2027-03-01  08:00-08:45  Mill Bakery
      Skills: electrical
      08:00  Test UPS batteries  45 min  due 2027-03-01  on the day

    Mon 2027-03-01  09:00-11:45  Harbor Dental
      Skills: backup, electrical
      09:00  Test UPS batteries   45 min  due 2027-03-01  on the day
      09:45  Restore a backup    120 min  due 2027-03-11  10 days early

    Thu 2027-03-11  08:00-10:00  Mill Bakery
      Skills: backup
      08:00  Restore a backup  120 min  due 2027-03-11  on the day

    Site           Visits  Services  Travel  Waste  Total
    Harbor Dental       1         2   12.50  12.50  25.00
    Mill Bakery         2         2   24.98   0.00  24.98
    All sites           3         4   37.48  12.50  49.98
    Waste is the labor lost by doing jobs early, at 250.00 an hour.

    """
  with_files(sites, jobs, () => {
    expect run_command("sites jobs --start 2027-01-07 --rate 250")
      == CommandResult { stdout: expected }
  })
}
