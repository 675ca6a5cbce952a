// The CSV, and how names are printed.
import server/scenarios { CommandResult, run_command }
import /src/main {
  all_day_sites, closing_sites, overdue_jobs, staffed, twin_jobs, with_files, with_staff,
}

// A row with a semicolon is quoted, since some spreadsheets would split it there.
test "the CSV has a row for each service, with its visit's skills" with scenarios {
  expected = """
    date,site,starts,ends,job,due,status,visit_skills
    2027-03-01,Mill,08:00,08:30,Batteries,2027-03-01,on time,power
    "2027-03-01","Clinic","09:00","09:30","Batteries","2027-03-01","on time","backup; power"
    "2027-03-01","Clinic","09:30","16:48","Backup","2027-03-11","early","backup; power"
    2027-03-11,Mill,08:00,15:18,Backup,2027-03-11,on time,

    """
  with_files(all_day_sites, twin_jobs, () => {
    expect run_command("sites jobs --start 2027-01-07 --csv") == CommandResult { stdout: expected }
  })
}

test "the CSV has every missed deadline, even of a job that gets no visit" with scenarios {
  expected = """
    date,site,starts,ends,job,due,status,visit_skills
    ,Clinic,,,Rewire,2027-05-01,overdue,
    ,Mill,,,Winter check,2027-12-21,overdue,
    2027-01-07,Mill,08:00,09:00,Backup,2027-01-05,overdue,
    2027-06-07,Clinic,09:00,10:00,Alarm,2027-06-02,overdue,
    2027-12-17,Mill,08:00,09:00,Backup,2028-01-07,early,

    """
  with_files(closing_sites, overdue_jobs, () => {
    run = run_command("sites jobs --start 2027-01-07 --csv")
    expect run.stdout == expected and run.exit_code == 1
  })
}

test "a site's skills don't take their spelling or their order from another site" with scenarios {
  jobs = """
    Mill,Batteries,2026-03-01,365,0,30,Power
    Clinic,Batteries,2026-03-02,365,0,30,power; backup
    """
  with_files(all_day_sites, jobs, () => {
    expect run_command("sites jobs --start 2027-01-07").stdout
      .contains("Clinic\n  Skills: backup, power\n")
  })
}

test "names can't send control codes to the terminal" with scenarios {
  with_files(
    "A\u{1b}[2J,1,Mon 09:00-10:00,",
    "A\u{1b}[2J,b\u{1b},2026-01-01,300,0,5,c\u{1b}",
    () => {
      run = run_command("sites jobs --start 2027-01-07")
      expect run.stdout.contains("Skills: c") and not run.stdout.contains("\u{1b}")
    },
  )
}

test "a person's name can't send control codes, add a line or run as a formula" with scenarios {
  staff = "\"=A\u{1b}[2J\nB\",,Mon-Fri 08:00-17:00,"
  with_staff("Mill,1,Mon 09:00-10:00,,5", "Mill,b,2026-03-01,365,0,5,", staff, () => {
    shown = run_command(staffed).stdout
    expect shown.count("=A\u{fffd}[2J\u{fffd}B") == 2 and not shown.contains("\u{1b}")
    expect run_command("{staffed} --csv").stdout.contains("\"'=A")
  })
}
