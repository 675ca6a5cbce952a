// What the tests in scenes/ share. They run the real main on a simulated machine, whose files are
// named sites, jobs and staff.
import server/scenarios { write_file }

pub fn with_whole_files(sites_file: Str, jobs_file: Str, scene: fn()) {
  scenarios.run(main, autostart: false, files: [("sites", sites_file), ("jobs", jobs_file)], scene)
}

pub fn with_files(site_rows: Str, job_rows: Str, scene: fn()) {
  sites_file = "site,trip_cost,hours,closed\n{site_rows}"
  jobs_file = "site,job,last_done,every_days,early_days,minutes,skills\n{job_rows}"
  with_whole_files(sites_file, jobs_file, scene)
}

pub fn with_staff(site_rows: Str, job_rows: Str, staff_rows: Str, scene: fn()) {
  sites_file = "site,trip_cost,hours,closed,travel_minutes\n{site_rows}"
  jobs_file = "site,job,last_done,every_days,early_days,minutes,skills\n{job_rows}"
  with_whole_files(sites_file, jobs_file, () => {
    write_file("staff", "person,skills,hours,away\n{staff_rows}")
    scene()
  })
}

pub const staffed = "sites jobs --staff staff --start 2027-01-07"

pub const harbor = "Harbor Dental,80.00,Mon-Fri 09:00-17:00,"

pub const harbor_and_quarry = "{harbor}\nRidge Quarry,150.00,Mon-Fri 09:00-17:00,"

pub const harbor_jobs = """
  Harbor Dental,Test UPS batteries,2026-03-11,365,20,45,electrical
  Harbor Dental,Restore a backup,2026-03-17,365,20,90,backup
  """

pub const all_day_sites = "Clinic,50,Mon-Fri 09:00-17:00,\nMill,10,Mon-Fri 08:00-16:00,"

// The same two jobs are at each site. Doing the second one 10 days early wastes 20.00 at the usual
// rate, which is less than a trip to the clinic and more than a trip to the mill.
pub const twin_jobs = """
  Clinic,Batteries,2026-03-01,365,0,30,power
  Clinic,Backup,2026-03-11,365,30,438,backup; power
  Mill,Batteries,2026-03-01,365,0,30,power
  Mill,Backup,2026-03-11,365,30,438,
  """

pub const closing_sites = """
  Clinic,50,Mon-Fri 09:00-12:00,2027-06-01..2027-06-04
  Mill,10,Mon-Fri 08:00-16:00,2027-12-20..2028-01-31
  """

// At `closing_sites`, each of these misses a deadline for a different reason.
pub const overdue_jobs = """
  Clinic,Rewire,2026-05-01,365,30,181,
  Clinic,Alarm,2026-06-02,365,1,60,
  Mill,Backup,2026-01-05,365,30,60,
  Mill,Winter check,2026-12-21,365,0,60,
  """
