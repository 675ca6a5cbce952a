import cli
import io
import system
import time
import zone
import ./calendar
import ./export
import ./input { Mistake }
import ./report
import ./schedule { Schedule }
import ./sites { Margin, Price }

// Plans a year of client visits, bundling recurring jobs where that saves more than it wastes.
//
// SITES is a CSV file with the columns site, trip_cost, hours and closed. JOBS is one with site,
// job, last_done, every_days, early_days, minutes and skills. The staff file has person, skills,
// hours and away, and with it SITES also needs travel_minutes.
//
// Exits with 1 if any job is overdue, 2 if the input is wrong and 3 if the output was lost.
data Options {
  sites: cli.File,
  jobs: cli.File,
  staff: cli.File?,    // plan for the people in this CSV file
  start: time.Date?,   // the plan's first day (default: today)
  rate: Price = 100,   // what an hour of labor costs
  margin: Margin = 0,  // plan each service this many days before its deadline, if it can be
  csv: Bool,           // print CSV, with a row for each service
}

Options is cli.Cli {
  sites as "SITES",
  jobs as "JOBS",
  staff as "--staff FILE",
  start as "--start DATE",
  rate as "--rate AMOUNT",
  margin as "--margin DAYS"
}

type BadInput { message: Text }

fn today() -> time.Date {
  here = zone.local(system.time_zone()) catch e {
    fail BadInput { message: "can't tell today's date, so give --start: {e}" }
  }

  here.to_local(Clock.now()).date
}

fn read_file<T: Owned>(file: cli.File, parse: fn(Str) -> T fails Mistake) -> T {
  text = io.read_text(file.path()) catch e { fail BadInput { message: "{e.unquoted()}" } }
  parse(text) catch e {
    fail BadInput { message: "{file.text()}:{e.line}: {e.message}" }
  }
}

fn plan_year(options: Options) -> Schedule {
  period = calendar.year_from(options.start else today())
    else fail BadInput { message: "the plan has to start before the year 9999" }
  empty_sites = read_file(
    options.sites,
    text => input.read_sites(text, needs_travel: options.staff is not none),
  )
  all_sites = read_file(options.jobs, text => input.read_jobs(text, empty_sites, period.first))
  staff_file = options.staff else return Schedule(all_sites, period, options.rate, options.margin)
  staff = read_file(staff_file, text => input.read_staff(text))
  Schedule.with_staff(all_sites, staff, period, options.rate, options.margin)
}

fn complain(exit_code: u8, message: Str) -> u8 {
  io.report(exit_code, "visits: {system.unquoted_line(message)}")
}

fn main() -> u8 {
  options = cli.read<Options>("visits") catch e { return cli.report(e) }
  year = plan_year(options) catch e { return complain(2, e.message) }
  output = if options.csv { export.text(year) } else { report.text(year) }
  io.with_stdout(add => add(output)) catch e { return complain(3, "the output is incomplete: {e}") }

  // This goes to standard error, so that it's seen even when the plan goes to a file.
  missed = year.overdue().size
  if missed == 0 {
    0
  } else {
    complain(1, "the plan misses {missed.with_noun("deadline", "deadlines")}")
  }
}
