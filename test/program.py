"""Runs the built program on made-up sites, and reads what it prints."""
import csv
import io
import os
import re
import subprocess
from decimal import Decimal
from itertools import zip_longest

from firm import FIRST, WEEKDAYS, clock


def opening_cells(place):
    hours = ";".join(
        f"{WEEKDAYS[weekday]} {clock(opens)}-{clock(closes)}"
        for weekday, (opens, closes) in place.hours.items()
    )
    return [hours, f"{place.closed[0]}..{place.closed[1]}"]


def run(sites, *options, exit_code, staff=None):
    if staff:
        options = ["--staff", "staff.csv", *options]
        with open("staff.csv", "w") as staff_file:
            print("person,skills,hours,away", file=staff_file)
            for person in staff:
                cells = [person.name, ";".join(person.skills), *opening_cells(person)]
                csv.writer(staff_file).writerow(cells)

    with open("sites.csv", "w") as sites_file, open("jobs.csv", "w") as jobs_file:
        print("site,trip_cost,hours,closed,travel_minutes", file=sites_file)
        print("site,job,last_done,every_days,early_days,minutes,skills", file=jobs_file)
        for site in sites:
            cells = [site.name, site.trip_cost, *opening_cells(site), site.travel]
            csv.writer(sites_file).writerow(cells)

        # The sites' jobs are mixed together in the file.
        for jobs in zip_longest(*(site.jobs for site in sites)):
            for site, job in zip(sites, jobs):
                if job:
                    csv.writer(jobs_file).writerow([site.name, *job[:5], ";".join(job.skills)])

    command = [os.environ["PROGRAM"], "sites.csv", "jobs.csv", "--start", str(FIRST), *options]
    finished = subprocess.run(command, capture_output=True, text=True)
    assert finished.returncode == exit_code, finished.stderr
    return finished


def csv_rows(export):
    return list(csv.DictReader(io.StringIO(export)))


def total_cost(report):
    return Decimal(re.search(r"^All sites .* (\S+)$", report, re.MULTILINE)[1])


def cost_on_time(sites, *options, staff=None):
    """Returns what the plan costs, and fails if it misses any deadline."""
    report = run(sites, *options, exit_code=0, staff=staff).stdout
    assert "Nothing is overdue." in report
    return total_cost(report)
