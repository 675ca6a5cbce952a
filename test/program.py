"""Runs the built program on made-up sites, for the scripts beside this file."""
import csv
import os
import subprocess
from collections import namedtuple
from datetime import date, timedelta
from itertools import zip_longest

FIRST, LAST = date(2027, 6, 1), date(2028, 5, 31)  # This year has a leap day.
DAYS = [FIRST + timedelta(step) for step in range(366)]
WEEKDAYS = ["Mon", "Tue", "Wed", "Thu", "Fri", "Sat", "Sun"]

Site = namedtuple("Site", "name trip_cost hours closed jobs travel", defaults=[0])
Person = namedtuple("Person", "name skills hours closed")  # `closed` is when they're away.
Job = namedtuple("Job", "name last_done every early minutes skills")


def clock(minute):
    return f"{minute // 60:02}:{minute % 60:02}"


def open_minutes(site, day):
    if site.closed[0] <= day <= site.closed[1] or day.weekday() not in site.hours:
        return 0
    opens, closes = site.hours[day.weekday()]
    return closes - opens


def is_skilled(person, job):
    return set(job.skills) <= {skill.lower() for skill in person.skills}


def time_visit(site, person, day, minutes, back_at=0):
    """Returns when the person leaves and gets back, or None if the visit doesn't fit."""
    if not open_minutes(site, day) or not open_minutes(person, day):
        return None
    opens, closes = site.hours[day.weekday()]
    arrives, goes_home = person.hours[day.weekday()]
    leaves = max(back_at, arrives, opens - site.travel)
    ends = leaves + site.travel + minutes
    fits = ends <= closes and ends + site.travel <= goes_home
    return (leaves, ends + site.travel) if fits else None


def could_be_done(site, job, staff, day):
    if not staff:
        return job.minutes <= open_minutes(site, day)
    return any(is_skilled(one, job) and time_visit(site, one, day, job.minutes) for one in staff)


def last_deadline(site, job, staff=None):
    """Returns the day before the job could first be done after the year, up to 90 days on."""
    day = LAST
    while (day - LAST).days < 90 and not could_be_done(site, job, staff, day + timedelta(1)):
        day += timedelta(1)
    return day


def opening_cells(place):
    hours = ";".join(
        f"{WEEKDAYS[weekday]} {clock(opens)}-{clock(closes)}"
        for weekday, (opens, closes) in place.hours.items()
    )
    return [hours, f"{place.closed[0]}..{place.closed[1]}"]


def run(sites, *options, exit_code, staff=None):
    if staff:
        options = ["--staff", "staff.csv", *options]
        with open("staff.csv", "w") as staff_file:
            print("person,skills,hours,away", file=staff_file)
            for person in staff:
                cells = [person.name, ";".join(person.skills), *opening_cells(person)]
                csv.writer(staff_file).writerow(cells)

    with open("sites.csv", "w") as sites_file, open("jobs.csv", "w") as jobs_file:
        print("site,trip_cost,hours,closed,travel_minutes", file=sites_file)
        print("site,job,last_done,every_days,early_days,minutes,skills", file=jobs_file)
        for site in sites:
            cells = [site.name, site.trip_cost, *opening_cells(site), site.travel]
            csv.writer(sites_file).writerow(cells)

        # The sites' jobs are mixed together in the file.
        for jobs in zip_longest(*(site.jobs for site in sites)):
            for site, job in zip(sites, jobs):
                if job:
                    csv.writer(jobs_file).writerow([site.name, *job[:5], ";".join(job.skills)])

    command = [os.environ["PROGRAM"], "sites.csv", "jobs.csv", "--start", str(FIRST), *options]
    finished = subprocess.run(command, capture_output=True, text=True)
    assert finished.returncode == exit_code, finished.stderr
    return finished
