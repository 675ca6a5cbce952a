#!/usr/bin/env python3
"""Plans many made-up sites with the built program, and checks what it prints against SPEC.md.

The checks share nothing with the program. An argument sets the number of ordinary sites.
"""
import csv
import io
import os
import random
import subprocess
import sys
from collections import defaultdict, namedtuple
from datetime import date, timedelta

FIRST, LAST = date(2027, 6, 1), date(2028, 5, 31)  # This year has a leap day.
WEEKDAYS = ["Mon", "Tue", "Wed", "Thu", "Fri", "Sat", "Sun"]
SKILLS = ["backup", "heights", "network", "power"]

Site = namedtuple("Site", "name trip_cost hours closed jobs")
Job = namedtuple("Job", "name last_done every early minutes skills")
rng = random.Random(1)


def make_job(number):
    every = rng.choice([7, 30, 30, 60, 90, 90, 180, 365, 730])
    last_done = FIRST - timedelta(rng.randint(0, every + 5))
    minutes = rng.choice([5, 30, 45, 60, 120, 240, 600])
    skills = rng.sample(SKILLS, rng.randint(0, 2))
    return Job(f"job {number}", last_done, every, rng.randint(0, every // 2), minutes, skills)


def make_site(name, job_count):
    hours = {
        weekday: (rng.choice([420, 540]), rng.choice([720, 1020]))
        for weekday in rng.sample(range(7), rng.choice([1, 5, 5, 7]))
    }
    shuts = FIRST + timedelta(rng.randint(-10, 365))
    closed = (shuts, shuts + timedelta(rng.randint(0, 40)))
    return Site(name, rng.randint(0, 400), hours, closed, [make_job(n) for n in range(job_count)])


def extreme_site():
    jobs = [
        Job("all day, every day", FIRST, 1, 0, 1440, []),
        Job("ancient", date(1, 1, 1), 1, 0, 1, []),
        Job("long cycle", date(1, 1, 1), 740_200, 740_199, 1440, []),
        Job("longest cycle", FIRST, 3_652_424, 3_652_423, 1440, []),
        Job("endless", FIRST, 1, 0, 2**63 - 1, []),
    ]
    return Site("extreme", 10**9, dict.fromkeys(range(7), (0, 1440)), (LAST, LAST), jobs)


def clock(minute):
    return f"{minute // 60:02}:{minute % 60:02}"


def minute_of(text):
    return int(text[:2]) * 60 + int(text[3:])


def run(sites, *options):
    with open("sites.csv", "w") as sites_file, open("jobs.csv", "w") as jobs_file:
        print("site,trip_cost,hours,closed", file=sites_file)
        print("site,job,last_done,every_days,early_days,minutes,skills", file=jobs_file)
        for site in sites:
            hours = ";".join(
                f"{WEEKDAYS[weekday]} {clock(opens)}-{clock(closes)}"
                for weekday, (opens, closes) in site.hours.items()
            )
            closed = f"{site.closed[0]}..{site.closed[1]}"
            csv.writer(sites_file).writerow([site.name, site.trip_cost, hours, closed])
            for job in site.jobs:
                csv.writer(jobs_file).writerow([site.name, *job[:5], ";".join(job.skills)])

    command = [os.environ["PROGRAM"], "sites.csv", "jobs.csv", "--start", str(FIRST), *options]
    finished = subprocess.run(command, capture_output=True, text=True)
    assert finished.returncode == 1, finished.stderr  # Some of these jobs have to be overdue.
    return finished.stdout


def check_job(job, rows):
    previous = job.last_done
    for row in rows:
        if not row["date"]:
            continue
        day, due = date.fromisoformat(row["date"]), previous + timedelta(job.every)
        assert previous < day and row["due"] == str(due), row
        assert (due - day).days <= job.early, row
        assert (row["status"] == "overdue") == ((day - previous).days > job.every), row
        assert minute_of(row["ends"]) - minute_of(row["starts"]) == job.minutes, row
        previous = day

    undone = [(row["due"], row["status"]) for row in rows if not row["date"]]
    is_left_overdue = (LAST - previous).days >= job.every
    assert undone == ([(str(previous + timedelta(job.every)), "overdue")] if is_left_overdue else [])


def check_visit(site, day, rows):
    assert FIRST <= day <= LAST and not site.closed[0] <= day <= site.closed[1], rows
    free_from, closes = site.hours[day.weekday()]
    names = {row["job"] for row in rows}
    skills = {skill for job in site.jobs if job.name in names for skill in job.skills}
    for row in rows:
        assert free_from <= minute_of(row["starts"]) and minute_of(row["ends"]) <= closes, row
        assert row["visit_skills"] == "; ".join(sorted(skills)), row
        free_from = minute_of(row["ends"])


def audit(sites):
    rows = list(csv.DictReader(io.StringIO(run(sites, "--csv"))))
    by_job, by_visit = defaultdict(list), defaultdict(list)
    for row in rows:
        by_job[row["site"], row["job"]].append(row)
        if row["date"]:
            by_visit[row["site"], row["date"]].append(row)

    for site in sites:
        for job in site.jobs:
            check_job(job, by_job[site.name, job.name])

    by_name = {site.name: site for site in sites}
    for (name, day), visit_rows in by_visit.items():
        check_visit(by_name[name], date.fromisoformat(day), visit_rows)

    return rows, by_visit


def check_report(sites):
    """The report for people has the same overdue jobs and visits as the CSV."""
    rows, by_visit = audit(sites)
    sections = run(sites).split("\n\n")
    assert len(sections[1].splitlines()) - 1 == sum(row["status"] == "overdue" for row in rows)
    assert len(sections) - 3 == len(by_visit)


site_count = int(sys.argv[1]) if len(sys.argv) > 1 else 60
audit([make_site(f"site {n}", rng.randint(0, 14)) for n in range(site_count)])
check_report([extreme_site(), make_site("small", 8)])
assert "All sites" in run([extreme_site()], "--rate", "1000000000")
