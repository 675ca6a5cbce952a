#!/usr/bin/env python3
"""Plans many made-up sites with the built program, and checks what it prints against SPEC.md.

The checks share nothing with the program. An argument sets the number of ordinary sites.
"""
import random
import re
import sys
from collections import defaultdict
from datetime import date, timedelta
from decimal import Decimal
from fractions import Fraction
from itertools import zip_longest

from firm import DAYS, FIRST, LAST, WEEKDAYS, Job, Site
from program import csv_rows, run
from rules import last_deadline, open_minutes

SKILLS = ["backup", "heights", "network", "power"]

rng = random.Random(1)


def make_job(number):
    every = rng.choice([7, 30, 30, 60, 90, 90, 180, 365, 730])
    last_done = FIRST - timedelta(rng.randint(0, every + 5))
    minutes = rng.choice([5, 30, 45, 60, 120, 240, 600])
    skills = rng.sample(SKILLS, rng.randint(0, 2))
    return Job(f"job {number}", last_done, every, rng.randint(0, every // 2), minutes, skills)


def make_site(name, job_count):
    hours = {
        weekday: (rng.choice([420, 540]), rng.choice([720, 1020]))
        for weekday in rng.sample(range(7), rng.choice([1, 5, 5, 7]))
    }
    shuts = FIRST + timedelta(rng.randint(-10, 365))
    closed = (shuts, shuts + timedelta(rng.randint(0, 40)))
    trip_cost = rng.randint(0, 400) + Decimal(job_count) / 100
    return Site(name, trip_cost, hours, closed, [make_job(n) for n in range(job_count)])


def site_shut_at_year_end(name):
    shuts = LAST + timedelta(rng.randint(-20, 3))
    closed = (shuts, shuts + timedelta(rng.choice([3, 20, 40, 90, 200])))
    return make_site(name, rng.randint(1, 4))._replace(closed=closed)


def extreme_site():
    jobs = [
        Job("all day, every day", FIRST, 1, 0, 1440, []),
        Job("ancient", date(1, 1, 1), 1, 0, 1, []),
        Job("long cycle", date(1, 1, 1), 740_200, 740_199, 1440, []),
        Job("longest cycle", FIRST, 3_652_424, 3_652_423, 1440, []),
        Job("endless", FIRST, 1, 0, 2**63 - 1, []),
    ]
    return Site("extreme", 10**9, dict.fromkeys(range(7), (0, 1440)), (LAST, LAST), jobs)


def minute_of(text):
    return int(text[:2]) * 60 + int(text[3:])


def check_job(site, job, rows, staff):
    previous = job.last_done
    for row in rows:
        if not row["date"]:
            continue
        day, due = date.fromisoformat(row["date"]), previous + timedelta(job.every)
        assert previous < day and row["due"] == str(due), row
        assert (due - day).days <= job.early, row
        assert (row["status"] == "overdue") == ((day - previous).days > job.every), row
        assert (row["status"] == "early") == (day < due), row
        assert (row["status"] == "on time") == (day == due), row
        assert minute_of(row["ends"]) - minute_of(row["starts"]) == job.minutes, row
        previous = day

    undone = [(row["due"], row["status"]) for row in rows if not row["date"]]
    is_left_overdue = (last_deadline(site, job, staff) - previous).days >= job.every
    assert undone == ([(str(previous + timedelta(job.every)), "overdue")] if is_left_overdue else [])


def check_visit(site, day, rows):
    assert FIRST <= day <= LAST and not site.closed[0] <= day <= site.closed[1], rows
    free_from, closes = site.hours[day.weekday()]
    names = [row["job"] for row in rows]
    assert names == [job.name for job in site.jobs if job.name in names], rows
    skills = {skill for job in site.jobs if job.name in names for skill in job.skills}
    for row in rows:
        assert free_from == minute_of(row["starts"]) and minute_of(row["ends"]) <= closes, row
        assert row["visit_skills"] == "; ".join(sorted(skills)), row
        free_from = minute_of(row["ends"])


def check_jobs(sites, rows, staff=None):
    by_job = defaultdict(list)
    for row in rows:
        by_job[row["site"], row["job"]].append(row)

    for site in sites:
        for job in site.jobs:
            check_job(site, job, by_job.pop((site.name, job.name), []), staff)

    assert not by_job, by_job


def check_csv(sites, rows):
    check_jobs(sites, rows)
    for site, day, visit_rows in visits_of(sites, rows):
        check_visit(site, day, visit_rows)


def visits_of(sites, rows):
    """Returns each visit's site, date and rows, in order of its start."""
    by_visit = defaultdict(list)
    for row in rows:
        if row["date"]:
            by_visit[row["site"], date.fromisoformat(row["date"])].append(row)

    visits = [
        (site, day, by_visit[site.name, day])
        for site in sites
        for day in DAYS
        if (site.name, day) in by_visit
    ]
    assert len(visits) == len(by_visit)
    return sorted(visits, key=lambda visit: (visit[1], visit[2][0]["starts"]))


def job_of(site, row):
    return next(job for job in site.jobs if job.name == row["job"])


def days_early(row):
    return (date.fromisoformat(row["due"]) - date.fromisoformat(row["date"])).days


def timing(row):
    days = days_early(row)
    if days == 0:
        return "on the day"
    return f"{abs(days):,} day{'s' * (abs(days) > 1)} {'early' if days > 0 else 'late'}"


def outcome(site, job, row):
    if row["date"]:
        return f"planned for {row['date']}, {timing(row)}"
    if any(job.minutes <= open_minutes(site, day) for day in DAYS):
        return "not planned: no room in the rest of the year"
    return f"not planned: the site is never open for {job.minutes} min"


def overdue_lines(sites, rows, outcome=outcome):
    overdue = [row for row in rows if row["status"] == "overdue"]
    lines = [
        [site.name, job.name, f"due {row['due']}", outcome(site, job, row)]
        for site in sites
        for job in site.jobs
        for row in overdue
        if (row["site"], row["job"]) == (site.name, job.name)
    ]
    return [["OVERDUE"], *sorted(lines, key=lambda line: line[2])]


def visit_lines(site, day, rows):
    yield [f"{WEEKDAYS[day.weekday()]} {day}", f"{rows[0]['starts']}-{rows[-1]['ends']}", site.name]
    yield [f"Skills: {rows[0]['visit_skills'].replace(';', ',') or 'none'}"]
    for row in rows:
        minutes = job_of(site, row).minutes
        yield [row["starts"], row["job"], f"{minutes} min", f"due {row['due']}", timing(row)]


def waste_in_cents(job, row, rate):
    labor = Fraction(rate) * 100 * Fraction(job.minutes, 60)
    return int(labor * Fraction(max(days_early(row), 0), job.every) + Fraction(1, 2))


def totals_line(name, visits, rate):
    services = [(job_of(site, row), row) for site, _, rows in visits for row in rows]
    travel = sum(int(site.trip_cost * 100) for site, _, _ in visits)
    waste = sum(waste_in_cents(job, row, rate) for job, row in services)
    amounts = [f"{cents // 100}.{cents % 100:02}" for cents in (travel, waste, travel + waste)]
    return [name, str(len(visits)), str(len(services)), *amounts]


def heading_lines(rows, margin):
    lines = [[f"Plan for {FIRST} to {LAST}"]]
    if margin:
        short = sum(days_early(row) < margin for row in rows if row["date"])
        lines.append([f"Margin: {margin} day{'s' * (margin > 1)}. Services with less: {short}."])
    return lines + [[""]]


def margin_options(margin):
    return ["--margin", str(margin)] if margin else []


def overdue_days(sites, rows, staff=None):
    ends = {
        (site.name, job.name): str(last_deadline(site, job, staff) + timedelta(1))
        for site in sites
        for job in site.jobs
    }
    overdue = [row for row in rows if row["status"] == "overdue"]
    ended = [{**row, "date": row["date"] or ends[row["site"], row["job"]]} for row in overdue]
    return -sum(map(days_early, ended))


def report_lines(sites, rows, rate, margin):
    """Returns the cells of each line of the report that goes with these rows of the CSV."""
    visits = visits_of(sites, rows)
    lines = [*heading_lines(rows, margin), *overdue_lines(sites, rows), [""]]
    for visit in visits:
        lines += [*visit_lines(*visit), [""]]

    return lines + totals_lines(sites, visits, rate)


def totals_lines(sites, visits, rate):
    lines = [["Site", "Visits", "Services", "Travel", "Waste", "Total"]]
    for site in sites:
        lines.append(totals_line(site.name, [visit for visit in visits if visit[0] is site], rate))

    lines.append(totals_line("All sites", visits, rate))
    return lines + [[f"Waste is the labor lost by doing jobs early, at {rate} an hour."]]


def check_report(text, expected_lines):
    printed = [re.split("  +", line.strip()) for line in text.splitlines()]
    for line, expected in zip_longest(printed, expected_lines):
        assert line == expected, f"the report has {line} in place of {expected}"


def audit(sites, rate, margin=0):
    """Checks the CSV against the rules, and then every line of the report against the CSV."""
    options = ["--rate", rate, *margin_options(margin)]
    export = run(sites, *options, "--csv", exit_code=1)  # Some jobs have to be overdue.
    report = run(sites, *options, exit_code=1)
    rows = csv_rows(export.stdout)
    check_csv(sites, rows)
    check_report(report.stdout, report_lines(sites, rows, rate, margin))

    missed = sum(row["status"] == "overdue" for row in rows)
    assert export.stderr == report.stderr == f"visits: the plan misses {missed:,} deadlines\n"
    return rows


def check_independence(sites, rows, rate):
    """A site gets the same rows in other company, and from another place in the files."""
    chosen = sites[::-4]
    export = run(chosen, "--rate", rate, "--csv", exit_code=1)
    again = csv_rows(export.stdout)
    for site in chosen:
        before, after = (
            [row for row in table if row["site"] == site.name] for table in (rows, again)
        )
        assert before == after, f"{site.name} has a different plan"


if __name__ == "__main__":
    site_count = int(sys.argv[1]) if len(sys.argv) > 1 else 60
    ordinary = [make_site(f"site {n}", rng.randint(0, 14)) for n in range(site_count)]
    check_independence(ordinary, audit(ordinary, "100.00"), "100.00")
    audit([extreme_site(), make_site("small", 8)], "87.35")
    audit([extreme_site()], "1000000000.00")
    audit([extreme_site()], "1000000000.00", margin=90)
    shut = [site_shut_at_year_end(f"site {n}") for n in range(30)]
    without_margin = overdue_days(shut, audit(shut, "100.00"))
    assert overdue_days(shut, audit(shut, "100.00", margin=5)) <= without_margin
    audit(ordinary[:12], "100.00", margin=1)
