#!/usr/bin/env python3
"""Plans for made-up people with the built program, and checks all that it prints, as audit.py does.

Each visit's times are worked out again, from just who does which jobs on which day.
"""
import random
from collections import defaultdict, namedtuple
from datetime import date, timedelta

import audit
from firm import DAYS, FIRST, LAST, Person, clock
from program import csv_rows, run
from rules import is_skilled, time_visit

Visit = namedtuple("Visit", "day starts site person leaves returns rows")  # Positions, not names.

rng = random.Random(1)
reasons_seen = set()


def make_person(name):
    hours = {
        weekday: (rng.choice([420, 480, 600]), rng.choice([780, 1080]))
        for weekday in rng.sample(range(7), rng.choice([3, 5, 7]))
    }
    leaves = FIRST + timedelta(rng.randint(-10, 365))
    skills = [skill.upper() for skill in rng.sample(audit.SKILLS, rng.randint(1, 3))]
    return Person(name, skills, hours, (leaves, leaves + timedelta(rng.randint(0, 60))))


def check_visit(site, person, starts, rows):
    jobs = [audit.job_of(site, row) for row in rows]
    assert jobs == [job for job in site.jobs if job in jobs], rows
    skills = "; ".join(sorted({skill for job in jobs for skill in job.skills}))
    for job, row in zip(jobs, rows):
        assert is_skilled(person, job) and row["visit_skills"] == skills, row
        assert row["starts"] == clock(starts), row
        starts += job.minutes


def checked_visits(sites, staff, rows):
    """Returns the visits in the order in which they should be printed."""
    site_at = {site.name: index for index, site in enumerate(sites)}
    person_at = {person.name: index for index, person in enumerate(staff)}
    routes = defaultdict(lambda: defaultdict(list))
    for row in rows:
        assert bool(row["date"]) == bool(row["person"]), row
        if row["date"]:
            day = date.fromisoformat(row["date"])
            routes[day, person_at[row["person"]]][site_at[row["site"]]].append(row)

    visits = []
    for (day, who), route in routes.items():
        assert FIRST <= day <= LAST, route
        back_at = 0
        for at in sorted(route, key=lambda at: (sum(sites[at].hours[day.weekday()]) / 2, at)):
            site, minutes = sites[at], sum(audit.job_of(sites[at], row).minutes for row in route[at])
            times = time_visit(site, staff[who], day, minutes, back_at)
            assert times, route
            leaves, back_at = times
            check_visit(site, staff[who], leaves + site.travel, route[at])
            visits.append(Visit(day, leaves + site.travel, at, who, leaves, back_at, route[at]))

    return sorted(visits)


def outcome(staff, site, job, row):
    text = audit.outcome(site, job, row)
    skilled = [person for person in staff if is_skilled(person, job)]
    if "no room" in text and not skilled:
        text = "not planned: nobody has all its skills"
    elif "no room" in text:
        if not any(time_visit(site, person, day, job.minutes) for person in skilled for day in DAYS):
            text = "not planned: nobody's hours fit it"

    reasons_seen.add(text.split(" for ")[0])
    return text


def report_lines(sites, staff, rows, visits, rate, margin):
    overdue = audit.overdue_lines(sites, rows, lambda *missed: outcome(staff, *missed))
    lines = [*audit.heading_lines(rows, margin), *overdue, [""]]
    for visit in visits:
        heading, *rest = audit.visit_lines(sites[visit.site], visit.day, visit.rows)
        out = f"Person: {staff[visit.person].name}, out {clock(visit.leaves)}-{clock(visit.returns)}"
        lines += [heading, [out], *rest, [""]]

    lines += audit.totals_lines(sites, [(sites[v.site], v.day, v.rows) for v in visits], rate)
    lines += [[""], ["Person", "Visits", "Work min", "Travel min"]]
    for who, person in enumerate(staff):
        theirs = [visit for visit in visits if visit.person == who]
        travel = sum(2 * sites[visit.site].travel for visit in theirs)
        work = sum(visit.returns - visit.leaves for visit in theirs) - travel
        lines.append([person.name, str(len(theirs)), str(work), str(travel)])
    return lines


def audit_with_staff(sites, staff, rate, margin=0):
    """The CSV and the report come from two runs, so this also checks that they get the same plan."""
    options = ["--rate", rate, *audit.margin_options(margin)]
    export = run(sites, *options, "--csv", exit_code=1, staff=staff)
    report = run(sites, *options, exit_code=1, staff=staff)
    rows = csv_rows(export.stdout)
    audit.check_jobs(sites, rows, staff)
    visits = checked_visits(sites, staff, rows)
    undone = [row for row in rows if not row["date"]]
    assert rows == undone + [row for visit in visits for row in visit.rows]
    audit.check_report(report.stdout, report_lines(sites, staff, rows, visits, rate, margin))

    missed = sum(row["status"] == "overdue" for row in rows)
    assert export.stderr == report.stderr == f"visits: the plan misses {missed:,} deadlines\n"
    return audit.overdue_days(sites, rows, staff)


ordinary = [audit.make_site(f"site {n}", rng.randint(0, 8)) for n in range(10)]
ordinary += [audit.site_shut_at_year_end(f"shut {n}") for n in range(5)]
ordinary = [site._replace(travel=rng.choice([0, 10, 25, 60, 60, 1440])) for site in ordinary]
people = [make_person(f"person {n}") for n in range(3)]
without_margin = audit_with_staff(ordinary, people, "100.00")
assert len(reasons_seen) == 5, reasons_seen
assert audit_with_staff(ordinary, people, "100.00", margin=5) <= without_margin

# Each of these people is away over the year's end, the last for longer than deadlines count.
on_leave = [
    person._replace(closed=(LAST - timedelta(10), LAST + timedelta(days)))
    for person, days in zip(people, [12, 40, 200])
]
audit_with_staff(ordinary[5:], on_leave, "100.00")

tireless = Person("tireless", [], dict.fromkeys(range(7), (0, 1440)), (LAST, LAST))
people = [tireless, make_person("other")]
for margin in [0, 90]:
    audit_with_staff([audit.extreme_site()], people, "1000000000.00", margin)
