"""Checks every line of a report against the CSV of the same plan. A line is a list of its cells."""
import re
from datetime import date
from fractions import Fraction
from itertools import zip_longest

from csv_checks import job_of
from firm import DAYS, FIRST, LAST, WEEKDAYS, clock
from rules import is_skilled, open_minutes, time_visit


def days_early(row):
    return (date.fromisoformat(row["due"]) - date.fromisoformat(row["date"])).days


def timing(row):
    days = days_early(row)
    if days == 0:
        return "on the day"
    return f"{abs(days):,} day{'s' * (abs(days) > 1)} {'early' if days > 0 else 'late'}"


def heading_lines(rows, margin):
    lines = [[f"Plan for {FIRST} to {LAST}"]]
    if margin:
        short = sum(days_early(row) < margin for row in rows if row["date"])
        lines.append([f"Margin: {margin} day{'s' * (margin > 1)}. Services with less: {short}."])
    return lines + [[""]]


def outcome(site, job, staff, row):
    if row["date"]:
        return f"planned for {row['date']}, {timing(row)}"
    if not any(job.minutes <= open_minutes(site, day) for day in DAYS):
        return f"not planned: the site is never open for {job.minutes} min"
    if staff:
        skilled = [person for person in staff if is_skilled(person, job)]
        if not skilled:
            return "not planned: nobody has all its skills"
        if not any(time_visit(site, one, day, job.minutes) for one in skilled for day in DAYS):
            return "not planned: nobody's hours fit it"
    return "not planned: no room in the rest of the year"


def overdue_lines(sites, staff, rows):
    overdue = [row for row in rows if row["status"] == "overdue"]
    lines = [
        [site.name, job.name, f"due {row['due']}", outcome(site, job, staff, row)]
        for site in sites
        for job in site.jobs
        for row in overdue
        if (row["site"], row["job"]) == (site.name, job.name)
    ]
    return [["OVERDUE"], *sorted(lines, key=lambda line: line[2])]


def visit_lines(visit):
    site, day, rows = visit.site, visit.day, visit.rows
    yield [f"{WEEKDAYS[day.weekday()]} {day}", f"{rows[0]['starts']}-{rows[-1]['ends']}", site.name]
    if visit.person:
        yield [f"Person: {visit.person.name}, out {clock(visit.leaves)}-{clock(visit.returns)}"]
    yield [f"Skills: {rows[0]['visit_skills'].replace(';', ',') or 'none'}"]
    for row in rows:
        minutes = job_of(site, row).minutes
        yield [row["starts"], row["job"], f"{minutes} min", f"due {row['due']}", timing(row)]


def waste_in_cents(job, row, rate):
    labor = Fraction(rate) * 100 * Fraction(job.minutes, 60)
    return int(labor * Fraction(max(days_early(row), 0), job.every) + Fraction(1, 2))


def totals_line(name, visits, rate):
    services = [(job_of(visit.site, row), row) for visit in visits for row in visit.rows]
    travel = sum(int(visit.site.trip_cost * 100) for visit in visits)
    waste = sum(waste_in_cents(job, row, rate) for job, row in services)
    amounts = [f"{cents // 100}.{cents % 100:02}" for cents in (travel, waste, travel + waste)]
    return [name, str(len(visits)), str(len(services)), *amounts]


def totals_lines(sites, visits, rate):
    lines = [["Site", "Visits", "Services", "Travel", "Waste", "Total"]]
    for site in sites:
        there = [visit for visit in visits if visit.site is site]
        lines.append(totals_line(site.name, there, rate))

    lines.append(totals_line("All sites", visits, rate))
    return lines + [[f"Waste is the labor lost by doing jobs early, at {rate} an hour."]]


def staff_lines(staff, visits):
    yield ["Person", "Visits", "Work min", "Travel min"]
    for person in staff:
        theirs = [visit for visit in visits if visit.person is person]
        travel = sum(2 * visit.site.travel for visit in theirs)
        work = sum(visit.returns - visit.leaves for visit in theirs) - travel
        yield [person.name, str(len(theirs)), str(work), str(travel)]


def report_lines(sites, staff, rows, visits, rate, margin):
    lines = [*heading_lines(rows, margin), *overdue_lines(sites, staff, rows), [""]]
    for visit in visits:
        lines += [*visit_lines(visit), [""]]

    lines += totals_lines(sites, visits, rate)
    if staff:
        lines += [[""], *staff_lines(staff, visits)]
    return lines


def check_report(text, expected_lines):
    printed = [re.split("  +", line.strip()) for line in text.splitlines()]
    for line, expected in zip_longest(printed, expected_lines):
        assert line == expected, f"the report has {line} in place of {expected}"
