"""Checks the CSV of a plan against the rules, and works out its visits from the rows."""
from collections import defaultdict, namedtuple
from datetime import date, timedelta

from firm import DAYS, FIRST, LAST, clock
from rules import is_skilled, last_deadline, time_visit

# `starts`, `leaves` and `returns` are minutes. The last three fields are None without staff.
Visit = namedtuple("Visit", "site day starts rows person leaves returns", defaults=[None] * 3)


def minute_of(text):
    return int(text[:2]) * 60 + int(text[3:])


def job_of(site, row):
    return next(job for job in site.jobs if job.name == row["job"])


def check_job(site, job, rows, staff):
    previous = job.last_done
    for row in rows:
        if not row["date"]:
            continue
        day, due = date.fromisoformat(row["date"]), previous + timedelta(job.every)
        assert previous < day and row["due"] == str(due), row
        assert (due - day).days <= job.early, row
        assert (row["status"] == "overdue") == ((day - previous).days > job.every), row
        assert (row["status"] == "early") == (day < due), row
        assert (row["status"] == "on time") == (day == due), row
        assert minute_of(row["ends"]) - minute_of(row["starts"]) == job.minutes, row
        previous = day

    undone = [(row["due"], row["status"]) for row in rows if not row["date"]]
    is_left_overdue = (last_deadline(site, job, staff) - previous).days >= job.every
    expected = [(str(previous + timedelta(job.every)), "overdue")] if is_left_overdue else []
    assert undone == expected, (job, undone)


def check_jobs(sites, rows, staff):
    by_job = defaultdict(list)
    for row in rows:
        by_job[row["site"], row["job"]].append(row)

    for site in sites:
        for job in site.jobs:
            check_job(site, job, by_job.pop((site.name, job.name), []), staff)

    assert not by_job, by_job


def check_lined_up(visit):
    """The jobs follow each other in the file's order, and each row lists all of their skills."""
    jobs = [job_of(visit.site, row) for row in visit.rows]
    assert jobs == [job for job in visit.site.jobs if job in jobs], visit.rows
    skills = "; ".join(sorted({skill for job in jobs for skill in job.skills}))
    starts = visit.starts
    for job, row in zip(jobs, visit.rows):
        assert row["starts"] == clock(starts) and row["visit_skills"] == skills, row
        starts += job.minutes


def site_visit(site, day, rows):
    assert FIRST <= day <= LAST and not site.closed[0] <= day <= site.closed[1], rows
    opens, closes = site.hours[day.weekday()]
    assert all(minute_of(row["ends"]) <= closes for row in rows), rows
    return Visit(site, day, opens, rows)


def site_visits(sites, rows):
    """Without staff, a site has one visit a day, which starts when it opens."""
    by_visit = defaultdict(list)
    for row in rows:
        if row["date"]:
            by_visit[row["site"], date.fromisoformat(row["date"])].append(row)

    visits = [
        site_visit(site, day, by_visit[site.name, day])
        for site in sites
        for day in DAYS
        if (site.name, day) in by_visit
    ]
    assert len(visits) == len(by_visit)
    return sorted(visits, key=lambda visit: (visit.day, visit.starts))


def staff_visits(sites, staff, rows):
    """Works out each visit's times again, from just who does which jobs on which day."""
    site_at = {site.name: index for index, site in enumerate(sites)}
    person_at = {person.name: index for index, person in enumerate(staff)}
    routes = defaultdict(lambda: defaultdict(list))
    for row in rows:
        assert bool(row["date"]) == bool(row["person"]), row
        if row["date"]:
            day = date.fromisoformat(row["date"])
            routes[day, person_at[row["person"]]][site_at[row["site"]]].append(row)

    visits = {}
    for (day, who), route in routes.items():
        assert FIRST <= day <= LAST, route
        person, back_at = staff[who], 0
        for at in sorted(route, key=lambda at: (sum(sites[at].hours[day.weekday()]) / 2, at)):
            site, jobs = sites[at], [job_of(sites[at], row) for row in route[at]]
            assert all(is_skilled(person, job) for job in jobs), route[at]
            times = time_visit(site, person, day, sum(job.minutes for job in jobs), back_at)
            assert times, route
            leaves, back_at = times
            visit = Visit(site, day, leaves + site.travel, route[at], person, leaves, back_at)
            visits[day, visit.starts, at, who] = visit

    return [visits[key] for key in sorted(visits)]


def checked_visits(sites, staff, rows):
    """Checks all the rows, and returns the visits in the order in which they should be printed."""
    check_jobs(sites, rows, staff)
    visits = staff_visits(sites, staff, rows) if staff else site_visits(sites, rows)
    for visit in visits:
        check_lined_up(visit)

    undone = [row for row in rows if not row["date"]]
    assert rows == undone + [row for visit in visits for row in visit.rows]
    return visits
