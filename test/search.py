#!/usr/bin/env python3
"""Checks how good the built program's plans are, at sites too large to try every plan."""
import random
from datetime import date, timedelta
from decimal import Decimal

from program import DAYS, FIRST, Job, Site, open_minutes, run

CHRISTMAS = (date(2027, 12, 24), date(2028, 1, 2))


def weekday_site(name, trip_cost, minutes_a_day):
    return Site(name, trip_cost, dict.fromkeys(range(5), (540, 540 + minutes_a_day)), CHRISTMAS, [])


def book_on_time(rng, job, room):
    """Takes random dates that meet all of the job's deadlines out of `room`, if it finds some."""
    due, booked = (job.last_done - FIRST).days + job.every, []
    while due < len(DAYS):
        allowed = range(max(due - job.early, 0), due + 1)
        window = [day for day in allowed if room[day] >= job.minutes]
        if not window:
            return False
        booked.append(rng.choice(window))
        due = booked[-1] + job.every

    for day in booked:
        room[day] -= job.minutes
    return True


def site_with_room(rng, name, job_count, minutes_a_day):
    """Returns a site that's built around a plan in which nothing is overdue."""
    site = weekday_site(name, rng.randint(50, 400), minutes_a_day)
    room = [open_minutes(site, day) for day in DAYS]
    while len(site.jobs) < job_count:
        every = rng.choice([14, 30, 30, 60, 90, 90, 180, 365])
        last_done = FIRST - timedelta(rng.randint(1, every))
        early, minutes = rng.randint(2, every // 3), rng.choice([30, 60, 90, 120, 180])
        job = Job(f"job {len(site.jobs)}", last_done, every, early, minutes, [])
        if book_on_time(rng, job, room):
            site.jobs.append(job)
    return site


def total_cost(sites):
    """Fails if the plan misses any deadline."""
    report = run(sites, exit_code=0).stdout
    assert "Nothing is overdue." in report
    return Decimal(report.splitlines()[-2].split()[-1])


# Each ceiling is 1% above what the search found when this was written, so that it may be tuned but
# not weakened. Another seed moves a total by up to 0.7%, and a tenth of the rounds by up to 7%.
for seed, (name, job_counts, minutes_a_day, ceiling) in enumerate([
    ("ordinary sites", list(range(6, 21)), 480, 140_200),
    ("sites with short hours", [10, 15, 20, 30], 180, 87_800),
    ("a large site", [110], 480, 15_070),
]):
    rng = random.Random(seed)
    cost = total_cost([site_with_room(rng, f"site {count}", count, minutes_a_day) for count in job_counts])
    assert cost <= ceiling, f"a year at {name} costs {cost}, which is above {ceiling}"
