"""Makes up sites that are known to have room for all of their jobs."""
from datetime import date, timedelta

from program import DAYS, FIRST, Job, Site, last_deadline, open_minutes

CHRISTMAS = (date(2027, 12, 24), date(2028, 1, 2))


def weekday_site(name, trip_cost, minutes_a_day, days_a_week=5):
    hours = dict.fromkeys(range(days_a_week), (540, 540 + minutes_a_day))
    return Site(name, trip_cost, hours, CHRISTMAS, [])


def book_on_time(rng, site, job, room):
    """Takes random dates that meet all of the job's deadlines out of `room`, if it finds some."""
    due, booked = (job.last_done - FIRST).days + job.every, []
    while due <= (last_deadline(site) - FIRST).days:
        allowed = range(max(due - job.early, 0), min(due + 1, len(DAYS)))
        window = [day for day in allowed if room[day] >= job.minutes]
        if not window:
            return False
        booked.append(rng.choice(window))
        due = booked[-1] + job.every

    for day in booked:
        room[day] -= job.minutes
    return True


def site_with_room(rng, name, job_count, minutes_a_day, days_a_week=5):
    """Returns a site that's built around a plan in which nothing is overdue."""
    site = weekday_site(name, rng.randint(50, 400), minutes_a_day, days_a_week)
    room = [open_minutes(site, day) for day in DAYS]
    while len(site.jobs) < job_count:
        every = rng.choice([14, 30, 30, 60, 90, 90, 180, 365])
        last_done = FIRST - timedelta(rng.randint(1, every))
        early, minutes = rng.randint(2, every // 3), rng.choice([30, 60, 90, 120, 180])
        job = Job(f"job {len(site.jobs)}", last_done, every, early, minutes, [])
        if book_on_time(rng, site, job, room):
            site.jobs.append(job)
    return site
