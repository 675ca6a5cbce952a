"""The scripts' own model of when a job can be done. It shares nothing with the program."""
from datetime import timedelta

from firm import LAST


def open_minutes(site, day):
    if site.closed[0] <= day <= site.closed[1] or day.weekday() not in site.hours:
        return 0
    opens, closes = site.hours[day.weekday()]
    return closes - opens


def is_skilled(person, job):
    return set(job.skills) <= {skill.lower() for skill in person.skills}


def time_visit(site, person, day, minutes, back_at=0):
    """Returns when the person leaves and gets back, or None if the visit doesn't fit."""
    if not open_minutes(site, day) or not open_minutes(person, day):
        return None
    opens, closes = site.hours[day.weekday()]
    arrives, goes_home = person.hours[day.weekday()]
    leaves = max(back_at, arrives, opens - site.travel)
    ends = leaves + site.travel + minutes
    fits = ends <= closes and ends + site.travel <= goes_home
    return (leaves, ends + site.travel) if fits else None


def could_be_done(site, job, staff, day):
    if not staff:
        return job.minutes <= open_minutes(site, day)
    return any(is_skilled(one, job) and time_visit(site, one, day, job.minutes) for one in staff)


def last_deadline(site, job, staff=None):
    """Returns the day before the job could first be done after the year, up to 90 days on."""
    day = LAST
    while (day - LAST).days < 90 and not could_be_done(site, job, staff, day + timedelta(1)):
        day += timedelta(1)
    return day
