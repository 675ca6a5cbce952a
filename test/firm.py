"""The sites, jobs and people that the scripts plan for, and the year that they plan."""
from collections import namedtuple
from datetime import date, timedelta

FIRST, LAST = date(2027, 6, 1), date(2028, 5, 31)  # This year has a leap day.
DAYS = [FIRST + timedelta(step) for step in range(366)]
WEEKDAYS = ["Mon", "Tue", "Wed", "Thu", "Fri", "Sat", "Sun"]

Site = namedtuple("Site", "name trip_cost hours closed jobs travel", defaults=[0])
Person = namedtuple("Person", "name skills hours closed")  # `closed` is when they're away.
Job = namedtuple("Job", "name last_done every early minutes skills")


def clock(minute):
    return f"{minute // 60:02}:{minute % 60:02}"
