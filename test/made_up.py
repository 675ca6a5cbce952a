"""Makes up sites, jobs and people. Each function that draws them is given an `rng`."""
from datetime import date, timedelta
from decimal import Decimal

from firm import DAYS, FIRST, LAST, Job, Person, Site
from rules import last_deadline, open_minutes

CHRISTMAS = (date(2027, 12, 24), date(2028, 1, 2))
SKILLS = ["backup", "heights", "network", "power"]


def weekday_site(name, trip_cost, minutes_a_day, days_a_week=5):
    hours = dict.fromkeys(range(days_a_week), (540, 540 + minutes_a_day))
    return Site(name, trip_cost, hours, CHRISTMAS, [])


def book_on_time(rng, job, last_due, room):
    """Takes random dates that meet the deadlines up to `last_due` out of `room`, if it finds some."""
    due, booked = (job.last_done - FIRST).days + job.every, []
    while due <= (last_due - FIRST).days:
        allowed = range(max(due - job.early, 0), min(due + 1, len(DAYS)))
        window = [day for day in allowed if room[day] >= job.minutes]
        if not window:
            return False
        booked.append(rng.choice(window))
        due = booked[-1] + job.every

    for day in booked:
        room[day] -= job.minutes
    return True


def site_with_room(rng, name, job_count, minutes_a_day, days_a_week=5):
    """Returns a site that's built around a plan in which nothing is overdue."""
    site = weekday_site(name, rng.randint(50, 400), minutes_a_day, days_a_week)
    room = [open_minutes(site, day) for day in DAYS]
    while len(site.jobs) < job_count:
        every = rng.choice([14, 30, 30, 60, 90, 90, 180, 365])
        last_done = FIRST - timedelta(rng.randint(1, every))
        early, minutes = rng.randint(2, every // 3), rng.choice([30, 60, 90, 120, 180])
        job = Job(f"job {len(site.jobs)}", last_done, every, early, minutes, [])
        if book_on_time(rng, job, last_deadline(site, job), room):
            site.jobs.append(job)
    return site


def ordinary_sites(rng, count, jobs_each, lengths=(30, 45, 60, 90, 120)):
    sites = []
    for number in range(count):
        site = weekday_site(f"site {number}", rng.randint(40, 320), rng.choice([360, 480]))
        for job in range(jobs_each):
            every = rng.choice([30, 60, 90, 90, 180, 365])
            last_done = FIRST - timedelta(rng.randint(1, every - 3))
            early = rng.randint(every // 6, every // 3)
            skills, minutes = rng.sample(SKILLS, rng.randint(0, 2)), rng.choice(lengths)
            site.jobs.append(Job(f"job {job}", last_done, every, early, minutes, skills))
        sites.append(site._replace(travel=rng.choice([15, 20, 30, 45, 60])))
    return sites


def ordinary_staff(rng, count):
    """Every fourth person has all the skills, and each is away for two weeks."""
    staff = []
    for number in range(count):
        skills = SKILLS if number % 4 == 0 else rng.sample(SKILLS, rng.randint(2, 3))
        leaves = FIRST + timedelta(rng.randint(20, 330))
        hours = dict.fromkeys(range(5), (480, 1020))
        staff.append(Person(f"person {number}", skills, hours, (leaves, leaves + timedelta(13))))
    return staff


def lopsided_firm():
    """Returns 40 sites and 4 people. One site has 201 of the 240 jobs, and 20 begin overdue."""
    sites = [weekday_site(f"site {n}", 100, 480)._replace(travel=30) for n in range(40)]
    for n in range(240):
        every = [30, 60, 90, 180, 365][n % 5]
        last_done = FIRST - timedelta(n * 37 % (every + 11))
        job = Job(f"job {n}", last_done, every, every // 4, 30 * (1 + n % 4), [])
        sites[0 if n < 201 else 1 + n % 39].jobs.append(job)
    hours = dict.fromkeys(range(5), (480, 1020))
    return sites, [Person(f"person {n}", [], hours, CHRISTMAS) for n in range(4)]


def firm_with_room(rng, site_count, job_count):
    """Returns sites, and two people who work Monday mornings and can keep every deadline.

    Only the first has every skill. The plan that they're built around gives each job its own trip.
    """
    sites = [
        weekday_site(f"site {n}", rng.randint(50, 400), 480)._replace(travel=rng.choice([10, 20]))
        for n in range(site_count)
    ]
    staff = [
        Person(name, skills, {0: (540, 840)}, CHRISTMAS)
        for name, skills in [("Ann", SKILLS), ("Bo", SKILLS[:2])]
    ]
    rooms = [[open_minutes(person, day) for day in DAYS] for person in staff]
    booked = 0
    while booked < job_count:
        site, who = rng.choice(sites), rng.randrange(2)
        every = rng.choice([14, 30, 30, 60, 90, 90, 180, 365])
        last_done = FIRST - timedelta(rng.randint(1, every))
        early, minutes = rng.randint(2, every // 3), rng.choice([60, 90, 120, 180])
        skills = rng.sample(staff[who].skills, 1)
        job = Job(f"job {booked}", last_done, every, early, minutes, skills)
        with_travel = job._replace(minutes=minutes + 2 * site.travel)
        if book_on_time(rng, with_travel, last_deadline(site, job, staff), rooms[who]):
            site.jobs.append(job)
            booked += 1
    return sites, staff


def varied_job(rng, number):
    every = rng.choice([7, 30, 30, 60, 90, 90, 180, 365, 730])
    last_done = FIRST - timedelta(rng.randint(0, every + 5))
    minutes = rng.choice([5, 30, 45, 60, 120, 240, 600])
    skills = rng.sample(SKILLS, rng.randint(0, 2))
    return Job(f"job {number}", last_done, every, rng.randint(0, every // 2), minutes, skills)


def varied_site(rng, name, job_count):
    """Returns a site with any hours and closure, which often has too little room."""
    hours = {
        weekday: (rng.choice([420, 540]), rng.choice([720, 1020]))
        for weekday in rng.sample(range(7), rng.choice([1, 5, 5, 7]))
    }
    shuts = FIRST + timedelta(rng.randint(-10, 365))
    closed = (shuts, shuts + timedelta(rng.randint(0, 40)))
    trip_cost = rng.randint(0, 400) + Decimal(job_count) / 100
    return Site(name, trip_cost, hours, closed, [varied_job(rng, n) for n in range(job_count)])


def site_shut_at_year_end(rng, name):
    shuts = LAST + timedelta(rng.randint(-20, 3))
    closed = (shuts, shuts + timedelta(rng.choice([3, 20, 40, 90, 200])))
    return varied_site(rng, name, rng.randint(1, 4))._replace(closed=closed)


def extreme_site():
    jobs = [
        Job("all day, every day", FIRST, 1, 0, 1440, []),
        Job("ancient", date(1, 1, 1), 1, 0, 1, []),
        Job("long cycle", date(1, 1, 1), 740_200, 740_199, 1440, []),
        Job("longest cycle", FIRST, 3_652_424, 3_652_423, 1440, []),
        Job("endless", FIRST, 1, 0, 2**63 - 1, []),
    ]
    return Site("extreme", 10**9, dict.fromkeys(range(7), (0, 1440)), (LAST, LAST), jobs)


def varied_person(rng, name):
    hours = {
        weekday: (rng.choice([420, 480, 600]), rng.choice([780, 1080]))
        for weekday in rng.sample(range(7), rng.choice([3, 5, 7]))
    }
    leaves = FIRST + timedelta(rng.randint(-10, 365))
    skills = [skill.upper() for skill in rng.sample(SKILLS, rng.randint(1, 3))]
    return Person(name, skills, hours, (leaves, leaves + timedelta(rng.randint(0, 60))))
