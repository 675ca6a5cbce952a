#!/usr/bin/env python3
"""Checks how good the built program's plans for people are, at firms too large to try every plan."""
import random
from decimal import Decimal

from firm import Person
from made_up import CHRISTMAS, SKILLS, firm_with_room, ordinary_sites, ordinary_staff
from made_up import site_with_room
from program import cost_on_time

rng = random.Random(0)
sites = ordinary_sites(rng, 40, 6)
apart = cost_on_time(sites)

# Those who come first in the file can't do every visit, but somebody always can.
plenty = ordinary_staff(rng, 4)
long_days = dict.fromkeys(range(5), (420, 1140))
plenty += [Person(f"extra {n}", SKILLS, long_days, CHRISTMAS) for n in range(12)]
cost = cost_on_time(sites, staff=plenty)
assert cost <= apart * Decimal("1.01"), f"people to spare raise the cost from {apart} to {cost}"

apart, cost = (cost_on_time(sites, "--margin", "3", staff=staff) for staff in (None, plenty))
assert cost <= apart * Decimal("1.01"), f"with a margin, they raise it from {apart} to {cost}"

# As in search.py, the ceiling is 1% above what the search found when this was written.
cost = cost_on_time(sites, staff=plenty[:4])
assert cost <= 104_170, f"a year with four people costs {cost}"

# The search isn't sure to find room at every such firm, so the seed is fixed.
for job_count in [30, 36, 42]:
    sites, staff = firm_with_room(rng, 8, job_count)
    for rate in ["0", "100", "1000"]:
        cost_on_time(sites, "--rate", rate, staff=staff)

# A large site's own search stops early here, so it's the search for people that has to find room.
for job_count in [20, 26, 32, 34]:
    site = site_with_room(rng, "crowded", job_count, minutes_a_day=180, days_a_week=1)
    cost_on_time([site], staff=plenty[-1:])

sites = ordinary_sites(rng, 2, 30)
apart, cost = (cost_on_time(sites, staff=staff) for staff in (None, plenty))
assert cost <= apart * Decimal("1.01"), f"at large sites, they raise it from {apart} to {cost}"
