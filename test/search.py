#!/usr/bin/env python3
"""Checks how good the built program's plans are, at sites too large to try every plan."""
import random

from made_up import site_with_room
from program import cost_on_time

# Each ceiling is 1% above what the search found when this was written, so that it may be tuned but
# not weakened. Another seed moves a total by up to 0.7%, and a tenth of the rounds by up to 7%.
for seed, (name, job_counts, minutes_a_day, ceiling) in enumerate([
    ("ordinary sites", list(range(6, 21)), 480, 140_200),
    ("sites with short hours", [10, 15, 20, 30], 180, 87_800),
    ("a large site", [110], 480, 15_070),
]):
    rng = random.Random(seed)
    sites = [site_with_room(rng, f"site {count}", count, minutes_a_day) for count in job_counts]
    cost = cost_on_time(sites)
    assert cost <= ceiling, f"a year at {name} costs {cost}, which is above {ceiling}"
