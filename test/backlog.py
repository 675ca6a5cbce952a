#!/usr/bin/env python3
"""Checks that clearing a backlog a little sooner doesn't scatter the rest of the year's work."""
import random
from datetime import timedelta

from firm import FIRST, Job
from made_up import weekday_site
from program import run, total_cost

rng = random.Random(2)
site = weekday_site("backlog", 300, 480)
for number in range(400):
    every = rng.choice([60, 90, 180, 365, 365])
    days_ago = every + rng.randint(0, 9) if rng.random() < 0.3 else rng.randint(1, every)
    early, minutes = rng.randint(4, every // 3), rng.choice([10, 20, 45])
    site.jobs.append(Job(f"job {number}", FIRST - timedelta(days_ago), every, early, minutes, []))

# As in search.py, each ceiling is 1% above what the search found when this was written.
report = run([site], exit_code=1).stdout
cost, missed = total_cost(report), report.count("planned for")
assert cost <= 25_350, f"a year that begins with a backlog costs {cost}"
assert missed <= 117, f"it misses {missed} deadlines"
