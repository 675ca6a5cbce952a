#!/usr/bin/env python3
"""Checks that no price makes a job overdue, at sites that have barely enough room for their jobs.

The search isn't sure to find room at every such site, so the seed is fixed.
"""
import random

from made_up import site_with_room
from program import run

rng = random.Random(0)
sites = [
    site_with_room(rng, f"site {count}", count, minutes_a_day=180, days_a_week=1)
    for count in range(16, 36)
]
for rate in ["0", "100", "1000"]:
    assert "Nothing is overdue." in run(sites, "--rate", rate, exit_code=0).stdout
