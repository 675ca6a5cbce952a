#!/usr/bin/env python3
"""Checks that every service gets the margin, where there's barely enough room for that.

The search isn't sure to find room at every such site or firm, so the seeds are fixed. With these,
the search for a cheap plan doesn't find it by itself.
"""
import random

from made_up import firm_with_room, site_with_room
from program import run

MARGIN = 3


def eased(site):
    """Puts each deadline back, so that the plan that the site was built around has the margin."""
    jobs = [job._replace(every=job.every + MARGIN, early=job.early + MARGIN) for job in site.jobs]
    return site._replace(jobs=jobs)


def check(sites, staff=None):
    for rate in ["0", "100"]:
        options = ["--margin", str(MARGIN), "--rate", rate]
        report = run([eased(site) for site in sites], *options, exit_code=0, staff=staff).stdout
        line = report.splitlines()[1]
        assert line == f"Margin: {MARGIN} days. Services with less: 0.", (line, rate)


rng = random.Random(3)
check([
    site_with_room(rng, f"site {count}", count, minutes_a_day=180, days_a_week=1)
    for count in range(16, 36)
])
for seed in [3, 5]:
    check(*firm_with_room(random.Random(seed), 8, 48))
