#!/usr/bin/env python3
"""Times plans for people. Run it alone, in an empty folder, with the built program in PROGRAM."""
import random
import sys
import time
from pathlib import Path

sys.path.insert(0, str(Path(__file__).resolve().parent.parent / "test"))
from made_up import lopsided_firm, ordinary_sites, ordinary_staff
from program import run

LONG_JOBS = (240, 300, 360)


def check_time(name, sites, staff, margin, exit_code, max_seconds):
    began = time.monotonic()
    run(sites, "--margin", str(margin), exit_code=exit_code, staff=staff)
    seconds = time.monotonic() - began
    print(f"{name}, margin {margin}: {seconds:.0f} s", flush=True)
    assert max_seconds is None or seconds < max_seconds


for margin in [0, 3]:
    check_time("40 sites, most jobs at one", *lopsided_firm(), margin, 1, 30)

for name, site_count, jobs_each, people, options, exit_code, max_seconds in [
    ("40 sites, 4 people", 40, 6, 4, {}, 0, 30),
    ("40 sites, 4 overworked people", 40, 6, 4, {"lengths": LONG_JOBS}, 1, 30),
    ("500 sites, 50 people", 500, 7, 50, {}, 0, None),
    ("500 sites, 10 overworked people", 500, 7, 10, {}, 1, None),
]:
    rng = random.Random(0)
    sites, staff = ordinary_sites(rng, site_count, jobs_each, **options), ordinary_staff(rng, people)
    for margin in [0, 14]:
        check_time(name, sites, staff, margin, exit_code, max_seconds)
