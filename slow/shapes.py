#!/usr/bin/env python3
"""Checks that 40 sites, 240 jobs and 4 people take under half a minute, whatever the firm's shape.

Run it as you would times.py. An argument sets the number of firms.
"""
import random
import sys
import time
from datetime import timedelta
from pathlib import Path

sys.path.insert(0, str(Path(__file__).resolve().parent.parent / "test"))
from firm import FIRST, Job
from made_up import SKILLS, ordinary_sites, ordinary_staff
from program import run

CYCLES = [(30, 60, 90, 180, 365), (1, 7, 14, 30), (7, 30, 90, 365), (180, 365)]
LENGTHS = [(5, 10, 20), (30, 60, 90, 120), (120, 240, 300)]
LARGE_SITES = [1, 2, 3, 5, 40] * 4 + [10, 20, 30] * 2


def draw_firm(rng, large_sites):
    """Each site gets a job, and the first few share the other 200. Some jobs begin overdue."""
    cycles, lengths, overdue = rng.choice(CYCLES), rng.choice(LENGTHS), rng.choice([0.1, 0.4])
    sites = ordinary_sites(rng, 40, 0)
    for n in range(240):
        every = rng.choice(cycles)
        days_ago = every + rng.randint(1, 10) if rng.random() < overdue else rng.randint(0, every)
        early, skills = rng.randint(0, every // 2), rng.sample(SKILLS, rng.randint(0, 1))
        last_done = FIRST - timedelta(days_ago)
        job = Job(f"job {n}", last_done, every, early, rng.choice(lengths), skills)
        sites[n if n < 40 else n % large_sites].jobs.append(job)
    return sites, f"{large_sites} large sites, every {cycles} days, {lengths} minutes"


too_slow = []
for seed in range(int(sys.argv[1]) if len(sys.argv) > 1 else len(LARGE_SITES)):
    rng = random.Random(seed)
    sites, shape = draw_firm(rng, large_sites=LARGE_SITES[seed % len(LARGE_SITES)])
    staff = ordinary_staff(rng, 4)
    for margin in [0, rng.choice([1, 3, 14, 90])]:
        began = time.monotonic()
        run(sites, "--margin", str(margin), exit_code=1, staff=staff)
        seconds = time.monotonic() - began
        print(f"{shape}, margin {margin}: {seconds:.0f} s", flush=True)
        if seconds >= 30:
            too_slow.append((seed, margin))

assert not too_slow, f"these seeds and margins took too long: {too_slow}"
