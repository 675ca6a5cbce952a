#!/usr/bin/env python3
"""Plans many made-up sites with the built program, and checks what it prints against SPEC.md.

An argument sets the number of ordinary sites.
"""
import random
import sys

from auditing import audit, overdue_days
from made_up import extreme_site, site_shut_at_year_end, varied_site
from program import csv_rows, run


def check_independence(sites, rows, rate):
    """A site gets the same rows in other company, and from another place in the files."""
    chosen = sites[::-4]
    export = run(chosen, "--rate", rate, "--csv", exit_code=1)
    again = csv_rows(export.stdout)
    for site in chosen:
        before, after = (
            [row for row in table if row["site"] == site.name] for table in (rows, again)
        )
        assert before == after, f"{site.name} has a different plan"


rng = random.Random(1)
site_count = int(sys.argv[1]) if len(sys.argv) > 1 else 60
ordinary = [varied_site(rng, f"site {n}", rng.randint(0, 14)) for n in range(site_count)]
check_independence(ordinary, audit(ordinary, "100.00"), "100.00")

audit([extreme_site(), varied_site(rng, "small", 8)], "87.35")
audit([extreme_site()], "1000000000.00")
audit([extreme_site()], "1000000000.00", margin=90)

shut = [site_shut_at_year_end(rng, f"site {n}") for n in range(30)]
without_margin = overdue_days(shut, audit(shut, "100.00"))
assert overdue_days(shut, audit(shut, "100.00", margin=5)) <= without_margin
audit(ordinary[:12], "100.00", margin=1)
