#!/usr/bin/env python3
"""Plans for made-up people with the built program, and checks what it prints, as audit.py does."""
import random
from datetime import timedelta

from auditing import audit, overdue_days
from firm import LAST, Person
from made_up import extreme_site, site_shut_at_year_end, varied_person, varied_site
from report_checks import overdue_lines

# With these seeds, the first plan has every outcome that an overdue job can have.
rng, site_rng = random.Random(1), random.Random(1)
ordinary = [varied_site(site_rng, f"site {n}", rng.randint(0, 8)) for n in range(10)]
ordinary += [site_shut_at_year_end(site_rng, f"shut {n}") for n in range(5)]
ordinary = [site._replace(travel=rng.choice([0, 10, 25, 60, 60, 1440])) for site in ordinary]
people = [varied_person(rng, f"person {n}") for n in range(3)]

rows = audit(ordinary, "100.00", staff=people)
outcomes = {line[-1].split(" for ")[0] for line in overdue_lines(ordinary, people, rows)[1:]}
assert len(outcomes) == 5, outcomes

with_margin = audit(ordinary, "100.00", margin=5, staff=people)
assert overdue_days(ordinary, with_margin, people) <= overdue_days(ordinary, rows, people)

# Each of these people is away over the year's end, the last for longer than deadlines count.
on_leave = [
    person._replace(closed=(LAST - timedelta(10), LAST + timedelta(days)))
    for person, days in zip(people, [12, 40, 200])
]
audit(ordinary[5:], "100.00", staff=on_leave)

tireless = Person("tireless", [], dict.fromkeys(range(7), (0, 1440)), (LAST, LAST))
people = [tireless, varied_person(rng, "other")]
for margin in [0, 90]:
    audit([extreme_site()], "1000000000.00", margin, staff=people)
