# Reviews

## 2027-01-07, at 5e31f87
One bug was found, and it's in the time that a run takes. No plan broke a rule.

### Bug: with a margin, 40 sites can take over half a minute
The input is 40 sites, 240 jobs and 4 people. One site has 201 of the jobs, and about 20 jobs are
already overdue. This Python writes the files:

    from datetime import date, timedelta
    s, j, p = (open(name + ".csv", "w") for name in ["sites", "jobs", "staff"])
    print("site,trip_cost,hours,closed,travel_minutes", file=s)
    print("site,job,last_done,every_days,early_days,minutes,skills", file=j)
    print("person,skills,hours,away", file=p)
    for n in range(40): print(f"s{n},100,Mon-Fri 09:00-17:00,,30", file=s)
    for n in range(4): print(f"p{n},,Mon-Fri 08:00-17:00,", file=p)
    for n in range(240):
        every = [30, 60, 90, 180, 365][n % 5]
        last = date(2027, 1, 7) - timedelta(n * 37 % (every + 11))
        site = 0 if n < 201 else 1 + n % 39
        print(f"s{site},j{n},{last},{every},{every // 4},{30 * (1 + n % 4)},", file=j)

Then run `tmp/main sites.csv jobs.csv --staff staff.csv --start 2027-01-07 --margin 3`.

- **Right answer:** a plan in under 30 seconds. NOTES.md says that a firm of this size "takes under
  half a minute, with or without a margin", and README.md gives 7 to 20 seconds with one.
- **What it did:** took 46 to 47 seconds in each of three runs, on four idle cores, and 46 with
  `--margin 14`. Without a margin it took 20 to 22.
- With 123 jobs at the large site it took 36 seconds, and another firm with 84 at one site took 34.
  With the jobs spread evenly it took 12.

### For the owner to decide
The rules allow each of these, but they could hurt a user. In each, the plan starts on 2027-01-07
and the site is open `Mon-Fri 09:00-17:00`, unless it says otherwise.

1. **Asking for more margin can give none.** This is the open question in NOTES.md, and it isn't
   only weekly jobs. One last done on 2027-01-06, every 183 days, up to 7 early, is done 7 days early
   with `--margin 7`. With `--margin 14` it's done on its very deadline, 2027-07-08. A weekly job last
   done on 2027-01-05, up to 3 early, is never on its deadline with a margin of 5, but is on it 50
   times of 52 with a margin of 7.
2. **Time away over the year's end makes a job late with no warning.** A job was last done on
   2027-01-07, every 365 days, up to 30 early. The only person is away 2027-12-24..2028-01-31. The
   plan has no visit, says "Nothing is overdue" and exits with 0. Next year's plan has it 25 days
   late. There's no warning either if the site opens on 2028-01-07 for too short a day.
3. **A deadline just after the year gets no margin.** That job, without `--staff` and with
   `--margin 14`, gets no visit and "Services with less: 0". It's due on the first day of next year's
   plan, which can leave nothing in hand.
4. **A job can be made late for no gain.** Two 300-minute jobs are due on 2027-01-05 and 2027-01-07.
   In that order in the file, both are late. In the other order, only the older one is. The overdue
   days are equal, and the number of missed deadlines doesn't settle a tie. In the same way, the firm
   above misses 21 deadlines with `--margin 3`, and 20 without.
5. **A short row between two ditto marks is lost,** as README.md says and the owner has accepted.
   With a job ten months overdue in that row, the plan said "Nothing is overdue" and exited with 0.

### What was tried
- About 2,000 random firms of up to 3 sites and 18 jobs, half of them with staff, each with and
  without a margin. They had daily jobs, very old dates, long closures, and free and billion-sized
  prices. A checker written for this review went over the CSV's deadlines, early limits, hours,
  skills and journeys, and the exit code. No job could be less overdue, or lack fewer days, by moving
  alone. No margin added overdue days, and nothing panicked.
- 60 firms with long jobs and a margin, at three rates: the overdue and lacking days never differed.
  In 27 pairs of runs with people to spare, the cost was the same as without `--staff`.
- The time for 40 sites, 240 jobs and 4 people, in a dozen shapes.
- Odd margins, prices and hours, both ends of the calendar, and a start on 29 February.
- Files that were empty, cut short, doubled, swapped, linked or piped, or had a byte-order mark, bare
  carriage returns or stray quotes. Names with accents, control characters or formulas. A full disk.
