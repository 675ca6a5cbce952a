# Reviews

## 2027-01-07, at 5e31f87
One bug was found, and it's in the time that a run takes. No plan broke a rule.

### Bug: with a margin, 40 sites can take over half a minute
The input is 40 sites, 240 jobs and 4 people. One site has 201 of the jobs, and about 20 jobs are
already overdue. This Python writes the files:

    from datetime import date, timedelta
    s, j, p = (open(name + ".csv", "w") for name in ["sites", "jobs", "staff"])
    print("site,trip_cost,hours,closed,travel_minutes", file=s)
    print("site,job,last_done,every_days,early_days,minutes,skills", file=j)
    print("person,skills,hours,away", file=p)
    for n in range(40): print(f"s{n},100,Mon-Fri 09:00-17:00,,30", file=s)
    for n in range(4): print(f"p{n},,Mon-Fri 08:00-17:00,", file=p)
    for n in range(240):
        every = [30, 60, 90, 180, 365][n % 5]
        last = date(2027, 1, 7) - timedelta(n * 37 % (every + 11))
        site = 0 if n < 201 else 1 + n % 39
        print(f"s{site},j{n},{last},{every},{every // 4},{30 * (1 + n % 4)},", file=j)

Then run `tmp/main sites.csv jobs.csv --staff staff.csv --start 2027-01-07 --margin 3`.

- **Right answer:** a plan in under 30 seconds. NOTES.md says that a firm of this size "takes under
  half a minute, with or without a margin", and README.md gives 7 to 20 seconds with one.
- **What it did:** took 46 to 47 seconds in each of three runs, on four idle cores, and 46 with
  `--margin 14`. Without a margin it took 20 to 22.
- With 123 jobs at the large site it took 36 seconds, and another firm with 84 at one site took 34.
  With the jobs spread evenly it took 12.

### For the owner to decide
The rules allow each of these, but they could hurt a user. In each, the plan starts on 2027-01-07
and the site is open `Mon-Fri 09:00-17:00`, unless it says otherwise.

1. **Asking for more margin can give none.** This is the open question in NOTES.md, and it isn't
   only weekly jobs. One last done on 2027-01-06, every 183 days, up to 7 early, is done 7 days early
   with `--margin 7`. With `--margin 14` it's done on its very deadline, 2027-07-08. A weekly job last
   done on 2027-01-05, up to 3 early, is never on its deadline with a margin of 5, but is on it 50
   times of 52 with a margin of 7.
2. **Time away over the year's end makes a job late with no warning.** A job was last done on
   2027-01-07, every 365 days, up to 30 early. The only person is away 2027-12-24..2028-01-31. The
   plan has no visit, says "Nothing is overdue" and exits with 0. Next year's plan has it 25 days
   late. There's no warning either if the site opens on 2028-01-07 for too short a day.
3. **A deadline just after the year gets no margin.** That job, without `--staff` and with
   `--margin 14`, gets no visit and "Services with less: 0". It's due on the first day of next year's
   plan, which can leave nothing in hand.
4. **A job can be made late for no gain.** Two 300-minute jobs are due on 2027-01-05 and 2027-01-07.
   In that order in the file, both are late. In the other order, only the older one is. The overdue
   days are equal, and the number of missed deadlines doesn't settle a tie. In the same way, the firm
   above misses 21 deadlines with `--margin 3`, and 20 without.
5. **A short row between two ditto marks is lost,** as README.md says and the owner has accepted.
   With a job ten months overdue in that row, the plan said "Nothing is overdue" and exited with 0.

### What was tried
- About 2,000 random firms of up to 3 sites and 18 jobs, half of them with staff, each with and
  without a margin. They had daily jobs, very old dates, long closures, and free and billion-sized
  prices. A checker written for this review went over the CSV's deadlines, early limits, hours,
  skills and journeys, and the exit code. No job could be less overdue, or lack fewer days, by moving
  alone. No margin added overdue days, and nothing panicked.
- 60 firms with long jobs and a margin, at three rates: the overdue and lacking days never differed.
  In 27 pairs of runs with people to spare, the cost was the same as without `--staff`.
- The time for 40 sites, 240 jobs and 4 people, in a dozen shapes.
- Odd margins, prices and hours, both ends of the calendar, and a start on 29 February.
- Files that were empty, cut short, doubled, swapped, linked or piped, or had a byte-order mark, bare
  carriage returns or stray quotes. Names with accents, control characters or formulas. A full disk.

## 2027-01-07, at 1492f16
This looked where the review above didn't, and found no new bug. The code hasn't changed since then,
so that review's bug is still open.

### For the owner to decide
The rules allow each of these too. The start and the hours are as above, and the rate is 100.

1. **When people are short, the dearer site can get no visit all year.** Two sites, 30 minutes away,
   each have a 300-minute job last done on 2027-01-04, every 7 days, never early. The only person
   works `Mon 08:00-17:00`. With trips at 50 and 51, the first site gets 52 visits and the second
   none. With 50 and 49 it's the other way round. Taking turns would keep both within 7 days of their
   deadlines, but adds up to the same 361 overdue days, so a saving of 26.00 decides. The report does
   list the job as overdue, once, with "no room in the rest of the year". Rule 6 in NOTES.md can be
   read as ruling this out.
2. **A plan can leave next year's first deadlines impossible to meet, with no warning.** This needs
   no closure or time away. A site with trips at 100 has two 300-minute jobs, last done on
   2027-01-06, every 30 days, up to 7 early. The plan last does them on 2027-12-09 and 2027-12-10,
   and says "Nothing is overdue". They're then due on a Saturday and a Sunday, and only one fits in
   Friday 2028-01-07, so the plan that starts that day has one late. Planning again from 2027-12-13
   avoids it. With 40 sites and 4 people, 3 of 16 second years missed 1 to 4 deadlines after a first
   year that missed none.
3. **The order of the rows can change the cost by 15%.** README.md says that the search may miss the
   best plan, but not by how much. This site has plenty of room, and trips at 1000. In this order its
   jobs get 15 visits for 15206.62, and in the reverse order 13 for 13214.59. Each entry is
   `last_done,every_days,early_days,minutes`, and they read across:

       2027-01-04,33,11,10   2026-11-06,87,7,19    2027-01-05,29,8,19    2026-12-01,58,2,10
       2026-09-13,171,7,10   2026-12-07,84,6,15    2026-10-07,170,2,15   2026-12-02,57,7,10
       2026-10-06,113,1,10   2026-12-27,59,3,10    2027-01-03,60,8,19    2026-12-29,31,10,15
       2026-11-06,168,2,10   2026-08-11,173,11,15  2026-10-10,168,4,10   2026-12-04,85,4,19
       2027-01-01,31,5,15    2026-08-15,168,6,19   2026-12-28,31,5,15    2026-12-27,32,9,10
       2026-12-26,173,7,10

4. **One team's work can make an unrelated team's jobs later.** One person with 16 jobs was planned
   alone, and then in the same files as 37 other sites that share no skill or person with them. Where
   those sites had far too few people, the person's jobs gained 1 to 4 overdue days in 6 of 24 firms,
   twice from none. Where they had enough, one firm gained a day.
5. **The fixed order of a person's visits can make a job late.** Two sites, 30 minutes away, are open
   `Mon-Fri 08:00-17:00` and `Mon-Fri 11:30-13:00`. Their jobs, of 120 and 60 minutes, are both due on
   2027-03-10 and can't be early. The only person works `Mon-Fri 08:00-14:00`, and could be out
   08:00-11:00 and 11:00-13:00. But the second site's hours have the earlier midpoint, so it has to
   come first, and its job is put a day late.

### What was tried
- The ticket's "every answer is as before". For 300 firms, half of them with staff, the program from
  before the margin printed the same as this one, both with no margin and with 0 on a single core.
- 400 sites built around a known plan, with a visit every 2 to 13 weeks. Two cost 15% more than that
  plan, and the rest at most 0.2% more. Five sites of 30 to 200 identical jobs got the fewest visits
  that could hold them.
- Shuffling the jobs of 120 ordinary sites, which changed no days late, and the cost by up to 5%.
- 100 small firms with long jobs. Their overdue days didn't change with the rate, the order of the
  rows or a margin, and never rose with another person. In 80 firms with people to spare, the cost
  was no more than without `--staff`.
- Following a plan for a year and then planning the next.
- The time for other shapes: daily jobs, 1,000 people, 2,000 sites, 2,000 jobs at one site, 1,600
  closures at each site, and a margin of 90. The longest was 32 seconds, for 2,000 sites with staff.
- Today's date in 14 settings of the time zone. Options that were empty, repeated or shortened.
  Prices and hours as other countries write them, files in UTF-16 and Windows-1252, names such as
  `All sites` and `OVERDUE`, and the program's own CSV as its input.
