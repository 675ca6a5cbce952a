# visits

This command plans a year of visits to client sites, each of which has maintenance jobs that recur
on their own cycles. It does a job early when sharing a trip saves more than the early work wastes,
and it counts the job's next deadline from that earlier date. It reports each deadline that the plan
misses.

## Running it
Build it, and then give it a file of sites and a file of jobs:

    stet build
    tmp/main example/sites.csv example/jobs.csv --start 2027-01-07

The plan lists what's overdue, then each visit, and then each site's costs:

    Plan for 2027-01-07 to 2028-01-06

    OVERDUE
      Ridge Quarry  Test UPS batteries  due 2026-12-30  planned for 2027-01-07, 8 days late

    Thu 2027-01-07  07:00-10:00  Ridge Quarry
      Skills: backup, electrical
      07:00  Test UPS batteries   60 min  due 2026-12-30  8 days late
      08:00  Restore a backup    120 min  due 2027-01-24  17 days early

    Tue 2027-01-19  08:00-10:15  Harbor Dental
      Skills: backup, electrical
      08:00  Test UPS batteries  45 min  due 2027-01-31  12 days early
      08:45  Restore a backup    90 min  due 2027-01-19  on the day

    [12 more visits are left out here]

    Site           Visits  Services   Travel   Waste    Total
    Harbor Dental       8        11   480.00   34.51   514.51
    Ridge Quarry        6        13  1920.00  131.94  2051.94
    All sites          14        24  2400.00  166.45  2566.45
    Waste is the labor lost by doing jobs early, at 100.00 an hour.

One of the example's jobs is already overdue when the plan starts. So this run also prints
`visits: the plan misses 1 deadline` on standard error, and exits with 1.

| Option | Meaning |
|-|-|
| `--staff FILE` | Plan for the people in this file. Without it, each site is planned by itself. |
| `--start DATE` | The plan's first day. The default is today. |
| `--rate AMOUNT` | What an hour of labor costs, which prices early work. The default is 100. |
| `--margin DAYS` | Plan each service at least this many days before its deadline, wherever it can be. It's a whole number from 0 to 90, and the default is 0. |
| `--csv` | Print a row for each service. An overdue job that gets no service has a row with no date. With `--staff`, the last column is `person`. |

The command exits with 0 if every deadline is met, 1 if the plan has overdue jobs, 2 if the input
is wrong and 3 if the output couldn't be written.

With `--staff example/staff.csv`, each visit has a line such as `Person: Ann, out 08:00-12:30`, from
leaving the office to getting back. The report then ends with each person's visits, work and travel.

An overdue job that gets no service is given the first of these reasons that's true:
1. `the site is never open for N min`.
2. `nobody has all its skills`, if no one person does.
3. `nobody's hours fit it`, if nobody with those skills could do it on any day, even with no other
   work.
4. `no room in the rest of the year`.

## Input
The files are CSV with a header. Every column below has to be there, and others are ignored.

A quoted cell may have several lines. But two stray quotes, such as ditto marks, would join the rows
between them. So a cell is refused if it holds a line break and enough commas to hide a row, which
is at least one fewer than the header has cells: 4 or more in a file of 5 columns. That goes for
every file, for ignored columns and for the header. Limits has the two cases that this misses.

| Sites | Meaning |
|-|-|
| `site` | The site's name. |
| `trip_cost` | The cost of one visit's travel, such as `85.50`. |
| `hours` | When it's open, such as `Mon-Fri 09:00-17:00; Sat 09:00-12:00`. |
| `closed` | Dates when it's shut, such as `2027-05-03; 2027-12-24..2027-12-31`. It may be blank. |
| `travel_minutes` | The time each way, from 0 to 1440. It's only needed with `--staff`, and is ignored otherwise. |

| Jobs | Meaning |
|-|-|
| `site`, `job` | The job's site, and its own name. |
| `last_done` | When it was last done, such as `2026-11-02`. |
| `every_days` | The most days allowed between two services. |
| `early_days` | The most days before its deadline that it may be done. It's less than `every_days`. |
| `minutes` | How long it takes. |
| `skills` | The skills it needs, such as `network; heights`. It may be blank. |

| Staff | Meaning |
|-|-|
| `person` | Their name. The file needs at least one person, and nobody may be there twice. |
| `skills` | The skills they have, written like a job's. It may be blank. |
| `hours` | When they work, written like a site's hours. |
| `away` | Dates when they don't, written like a site's closures. It may be blank. |

## How plans are chosen
Plans are compared by overdue days, then by missed deadlines (the lines under OVERDUE), and then by
cost, which is travel plus waste. A job done early wastes the share of its labor that matches the
share of its interval thrown away.

Each job's deadlines count up to the day before it could first be done after the plan's last day,
and for 90 days past that last day at most. It could be done on a day when its site is open long
enough for it. With `--staff`, someone with all its skills must also be at work, with hours that fit
it and both journeys. Other work is ignored, and a job that can never be done counts all 90 days.
The plan meets those deadlines within its own year if it can, and lists them as overdue if not.

### With `--staff`
A visit is one person's round trip from the office, and they need all of its jobs' skills. The work
fits the site's hours, and the work and both journeys fit the person's. A person may visit several
sites in a day, each once, in order of the midpoint of each site's hours and then of the sites file.
Each visit starts as early as it can. Several people may visit a site on one day, even at once, and
each visit costs a trip. Plans are compared by their totals over all the sites.

### With `--margin`
A margin keeps a few calendar days in hand, even if that costs more. With a margin of 3, a service
that's 1 day early lacks 2 days, and one that's on the day or late lacks 3. Plans are compared by
overdue days, then by missed deadlines, then by the days that their services lack, added up, and
then by cost. That goes with or without `--staff`. The report's second line counts the services that
have less than the margin:

    Margin: 3 days. Services with less: 1.

Those don't change the exit code, and the same deadlines count at the year's end.

No job goes beyond its `early_days` to get the margin. In comparing plans, a job's margin is the
smaller of the two, so once `--margin` exceeds every job's `early_days`, raising it changes no date.
"Services with less" still counts against the whole `--margin`.

## Limits
- The search isn't sure to find the very best plan, least of all at a site with many jobs. Where a
  site or the staff is nearly full, it can miss a plan that's less late or leaves more of the
  margin, and how close it gets can depend on the prices.
- A plan doesn't leave room or margin for next year's first deadlines. So plan again a month or more
  before it ends.
- When people are short, one site may get all the overdue days, since nothing shares them out. Money
  may choose which job waits, but only between plans with the same overdue days and missed
  deadlines.
- The order of the rows in the files can change the plan, and with it a site's cost by 15%.
- All the people share one search, so an overloaded team can add overdue days to the jobs of a team
  that has nothing to do with it.
- The order of a person's visits in a day is fixed. That can make a job late when another order
  would have fitted it in.
- Stray quotes can lose rows in two cases, where the result looks just like a real address or
  heading and is read as one. The row between two stray quotes is lost if it's also short of cells.
  And rows can be lost if stray quotes join the header and every other row, all to the same wrong
  width.
- Large plans take a while. On four cores, 40 sites with 240 jobs and 4 people take under half a
  minute. A few thousand jobs take 10 to 30 seconds without `--staff`, and up to two minutes with
  it. A margin can make a run take about three times as long.

## What's proved and what's tested
The proofs start once the files and options have been read and the plan's last day is worked out.
They stop where the plan is turned into text. They cover each run that gets as far as a plan.

They show that a plan keeps the rules below, and not that it's a good one. That jobs are on time
where they can be, get their margin and cost little is only tested.

**These rules are proved** of each site's plan, with or without `--staff`:
- A job is reported overdue on exactly the days when it has gone longer than its allowed days. That
  holds after the year too, until the job could next be done, for up to 90 days.
- Each missed deadline is reported once, with the job's next service if it has one.
- Each deadline is `every_days` after the job's previous service, planned or past.
- Each of a job's planned dates has a visit that does it, and no visit is empty or outside the
  plan's year. A visit lists just the skills that its jobs need, once each.
- A date's open or working hours are those of its weekday, unless a closure or time away covers it.
- A site's travel is its trip cost for each visit. Its waste is what its early services waste, each
  rounded to the nearest cent. A late service wastes nothing.
- The report and the CSV are printed from all of the sites' visits and missed deadlines, with none
  lost or added.
- Without `--staff`, a site has one visit on each planned date. It lists just that day's jobs, once
  each and in the file's order, starts when the site opens, and has no gaps.
- Without `--staff`, a site's plan depends only on that site, the first day, the rate and the
  margin.
- With `--staff`, nobody is out on two visits at the same time.
- With `--margin`, "Services with less" is the number of planned services that are late, or fewer
  than that many days before their deadlines.

**These are checked on every run.** The check is proved to let no plan through that breaks them. If
it failed, the run would stop with no plan. Without `--staff`, it's also proved never to refuse a
plan for the year that keeps them.
- A visit's jobs get their full length, one after another, within that day's open hours.
- No job is pulled forward beyond its limit.
- With `--staff`, a visit's person has every skill that its jobs need and isn't away. They're out
  for long enough to do the work and both journeys, and only within their hours.

**The rest is only tested,** with and without `--staff`:
- The files and options are read correctly, different spellings of a name or skill are matched, and
  the plan ends on the right day. Stray quotes lose no row, apart from the cases under Limits.
- The report, the CSV and the exit code are right. That includes the order of the lists, the totals,
  and the reason that a job isn't planned.
- The plans that the search finds pass the check above.
- A person's visits are in the right order, each starts as early as it can with no gaps between its
  jobs, and nobody goes to a site twice in a day.
- No job could be less overdue, miss fewer deadlines or get more of the margin by moving it alone,
  taking those in that order. That covers the deadlines after the year too. At sites and firms that
  were built with barely enough room, every deadline and margin is met at each rate that's tried.
- A margin adds no overdue days, and no missed deadlines unless it saves overdue days. Raising one
  that exceeds every job's `early_days` changes no date, and a margin of 0 is the same as none.
- Plans are cheap. Small sites and firms get the best plan that there is, apart from a few crowded
  ones. For larger ones the best plan isn't known, so their costs are compared with recorded ones.

`stet prove` checks the proofs, and `stet test --scripts` runs the tests. AGENTS.md has a map of the
code.
