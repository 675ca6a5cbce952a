# visits

Plans a year of client visits for recurring maintenance jobs. It does a job early when sharing a
trip saves more than the early work wastes, and it counts the next deadline from that earlier date.

    stet build
    tmp/main example/sites.csv example/jobs.csv --start 2027-01-07

The plan lists what's overdue, then each visit, and then each site's costs. Here's part of it:

    OVERDUE
      Ridge Quarry  Test UPS batteries  due 2026-12-30  planned for 2027-01-07, 8 days late

    Tue 2027-01-19  08:00-10:15  Harbor Dental
      Skills: backup, electrical
      08:00  Test UPS batteries  45 min  due 2027-01-31  12 days early
      08:45  Restore a backup    90 min  due 2027-01-19  on the day

| Option | Meaning |
|-|-|
| `--staff FILE` | Plan for the people in this file. Without it, each site is planned by itself. |
| `--start DATE` | The plan's first day. The default is today. |
| `--rate AMOUNT` | What an hour of labor costs, which prices early work. The default is 100. |
| `--margin DAYS` | Plan each service at least this many days before its deadline, wherever it can be. It's a whole number from 0 to 90, and the default is 0. |
| `--csv` | Print a row for each service. An overdue job that gets no service has a row with no date. With `--staff`, the last column is `person`. |

It exits with 0 if every deadline is met, 1 if the plan has overdue jobs, 2 if the input is wrong
and 3 if the output couldn't be written.

With `--staff example/staff.csv`, each visit has a line such as `Person: Ann, out 08:00-12:00`, from
leaving the office to getting back. The report then ends with each person's visits, work and travel.

An overdue job that gets no service is given the first of these reasons that's true:
1. `the site is never open for N min`.
2. `nobody has all its skills`, if no one person does.
3. `nobody's hours fit it`, if nobody with those skills could do it on any day, even with no other
   work.
4. `no room in the rest of the year`.

## Input
The files are CSV with a header. Every column below has to be there, and others are ignored.

A quoted cell may have several lines. But two stray quotes, such as ditto marks, would join the rows
between them. So a cell is refused if it holds a line break and enough commas to hide a row, which
is at least one fewer than the header has cells: 4 or more in a file of 5 columns. That goes for
every file, for ignored columns and for the header.

Counting commas has two limits, where the result looks just like a real address or heading and is
read as one. The row between two stray quotes is lost if it's also short of cells. And rows can be
lost if stray quotes join the header and every other row, all to the same wrong width.

| Sites | Meaning |
|-|-|
| `site` | The site's name. |
| `trip_cost` | The cost of one visit's travel, such as `85.50`. |
| `hours` | When it's open, such as `Mon-Fri 09:00-17:00; Sat 09:00-12:00`. |
| `closed` | Dates when it's shut, such as `2027-05-03; 2027-12-24..2027-12-31`. It may be blank. |
| `travel_minutes` | The time each way, from 0 to 1440. It's only needed with `--staff`, and is ignored otherwise. |

| Jobs | Meaning |
|-|-|
| `site`, `job` | The job's site, and its own name. |
| `last_done` | When it was last done, such as `2026-11-02`. |
| `every_days` | The most days allowed between two services. |
| `early_days` | The most days before its deadline that it may be done. It's less than `every_days`. |
| `minutes` | How long it takes. |
| `skills` | The skills it needs, such as `network; heights`. It may be blank. |

| Staff | Meaning |
|-|-|
| `person` | Their name. The file needs at least one person, and nobody may be there twice. |
| `skills` | The skills they have, written like a job's. It may be blank. |
| `hours` | When they work, written like a site's hours. |
| `away` | Dates when they don't, written like a site's closures. It may be blank. |

## How plans are chosen
Plans are compared by overdue days, then by missed deadlines (the lines under OVERDUE), and then by
cost, which is travel plus waste. A job done early wastes the share of its labor that matches the
share of its interval thrown away. Without `--staff`, each site gets the best plan that the search
finds for it. If anything is overdue, a second search that ignores prices looks for fewer overdue
days and missed deadlines. The search isn't sure to find the very best plan, least of all at a site
with many jobs or too few open hours.

Each job's deadlines count up to the day before it could first be done after the plan's last day,
and for 90 days past that last day at most. It could be done on a day when its site is open long
enough for it. With `--staff`, someone with all its skills must also be at work, with hours that fit
it and both journeys. Other work is ignored, and a job that can never be done counts all 90 days.
The plan meets those deadlines within its own year if it can, and lists them as overdue if not.

On four cores, 500 sites with 3,500 jobs take about 10 seconds, and so does one site with 5,000.

### With `--staff`
A visit is one person's round trip from the office, and they need all of its jobs' skills. The work
fits the site's hours, and the work and both journeys fit the person's. A person may visit several
sites in a day, each once, in order of the midpoint of each site's hours and then of the sites file.
Each visit starts as early as it can. Several people may visit a site on one day, even at once, and
each visit costs a trip.

Overdue days, missed deadlines and costs are added up over all the sites. The search starts from the
plan that each site would get by itself, and fits it to the people. For a site with more than six
jobs, that's the plan from the site's first search alone. If jobs hold each other up, it looks for
fewer overdue days and missed deadlines while ignoring prices, and then for a lower cost that adds
neither.

On four cores, 40 sites with 240 jobs and 4 people take 2 to 10 seconds, even if most of the jobs
are at one site. 500 sites with 3,500 jobs take about half a minute with 50 people, and under two
minutes with 10, who are too few. One site with 5,000 jobs takes 20 to 80 seconds. slow/times.py
times the ordinary cases, and slow/shapes.py times firms of 40 sites in many shapes.

### With `--margin`
A margin keeps a few calendar days in hand, even if that costs more. With a margin of 3, a service
that's 1 day early lacks 2 days, and one that's on the day or late lacks 3. Plans are compared by
overdue days, then by missed deadlines, then by the days that their services lack, added up, and
then by cost. That goes with or without `--staff`. The report's second line counts the services that
have less than the margin:

    Margin: 3 days. Services with less: 2.

Those don't change the exit code, and the same deadlines count at the year's end.

No job goes beyond its `early_days` to get the margin. In comparing plans, a job's margin is the
smaller of the two, so once `--margin` exceeds every job's `early_days`, raising it changes no date.
"Services with less" still counts against the whole `--margin`.

If jobs hold each other up, the search looks for fewer lacking days while ignoring prices. If they
make each other overdue, it also tries the plan without a margin, so that a margin never adds
overdue days. A run can then take up to about three times as long. 40 sites with 240 jobs and 4
people take 3 to 20 seconds, and 500 sites take just over a minute with 50 people and four with 10.

## Limits
- A plan doesn't leave room or margin for next year's first deadlines. So plan again a month or more
  before it ends.
- When people are short, one site may get all the overdue days, since nothing shares them out. Money
  may choose which job waits. "No job is left to go overdue to save money" allows that, because
  money only decides between plans with the same overdue days and missed deadlines.
- The order of the rows in the files can change the plan, and has changed a site's cost by 15%.
- All the people share one search, so an overloaded team can add overdue days to the jobs of a team
  that has nothing to do with it.
- The order of a person's visits in a day is fixed. That can make a job late when another order
  would have fitted it in.

## What's proved and what's tested
The proofs start once the files and options have been read and the plan's last day is worked out.
They stop where the plan is turned into text. They cover each run that gets as far as a plan.

They show that a plan keeps the rules below, and not that it's a good one. That jobs are on time
where they can be, get their margin and cost little is only tested.

**Proved** of each site's plan, with or without `--staff`:
- A job is reported overdue on exactly the days when it has gone longer than its allowed days. That
  holds after the year too, until the job could next be done, for up to 90 days.
- Each missed deadline is reported once, with the job's next service if it has one.
- Each deadline is `every_days` after the job's previous service, planned or past.
- Each of a job's planned dates has a visit that does it, and no visit is empty or outside the
  plan's year. A visit lists just the skills that its jobs need, once each.
- A date's open or working hours are those of its weekday, unless a closure or time away covers it.
- A site's travel is its trip cost for each visit. Its waste is what its early services waste, each
  rounded to the nearest cent. A late service wastes nothing.
- The report and the CSV are printed from all of the sites' visits and missed deadlines, with none
  lost or added.
- Without `--staff`, a site has one visit on each planned date. It lists just that day's jobs, once
  each and in the file's order, starts when the site opens, and has no gaps.
- Without `--staff`, a site's plan depends only on that site, the first day, the rate and the margin.
- With `--staff`, nobody is out on two visits at the same time.
- With `--margin`, "Services with less" is the number of planned services that are late, or fewer
  than that many days before their deadlines.

**Checked on every run.** The check is proved to let no plan through that breaks these rules. If it
failed, the run would stop with no plan. Without `--staff`, it's also proved never to refuse a plan
for the year that keeps them.
- A visit's jobs get their full length, one after another, within that day's open hours.
- No job is pulled forward beyond its limit.
- With `--staff`, a visit's person has every skill that its jobs need and isn't away. They're out
  for long enough to do the work and both journeys, and only within their hours.

**Only tested:**
- Reading the files and options, telling when two spellings are the same name or skill, and finding
  the plan's last day.
- Printing, the order of the lists, the `Total` column, the `All sites` row, and the exit code.
  test/audit.py checks the CSV of many made-up sites against the rules above, and then every line of
  the report against the CSV. It also checks that a site's rows don't change with the other sites.
- That stray quotes don't make a row vanish, if each row has all of its cells. That's tried with two
  quotes anywhere in a small file, and with any number below the header. NOTES.md has what's left.
- That the search's dates and trips pass the check.
- That no job is left overdue to save money. At crowded sites of up to 30 jobs, no job could be less
  overdue by moving it alone, and no prices give more overdue days than a search that ignores them.
  At sites of 6 to 110 jobs that are known to have room for everything, nothing is overdue for a
  year. Twenty of those are open one morning a week, and are planned at three rates. At a site
  that's nearly full, the search can still miss a plan with fewer overdue days.
- That no deadline is missed if moving its job alone would miss fewer and add no overdue days. It's
  tried at the same crowded sites, and with `--staff` at firms of up to 15 jobs.
- That a deadline after the year is met where it can be. At small sites that are shut as the plan
  ends, and small firms whose people may be away then, no job could be less overdue by moving it
  alone.
- That plans are cheap. Of 200 small sites, 198 get the same score as the best plan found by trying
  them all. The other two are too crowded to meet every deadline. Up to 150 jobs that could all
  share one visit get just one. For other sites the best plan isn't known, so test/search.py and
  test/backlog.py only check that costs stay within about 1% of recorded ones.

**Only tested,** with `--staff`:
- The order of a person's visits, that each starts as early as it can with its jobs lined up, that
  nobody goes to a site twice in a day, the reason that a job isn't planned, and the table of
  people. test/staff_audit.py works those out again for made-up firms, and checks every line that's
  printed.
- That no job is left overdue to save money. At firms of up to 15 jobs, no job could be less overdue
  by moving it alone to other days or people. At three firms that have barely enough people, nothing
  is overdue at any of three rates. Nor is anything at four sites that have barely enough room, with
  one person.
- That plans are cheap. The tests' firms of up to 4 jobs, about 600 of them, get the same score as
  the best plan found by trying them all, apart from three that cost more. In a trial of about
  3,300, all got the fewest overdue days and missed deadlines, and seven missed the lowest cost.
  With people to spare, a year at 40 small sites or two large ones costs at most 1% more than
  without `--staff`. With four people, test/staff_search.py checks the 40 against a recorded cost.

**Only tested,** with `--margin`, both with and without `--staff`:
- That no job is left short of the margin to save money. At sites of up to 4 jobs and firms of up to
  15, no job could lack fewer days by moving it alone, even when the search is cut short. At twenty
  sites and two firms that have barely enough room for it, every service gets the margin.
- That raising a margin that exceeds every job's `early_days` changes no date.
- That a margin adds no overdue days, and no missed deadlines unless it saves overdue days, at
  crowded sites of up to 30 jobs and firms of up to 15.
- That plans are the best that there are. All but two of about 300 firms of up to 4 jobs get the
  same score as the best plan found by trying them all, and so do 98 of 100 small sites. The others
  are too crowded to meet every deadline. In a trial of 1,500 small sites, 27 missed the best score,
  against 13 without a margin. With people to spare, a year at 40 sites costs at most 1% more than
  without `--staff`.
- The report's line, which both audits work out again from the CSV, and that a margin of 0 prints
  the same as none.
