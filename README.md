# visits

Plans a year of client visits for recurring maintenance jobs. It does a job early when sharing a
trip saves more than the early work wastes, and it counts the next deadline from that earlier date.

    stet build
    tmp/main example/sites.csv example/jobs.csv --start 2027-01-07

The plan lists what's overdue, then each visit, and then each site's costs. Here's part of it:

    OVERDUE
      Ridge Quarry  Test UPS batteries  due 2026-12-30  planned for 2027-01-07, 8 days late

    Tue 2027-01-19  08:00-10:15  Harbor Dental
      Skills: backup, electrical
      08:00  Test UPS batteries  45 min  due 2027-01-31  12 days early
      08:45  Restore a backup    90 min  due 2027-01-19  on the day

| Option | Meaning |
|-|-|
| `--start DATE` | The plan's first day. The default is today. |
| `--rate AMOUNT` | What an hour of labor costs, which prices early work. The default is 100. |
| `--csv` | Print a row for each service. An overdue job that gets no service has a row with no date. |

It exits with 0 if every deadline is met, 1 if the plan has overdue jobs, 2 if the input is wrong
and 3 if the output couldn't be written.

## Input
Both files are CSV with a header. Every column below has to be there, and others are ignored.

A quoted cell may have several lines. But two stray quotes, such as ditto marks, would join the rows
between them. So a cell is refused if it holds a line break and enough commas to hide a row, which
is at least one fewer than the header has cells: 4 or more in a file of 5 columns. That goes for
both files, for ignored columns and for the header.

| Sites | Meaning |
|-|-|
| `site` | The site's name. |
| `trip_cost` | The cost of one visit's travel, such as `85.50`. |
| `hours` | When it's open, such as `Mon-Fri 09:00-17:00; Sat 09:00-12:00`. |
| `closed` | Dates when it's shut, such as `2027-05-03; 2027-12-24..2027-12-31`. It may be blank. |

| Jobs | Meaning |
|-|-|
| `site`, `job` | The job's site, and its own name. |
| `last_done` | When it was last done, such as `2026-11-02`. |
| `every_days` | The most days allowed between two services. |
| `early_days` | The most days before its deadline that it may be done. It's less than `every_days`. |
| `minutes` | How long it takes. |
| `skills` | The skills it needs, such as `network; heights`. It may be blank. |

## How plans are chosen
Each site gets the plan with the fewest overdue days that the search finds, and among those the
cheapest in travel plus waste. If anything is overdue, a second search that ignores prices looks for
fewer overdue days. A job done early wastes the share of its labor that matches the share of its
interval thrown away. The search isn't sure to find the very best plan, least of all at a site with
many jobs or too few open hours.

If a site is shut on the day after the plan's last day, by a closure or by its weekly hours, its
deadlines count up to the day before it next opens, and for 90 days past the plan's last day at
most. The plan meets them within its own year if it can, and lists them as overdue if not. A
deadline on the day that the site opens again, or later, doesn't count, however short that day is.

On four cores, 500 sites with 3,500 jobs take about 25 seconds, and one site with 5,000 jobs takes
15 to 40.

## What's proved and what's tested
The proofs start from the sites as they were read, and stop where the plan is turned into text. They
cover each run that gets as far as a plan.

**Proved** of each site's plan, whatever dates the search proposes:
- A job is reported overdue on exactly the days when it has gone longer than its allowed days, until
  its site next opens after the year, up to 90 days on. Each missed deadline is reported once, and
  runs up to the job's next service.
- Each deadline is one interval after the job's previous service, planned or past.
- Each planned date has one visit, and no visit is empty or outside the plan's year.
- A visit lists just that day's jobs, once each and in the file's order. It starts when the site
  opens, and has no gaps. It lists just the skills that those jobs need, once each.
- A date's open hours are those of its weekday, unless a closure covers it.
- A site's travel is its trip cost for each visit. Its waste is the sum over its early services,
  each rounded to the nearest cent. A late service wastes nothing.
- A site's plan depends only on that site, the first day and the rate.
- The lists that the report and the CSV are printed from have every site's visits and missed
  deadlines, and no others.

**Checked on every run,** by code that's proved to let no plan through that breaks them, and to
accept any dates in the year that keep them. If the check failed, the run would stop with no plan.
- A visit's jobs get their full length, one after another, within that day's open hours.
- No job is pulled forward beyond its limit.

**Only tested:**
- Reading the files, printing, the order of the lists, the totals for all sites, and the exit code.
  test/audit.py checks the CSV of many made-up sites against the rules above, and then every line of
  the report against the CSV. It also checks that a site's rows don't change with the other sites.
- That stray quotes don't make a row vanish, if each row has all of its cells. That's tried with two
  quotes anywhere in a small file, and with any number below the header. NOTES.md has what's left.
- That the search's dates pass the check.
- That no job is left overdue to save money. At crowded sites of up to 30 jobs, no job could be less
  overdue by moving it alone, and no prices give more overdue days than a search that ignores them.
  At sites of 6 to 110 jobs that are known to have room for everything, nothing is overdue for a
  year. Twenty of those are open one morning a week, and are planned at three rates. At a site
  that's nearly full, the search can still miss a plan with fewer overdue days.
- That a deadline after the year is met where it can be. At small sites that are shut as the plan
  ends, no job could be less overdue by moving it alone.
- That plans are cheap. Of 200 small sites, 196 get the same score as the best plan found by trying
  them all. The other four are too crowded to meet every deadline. Up to 150 jobs that could all
  share one visit get just one. For other sites the best plan isn't known, so test/search.py and
  test/backlog.py only check that costs stay within about 1% of recorded ones.
