# visits

Plans a year of client visits for recurring maintenance jobs. It does a job early when sharing a
trip saves more than the early work wastes, and it counts the next deadline from that earlier date.

    stet build
    tmp/main example/sites.csv example/jobs.csv --start 2027-01-07

The plan lists what's overdue, then each visit, and then each site's costs. Here's part of it:

    OVERDUE
      Ridge Quarry  Test UPS batteries  due 2026-12-30  planned for 2027-01-07, 8 days late

    Tue 2027-01-19  08:00-10:15  Harbor Dental
      Skills: backup, electrical
      08:00  Test UPS batteries  45 min  due 2027-01-31  12 days early
      08:45  Restore a backup    90 min  due 2027-01-19  on the day

| Option | Meaning |
|-|-|
| `--start DATE` | The plan's first day. The default is today. |
| `--rate AMOUNT` | What an hour of labor costs, which prices early work. The default is 100. |
| `--csv` | Print a row for each service. An overdue job that gets no service has a row with no date. |

It exits with 0 if every deadline is met, 1 if the plan has overdue jobs, 2 if the input is wrong
and 3 if the output couldn't be written.

## Input
Both files are CSV with a header. Every column below has to be there, and others are ignored.

| Sites | Meaning |
|-|-|
| `site` | The site's name. |
| `trip_cost` | The cost of one visit's travel, such as `85.50`. |
| `hours` | When it's open, such as `Mon-Fri 09:00-17:00; Sat 09:00-12:00`. |
| `closed` | Dates when it's shut, such as `2027-05-03; 2027-12-24..2027-12-31`. It may be blank. |

| Jobs | Meaning |
|-|-|
| `site`, `job` | The job's site, and its own name. |
| `last_done` | When it was last done, such as `2026-11-02`. |
| `every_days` | The most days allowed between two services. |
| `early_days` | The most days before its deadline that it may be done. It's less than `every_days`. |
| `minutes` | How long it takes. |
| `skills` | The skills it needs, such as `network; heights`. It may be blank. |

## How plans are chosen
Each site gets the plan with the fewest overdue days that the search finds, and among those the
cheapest in travel plus waste. A job done early wastes the share of its labor that matches the share
of its interval thrown away. The search isn't sure to find the very best plan, least of all at a
site with many jobs or too few open hours. On four cores, 500 sites with 3,500 jobs take about 25
seconds, and one site with 5,000 jobs takes about 13.

## What's proved and what's tested
**Proved** of each site's plan, whatever dates the search proposes:
- A job is reported overdue on exactly the days when it has gone longer than its allowed days.
- Each deadline is one interval after the job's previous service, planned or past.
- Each planned date has one visit, which lists all of that day's jobs and their skills.

**Checked on every run,** by code that's proved to let no plan through that breaks them:
- A visit's jobs get their full length, one after another, within that day's open hours.
- No job is pulled forward beyond its limit.

**Only tested:**
- Reading the files, working out a date's open hours, the cost totals, and printing the plan. A
  script audits the printed CSV of many made-up sites against the rules above.
- That the search's dates pass the check, and that no job is overdue when moving it would help.
- That plans are cheap. Of 200 small sites, 197 get the same score as the best plan found by trying
  them all. The other three are too crowded to meet every deadline.
