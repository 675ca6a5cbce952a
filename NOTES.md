# Notes

## Open questions
None.

## Rules that must always hold
These hold with or without `--staff`, however short of people the firm is.

1. No job goes longer than its allowed days without being reported overdue, and no job is reported
   overdue when it isn't. That holds until the job could next be done, up to 90 days after the year.
2. Each deadline is counted from the planned date of the previous service, whether that was early
   or late.
3. Every visit is in the plan's twelve months, and fits in its site's open hours on that day.
4. No job is pulled forward beyond its limit.
5. A visit lists every job that's planned for it, and every skill that those jobs need.
6. Money never comes before overdue days, missed deadlines or the margin. It only decides between
   plans that are equal in all three. So no job is left where moving it alone, to other days or
   people and at whatever cost, would give a plan that's better by those three, in that order.
7. Every row of the files is either read or refused. A stray quote never makes one vanish, apart
   from the two cases that README.md gives under Limits.
8. Nobody is sent to a job that they lack a skill for, is in two places at once, or works or travels
   outside their hours or while away.
9. Once the margin exceeds every job's `early_days`, raising it changes no date.

## Other rules
- A margin never gives more overdue days than the same run has without it, or as many and more
  missed deadlines.
- Moving several jobs together, to do better by rule 6, is left to a search of fixed length that
  ignores prices. No plan has more overdue days than that search finds.
- Only a planned service lacks days. A job that's left undone is overdue, and lacks none.
- Since the days lacked are added up, a job may give up a few so that a service that would lack more
  falls into next year.
- A plan covers twelve months from its first day. That day counts as a whole one, so a visit may be
  planned for a time today that has already passed. One that starts on 29 February ends on 27
  February.
- A job that's left undone has an overdue day for each day from its deadline through the last one on
  which its deadlines count. So a job may be done once more just to be less overdue after the year.
- No deadline counts after 9999-12-31, where the calendar ends.
- A job may be done on its deadline without being overdue.
- A late job misses just one deadline, however many cycles pass before it's done.
- A job may be late once if that spares it, or the site's other jobs, more overdue days later.
- Without `--staff`, skills don't limit which jobs share a visit.
- A day has one opening period, which ends by 24:00. A job is never split across days, so one that's
  longer than every open day is reported overdue.
- If an extra trip costs the same as the waste that it avoids, the jobs share a visit.
- Amounts go up to 1,000,000,000.
- Names of sites, jobs, people, skills and columns ignore case and surrounding spaces. A site can't
  be listed twice, and nor can a job at one site.
- A skill is printed as it's first spelled at that site.
- The report shows a control character in a name as �. The CSV puts `'` before a name that a
  spreadsheet would run as a formula.
- The CSV is as a program would want it. It has no byte-order mark, and keeps the control characters
  in names.
- `last_done` can't be blank, or after the plan's first day.
- A carriage return by itself counts as a line break in a cell.
- A file with no rows is refused for a stray quote if two lines of its header each have enough
  commas for the needed columns, even though no one cell has. Rule 7 needs that.
- The first mistake in the input stops the run, and no plan is printed.
- The same files, start, rate and margin always give the same plan.

With `--staff`:
- A person waits at the office, so they leave just in time for a visit's first job.
- A visit's jobs go in the file's order.
- Travel time costs nothing beyond the trip's price.
- The search that ignores prices starts from each site's own plan, which was chosen with them. For a
  site with more than six jobs, that's the plan from the site's first search alone.
- When labor is free, a dearer trip is still saved before a cheaper one.
- Nothing evens out the work between people.
- Where staff are never the limit, an ordinary year costs at most 1% more than without `--staff`.
- Planning 40 sites, 240 jobs and 4 people takes under half a minute even with a margin.
- The staff file is read last, so a mistake in another file is reported first.
