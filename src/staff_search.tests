import ./made_up { Firm }
import ./model { Score, scale }
import ./plan
import ./samples
import ./sites { Job }
import ./staff_model
import ./staff_plan

fn score_of_search(firm: Firm, margin: Margin) -> Score {
  trips = choose_trips(firm.sites, firm.staff, firm.period, 60, margin: margin)
  staff_model.score_of(firm, staff_plan.lay_out(firm.sites, firm.staff, firm.period, trips), margin)
}

// Returns the score of the search's plan and the best one, or none if the firm is too large for
// that.
fn scores_if_small(seed: Int, margin: Margin) -> (Score, Score)? {
  firm = made_up.firm(seed, max_sites: 3, max_jobs_at_site: 2, max_people: 2, days: 14)
  if firm.sites.sum(site => site.jobs.size) > 4 { return none }
  found = score_of_search(firm, margin)
  (found, staff_model.best_score(firm, margin, found))
}

// Returns the seeds whose plans aren't the best. Each has to be overworked, and worse only in cost.
fn dearer_than_best(seeds: Int, margin_for: fn(Int) -> Margin) -> List<Int> {
  var missed = List<Int>()
  for seed in 0..seeds {
    (found, best) = scores_if_small(seed, margin_for(seed)) else continue
    if found == best { continue }
    expect best.overdue_days > 0 and found.without_money() == best.without_money()
    missed.push(seed)
  }

  missed
}

test "where staff are never the limit, the plan is as good as the one without them" (seed: Int) {
  set_time_limit(120s)
  var firm = made_up.firm(seed, max_sites: 3, max_jobs_at_site: 4, max_people: 1, days: 21)
  firm.staff = List.filled(12, samples.person("Mon-Sun 00:00-24:00", ["backup", "power"]))

  margin = each(0, 2)
  plans = firm.sites.map(site => {
    plan.lay_out(site, firm.period, site_search.choose_dates(site, firm.period, 60, margin: margin))
  })

  apart = staff_model.score_of(firm, plans, margin)
  together = score_of_search(firm, margin)

  // The search rounds each early day's price, which can add up to less than a cent.
  expect together < apart.plus(Score { money: scale })
}

// The search isn't sure to find the best plan, so these firms are fixed and not generated.
test "small firms get the best plan that there is, apart from three overworked ones that pay more" {
  set_time_limit(120s)
  expect dearer_than_best(700, _ => 0) == [188, 314, 544]
}

test "with a margin, small firms get the best plan that there is, apart from two that pay more" {
  set_time_limit(120s)
  expect dearer_than_best(350, seed => 1 + seed % 4) == [188, 311]
}

// A very large firm gets only a few rounds for each job, as these do.
test "moving one job saves no overdue day or missed deadline, even if the search is cut short" (
  seed: Int,
  effort: u8,
) {
  set_time_limit(120s)
  firm = made_up.firm(seed, max_sites: 5, max_jobs_at_site: 3, max_people: 3, days: 21)
  trips = choose_trips(firm.sites, firm.staff, firm.period, 60, 20 * Int(effort))
  expect firm.better_moved_alone(trips) == []
}

test "no job is short of the margin when moving it would help, even if the search is cut short" (
  seed: Int,
  effort: u8,
  any_margin: Margin,
) {
  set_time_limit(120s)
  margin = each(any_margin, 1 + any_margin % 5)
  firm = made_up.firm(seed, max_sites: 5, max_jobs_at_site: 3, max_people: 3, days: 21)
  trips = choose_trips(firm.sites, firm.staff, firm.period, 60, 20 * Int(effort), margin)
  expect firm.better_moved_alone(trips, margin) == []
}

test "no margin gives more overdue days than the plan without one, or as many and more misses" (
  seed: Int,
  effort: u8,
  margin: Margin,
) {
  set_time_limit(120s)
  firm = made_up.firm(seed, max_sites: 5, max_jobs_at_site: 3, max_people: 3, days: 21)
  lateness = [margin, 0].map(tried => {
    trips = choose_trips(firm.sites, firm.staff, firm.period, 60, 20 * Int(effort), tried)
    score = staff_model.score_of(
      firm,
      staff_plan.lay_out(firm.sites, firm.staff, firm.period, trips),
      tried,
    )
    (score.overdue_days, score.misses)
  })

  expect lateness[0] <= lateness[1]
}

test "once the margin exceeds every job's limit, raising it changes no trip" (
  seed: Int,
  effort: u8,
  extra: Margin,
) {
  set_time_limit(120s)
  firm = made_up.firm(seed, max_sites: 5, max_jobs_at_site: 3, max_people: 3, days: 21)
  limits = firm.sites.flat_map(site => site.jobs.map(job => job.early_limit))
  enough = 1 + (limits.max() else panic("it has jobs"))
  trips = [enough, min(enough + 1 + extra, 90)].map(margin => {
    choose_trips(firm.sites, firm.staff, firm.period, 60, 20 * Int(effort), margin)
  })

  expect trips[0] == trips[1]
}

test "when labor is free, the cheaper of two sites gets the extra trip" {
  jobs: List<Job> = [samples.job(10, 20, 0), samples.job(10, 20, 5)]
  hours = "Mon-Sun 09:00-12:00"
  costs = each([Price(0), Price(0.01)], [Price(999_999_999.99), Price(1_000_000_000)])
  cheaper = each(0, 1)
  all_sites = List.filled_by(2, index => {
    Site {
      name: "test",
      trip_cost: costs[if index == cheaper { 0 } else { 1 }],
      opening: samples.open(hours),
      jobs,
    }
  })

  ann = samples.person(hours)
  trips = choose_trips(all_sites, [ann], Period { first: 0, last: 13 }, 0)
  expect trips.size == 3 and trips[0] == Trip { day: 9, person: 0, site: cheaper, jobs: [1] }
}
