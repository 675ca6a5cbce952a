// Each part is nothing, one, or the most that a job can come to in a year.
fn each_cost() -> Cost {
  shortfall = Shortfall {
    overdue_days: each(0, 1, 3_652_424),
    misses: each(0, 1, 367),
    lacking_days: each(0, 1, 366 * 90),
  }

  Cost { shortfall, money: each(0, 1, Int.max_value()) }
}

fn of(given: Cost) -> Rank { of_shortfall(given.shortfall) + of_money(given.money) }

test "a rank keeps its cost and its tag" {
  given = each_cost()
  given_tag = each(0, max_tag)
  rank = with_tag(with_tag(of(given), 1), given_tag)
  expect cost(rank) == given
  expect tag(rank) == given_tag
  expect rank < unreachable
}

test "a lower cost has a lower rank, whatever the tags" {
  one = each_cost()
  other = each_cost()
  expect (with_tag(of(one), max_tag) < of(other)) == (one < other)
}

test "a window gives the least of the latest ranks" (ranks: List<u8>) {
  size = each(1..=5)
  var window = Window(size)
  for index, rank in ranks {
    expect window.slide(rank) == Rank(ranks[..index + 1].last_items(size).min() else 0)
  }
}
