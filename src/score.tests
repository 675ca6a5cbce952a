const most = Int.max_value()

test "overdue days come first, then missed deadlines, then lacking days, and then money" {
  expect Shortfall { misses: most, lacking_days: most } < Shortfall { overdue_days: 1 }
  expect Cost { shortfall: Shortfall { lacking_days: most }, money: most }
    < Cost { shortfall: Shortfall { misses: 1 } }
  expect Cost { money: most } < Cost { shortfall: Shortfall { lacking_days: 1 } }
  expect Total { money: most } < Total { shortfall: Shortfall { lacking_days: 1 } }
}

test "being less late goes by overdue days and missed deadlines, and not by the margin" {
  late = Shortfall { overdue_days: 5, misses: 2, lacking_days: 9 }
  expect Shortfall { overdue_days: 4, misses: 3 }.is_less_late(late)
  expect Shortfall { ..late, misses: 1 }.is_less_late(late)
  expect not Shortfall { ..late, lacking_days: 0 }.is_less_late(late)
}

fn total(overdue_days: Int, misses: Int, lacking_days: Int, money: Int) -> Total {
  Total { shortfall: Shortfall { overdue_days, misses, lacking_days }, money }
}

test "a move is judged by the slack for the first part that it changes" {
  before = total(10, 10, 10, 10)
  slack = Cost { shortfall: Shortfall { overdue_days: 1, misses: 2, lacking_days: 3 }, money: 4 }
  (kept, undone) = each(
    (total(11, 99, 99, 99), total(12, 0, 0, 0)),
    (total(10, 12, 99, 99), total(10, 13, 0, 0)),
    (total(10, 10, 13, 99), total(10, 10, 14, 0)),
    (total(10, 10, 10, 14), total(10, 10, 10, 15)),
  )
  expect kept.is_within(before, slack) and not undone.is_within(before, slack)
  expect before.is_within(undone, Cost {})
}
