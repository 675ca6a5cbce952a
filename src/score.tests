const most = Int.max_value()

test "overdue days come first, then missed deadlines, then lacking days, and then money" {
  expect Shortfall { misses: most, lacking_days: most } < Shortfall { overdue_days: 1 }
  expect Cost { shortfall: Shortfall { lacking_days: most }, money: most }
    < Cost { shortfall: Shortfall { misses: 1 } }
  expect Cost { money: most } < Cost { shortfall: Shortfall { lacking_days: 1 } }
  expect Total { money: most } < Total { shortfall: Shortfall { lacking_days: 1 } }
}

test "being less late goes by overdue days and missed deadlines, and not by the margin" {
  late = Shortfall { overdue_days: 5, misses: 2, lacking_days: 9 }
  expect Shortfall { overdue_days: 4, misses: 3 }.is_less_late(late)
  expect Shortfall { ..late, misses: 1 }.is_less_late(late)
  expect not Shortfall { ..late, lacking_days: 0 }.is_less_late(late)
}
