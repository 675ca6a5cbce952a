// How the tests' slow models score a plan. It uses nothing of score.stet, so that one slip can't
// change both the program and what judges it.

// Every interval in the small made-up sites and firms divides this, so their waste is exact.
pub const scale = 2520

pub data Score {
  overdue_days: Int = 0,
  misses: Int = 0,
  lacking_days: Int = 0,
  money: Int = 0,  // In units of 1/`scale` of a cent, unless a test gives its own prices.
}

pub Score is Ordered

pub fn Score.plus(self, other: Score) -> Score {
  Score {
    overdue_days: @overdue_days + other.overdue_days,
    misses: @misses + other.misses,
    lacking_days: @lacking_days + other.lacking_days,
    money: @money + other.money,
  }
}

// Adds a deadline that's passed by this many days, which is only missed if that's above 0.
pub fn Score.later_by(self, days: Int) -> Score {
  if days > 0 { @plus(Score { overdue_days: days, misses: 1 }) } else { self }
}

pub fn Score.without_money(self) -> Score { Score { ..self, money: 0 } }
