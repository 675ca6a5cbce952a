// How good a plan is, or one job's part of it. Less is better. Each record here compares by its
// fields in turn, so no saving of money can make up for any shortfall.
import ./sites { Margin }

// How far some jobs are from meeting every deadline with the margin in hand.
pub data Shortfall {
  overdue_days: Int = 0,
  misses: Int = 0,        // The deadlines that are missed.
  lacking_days: Int = 0,  // The days that services lack of their jobs' margins.
}

pub Shortfall is Ordered

pub fn Shortfall.is_zero(self) -> Bool { self == Shortfall {} }

pub fn Shortfall.plus(self, other: Shortfall) -> Shortfall {
  Shortfall {
    overdue_days: @overdue_days + other.overdue_days,
    misses: @misses + other.misses,
    lacking_days: @lacking_days + other.lacking_days,
  }
}

pub fn Shortfall.minus(self, other: Shortfall) -> Shortfall { @plus(other.map(count => -count)) }

pub fn Shortfall.map(self, change: fn(Int) -> Int) -> Shortfall {
  Shortfall {
    overdue_days: change(@overdue_days),
    misses: change(@misses),
    lacking_days: change(@lacking_days),
  }
}

// Whether this has fewer overdue days, or as many and fewer missed deadlines.
pub fn Shortfall.is_less_late(self, other: Shortfall) -> Bool {
  (@overdue_days, @misses) < (other.overdue_days, other.misses)
}

pub fn sum(parts: [Shortfall]) -> Shortfall {
  var whole = Shortfall {}
  for part in parts { whole = whole.plus(part) }

  whole
}

// The score of one job's dates. `money` is in thousandths of a cent, since one day of a long cycle
// may be worth less than a cent.
pub data Cost { shortfall: Shortfall = Shortfall {}, money: Int = 0 }

pub Cost is Ordered

// The score of a plan, which is its jobs' costs and its trips. The money of all the sites together
// may not fit in an Int.
pub data Total { shortfall: Shortfall = Shortfall {}, money: i128 = 0 }

pub Total is Ordered

pub fn Total.add(edit self, cost: Cost) {
  @shortfall = @shortfall.plus(cost.shortfall)
  @money += cost.money
}

pub fn Total.subtract(edit self, cost: Cost) {
  @shortfall = @shortfall.minus(cost.shortfall)
  @money -= cost.money
}

// Whether a search that ignores prices may go to this from `before`. Only the first part that has
// changed counts. With a margin, the slack is only for the days that services lack.
pub fn Shortfall.is_within(self, before: Shortfall, slack: F64, margin: Margin) -> Bool {
  late_slack = if margin == 0 { slack } else { 0.0 }
  if @overdue_days != before.overdue_days {
    F64(@overdue_days - before.overdue_days) <= late_slack
  } else if @misses != before.misses {
    F64(@misses - before.misses) <= late_slack
  } else {
    F64(@lacking_days - before.lacking_days) <= slack
  }
}
