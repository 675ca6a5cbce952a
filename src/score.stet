// How good a plan is, or one job's part of it. Less is better. Each record here compares by its
// fields in turn, so no saving of money can make up for any shortfall.

// How far some jobs are from meeting every deadline with the margin in hand.
pub data Shortfall {
  overdue_days: Int = 0,
  misses: Int = 0,        // The deadlines that are missed.
  lacking_days: Int = 0,  // The days that services lack of their jobs' margins.
}

pub Shortfall is Ordered

pub fn Shortfall.is_zero(self) -> Bool { self == Shortfall {} }

pub fn Shortfall.plus(self, other: Shortfall) -> Shortfall {
  Shortfall {
    overdue_days: @overdue_days + other.overdue_days,
    misses: @misses + other.misses,
    lacking_days: @lacking_days + other.lacking_days,
  }
}

pub fn Shortfall.minus(self, other: Shortfall) -> Shortfall { @plus(other.map(count => -count)) }

pub fn Shortfall.map(self, change: fn(Int) -> Int) -> Shortfall {
  Shortfall {
    overdue_days: change(@overdue_days),
    misses: change(@misses),
    lacking_days: change(@lacking_days),
  }
}

// Whether this has fewer overdue days, or as many and fewer missed deadlines.
pub fn Shortfall.is_less_late(self, other: Shortfall) -> Bool {
  (@overdue_days, @misses) < (other.overdue_days, other.misses)
}

// Whether a move from `before` adds no more than `slack`. Only the first part that changed counts.
pub fn Shortfall.is_within(self, before: Shortfall, slack: Shortfall) -> Bool {
  rise = @minus(before)
  if rise.overdue_days != 0 {
    rise.overdue_days <= slack.overdue_days
  } else if rise.misses != 0 {
    rise.misses <= slack.misses
  } else {
    rise.lacking_days <= slack.lacking_days
  }
}

pub fn sum(parts: [Shortfall]) -> Shortfall {
  var whole = Shortfall {}
  for part in parts { whole = whole.plus(part) }

  whole
}

// The score of one job's dates. `money` is in thousandths of a cent, since one day of a long cycle
// may be worth less than a cent.
pub data Cost { shortfall: Shortfall = Shortfall {}, money: Int = 0 }

pub Cost is Ordered

// The score of a plan, which is its jobs' costs and its trips. The money of all the sites together
// may not fit in an Int.
pub data Total { shortfall: Shortfall = Shortfall {}, money: i128 = 0 }

pub Total is Ordered

pub fn Total.add(edit self, cost: Cost) {
  @shortfall = @shortfall.plus(cost.shortfall)
  @money += cost.money
}

pub fn Total.subtract(edit self, cost: Cost) {
  @shortfall = @shortfall.minus(cost.shortfall)
  @money -= cost.money
}

// Whether a move from `before` adds no more than `slack`. Money only counts if the shortfall stays
// the same.
pub fn Total.is_within(self, before: Total, slack: Cost) -> Bool {
  if @shortfall == before.shortfall { return @money - before.money <= slack.money }
  @shortfall.is_within(before.shortfall, slack.shortfall)
}
