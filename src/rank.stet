// A cost as one number, which adds up and compares as the cost does, but takes less time to.
import ./score { Cost, Shortfall }

// Each part of the cost has room for all that one job can come to in a year. Below them is a tag,
// which settles ties and says where the cost came from.
pub type Rank = i128

const money_bit = 9
const lacking_bit = 73
const miss_bit = 89
const overdue_bit = 98

pub const max_tag = (1 << money_bit) - 1

// This is more than any cost, and still has room for one to be added to it.
pub const unreachable: Rank = 1 << 126

// Returns a rank whose tag is 0.
pub inline fn of(cost: Cost) -> Rank {
  (Rank(cost.shortfall.overdue_days) << overdue_bit)
    + (Rank(cost.shortfall.misses) << miss_bit)
    + (Rank(cost.shortfall.lacking_days) << lacking_bit)
    + (Rank(cost.money) << money_bit)
}

pub inline fn with_tag(rank: Rank, new_tag: Int) -> Rank { (rank & ~Rank(max_tag)) | new_tag }

pub inline fn tag(rank: Rank) -> Int { Int(rank & max_tag) }

pub inline fn overdue_days(rank: Rank) -> Int { Int(rank >> overdue_bit) }

pub fn cost(rank: Rank) -> Cost {
  shortfall = Shortfall {
    overdue_days: overdue_days(rank),
    misses: part(rank, miss_bit, overdue_bit),
    lacking_days: part(rank, lacking_bit, miss_bit),
  }

  Cost { shortfall, money: part(rank, money_bit, lacking_bit) }
}

fn part(rank: Rank, low_bit: Int, high_bit: Int) -> Int {
  Int((rank >> low_bit) & ((Rank(1) << (high_bit - low_bit)) - 1))
}

// The ranks that were added most recently, up to a fixed number of them.
pub type Window {
  // From `next` on, each of these is the least of the older ranks from there to the end.
  ranks: List<Rank>,
  next: Size = 0,
  newer: Rank = unreachable,  // The least of those before `next`.
}

pub fn Window.new(size: Size) -> Window { Window { ranks: List.filled(size, unreachable) } }

// Adds a rank in place of the oldest, and returns the least. That takes constant time on average.
pub inline fn Window.slide(edit self, rank: Rank) -> Rank {
  @ranks[@next] = rank
  @newer = min(@newer, rank)
  @next += 1
  if @next == @ranks.size {
    var least = unreachable
    for edit older in reverse @ranks {
      least = min(least, older)
      older = least
    }

    @next = 0
    @newer = unreachable
  }

  min(@ranks[@next], @newer)
}
