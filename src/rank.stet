// A cost as one number, which adds up and compares as the cost does, but takes less time to.
import ./score { Cost, Shortfall }

// Each part of the cost has its own bits, with room for all that one job can come to in a year of
// 366 days. Below them is a tag, which settles ties and says where the cost came from.
pub type Rank = i128

// A tag tells 512 things apart, such as the 366 days and the time before them.
const tag_bits = 9

// At the highest prices, a job that fills a day wastes under 2.4e15 units, and a move prices a day
// at about 1e15. So a year comes to under 2^62, even with the toll that `cheapest` adds.
const money_bits = 64

// 366 services that each lack 90 days lack 32,940, which is under 2^16.
const lacking_bits = 16

// There's at most one miss for each service and one after the last, and 367 is under 2^9.
const miss_bits = 9

// The whole calendar has under 2^22 days.
const overdue_bits = 28

const money_shift = tag_bits
const lacking_shift = money_shift + money_bits
const miss_shift = lacking_shift + lacking_bits
const overdue_shift = miss_shift + miss_bits

pub const max_tag = (1 << tag_bits) - 1

// This is 2^126. That's more than any cost, and still has room for one to be added to it.
pub const unreachable: Rank = 1 << (overdue_shift + overdue_bits)

// These return ranks whose tags are 0. A cost's rank is the sum of the two.
pub inline fn of_money(money: Int) -> Rank { Rank(money) << money_shift }

pub inline fn of_shortfall(shortfall: Shortfall) -> Rank {
  (Rank(shortfall.overdue_days) << overdue_shift)
    + (Rank(shortfall.misses) << miss_shift)
    + (Rank(shortfall.lacking_days) << lacking_shift)
}

pub inline fn with_tag(rank: Rank, new_tag: Int) -> Rank { (rank & ~Rank(max_tag)) | new_tag }

pub inline fn tag(rank: Rank) -> Int { Int(rank & max_tag) }

pub inline fn overdue_days(rank: Rank) -> Int { Int(rank >> overdue_shift) }

pub fn cost(rank: Rank) -> Cost {
  shortfall = Shortfall {
    overdue_days: overdue_days(rank),
    misses: part(rank, miss_shift, miss_bits),
    lacking_days: part(rank, lacking_shift, lacking_bits),
  }

  Cost { shortfall, money: part(rank, money_shift, money_bits) }
}

fn part(rank: Rank, shift: Int, bits: Int) -> Int { Int((rank >> shift) & ((Rank(1) << bits) - 1)) }

// The ranks that were added most recently, up to a fixed number of them.
pub type Window {
  // From `next` on, each of these is the least of the older ranks from there to the end.
  ranks: List<Rank>,
  next: Size = 0,
  newer: Rank = unreachable,  // The least of those before `next`.
}

pub fn Window.new(size: Size) -> Window { Window { ranks: List.filled(size, unreachable) } }

// Adds a rank in place of the oldest, and returns the least. That takes constant time on average.
pub inline fn Window.slide(edit self, rank: Rank) -> Rank {
  @ranks[@next] = rank
  @newer = min(@newer, rank)
  @next += 1
  if @next == @ranks.size {
    var least = unreachable
    for edit older in reverse @ranks {
      least = min(least, older)
      older = least
    }

    @next = 0
    @newer = unreachable
  }

  min(@ranks[@next], @newer)
}
