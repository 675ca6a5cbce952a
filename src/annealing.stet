// How much worse a move may make a plan and still be kept. That's its slack. Every search starts
// with some, so that it can leave a plan that no single move improves, and has less and less as it
// goes (simulated annealing).
import random { Rng }
import ./score { Cost, Shortfall }

const starting_slack_in_trips = 0.4  // This was tuned on generated sites.

// A search that starts with this slack never falls further short, though it may cost more.
pub const strict = Shortfall {}

// Returns a starting slack that's the same for each part of the shortfall.
pub fn loose_by(count: Int) -> Shortfall { strict.map(_ => count) }

// Returns the slack for one move, in a search that has `left` of its `length` still to go.
pub fn draw_slack(
  start: Shortfall,
  trip_money: Int,
  left: Int,
  length: Int,
  edit rng: Rng,
) -> Cost {
  scale = -(1.0 - rng.float()).ln() * (F64(left) / F64(length))
  Cost {
    shortfall: start.map(count => round_down(scale * F64(count))),
    money: round_down(scale * starting_slack_in_trips * F64(trip_money)),
  }
}

// Returns the same for a search that doesn't look at money.
pub fn draw_unpriced_slack(start: Shortfall, left: Int, length: Int, edit rng: Rng) -> Shortfall {
  draw_slack(start, 0, left, length, edit rng).shortfall
}

fn round_down(slack: F64) -> Int {
  slack.to_int() else panic("the slack is a few days or trips")
}
