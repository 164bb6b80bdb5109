// The unsteady hand. It isn't told whose turn it is, so it can't favor either clerk.
import random

// How much harder or softer than intended a push comes out.
pub type Wobble = Int where -3 <= it <= 3

// Each entry is equally likely. Both the hand and the computer's plans go by this list.
pub const wobbles: List<Wobble> = [-3, -2, -2, -1, -1, -1, 0, 0, 0, 0, 1, 1, 1, 2, 2, 3]

// A hand can't be copied, and so nor can a contest: a copy would give away the errors to come.
pub unique type Hand { rng: random.Rng }

pub fn Hand.new(rng: random.Rng) -> Hand { Hand { rng } }

pub fn Hand.wobble(edit self) -> Wobble { wobbles[@rng.below(wobbles.size)] }

test "the hand errs like the difference of two four-sided dice" {
  var hand = Hand(random.new(1)), seen = Map<Int, Int>()
  for _ in 0..160_000 { seen.increment(hand.wobble()) }
  for wobble in -3..=3 {
    expect (seen[wobble] - 10_000 * (4 - wobble.abs())).abs() < 500
  }
}
