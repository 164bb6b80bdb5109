// The unsteady hand. It isn't told whose turn it is, so it can't favor either clerk.
import random

pub const max_wobble = 3

// How much harder or softer than intended a push comes out.
pub type Wobble = Int where -max_wobble <= it <= max_wobble

// Each entry is equally likely. Both the hand and the computer's plans go by this list.
pub const wobbles: List<Wobble> = [-3, -2, -2, -1, -1, -1, 0, 0, 0, 0, 1, 1, 1, 2, 2, 3]

// They have the odds of the difference of two four-sided dice.
claim every wobble: Wobble { wobbles.count(entry => entry == wobble) == 4 - wobble.abs() }

// A hand can't be copied, and so nor can a contest: a copy would give away the errors to come.
pub unique type Hand { rng: random.Rng }

pub fn Hand.new(rng: random.Rng) -> Hand {
  claim identical(result.rng, rng)

  Hand { rng }
}

pub fn Hand.wobble(edit self) -> Wobble {
  // It's one draw, in which every entry has the same chance.
  claim random.Rng.below.calls.size == 1
  claim any random.Rng.below(_, choices) returned drawn {
    choices == wobbles.size and result == wobbles[drawn]
  }

  // It's the next draw of the hand's own generator, which then moves on.
  claim before random.Rng.below(rng, _) { identical(rng, old @rng) }
  claim every random.Rng.below(rng, _) returned _ { identical(@rng, rng) }

  wobbles[@rng.below(wobbles.size)]
}

test "the hand errs like the difference of two four-sided dice" {
  var hand = Hand(random.new(1)), seen = Map<Int, Int>()
  for _ in 0..160_000 { seen.increment(hand.wobble()) }
  for wobble in -3..=3 {
    expect (seen[wobble] - 10_000 * (4 - wobble.abs())).abs() < 500
  }
}
