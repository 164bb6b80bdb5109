// Weighs pushes across the hand's errors, for the computer at every level and for the rival that it
// imagines.
//
// A *slide* is a glass and the distance that its push really came out at. A shot is worth the
// average rating of the slides that it could become. So that ties are exact, that's kept as a sum
// over the hand's sixteen equally likely errors.
import ./hand { max_wobble, wobbles }
import ./round { Push, Shot, max_push, min_push }
import ./sundae { Sundae }

// The distances that a push can come out at.
pub const shortest = min_push - max_wobble
const longest = max_push + max_wobble
pub const distance_count = longest - shortest + 1

// One glass's slide at each distance, from the shortest. Seven pushes can come out at the same
// distance, so rating it just once saves most of the work.
pub type Ratings = List<Int> where it.size == distance_count

pub data Weighed { sundae: Sundae, push: Push, worth: Int }

pub fn Weighed.shot(self) -> Shot { Shot { kind: @sundae.kind, push: @push } }

// All seven errors count, each by the odds of the difference of two four-sided dice.
pub spec fn by_the_odds(push: Push, rate: fn(Size) -> Int) -> Int {
  4 * rate(push)
    + 3 * (rate(push - 1) + rate(push + 1))
    + 2 * (rate(push - 2) + rate(push + 2))
    + (rate(push - 3) + rate(push + 3))
}

pub spec fn is_listed(shots: [Weighed], sundae: Sundae, push: Int) -> Bool {
  any shot in shots { shot.sundae == sundae and shot.push == push }
}

// Lists a glass's shots from the softest push.
pub fn weigh_pushes(sundae: Sundae, ratings: Ratings) -> List<Weighed> {
  claim every shot in result {
    shot.sundae == sundae
      and shot.worth == by_the_odds(shot.push, distance => ratings[distance - shortest])
  }

  claim every push: Push { is_listed(result, sundae, push) }

  var shots = List<Weighed>()
  for push in min_push..max_push + 1 {
    worth = wobbles.sum(wobble => ratings[push + wobble - shortest])
    shots.push(Weighed { sundae, push, worth })
  }

  shots
}

// Of shots that are worth the same, it's the first in the list.
pub fn best_of(shots: [Weighed]) -> Weighed {
  claim shots.has(result) and every shot in shots { shot.worth <= result.worth }

  shots.max_by(shot => shot.worth) else panic("the clerk whose turn it is has a glass")
}
