// Sets up rounds and counters for the other tests.
import ./counter { Counter }
import ./hand { Wobble }
import ./motion { Patch }
import ./round { Push, Round, Shot, Turn }
import ./sundae { Clerk, Kind, Sundae }

pub const sample_water: List<Patch> = [Patch { first: 22, last: 27 }, Patch { first: 47, last: 55 }]

// The pushes of two whole rounds.
pub const sample_pushes: List<List<Push>> = [
  [52, 44, 28, 60, 36, 70, 45, 21, 57, 33],
  [30, 34, 66, 49, 25, 40, 62, 53, 19, 47],
]

// Any `choice` picks one of the glasses that are left on the tray.
pub fn play_from_tray(edit round: Round, choice: Size, push: Push, wobble: Wobble = 0) -> Turn {
  tray = round.tray(round.clerk)
  round.play(Shot { kind: tray[choice % tray.size].kind, push }, wobble)
}

// The player opens, on the sample water. Each push picks its own glass, and comes out just right.
pub fn round_after(pushes: [Push]) -> Round {
  var round = Round(:player, sample_water)
  for push in pushes { _ = play_from_tray(edit round, push, push) }
  round
}

// Slides these full glasses along a dry counter, in order, while nobody eats.
pub fn counter_with(glasses: [(Clerk, Kind, Push)]) -> Counter {
  var counter = Counter([])
  for (owner, kind, push) in glasses { _ = counter.slide(Sundae.full(owner, kind), push) }
  counter
}
