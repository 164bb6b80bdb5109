// The computer takes two seconds at most, even over a row of seven touching glasses at the edge of
// the water. Such a row takes thousands of knocks to settle.
import /src/computer
import /src/level { Level }
import /src/motion { Patch }
import /src/round { Push, Round, Shot }
import /src/sundae { Kind }

const shots: List<(Kind, Push)> = [
  (:mug, 54),
  (:parfait, 51),
  (:boat, 48),
  (:dish, 45),
  (:dish, 47),
  (:tulip, 43),
  (:tulip, 40),
]

fn main() -> u8 {
  var round = Round(:player, [Patch { first: 24, last: 31 }, Patch { first: 40, last: 48 }])
  for (kind, push) in shots {
    if not round.can_slide(kind) { panic("each glass is slid once") }
    _ = round.play(Shot { kind, push }, 0)
  }

  for level in Level.all {
    start = Clock.monotonic()
    shot = computer.choose(round, level)
    taken = Clock.monotonic() - start
    Console.print("{level.name} took {taken} to push the {shot.kind.name} at {shot.push}")
    if taken > 2s { return 1 }
  }

  0
}
