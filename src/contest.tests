import ./round { Push }

// What --seed gives.
pub fn seeded(seed: Int) -> Seeds { Seeds { water: seed, hand: seed } }

fn plain_shot(round: Round, push: Push) -> Shot {
  Shot { kind: round.tray(round.clerk)[0].kind, push }
}

// Plays to the end against a player who always gives the same push.
fn play_out(edit contest: Contest, push: Push) -> List<Turn> {
  var turns = List<Turn>()
  while not contest.is_over() {
    if contest.round.is_over() { contest.start_next_round() }
    turns.push(match contest.round.clerk {
      :player => contest.take_turn(plain_shot(contest.round, push))
      :computer => contest.take_computers_turn()
    })
  }

  turns
}

test "each clerk opens a round, and the computer beats both dribbling and smashing" {
  var contest = Contest(seeded(1), :normal)
  turns = play_out(edit contest, each(28, 70))
  expect turns.size == 20
  expect (turns[0].clerk, turns[10].clerk) == (:player, :computer)
  expect contest.bites() == turns.flat_map(turn => turn.bites)
  expect contest.leader() == :computer
}

test "the errors are the same whoever is pushing, and however hard" (seed: Int, a: Push, b: Push) {
  var contest = Contest(seeded(seed), :normal)
  var swapped = Contest { ..Contest(seeded(seed), :normal), round: Round(:computer, []) }
  while not contest.round.is_over() {
    turn = contest.take_turn(plain_shot(contest.round, a))
    other = swapped.take_turn(plain_shot(swapped.round, b))
    expect turn.clerk != other.clerk and turn.wobble == other.wobble
  }
}

test "the computer takes the same shot whichever error is coming" {
  turns = List.filled_by(12, seed => {
    var contest = Contest { ..Contest(seeded(seed), :normal), round: Round(:computer, []) }
    contest.take_computers_turn()
  })

  expect turns.all(turn => turn.shot == turns[0].shot)
  expect turns.any(turn => turn.wobble < 0) and turns.any(turn => turn.wobble > 0)
}

// What chance decided in one contest.
data Luck { waters: List<List<Patch>>, errors: List<Int> }

// Every glass stops short, which is quick to play.
fn luck_from(seeds: Seeds) -> Luck {
  var contest = Contest(seeds, :normal)
  var luck = Luck { waters: [contest.round.counter.wet], errors: [] }
  while not contest.is_over() {
    if contest.round.is_over() {
      contest.start_next_round()
      luck.waters.push(contest.round.counter.wet)
    }

    luck.errors.push(contest.take_turn(plain_shot(contest.round, 10)).wobble)
  }

  luck
}

fn luck_of(seed: Int) -> Luck { luck_from(seeded(seed)) }

test "the water goes by its own seed, and the errors by the hand's" (seeds: Seeds) {
  expect luck_from(seeds)
    == Luck { waters: luck_of(seeds.water).waters, errors: luck_of(seeds.hand).errors }
}

test "each round's wet patches are apart, between the line and the end" (seed: Int) {
  waters = luck_of(seed).waters
  expect waters.map(wet => wet.size) == [2, 2]
  for wet in waters {
    expect foul_line < wet[0].first < wet[0].last < wet[1].first - 1
    expect wet[1].first < wet[1].last < counter_length
  }
}

test "no contest or round repeats another's luck" {
  lucks = List.filled_by(100, luck_of)
  rounds = lucks.flat_map(luck => [copy luck.errors[..10], copy luck.errors[10..]])
  expect Set.of(rounds).size == 200
  expect lucks.all(luck => luck.waters[0] != luck.waters[1])

  lengths = lucks.flat_map(luck => luck.waters[1].map(patch => patch.last - patch.first + 1))
  expect Set.of(lengths) == Set.of([4, 5, 6, 7, 8, 9, 10])
}

fn correlation(xs: [Int], ys: [Int]) -> F64 {
  F64(spread(xs, ys)) / (F64(spread(xs, xs)) * F64(spread(ys, ys))).sqrt()
}

// The covariance, times the square of the count.
fn spread(xs: [Int], ys: [Int]) -> Int {
  xs.size * List.filled_by(xs.size, at => xs[at] * ys[at]).sum() - xs.sum() * ys.sum()
}

test "neither the water nor an earlier error says anything about a coming one" {
  lucks = List.filled_by(400, luck_of)
  errors = List.filled_by(20, turn => lucks.map(luck => luck.errors[turn]))
  var clues = List<List<Int>>()
  for at in 0..4 {
    patches = lucks.map(luck => luck.waters[at / 2][at % 2])
    clues.push(patches.map(patch => patch.first))
    clues.push(patches.map(patch => patch.last - patch.first))
  }

  for coming in errors {
    // Chance alone gives about 0.05 over 400 contests, and a shared draw gives more than 0.8.
    for clue in clues { expect correlation(clue, coming).abs() < 0.2 }
    clues.push(coming)
  }
}

test "each clerk gets each error as often as the dice would give it" {
  lucks = List.filled_by(400, luck_of)

  // The player has the even turns of the first round and the odd ones of the second.
  for turns in [[0, 2, 4, 6, 8, 11, 13, 15, 17, 19], [1, 3, 5, 7, 9, 10, 12, 14, 16, 18]] {
    errors = lucks.flat_map(luck => turns.map(turn => luck.errors[turn]))
    for wobble in -3..=3 {
      expect (errors.count(error => error == wobble) - 250 * (4 - wobble.abs())).abs() < 100
    }
  }
}

expect Contest(seeded(1), :normal).leader() is none

test "the first slide fixes the level for good, even when the counter is empty again" {
  var contest = Contest(seeded(1), :hard)
  expect contest.set_level(:normal) and contest.set_level(:easy)
  while not contest.is_over() {
    if contest.round.is_over() {
      contest.start_next_round()
    } else {
      _ = contest.take_turn(plain_shot(contest.round, 10))
    }

    for level in Level.all {
      expect not contest.set_level(level) and contest.level == :easy
    }
  }
}
