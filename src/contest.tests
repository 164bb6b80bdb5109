import ./round { Push }

fn plain_shot(round: Round, push: Push) -> Shot {
  Shot { kind: round.tray(round.clerk)[0].kind, push }
}

// Plays to the end against a player who always gives the same push.
fn play_out(edit contest: Contest, push: Push) -> List<Turn> {
  var turns = List<Turn>()
  while not contest.is_over() {
    if contest.round.is_over() { contest.start_next_round() }
    turns.push(match contest.round.clerk {
      :player => contest.take_turn(plain_shot(contest.round, push))
      :computer => contest.take_computers_turn()
    })
  }

  turns
}

test "each clerk opens a round, and the computer beats both dribbling and smashing" {
  var contest = Contest(1)
  turns = play_out(edit contest, each(28, 70))
  expect turns.size == 20
  expect (turns[0].clerk, turns[10].clerk) == (:player, :computer)
  expect contest.bites() == turns.flat_map(turn => turn.bites)
  expect contest.leader() == :computer
}

test "the errors are the same whoever is pushing, and however hard" (seed: Int, a: Push, b: Push) {
  var contest = Contest(seed), swapped = Contest { ..Contest(seed), round: Round(:computer, []) }
  while not contest.round.is_over() {
    turn = contest.take_turn(plain_shot(contest.round, a))
    other = swapped.take_turn(plain_shot(swapped.round, b))
    expect turn.clerk != other.clerk and turn.wobble == other.wobble
  }
}

test "the computer takes the same shot whichever error is coming" {
  turns = List.filled_by(12, seed => {
    var contest = Contest { ..Contest(seed), round: Round(:computer, []) }
    contest.take_computers_turn()
  })

  expect turns.all(turn => turn.shot == turns[0].shot)
  expect turns.any(turn => turn.wobble < 0) and turns.any(turn => turn.wobble > 0)
}

test "the wet patches are apart, between the line and the end" (seed: Int) {
  wet = Contest(seed).round.counter.wet
  expect foul_line < wet[0].first < wet[0].last < wet[1].first - 1
  expect wet[1].first < wet[1].last < counter_length
}

expect Contest(1).leader() is none
