import ./computer { choose }
import ./customer { serve }
import ./motion { Patch }
import ./round { Shot, Turn }
import ./setups { counter_with, round_after, sample_pushes }

// What follows is a plain version of the rule. It plays every shot with every error on a copy of
// the round, and shares no work between them.
fn all_shots(round: Round) -> List<Shot> {
  round.tray(round.clerk)
    .flat_map(sundae => List.filled_by(61, at => Shot { kind: sundae.kind, push: 10 + at }))
}

fn lead_in(turn: Turn) -> Int {
  turn.bites.sum(bite => if bite.sundae.owner == turn.clerk {
    bite.customer.tip
  } else {
    -bite.customer.tip
  })
}

// The average of a value after the shot, in sixteenths.
fn average(round: Round, shot: Shot, value: fn(Turn, Round) -> Int) -> Int {
  var total = 0
  for wobble in -3..=3 {
    var trial = copy round
    turn = trial.play(shot, wobble)
    total += (4 - wobble.abs()) * value(turn, trial)
  }

  total
}

fn plain_reply(round: Round) -> Int {
  if round.is_over() { return 0 }
  all_shots(round).map(shot => average(round, shot, (turn, _) => lead_in(turn))).max()
    else panic("the rival has a glass")
}

fn plain_worth(round: Round, shot: Shot) -> Int {
  average(round, shot, (turn, after) => 16 * lead_in(turn) - plain_reply(after))
}

fn is_wasted(take round: Round, shot: Shot) -> Bool {
  var untouched = copy round.counter
  bites = serve(edit untouched)
  turn = round.play(shot, 0)
  owners_of_lost =
    turn.moves.filter(move => move.to < 15 or move.to > 64).map(move => move.sundae.owner)
  keeps_its_glass = turn.moves.any(move => move.from == 0 and 15 <= move.to <= 64)
  gains = lead_in(turn) > lead_in(Turn { ..turn, bites })
  not (keeps_its_glass or owners_of_lost.has(turn.clerk.rival()) or gains)
}

fn is_lost_and_moves_nothing(take round: Round, shot: Shot) -> Bool {
  round.play(shot, 0).moves.all(move => {
    if move.from == 0 { move.to < 15 or move.to > 64 } else { move.to == move.from }
  })
}

fn plain_best_shot(round: Round) -> Shot {
  var shots = all_shots(round).filter(shot => not is_wasted(round, shot))
  if shots.is_empty() {
    shots = all_shots(round).filter(shot => not is_lost_and_moves_nothing(round, shot))
  }

  if shots.is_empty() { shots = all_shots(round) }

  worths = shots.map(shot => plain_worth(round, shot))
  shots[
    worths.find_where(worth => worths.all(other => other <= worth)) else panic("there's a shot")
  ]
}

test "it takes the plain version's shot late in a round" {
  set_time_limit(120s)
  pushes = each(sample_pushes)
  round = round_after(pushes[..each(7, 8, 9)])
  expect choose(round, :hard) == plain_best_shot(round)
}

test "on any round's last slide, only that serving counts" (pushes: [Push; 9]) {
  round = round_after(pushes)
  expect choose(round, :hard) == plain_best_shot(round)
}

// A glass that stops just past the line is what tempts it, or forces it, to lose one.
type ToTheLine = Int where 15 <= it <= 20

test "on a last slide with a glass by the line, it takes the plain version's shot" (
  pushes: [Push; 8],
  blocking: ToTheLine,
) {
  round = round_after(pushes[..] + [blocking])
  expect choose(round, :hard) == plain_best_shot(round)
}

type Pushes = List<Push> where it.size <= 8

test "at any turn, it never loses a glass for nothing while it has another shot" (
  pushes: Pushes,
  blocking: ToTheLine,
) {
  set_time_limit(120s)
  round = round_after(pushes + [blocking])
  expect not is_wasted(round, choose(round, :hard))
    or all_shots(round).all(shot => is_wasted(round, shot))
}

test "it doesn't give up its dish just to nudge a glass that nobody can reach" {
  var round = Round(:player, [Patch { first: 21, last: 24 }, Patch { first: 44, last: 52 }])
  _ = round.play(Shot { kind: :mug, push: 47 }, 1)
  _ = round.play(Shot { kind: :mug, push: 56 }, -1)
  _ = round.play(Shot { kind: :parfait, push: 15 }, 2)
  expect choose(round, :hard) == Shot { kind: :boat, push: 34 }
}

test "the best reply may be one that loses tips" {
  // The mug by the line shields the boat from anything that a dish can do.
  counter = counter_with([(:computer, :boat, 52), (:computer, :mug, 16)])
  expect best_reply(counter, [Sundae.full(:player, :dish)]) == -9 * 16
  expect best_reply(counter, []) == 0
}
