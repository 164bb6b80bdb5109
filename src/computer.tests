import ./customer { serve }
import ./motion { Patch }
import ./setups { play_from_tray, round_after, sample_pushes, sample_water }
import ./sundae { Kind }
import ./weighing { shortest }

test "it aims for the middle of the best gap, where an inch's error does no harm" {
  // With a steady hand, 51, 52 and 53 would all feed both Dot and Earl.
  expect choose(Round(:computer, []), :normal) == Shot { kind: :boat, push: 52 }
}

test "it allows for a wet patch" {
  expect choose(Round(:computer, [Patch { first: 21, last: 28 }]), :normal)
    == Shot { kind: :boat, push: 48 }
}

test "it passes up the best spot if an error there would cost too much" {
  // The gap at 52 is wet, which doubles every error. The gap at 44 pays less, but is dry.
  round = Round(:computer, [Patch { first: 48, last: 58 }])
  chosen = choose(round, :normal)
  expect chosen == Shot { kind: :boat, push: 44 }
  var rater = Rater(round, :more_servings)
  ratings = rater.rate_slides(Sundae.full(:computer, :boat))
  expect ratings[50 - shortest] > ratings[chosen.push - shortest]
}

test "it knocks a well-placed rival off the counter" {
  var round = Round(:player, [])
  _ = round.play(Shot { kind: :boat, push: 52 }, 0)
  expect round.play(choose(round, :normal), 0).moves.map(move => move.fate()) == [:fell, :stands]
}

test "it counts on two more servings, but on none after the round's end" {
  (short_slides, servings) = each((0, 3), (7, 3), (8, 2), (9, 1))
  var round = Round(:player, [])
  for _ in 0..short_slides { _ = play_from_tray(edit round, 0, 10) }

  // Only Earl can reach it, and he tips 5c. A rating is in sixteenths.
  var rater = Rater(round, :more_servings)
  expect rater.rate_slides(Sundae.full(round.clerk, :boat))[56 - shortest] == 16 * 5 * servings
}

test "shots are listed by the tray and then from the softest push, which is what breaks a tie" {
  round = Round(:computer, [])
  expect weigh_shots(round, :more_servings).map(shot => shot.shot())
    == Kind.all.flat_map(kind => List.filled_by(61, at => Shot { kind, push: 10 + at }))
}

// A plain version of the computer's rule. It throws the two dice every way that they can fall.
fn plain_worth(round: Round, shot: Shot) -> Int {
  var total = 0
  for first_die in 1..=4 {
    for second_die in 1..=4 {
      var trial = copy round
      var bites = copy trial.play(shot, first_die - second_die).bites, counter = copy trial.counter
      if trial.waiting.size >= 1 { bites.extend(serve(edit counter)) }
      if trial.waiting.size >= 2 { bites.extend(serve(edit counter)) }
      for bite in bites {
        total += if bite.sundae.owner == round.clerk {
          bite.customer.tip
        } else {
          -bite.customer.tip
        }
      }
    }
  }

  total
}

test "at every turn of a round, no shot is worth more than its choice" {
  pushes = each(sample_pushes)
  for played in 0..pushes.size {
    round = round_after(pushes[..played])
    best = plain_worth(round, choose(round, :normal))
    for sundae in round.tray(round.clerk) {
      for push in 10..=70 {
        expect plain_worth(round, Shot { kind: sundae.kind, push }) <= best
      }
    }
  }
}

test "easy overlooks a glass that's in its way, and hits it all the same" {
  var round = Round(:player, [Patch { first: 21, last: 28 }])
  _ = round.play(Shot { kind: :mug, push: 36 }, 0)
  shot = choose(round, :easy)
  expect shot == Shot { kind: :boat, push: 48 } and shot != choose(round, :normal)
  expect round.play(shot, 0).moves[0].to > 40
}

test "at every turn, easy plays as normal would if all the earlier glasses had been lost" {
  var round = Round(:player, sample_water), bare = Round(:player, sample_water)
  for push in sample_pushes[0] {
    expect choose(round, :easy) == choose(bare, :normal)
    _ = play_from_tray(edit round, push, push)
    _ = play_from_tray(edit bare, push, 10)
  }
}
