import ./motion { Patch }

test "it aims for the middle of the best gap, where an inch's error does no harm" {
  // With a steady hand, 51, 52 and 53 would all feed both Dot and Earl.
  expect choose(Round(:computer, [])) == Shot { kind: :boat, push: 52 }
}

test "it allows for a wet patch" {
  expect choose(Round(:computer, [Patch { first: 21, last: 28 }])) == Shot { kind: :boat, push: 48 }
}

test "it passes up the best spot if an error there would cost too much" {
  // The gap at 52 is wet, which doubles every error. The gap at 44 pays less, but is dry.
  round = Round(:computer, [Patch { first: 48, last: 58 }])
  chosen = choose(round)
  expect chosen == Shot { kind: :boat, push: 44 }
  expect lead_after(round, Shot { kind: :boat, push: 50 }, 0) > lead_after(round, chosen, 0)
}

test "it knocks a well-placed rival off the counter" {
  var round = Round(:player, [])
  _ = round.play(Shot { kind: :boat, push: 52 }, 0)
  expect round.play(choose(round), 0).moves.map(move => move.fate()) == [:fell, :stands]
}
