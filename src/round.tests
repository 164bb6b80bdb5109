import ./setups { play_from_tray }

test "clerks alternate, and the wobble changes the push for either" {
  first = each(Clerk.all)
  var round = Round(first, [])
  expect round.play(Shot { kind: :boat, push: 50 }, 2).moves[0].to == 52
  turn = round.play(Shot { kind: :boat, push: 27 }, -3)
  expect (turn.clerk, turn.moves[1].to) == (first.rival(), 24)
  expect not round.can_slide(:boat) and round.can_slide(:mug)
  expect customer.tips(round.bites, first) == 18
  expect customer.tips(round.bites, first.rival()) == 3
}

test "in a whole round, each scoop is eaten once, lost or left over" (
  pushes: [(u8, Push, Wobble); 10],
  wet: [(u8, u8); 2],
) {
  var round = Round(:player, wet.map(((a, b)) => Patch { first: a % 64, last: b % 64 })), lost = 0
  for (choice, push, wobble) in pushes {
    turn = play_from_tray(edit round, choice, push, wobble)
    lost += turn.moves.filter(move => move.fate() != :stands).sum(move => Int(move.sundae.scoops))
  }

  expect round.is_over()
  expect round.bites.size + lost + round.counter.glasses.sum(glass => Int(glass.sundae.scoops))
    == 42
  for bite in round.bites {
    expect round.bites.count(other => other.sundae == bite.sundae) == 1
  }
}

test "the same shots go the same way for either clerk" (pushes: [(u8, Push, Wobble); 10]) {
  wet = [Patch { first: 20, last: 26 }, Patch { first: 45, last: 50 }]
  var round = Round(:player, wet), mirror = Round(:computer, wet)
  for (choice, push, wobble) in pushes {
    turn = play_from_tray(edit round, choice, push, wobble)
    mirrored = play_from_tray(edit mirror, choice, push, wobble)
    expect mirrored.shot == turn.shot
    expect mirrored.moves.map(move => move.to) == turn.moves.map(move => move.to)
    for clerk in Clerk.all {
      expect customer.tips(round.bites, clerk) == customer.tips(mirror.bites, clerk.rival())
    }
  }
}
