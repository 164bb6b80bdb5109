import ./motion { Patch }

test "a turn tells of the push, each glass that moved and each tip" {
  var round = Round(:player, [])
  expect tell(round.play(Shot { kind: :boat, push: 50 }, 2)) == """
    You push the boat at 50, and it comes out 2 too hard.
      Your boat stops at 52.
      Dot eats from your boat, and tips 4c.
      Earl eats from your boat, and tips 5c.
    """
  expect tell(round.play(Shot { kind: :mug, push: 70 }, 0)) == """
    The computer pushes the mug at 70, and it comes out just right.
      The computer's mug stops at 51.
      Your boat takes a knock and sails off the end with 5 scoops. Crash!
      Dot eats from the computer's mug, and tips 4c.
      Earl eats from the computer's mug, and tips 5c.
    """
}

test "a foul and a last scoop are told" {
  var round = Round(:player, [])
  expect tell(round.play(Shot { kind: :dish, push: 10 }, -3)) == """
    You push the dish at 10, and it comes out 3 too soft.
      Your dish stops short of the line, so it's taken away.
      Nobody can reach a glass.
    """
  expect tell(round.play(Shot { kind: :dish, push: 28 }, 0))
    .ends_with("Bert finishes the computer's dish, and tips 3c.")
}

test "a preview has a row for each error" {
  expect preview(Round(:player, []), Shot { kind: :tulip, push: 62 }) == """
      push  chance  you   it  glasses
        59    1/16   5c   0c  tulip(4) to 59
        60    2/16   5c   0c  tulip(4) to 60
        61    3/16   5c   0c  tulip(4) to 61
        62    4/16   0c   0c  tulip(4) to 62
        63    3/16   0c   0c  tulip(4) to 63
        64    2/16   0c   0c  tulip(4) to 64
        65    1/16   0c   0c  tulip(4) falls
    """
}

test "a preview counts the water, the other glasses and only this turn's tips" {
  var round = Round(:computer, [Patch { first: 16, last: 19 }])
  _ = round.play(Shot { kind: :mug, push: 20 }, 0)
  expect preview(round, Shot { kind: :dish, push: 50 }) == """
      push  chance  you   it  glasses
        47    1/16   0c   6c  dish(2) to 15, mug[2] to 28
        48    2/16   0c   6c  dish(2) to 15, mug[2] to 29
        49    3/16   0c   6c  dish(2) to 15, mug[2] to 29
        50    4/16   0c   6c  dish(2) to 15, mug[2] to 29
        51    3/16   0c   6c  dish(2) to 15, mug[2] to 29
        52    2/16   0c   3c  dish(2) short, mug[2] to 30
        53    1/16   0c   3c  dish(2) short, mug[2] to 30
    """
}

test "a win suggests the next level up, and a loss the next level down, if there is one" {
  expect suggestion(:player, :easy) == "For a tougher contest, try --level normal."
  expect suggestion(:player, :normal) == "For a tougher contest, try --level hard."
  expect suggestion(:player, :hard) is none
  expect suggestion(:computer, :easy) is none
  expect suggestion(:computer, :normal) == "For a gentler contest, try --level easy."
  expect suggestion(:computer, :hard) == "For a gentler contest, try --level normal."
  for level in Level.all { expect suggestion(none, level) is none }
}
