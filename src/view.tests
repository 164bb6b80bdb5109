import ./motion { Patch }
import ./round { Shot }

test "the board shows the glasses, the water, the stools and the trays" {
  var round = Round(:player, [Patch { first: 31, last: 36 }])
  _ = round.play(Shot { kind: :boat, push: 49 }, 0)
  _ = round.play(Shot { kind: :mug, push: 22 }, 0)
  expect board(round) == """
                           [2]                           (3)
      ===============|===============~~~~~~============================
                         .....O..***..O..***..O..***..O..***..O.....
      0              15       24      32      40      48      56      64
                             Ada     Bert    Cleo    Dot     Earl
                              3c      3c      4c      4c      5c

    Wet:      31-36
    At 22:    the computer's mug[2] 22oz
    At 52:    your boat(3) 12oz
    You have: dish(2) 8oz  mug(3) 25oz  tulip(4) 15oz  parfait(5) 17oz
    It has:   dish[2] 8oz  tulip[4] 15oz  parfait[5] 17oz  boat[7] 24oz
    """
  expect tips_line(round.bites) == "Tips:     you 18c, the computer 3c"
}

test "a glass on the very end hangs over it" {
  var counter = Counter([])
  _ = counter.slide(Sundae.full(:player, :dish), 64)
  expect counter_picture(counter).lines()[0] == " ".repeat(65) + "(2)"
}

test "the board fits in 80 columns" {
  expect board(Round(:player, [])).lines().all(line => line.size <= 80)
}
