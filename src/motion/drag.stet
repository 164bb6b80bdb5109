// How quickly each glass slows, on its own or pressing on others.
part of motion

// The speed that a glass loses in a beat.
const dry_drag = 2 * inch
const wet_drag = inch
type Drag = Int where wet_drag <= it <= dry_drag

// Two glasses move together once the gap and the difference in their speeds are no more than this.
// With less, a long row is slow to settle. With much more, the stops are no longer exact.
const slack = inch / 100_000

fn speed_to_go(dry_inches: Size) -> Int {
  (2.0 * F64(dry_drag) * F64(dry_inches * inch)).sqrt().to_int() else panic("the speed fits")
}

// Whether a glass and the one ahead of it are touching, and going the same way at the same speed.
fn move_together(bodies: [Body], behind: Size) -> Bool {
  behind < bodies.size
    and gap_ahead(bodies, behind) is some(gap)
    and gap <= slack
    and (bodies[behind].speed - bodies[behind - 1].speed).abs() <= slack
    and bodies[behind].speed.sign() * bodies[behind - 1].speed.sign() == 1
}

// A glass on water that follows one onto the dry keeps catching it up, in ever smaller bounces that
// have no last one. Once they've died away it presses on that glass, and the two share their drag.
//
// The line is settled from the far end, a glass at a time. Those ahead of a glass are settled among
// themselves when its turn comes, so any group that's still to form has that glass at its back.
// That's why one pass finds them all.
fn drags_on(bodies: [Body], wet: [Patch]) -> List<Drag> {
  claim only_shared_together(bodies, wet, result)
  claim are_settled(bodies, result, bodies.size)

  var drags = bodies.map(body => body.own_drag(wet))
  for last in 1..bodies.size {
    invariant only_shared_together(bodies, wet, drags) and are_settled(bodies, drags, last)

    // The group runs from `first` back to `last`. Taking in a glass changes the group's drag, which
    // may have it close on the next one too. An earlier group is taken in a glass at a time.
    var first = last, weight = bodies[last].weight
    while would_close_up(bodies, drags, first) {
      invariant only_shared_together(bodies, wet, drags) and are_settled(bodies, drags, first)
      invariant first <= last and every at in first + 1..last + 1 {
        move_together(bodies, at) and drags[at] == drags[at - 1]
      }

      first -= 1
      shared = shared_drag(drags[first], bodies[first].weight, drags[last], weight)
      weight += bodies[first].weight
      drags[first..last + 1].fill(shared)
    }
  }

  drags
}

// Whether these drags would run a glass and the one ahead of it into each other. That's when they
// move together, and whichever leads the way slows faster.
fn would_close_up(bodies: [Body], drags: [Drag], behind: Size) -> Bool {
  proved require drags.size == bodies.size

  move_together(bodies, behind)
    and (drags[behind - 1] - drags[behind]) * bodies[behind].speed.sign() > 0
}

// None of the farthest `count` glasses still has to share its drag with the one ahead.
spec fn are_settled(bodies: [Body], drags: [Drag], count: Int) -> Bool {
  drags.size == bodies.size
    and every behind in 1..count { not would_close_up(bodies, drags, behind) }
}

// Water halves the drag, in either direction, on every glass that isn't moving with another.
spec fn only_shared_together(bodies: [Body], wet: [Patch], drags: [Drag]) -> Bool {
  drags.size == bodies.size and every at, body in bodies {
    move_together(bodies, at)
      or move_together(bodies, at + 1)
      or drags[at] == if is_on_water(body, wet) { dry_drag / 2 } else { dry_drag }
  }
}

spec fn is_on_water(body: Body, wet: [Patch]) -> Bool {
  any patch in wet {
    patch.first * inch - inch / 2 <= body.position < patch.last * inch + inch / 2
  }
}

fn Body.own_drag(self, wet: [Patch]) -> Drag {
  if is_wet(wet, nearest_inch(@position)) { wet_drag } else { dry_drag }
}

// Glasses that press together slow as one, so each one's drag counts by its weight.
fn shared_drag(a: Drag, weight_a: Ounces, b: Drag, weight_b: Ounces) -> Drag {
  (a * weight_a + b * weight_b) / (weight_a + weight_b)
}
