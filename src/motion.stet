// Slides weights along the counter, a tick at a time, until they've all stopped.
//
// Positions are those of a glass's middle, measured from the fountain. Every list of glasses is in
// the order that they were slid, so the farthest comes first.
import ./collision { Ounces, collide, energy, passes_motion_on }

// These are in inches.
pub const counter_length = 64
pub const glass_width = 3

// A moving glass is tracked in fine units, and its speed is in those units per tick.
const inch = 40_000

// The speed that a glass loses in each tick.
const dry_drag = 6
const wet_drag = 3

// A wet patch covers the inch marks from `first` to `last`, including both.
pub data Patch { first: Int, last: Int }

pub data Standing { weight: Ounces, position: Int }
type Body { weight: Ounces, position: Int, speed: Int }

pub fn is_wet(wet: [Patch], position: Int) -> Bool {
  wet.any(patch => patch.first <= position <= patch.last)
}

// Slides a glass from the fountain, hard enough to go `distance` inches on a dry and empty counter.
// Returns the inch mark where each glass stops, with the new one last. A glass that stops beyond
// `counter_length` has fallen off.
pub fn slide(standing: [Standing], weight: Ounces, distance: Size, wet: [Patch]) -> List<Int> {
  require every glass in standing { glass.position >= glass_width }
  require every behind in 0..standing.size {
    every ahead in 0..behind {
      standing[behind].position + glass_width <= standing[ahead].position
    }
  }

  claim terminates
  claim result.size == standing.size + 1
  claim every behind in 0..result.size {
    every ahead in 0..behind {
      result[ahead] > counter_length or result[behind] + glass_width <= result[ahead]
    }
  }

  // Every glass is slowed by the counter as it is, with all of its water.
  claim before slow_down(_, _, water) { water == wet }

  var bodies =
    standing.map(glass => Body { weight: glass.weight, position: glass.position * inch, speed: 0 })
  bodies.push(Body { weight, position: 0, speed: (2 * dry_drag * distance * inch).isqrt() })

  while bodies.any(body => body.speed != 0) {
    decreases total_energy(bodies)

    tick(edit bodies, wet)
  }

  bodies.map(body => nearest_inch(body.position))
}

// No glass overlaps or has passed one that was slid before it and is still on the counter.
spec fn are_in_line(bodies: [Body]) -> Bool {
  every behind in 0..bodies.size {
    every ahead in 0..behind {
      bodies[ahead].has_fallen()
        or bodies[behind].position + glass_width * inch <= bodies[ahead].position
    }
  }
}

spec fn total_energy(bodies: [Body]) -> Int { bodies.sum(body => energy(body.weight, body.speed)) }

fn nearest_inch(position: Int) -> Int { (position + inch / 2).floor_div(inch) }

fn Body.has_fallen(self) -> Bool { @position >= counter_length * inch + inch / 2 }

fn tick(edit bodies: [Body], wet: [Patch]) {
  proved require are_in_line(bodies)
  claim are_in_line(bodies)
  claim if (old bodies).any(body => body.speed != 0) {
    total_energy(bodies) < total_energy(old bodies)
  }

  // In one tick, no glass is slowed or moved twice, or moved without being slowed.
  claim before slow_down(_, slowed, _) { not slow_down(at: slowed) called }
  claim before advance(_, moved) {
    slow_down(at: moved) called and not advance(at: moved) called
  }

  for at in 0..bodies.size {
    invariant every later in at..bodies.size {
      not slow_down(at: later) called and not advance(at: later) called
    }

    invariant total_energy(bodies) < total_energy(old bodies)
      or (bodies == old bodies and every done in 0..at { bodies[done].speed == 0 })

    if bodies[at].speed == 0 { continue }
    slow_down(edit bodies, at, wet)
    if not bodies[at].has_fallen() { advance(edit bodies, at) }
  }
}

fn slow_down(edit bodies: [Body], at: Size, wet: [Patch]) {
  proved require at < bodies.size and bodies[at].speed != 0 and are_in_line(bodies)
  claim are_in_line(bodies)
  claim total_energy(bodies) < total_energy(old bodies)

  // Water halves the drag, for every glass and in either direction. Drag never turns a glass round.
  spec body = (old bodies)[at]
  spec is_on_water = any patch in wet {
    patch.first * inch - inch / 2 <= body.position < patch.last * inch + inch / 2
  }

  claim bodies[at].speed
    == body.speed.sign()
      * max(body.speed.abs() - if is_on_water { dry_drag / 2 } else { dry_drag }, 0)

  speed = bodies[at].speed
  drag = if is_wet(wet, nearest_inch(bodies[at].position)) { wet_drag } else { dry_drag }
  bodies[at].speed = if speed > 0 { max(speed - drag, 0) } else { min(speed + drag, 0) }
}

// Moves one glass by its speed, or else up to the neighbor that's in its way, which it then hits.
fn advance(edit bodies: [Body], at: Size) {
  proved require at < bodies.size and not bodies[at].has_fallen() and are_in_line(bodies)
  claim are_in_line(bodies)
  claim total_energy(bodies) <= total_energy(old bodies)

  // Only a knock holds a glass up or changes a speed, and only glasses that touch are knocked.
  claim knock called or every other, body in old bodies {
    bodies[other]
      == if other == at { Body { ..body, position: body.position + body.speed } } else { body }
  }

  claim before knock(line, behind, ahead) {
    (behind == at or ahead == at)
      and line[behind].position + glass_width * inch == line[ahead].position
  }

  // There's one knock at most, and it alone decides the new speeds.
  claim knock.calls.size <= 1
  claim before knock(line, _, _) {
    every other, body in old bodies {
      line[other] == if other == at { Body { ..body, position: line[at].position } } else { body }
    }
  }

  claim every knock(line, _, _) returned _ { bodies == line }

  target = bodies[at].position + bodies[at].speed
  width = glass_width * inch
  if at > 0 and not bodies[at - 1].has_fallen() and target + width > bodies[at - 1].position {
    bodies[at].position = bodies[at - 1].position - width
    knock(edit bodies, at, at - 1)
  } else if at + 1 < bodies.size and target - width < bodies[at + 1].position {
    bodies[at].position = bodies[at + 1].position + width
    knock(edit bodies, at + 1, at)
  } else {
    bodies[at].position = target
  }
}

// Collides two glasses that touch, unless they're already parting: a glass can push, but not pull.
fn knock(edit bodies: [Body], behind: Size, ahead: Size) {
  proved require ahead < behind < bodies.size
  claim total_energy(bodies) <= total_energy(old bodies)
  claim every at in 0..bodies.size { bodies[at].position == (old bodies)[at].position }

  // They're left parting or level, and no other glass feels it.
  claim bodies[behind].speed <= bodies[ahead].speed
  claim every at in 0..bodies.size {
    at == behind or at == ahead or bodies[at] == (old bodies)[at]
  }

  // Wherever they are in the line, two that were closing collide by their own weights and speeds.
  spec a = (old bodies)[behind]
  spec b = (old bodies)[ahead]
  claim every at in 0..bodies.size { bodies[at].weight == (old bodies)[at].weight }
  claim if a.speed > b.speed {
    passes_motion_on(
      a.weight,
      a.speed,
      bodies[behind].speed,
      b.weight,
      b.speed,
      bodies[ahead].speed,
    )
  } else {
    bodies == old bodies
  }

  (back, front) = (bodies[behind], bodies[ahead])
  if back.speed <= front.speed { return }

  (back_speed, front_speed) = collide(back.weight, back.speed, front.weight, front.speed)
  bodies[behind].speed = back_speed
  bodies[ahead].speed = front_speed
}
