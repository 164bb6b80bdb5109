// A glass in the middle of a slide: the units that it's tracked in, and the inch that it's put on.
part of motion

// A moving glass is tracked in fine units, and its speed is in those units per beat. Whole numbers
// keep the claims exact. They have to be this fine, because a line of knocks magnifies any error.
const inch = 1 << 44
const ticks_per_beat = 1 << 44
type Ticks = Int where it >= 1

// A glass has to get this far beyond halfway to count as on the next inch. That's far more than
// rounding can add, so one that gets just halfway is always put back.
const hair = inch / 100_000_000

type Body {
  weight: Ounces,
  position: Int,
  speed: Int,
  mark: Int,  // The inch that it's put on if it stops here.
}
  claim -inch / 2 - hair <= @position - @mark * inch < inch / 2 + hair

fn Body.on(mark: Int, weight: Ounces) -> Body {
  Body { weight, position: mark * inch, speed: 0, mark }
}

fn Body.has_fallen(self) -> Bool { @mark > counter_length }

fn nearest_inch(position: Int) -> Int { (position + inch / 2).floor_div(inch) }

// Where a glass would touch the one ahead of it, if that's on the counter.
fn farthest_place(bodies: [Body], at: Size) -> Int? {
  proved require at < bodies.size

  if at == 0 or bodies[at - 1].has_fallen() { return none }
  bodies[at - 1].position - glass_width * inch
}

fn gap_ahead(bodies: [Body], at: Size) -> Int? {
  proved require at < bodies.size

  (try farthest_place(bodies, at)) - bodies[at].position
}

// No glass overlaps or has passed one that was slid before it and is still on the counter.
spec fn are_in_line(bodies: [Body]) -> Bool {
  every behind in 0..bodies.size {
    every ahead in 0..behind {
      bodies[ahead].has_fallen()
        or (bodies[behind].position + glass_width * inch <= bodies[ahead].position
          and bodies[behind].mark + glass_width <= bodies[ahead].mark)
    }
  }
}

spec fn total_energy(bodies: [Body]) -> Int { bodies.sum(body => energy(body.weight, body.speed)) }
