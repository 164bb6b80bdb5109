// A glass in the middle of a slide: the units that it's tracked in, and the inch that it's put on.
part of motion

// A position is a whole number of fine units, which keeps the claims exact. They have to be this
// fine, because a line of knocks magnifies any error.
const inch = 1 << 44

// The *beat* is the unit of time in the laws of motion: a speed is in fine units per beat, and a
// drag is the speed that's lost in a beat. On a dry counter, a push of 49 slides for 7 beats.
//
// An event can come at any fraction of a beat, so the length of a step is counted in *ticks*, which
// are to a beat what fine units are to an inch. Ticks can't do both jobs, since a speed per tick
// would be too small for a whole number.
const ticks_per_beat = 1 << 44
type Ticks = Int where it >= 1

// How much a position or a speed changes in a step, at this rate.
fn change_during(ticks: Ticks, per_beat: Int) -> Int {
  Int(i128(per_beat) * ticks / ticks_per_beat)
}

// A glass has to get this far beyond halfway to count as on the next inch. That's far more than
// rounding can add, so one that gets just halfway is always put back.
const hair = inch / 100_000_000

// A glass has fallen once it gets here, which is just where it would be put on an inch past the
// end.
const brink = counter_length * inch + inch / 2 + hair

type Body {
  weight: Ounces,
  position: Int,
  speed: Int,
  mark: Int,  // The inch that it's put on if it stops here.
}
  claim -inch / 2 - hair <= @position - @mark * inch < inch / 2 + hair
  claim (@position >= brink) == (@mark > counter_length)

fn Body.on(mark: Int, weight: Ounces) -> Body {
  Body { weight, position: mark * inch, speed: 0, mark }
}

fn Body.has_fallen(self) -> Bool { @position >= brink }

// A glass keeps its mark until it's more than a hair past halfway to another.
fn Body.move_to(edit self, position: Int) {
  proved require not @has_fallen()

  @position = position
  @mark = @mark.clamp(nearest_inch(position - hair), nearest_inch(position + hair))
}

fn nearest_inch(position: Int) -> Int { (position + inch / 2).floor_div(inch) }

// Where a glass would touch the one ahead of it, if that's on the counter.
fn farthest_place(bodies: [Body], at: Size) -> Int? {
  proved require at < bodies.size

  if at == 0 or bodies[at - 1].has_fallen() { return none }
  bodies[at - 1].position - glass_width * inch
}

fn gap_ahead(bodies: [Body], at: Size) -> Int? {
  proved require at < bodies.size

  (try farthest_place(bodies, at)) - bodies[at].position
}

// No glass overlaps or has passed one that was slid before it and is still on the counter.
spec fn are_in_line(bodies: [Body]) -> Bool {
  every behind in 0..bodies.size {
    every ahead in 0..behind {
      bodies[ahead].has_fallen()
        or (bodies[behind].position + glass_width * inch <= bodies[ahead].position
          and bodies[behind].mark + glass_width <= bodies[ahead].mark)
    }
  }
}

spec fn total_energy(bodies: [Body]) -> Int { bodies.sum(body => energy(body.weight, body.speed)) }
