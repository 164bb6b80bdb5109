// Slides weights along the counter until they've all stopped.
//
// Drag is steady from one event to the next, so the glasses get there in a single step. An event is
// a glass stopping, meeting another, crossing the edge of the water or falling off the end.
//
// Positions are those of a glass's middle, measured from the fountain. Every list of glasses is in
// the order that they were slid, so the farthest comes first.
import ./collision { Ounces, collide, energy, passes_motion_on }

// These are in inches.
pub const counter_length = 64
pub const glass_width = 3

// A moving glass is tracked in fine units, and its speed is in those units per beat. Whole numbers
// keep the claims exact. They have to be this fine, because a line of knocks magnifies any error.
const inch = 1 << 44
const ticks_per_beat = 1 << 44
type Ticks = Int where it >= 1

// The speed that a glass loses in a beat.
const dry_drag = 2 * inch
const wet_drag = inch
type Drag = Int where wet_drag <= it <= dry_drag

// A glass has to get this far beyond halfway to count as on the next inch. That's far more than
// rounding can add, so one that gets just halfway is always put back.
const hair = inch / 100_000_000

// Two glasses move together once the gap and the difference in their speeds are no more than this.
// With less, a long row is slow to settle. With much more, the stops are no longer exact.
const slack = inch / 100_000

// A wet patch covers the inch marks from `first` to `last`, including both.
pub data Patch { first: Int, last: Int }

pub data Standing { weight: Ounces, position: Int }

type Body {
  weight: Ounces,
  position: Int,
  speed: Int,
  mark: Int,  // The inch that it's put on if it stops here.
}
  claim -inch / 2 - hair <= @position - @mark * inch < inch / 2 + hair

pub fn is_wet(wet: [Patch], position: Int) -> Bool {
  wet.any(patch => patch.first <= position <= patch.last)
}

// Slides a glass from the fountain, hard enough to go `distance` inches on a dry and empty counter.
// Returns the inch mark where each glass stops, with the new one last. A glass that stops beyond
// `counter_length` has fallen off.
pub fn slide(standing: [Standing], weight: Ounces, distance: Size, wet: [Patch]) -> List<Int> {
  require every glass in standing { glass.position >= glass_width }
  require every behind in 0..standing.size {
    every ahead in 0..behind {
      standing[behind].position + glass_width <= standing[ahead].position
    }
  }

  claim terminates
  claim result.size == standing.size + 1
  claim every behind in 0..result.size {
    every ahead in 0..behind {
      result[ahead] > counter_length or result[behind] + glass_width <= result[ahead]
    }
  }

  // Every glass is slowed by the counter as it is, with all of its water.
  claim before coast(line, drags, _) { last drags_on(line, wet) returned drags }

  // Only glasses that meet are knocked, and none moves on until they all have been.
  claim before knock(line, behind) { are_meeting(line, behind) }
  claim before coast(line, _, _) {
    every behind in 0..line.size { not are_meeting(line, behind) }
  }

  var bodies = standing.map(glass => Body.on(glass.position, glass.weight))
  bodies.push(Body { ..Body.on(0, weight), speed: speed_to_go(distance) })

  while bodies.any(body => body.speed != 0) {
    decreases total_energy(bodies)

    if next_knock(bodies) is some(behind) {
      knock(edit bodies, behind)
    } else {
      drags = drags_on(bodies, wet)
      coast(edit bodies, drags, ticks_to_next_event(bodies, drags, wet))
    }
  }

  bodies.map(body => body.mark)
}

// No glass overlaps or has passed one that was slid before it and is still on the counter.
spec fn are_in_line(bodies: [Body]) -> Bool {
  every behind in 0..bodies.size {
    every ahead in 0..behind {
      bodies[ahead].has_fallen()
        or (bodies[behind].position + glass_width * inch <= bodies[ahead].position
          and bodies[behind].mark + glass_width <= bodies[ahead].mark)
    }
  }
}

// This glass touches the one ahead of it, and they're closing: a glass can push, but not pull.
spec fn are_meeting(bodies: [Body], behind: Int) -> Bool {
  0 < behind < bodies.size
    and not bodies[behind - 1].has_fallen()
    and bodies[behind].position + glass_width * inch == bodies[behind - 1].position
    and bodies[behind].speed > bodies[behind - 1].speed
}

spec fn total_energy(bodies: [Body]) -> Int { bodies.sum(body => energy(body.weight, body.speed)) }

fn nearest_inch(position: Int) -> Int { (position + inch / 2).floor_div(inch) }

fn Body.on(mark: Int, weight: Ounces) -> Body {
  Body { weight, position: mark * inch, speed: 0, mark }
}

fn Body.has_fallen(self) -> Bool { @mark > counter_length }

fn speed_to_go(dry_inches: Size) -> Int {
  (2.0 * F64(dry_drag) * F64(dry_inches * inch)).sqrt().to_int() else panic("the speed fits")
}

// Where a glass would touch the one ahead of it, if that's on the counter.
fn farthest_place(bodies: [Body], at: Size) -> Int? {
  proved require at < bodies.size

  if at == 0 or bodies[at - 1].has_fallen() { return none }
  bodies[at - 1].position - glass_width * inch
}

fn gap_ahead(bodies: [Body], at: Size) -> Int? {
  proved require at < bodies.size

  (try farthest_place(bodies, at)) - bodies[at].position
}

// Returns the glass that's behind in the knock. Of knocks that come together, it's the farthest.
fn next_knock(bodies: [Body]) -> Size? {
  claim match result {
    some(behind) => are_meeting(bodies, behind)
    none => every behind in 0..bodies.size { not are_meeting(bodies, behind) }
  }

  for at in 1..bodies.size {
    if gap_ahead(bodies, at) == 0 and bodies[at].speed > bodies[at - 1].speed { return at }
  }

  none
}

fn knock(edit bodies: [Body], behind: Size) {
  proved require are_meeting(bodies, behind)
  claim total_energy(bodies) < total_energy(old bodies)

  // Only their speeds change, and no other glass feels it.
  spec ahead = behind - 1
  claim every at, body in old bodies {
    bodies[at]
      == if at == behind or at == ahead { Body { ..body, speed: bodies[at].speed } } else { body }
  }

  // Wherever they are in the line, they collide by their own weights and speeds, and stop closing.
  spec a = (old bodies)[behind]
  spec b = (old bodies)[ahead]
  claim passes_motion_on(
    a.weight,
    a.speed,
    bodies[behind].speed,
    b.weight,
    b.speed,
    bodies[ahead].speed,
  )
  claim bodies[behind].speed <= bodies[ahead].speed

  (back, front) = (bodies[behind], bodies[behind - 1])
  (back_speed, front_speed) = collide(back.weight, back.speed, front.weight, front.speed)
  bodies[behind].speed = back_speed
  bodies[behind - 1].speed = front_speed
}

// Whether a glass and the one ahead of it are touching, and going the same way at the same speed.
fn move_together(bodies: [Body], behind: Size) -> Bool {
  behind < bodies.size
    and gap_ahead(bodies, behind) is some(gap)
    and gap <= slack
    and (bodies[behind].speed - bodies[behind - 1].speed).abs() <= slack
    and bodies[behind].speed.sign() * bodies[behind - 1].speed.sign() == 1
}

// A glass on water that follows one onto the dry keeps catching it up, in ever smaller bounces that
// have no last one. Once they've died away it presses on that glass, and the two share their drag.
fn drags_on(bodies: [Body], wet: [Patch]) -> List<Drag> {
  claim only_shared_together(bodies, wet, result)

  var drags = bodies.map(body => body.own_drag(wet))
  for last in 1..bodies.size {
    invariant only_shared_together(bodies, wet, drags)

    // The glasses from `first` to `last` share a drag, and take in the next if they'd overtake it.
    var first = last, weight = bodies[last].weight
    while move_together(bodies, first)
        and (drags[first - 1] - drags[first]) * bodies[last].speed.sign() > 0 {
      invariant only_shared_together(bodies, wet, drags)
      invariant first <= last and every at in first + 1..last + 1 { move_together(bodies, at) }

      first -= 1
      shared = average(drags[first], bodies[first].weight, drags[last], weight)
      weight += bodies[first].weight
      drags[first..last + 1].fill(shared)
    }
  }

  drags
}

// Water halves the drag, in either direction, on every glass that isn't moving with another.
spec fn only_shared_together(bodies: [Body], wet: [Patch], drags: [Drag]) -> Bool {
  drags.size == bodies.size and every at, body in bodies {
    move_together(bodies, at)
      or move_together(bodies, at + 1)
      or drags[at] == if is_on_water(body, wet) { dry_drag / 2 } else { dry_drag }
  }
}

spec fn is_on_water(body: Body, wet: [Patch]) -> Bool {
  any patch in wet {
    patch.first * inch - inch / 2 <= body.position < patch.last * inch + inch / 2
  }
}

fn Body.own_drag(self, wet: [Patch]) -> Drag {
  if is_wet(wet, nearest_inch(@position)) { wet_drag } else { dry_drag }
}

fn average(a: Drag, weight_a: Ounces, b: Drag, weight_b: Ounces) -> Drag {
  (a * weight_a + b * weight_b) / (weight_a + weight_b)
}

// The claims hold for a step of any length. This is what makes the motion exact, and it's tested.
fn ticks_to_next_event(bodies: [Body], drags: [Drag], wet: [Patch]) -> Ticks {
  proved require drags.size == bodies.size

  var beats = F64.infinity()
  for at, body in bodies {
    if body.speed != 0 {
      beats = min(beats, body.beats_to_edge_or_stop(drags[at], wet))
    }

    if gap_ahead(bodies, at) is some(gap) {
      front = bodies[at - 1]
      braking = body.speed.sign() * drags[at] - front.speed.sign() * drags[at - 1]
      beats = min(beats, beats_to_cover(gap, body.speed - front.speed, braking))
    }
  }

  (beats * F64(ticks_per_beat)).ceil().to_int(low: 1) else panic("a moving glass will stop")
}

fn Body.beats_to_edge_or_stop(self, drag: Drag, wet: [Patch]) -> F64 {
  brink = counter_length * inch + inch / 2 + hair
  var beats = min(F64(@speed.abs()) / F64(drag), @beats_to_cross(brink, drag))
  for patch in wet {
    beats = min(beats, @beats_to_cross(patch.first * inch - inch / 2, drag))
    beats = min(beats, @beats_to_cross(patch.last * inch + inch / 2, drag))
  }

  beats
}

fn Body.beats_to_cross(self, edge: Int, drag: Drag) -> F64 {
  if (@position < edge) != (@speed > 0) { return F64.infinity() }
  beats_to_cover((edge - @position).abs(), @speed.abs(), drag)
}

// When a gap is closed, if it ever is, at a speed that drops by `braking` in each beat. A negative
// speed widens the gap.
fn beats_to_cover(gap: Int, speed: Int, braking: Int) -> F64 {
  if speed <= 0 and braking >= 0 { return F64.infinity() }

  // Each of two glasses' travel is rounded, so it takes this much to be sure of getting there.
  distance = F64(gap + 2)
  start = F64(speed)
  end_squared = start * start - 2.0 * F64(braking) * distance
  if end_squared < 0.0 { return F64.infinity() }

  // These are equal, but each would lose its precision in the other's case.
  end = end_squared.sqrt()
  if speed > 0 { 2.0 * distance / (start + end) } else { (start - end) / F64(braking) }
}

// Slows and moves every glass.
fn coast(edit bodies: [Body], drags: [Drag], ticks: Ticks) {
  proved require drags.size == bodies.size and are_in_line(bodies)
  claim are_in_line(bodies)
  claim if (old bodies).any(body => body.speed != 0) {
    total_energy(bodies) < total_energy(old bodies)
  }

  // Each glass is slowed and moved just once, and only the one ahead can hold it up.
  claim every at, body in old bodies {
    has_coasted(body, bodies[at], drags[at], ticks, farthest_place(bodies, at))
  }

  for at in 0..bodies.size {
    invariant bodies[at..] == (old bodies)[at..] and are_in_line(bodies[..at])
    invariant every done in 0..at {
      has_coasted(
        (old bodies)[done],
        bodies[done],
        drags[done],
        ticks,
        farthest_place(bodies, done),
      )
    }

    invariant total_energy(bodies) < total_energy(old bodies)
      or (total_energy(bodies) == total_energy(old bodies)
        and every done in 0..at { (old bodies)[done].speed == 0 })

    limit = farthest_place(bodies, at)
    bodies[at].coast(drags[at], ticks, limit)
  }
}

// Drag never turns a glass round. It goes at the average of its speeds, unless it's held or fallen.
spec fn has_coasted(from: Body, to: Body, drag: Int, ticks: Int, limit: Int?) -> Bool {
  unheld = from.position + (from.speed + to.speed) * ticks / ticks_per_beat / 2
  to.weight == from.weight
    and to.speed == from.speed.sign() * max(from.speed.abs() - drag * ticks / ticks_per_beat, 0)
    and to.position
      == if from.has_fallen() { from.position } else { min(unheld, limit else unheld) }
    // Its mark only changes once it's more than a hair past halfway.
    and (to.mark <= from.mark or to.position >= to.mark * inch - inch / 2 + hair)
    and (to.mark >= from.mark or to.position < to.mark * inch + inch / 2 - hair)
}

// A step to a meeting goes a trifle too far, so a glass is held at the `limit` where it touches.
fn Body.coast(edit self, drag: Drag, ticks: Ticks, limit: Int?) {
  claim has_coasted(old self, self, drag, ticks, limit)

  start = @speed
  @speed = start.sign() * max(start.abs() - over(ticks, drag), 0)
  if @has_fallen() { return }

  unheld = @position + over(ticks, start + @speed) / 2
  @position = min(unheld, limit else unheld)
  @mark = @mark.clamp(nearest_inch(@position - hair), nearest_inch(@position + hair))
}

fn over(ticks: Ticks, per_beat: Int) -> Int { Int(i128(per_beat) * ticks / ticks_per_beat) }
