// Works out how long it is until the next event.
part of motion

// The claims hold for a step of any length. This is what makes the motion exact, and it's tested.
fn ticks_to_next_event(bodies: [Body], drags: [Drag], wet: [Patch]) -> Ticks {
  proved require drags.size == bodies.size

  var beats = F64.infinity()
  for at, body in bodies {
    if body.speed != 0 {
      beats = min(beats, body.beats_to_edge_or_stop(drags[at], wet))
    }

    if gap_ahead(bodies, at) is some(gap) {
      front = bodies[at - 1]
      braking = body.speed.sign() * drags[at] - front.speed.sign() * drags[at - 1]
      beats = min(beats, beats_to_cover(gap, body.speed - front.speed, braking))
    }
  }

  (beats * F64(ticks_per_beat)).ceil().to_int(low: 1) else panic("a moving glass will stop")
}

fn Body.beats_to_edge_or_stop(self, drag: Drag, wet: [Patch]) -> F64 {
  var beats = min(F64(@speed.abs()) / F64(drag), @beats_to_cross(brink, drag))
  for patch in wet {
    beats = min(beats, @beats_to_cross(patch.first * inch - inch / 2, drag))
    beats = min(beats, @beats_to_cross(patch.last * inch + inch / 2, drag))
  }

  beats
}

fn Body.beats_to_cross(self, edge: Int, drag: Drag) -> F64 {
  if (@position < edge) != (@speed > 0) { return F64.infinity() }
  beats_to_cover((edge - @position).abs(), @speed.abs(), drag)
}

// When a gap is closed, if it ever is, at a speed that drops by `braking` in each beat. A negative
// speed widens the gap.
fn beats_to_cover(gap: Int, speed: Int, braking: Int) -> F64 {
  if speed <= 0 and braking >= 0 { return F64.infinity() }

  // Each of two glasses' travel is rounded, so it takes this much to be sure of getting there.
  distance = F64(gap + 2)
  start = F64(speed)
  end_squared = start * start - 2.0 * F64(braking) * distance
  if end_squared < 0.0 { return F64.infinity() }

  // These are equal, but each would lose its precision in the other's case.
  end = end_squared.sqrt()
  if speed > 0 { 2.0 * distance / (start + end) } else { (start - end) / F64(braking) }
}
