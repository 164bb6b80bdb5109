// Moves the glasses on from one event to the next.
part of motion

// Slows and moves every glass.
fn advance_line(edit bodies: [Body], drags: [Drag], ticks: Ticks) {
  proved require drags.size == bodies.size and are_in_line(bodies)
  claim are_in_line(bodies)
  claim if (old bodies).any(body => body.speed != 0) {
    total_energy(bodies) < total_energy(old bodies)
  }

  // Each glass is slowed and moved just once, and only the one ahead can hold it up.
  claim every at, body in old bodies {
    has_coasted(body, bodies[at], drags[at], ticks, farthest_place(bodies, at))
  }

  for at in 0..bodies.size {
    invariant bodies[at..] == (old bodies)[at..] and are_in_line(bodies[..at])
    invariant every done in 0..at {
      has_coasted(
        (old bodies)[done],
        bodies[done],
        drags[done],
        ticks,
        farthest_place(bodies, done),
      )
    }

    // The energy falls as soon as a moving glass has had its turn.
    invariant total_energy(bodies) < total_energy(old bodies)
      or (total_energy(bodies) == total_energy(old bodies)
        and every done in 0..at { (old bodies)[done].speed == 0 })

    limit = farthest_place(bodies, at)
    bodies[at].coast(drags[at], ticks, limit)
  }
}

// Drag never turns a glass round. It goes at the average of its speeds, unless it's held or fallen.
spec fn has_coasted(from: Body, to: Body, drag: Int, ticks: Int, limit: Int?) -> Bool {
  unheld = from.position + (from.speed + to.speed) * ticks / ticks_per_beat / 2
  to.weight == from.weight
    and to.speed == from.speed.sign() * max(from.speed.abs() - drag * ticks / ticks_per_beat, 0)
    and to.position
      == if from.has_fallen() { from.position } else { min(unheld, limit else unheld) }
    // Its mark only changes once it's more than a hair past halfway.
    and (to.mark <= from.mark or to.position >= to.mark * inch - inch / 2 + hair)
    and (to.mark >= from.mark or to.position < to.mark * inch + inch / 2 - hair)
}

// A step to a meeting goes a trifle too far, so a glass is held at the `limit` where it touches.
fn Body.coast(edit self, drag: Drag, ticks: Ticks, limit: Int?) {
  claim has_coasted(old self, self, drag, ticks, limit)

  // Even the shortest step takes some energy from a moving glass.
  claim if old @speed == 0 {
    @speed == 0
  } else {
    energy(@weight, @speed) < energy(@weight, old @speed)
  }

  start = @speed
  @speed = start.sign() * max(start.abs() - change_during(ticks, drag), 0)
  prove start == 0 or @speed * @speed < start * start
  if @has_fallen() { return }

  unheld = @position + change_during(ticks, start + @speed) / 2
  @move_to(min(unheld, limit else unheld))
}
