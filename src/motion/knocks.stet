// Finds glasses that meet, and passes motion between them.
part of motion

// Returns the glass that's behind in the knock. Of knocks that come together, it's the farthest.
fn next_knock(bodies: [Body]) -> Size? {
  claim match result {
    some(behind) => are_meeting(bodies, behind)
    none => every behind in 0..bodies.size { not are_meeting(bodies, behind) }
  }

  for at in 1..bodies.size {
    if gap_ahead(bodies, at) == 0 and bodies[at].speed > bodies[at - 1].speed { return at }
  }

  none
}

fn knock(edit bodies: [Body], behind: Size) {
  proved require are_meeting(bodies, behind)
  claim total_energy(bodies) < total_energy(old bodies)

  // Only their speeds change, and no other glass feels it.
  spec ahead = behind - 1
  claim every at, body in old bodies {
    bodies[at]
      == if at == behind or at == ahead { Body { ..body, speed: bodies[at].speed } } else { body }
  }

  // Wherever they are in the line, they collide by their own weights and speeds, and stop closing.
  spec a = (old bodies)[behind]
  spec b = (old bodies)[ahead]
  claim passes_motion_on(
    a.weight,
    a.speed,
    bodies[behind].speed,
    b.weight,
    b.speed,
    bodies[ahead].speed,
  )
  claim bodies[behind].speed <= bodies[ahead].speed

  (back, front) = (bodies[behind], bodies[behind - 1])
  (back_speed, front_speed) = collide(back.weight, back.speed, front.weight, front.speed)
  bodies[behind].speed = back_speed
  bodies[behind - 1].speed = front_speed
}

// This glass touches the one ahead of it, and they're closing: a glass can push, but not pull.
spec fn are_meeting(bodies: [Body], behind: Int) -> Bool {
  0 < behind < bodies.size
    and not bodies[behind - 1].has_fallen()
    and bodies[behind].position + glass_width * inch == bodies[behind - 1].position
    and bodies[behind].speed > bodies[behind - 1].speed
}
