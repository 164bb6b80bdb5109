// A slow model of exact motion, in inches, for motion.tests to compare with. It shares no code with
// motion.stet. A glass's range is its speed squared.
import ./collision { Ounces }
import ./motion { Patch, Standing }

// The model creeps up on anything that could happen, and never gets more than this beyond it.
const creep = 1e-9

type Slider { weight: F64, position: F64, speed: F64 = 0.0, knocked_on_at: F64 = -99.0 }

pub data Exact {
  stops: List<F64>,
  // Some glass was knocked from both sides within a thousandth of an inch, so no order is right.
  had_knocks_together: Bool,
}

// A glass has a range in dry inches, and a wet inch uses up half of one.
pub fn range_per_inch(wet: [Patch], mark: Int) -> F64 {
  if wet.any(patch => patch.first <= mark <= patch.last) { 0.5 } else { 1.0 }
}

fn Slider.braking(self, wet: [Patch]) -> F64 {
  range_per_inch(wet, @position.round().to_int() else panic("it's a number")) / 2.0
}

// The space between a glass and the one ahead of it, if that's still on the counter.
fn space_ahead(line: [Slider], at: Size) -> F64? {
  if at == 0 or line[at - 1].position > 64.5 { return none }
  line[at - 1].position - line[at].position - 3.0
}

// A time in which no glass can stop, get onto another inch or reach another glass.
fn safe_time(line: [Slider], wet: [Patch]) -> F64 {
  var time = 1.0
  for at, glass in line {
    if glass.speed != 0.0 {
      to_halfway = 0.5 - (glass.position - glass.position.round()) * glass.speed.sign()
      time = min(time, (to_halfway + creep) / glass.speed.abs())
      time = min(time, glass.speed.abs() / glass.braking(wet))
    }

    if space_ahead(line, at) is some(space) and (glass.speed != 0.0 or line[at - 1].speed != 0.0) {
      // Braking can't add more than 1 to this in a unit of time.
      closing = glass.speed - line[at - 1].speed
      time = min(time, (closing * closing + 2.0 * (max(space, 0.0) + creep)).sqrt() - closing)
    }
  }

  time
}

fn farthest_knock(line: [Slider]) -> Size? {
  for at, glass in line {
    if space_ahead(line, at) is some(space) and space < creep / 100.0 {
      if glass.speed - line[at - 1].speed > creep { return at }
    }
  }

  none
}

pub fn exact_slide(standing: [Standing], weight: Ounces, push: Size, wet: [Patch]) -> Exact {
  var line =
    standing.map(glass => Slider { weight: F64(glass.weight), position: F64(glass.position) })
  line.push(Slider { weight: F64(weight), position: 0.0, speed: F64(push).sqrt() })
  var had_knocks_together = false

  while line.any(glass => glass.speed != 0.0) {
    if farthest_knock(line) is some(at) {
      (back, front) = (line[at], line[at - 1])
      impulse = 1.75 * (back.speed - front.speed) / (1.0 / back.weight + 1.0 / front.weight)
      line[at].speed -= impulse / back.weight
      line[at - 1].speed += impulse / front.weight
      line[at - 1].knocked_on_at = front.position

      if (back.position - back.knocked_on_at).abs() < 0.001
          or (at > 1 and (front.position + 3.0 - line[at - 2].knocked_on_at).abs() < 0.001) {
        had_knocks_together = true
      }
    } else {
      time = safe_time(line, wet)
      for edit glass in line {
        speed = glass.speed.sign() * max(glass.speed.abs() - glass.braking(wet) * time, 0.0)
        glass.position += (glass.speed + speed) / 2.0 * time
        glass.speed = speed
      }
    }
  }

  Exact { stops: line.map(glass => min(glass.position, 65.0)), had_knocks_together }
}
