// What happens to two glasses' speeds when they meet. A positive speed is away from the fountain.

pub type Ounces = Int where it >= 1

// Two glasses part at this percentage of the speed at which they met.
const bounce_percent = 75

// Twice the kinetic energy, which keeps it a whole number.
pub spec fn energy(weight: Int, speed: Int) -> Int { weight * speed * speed }

// Momentum is kept, and the glasses part at three quarters of the speed at which they met. The
// allowances are for rounding each new speed by less than 1.
pub spec fn passes_motion_on(
  weight_a: Int,
  before_a: Int,
  after_a: Int,
  weight_b: Int,
  before_b: Int,
  after_b: Int,
) -> Bool {
  (weight_a * (after_a - before_a) + weight_b * (after_b - before_b)).abs() < weight_a + weight_b
    and (4 * (after_b - after_a) - 3 * (before_a - before_b)).abs() < 8
}

// Returns the speeds of glasses a and b after they collide.
pub fn collide(weight_a: Ounces, speed_a: Int, weight_b: Ounces, speed_b: Int) -> (Int, Int) {
  // A collision never adds energy.
  claim energy(weight_a, result.0) + energy(weight_b, result.1)
    <= energy(weight_a, speed_a) + energy(weight_b, speed_b)

  // In fact it takes some away, which is why glasses can't go on colliding forever.
  claim if speed_a != speed_b {
    energy(weight_a, result.0) + energy(weight_b, result.1)
      < energy(weight_a, speed_a) + energy(weight_b, speed_b)
  }

  // The glass that was catching up no longer is.
  claim if speed_a >= speed_b { result.0 <= result.1 } else { result.0 >= result.1 }

  // Nor does it lose more motion than the bounce calls for.
  claim passes_motion_on(weight_a, speed_a, result.0, weight_b, speed_b, result.1)

  momentum = 100 * (weight_a * speed_a + weight_b * speed_b)
  parting = bounce_percent * (speed_a - speed_b)
  divisor = 100 * (weight_a + weight_b)
  after_a = (momentum - weight_b * parting) / divisor
  after_b = (momentum + weight_a * parting) / divisor

  spec scaled_a = momentum - weight_b * parting
  spec scaled_b = momentum + weight_a * parting
  proof exact_collision_loses_energy(weight_a, speed_a, weight_b, speed_b)
  proof rounding_loses_energy(weight_a, scaled_a, divisor)
  proof rounding_loses_energy(weight_b, scaled_b, divisor)

  // Before rounding, the momentum and the parting speed are exact.
  spec kept = weight_a * speed_a + weight_b * speed_b
  proof rounding_moves_little(weight_a, scaled_a, weight_b, scaled_b, divisor, kept)
  proof rounding_moves_little(-4, scaled_a, 4, scaled_b, divisor, 3 * (speed_a - speed_b))

  (after_a, after_b)
}

// The speeds here haven't been divided yet, so the other side is scaled up to match.
proof fn exact_collision_loses_energy(
  weight_a: Ounces,
  speed_a: Int,
  weight_b: Ounces,
  speed_b: Int,
) {
  spec momentum = 100 * (weight_a * speed_a + weight_b * speed_b)
  spec parting = bounce_percent * (speed_a - speed_b)
  spec divisor = 100 * (weight_a + weight_b)
  claim energy(weight_a, momentum - weight_b * parting)
      + energy(weight_b, momentum + weight_a * parting)
      + (if speed_a == speed_b { 0 } else { 1 })
    <= (energy(weight_a, speed_a) + energy(weight_b, speed_b)) * divisor * divisor

  closing = speed_a - speed_b
  weights = weight_a * weight_b * (weight_a + weight_b)
  mul_nonnegative(weights, closing * closing)

  // This is exactly what's lost, and it can't be negative while the bounce is at most 100%.
  lost = (100 * 100 - bounce_percent * bounce_percent) * weights * closing * closing
  prove energy(weight_a, momentum - weight_b * parting)
      + energy(weight_b, momentum + weight_a * parting)
      + lost
    == (energy(weight_a, speed_a) + energy(weight_b, speed_b)) * divisor * divisor
}

// Division rounds toward zero. Rounding down or to the nearest could add energy.
proof fn rounding_loses_energy(weight: Ounces, scaled_speed: Int, divisor: Int) {
  require divisor > 0
  claim energy(weight, scaled_speed / divisor) * divisor * divisor <= energy(weight, scaled_speed)

  rounded = scaled_speed / divisor * divisor
  prove rounded * rounded <= scaled_speed * scaled_speed
}

// Rounding two speeds changes a weighted sum of them by less than the weights.
proof fn rounding_moves_little(
  times_a: Int,
  scaled_a: Int,
  times_b: Int,
  scaled_b: Int,
  divisor: Int,
  exact: Int,
) {
  require divisor > 0 and times_b > 0
  require times_a * scaled_a + times_b * scaled_b == exact * divisor
  claim (times_a * (scaled_a / divisor) + times_b * (scaled_b / divisor) - exact).abs()
    < times_a.abs() + times_b

  // The change comes from the two remainders alone, and each is less than the divisor.
  (rest_a, rest_b) = (scaled_a % divisor, scaled_b % divisor)
  change = times_a * (scaled_a / divisor) + times_b * (scaled_b / divisor) - exact
  prove change * divisor == -(times_a * rest_a + times_b * rest_b)
}
