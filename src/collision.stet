// What happens to two glasses' speeds when they meet. A positive speed is away from the fountain.

pub type Ounces = Int where it >= 1

// Two glasses part at this percentage of the speed at which they met.
const bounce_percent = 75

// Twice the kinetic energy, which keeps it a whole number.
pub spec fn energy(weight: Int, speed: Int) -> Int { weight * speed * speed }

// Returns the speeds of glasses a and b after they collide.
pub fn collide(weight_a: Ounces, speed_a: Int, weight_b: Ounces, speed_b: Int) -> (Int, Int) {
  // A collision never adds energy.
  claim energy(weight_a, result.0) + energy(weight_b, result.1)
    <= energy(weight_a, speed_a) + energy(weight_b, speed_b)

  // The glass that was catching up no longer is.
  claim if speed_a >= speed_b { result.0 <= result.1 } else { result.0 >= result.1 }

  momentum = 100 * (weight_a * speed_a + weight_b * speed_b)
  parting = bounce_percent * (speed_a - speed_b)
  divisor = 100 * (weight_a + weight_b)
  after_a = (momentum - weight_b * parting) / divisor
  after_b = (momentum + weight_a * parting) / divisor

  proof exact_collision_loses_energy(weight_a, speed_a, weight_b, speed_b)
  proof rounding_loses_energy(weight_a, momentum - weight_b * parting, divisor)
  proof rounding_loses_energy(weight_b, momentum + weight_a * parting, divisor)

  (after_a, after_b)
}

// The speeds here haven't been divided yet, so the other side is scaled up to match.
proof fn exact_collision_loses_energy(
  weight_a: Ounces,
  speed_a: Int,
  weight_b: Ounces,
  speed_b: Int,
) {
  spec momentum = 100 * (weight_a * speed_a + weight_b * speed_b)
  spec parting = bounce_percent * (speed_a - speed_b)
  spec divisor = 100 * (weight_a + weight_b)
  claim energy(weight_a, momentum - weight_b * parting)
      + energy(weight_b, momentum + weight_a * parting)
    <= (energy(weight_a, speed_a) + energy(weight_b, speed_b)) * divisor * divisor

  closing = speed_a - speed_b
  weights = weight_a * weight_b * (weight_a + weight_b)
  mul_nonnegative(weights, closing * closing)

  // This is exactly what's lost, and it can't be negative while the bounce is at most 100%.
  lost = (100 * 100 - bounce_percent * bounce_percent) * weights * closing * closing
  prove energy(weight_a, momentum - weight_b * parting)
      + energy(weight_b, momentum + weight_a * parting)
      + lost
    == (energy(weight_a, speed_a) + energy(weight_b, speed_b)) * divisor * divisor
}

// Division rounds toward zero. Rounding down or to the nearest could add energy.
proof fn rounding_loses_energy(weight: Ounces, scaled_speed: Int, divisor: Int) {
  require divisor > 0
  claim energy(weight, scaled_speed / divisor) * divisor * divisor <= energy(weight, scaled_speed)

  rounded = scaled_speed / divisor * divisor
  prove rounded * rounded <= scaled_speed * scaled_speed
}
