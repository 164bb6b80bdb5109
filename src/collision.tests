test "a glass hands most of its speed to one of the same weight" {
  expect collide(10, 800, 10, 0) == (100, 700)
}

test "a heavy glass sends a light one flying, and carries on" {
  expect collide(15, 800, 5, 0) == (450, 1050)
}

test "a light glass bounces back off a heavy one" { expect collide(5, 800, 15, 0) == (-250, 350) }

test "momentum is kept, apart from rounding" (a: u8, speed_a: i16, b: u8, speed_b: i16) {
  weight_a = Int(a) + 1
  weight_b = Int(b) + 1
  (after_a, after_b) = collide(weight_a, speed_a, weight_b, speed_b)
  change = weight_a * (after_a - speed_a) + weight_b * (after_b - speed_b)
  expect change.abs() < weight_a + weight_b
}
