fn glass_at(position: Int, weight: Ounces = 10) -> Standing { Standing { weight, position } }

test "on a dry and empty counter, a glass goes as far as it's pushed" {
  distance = each(0..=counter_length)
  expect slide([], each(4, 20), distance, []) == [distance]
}

test "two wet inches slow a glass as much as one dry inch" {
  expect slide([], 10, 30, [Patch { first: 11, last: 18 }]) == [34]
  expect slide([], 10, 30, [Patch { first: 31, last: 38 }]) == [30]
}

test "a glass that's pushed too hard falls off the end" {
  expect slide([], 10, 70, []) == [counter_length + 1]
}

test "a lighter glass is knocked farther" {
  expect slide([glass_at(30, weight: 10)], 10, 40, []) == [40, 27]
  expect slide([glass_at(30, weight: 5)], 10, 40, []) == [48, 29]
}

test "motion passes down a line of glasses to the farthest" {
  expect slide([glass_at(36), glass_at(33), glass_at(30)], 10, 47, []) == [45, 33, 30, 27]
}

test "a light glass bounces back toward the fountain" {
  expect slide([glass_at(30, weight: 20)], 4, 57, []) == [33, 21]
}

test "a glass that has fallen is out of the way of the next" {
  expect slide([glass_at(64, weight: 4)], 20, 80, []) == [65, 65]
}

test "a glass isn't pulled along by one that's moving away from it" {
  // The light glass holds the middle one up for a tick, while the new glass still touches it.
  in_a_line = slide([glass_at(33, weight: 4), glass_at(30, weight: 20)], 20, 57, [])
  alone = slide([glass_at(30, weight: 20)], 20, 57, [])
  expect in_a_line[2] == alone[1]
}
