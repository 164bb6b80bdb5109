fn glass_at(position: Int, weight: Ounces = 10) -> Standing { Standing { weight, position } }

test "on a dry and empty counter, a glass goes as far as it's pushed" {
  distance = each(0..=counter_length)
  expect slide([], each(4, 20), distance, []) == [distance]
}

test "two wet inches slow a glass as much as one dry inch" {
  expect slide([], 10, 30, [Patch { first: 11, last: 18 }]) == [34]
  expect slide([], 10, 30, [Patch { first: 31, last: 38 }]) == [30]
}

test "a glass that's pushed too hard falls off the end" {
  expect slide([], 10, 70, []) == [counter_length + 1]
}

test "a lighter glass is knocked farther" {
  expect slide([glass_at(30, weight: 10)], 10, 40, []) == [40, 27]
  expect slide([glass_at(30, weight: 5)], 10, 40, []) == [48, 29]
}

test "motion passes down a line of glasses to the farthest" {
  expect slide([glass_at(36), glass_at(33), glass_at(30)], 10, 47, []) == [45, 33, 30, 27]
}

test "a light glass bounces back toward the fountain" {
  expect slide([glass_at(30, weight: 20)], 4, 57, []) == [33, 21]
}

test "water is as fast for a glass that bounces back, or that's knocked onto it" {
  // The four wet inches on the way there count as two, so the glasses meet as in the test above.
  expect slide([glass_at(30, weight: 20)], 4, 55, [Patch { first: 22, last: 25 }]) == [33, 19]
  expect slide([glass_at(30)], 10, 40, [Patch { first: 33, last: 38 }]) == [43, 27]
}

test "a glass that bounces back knocks the one behind it" {
  var bodies: List<Body> = [
    Body { weight: 10, position: 30 * inch, speed: -800 },
    Body { weight: 10, position: 27 * inch, speed: 0 },
  ]

  advance(edit bodies, 0)
  expect bodies.map(body => body.speed) == [-100, -700]
}

test "a glass that has fallen is out of the way of the next" {
  expect slide([glass_at(64, weight: 4)], 20, 80, []) == [65, 65]
}

test "a glass isn't pulled along by one that's moving away from it" {
  // The light glass holds the middle one up for a tick, while the new glass still touches it.
  in_a_line = slide([glass_at(33, weight: 4), glass_at(30, weight: 20)], 20, 57, [])
  alone = slide([glass_at(30, weight: 20)], 20, 57, [])
  expect in_a_line[2] == alone[1]
}

test "a knock that passes back and forth down a line of four" {
  line = [glass_at(35, 6), glass_at(27, 11), glass_at(23, 5), glass_at(18, 15)]
  wet = [Patch { first: 22, last: 25 }, Patch { first: 41, last: 46 }]
  expect slide(line, 25, 53, wet) == [60, 46, 30, 23, 19]
}

test "a knocked glass's stop doesn't jump about from one push to the next" {
  line = [glass_at(63, 6), glass_at(39, 6), glass_at(28, 11), glass_at(21, 5)]
  wet = [Patch { first: 29, last: 33 }, Patch { first: 41, last: 47 }]
  expect List.filled_by(7, at => slide(line, 24, 59 + at, wet)[2]) == [56, 57, 57, 50, 50, 51, 51]
}

// This model has no ticks. A glass has a range in dry inches, and a wet inch uses up half of one.
fn range_per_inch(wet: [Patch], mark: Int) -> F64 {
  if wet.any(patch => patch.first <= mark <= patch.last) { 0.5 } else { 1.0 }
}

// Where a glass stops, to a hundredth of an inch. A negative range is toward the fountain.
fn coast(from: Int, range: F64, wet: [Patch]) -> F64 {
  var position = F64(from), left = range.abs()
  step = if range < 0.0 { -0.01 } else { 0.01 }
  while left > 0.0 and position < 65.0 {
    left -= 0.01 * range_per_inch(wet, (position + step / 2.0).round().to_int_clamped(-99, 99))
    position += step
  }

  position
}

type Mark = Int where 15 <= it <= 64
type Weight = Int where 5 <= it <= 25

// A glass is pushed hard enough to hit one that stands at `target`.
fn expect_laws_of_motion(target: Mark, front: Weight, push: Size, back: Weight, wet: [Patch]) {
  contact = target - 3
  var left = F64(push)
  for mark in 0..contact {
    left -= (range_per_inch(wet, mark) + range_per_inch(wet, mark + 1)) / 2.0
  }

  // These are shares of the speed at which they met, and a range goes by the square of the speed.
  onward = 1.75 * F64(back) / F64(front + back)
  stops = slide([glass_at(target, front)], back, push, wet)
  for (stop, from, share) in [(stops[0], target, onward), (stops[1], contact, onward - 0.75)] {
    range = left * share * share.abs()

    // The real glass meets the water's edges and the other glass partway through a tick. That can
    // cost 2.5 ticks' travel before the knock, and 1.5 after it. Then it's rounded to a whole inch.
    tick_length = (F64(push) * 12.0 / 40_000.0).sqrt()
    slack = tick_length * (2.5 * share * share + 1.5 * share.abs()) + 0.02
    expect coast(from, range - slack, wet) - 0.5 <= F64(stop)
    expect F64(stop) <= coast(from, range + slack, wet) + 0.5
  }
}

test "two glasses stop where the laws of motion put them" (
  marks: [Mark; 4],
  front: Weight,
  back: Weight,
) {
  wet = [
    Patch { first: marks[2], last: marks[2] + 9 },
    Patch { first: marks[3], last: marks[3] + 3 },
  ]

  expect_laws_of_motion(marks[0], front, min(marks[0] + marks[1] - 15, 73), back, wet)
}

test "a hard knock onto water, which magnifies a tick's error the most" {
  expect_laws_of_motion(33, 5, 38, 25, [
    Patch { first: 50, last: 59 },
    Patch { first: 19, last: 22 },
  ])
}

// The wet patches that four drawn marks stand for. They're apart, and 4 to 10 inches long.
fn patches(marks: [Mark; 4]) -> List<Patch> {
  (near, far) = (16 + marks[0] % 14, 40 + marks[1] % 15)
  [
    Patch { first: near, last: near + 3 + marks[2] % 7 },
    Patch { first: far, last: far + 3 + marks[3] % 7 },
  ]
}

test "a lone glass stops just where counting the inches puts it" (marks: [Mark; 4]) {
  wet = patches(marks)
  for push in 7..=73 {
    // A glass that only gets halfway to the next mark is put back on the one that it had passed.
    var left = F64(push), mark = 0
    while mark <= counter_length and left > range_per_inch(wet, mark) / 2.0 {
      left -= (range_per_inch(wet, mark) + range_per_inch(wet, mark + 1)) / 2.0
      mark += 1
    }

    expect slide([], 10, push, wet) == [mark]
  }
}

test "a glass is never knocked less far for being a scoop lighter, or for a harder push" (
  marks: [Mark; 4],
  target: Mark,
  front: Weight,
  back: Weight,
) {
  wet = patches(marks)
  for push in target - 12..73 {
    stop = slide([glass_at(target, front + 3)], back, push, wet)[0]
    expect slide([glass_at(target, front)], back, push, wet)[0] >= stop
    expect slide([glass_at(target, front + 3)], back, push + 1, wet)[0] >= stop
  }
}
