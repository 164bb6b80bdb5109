import ./exact_motion { Exact, exact_slide, range_per_inch }

type Mark = Int where 15 <= it <= 64
type Weight = Int where 5 <= it <= 25
type Space = Int where 0 <= it <= 9
data Placed { space: Space, weight: Weight }
type Count = Int where 1 <= it <= 9

fn glass_at(position: Int, weight: Ounces = 10) -> Standing { Standing { weight, position } }

fn line_at(glasses: [(Int, Ounces)]) -> List<Standing> {
  glasses.map(((position, weight)) => glass_at(position, weight))
}

// Stands glasses out from the line, with the given space before each, as far as there's room.
fn spaced_out(glasses: [Placed]) -> List<Standing> {
  var line = List<Standing>(), position = 12
  for glass in glasses {
    position += 3 + glass.space
    if position <= 64 { line.insert(0, glass_at(position, glass.weight)) }
  }

  line
}

// The wet patches that four drawn marks stand for. They're apart, and 4 to 10 inches long.
fn patches(marks: [Mark; 4]) -> List<Patch> {
  (near, far) = (16 + marks[0] % 14, 40 + marks[1] % 15)
  [
    Patch { first: near, last: near + 3 + marks[2] % 7 },
    Patch { first: far, last: far + 3 + marks[3] % 7 },
  ]
}

// Within a thousandth of an inch of halfway, either inch will do.
fn are_nearest(stops: [Int], exact: Exact) -> Bool {
  List.filled_by(stops.size, at => (F64(stops[at]) - exact.stops[at]).abs()).all(off => off < 0.501)
}

fn expect_laws_of_motion(standing: [Standing], weight: Ounces, push: Size, wet: [Patch]) {
  expect are_nearest(slide(standing, weight, push, wet), exact_slide(standing, weight, push, wet))
}

// ---- Single cases

test "on a dry and empty counter, a glass goes as far as it's pushed" {
  distance = each(0..=counter_length)
  expect slide([], each(4, 20), distance, []) == [distance]
}

test "two wet inches slow a glass as much as one dry inch" {
  expect slide([], 10, 30, [Patch { first: 11, last: 18 }]) == [34]
  expect slide([], 10, 30, [Patch { first: 31, last: 38 }]) == [30]
}

test "a glass that's pushed too hard falls off the end" {
  expect slide([], 10, 70, []) == [counter_length + 1]
}

test "a lighter glass is knocked farther" {
  expect slide([glass_at(30, weight: 10)], 10, 40, []) == [40, 27]
  expect slide([glass_at(30, weight: 5)], 10, 40, []) == [48, 29]
}

test "motion passes down a line of glasses to the farthest" {
  expect slide([glass_at(36), glass_at(33), glass_at(30)], 10, 47, []) == [45, 33, 30, 27]
}

test "a light glass bounces back toward the fountain" {
  expect slide([glass_at(30, weight: 20)], 4, 57, []) == [33, 21]
}

test "water is as fast for a glass that bounces back, or that's knocked onto it" {
  // The four wet inches on the way there count as two, so the glasses meet as in the test above.
  expect slide([glass_at(30, weight: 20)], 4, 55, [Patch { first: 22, last: 25 }]) == [33, 19]
  expect slide([glass_at(30)], 10, 40, [Patch { first: 33, last: 38 }]) == [43, 27]
}

test "a glass that bounces back knocks the one behind it" {
  var bodies: List<Body> = [Body { ..Body.on(30, 10), speed: -800 }, Body.on(27, 10)]

  expect next_knock(bodies) == 1
  knock(edit bodies, 1)
  expect bodies.map(body => body.speed) == [-100, -700]
}

test "a glass that has fallen is out of the way of the next" {
  expect slide([glass_at(64, weight: 4)], 20, 80, []) == [65, 65]
}

test "a glass isn't pulled along by one that's moving away from it" {
  // The middle glass knocks the light one, while the new glass still touches it.
  in_a_line = slide([glass_at(33, weight: 4), glass_at(30, weight: 20)], 20, 57, [])
  alone = slide([glass_at(30, weight: 20)], 20, 57, [])
  expect in_a_line[2] == alone[1]
}

test "a knock that passes back and forth down a line of four" {
  line = [glass_at(35, 6), glass_at(27, 11), glass_at(23, 5), glass_at(18, 15)]
  wet = [Patch { first: 22, last: 25 }, Patch { first: 41, last: 46 }]
  expect slide(line, 25, 53, wet) == [60, 46, 30, 23, 19]
}

test "a knocked glass's stop doesn't jump about from one push to the next" {
  line = [glass_at(63, 6), glass_at(39, 6), glass_at(28, 11), glass_at(21, 5)]
  wet = [Patch { first: 29, last: 33 }, Patch { first: 41, last: 47 }]
  expect List.filled_by(7, at => slide(line, 24, 59 + at, wet)[2]) == [56, 57, 57, 50, 50, 51, 51]
}

// ---- Compared with exact motion

test "two glasses stop where the laws of motion put them" (
  marks: [Mark; 4],
  front: Weight,
  back: Weight,
) {
  wet = [
    Patch { first: marks[2], last: marks[2] + 9 },
    Patch { first: marks[3], last: marks[3] + 3 },
  ]

  expect_laws_of_motion([glass_at(marks[0], front)], back, min(marks[0] + marks[1] - 15, 73), wet)
}

test "a hard knock onto water, which magnifies an error the most" {
  expect_laws_of_motion([glass_at(33, 5)], 25, 38, [
    Patch { first: 50, last: 59 },
    Patch { first: 19, last: 22 },
  ])
}

test "however many glasses are knocked, each stops on the inch nearest to exact motion" (
  marks: [Mark; 4],
  glasses: [Placed; 9],
  count: Count,
  weight: Weight,
) {
  (line, wet) = (spaced_out(glasses[..count]), patches(marks))
  for push in 7..=73 {
    exact = exact_slide(line, weight, push, wet)
    expect exact.had_knocks_together or are_nearest(slide(line, weight, push, wet), exact)
  }
}

test "knocks that come together are taken from the farthest first" {
  weights = [each(5, 14, 25), each(5, 14, 25), each(5, 14, 25), each(5, 25)]
  row = spaced_out(weights.map(weight => Placed { space: 0, weight }))
  expect_laws_of_motion(row, each(8, 24), each(30, 51, 73), [])
}

test "glasses on water press on those that have left it" {
  // Two glasses go on together, then three, and then two that are going back toward the fountain.
  (line, weight, first, last) = each(
    (line_at([(31, 8), (28, 25), (25, 5)]), 25, 22, 29),
    (line_at([(35, 22), (32, 25), (29, 6)]), 24, 25, 34),
    (line_at([(31, 5), (28, 25), (25, 15), (22, 6)]), 8, 21, 29),
  )

  for push in 40..=73 by 3 {
    expect_laws_of_motion(line, weight, push, [Patch { first, last }])
  }
}

// ---- Compared with what can be worked out directly

test "a knocked glass that gets just halfway is put back, whichever way it was going" {
  (back, is_on_water) = (each(5..=25), each(false, true))
  wet: List<Patch> = if is_on_water { [Patch { first: 0, last: 64 }] } else { [] }
  stretch = if is_on_water { 2 } else { 1 }
  for front in 5..=25 {
    for left in 1..=40 {
      // They meet at 20 and 23. Each gets a share of that speed, and a range goes by its square.
      stops = slide([glass_at(23, front)], back, 20 / stretch + left, wet)
      whole = 4 * (back + front)
      for (stop, from, share) in [(stops[0], 23, 7 * back), (stops[1], 20, 4 * back - 3 * front)] {
        half_inches = (2 * stretch * left * share * share).ceil_div(whole * whole)
        expect stop == min(from + share.sign() * (half_inches / 2), 65)
      }
    }
  }
}

test "a lone glass stops just where counting the inches puts it" (marks: [Mark; 4]) {
  wet = patches(marks)
  for push in 7..=73 {
    // A glass that only gets halfway to the next mark is put back on the one that it had passed.
    var left = F64(push), mark = 0
    while mark <= counter_length and left > range_per_inch(wet, mark) / 2.0 {
      left -= (range_per_inch(wet, mark) + range_per_inch(wet, mark + 1)) / 2.0
      mark += 1
    }

    expect slide([], 10, push, wet) == [mark]
  }
}

test "a glass is never knocked less far for being a scoop lighter, or for a harder push" (
  marks: [Mark; 4],
  target: Mark,
  front: Weight,
  back: Weight,
) {
  wet = patches(marks)
  for push in target - 12..73 {
    stop = slide([glass_at(target, front + 3)], back, push, wet)[0]
    expect slide([glass_at(target, front)], back, push, wet)[0] >= stop
    expect slide([glass_at(target, front + 3)], back, push + 1, wet)[0] >= stop
  }
}
