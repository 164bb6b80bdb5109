const dish = Sundae.full(:computer, :dish)

// The dish's shots, if just these distances are any good.
fn shots_toward(good: [Int]) -> List<Weighed> {
  weigh_pushes(dish, List.filled_by(distance_count, at => if good.has(shortest + at) {
    1
  } else {
    0
  }))
}

test "a slide counts toward each shot that could become it, by its odds" {
  expect shots_toward([40])
      .filter(shot => shot.worth != 0)
      .map(shot => (Int(shot.push), shot.worth))
    == [(37, 1), (38, 2), (39, 3), (40, 4), (41, 3), (42, 2), (43, 1)]
}

test "of shots that are worth the same, the first in the list is the best" {
  expect best_of(shots_toward([30, 50])).shot() == Shot { kind: :dish, push: 30 }
}
