const dish = Sundae.full(:computer, :dish)
const boat = Sundae.full(:computer, :boat)

test "a slide counts toward each shot that could become it, by its odds" {
  shots = weigh_shots([dish], (_, distance) => if distance == 40 { 1 } else { 0 })
  expect shots.filter(shot => shot.worth != 0).map(shot => (Int(shot.push), shot.worth))
    == [(37, 1), (38, 2), (39, 3), (40, 4), (41, 3), (42, 2), (43, 1)]
}

test "a tie goes to the glass that's first on the tray, and then to the softest push" {
  // The boat does as well with a softer push, but it's second on the tray.
  shots = weigh_shots([dish, boat], (sundae, distance) => {
    if distance >= 40 or sundae == boat { 1 } else { 0 }
  })

  expect best_of(shots).shot() == Shot { kind: :dish, push: 43 }
}
