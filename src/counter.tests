const boat = Sundae.full(:player, :boat)
const dish = Sundae.full(:computer, :dish)

test "a slide reports where each glass started and stopped" {
  var counter = Counter([])
  expect counter.slide(dish, 30) == [Move { sundae: dish, from: 0, to: 30 }]
  expect counter.slide(boat, 37)
    == [Move { sundae: dish, from: 30, to: 47 }, Move { sundae: boat, from: 0, to: 30 }]
  expect counter.glasses
    == [Glass { sundae: dish, position: 47 }, Glass { sundae: boat, position: 30 }]
}

test "a glass stays only if it stops between the line and the end" {
  (distance, fate) = each((14, Fate.short), (15, Fate.stands), (64, Fate.stands), (65, Fate.fell))
  var counter = Counter([])
  expect counter.slide(boat, distance)[0].fate() == fate
  expect counter.glasses.size == if fate == :stands { 1 } else { 0 }
}

test "a glass that's knocked off the end is gone" {
  var counter = Counter([])
  _ = counter.slide(dish, 50)
  expect counter.slide(boat, 60).map(move => move.fate()) == [:fell, :stands]
  expect counter.glasses.map(glass => glass.sundae) == [boat]
}

test "a glass that bounces back over the line is taken away" {
  var counter = Counter([])
  _ = counter.slide(boat, 19)
  expect counter.slide(dish, 60).map(move => move.fate()) == [:stands, :short]
  expect counter.glasses.map(glass => glass.sundae) == [boat]
}

test "each scoop that's eaten makes a glass easier to dislodge" {
  var counter = Counter([]), last_stop = 0
  _ = counter.slide(boat, 25)
  while not counter.glasses.is_empty() {
    var trial = copy counter
    stop = trial.slide(dish, 45)[0].to
    expect stop > last_stop
    last_stop = stop
    counter.take_scoop(0)
  }
}
