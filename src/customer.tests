import ./setups { counter_with }

fn who_eats(take counter: Counter) -> List<(Customer, Clerk)> {
  serve(edit counter).map(bite => (bite.customer, bite.sundae.owner))
}

test "a customer reaches five inches either way" {
  expect who_eats(counter_with([(:player, :tulip, each(18, 62))])) == []
  expect who_eats(counter_with([(:player, :tulip, 19)])) == [(:ada, :player)]
  expect who_eats(counter_with([(:player, :tulip, 61)])) == [(:earl, :player)]
}

test "the nearer glass gets the customer, and the earlier one wins a tie" {
  expect who_eats(counter_with([(:player, :tulip, 42), (:computer, :boat, 39)]))
    == [(:cleo, :computer)]
  expect who_eats(counter_with([(:player, :tulip, 41), (:computer, :boat, 38)]))
    == [(:cleo, :player)]
  expect who_eats(counter_with([(:player, :tulip, 42), (:computer, :boat, 38)]))
    == [(:cleo, :player)]
}

test "a tie goes to the earlier glass, whoever owns it" {
  first = each(Clerk.all)
  counter = counter_with([(first, :tulip, 42), (first.rival(), :tulip, 38)])
  expect who_eats(counter) == [(:cleo, first)]
}

test "on a full counter, all five customers eat once each, in order" {
  counter = counter_with([(:player, :tulip, 52), (:computer, :boat, 36), (:player, :mug, 24)])
  expect who_eats(counter)
    == [(:ada, :player), (:bert, :computer), (:cleo, :computer), (:dot, :player), (:earl, :player)]
}

test "a glass between two stools feeds both, and its owner gets both tips" {
  var counter = counter_with([(:player, :tulip, 52), (:computer, :boat, 24)])
  bites = serve(edit counter)
  expect (tips(bites, :player), tips(bites, :computer)) == (9, 3)
  expect counter.glasses.map(glass => Int(glass.sundae.scoops)) == [2, 6]
}

test "only one of two customers gets a last scoop, and the glass is cleared" {
  var counter = counter_with([(:player, :mug, 52)])
  expect serve(edit counter).map(bite => bite.customer) == [:dot, :earl]
  expect serve(edit counter).map(bite => bite.customer) == [:dot]
  expect counter.glasses == []
  expect serve(edit counter) == []
}
