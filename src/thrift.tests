import ./setups { counter_with }
import ./sundae { Clerk }

const dish = Sundae.full(:computer, :dish)

test "a glass that's lost at either end of a bare counter is lost for nothing" {
  expect loses_for_nothing(Counter([]), dish, each(14, 65))
  expect not loses_for_nothing(Counter([]), dish, each(15, 64))
}

test "moving the rival's glass wins nothing by itself, but is better than not moving it" {
  // The dish bounces back over the line each time, but only a harder push shifts the mug.
  counter = counter_with([(:player, :mug, 16)])
  expect loses_for_nothing(counter, dish, each(15, 20))
  softer = Weighed { sundae: dish, push: 15, worth: 0 }
  harder = Weighed { ..softer, push: 20 }
  expect leave_out_waste(counter, [softer, harder]) == [harder]
  expect leave_out_waste(counter, [softer]) == [softer]
}

test "a lost glass wins something if it takes the rival's with it, but not one of its own" {
  // The parfait stops short of the line, and the tulip falls off the end.
  owner = each(Clerk.all)
  counter = counter_with([(owner, :tulip, 15)])
  expect loses_for_nothing(counter, Sundae.full(:computer, :parfait), 70) == (owner == :computer)
}

test "a lost glass wins something if it adds to the lead, but not by tips that were coming anyway" {
  // The harder push knocks the mug into Ada's reach.
  expect loses_for_nothing(counter_with([(:computer, :mug, 16)]), dish, 20)
  expect not loses_for_nothing(counter_with([(:computer, :mug, 16)]), dish, 30)
  expect loses_for_nothing(counter_with([(:computer, :boat, 52)]), dish, 10)

  // Being less far behind counts too.
  expect not loses_for_nothing(
    counter_with([(:player, :boat, 61), (:computer, :mug, 16)]),
    dish,
    30,
  )
}
