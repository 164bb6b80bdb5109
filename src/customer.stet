// The customers on their stools, and which glass each one eats from.
import ./counter { Counter, Glass, scoops_in }
import ./sundae { Clerk, Kind, Sundae }

// A tip is in cents for each scoop. The best tippers sit where a glass is nearest to falling off.
pub table Customer | title: Str | stool: Int | tip: Int {
  ada              | "Ada"      | 24         | 3
  bert             | "Bert"     | 32         | 3
  cleo             | "Cleo"     | 40         | 4
  dot              | "Dot"      | 48         | 4
  earl             | "Earl"     | 56         | 5
}

// How many inches a customer can reach to either side.
pub const reach = 5

// One scoop that was eaten. The sundae is as it was just before.
pub data Bite { customer: Customer, sundae: Sundae }

// What a clerk is owed: one tip for each scoop that was eaten from that clerk's glasses.
pub spec fn earned(bites: [Bite], clerk: Clerk) -> Int {
  bites.filter(bite => bite.sundae.owner == clerk).sum(bite => bite.customer.tip)
}

pub fn tips(bites: [Bite], clerk: Clerk) -> Int {
  claim result == earned(bites, clerk)

  bites.sum(bite => if bite.sundae.owner == clerk { bite.customer.tip } else { 0 })
}

pub spec fn bites_from(bites: [Bite], owner: Clerk, kind: Kind) -> Int {
  bites.count(bite => bite.sundae.is_the(owner, kind))
}

fn Customer.distance(self, position: Int) -> Int { (position - @stool).abs() }

pub fn Customer.can_reach(self, position: Int) -> Bool { @distance(position) <= reach }

// Eats a scoop from the nearest glass, if that's in reach. A tie goes to the glass that was slid
// first.
fn Customer.eat(self, edit counter: Counter) -> Bite? {
  spec glasses = old counter.glasses
  claim (result is not none)
    == glasses.any(glass => @stool - reach <= glass.position <= @stool + reach)
  claim if result is some(bite) {
    bite.customer == self and any chosen in glasses {
      chosen.sundae == bite.sundae and every other in glasses {
        (chosen.position - @stool).abs() <= (other.position - @stool).abs()
      }
    }
  }

  // The scoop comes out of the nearest glass, and a tie goes to the one that's ahead.
  claim before Counter.take_scoop(_, at) {
    every other, glass in glasses {
      if other < at {
        (glasses[at].position - @stool).abs() < (glass.position - @stool).abs()
      } else {
        (glasses[at].position - @stool).abs() <= (glass.position - @stool).abs()
      }
    }
  }

  at = try counter.glasses.find_min_by(glass => @distance(glass.position))
  nearest = counter.glasses[at]
  if not @can_reach(nearest.position) { return none }

  counter.take_scoop(at)
  Bite { customer: self, sundae: nearest.sundae }
}

// Gives each customer one turn to eat, starting with the one nearest the fountain.
pub fn serve(edit counter: Counter) -> List<Bite> {
  // Every bite is a scoop that has left its glass, and no scoop leaves without one.
  claim every owner: Clerk, kind: Kind {
    bites_from(result, owner, kind) + scoops_in(counter.glasses, owner, kind)
      == scoops_in(old counter.glasses, owner, kind)
  }

  // Everyone gets one turn, in order, and so at most one scoop.
  claim Customer.eat.calls.size == Customer.all.size
  claim before Customer.eat(customer, _) { Int(customer) == Customer.eat.calls.size }
  claim every customer: Customer { result.count(bite => bite.customer == customer) <= 1 }

  // Each bite is paid for by the customer who took it.
  claim every Customer.eat(_, _) returned eaten {
    if eaten is some(bite) { result.has(bite) }
  }

  var bites = List<Bite>()
  for at, customer in Customer.all {
    invariant every other: Customer {
      bites.count(bite => bite.customer == other) <= if Int(other) < at { 1 } else { 0 }
    }

    invariant every Customer.eat(_, _) returned eaten {
      if eaten is some(bite) { bites.has(bite) }
    }

    if customer.eat(edit counter) is some(bite) { bites.push(bite) }
  }

  bites
}
