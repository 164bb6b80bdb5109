// The two clerks, and the sundaes that they slide.
import ./collision { Ounces }

pub type Clerk = player | computer

pub table Clerk.rival(self) -> Clerk {
  :player   => :computer
  :computer => :player
}

pub type Scoops = Int where 1 <= it <= 9  // A glass is drawn with one digit.

pub const scoop_weight = 3

pub table Kind | scoops: Scoops | empty_weight: Ounces {
  dish         | 2              | 2
  mug          | 3              | 16
  tulip        | 4              | 3
  parfait      | 5              | 2
  boat         | 7              | 3
}

// A clerk has one glass of each kind in a round, so the owner and the kind identify a sundae.
pub data Sundae { owner: Clerk, kind: Kind, scoops: Scoops }

pub fn Sundae.full(owner: Clerk, kind: Kind) -> Sundae {
  Sundae { owner, kind, scoops: kind.scoops }
}

pub fn Sundae.weight(self) -> Ounces { @kind.empty_weight + @scoops * scoop_weight }

pub fn Sundae.is_the(self, owner: Clerk, kind: Kind) -> Bool { @owner == owner and @kind == kind }

// The scoops in this sundae if it's the one that's named, and otherwise none.
pub spec fn Sundae.scoops_of(self, owner: Clerk, kind: Kind) -> Int {
  if @is_the(owner, kind) { @scoops } else { 0 }
}

expect Sundae.full(:player, :tulip).weight() == 15
expect Sundae { owner: :player, kind: :tulip, scoops: 1 }.weight() == 6
