// One round, in which the clerks take turns until each has slid one glass of every kind.
// A Round holds nothing random and nothing hidden, so it's safe to show to either clerk.
import ./counter { Counter, Move, scoops_in }
import ./customer { Bite, bites_from, serve }
import ./hand { Wobble }
import ./motion { Patch }
import ./sundae { Clerk, Kind, Sundae }

pub const min_push = 10
pub const max_push = 70

// The inches that a glass would slide on a dry and empty counter.
pub type Push = Int where min_push <= it <= max_push
pub data Shot { kind: Kind, push: Push }

// What happened in one turn.
pub data Turn { clerk: Clerk, shot: Shot, wobble: Wobble, moves: List<Move>, bites: List<Bite> }

pub type Round {
  pub readonly counter: Counter,
  pub readonly waiting: List<Sundae>,  // Those that haven't been slid yet.
  pub readonly bites: List<Bite>,      // All tips are worked out from these.
  pub readonly clerk: Clerk,           // Whose turn it is.
}
  // No sundae is paid for more scoops than it was served with, or for one that it still holds.
  claim every owner: Clerk, kind: Kind {
    bites_from(@bites, owner, kind)
        + scoops_in(@counter.glasses, owner, kind)
        + @waiting.sum(sundae => sundae.scoops_of(owner, kind))
      <= kind.scoops
  }

pub fn Round.new(first: Clerk, wet: [Patch]) -> Round {
  waiting = Kind.all.map(kind => Sundae.full(:player, kind))
    + Kind.all.map(kind => Sundae.full(:computer, kind))
  Round { counter: Counter(wet), waiting, bites: [], clerk: first }
}

// The round as it looks to someone who overlooks the glasses on the counter.
pub fn Round.with_bare_counter(self) -> Round {
  claim result.counter.glasses == [] and result.counter.wet == @counter.wet
  claim result.waiting == @waiting and result.clerk == @clerk

  Round { ..self, counter: Counter(@counter.wet) }
}

pub fn Round.is_over(self) -> Bool { @waiting.is_empty() }

pub fn Round.tray(self, owner: Clerk) -> List<Sundae> {
  @waiting.filter(sundae => sundae.owner == owner)
}

pub fn Round.can_slide(self, kind: Kind) -> Bool {
  @waiting.any(sundae => sundae.is_the(@clerk, kind))
}

// Slides a glass, and lets the customers eat.
pub fn Round.play(edit self, shot: Shot, wobble: Wobble) -> Turn {
  proved require @can_slide(shot.kind)

  claim result.clerk == old @clerk and @clerk != old @clerk
  claim @bites == old @bites + result.bites

  claim Counter.slide.calls.size == 1 and serve.calls.size == 1

  // The wobble counts in full, whoever is pushing.
  claim before Counter.slide(_, _, distance) { distance == shot.push + wobble }

  // The clerk's own glass is slid before anyone eats, and the turn tells what really happened.
  claim before Counter.slide(_, sundae, _) {
    sundae.is_the(old @clerk, shot.kind) and not serve called
  }

  claim result.shot == shot and result.wobble == wobble
  claim last Counter.slide returned moves and moves == result.moves
  claim last serve returned bites and bites == result.bites

  clerk = @clerk
  at = @waiting.find_where(sundae => sundae.is_the(clerk, shot.kind)) else panic("it's on the tray")
  moves = @counter.slide(@waiting.remove(at), shot.push + wobble)
  bites = serve(edit @counter)
  @bites.extend(bites)
  @clerk = clerk.rival()
  Turn { clerk, shot, wobble, moves, bites }
}
