// The counter between turns, with the glasses that stand on it.
import ./motion { Patch, Standing, counter_length, glass_width }
import ./sundae { Clerk, Kind, Sundae }

// A glass that stops short of this mark is taken away, so that nobody can block the fountain.
pub const foul_line = 15

pub data Glass { sundae: Sundae, position: Int }

pub type Counter { pub readonly wet: List<Patch>, pub readonly glasses: List<Glass> }
  claim every glass in @glasses { foul_line <= glass.position <= counter_length }
  // The farthest glass comes first, and no two overlap.
  claim every behind in 0..@glasses.size {
    every ahead in 0..behind {
      @glasses[behind].position + glass_width <= @glasses[ahead].position
    }
  }

// Where one glass was before a slide, and where it stopped.
pub data Move { sundae: Sundae, from: Int, to: Int }
pub type Fate = short | stands | fell

pub fn Move.fate(self) -> Fate {
  if @to < foul_line { :short } else if @to > counter_length { :fell } else { :stands }
}

fn Move.glass(self) -> Glass { Glass { sundae: @sundae, position: @to } }

pub fn Counter.new(wet: [Patch]) -> Counter { Counter { wet, glasses: [] } }

pub spec fn scoops_in(glasses: [Glass], owner: Clerk, kind: Kind) -> Int {
  glasses.sum(glass => glass.sundae.scoops_of(owner, kind))
}

spec fn left_standing(moves: [Move]) -> [Glass] {
  moves
    .filter(move => foul_line <= move.to <= counter_length)
    .map(move => Glass { sundae: move.sundae, position: move.to })
}

// Returns a move for every glass, even one that stayed still. The new glass's is the last.
pub fn Counter.slide(edit self, sundae: Sundae, distance: Size) -> List<Move> {
  claim result.map(move => move.sundae) == (old @glasses).map(glass => glass.sundae) + [sundae]

  // No glass gets past one that was ahead of it, unless that one has fallen off.
  claim every behind in 0..result.size {
    every ahead in 0..behind {
      result[ahead].to > counter_length or result[behind].to + glass_width <= result[ahead].to
    }
  }

  // A glass stays just when it stops between the line and the end, and it stays where it stopped.
  claim @glasses == left_standing(result)
  claim result.map(move => move.from) == (old @glasses).map(glass => glass.position) + [0]

  claim every owner: Clerk, kind: Kind {
    scoops_in(@glasses, owner, kind)
      <= scoops_in(old @glasses, owner, kind) + sundae.scoops_of(owner, kind)
  }

  // Where the glasses stop goes by their weights, the push and the water, and not by their owners.
  claim motion.slide.calls.size == 1
  claim any motion.slide(standing, weight, pushed, wet) returned stops {
    standing == (old @glasses).map(glass => Standing {
      weight: glass.sundae.weight(),
      position: glass.position,
    })
      and weight == sundae.weight()
      and pushed == distance
      and wet == old @wet
      and result.map(move => move.to) == stops
  }

  claim @wet == old @wet

  standing =
    @glasses.map(glass => Standing { weight: glass.sundae.weight(), position: glass.position })
  stops = motion.slide(standing, sundae.weight(), distance, @wet)
  starts = @glasses + [Glass { sundae, position: 0 }]
  var moves = List<Move>(), kept = List<Glass>()
  for at, start in starts {
    invariant moves.size == at
    invariant every done in 0..at {
      moves[done]
        == Move { sundae: starts[done].sundae, from: starts[done].position, to: stops[done] }
    }

    invariant kept == left_standing(moves)
    invariant every owner: Clerk, kind: Kind {
      scoops_in(kept, owner, kind) <= scoops_in(starts[..at], owner, kind)
    }

    move = Move { sundae: start.sundae, from: start.position, to: stops[at] }
    if move.fate() == :stands { kept.push(move.glass()) }
    moves.push(move)
  }

  @glasses = kept
  moves
}

// Takes one scoop from a glass, and clears the glass away if that was its last.
pub fn Counter.take_scoop(edit self, at: Size) {
  require at < @glasses.size

  spec eaten = (old @glasses)[at].sundae
  claim every owner: Clerk, kind: Kind {
    scoops_in(old @glasses, owner, kind) - scoops_in(@glasses, owner, kind)
      == if eaten.is_the(owner, kind) { 1 } else { 0 }
  }

  // Eating moves no glass, and dries no water.
  claim @glasses[..at] == (old @glasses)[..at] and @wet == old @wet
  claim if eaten.scoops == 1 {
    @glasses[at..] == (old @glasses)[at + 1..]
  } else {
    @glasses[at].position == (old @glasses)[at].position
      and @glasses[at + 1..] == (old @glasses)[at + 1..]
  }

  if @glasses[at].sundae.scoops == 1 {
    _ = @glasses.remove(at)
  } else {
    @glasses[at].sundae.scoops -= 1
  }
}
