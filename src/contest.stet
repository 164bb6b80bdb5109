// A whole contest: its rounds, and everything that's left to chance.
part claims/contest

import random
import ./computer
import ./counter { foul_line }
import ./customer { Bite, bites_from, earned, tips }
import ./hand { Hand }
import ./level { Level }
import ./motion { Patch, counter_length }
import ./round { Round, Shot, Turn }
import ./sundae { Clerk, Kind, Sundae }

// Who goes first in each round. Sliding last is an advantage, so each clerk gets to.
pub const openers: List<Clerk> = [:player, :computer]

// These are apart, so that a contest can have another's water without having its errors.
pub data Seeds { water: Int, hand: Int }

pub type Contest {
  pub readonly round: Round,
  pub readonly round_number: Int,
  pub readonly level: Level,
  pub readonly has_begun: Bool = false,  // Whether a glass has been slid, in any round.
  earlier_bites: List<Bite>,
  hand: Hand,
  // This is apart from the hand's generator, so that the water says nothing about coming errors.
  spills: random.Rng,
}
  // Each finished round has paid for one sundae of each kind, at most, for each clerk.
  claim every owner: Clerk, kind: Kind {
    bites_from(@earlier_bites, owner, kind) <= kind.scoops * (@round_number - 1)
  }

  // Between turns and rounds, no tip is lost or counted again.
  claim every method except [take_turn, take_computers_turn] { @bites() == (old self).bites() }

  // Once a glass has been slid, the level never changes.
  claim every method {
    if old @has_begun { @has_begun and @level == old @level }
  }
  claim every method except [set_level] { @level == old @level }

  // Only a new round moves the water, or has a say in the next round's.
  claim every method except [start_next_round] {
    @round.counter.wet == old @round.counter.wet and identical(@spills, old @spills)
  }

pub fn Contest.new(seeds: Seeds, level: Level) -> Contest {
  // It starts afresh, with no tips or glasses and a level that isn't fixed yet.
  claim result.bites() == []
  claim result.level == level and not result.has_begun
  claim result.round_number == 1 and result.round.clerk == :player
  claim result.round.counter.glasses == []
  claim every owner: Clerk, kind: Kind { result.round.waiting.has(Sundae.full(owner, kind)) }

  // Each generator gets the whole of its seed, and a stream that the other doesn't have.
  claim random.stream.calls.size == 2 and Hand.new.calls.size == 1
  claim before random.stream(_, index) { not random.stream(_, index) called }
  claim before spill(rng) { last random.stream(seeds.water, _) returned rng }
  claim before Hand.new(rng) { last random.stream(seeds.hand, _) returned rng }

  var spills = random.stream(seeds.water, 0)
  round = Round(openers[0], spill(edit spills))
  hand = Hand(random.stream(seeds.hand, 1))
  Contest { round, round_number: 1, level, earlier_bites: [], hand, spills }
}

// Returns false if it's too late.
pub fn Contest.set_level(edit self, level: Level) -> Bool {
  claim result == not old @has_begun
  claim identical(self, Contest { ..old self, level: if result { level } else { old @level } })

  if @has_begun { return false }
  @level = level
  true
}

// Both clerks' shots go through here, and the error is only drawn once the shot is fixed.
pub fn Contest.take_turn(edit self, shot: Shot) -> Turn {
  proved require @round.can_slide(shot.kind)

  // The shot gets exactly one error, and the turn tells of both.
  claim Hand.wobble.calls.size == 1 and Round.play.calls.size == 1
  claim before Round.play(_, played, wobble) { played == shot and last Hand.wobble returned wobble }
  claim result.shot == shot and last Hand.wobble returned result.wobble

  // The tips that the turn tells of are added to the score, and no others.
  claim @bites() == (old self).bites() + result.bites

  // Any slide fixes the level, and none has a say in the next round's water.
  claim @has_begun and identical(@spills, old @spills)

  @has_begun = true
  @round.play(shot, @hand.wobble())
}

pub fn Contest.take_computers_turn(edit self) -> Turn {
  require @round.clerk == :computer

  // It chooses before the error is drawn, sticks to its choice, and gets no second try.
  claim before computer.choose(_, _) { not Hand.wobble called }
  claim before Contest.take_turn(_, shot) { last computer.choose returned shot }
  claim Hand.wobble.calls.size == 1 and Contest.take_turn.calls.size == 1

  // It's an ordinary turn, with nothing changed before or after it, and it's told as it happened.
  claim before Contest.take_turn(contest, _) { identical(contest, old self) }
  claim every Contest.take_turn(contest, _) returned turn {
    identical(self, contest) and result == turn
  }

  @take_turn(computer.choose(@round, @level))
}

pub fn Contest.is_over(self) -> Bool { @round.is_over() and @round_number == openers.size }

pub fn Contest.start_next_round(edit self) {
  require @round.is_over() and not @is_over()

  // The hand carries on, so that the first round's errors don't come again.
  claim identical(@hand, old @hand)

  @earlier_bites.extend(@round.bites)
  @round = Round(openers[@round_number], spill(edit @spills))
  @round_number += 1
}

pub fn Contest.bites(self) -> List<Bite> {
  // Nobody is paid for more scoops than they've been given to slide.
  claim every owner: Clerk, kind: Kind {
    bites_from(result, owner, kind) <= kind.scoops * @round_number
  }

  @earlier_bites + @round.bites
}

// The clerk with more in tips, or none if they're level.
pub fn Contest.leader(self) -> Clerk? {
  spec yours = earned(@bites(), :player)
  spec its = earned(@bites(), :computer)
  claim match result {
    some(:player) => yours > its
    some(:computer) => its > yours
    none => yours == its
  }

  Clerk.all.first_where(clerk => tips(@bites(), clerk) > tips(@bites(), clerk.rival()))
}

// Wets one patch in each half of the counter beyond the line.
fn spill(edit rng: random.Rng) -> List<Patch> {
  middle = (foul_line + counter_length) / 2
  [patch_between(edit rng, foul_line, middle), patch_between(edit rng, middle, counter_length)]
}

fn patch_between(edit rng: random.Rng, low: Int, high: Int) -> Patch {
  length = rng.between(4, 10)
  first = rng.between(low + 1, high - length)
  Patch { first, last: first + length - 1 }
}
