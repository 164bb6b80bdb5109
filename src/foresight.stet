// How the computer chooses a shot at the hard level, where it foresees its rival's reply.
//
// An average over the hand's errors is kept as their weighted sum, so that ties are exact.
import ./counter { Counter }
import ./customer { serve, tips }
import ./hand { max_wobble, wobbles }
import ./round { Push, Round, Shot, max_push, min_push }
import ./sundae { Clerk, Sundae }

// A shot, with its outcomes added up over the hand's equally likely errors.
data Weighed { sundae: Sundae, push: Push, worth: Int }

// The most that the rival could then get on a counter.
data Reply { counter: Counter, lead: Int }

// What a push does with its glass if it comes out just right, from worst to best. The first two
// lose it for nothing, but a heavy glass near the line can leave no other shot.
type Thrift = throwaway | nudge | sound

pub fn best_shot(round: Round) -> Shot {
  claim round.can_slide(result.kind)

  // No shot is more sparing with its glass, and none that's as sparing is worth more.
  claim any chosen in round.tray(round.clerk) {
    chosen.kind == result.kind and every other in round.tray(round.clerk) {
      every push: Push {
        (Int(thrift(round.counter, other, push)), worth(round, other, push))
          <= (Int(thrift(round.counter, chosen, result.push)), worth(round, chosen, result.push))
      }
    }
  }

  // It never loses a glass for nothing while it has a shot that keeps the glass or wins something.
  claim any chosen in round.tray(round.clerk) {
    chosen.kind == result.kind and every other in round.tray(round.clerk) {
      every push: Push {
        if not loses_for_nothing(round.counter, other, push) {
          not loses_for_nothing(round.counter, chosen, result.push)
            and worth(round, other, push) <= worth(round, chosen, result.push)
        }
      }
    }
  }

  replies = best_replies(round)
  shots = weigh_shots(round.tray(round.clerk), (sundae, distance) => {
    lead_after_reply(copy round.counter, sundae, distance, replies)
  })

  prove every shot in shots {
    round.tray(round.clerk).has(shot.sundae) and shot.worth == worth(round, shot.sundae, shot.push)
  }

  prove every sundae in round.tray(round.clerk) {
    every push: Push { is_listed(shots, sundae, push) }
  }

  best = shots.max_by(shot => (Int(thrift(round.counter, shot.sundae, shot.push)), shot.worth))
    else panic("the clerk whose turn it is has a glass")
  Shot { kind: best.sundae.kind, push: best.push }
}

// All seven errors count, each by the odds of the difference of two four-sided dice.
spec fn by_the_odds(push: Push, outcome: fn(Size) -> Int) -> Int {
  4 * outcome(push)
    + 3 * (outcome(push - 1) + outcome(push + 1))
    + 2 * (outcome(push - 2) + outcome(push + 2))
    + (outcome(push - 3) + outcome(push + 3))
}

spec fn worth(round: Round, sundae: Sundae, push: Push) -> Int {
  by_the_odds(
    push,
    distance => lead_after_reply(round.counter, sundae, distance, best_replies(round)),
  )
}

spec fn is_listed(shots: [Weighed], sundae: Sundae, push: Int) -> Bool {
  any shot in shots { shot.sundae == sundae and shot.push == push }
}

// Lists the shots in the order that breaks ties: by the tray, and then from the softest push.
fn weigh_shots(tray: [Sundae], outcome: fn(Sundae, Size) -> Int) -> List<Weighed> {
  claim every shot in result {
    tray.has(shot.sundae)
      and shot.worth == by_the_odds(shot.push, distance => outcome(shot.sundae, distance))
  }

  claim every sundae in tray {
    every push: Push { is_listed(result, sundae, push) }
  }

  var shots = List<Weighed>()
  for sundae in tray { shots.extend(weigh_pushes(sundae, outcome)) }

  shots
}

fn weigh_pushes(sundae: Sundae, outcome: fn(Sundae, Size) -> Int) -> List<Weighed> {
  claim every shot in result {
    shot.sundae == sundae
      and shot.worth == by_the_odds(shot.push, distance => outcome(shot.sundae, distance))
  }

  claim every push: Push { is_listed(result, sundae, push) }

  // Seven pushes can come out at each distance, so trying it just once saves most of the work.
  outcomes = List.filled_by(max_push + max_wobble + 1, distance => outcome(sundae, distance))
  var shots = List<Weighed>()
  for push in min_push..max_push + 1 {
    invariant every softer in min_push..push { is_listed(shots, sundae, softer) }

    total = wobbles.sum(wobble => outcomes[push + wobble])
    shots.push(Weighed { sundae, push, worth: total })
  }

  shots
}

// The lead from one slide, less that from the best reply by a rival who has seen how it came out.
fn lead_after_reply(
  take counter: Counter,
  sundae: Sundae,
  distance: Size,
  replies: [Reply],
) -> Int {
  claim any reply in replies {
    reply.counter == try_slide(old counter, sundae, distance).1
      and result == wobbles.size * try_slide(old counter, sundae, distance).0 - reply.lead
  }

  (lead, after) = try_slide(counter, sundae, distance)
  reply = replies.first_where(known => known.counter == after) else panic("every slide was tried")
  wobbles.size * lead - reply.lead
}

// Many slides leave the same counter, and a row of touching glasses is slow to search, so the best
// reply to each counter is found just once.
fn best_replies(round: Round) -> List<Reply> {
  claim every reply in result {
    reply.lead == best_reply(reply.counter, round.tray(round.clerk.rival()))
  }

  var replies = List<Reply>()
  for sundae in round.tray(round.clerk) {
    for distance in 0..max_push + max_wobble + 1 {
      counter = try_slide(copy round.counter, sundae, distance).1
      if not replies.any(reply => reply.counter == counter) {
        replies.push(Reply { lead: best_reply(counter, round.tray(round.clerk.rival())), counter })
      }
    }
  }

  replies
}

fn best_reply(counter: Counter, tray: [Sundae]) -> Int {
  // The rival picks one shot for all seven errors, and no shot would do better.
  claim every sundae in tray {
    every push: Push {
      by_the_odds(push, distance => try_slide(counter, sundae, distance).0) <= result
    }
  }

  claim if tray.is_empty() {
    result == 0
  } else {
    any sundae in tray {
      any push: Push {
        by_the_odds(push, distance => try_slide(counter, sundae, distance).0) == result
      }
    }
  }

  if tray.is_empty() { return 0 }  // A round's last slide has no reply.

  shots = weigh_shots(tray, (sundae, distance) => try_slide(copy counter, sundae, distance).0)
  shots.map(shot => shot.worth).max() else panic("every glass has its shots")
}

// Returns the lead that a slide gives its glass's owner in one serving, and the counter after that.
fn try_slide(take counter: Counter, sundae: Sundae, distance: Size) -> (Int, Counter) {
  _ = counter.slide(sundae, distance)
  lead = lead_from_serving(edit counter, sundae.owner)
  (lead, counter)
}

fn lead_from_serving(edit counter: Counter, clerk: Clerk) -> Int {
  bites = serve(edit counter)
  tips(bites, clerk) - tips(bites, clerk.rival())
}

fn thrift(counter: Counter, sundae: Sundae, push: Push) -> Thrift {
  claim (result == :sound) == not loses_for_nothing(counter, sundae, push)
  claim if result != :sound { (result == :nudge) == moves_another(counter, sundae, push) }

  if not loses_for_nothing(copy counter, sundae, push) { return :sound }
  if moves_another(copy counter, sundae, push) { :nudge } else { :throwaway }
}

// Whether a push that came out just right would lose its glass, with no glass of the rival's lost
// too, and with no more lead from the next serving than the counter would have given anyway.
fn loses_for_nothing(take counter: Counter, sundae: Sundae, push: Push) -> Bool {
  var as_it_stood = copy counter
  lost = counter.slide(sundae, push).filter(move => move.fate() != :stands)
  lost.any(move => move.sundae == sundae)
    and lost.all(move => move.sundae.owner == sundae.owner)
    and lead_from_serving(edit counter, sundae.owner)
      <= lead_from_serving(edit as_it_stood, sundae.owner)
}

fn moves_another(take counter: Counter, sundae: Sundae, push: Push) -> Bool {
  counter.slide(sundae, push).any(move => move.sundae != sundae and move.to != move.from)
}
