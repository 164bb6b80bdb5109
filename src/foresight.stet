// How the computer chooses a shot at the hard level, where it foresees its rival's reply.
import ./counter { Counter }
import ./hand { max_wobble, wobbles }
import ./round { Push, Round, Shot, max_push }
import ./sundae { Sundae }
import ./trial { lead_from_serving, try_slide }
import ./weighing { best_of, by_the_odds, is_listed, weigh_shots }

// The most that the rival could then get on a counter.
data Reply { counter: Counter, lead: Int }

// What a push does with its glass if it comes out just right, from worst to best. The first two
// lose it for nothing, but a heavy glass near the line can leave no other shot.
type Thrift = throwaway | nudge | sound

pub fn best_shot(round: Round) -> Shot {
  claim round.can_slide(result.kind)

  // No shot is more sparing with its glass, and none that's as sparing is worth more.
  claim any chosen in round.tray(round.clerk) {
    chosen.kind == result.kind and every other in round.tray(round.clerk) {
      every push: Push {
        (Int(thrift(round.counter, other, push)), worth(round, other, push))
          <= (Int(thrift(round.counter, chosen, result.push)), worth(round, chosen, result.push))
      }
    }
  }

  // It never loses a glass for nothing while it has a shot that keeps the glass or wins something.
  claim any chosen in round.tray(round.clerk) {
    chosen.kind == result.kind and every other in round.tray(round.clerk) {
      every push: Push {
        if not loses_for_nothing(round.counter, other, push) {
          not loses_for_nothing(round.counter, chosen, result.push)
            and worth(round, other, push) <= worth(round, chosen, result.push)
        }
      }
    }
  }

  replies = best_replies(round)
  shots = weigh_shots(round.tray(round.clerk), (sundae, distance) => {
    lead_after_reply(copy round.counter, sundae, distance, replies)
  })

  prove every shot in shots {
    round.tray(round.clerk).has(shot.sundae) and shot.worth == worth(round, shot.sundae, shot.push)
  }

  prove every sundae in round.tray(round.clerk) {
    every push: Push { is_listed(shots, sundae, push) }
  }

  best = shots.max_by(shot => (Int(thrift(round.counter, shot.sundae, shot.push)), shot.worth))
    else panic("the clerk whose turn it is has a glass")
  best.shot()
}

spec fn worth(round: Round, sundae: Sundae, push: Push) -> Int {
  by_the_odds(
    push,
    distance => lead_after_reply(round.counter, sundae, distance, best_replies(round)),
  )
}

// The lead from one slide, less that from the best reply by a rival who has seen how it came out.
fn lead_after_reply(
  take counter: Counter,
  sundae: Sundae,
  distance: Size,
  replies: [Reply],
) -> Int {
  claim any reply in replies {
    reply.counter == try_slide(old counter, sundae, distance).counter
      and result == wobbles.size * try_slide(old counter, sundae, distance).lead - reply.lead
  }

  trial = try_slide(counter, sundae, distance)
  reply =
    replies.first_where(known => known.counter == trial.counter) else panic("every slide was tried")
  wobbles.size * trial.lead - reply.lead
}

// Many slides leave the same counter, and a row of touching glasses is slow to search, so the best
// reply to each counter is found just once.
fn best_replies(round: Round) -> List<Reply> {
  claim every reply in result {
    reply.lead == best_reply(reply.counter, round.tray(round.clerk.rival()))
  }

  var replies = List<Reply>()
  for sundae in round.tray(round.clerk) {
    for distance in 0..max_push + max_wobble + 1 {
      counter = try_slide(copy round.counter, sundae, distance).counter
      if not replies.any(reply => reply.counter == counter) {
        replies.push(Reply { lead: best_reply(counter, round.tray(round.clerk.rival())), counter })
      }
    }
  }

  replies
}

fn best_reply(counter: Counter, tray: [Sundae]) -> Int {
  // The rival picks one shot for all seven errors, and no shot would do better.
  claim every sundae in tray {
    every push: Push {
      by_the_odds(push, distance => try_slide(counter, sundae, distance).lead) <= result
    }
  }

  claim if tray.is_empty() {
    result == 0
  } else {
    any sundae in tray {
      any push: Push {
        by_the_odds(push, distance => try_slide(counter, sundae, distance).lead) == result
      }
    }
  }

  if tray.is_empty() { return 0 }  // A round's last slide has no reply.

  shots = weigh_shots(tray, (sundae, distance) => try_slide(copy counter, sundae, distance).lead)
  best_of(shots).worth
}

fn thrift(counter: Counter, sundae: Sundae, push: Push) -> Thrift {
  claim (result == :sound) == not loses_for_nothing(counter, sundae, push)
  claim if result != :sound { (result == :nudge) == moves_another(counter, sundae, push) }

  if not loses_for_nothing(copy counter, sundae, push) { return :sound }
  if moves_another(copy counter, sundae, push) { :nudge } else { :throwaway }
}

// Whether a push that came out just right would lose its glass, with no glass of the rival's lost
// too, and with no more lead from the next serving than the counter would have given anyway.
fn loses_for_nothing(take counter: Counter, sundae: Sundae, push: Push) -> Bool {
  var as_it_stood = copy counter
  lost = counter.slide(sundae, push).filter(move => move.fate() != :stands)
  lost.any(move => move.sundae == sundae)
    and lost.all(move => move.sundae.owner == sundae.owner)
    and lead_from_serving(edit counter, sundae.owner)
      <= lead_from_serving(edit as_it_stood, sundae.owner)
}

fn moves_another(take counter: Counter, sundae: Sundae, push: Push) -> Bool {
  counter.slide(sundae, push).any(move => move.sundae != sundae and move.to != move.from)
}
