// How the computer weighs its shots at the hard level, where it foresees its rival's reply.
import ./counter { Counter }
import ./hand { max_wobble, wobbles }
import ./round { Push, Round, max_push }
import ./sundae { Sundae }
import ./trial { try_slide }
import ./weighing { Weighed, best_of, by_the_odds, is_listed, weigh_shots }

// The most that the rival could then get on a counter.
data Reply { counter: Counter, lead: Int }

pub fn weigh_by_reply(round: Round) -> List<Weighed> {
  claim every shot in result {
    round.tray(round.clerk).has(shot.sundae)
      and shot.worth == worth_by_reply(round, shot.sundae, shot.push)
  }

  claim every sundae in round.tray(round.clerk) {
    every push: Push { is_listed(result, sundae, push) }
  }

  replies = best_replies(round)
  weigh_shots(round.tray(round.clerk), (sundae, distance) => {
    lead_after_reply(copy round.counter, sundae, distance, replies)
  })
}

pub spec fn worth_by_reply(round: Round, sundae: Sundae, push: Push) -> Int {
  by_the_odds(
    push,
    distance => lead_after_reply(round.counter, sundae, distance, best_replies(round)),
  )
}

// The lead from one slide, less that from the best reply by a rival who has seen how it came out.
fn lead_after_reply(
  take counter: Counter,
  sundae: Sundae,
  distance: Size,
  replies: [Reply],
) -> Int {
  claim any reply in replies {
    reply.counter == try_slide(old counter, sundae, distance).counter
      and result == wobbles.size * try_slide(old counter, sundae, distance).lead - reply.lead
  }

  trial = try_slide(counter, sundae, distance)
  reply =
    replies.first_where(known => known.counter == trial.counter) else panic("every slide was tried")
  wobbles.size * trial.lead - reply.lead
}

// Many slides leave the same counter, and a row of touching glasses is slow to search, so the best
// reply to each counter is found just once.
fn best_replies(round: Round) -> List<Reply> {
  claim every reply in result {
    reply.lead == best_reply(reply.counter, round.tray(round.clerk.rival()))
  }

  var replies = List<Reply>()
  for sundae in round.tray(round.clerk) {
    for distance in 0..max_push + max_wobble + 1 {
      counter = try_slide(copy round.counter, sundae, distance).counter
      if not replies.any(reply => reply.counter == counter) {
        replies.push(Reply { lead: best_reply(counter, round.tray(round.clerk.rival())), counter })
      }
    }
  }

  replies
}

fn best_reply(counter: Counter, tray: [Sundae]) -> Int {
  // The rival picks one shot for all seven errors, and no shot would do better.
  claim every sundae in tray {
    every push: Push {
      by_the_odds(push, distance => try_slide(counter, sundae, distance).lead) <= result
    }
  }

  claim if tray.is_empty() {
    result == 0
  } else {
    any sundae in tray {
      any push: Push {
        by_the_odds(push, distance => try_slide(counter, sundae, distance).lead) == result
      }
    }
  }

  if tray.is_empty() { return 0 }  // A round's last slide has no reply.

  shots = weigh_shots(tray, (sundae, distance) => try_slide(copy counter, sundae, distance).lead)
  best_of(shots).worth
}
