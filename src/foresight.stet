// How the computer chooses a shot at the hard level, where it foresees its rival's reply.
//
// An average over the hand's errors is kept as their weighted sum, so that ties are exact.
import ./counter { Counter }
import ./customer { serve, tips }
import ./hand { max_wobble, wobbles }
import ./round { Push, Round, Shot, max_push, min_push }
import ./sundae { Sundae }

// A shot, with its outcomes added up over the hand's equally likely errors.
data Weighed { sundae: Sundae, push: Push, worth: Int }

pub fn best_shot(round: Round) -> Shot {
  replies = round.tray(round.clerk.rival())
  shots = weigh_shots(round.tray(round.clerk), (sundae, distance) => {
    lead_after_reply(copy round.counter, sundae, distance, replies)
  })

  // Shots that throw a glass away rank below all others, so one is only taken if there's no other.
  best = shots.max_by(
    shot => (not throws_away(copy round.counter, shot.sundae, shot.push), shot.worth)
  ) else panic("the clerk whose turn it is has a glass")
  Shot { kind: best.sundae.kind, push: best.push }
}

// Lists the shots in the order that breaks ties: by the tray, and then from the softest push.
fn weigh_shots(tray: [Sundae], outcome: fn(Sundae, Size) -> Int) -> List<Weighed> {
  var shots = List<Weighed>()
  for sundae in tray {
    // Seven pushes can come out at each distance, so trying it just once saves most of the work.
    outcomes = List.filled_by(max_push + max_wobble + 1, distance => outcome(sundae, distance))
    for push in min_push..max_push + 1 {
      shots.push(Weighed { sundae, push, worth: wobbles.sum(wobble => outcomes[push + wobble]) })
    }
  }

  shots
}

// The lead from one slide, less that from the best reply by a rival who has seen how it came out.
fn lead_after_reply(
  take counter: Counter,
  sundae: Sundae,
  distance: Size,
  replies: [Sundae],
) -> Int {
  (lead, after) = try_slide(counter, sundae, distance)
  wobbles.size * lead - best_reply(after, replies)
}

fn best_reply(counter: Counter, tray: [Sundae]) -> Int {
  shots = weigh_shots(tray, (sundae, distance) => try_slide(copy counter, sundae, distance).0)
  shots.map(shot => shot.worth).max() else 0  // The tray is empty after a round's last slide.
}

// Returns the lead that a slide gives its glass's owner in one serving, and the counter after that.
fn try_slide(take counter: Counter, sundae: Sundae, distance: Size) -> (Int, Counter) {
  _ = counter.slide(sundae, distance)
  bites = serve(edit counter)
  (tips(bites, sundae.owner) - tips(bites, sundae.owner.rival()), counter)
}

// Whether a push that came out just right would lose its glass, and move no other.
fn throws_away(take counter: Counter, sundae: Sundae, push: Push) -> Bool {
  standing = counter.glasses.size
  moves = counter.slide(sundae, push)
  moves[standing].fate() != :stands and moves[..standing].all(move => move.to == move.from)
}
