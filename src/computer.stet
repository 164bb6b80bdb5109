// How the computer chooses a shot.
import ./customer { serve, tips }
import ./foresight
import ./hand { Wobble, wobbles }
import ./level { Level }
import ./round { Round, Shot, max_push, min_push }

// How many more servings the computer expects a glass to get before it's knocked away.
const servings_ahead = 2

// It's given no Hand and may use no port, so it has no way to learn which errors are coming.
pub fn choose(round: Round, level: Level) -> Shot uses nothing {
  claim round.can_slide(result.kind)

  // No shot would do better by the level's own measure, which for hard is claimed in foresight.
  spec bare = round.with_bare_counter()
  claim every shot: Shot {
    if round.can_slide(shot.kind) {
      match level {
        :easy => weigh(bare, shot) <= weigh(bare, result)
        :normal => weigh(round, shot) <= weigh(round, result)
        :hard => result == foresight.best_shot(round)
      }
    }
  }

  match level {
    :easy => best_shot(round.with_bare_counter())
    :normal => best_shot(round)
    :hard => foresight.best_shot(round)
  }
}

// Returns the shot that does best on average over the hand's possible errors, if there's no reply.
fn best_shot(round: Round) -> Shot {
  claim round.can_slide(result.kind)

  // No glass on the tray would do better with any push.
  claim every shot: Shot {
    if round.can_slide(shot.kind) { weigh(round, shot) <= weigh(round, result) }
  }

  possible_shots(round).max_by(shot => weigh(round, shot))
    else panic("the clerk whose turn it is has a glass")
}

fn possible_shots(round: Round) -> List<Shot> {
  claim every shot: Shot { result.has(shot) == round.can_slide(shot.kind) }

  var shots = List<Shot>()
  tray = round.tray(round.clerk)
  for at, sundae in tray {
    for push in min_push..max_push + 1 {
      invariant every shot: Shot {
        shots.has(shot)
          == (tray[..at].any(done => done.kind == shot.kind)
            or (shot.kind == sundae.kind and shot.push < push))
      }

      shots.push(Shot { kind: sundae.kind, push })
    }
  }

  shots
}

// Adds up the leads that a shot would give, over the hand's equally likely errors.
fn weigh(round: Round, shot: Shot) -> Int {
  proved require round.can_slide(shot.kind)

  // All seven errors count, each by the odds of the difference of two four-sided dice.
  claim result
    == 4 * lead_after(round, shot, 0)
      + 3 * (lead_after(round, shot, -1) + lead_after(round, shot, 1))
      + 2 * (lead_after(round, shot, -2) + lead_after(round, shot, 2))
      + (lead_after(round, shot, -3) + lead_after(round, shot, 3))

  var total = 0
  for wobble in wobbles { total += lead_after(copy round, shot, wobble) }
  total
}

// How far ahead in tips the clerk would be a few servings after this shot.
fn lead_after(take round: Round, shot: Shot, wobble: Wobble) -> Int {
  proved require round.can_slide(shot.kind)

  clerk = round.play(shot, wobble).clerk
  var counter = copy round.counter, bites = copy round.bites
  for _ in 0..min(servings_ahead, round.waiting.size) { bites.extend(serve(edit counter)) }
  tips(bites, clerk) - tips(bites, clerk.rival())
}
