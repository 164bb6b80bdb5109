// How the computer chooses a shot.
import ./customer { serve, tips }
import ./hand { Wobble, wobbles }
import ./round { Round, Shot, max_push, min_push }

// How many more servings the computer expects a glass to get before it's knocked away.
const servings_ahead = 2

// Returns the shot that does best on average over the hand's possible errors. It's given no
// Hand and may use no port, so it has no way to learn which error is coming.
pub fn choose(round: Round) -> Shot uses nothing {
  claim round.can_slide(result.kind)

  var shots = List<Shot>()
  for sundae in round.tray(round.clerk) {
    for push in min_push..=max_push { shots.push(Shot { kind: sundae.kind, push }) }
  }

  shots.max_by(shot => wobbles.sum(wobble => lead_after(copy round, shot, wobble)))
    else panic("the clerk whose turn it is has a glass")
}

// How far ahead in tips the clerk would be a few servings after this shot.
fn lead_after(take round: Round, shot: Shot, wobble: Wobble) -> Int {
  proved require round.can_slide(shot.kind)

  clerk = round.play(shot, wobble).clerk
  var counter = copy round.counter, bites = copy round.bites
  for _ in 0..min(servings_ahead, round.waiting.size) { bites.extend(serve(edit counter)) }
  tips(bites, clerk) - tips(bites, clerk.rival())
}
