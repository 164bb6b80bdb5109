// How the computer chooses a shot. Every level takes the best of the shots that it has weighed, and
// `choose` shows all that differs between them.
part claims/computer

import ./foresight { weigh_by_reply, worth_by_reply }
import ./level { Level }
import ./round { Push, Round, Shot }
import ./sundae { Sundae }
import ./thrift { leave_out_waste, loses_for_nothing, moves_another }
import ./trial { lead_from_serving, try_slide }
import ./weighing { Weighed, best_of, by_the_odds, is_listed, weigh_shots }

// How many more servings easy and normal expect a glass to get before it's knocked away.
const servings_ahead = 2

// It's given no Hand and may use no port, so it has no way to learn which errors are coming.
pub fn choose(round: Round, level: Level) -> Shot uses nothing {
  claim round.can_slide(result.kind)

  shots = match level {
    :easy => weigh_by_servings(round.with_bare_counter())
    :normal => weigh_by_servings(round)
    :hard => leave_out_waste(round.counter, weigh_by_reply(round))
  }

  best_of(shots).shot()
}

fn weigh_by_servings(round: Round) -> List<Weighed> {
  claim every shot in result {
    round.tray(round.clerk).has(shot.sundae)
      and shot.worth == worth_by_servings(round, shot.sundae, shot.push)
  }

  claim every sundae in round.tray(round.clerk) {
    every push: Push { is_listed(result, sundae, push) }
  }

  weigh_shots(round.tray(round.clerk), (sundae, distance) => {
    lead_after_servings(round, sundae, distance)
  })
}

spec fn worth_by_servings(round: Round, sundae: Sundae, push: Push) -> Int {
  by_the_odds(push, distance => lead_after_servings(round, sundae, distance))
}

// The lead from a slide's own serving and the next few, if there's no reply. Each later serving
// takes another slide, so there are fewer at the end of a round.
fn lead_after_servings(round: Round, sundae: Sundae, distance: Size) -> Int {
  var trial = try_slide(copy round.counter, sundae, distance)
  for _ in 0..min(servings_ahead, round.waiting.size - 1) {
    trial.lead += lead_from_serving(edit trial.counter, sundae.owner)
  }

  trial.lead
}
