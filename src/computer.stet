// How the computer chooses a shot.
import ./foresight
import ./level { Level }
import ./round { Push, Round, Shot }
import ./sundae { Sundae }
import ./trial { lead_from_serving, try_slide }
import ./weighing { Weighed, best_of, by_the_odds, is_listed, weigh_shots }

// How many more servings easy and normal expect a glass to get before it's knocked away.
const servings_ahead = 2

// It's given no Hand and may use no port, so it has no way to learn which errors are coming.
pub fn choose(round: Round, level: Level) -> Shot uses nothing {
  claim round.can_slide(result.kind)

  // At easy and normal, no glass would do better with any push, on the counter that the level sees.
  spec tray = round.tray(round.clerk)
  spec seen = if level == :easy { round.with_bare_counter() } else { round }
  claim level == :hard or any chosen in tray {
    chosen.kind == result.kind and every other in tray {
      every push: Push {
        worth_by_servings(seen, other, push) <= worth_by_servings(seen, chosen, result.push)
      }
    }
  }

  // Hard's own measure is claimed in foresight.
  claim if level == :hard { result == foresight.best_shot(round) }

  match level {
    :easy => best_of(weigh_by_servings(round.with_bare_counter())).shot()
    :normal => best_of(weigh_by_servings(round)).shot()
    :hard => foresight.best_shot(round)
  }
}

fn weigh_by_servings(round: Round) -> List<Weighed> {
  claim every shot in result {
    round.tray(round.clerk).has(shot.sundae)
      and shot.worth == worth_by_servings(round, shot.sundae, shot.push)
  }

  claim every sundae in round.tray(round.clerk) {
    every push: Push { is_listed(result, sundae, push) }
  }

  weigh_shots(round.tray(round.clerk), (sundae, distance) => {
    lead_after_servings(round, sundae, distance)
  })
}

// The lead from a slide's own serving and the next few, if there's no reply. Each later serving
// takes another slide, so there are fewer at the end of a round.
fn lead_after_servings(round: Round, sundae: Sundae, distance: Size) -> Int {
  var trial = try_slide(copy round.counter, sundae, distance)
  for _ in 0..min(servings_ahead, round.waiting.size - 1) {
    trial.lead += lead_from_serving(edit trial.counter, sundae.owner)
  }

  trial.lead
}

spec fn worth_by_servings(round: Round, sundae: Sundae, push: Push) -> Int {
  by_the_odds(push, distance => lead_after_servings(round, sundae, distance))
}
