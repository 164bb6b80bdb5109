// How the computer chooses a shot. Every level takes the best of the shots that it has weighed, and
// `choose` shows all that differs between them.
part claims/computer

import ./foresight { Outlook, Rater, rating }
import ./level { Level }
import ./round { Push, Round, Shot }
import ./sundae { Sundae }
import ./thrift { leave_out_waste, loses_for_nothing, moves_another }
import ./weighing { Weighed, best_of, by_the_odds, is_listed, weigh_pushes }

// It's given no Hand and may use no port, so it has no way to learn which errors are coming.
pub fn choose(round: Round, level: Level) -> Shot uses nothing {
  claim round.can_slide(result.kind)

  shots = match level {
    :easy => weigh_shots(round.with_bare_counter(), :more_servings)
    :normal => weigh_shots(round, :more_servings)
    :hard => leave_out_waste(round.counter, weigh_shots(round, :best_reply))
  }

  best_of(shots).shot()
}

// Lists the shots in the order that breaks ties: by the tray, and then from the softest push.
fn weigh_shots(round: Round, outlook: Outlook) -> List<Weighed> {
  claim every shot in result {
    round.tray(round.clerk).has(shot.sundae)
      and shot.worth == worth(round, outlook, shot.sundae, shot.push)
  }

  claim every sundae in round.tray(round.clerk) {
    every push: Push { is_listed(result, sundae, push) }
  }

  var rater = Rater(round, outlook), shots = List<Weighed>()
  for sundae in round.tray(round.clerk) {
    shots.extend(weigh_pushes(sundae, rater.rate_slides(sundae)))
  }

  shots
}

spec fn worth(round: Round, outlook: Outlook, sundae: Sundae, push: Push) -> Int {
  opaque
  by_the_odds(push, distance => rating(round, outlook, sundae, distance))
}
