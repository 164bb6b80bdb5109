// What's proved about the shot that each level chooses. These functions are never run. Each is just
// a call of `choose`, with a claim about what it returns.
part of computer

// No glass on the tray would do better with any push.
pub fn normal_takes_its_best_shot(round: Round) -> Shot {
  claim any chosen in round.tray(round.clerk) {
    chosen.kind == result.kind and every other in round.tray(round.clerk) {
      every push: Push {
        worth(round, :more_servings, other, push)
          <= worth(round, :more_servings, chosen, result.push)
      }
    }
  }

  choose(round, :normal)
}

pub fn easy_plays_as_normal_would_on_a_bare_counter(round: Round) -> Shot {
  claim result == choose(round.with_bare_counter(), :normal)

  choose(round, :easy)
}

pub fn hard_takes_its_best_shot_that_wastes_least(round: Round) -> Shot {
  spec counter = round.counter

  // It never loses a glass for nothing while it has a shot that keeps the glass or wins something,
  // and it takes the best of those.
  claim any chosen in round.tray(round.clerk) {
    chosen.kind == result.kind and every other in round.tray(round.clerk) {
      every push: Push {
        if not loses_for_nothing(counter, other, push) {
          not loses_for_nothing(counter, chosen, result.push)
            and worth(round, :best_reply, other, push)
              <= worth(round, :best_reply, chosen, result.push)
        }
      }
    }
  }

  // If it has no such shot, moving another glass comes first, and then worth.
  claim any chosen in round.tray(round.clerk) {
    chosen.kind == result.kind and every other in round.tray(round.clerk) {
      every push: Push {
        its = worth(round, :best_reply, other, push)
        best = worth(round, :best_reply, chosen, result.push)
        if loses_for_nothing(counter, chosen, result.push) {
          loses_for_nothing(counter, other, push)
            and (moves_another(counter, other, push), its)
              <= (moves_another(counter, chosen, result.push), best)
        } else {
          loses_for_nothing(counter, other, push) or its <= best
        }
      }
    }
  }

  shot = choose(round, :hard)

  // The glass that's chosen is this shot's.
  shots = weigh_shots(round, :best_reply)
  taken = best_of(leave_out_waste(round.counter, shots))
  prove shot == taken.shot() and shots.has(taken)
  prove round.tray(round.clerk).has(taken.sundae)
  prove taken.worth == worth(round, :best_reply, taken.sundae, taken.push)
  prove every other in shots {
    if loses_for_nothing(counter, taken.sundae, taken.push) {
      loses_for_nothing(counter, other.sundae, other.push)
        and (moves_another(counter, other.sundae, other.push), other.worth)
          <= (moves_another(counter, taken.sundae, taken.push), taken.worth)
    } else {
      loses_for_nothing(counter, other.sundae, other.push) or other.worth <= taken.worth
    }
  }

  prove every other in round.tray(round.clerk) {
    every push: Push {
      any listed in shots {
        listed.sundae == other
          and listed.push == push
          and listed.worth == worth(round, :best_reply, other, push)
      }
    }
  }

  shot
}
