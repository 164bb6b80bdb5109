// Which shots hard leaves out, so as never to throw a glass away on purpose. Each is judged by what
// it would do if it came out just right.
import ./counter { Counter }
import ./round { Push }
import ./sundae { Sundae }
import ./trial { lead_from_serving }
import ./weighing { Weighed }

// Returns the shots that hard may take, in the same order.
pub fn leave_out_waste(counter: Counter, shots: [Weighed]) -> List<Weighed> {
  spec has_sound = any shot in shots { not loses_for_nothing(counter, shot.sundae, shot.push) }
  spec has_shifting = any shot in shots { moves_another(counter, shot.sundae, shot.push) }
  claim every shot in result { shots.has(shot) }
  claim every shot in shots {
    result.has(shot)
      == if has_sound {
        not loses_for_nothing(counter, shot.sundae, shot.push)
      } else {
        moves_another(counter, shot.sundae, shot.push) or not has_shifting
      }
  }

  sound = shots.filter(shot => not loses_for_nothing(copy counter, shot.sundae, shot.push))
  if not sound.is_empty() { return sound }

  // A heavy glass near the line can leave no sound shot. Then it's better to shift that than not.
  shifting = shots.filter(shot => moves_another(copy counter, shot.sundae, shot.push))
  if shifting.is_empty() { copy shots } else { shifting }
}

// Whether a push would lose its glass, with no glass of the rival's lost too, and with no more lead
// from the next serving than the counter would have given anyway.
pub fn loses_for_nothing(take counter: Counter, sundae: Sundae, push: Push) -> Bool {
  var as_it_stood = copy counter
  lost = counter.slide(sundae, push).filter(move => move.fate() != :stands)
  lost.any(move => move.sundae == sundae)
    and lost.all(move => move.sundae.owner == sundae.owner)
    and lead_from_serving(edit counter, sundae.owner)
      <= lead_from_serving(edit as_it_stood, sundae.owner)
}

pub fn moves_another(take counter: Counter, sundae: Sundae, push: Push) -> Bool {
  counter.slide(sundae, push).any(move => move.sundae != sundae and move.to != move.from)
}
