// How the computer rates a slide: by the lead from its own serving, and the lead that it foresees
// after that. A foreseen lead may be an average over the rival's errors, so both are in sixteenths.
import ./counter { Counter }
import ./hand { wobbles }
import ./round { Push, Round }
import ./sundae { Sundae }
import ./trial { lead_from_serving, try_slide }
import ./weighing {
  Ratings, Weighed, best_of, by_the_odds, distance_count, is_listed, shortest, weigh_pushes,
}

// What a level supposes will follow its slide.
pub type Outlook =
  | more_servings  // The customers eat on, undisturbed.
  | best_reply  // The rival sees how the slide came out, and takes the best shot for one serving.

// How many more servings a glass is expected to get before it's knocked away.
const servings_ahead = 2

// The lead that's still to come for the clerk whose turn it is, if their slide leaves this counter.
pub fn Outlook.lead_to_come(self, round: Round, left: Counter) -> Int {
  match self {
    :more_servings => wobbles.size * lead_from_more_servings(round, copy left)
    :best_reply => -best_reply(left, round.tray(round.clerk.rival()))
  }
}

// Each serving takes another slide, so there are fewer at the end of a round.
fn lead_from_more_servings(round: Round, take counter: Counter) -> Int {
  var lead = 0
  for _ in 0..min(servings_ahead, round.waiting.size - 1) {
    lead += lead_from_serving(edit counter, round.clerk)
  }

  lead
}

// The greatest lead that a glass from this tray could get in one serving, on average.
fn best_reply(counter: Counter, tray: [Sundae]) -> Int {
  // The rival picks one shot for all seven errors, and no shot would do better.
  claim every sundae in tray {
    every push: Push {
      by_the_odds(push, distance => try_slide(counter, sundae, distance).lead) <= result
    }
  }

  claim if tray.is_empty() {
    result == 0
  } else {
    any sundae in tray {
      any push: Push {
        by_the_odds(push, distance => try_slide(counter, sundae, distance).lead) == result
      }
    }
  }

  if tray.is_empty() { return 0 }  // A round's last slide has no reply.

  var shots = List<Weighed>()
  for sundae in tray { shots.extend(weigh_replies(counter, sundae)) }

  prove every sundae in tray {
    every push: Push { is_listed(shots, sundae, push) }
  }

  prove every shot in shots {
    tray.has(shot.sundae)
      and shot.worth
        == by_the_odds(shot.push, distance => try_slide(counter, shot.sundae, distance).lead)
  }

  best_of(shots).worth
}

fn weigh_replies(counter: Counter, sundae: Sundae) -> List<Weighed> {
  claim every shot in result {
    shot.sundae == sundae
      and shot.worth
        == by_the_odds(shot.push, distance => try_slide(counter, sundae, distance).lead)
  }

  claim every push: Push { is_listed(result, sundae, push) }

  leads = List.filled_by(distance_count, at => try_slide(copy counter, sundae, shortest + at).lead)
  weigh_pushes(sundae, leads)
}

pub spec fn rating(round: Round, outlook: Outlook, sundae: Sundae, distance: Size) -> Int {
  trial = try_slide(round.counter, sundae, distance)
  wobbles.size * trial.lead + outlook.lead_to_come(round, trial.counter)
}

// Rates the slides of one turn. Many leave the same counter, and the best reply to a row of
// touching glasses is slow to find, so it remembers what it foresaw on each.
pub type Rater {
  pub readonly round: Round,
  pub readonly outlook: Outlook,
  foreseen: Map<Counter, Int>,
}
  claim every left, lead in @foreseen { lead == @outlook.lead_to_come(@round, left) }

pub fn Rater.new(round: Round, outlook: Outlook) -> Rater {
  Rater { round, outlook, foreseen: Map() }
}

pub fn Rater.rate_slides(edit self, sundae: Sundae) -> Ratings {
  claim @round == old @round and @outlook == old @outlook
  claim every at, rated in result { rated == rating(@round, @outlook, sundae, shortest + at) }

  var ratings = List<Int>()
  for at in 0..distance_count {
    invariant ratings.size == at

    ratings.push(@rate(sundae, shortest + at))
  }

  ratings
}

fn Rater.rate(edit self, sundae: Sundae, distance: Size) -> Int {
  claim @round == old @round and @outlook == old @outlook
  claim result == rating(@round, @outlook, sundae, distance)

  trial = try_slide(copy @round.counter, sundae, distance)
  to_come =
    @foreseen.get_or_insert_by(trial.counter, () => @outlook.lead_to_come(@round, trial.counter))
  wobbles.size * trial.lead + to_come
}
