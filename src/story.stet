// Says in words what a slide did, or what one might do.
import ./counter { Move }
import ./customer { Bite, tips }
import ./hand { Wobble, wobbles }
import ./level { Level }
import ./round { Round, Shot, Turn }
import ./sundae { Clerk, Sundae }
import ./view { possessive }

fn name(sundae: Sundae) -> Text { "{possessive(sundae.owner)} {sundae.kind.name}" }

fn sentence(words: Str) -> Text { "  {words[..1].upper_ascii()}{words[1..]}" }

fn push_line(turn: Turn) -> Text {
  subject = match turn.clerk {
    :player => "You push"
    :computer => "The computer pushes"
  }

  error = match turn.wobble.sign() {
    0 => "just right"
    1 => "{turn.wobble} too hard"
    else => "{-turn.wobble} too soft"
  }

  "{subject} the {turn.shot.kind.name} at {turn.shot.push}, and it comes out {error}."
}

fn ending(move: Move) -> Text {
  match move.fate() {
    :stands => "stops at {move.to}."
    :short => "stops short of the line, so it's taken away."
    :fell => "sails off the end with {move.sundae.scoops.with_noun("scoop", "scoops")}. Crash!"
  }
}

fn bite_line(bite: Bite) -> Text {
  helping = if bite.sundae.scoops == 1 { "finishes" } else { "eats from" }
  "{bite.customer.title} {helping} {name(bite.sundae)}, and tips {bite.customer.tip}c."
}

// The new glass's move, and then those of the glasses that it shifted, going down the counter.
fn changes(turn: Turn) -> List<Move> { turn.moves.filter(move => move.from != move.to).reversed() }

pub fn tell(turn: Turn) -> Text {
  var lines: List<Text> = [push_line(turn)]
  for move in changes(turn) {
    cause = if move.sundae.is_the(turn.clerk, turn.shot.kind) { "" } else { " takes a knock and" }
    lines.push(sentence("{name(move.sundae)}{cause} {ending(move)}"))
  }

  for bite in turn.bites { lines.push(sentence(bite_line(bite))) }
  if turn.bites.is_empty() { lines.push(sentence("nobody can reach a glass.")) }
  lines.join("\n")
}

fn brief(move: Move) -> Text {
  place = match move.fate() {
    :stands => "to {move.to}"
    :short => "short"
    :fell => "falls"
  }

  "{view.short_name(move.sundae)} {place}"
}

// Lists what a shot would do in this turn, with each possible error.
pub fn preview(round: Round, shot: Shot) -> Text {
  proved require round.can_slide(shot.kind)

  var lines: List<Text> = ["  push  chance  you   it  glasses"]
  for same in wobbles.chunks_by(wobble => wobble) {
    var trial = copy round
    turn = trial.play(shot, same[0])
    earned =
      [turn.clerk, turn.clerk.rival()].map(clerk => "{tips(turn.bites, clerk)}c".pad_start(5))
    glasses = changes(turn).map(brief).join(", ")
    lines.push(
      "    {shot.push + turn.wobble}".pad_end(10)
        + "{same.size}/{wobbles.size}{earned.join("")}  {glasses}"
    )
  }

  lines.join("\n")
}

pub table verdict(winner: Clerk?) -> Str {
  some(:player)   => "Closing time. Your tip jar is fuller: you win!"
  some(:computer) => "Closing time. The computer wins, and you wash the glasses."
  none            => "Closing time. It's a draw, so you split a banana split."
}

// Returns none after a draw, or if no level would suit the player better.
pub fn suggestion(winner: Clerk?, level: Level) -> Text? {
  match try winner {
    :player => "For a tougher contest, try --level {(try level.tougher()).name}."
    :computer => "For a gentler contest, try --level {(try level.gentler()).name}."
  }
}
