// Reads a line that the player typed.
import ./level { Level }
import ./round { Push, Round, Shot, max_push, min_push }
import ./sundae { Kind }

pub type Command =
  | slide(Shot)
  | aim(Shot)
  | look
  | show_level
  | set_level(Level)
  | help
  | restart
  | quit

pub type Mistake = unknown | bad_push | already_slid(Kind) | bad_level

pub fn Mistake.advice(self) -> Text {
  match self {
    :unknown => `Type a glass and a push, as in "tulip 44", or else "help".`
    :bad_push => "A push is a whole number from {min_push} to {max_push}."
    :already_slid(kind) => "You've already slid your {kind.name} in this round."
    :bad_level => "The levels are easy, normal and hard."
  }
}

pub fn parse(line: Str, round: Round) -> Command {
  claim if succeeds and result is :slide(shot) | :aim(shot) { round.can_slide(shot.kind) }

  // No slip can cost a contest.
  claim (succeeds and result == :restart) == (line.lower_ascii().words().list() == ["restart"])

  lowered = line.lower_ascii()
  match lowered.words().list() {
    ["help" | "h" | "?"] => :help
    ["look" | "l"] => :look
    ["quit" | "q"] => :quit
    ["restart"] => :restart
    ["level"] => :show_level
    ["level", name] => :set_level(parse_level(name))
    ["aim" | "a", glass, push] => :aim(parse_shot(glass, push, round))
    [glass, push] => :slide(parse_shot(glass, push, round))
    else => fail Mistake.unknown
  }
}

fn parse_shot(glass: Str, digits: Str, round: Round) -> Shot {
  kind = Kind.all.first_where(kind => kind.name.starts_with(glass)) else fail Mistake.unknown
  if not round.can_slide(kind) { fail Mistake.already_slid(kind) }

  number = digits.to_int() else fail Mistake.bad_push
  push = Push.of(number) else fail Mistake.bad_push
  Shot { kind, push }
}

fn parse_level(name: Str) -> Level {
  Level.all.first_where(level => level.name.starts_with(name)) else fail Mistake.bad_level
}
