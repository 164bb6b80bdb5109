// Plays one contest on standard input and output, a line at a time.
import cli
import io
import random
import ./command
import ./computer
import ./contest { Contest, Seeds, openers }
import ./hand { Hand }
import ./help
import ./level { Level }
import ./round { Round, Shot }
import ./story
import ./view

// Nothing can draw an error except by taking a shot with it.
claim never uses Hand.wobble except [Contest.take_turn]

// Nor can it peek at an error or skip one, by making a generator or drawing from one itself.
claim never uses random.Rng.next except [Hand.wobble, contest.spill]
claim never uses random.new except [Contest.new]
claim never uses random.stream except [Contest.new]

// Nor can a shot be taken without an error. The computer's plans and `aim` only read the round.
claim never uses Round.play except [Contest.take_turn, computer.choose, story.preview]

// There's one contest and one hand, so no shot can be tried out on a twin from the same seed.
claim before Contest.new(_) { not Contest.new called }
claim before Hand.new(_) { not Hand.new called }

// Unless the player asks for a seed, it's drawn from too many for anyone to learn their errors.
claim before Contest.new(seeds) {
  any cli.read<Options>(_, _, _, _, _) returned options {
    match options.seed {
      some(asked) => seeds.water == asked and seeds.hand == asked
      none => Random.below(Int.max_value()) returned seeds.water
        and last Random.below(Int.max_value()) returned seeds.hand
    }
  }
}

// The level is the one in the options, unless the player types another.
claim before Contest.new(_, level) {
  any cli.read<Options>(_, _, _, _, _) returned options { level == options.level }
}

claim before Contest.set_level(_, level) { last command.parse returned :set_level(level) }

// The player's shot is the one that was typed. The computer's goes by the round and level alone.
claim before Contest.take_turn(contest, shot) {
  match contest.round.clerk {
    :computer => last computer.choose(contest.round, contest.level) returned shot
    :player => last command.parse returned :slide(shot)
  }
}

// A command is read from the whole of the latest line.
claim before command.parse(text, _) {
  last io.Reader.read_line returned some(line) and text == line.utf8_lossy()
}

// A winner is only named at closing time, and it's whoever leads then.
claim before story.verdict(winner) {
  any Contest.leader(contest) returned leader { leader == winner and contest.is_over() }
}

// Slide sundaes down a soda counter, and earn more in tips than the computer does.
data Options {
  seed: Int?,  // repeat the same wet patches and the same errors of the hand
  // your opponent: easy overlooks the glasses on the counter, normal allows for them, and hard
  // foresees your reply
  level: Level = :normal,
}

Options is cli.Cli { seed as "--seed N", level as "--level" }

fn Options.pick_seed(self) -> Int { @seed else Random.below(Int.max_value()) }

fn main() -> u8 {
  options = cli.read<Options>("sundaes") catch e { return cli.report(e) }
  seeds = Seeds { water: options.pick_seed(), hand: options.pick_seed() }
  var contest = Contest(seeds, options.level)
  Console.print(help.introduction(contest.level))
  play(edit contest) catch e { return io.report(1, "sundaes: {e}") }
  0
}

fn play(edit contest: Contest) {
  var input = io.stdin()
  announce_round(contest)

  while not contest.is_over() {
    if contest.round.is_over() {
      contest.start_next_round()
      Console.print("\nThe glasses are cleared, the counter is wiped and the trays are filled.")
      announce_round(contest)
    }

    turn = match contest.round.clerk {
      :computer => contest.take_computers_turn()
      :player => {
        shot = ask_for_shot(edit input, edit contest) else {
          Console.print("You hang up your apron.")
          return
        }

        contest.take_turn(shot)
      }
    }

    Console.print("\n{story.tell(turn)}\n")
    show(contest)
  }

  winner = contest.leader()
  Console.print("\n{story.verdict(winner)}")
  if story.suggestion(winner, contest.level) is some(line) { Console.print(line) }
}

fn announce_round(contest: Contest) {
  Console.print("\n--- Round {contest.round_number} of {openers.size} ---")
  show(contest)
}

fn show(contest: Contest) {
  Console.print(view.board(contest.round))
  Console.print(view.tips_line(contest.bites()))
}

// Returns none if the player quits, or the input ends.
fn ask_for_shot(edit input: io.Reader, edit contest: Contest) -> Shot? {
  claim if succeeds and result is some(shot) { contest.round.can_slide(shot.kind) }

  loop {
    Console.print("\nYour slide? (GLASS PUSH, aim GLASS PUSH, look, help or quit)")
    line = try input.read_line()
    typed = command.parse(line.utf8_lossy(), contest.round) catch mistake {
      Console.print(mistake.advice())
      continue
    }

    match typed {
      :slide(shot) => return shot
      :aim(shot) => Console.print(story.preview(contest.round, shot))
      :look => show(contest)
      :show_level => Console.print(view.level_line(contest.level))
      :set_level(level) => if contest.set_level(level) {
        Console.print(view.level_line(contest.level))
      } else {
        Console.print("The level is fixed once a glass has been slid.")
      }
      :help => Console.print(help.rules())
      :quit => return none
    }
  }
}
