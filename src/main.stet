// Plays on standard input and output, a line at a time. The claims about a whole run of the
// program come after the code.
import cli
import io
import random
import ./command
import ./computer
import ./contest { Contest, Seeds, openers }
import ./hand { Hand }
import ./help
import ./level { Level }
import ./round { Round, Shot }
import ./story
import ./view

// Slide sundaes down a soda counter, and earn more in tips than the computer does.
data Options {
  seed: Int?,  // repeat the same wet patches and the same errors of the hand
  // your opponent: easy overlooks the glasses on the counter, normal allows for them, and hard
  // foresees your reply
  level: Level = :normal,
}

Options is cli.Cli { seed as "--seed N", level as "--level" }

fn Options.pick_seed(self) -> Int { @seed else Random.below(Int.max_value()) }

fn main() -> u8 {
  options = cli.read<Options>("sundaes") catch e { return cli.report(e) }
  Console.print(help.introduction(options.level))
  play_contests(options) catch e { return io.report(1, "sundaes: {e}") }
  0
}

// Plays until there's a verdict or the player quits, with a new contest after each restart.
fn play_contests(options: Options) {
  var input = io.stdin(), level = options.level
  water = options.pick_seed()

  loop {
    // The hand's seed is picked each time. Without --seed, no error can be learned by restarting.
    var contest = Contest(Seeds { water, hand: options.pick_seed() }, level)
    if play(edit input, edit contest) != :restart { return }

    Console.print("You wipe the counter and start over.")
    level = contest.level
  }
}

type Ending = verdict | restart | quit

fn play(edit input: io.Reader, edit contest: Contest) -> Ending {
  // A restart ends the contest at once, with no further turn and no verdict.
  claim if succeeds { (result == :restart) == command.parse returned :restart }
  claim before Contest.take_turn(_, _) { not command.parse returned :restart }
  claim before story.verdict(_) { not command.parse returned :restart }

  announce_round(contest)

  while not contest.is_over() {
    if contest.round.is_over() {
      contest.start_next_round()
      Console.print("\nThe glasses are cleared, the counter is wiped and the trays are filled.")
      announce_round(contest)
    }

    turn = match contest.round.clerk {
      :computer => contest.take_computers_turn()
      :player => match ask_player(edit input, edit contest) {
        :slide(shot) => contest.take_turn(shot)
        :restart => return :restart
        :quit => {
          Console.print("You hang up your apron.")
          return :quit
        }
      }
    }

    Console.print("\n{story.tell(turn)}\n")
    show(contest)
  }

  winner = contest.leader()
  Console.print("\n{story.verdict(winner)}")
  if story.suggestion(winner, contest.level) is some(line) { Console.print(line) }
  :verdict
}

fn announce_round(contest: Contest) {
  Console.print("\n--- Round {contest.round_number} of {openers.size} ---")
  show(contest)
}

fn show(contest: Contest) {
  Console.print(view.board(contest.round))
  Console.print(view.tips_line(contest.bites()))
}

type Decision = slide(Shot) | restart | quit

// The end of the input counts as quitting.
fn ask_player(edit input: io.Reader, edit contest: Contest) -> Decision {
  claim if succeeds and result is :slide(shot) { contest.round.can_slide(shot.kind) }

  loop {
    Console.print("\nYour slide? (GLASS PUSH, aim GLASS PUSH, look, help or quit)")
    line = input.read_line() else return :quit
    typed = command.parse(line.utf8_lossy(), contest.round) catch mistake {
      Console.print(mistake.advice())
      continue
    }

    match typed {
      :slide(shot) => return :slide(shot)
      :aim(shot) => Console.print(story.preview(contest.round, shot))
      :look => show(contest)
      :show_level => Console.print(view.level_line(contest.level))
      :set_level(level) => if contest.set_level(level) {
        Console.print(view.level_line(contest.level))
      } else {
        Console.print("The level is fixed once a glass has been slid.")
      }
      :help => Console.print(help.rules())
      :restart => return :restart
      :quit => return :quit
    }
  }
}

// What follows is proved of every run of the program, a rule at a time. Claims of this kind have to
// be in the file that has main.

// ---- The hand

// Nothing can draw an error except by taking a shot with it.
claim never uses Hand.wobble except [Contest.take_turn]

// Nor can it peek at an error or skip one, by making a generator or drawing from one itself.
claim never uses random.Rng.next except [Hand.wobble, contest.spill]
claim never uses random.new except [Contest.new]
claim never uses random.stream except [Contest.new]

// Nor can a shot be taken without an error. `aim` only plays on a copy of the round.
claim never uses Round.play except [Contest.take_turn, story.preview]

// Nor can it be tried on a twin. A hand comes only with a new contest, and that takes a restart.
claim never uses Hand.new except [Contest.new]

// Unless the player asks for a seed, it's drawn from too many for anyone to learn their errors.
// The hand's is drawn again for each contest.
claim before Contest.new(seeds) {
  any cli.read<Options>(_, _, _, _, _) returned options {
    match options.seed {
      some(asked) => seeds.water == asked and seeds.hand == asked
      none => Random.below(Int.max_value()) returned seeds.water
        and last Random.below(Int.max_value()) returned seeds.hand
        and after Contest.new(_) returned _ { Random.below(Int.max_value()) called }
    }
  }
}

// ---- Whose shot it is

// The player's shot is the one that was typed. The computer's goes by the round and level alone.
claim before Contest.take_turn(contest, shot) {
  match contest.round.clerk {
    :computer => last computer.choose(contest.round, contest.level) returned shot
    :player => last command.parse returned :slide(shot)
  }
}

// A command is read from the whole of the latest line.
claim before command.parse(text, _) {
  last io.Reader.read_line returned some(line) and text == line.utf8_lossy()
}

// ---- The level

// The first contest begins at the level in the options, and a restart keeps the one in force.
claim before Contest.new(_, level) {
  if Contest.new called {
    last play(_, given_up) returned :restart and level == given_up.level
  } else {
    any cli.read<Options>(_, _, _, _, _) returned options { level == options.level }
  }
}

// It only changes to one that the player has just typed.
claim before Contest.set_level(_, level) { last command.parse returned :set_level(level) }

// ---- Restarting

// Each contest after the first takes a `restart` of its own, and has the same seed for its water.
claim before Contest.new(seeds) {
  after Contest.new(_) returned _ { last command.parse returned :restart }
    and every Contest.new(earlier) returned _ { seeds.water == earlier.water }
}

// Nothing from before a restart counts after it. Play always begins with a contest that's just as
// it was made.
claim before play(_, contest) {
  any Contest.new(_) returned made { identical(contest, made) }
}

// A contest that was given up gets no further turn, and no verdict. Only `play` gives those, and
// it claims to give none after a restart.
claim never uses Contest.take_turn except [play]
claim never uses story.verdict except [play]

// ---- The verdict

// A winner is only named at closing time, and it's whoever leads then.
claim before story.verdict(winner) {
  any Contest.leader(contest) returned leader { leader == winner and contest.is_over() }
}
