// These tests run the real main on a simulated machine.
import server/scenarios { run_command }
import ./contest { seeded }
import ./hand { Wobble }

const one_round = "boat 48\nmug 60\nparfait 44\ntulip 36\ndish 27\n"
const wiped = "You wipe the counter and start over.\n"
const try_easy = "For a gentler contest, try --level easy."
const try_hard = "For a tougher contest, try --level hard."

fn with_game(scene: fn()) { scenarios.run(main, autostart: false, scene) }

fn transcript(input: Str, seed: Int = 7, level: Level = :normal) -> Text {
  run = run_command("--seed {seed} --level {level.name}", input: input)
  expect (run.exit_code, run.stderr) == (0, "")
  run.stdout
}

fn lines_with(text: Str, part: Str) -> List<Text> {
  text.lines().filter(line => line.contains(part)).map(line => "{line}")
}

// Adds up lines such as "Ada eats from your dish, and tips 3c."
fn tips_told(text: Str, owner: Str) -> Int {
  lines_with(text, ", and tips ").filter(line => line.contains(owner)).sum(line => {
    line.words().last()?.trim_suffix("c.").to_int() else panic("no amount in {line}")
  })
}

// Reads the error from a line such as "You push the mug at 60, and it comes out 2 too soft."
fn wobble_told(line: Str) -> Wobble {
  size = line.cut_text("comes out ").1?.words().first()?.to_int() else 0
  if line.ends_with("too soft.") { -size } else { size }
}

// What was printed for each contest, without the introduction.
fn contests_in(text: Str) -> List<Text> {
  after_introduction = text.cut_text("changes it)\n").1 else panic("no introduction in {text}")
  after_introduction.split_text(wiped).map(part => "{part}")
}

// The player's first few slides, when they take the same shots in both rounds.
fn first_slides(count: Size) -> Text {
  one_round.repeat(2).lines().first_items(count).map(line => "{line}\n").join("")
}

fn typed_shot(line: Str, round: Round) -> Shot {
  :slide(shot) = command.parse(line, round) else panic("{line} isn't a shot")
  shot
}

// What a player would type in the contest with this seed, if they played as the computer does.
fn expert_input(seed: Int) -> Text {
  var contest = Contest(seeded(seed), :normal), input = ""
  while not contest.is_over() {
    if contest.round.is_over() { contest.start_next_round() }
    turn = contest.take_turn(computer.choose(contest.round, :normal))
    if turn.clerk == :player { input.add("{turn.shot.kind.name} {turn.shot.push}\n") }
  }

  input
}

test "every turn prints the counter and the tips, which add up" with scenarios {
  with_game(() => {
    text = transcript(one_round.repeat(2))
    totals = lines_with(text, "Tips:")
    expect lines_with(text, "it comes out").size == 20
    expect (lines_with(text, "===|").size, totals.size) == (22, 22)  // Each round starts with one.

    (yours, its) = (tips_told(text, " your "), tips_told(text, " the computer's "))
    expect totals[21] == "Tips:     you {yours}c, the computer {its}c"
    expect 0 < yours < its
      and text.ends_with("The computer wins, and you wash the glasses.\n{try_easy}\n")
  })
}

test "one cent decides the contest either way, and equal tips are a draw" with scenarios {
  // In each of these, one of the two rounds alone would give another verdict.
  (seed, lead, verdict) = each(
    (13, 1, "Closing time. Your tip jar is fuller: you win!\n{try_hard}"),
    (2, 0, "Closing time. It's a draw, so you split a banana split."),
    (19, -1, "Closing time. The computer wins, and you wash the glasses.\n{try_easy}"),
  )

  with_game(() => {
    text = transcript(expert_input(seed), seed)
    (yours, its) = (tips_told(text, " your "), tips_told(text, " the computer's "))
    expect yours - its == lead
    expect text.ends_with("Tips:     you {yours}c, the computer {its}c\n\n{verdict}\n")
    expect lines_with(text, "--- Round") == ["--- Round 1 of 2 ---", "--- Round 2 of 2 ---"]
    expect lines_with(text, "it comes out").size == 20
  })
}

test "the computer's shots are those that an onlooker would work out for it" with scenarios {
  set_time_limit(120s)
  with_game(() => {
    (seed, level) = (each(7, 8), each(Level.all))
    lines = lines_with(transcript(one_round, seed, level), "it comes out").first_items(10)
    var round = copy Contest(seeded(seed), level).round
    for at, line in lines {
      shot = match round.clerk {
        :computer => computer.choose(round, level)
        :player => typed_shot(one_round.lines()[at / 2], round)
      }

      expect story.tell(round.play(shot, wobble_told(line))).lines()[0] == line
    }

    expect round.is_over()
  })
}

test "mistakes and questions cost no turn, and don't change the next error" with scenarios {
  with_game(() => {
    plain = transcript(one_round)
    chatty = transcript("\nboat 99\nhelp\nlook\naim boat 48\n" + one_round)
    expect lines_with(chatty, "it comes out") == lines_with(plain, "it comes out")
    expect chatty.contains("A push is a whole number from 10 to 70.")
    expect chatty.contains(help.rules()) and chatty.contains("4/16")
    expect lines_with(chatty, "Tips:").size == lines_with(plain, "Tips:").size + 1
  })
}

test "aim and look show the round as it stands, and each turn shows its own" with scenarios {
  with_game(() => {
    text = transcript("boat 48\naim mug 61\nlook\n")
    errors = lines_with(text, "it comes out").map(line => wobble_told(line))
    var round = copy Contest(seeded(7), :normal).round
    yours = story.tell(round.play(Shot { kind: :boat, push: 48 }, errors[0]))
    expect text.contains("\n{yours}\n\n{view.board(round)}\n{view.tips_line(round.bites)}\n")

    its = story.tell(round.play(computer.choose(round, :normal), errors[1]))
    board = "{view.board(round)}\n{view.tips_line(round.bites)}\n"
    prompt = "\nYour slide? (GLASS PUSH, aim GLASS PUSH, look, help or quit)\n"
    preview = story.preview(round, Shot { kind: :mug, push: 61 })
    expect text.ends_with(
      "\n{its}\n\n{board}{prompt}{preview}\n{prompt}{board}{prompt}You hang up your apron.\n"
    )
  })
}

test "the player can quit, or just end the input" with scenarios {
  with_game(() => {
    expect transcript("").ends_with("You hang up your apron.\n")
    expect transcript("quit\nboat 40\n") == transcript("")
  })
}

test "without a seed, the water and the errors are new each time" with scenarios {
  with_game(() => {
    texts = List.filled_by(4, _ => run_command("", input: one_round).stdout)
    waters = texts.map(text => lines_with(text, "Wet:").join("\n"))
    errors = texts.map(text => lines_with(text, "it comes out").map(line => wobble_told(line)))
    expect (Set.of(waters).size, Set.of(errors).size) == (4, 4)
  })
}

test "another seed gives another counter, and a bad one is refused" with scenarios {
  with_game(() => {
    expect transcript("", seed: -1) != transcript("")
    run = run_command("--seed soon")
    expect (run.exit_code, run.stdout) == (2, "") and run.stderr.contains("--seed")
  })
}

test "the level is normal unless another is asked for" with scenarios {
  with_game(() => {
    plain = run_command("--seed 7", input: "boat 48\n").stdout
    expect plain == transcript("boat 48\n", level: :normal)
    expect plain != transcript("boat 48\n", level: :easy)
  })
}

test "--level takes nothing but a level's whole name" with scenarios {
  with_game(() => {
    run = run_command("--level {each("expert", "e", "EASY", "1", "")}")
    expect (run.exit_code, run.stdout) == (2, "") and run.stderr.contains("--level")
  })
}

test "level shows the level at any time, and changes it only before the first slide"
    with scenarios {
  with_game(() => {
    before = "level\nlevel expert\nLEVEL H\nlevel e\n"
    after = "level hard\nlevel easy\nlevel 3\nlevel\n"
    expect lines_with(transcript("{before}boat 36\n{after}"), "evel") == [
      `Level: normal ("level easy", "level normal" or "level hard" changes it)`,
      "Level: normal",
      "The levels are easy, normal and hard.",
      "Level: hard",
      "Level: easy",
      "The level is fixed once a glass has been slid.",
      "The level is fixed once a glass has been slid.",
      "The levels are easy, normal and hard.",
      "Level: easy",
    ]
  })
}

test "a level that's typed overrides the option, and costs no turn or error" with scenarios {
  with_game(() => {
    typed = transcript("level\nlevel easy\n{one_round}level hard\n{one_round}", level: :hard)
    expect lines_with(typed, "it comes out")
      == lines_with(transcript(one_round.repeat(2), level: :easy), "it comes out")
  })
}

test "every level gets the same water and errors, but takes its own shots" with scenarios {
  set_time_limit(120s)
  with_game(() => {
    texts = Level.all.map(level => transcript(one_round.repeat(2), level: level))
    waters = texts.map(text => lines_with(text, "Wet:"))
    errors = texts.map(text => lines_with(text, "it comes out").map(line => wobble_told(line)))
    shots = texts.map(text => lines_with(text, "The computer pushes"))
    expect (Set.of(waters).size, Set.of(errors).size, Set.of(shots).size) == (1, 1, 3)
  })
}

test "help and --help explain the levels" with scenarios {
  with_game(() => {
    for text in [help.rules(), run_command("--help").stdout] {
      for word in ["easy", "overlooks", "normal", "allows", "hard", "foresees"] {
        expect text.contains(word)
      }
    }
  })
}

test "a restart at any prompt gives up the contest, and begins the seed's afresh" with scenarios {
  set_time_limit(120s)
  with_game(() => {
    fresh = transcript(one_round.repeat(2), level: :easy)
    for count in 0..10 {
      text = transcript("{first_slides(count)}restart\n{one_round.repeat(2)}", level: :easy)
      [given_up, finished] = contests_in(text) else panic("there was one restart")
      expect [finished] == contests_in(fresh)

      // Nothing is printed between the prompt and the wiping.
      expect contests_in(fresh)[0].starts_with(given_up) and given_up.ends_with("help or quit)\n")
      expect lines_with(given_up, "You push").size == count
    }
  })
}

test "a restart keeps the level in force, and frees it until the next slide" with scenarios {
  with_game(() => {
    input = "restart\nlevel\nlevel normal\nboat 48\nlevel easy\n"
      + "restart\nlevel\nlevel easy\nrestart\nboat 48\nlevel hard\nlevel\n"
    expect contests_in(transcript(input, level: :hard)).map(text => lines_with(text, "evel")) == [
      [],
      ["Level: hard", "Level: normal", "The level is fixed once a glass has been slid."],
      ["Level: normal", "Level: easy"],
      ["The level is fixed once a glass has been slid.", "Level: easy"],
    ]
  })
}

test "the suggestion goes by the contest that was finished, which is the last" with scenarios {
  with_game(() => {
    input = "boat 48\nrestart\nlevel normal\n{one_round.repeat(2)}restart\n"
    text = transcript(input, level: :easy)
    expect text.ends_with("The computer wins, and you wash the glasses.\n{try_easy}\n")
    expect contests_in(text).size == 2
  })
}

test "a slip that's nearly restart changes nothing" with scenarios {
  with_game(() => {
    advice = `Type a glass and a push, as in "tulip 44", or else "help".`
    prompt = "\nYour slide? (GLASS PUSH, aim GLASS PUSH, look, help or quit)\n"
    text = transcript("boat 48\nr\nrest\nrestart now\nmug 60\n")
    expect lines_with(text, advice).size == 3
    expect text.replace("{advice}\n{prompt}", "") == transcript("boat 48\nmug 60\n")
  })
}

test "without a seed, a restart keeps both rounds' water, but not the errors" with scenarios {
  set_time_limit(120s)
  with_game(() => {
    input = "{first_slides(9)}restart\n".repeat(3) + one_round.repeat(2)
    texts = contests_in(run_command("--level easy", input: input).stdout)
    waters = texts.map(text => Set.of(lines_with(text, "Wet:")).keys())
    expect waters.size == 4 and waters.all(water => water.size == 2 and water == waters[0])

    // Each contest has drawn at least 19, and no round's come again in either round.
    errors = texts.map(text => lines_with(text, "it comes out").map(line => wobble_told(line)))
    expect Set.of(errors.flat_map(drawn => [copy drawn[..9], copy drawn[10..19]])).size == 8
  })
}

expect help.rules().lines().any(line => line.starts_with("  restart  "))
