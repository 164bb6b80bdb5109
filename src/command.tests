fn typed(line: Str) -> Command { parse(line, Round(:player, [])) }

expect typed("tulip 44") == :slide(Shot { kind: :tulip, push: 44 })
expect typed("  Boat \t 70 ") == :slide(Shot { kind: :boat, push: 70 })
expect typed("aim par 10") == :aim(Shot { kind: :parfait, push: 10 })
expect (typed("help"), typed("l"), typed("QUIT")) == (:help, :look, :quit)
expect (typed("h"), typed("?"), typed("look"), typed("q")) == (:help, :help, :look, :quit)
expect typed("a d 25") == :aim(Shot { kind: :dish, push: 25 })

test "a glass's first letter is enough" {
  kind = each(Kind.all)
  expect typed("{kind.name[..1]} 30") == :slide(Shot { kind, push: 30 })
}

test "a push has to be a whole number in range" {
  push = each("9", "71", "-40", "4.5", "hard", "99999999999999999999999")
  expect typed("mug {push}") fails :bad_push
}

expect typed(" Level ") == :show_level

test "any start of a level's name is enough, even in capitals" {
  level = each(Level.all)
  for size in 1..=level.name.size {
    line = "level {level.name[..size]}"
    expect typed(line) == :set_level(level) and typed(line.upper_ascii()) == :set_level(level)
  }
}

test "a level is named by one word, after the whole word level" {
  for word in ["expert", "harder", "ard", "44"] { expect typed("level {word}") fails :bad_level }
  for line in ["l hard", "lev hard", "leve", "level hard now"] { expect typed(line) fails :unknown }
}

test "restart is typed in full and alone, in any capitals" {
  for line in ["restart", "  RESTART ", "Restart"] { expect typed(line) == :restart }
  for size in 1.."restart".size { expect typed("restart"[..size]) fails :unknown }
  for line in ["restarts", "restart now", "restart 40", "re start", "restart restart"] {
    expect typed(line) fails :unknown
  }
}

test "anything else isn't understood" {
  expect typed(each("", "mug", "bowl 40", "mug 40 50", "aim 40", "é 40")) fails :unknown
}

test "a glass can be slid only once in a round" {
  var round = Round(:player, [])
  _ = round.play(Shot { kind: :mug, push: 40 }, 0)
  _ = round.play(Shot { kind: :dish, push: 20 }, 0)
  expect parse(each("mug 40", "aim mug 40"), round) fails :already_slid(:mug)
  expect parse("dish 40", round) is :slide(_)
}

expect Mistake.already_slid(:mug).advice() == "You've already slid your mug in this round."

test "no line causes a panic" (line: Text) {
  _ = typed(line) catch _ {}
}
