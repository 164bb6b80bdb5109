// Draws the counter and the tips, with one column for each inch.
import ./counter { Counter, foul_line }
import ./customer { Bite, Customer, tips }
import ./level { Level }
import ./motion { counter_length, is_wet }
import ./round { Round }
import ./sundae { Clerk, Sundae }

// A line of ASCII that's filled in by position.
type Row { cells: List<u8> = [] }

// Centers the text on an inch mark.
fn Row.put(edit self, position: Int, text: Str) {
  start = position - (text.size - 1) / 2
  @cells.grow_to(start + text.size, ' ')
  for at, byte in text.bytes { @cells[start + at] = byte }
}

fn Row.text(self) -> Text { "  {@cells.utf8_lossy()}".trim_end() }

fn glass_picture(sundae: Sundae) -> Text {
  match sundae.owner {
    :player => "({sundae.scoops})"
    :computer => "[{sundae.scoops}]"
  }
}

table reach_mark(customers: Int) -> Str {
  0    => " "
  1    => "."
  else => "*"
}

fn counter_picture(counter: Counter) -> Text {
  var glasses = Row {}
  var top = Row {}
  var ruler = Row {}
  var reaches = Row {}
  var rates = Row {}
  var names = Row {}
  for glass in counter.glasses { glasses.put(glass.position, glass_picture(glass.sundae)) }

  for position in 0..=counter_length {
    top.put(position, if is_wet(counter.wet, position) { "~" } else { "=" })
    reaches.put(position, reach_mark(Customer.all.count(customer => customer.can_reach(position))))
  }

  top.put(foul_line, "|")
  for position in [0, foul_line, counter_length] { ruler.put(position, "{position}") }

  for customer in Customer.all {
    reaches.put(customer.stool, "O")
    ruler.put(customer.stool, "{customer.stool}")
    names.put(customer.stool, customer.title)
    rates.put(customer.stool, "{customer.tip}c")
  }

  [glasses, top, reaches, ruler, names, rates].map(row => row.text()).join("\n")
}

pub table possessive(clerk: Clerk) -> Str {
  :player   => "your"
  :computer => "the computer's"
}

pub fn short_name(sundae: Sundae) -> Text { "{sundae.kind.name}{glass_picture(sundae)}" }

fn label(sundae: Sundae) -> Text { "{short_name(sundae)} {sundae.weight()}oz" }

fn tray_line(heading: Str, sundaes: [Sundae]) -> Text {
  contents = if sundaes.is_empty() { "empty" } else { sundaes.map(label).join("  ") }
  "{heading.pad_end(10)}{contents}"
}

// The counter, followed by the exact figures that the picture can't show.
pub fn board(round: Round) -> Text {
  var lines: List<Text> = [counter_picture(round.counter), ""]
  lines.push("Wet:      " + round.counter.wet.map(patch => "{patch.first}-{patch.last}").join(", "))
  for glass in reverse round.counter.glasses {
    lines.push("At {glass.position}:    {possessive(glass.sundae.owner)} {label(glass.sundae)}")
  }

  lines.push(tray_line("You have:", round.tray(:player)))
  lines.push(tray_line("It has:", round.tray(:computer)))
  lines.join("\n")
}

pub fn tips_line(bites: [Bite]) -> Text {
  "Tips:     you {tips(bites, :player)}c, the computer {tips(bites, :computer)}c"
}

pub fn level_line(level: Level) -> Text { "Level: {level.name}" }
