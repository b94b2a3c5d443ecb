// No load goes unnoticed when lines have run together.
import ../truck_file { Mistake, parse }
import ./lines { Line, appliances_in, endings, generator_line }

test "a line that has run into the next is refused" {
  first = each(
    "Fridge: running 400, starting 9200, compressor",
    "Café: left :\tRUNNING\t400 ,\u{a0}Starting \u{a0}9200,no compressor",
    "Fridge running 400, starting 9200, compressor",
    "Fridge: running 400",
    "Blender: running 7, starting 9, no compressor, restarted by hand",
    "Fridge: running 400, starting 9200, compressor, must stay on",
    "Fridge:  running   400,  starting  9200,  compressor",
    "Generator: continuous 1, surge 2",
    "Generator: continuous 1",
    "Generator continuous 1, surge 2",
  )
  gap = each("", " ", "\t", ", ", ":", "; ")
  second = each(
    "Lights: running 1, starting 1, no compressor",
    "Mixer: running 1, starting 2, no compressor, restarted by hand",
    "Till: running 1, starting 1, no compressor, must stay on",
    "# old: running 300, starting 900, compressor",
    "Generator: continuous 1, surge 2",
  )

  expect appliances_in("{first}{gap}{second}") fails Mistake { line: 2, problem: :joined_lines }
}

test "a line that's left out can't take the next appliance with it" {
  first =
    each("# Fryer: running 1, starting 1, no compressor", "# Generator: continuous 1, surge 2")
  ending = each(
    "Compressor",
    "no compressor, restarted by hand",
    "no compressor ,Restarted\u{a0} BY hand ",
    "compressor, restarted by hand",
    "compressor, must stay on",
    "no compressor, restarted by hand ,MUST\u{a0} stay on ",
  )
  expect appliances_in("{first} Fridge: running 1, starting 2, {ending}") fails Mistake {
    line: 2,
    problem: :joined_lines,
  }
}

test "lines that have run together are called that, whatever is in their names" {
  words = each("(compressor)", "restarted by hand", "must stay on")
  line = "Fan {words}: running 1, starting 2, {each(endings)}"
  expect appliances_in("{line} {line}") fails Mistake { line: 2, problem: :joined_lines }
}

fn expect_nothing_lost(lines: [Line], gap: Str) {
  joined = lines.map(line => line.text).join(gap)
  reading = parse("{generator_line}{joined}") catch mistake {
    expect mistake.line == 2
    return
  }

  if reading.comments_with_watts == [2] { return }

  // If the fryer's "# " no longer begins the line, it's part of a name, and the fryer is counted.
  is_comment = joined.trim().starts_with("# ")
  extra = if lines.has(:left_out) and not is_comment { 8 } else { 0 }
  counted = reading.truck.appliances.sum(each => each.running)
  expect counted == lines.sum(line => line.running) + extra
}

test "whichever line breaks are lost, every appliance is counted or its line is pointed out" {
  gap = each("", " ", "\r", ", ")
  first = each(Line.all)
  for second in Line.all {
    for third in Line.all { expect_nothing_lost([first, second, third], gap) }
  }
}

table Gap        | text: Str {
  nothing        | ""
  space          | " "
  no_break_space | "\u{a0}"
  colon          | ": "
  comma          | ", "
  semicolon      | "; "
  equals         | "="
  dash           | " – "
  unit           | " W "
  word           | " watts "
}

// A line that has both of its figures, but isn't written as the format asks.
data LooseLine {
  is_generator: Bool,
  is_upper_case: Bool,
  has_watts_first: Bool,
  is_swapped: Bool,
  watts: [u16; 2],
  gaps: [Gap; 5],
}

fn LooseLine.text(self) -> Text {
  name = if @is_generator { "Generator" } else { "Fridge" }
  ending = if @is_generator { "" } else { "compressor" }
  var keywords = if @is_generator { ["continuous", "surge"] } else { ["running", "starting"] }
  if @is_swapped { keywords.reverse() }

  var text = "{name}"
  for at, keyword in keywords {
    gap = @gaps[2 * at + 1].text
    text += @gaps[2 * at].text
    text += if @has_watts_first {
      "{@watts[at]}{gap}{keyword}"
    } else {
      "{keyword}{gap}{@watts[at]}"
    }
  }

  text += "{@gaps[4].text}{ending}"
  if @is_upper_case { text.upper_ascii() } else { text }
}

test "however a line is written, no name or comment swallows its watts unnoticed" (
  loose: LooseLine,
  gap: Gap,
) {
  joined = "{loose.text()}{gap.text}Lights: running 1, starting 1, no compressor"
  expect appliances_in(joined) fails Mistake { line: 2, problem: :joined_lines }

  // With a colon between its fields, the comment may look like two lines, and be refused.
  reading = parse("{generator_line}# Cold things{gap.text}{loose.text()}") catch mistake {
    expect loose.gaps.has(:colon) and mistake == Mistake { line: 2, problem: :joined_lines }
    return
  }

  expect reading.comments_with_watts == [2]
}
