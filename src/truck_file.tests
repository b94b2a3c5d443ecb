import ./model
import ./reading/lines {
  BadLine, Line, appliances_in, endings, generator_line, is_told, look_alikes,
}
import ./samples { compressor, file_for, marked, plain, staying }

test "a truck reads back as it was written" (small: model.SmallTruck) {
  expect parse(file_for(small.truck())).truck == small.truck()
}

test "case, spacing, comments, Windows line endings and the generator's place don't matter" {
  text = "\u{feff}# Tacos\r\n\r\n#\r\n Café: left :\tRunning\t1,starting  02 , COMPRESSOR \r\n"
    + "generator:continuous 3,surge 3"
  expect parse(text).truck
    == Truck { generator: samples.generator(3, 3), appliances: [compressor("Café: left", 1, 2)] }
}

test "a name that begins with # and a digit isn't a comment" {
  expect appliances_in("#2 fryer: running 1, starting 1, no compressor")
    == [plain("#2 fryer", 1, 1)]
  expect appliances_in("# Fryer: running 1, starting 1, no compressor").is_empty()
}

test "a name may begin with a mark that crosses out a line in other formats" {
  name = each("; Fridge", "-- Fridge", "/* Fridge", "＃Fridge")
  expect appliances_in("{name}: running 1, starting 2, compressor") == [compressor(name, 1, 2)]
}

test "an appliance may be marked, in any case and with any spacing" {
  ending = each(", restarted by hand", " ,RESTARTED\tBy  hand \r", ",\u{a0}Restarted by Hand")
  expect appliances_in("a: running 1, starting 2, no compressor{ending}") == [marked("a", 1, 2)]
}

test "any appliance may have to stay on, in any case and with any spacing" {
  (kind, appliance) = each(
    ("compressor", compressor("a", 1, 2)),
    ("no compressor", plain("a", 1, 2)),
    ("no compressor, restarted by hand", marked("a", 1, 2)),
  )
  ending = each(", must stay on", " ,MUST\tStay  on \r", ",\u{a0}Must stay On")
  expect appliances_in("a: running 1, starting 2, {kind}{ending}") == [staying(appliance)]
}

test "watts go from zero to the largest Int" {
  expect appliances_in("a: running 0, starting 9223372036854775807, compressor")
    == [compressor("a", 0, Int.max_value())]
}

test "a mistake is reported with its line" {
  bad = each(BadLine.all)
  expect appliances_in(bad.text) fails Mistake { line: 2, problem: bad.problem }
}

expect parse("") fails Mistake { line: none, problem: :no_generator }
expect parse(['\n', 0xff]) fails Mistake { line: 2, problem: :not_utf8 }

test "a line that has run into the next is refused" {
  first = each(
    "Fridge: running 400, starting 9200, compressor",
    "Café: left :\tRUNNING\t400 ,\u{a0}Starting \u{a0}9200,no compressor",
    "Fridge running 400, starting 9200, compressor",
    "Fridge: running 400",
    "Blender: running 7, starting 9, no compressor, restarted by hand",
    "Fridge: running 400, starting 9200, compressor, must stay on",
    "Fridge:  running   400,  starting  9200,  compressor",
    "Generator: continuous 1, surge 2",
    "Generator: continuous 1",
    "Generator continuous 1, surge 2",
  )
  gap = each("", " ", "\t", ", ", ":", "; ")
  second = each(
    "Lights: running 1, starting 1, no compressor",
    "Mixer: running 1, starting 2, no compressor, restarted by hand",
    "Till: running 1, starting 1, no compressor, must stay on",
    "# old: running 300, starting 900, compressor",
    "Generator: continuous 1, surge 2",
  )

  expect appliances_in("{first}{gap}{second}") fails Mistake { line: 2, problem: :joined_lines }
}

table Gap        | text: Str {
  nothing        | ""
  space          | " "
  no_break_space | "\u{a0}"
  colon          | ": "
  comma          | ", "
  semicolon      | "; "
  equals         | "="
  dash           | " – "
  unit           | " W "
  word           | " watts "
}

// A line that has both of its figures, but isn't written as the format asks.
data LooseLine {
  is_generator: Bool,
  is_upper_case: Bool,
  has_watts_first: Bool,
  is_swapped: Bool,
  watts: [u16; 2],
  gaps: [Gap; 5],
}

fn LooseLine.text(self) -> Text {
  name = if @is_generator { "Generator" } else { "Fridge" }
  ending = if @is_generator { "" } else { "compressor" }
  var keywords = if @is_generator { ["continuous", "surge"] } else { ["running", "starting"] }
  if @is_swapped { keywords.reverse() }

  var text = "{name}"
  for at, keyword in keywords {
    gap = @gaps[2 * at + 1].text
    text += @gaps[2 * at].text
    text += if @has_watts_first {
      "{@watts[at]}{gap}{keyword}"
    } else {
      "{keyword}{gap}{@watts[at]}"
    }
  }

  text += "{@gaps[4].text}{ending}"
  if @is_upper_case { text.upper_ascii() } else { text }
}

test "however a line is written, no name or comment swallows its watts unnoticed" (
  loose: LooseLine,
  gap: Gap,
) {
  joined = "{loose.text()}{gap.text}Lights: running 1, starting 1, no compressor"
  expect appliances_in(joined) fails Mistake { line: 2, problem: :joined_lines }

  // With a colon between its fields, the comment may look like two lines, and be refused.
  reading = parse("{generator_line}# Cold things{gap.text}{loose.text()}") catch mistake {
    expect loose.gaps.has(:colon) and mistake == Mistake { line: 2, problem: :joined_lines }
    return
  }

  expect reading.comments_with_watts == [2]
}

test "a line that's left out can't take the next appliance with it" {
  first =
    each("# Fryer: running 1, starting 1, no compressor", "# Generator: continuous 1, surge 2")
  ending = each(
    "Compressor",
    "no compressor, restarted by hand",
    "no compressor ,Restarted\u{a0} BY hand ",
    "compressor, restarted by hand",
    "compressor, must stay on",
    "no compressor, restarted by hand ,MUST\u{a0} stay on ",
  )
  expect appliances_in("{first} Fridge: running 1, starting 2, {ending}") fails Mistake {
    line: 2,
    problem: :joined_lines,
  }
}

test "just the comments that have watts are pointed out" {
  text = """
    # Note: running the fan needs 2 people, surge or not
    # Cold things Fridge: running 400, starting 9200, compressor
    Generator: continuous 10, surge 20
    # Fryer: running 1, starting 1, no compressor (broken: ask Sam)
    # In winter: running 300. In summer: running 400.
    # Keep the fan running for 5 minutes before starting the fryer
    # In winter: running 300. In summer: running 400, restarted by hand
    # Mixer: running 1, starting 2, no compressor, restarted by hand
    # In winter: running 300. In summer: running 400, must stay on
    # Freezer: running 1, starting 2, compressor, must stay on
    """
  expect parse(text).comments_with_watts == [2, 4, 5, 7, 8, 9, 10]
}

test "whichever line breaks are lost, every appliance is counted or its line is pointed out" {
  gap = each("", " ", "\r", ", ")
  first = each(Line.all)
  for second in Line.all {
    for third in Line.all { expect_nothing_lost([first, second, third], gap) }
  }
}

fn expect_nothing_lost(lines: [Line], gap: Str) {
  joined = lines.map(line => line.text).join(gap)
  reading = parse("{generator_line}{joined}") catch mistake {
    expect mistake.line == 2
    return
  }

  if reading.comments_with_watts == [2] { return }

  // If the fryer's "# " no longer begins the line, it's part of a name, and the fryer is counted.
  is_comment = joined.trim().starts_with("# ")
  extra = if lines.has(:left_out) and not is_comment { 8 } else { 0 }
  counted = reading.truck.appliances.sum(each => each.running)
  expect counted == lines.sum(line => line.running) + extra
}

// All that's read from a file, but for how its names are typed.
fn meaning(contents: Str) -> Text {
  reading = parse(contents) catch mistake { return "line {mistake.line else 0}: {mistake.problem}" }
  loads = reading.truck.appliances.map(
    each => (each.running, each.starting, each.has_compressor, each.is_marked, each.must_stay_on)
  )
  "{reading.truck.generator} {loads} {reading.comments_with_watts}"
}

test "lines that look the same mean the same" {
  above = each("", generator_line) + "Big fan: running 1, starting 2, no compressor\n"
  line = each(
    Line.all.map(row => "{row.text}") + BadLine.all.map(row => "{row.text}") + [
      "Generator: continuous 10, surge 20",
      "Big fan: running 30, starting 40, compressor",
      "Oven: running 30 Grill: running 1, starting 2, no compressor",
    ]
  )

  for retyped in look_alikes(line) {
    expect meaning("{above}{retyped}") == meaning("{above}{line}")
  }
}

test "a comment may have the words that a name can't" {
  words = each("(compressor)", "restarted by hand", "must stay on")
  reading =
    parse("{generator_line}# Fan {words}\n# Fan {words}: running 1, starting 2, no compressor")
  expect reading.truck.appliances.is_empty()
  expect reading.comments_with_watts == [3]
}

test "lines that have run together are called that, whatever is in their names" {
  words = each("(compressor)", "restarted by hand", "must stay on")
  line = "Fan {words}: running 1, starting 2, {each(endings)}"
  expect appliances_in("{line} {line}") fails Mistake { line: 2, problem: :joined_lines }
}

type Start = comment | crossed_out | name

// What the owner says that a line's first two characters make of it.
table start_of(first: Char, second: Char) -> Start {
  '#' | ' '       => :comment
  '#' | '0'..='9' => :name
  '#' | _         => :crossed_out
  '/' | '/'       => :crossed_out
  _   | _         => :name
}

fn is_told_how_to_leave_out(line: Str) -> Bool { is_told(line, "with # and a space") }

test "however a line begins, it's counted only if it can't have been crossed out" {
  first = each('#', '/', '-', '2', 'F')
  indent = each("", " \t", "\u{a0}", "\u{feff} \u{200b}")
  unseen = each("", "\u{200b}", "\u{fe0f}\u{ad}")

  // All of ASCII that can be seen, a letter beyond it, and digits that aren't from 0 to 9.
  for second in List.filled_by(95, at => Char(u8(32 + at))) + ['é', '٢', '２', '²'] {
    typed = "{first}{unseen}{second}Fridge"
    line = "{indent}{typed}: running 1, starting 2, compressor"
    match start_of(first, second) {
      :comment => expect appliances_in(line).is_empty()
      :crossed_out => expect is_told_how_to_leave_out(line)
      :name => expect appliances_in(line).map(each => each.running) == [1]
    }
  }
}

test "a line that's crossed out is refused, whatever follows the mark" {
  mark = each("//", "// ", "##", "## ", "#-")
  rests = Line.all.map(row => "{row.text}") + BadLine.all.map(row => "{row.text}")
  for rest in rests + ["Generator: continuous 1, surge 2 Fan: running 1, starting 1, compressor"] {
    expect is_told_how_to_leave_out("{mark}{rest}")
  }
}

test "one damaged byte never makes an appliance or one of its fields vanish" {
  ending = each("\n", "\r\n")
  lines: List<Text> = [
    "Fridge: running 1, starting 2, compressor",
    "Generator: continuous 10, surge 20",
    "Fan: running 3, starting 4, no compressor",
    "Blender: running 7, starting 8, no compressor, restarted by hand",
    "Freezer: running 5, starting 6, compressor",
    "Till: running 0, starting 0, no compressor, must stay on",
  ]
  file = concat([lines.join(ending), ending])

  for at in 0..file.size {
    var damaged: List<List<u8>> = [file[..at] + file[at + 1..]]
    for byte in 0..=255 { damaged.push(file[..at] + [u8(byte)] + file[at + 1..]) }

    for contents in damaged {
      reading = parse(contents) catch _ { continue }
      found = reading.truck.appliances
      expect found.map(each => each.has_compressor) == [true, false, false, true, false]
      expect found.map(each => each.is_marked) == [false, false, true, false, false]
      expect found.map(each => each.must_stay_on) == [false, false, false, false, true]
    }
  }
}
