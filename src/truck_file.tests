import ./model
import ./report
import ./samples { compressor, file_for, marked, plain, staying }

const generator_line = "Generator: continuous 10, surge 20\n"

fn appliances_in(lines: Str) -> List<Appliance> {
  parse("{generator_line}{lines}").truck.appliances
}

// Whether the line is refused, with a message that has these words.
fn is_told(line: Str, words: Str) -> Bool {
  _ = appliances_in(line) catch mistake {
    return mistake.line == 2 and mistake.problem.message.contains(words)
  }

  false
}

test "a truck reads back as it was written" (small: model.SmallTruck) {
  expect parse(file_for(small.truck())).truck == small.truck()
}

test "case, spacing, comments, Windows line endings and the generator's place don't matter" {
  text = "\u{feff}# Tacos\r\n\r\n#\r\n Café: left :\tRunning\t1,starting  02 , COMPRESSOR \r\n"
    + "generator:continuous 3,surge 3"
  expect parse(text).truck
    == Truck { generator: samples.generator(3, 3), appliances: [compressor("Café: left", 1, 2)] }
}

test "a name that begins with # and a digit isn't a comment" {
  expect appliances_in("#2 fryer: running 1, starting 1, no compressor")
    == [plain("#2 fryer", 1, 1)]
  expect appliances_in("# Fryer: running 1, starting 1, no compressor").is_empty()
}

test "a name may begin with a mark that crosses out a line in other formats" {
  name = each("; Fridge", "-- Fridge", "/* Fridge", "＃Fridge")
  expect appliances_in("{name}: running 1, starting 2, compressor") == [compressor(name, 1, 2)]
}

test "an appliance may be marked, in any case and with any spacing" {
  ending = each(", restarted by hand", " ,RESTARTED\tBy  hand \r", ",\u{a0}Restarted by Hand")
  expect appliances_in("a: running 1, starting 2, no compressor{ending}") == [marked("a", 1, 2)]
}

test "any appliance may have to stay on, in any case and with any spacing" {
  (kind, appliance) = each(
    ("compressor", compressor("a", 1, 2)),
    ("no compressor", plain("a", 1, 2)),
    ("no compressor, restarted by hand", marked("a", 1, 2)),
  )
  ending = each(", must stay on", " ,MUST\tStay  on \r", ",\u{a0}Must stay On")
  expect appliances_in("a: running 1, starting 2, {kind}{ending}") == [staying(appliance)]
}

test "other wordings than a field's are just part of the name" {
  name = each("Fridge, always on", "Fridge, stay on", "must stay cold", "Blender, started by hand")
  expect appliances_in("{name}: running 1, starting 2, no compressor") == [plain(name, 1, 2)]
  expect appliances_in("{name}: running 1, starting 2, compressor") == [compressor(name, 1, 2)]
}

test "a name keeps the invisible characters that shape it" {
  name = each("یخ\u{200c}چال", "👩\u{200d}🍳 grill", "Freezer ❄\u{fe0f}")
  expect appliances_in("{name}: running 1, starting 2, compressor") == [compressor(name, 1, 2)]
}

test "watts go from zero to the largest Int" {
  expect appliances_in("a: running 0, starting 9223372036854775807, compressor")
    == [compressor("a", 0, Int.max_value())]
}

table BadLine    | text: Str                                        | problem: Problem {
  no_colon       | "a running 1, starting 2, compressor"            | :bad_appliance
  stray_colon    | "a: running 1, starting: 2, compressor"          | :bad_appliance
  no_name        | ": running 1, starting 2, compressor"            | :bad_appliance
  no_space       | "#a: running 1, starting 2, compressor"          | :crossed_out
  slashes        | "// a: running 1, starting 2, compressor"        | :crossed_out
  no_starting    | "a: running 1, compressor"                       | :bad_appliance
  swapped        | "a: starting 2, running 1, compressor"           | :bad_appliance
  no_kind        | "a: running 1, starting 2"                       | :bad_ending
  misspelled     | "a: running 1, starting 2, compresor"            | :bad_ending
  both_kinds     | "a: running 1, starting 2, no compressor, compressor" | :bad_ending
  marked_fridge  | "a: running 1, starting 2, compressor, restarted by hand" | :marked_compressor
  only_mark      | "a: running 1, starting 2, restarted by hand"    | :bad_ending
  mark_first     | "a: running 1, starting 2, restarted by hand, no compressor" | :bad_ending
  other_field    | "a: running 1, starting 2, no compressor, restarted" | :bad_ending
  empty_field    | "a: running 1, starting 2, no compressor,"       | :bad_ending
  after_mark     | "a: running 1, starting 2, no compressor, restarted by hand, often" | :bad_ending
  marked_limits  | "Generator: continuous 1, surge 2, restarted by hand" | :bad_generator
  only_stay      | "a: running 1, starting 2, must stay on"         | :bad_ending
  stay_first     | "a: must stay on, running 1, starting 2, compressor" | :bad_appliance
  stay_early     | "a: running 1, starting 2, must stay on, compressor" | :bad_ending
  stay_then_mark | "a: running 1, starting 2, no compressor, must stay on, restarted by hand" | :bad_ending
  stay_twice     | "a: running 1, starting 2, compressor, must stay on, must stay on" | :bad_ending
  stay_no_comma  | "a: running 1, starting 2, compressor must stay on" | :bad_ending
  stay_no_watts  | "a: running 1, must stay on"                     | :bad_appliance
  mark_then_stay | "a: running 1, starting 2, compressor, restarted by hand, must stay on" | :marked_compressor
  staying_limits | "Generator: continuous 1, surge 2, must stay on" | :bad_generator
  negative       | "a: running -1, starting 2, compressor"          | :bad_watts
  fraction       | "a: running 1.5, starting 2, compressor"         | :bad_watts
  thousands      | "a: running 1, starting 2,200, compressor"       | :bad_watts
  unit           | "a: running 1, starting 2 kW, compressor"        | :bad_watts
  huge           | "a: running 1, starting 9223372036854775808, compressor" | :too_many_watts
  low_starting   | "a: running 2, starting 1, compressor"           | :low_starting
  no_surge       | "Generator: continuous 1"                        | :bad_generator
  low_surge      | "Generator: continuous 2, surge 1"               | :low_surge
  two_generators | "Generator: continuous 1, surge 2"               | :second_generator
  escape         | "a\u{1b}[2J: running 1, starting 2, compressor"  | :control_character
  hidden_by_cr   | "# note\ra: running 1, starting 2, compressor"   | :control_character
}

test "a mistake is reported with its line" {
  bad = each(BadLine.all)
  expect appliances_in(bad.text) fails Mistake { line: 2, problem: bad.problem }
}

test "two appliances can't share a name" { expect are_one_name("Fridge", "fridge ") }

test "two appliances can't have names that print the same" {
  expect are_one_name("Big fan", each("Big\u{a0}fan", "\u{feff}Big fan"))
}

fn are_one_name(first: Str, second: Str) -> Bool {
  rest = ": running 1, starting 2, compressor\n"
  found = appliances_in("{first}{rest}{second}{rest}") catch mistake {
    expect mistake == Mistake { line: 3, problem: :repeated_name }
    return true
  }

  expect found == [compressor(first, 1, 2), compressor(second, 1, 2)]
  false
}

test "in every alphabet, a name is the same in capitals and in small letters" {
  for code in 0..=0x1ffff {
    letter = Char.of(u32(code)) else continue
    name = "{letter} 2"
    for other in [unicode.upper(name), unicode.lower(name), unicode.lower_simple(name)] {
      if other != name {
        expect are_one_name(name, other)
        expect are_one_name(name, unicode.nfd(other))
      }
    }
  }
}

// These go above the letter, below it and through it.
const accents: List<Text> = ["\u{301}", "\u{308}", "\u{323}", "\u{328}", "\u{335}"]

test "I, i, İ and ı are one letter, with any accents, and however those are encoded" {
  letter = each("I", "i", "İ", "ı")
  marks = accents + ["", "\u{307}"]
  for first in marks {
    for second in marks {
      name = "K{letter}{first}{second}r"
      for typed in [name, unicode.nfc(name), unicode.nfd(name), unicode.lower(name)] {
        expect are_one_name(typed, "Ki{first}{second}r")
      }
    }
  }
}

test "any other accent or dot makes another name" {
  letter = each("I", "i", "İ", "ı")
  accent = each(accents)
  expect not are_one_name("K{letter}r", "K{letter}{accent}r")
  expect not are_one_name("K{letter}{accent}z", "K{letter}{accent}ż")
  expect not are_one_name("K{letter}\u{301}r", "K{letter}\u{301}\u{307}r")
}

expect parse("") fails Mistake { line: none, problem: :no_generator }
expect parse(['\n', 0xff]) fails Mistake { line: 2, problem: :not_utf8 }

test "a line that has run into the next is refused" {
  first = each(
    "Fridge: running 400, starting 9200, compressor",
    "Café: left :\tRUNNING\t400 ,\u{a0}Starting \u{a0}9200,no compressor",
    "Fridge running 400, starting 9200, compressor",
    "Fridge: running 400",
    "Blender: running 7, starting 9, no compressor, restarted by hand",
    "Fridge: running 400, starting 9200, compressor, must stay on",
    "Fridge:  running   400,  starting  9200,  compressor",
    "Generator: continuous 1, surge 2",
    "Generator: continuous 1",
    "Generator continuous 1, surge 2",
  )
  gap = each("", " ", "\t", ", ", ":", "; ")
  second = each(
    "Lights: running 1, starting 1, no compressor",
    "Mixer: running 1, starting 2, no compressor, restarted by hand",
    "Till: running 1, starting 1, no compressor, must stay on",
    "# old: running 300, starting 900, compressor",
    "Generator: continuous 1, surge 2",
  )

  expect appliances_in("{first}{gap}{second}") fails Mistake { line: 2, problem: :joined_lines }
}

table Gap        | text: Str {
  nothing        | ""
  space          | " "
  no_break_space | "\u{a0}"
  colon          | ": "
  comma          | ", "
  semicolon      | "; "
  equals         | "="
  dash           | " – "
  unit           | " W "
  word           | " watts "
}

// A line that has both of its figures, but isn't written as the format asks.
data LooseLine {
  is_generator: Bool,
  is_upper_case: Bool,
  has_watts_first: Bool,
  is_swapped: Bool,
  watts: [u16; 2],
  gaps: [Gap; 5],
}

fn LooseLine.text(self) -> Text {
  name = if @is_generator { "Generator" } else { "Fridge" }
  ending = if @is_generator { "" } else { "compressor" }
  var keywords = if @is_generator { ["continuous", "surge"] } else { ["running", "starting"] }
  if @is_swapped { keywords.reverse() }

  var text = "{name}"
  for at, keyword in keywords {
    gap = @gaps[2 * at + 1].text
    text += @gaps[2 * at].text
    text += if @has_watts_first {
      "{@watts[at]}{gap}{keyword}"
    } else {
      "{keyword}{gap}{@watts[at]}"
    }
  }

  text += "{@gaps[4].text}{ending}"
  if @is_upper_case { text.upper_ascii() } else { text }
}

test "however a line is written, no name or comment swallows its watts unnoticed" (
  loose: LooseLine,
  gap: Gap,
) {
  joined = "{loose.text()}{gap.text}Lights: running 1, starting 1, no compressor"
  expect appliances_in(joined) fails Mistake { line: 2, problem: :joined_lines }

  // With a colon between its fields, the comment may look like two lines, and be refused.
  reading = parse("{generator_line}# Cold things{gap.text}{loose.text()}") catch mistake {
    expect loose.gaps.has(:colon) and mistake == Mistake { line: 2, problem: :joined_lines }
    return
  }

  expect reading.comments_with_watts == [2]
}

test "a line that's left out can't take the next appliance with it" {
  first =
    each("# Fryer: running 1, starting 1, no compressor", "# Generator: continuous 1, surge 2")
  ending = each(
    "Compressor",
    "no compressor, restarted by hand",
    "no compressor ,Restarted\u{a0} BY hand ",
    "compressor, restarted by hand",
    "compressor, must stay on",
    "no compressor, restarted by hand ,MUST\u{a0} stay on ",
  )
  expect appliances_in("{first} Fridge: running 1, starting 2, {ending}") fails Mistake {
    line: 2,
    problem: :joined_lines,
  }
}

test "just the comments that have watts are pointed out" {
  text = """
    # Note: running the fan needs 2 people, surge or not
    # Cold things Fridge: running 400, starting 9200, compressor
    Generator: continuous 10, surge 20
    # Fryer: running 1, starting 1, no compressor (broken: ask Sam)
    # In winter: running 300. In summer: running 400.
    # Keep the fan running for 5 minutes before starting the fryer
    # In winter: running 300. In summer: running 400, restarted by hand
    # Mixer: running 1, starting 2, no compressor, restarted by hand
    # In winter: running 300. In summer: running 400, must stay on
    # Freezer: running 1, starting 2, compressor, must stay on
    """
  expect parse(text).comments_with_watts == [2, 4, 5, 7, 8, 9, 10]
}

table Line  | text: Str   | running: Int {
  blank     | ""          | 0
  bare_mark | "#"         | 0
  comment   | "# Aboard:" | 0
  left_out  | "# Fryer: running 8, starting 8, no compressor" | 0
  fridge    | "Fridge: running 1, starting 9, compressor" | 1
  fan       | "Roof: fan:RUNNING\t2 ,starting 9,no compressor" | 2
  numbered  | "#2 fryer: running 4, starting 9, no compressor" | 4
  blender   | "Blender: running 16, starting 20, no compressor, restarted by hand" | 16
  freezer   | "Freezer: running 32, starting 40, compressor, must stay on" | 32
}

test "whichever line breaks are lost, every appliance is counted or its line is pointed out" {
  gap = each("", " ", "\r", ", ")
  first = each(Line.all)
  for second in Line.all {
    for third in Line.all { expect_nothing_lost([first, second, third], gap) }
  }
}

fn expect_nothing_lost(lines: [Line], gap: Str) {
  joined = lines.map(line => line.text).join(gap)
  reading = parse("{generator_line}{joined}") catch mistake {
    expect mistake.line == 2
    return
  }

  if reading.comments_with_watts == [2] { return }

  // If the fryer's "# " no longer begins the line, it's part of a name, and the fryer is counted.
  is_comment = joined.trim().starts_with("# ")
  extra = if lines.has(:left_out) and not is_comment { 8 } else { 0 }
  counted = reading.truck.appliances.sum(each => each.running)
  expect counted == lines.sum(line => line.running) + extra
}

test "a name may have colons, commas, numbers and the format's own words" {
  name = each(
    "Roof: running lights",
    "Surge 3000 blender",
    "Fan, continuous",
    "Air compressor: 2",
    "2-door 12 V compressor fridge",
    "Continuous grill 2 on surge strip",
  )
  expect appliances_in("{name}: running 1, starting 2, compressor") == [compressor(name, 1, 2)]
}

// Every way to retype one place in the line, so that the owner would read it just as before.
fn look_alikes(line: Str) -> List<Text> {
  spaces: List<Text> = ["\t", "  ", " \t", "\u{a0}", "\u{2009}", "\u{202f}", "\u{3000}"]
  unseen: List<Text> = ["\u{ad}", "\u{200b}", "\u{200d}", "\u{2060}", "\u{fe0f}", "\u{feff}"]
  var lines = List<Text>()
  for at in 0..=line.size {
    lines += unseen.map(mark => "{line[..at]}{mark}{line[at..]}")
    if line.get(at) == ' ' {
      lines += spaces.map(space => "{line[..at]}{space}{line[at + 1..]}")
    }
  }

  lines
}

// All that's read from a file, but for how its names are typed.
fn meaning(contents: Str) -> Text {
  reading = parse(contents) catch mistake { return "line {mistake.line else 0}: {mistake.problem}" }
  loads = reading.truck.appliances.map(
    each => (each.running, each.starting, each.has_compressor, each.is_marked, each.must_stay_on)
  )
  "{reading.truck.generator} {loads} {reading.comments_with_watts}"
}

test "lines that look the same mean the same" {
  above = each("", generator_line) + "Big fan: running 1, starting 2, no compressor\n"
  line = each(
    Line.all.map(row => "{row.text}") + BadLine.all.map(row => "{row.text}") + [
      "Generator: continuous 10, surge 20",
      "Big fan: running 30, starting 40, compressor",
      "Oven: running 30 Grill: running 1, starting 2, no compressor",
    ]
  )

  for retyped in look_alikes(line) {
    expect meaning("{above}{retyped}") == meaning("{above}{line}")
  }
}

table Neighbor | text: Str {
  nothing      | ""
  letters      | "x"
  word         | " Dolabı "
  comma        | ", "
  colon        | ": "
  opening      | " ("
  closing      | ") "
}

// Where some words stand in a name, and which of their letters are capitals.
data Placing { before: [Neighbor; 2], after: [Neighbor; 2], capitals: [Bool; 20] }

// Names that have the words, with each kind of space and invisible character among them.
fn Placing.names_with(self, words: Str) -> List<Text> {
  var cased = ""
  for at in 0..words.size {
    letter = words[at..at + 1]
    cased += if @capitals[at] { letter.upper_ascii() } else { letter }
  }

  before = @before.map(each => each.text).join("")
  after = @after.map(each => each.text).join("")
  ([cased] + look_alikes(cased)).map(typed => "{unicode.trim("{before}{typed}{after}")}")
}

const endings: List<Text> = [
  "compressor",
  "compressor, must stay on",
  "no compressor",
  "no compressor, must stay on",
  "no compressor, restarted by hand",
  "no compressor, restarted by hand, must stay on",
]

// The label comes from the report, so this also holds if that's reworded.
test "only a compressor's name may have the label that a compressor is shown with" (
  placing: Placing,
) {
  label = report.label(compressor("", 1, 2))
  for name in placing.names_with(label.trim()) {
    start = "{name}: running 1, starting 2"
    for ending in endings.filter(each => each.starts_with("no compressor")) {
      expect is_told("{start}, {ending}", "disagree")
    }

    expect appliances_in("{start}, compressor") == [compressor(name, 1, 2)]
    expect appliances_in("{start}, compressor, must stay on") == [staying(compressor(name, 1, 2))]
  }
}

test "a name may mention a compressor without the label" {
  name = each("Air compressor", "Fan (no compressor)", "Fan (compressor room)", "compressor")
  expect appliances_in("{name}: running 1, starting 2, no compressor") == [plain(name, 1, 2)]
  expect appliances_in("{name}: running 1, starting 2, compressor") == [compressor(name, 1, 2)]
}

test "a field that a line can do without is never taken for part of a name" (placing: Placing) {
  field = each("restarted by hand", "must stay on")
  for name in placing.names_with(field) {
    for ending in endings {
      expect is_told("{name}: running 1, starting 2, {ending}", "\"{field}\" belongs at the end")
    }
  }
}

test "a comment may have the words that a name can't" {
  words = each("(compressor)", "restarted by hand", "must stay on")
  reading =
    parse("{generator_line}# Fan {words}\n# Fan {words}: running 1, starting 2, no compressor")
  expect reading.truck.appliances.is_empty()
  expect reading.comments_with_watts == [3]
}

test "lines that have run together are called that, whatever is in their names" {
  words = each("(compressor)", "restarted by hand", "must stay on")
  line = "Fan {words}: running 1, starting 2, {each(endings)}"
  expect appliances_in("{line} {line}") fails Mistake { line: 2, problem: :joined_lines }
}

type Start = comment | crossed_out | name

// What the owner says that a line's first two characters make of it.
table start_of(first: Char, second: Char) -> Start {
  '#' | ' '       => :comment
  '#' | '0'..='9' => :name
  '#' | _         => :crossed_out
  '/' | '/'       => :crossed_out
  _   | _         => :name
}

fn is_told_how_to_leave_out(line: Str) -> Bool { is_told(line, "with # and a space") }

test "however a line begins, it's counted only if it can't have been crossed out" {
  first = each('#', '/', '-', '2', 'F')
  indent = each("", " \t", "\u{a0}", "\u{feff} \u{200b}")
  unseen = each("", "\u{200b}", "\u{fe0f}\u{ad}")

  // All of ASCII that can be seen, a letter beyond it, and digits that aren't from 0 to 9.
  for second in List.filled_by(95, at => Char(u8(32 + at))) + ['é', '٢', '２', '²'] {
    typed = "{first}{unseen}{second}Fridge"
    line = "{indent}{typed}: running 1, starting 2, compressor"
    match start_of(first, second) {
      :comment => expect appliances_in(line).is_empty()
      :crossed_out => expect is_told_how_to_leave_out(line)
      :name => expect appliances_in(line).map(each => each.running) == [1]
    }
  }
}

test "a line that's crossed out is refused, whatever follows the mark" {
  mark = each("//", "// ", "##", "## ", "#-")
  rests = Line.all.map(row => "{row.text}") + BadLine.all.map(row => "{row.text}")
  for rest in rests + ["Generator: continuous 1, surge 2 Fan: running 1, starting 1, compressor"] {
    expect is_told_how_to_leave_out("{mark}{rest}")
  }
}

test "one damaged byte never makes an appliance or one of its fields vanish" {
  ending = each("\n", "\r\n")
  lines: List<Text> = [
    "Fridge: running 1, starting 2, compressor",
    "Generator: continuous 10, surge 20",
    "Fan: running 3, starting 4, no compressor",
    "Blender: running 7, starting 8, no compressor, restarted by hand",
    "Freezer: running 5, starting 6, compressor",
    "Till: running 0, starting 0, no compressor, must stay on",
  ]
  file = concat([lines.join(ending), ending])

  for at in 0..file.size {
    var damaged: List<List<u8>> = [file[..at] + file[at + 1..]]
    for byte in 0..=255 { damaged.push(file[..at] + [u8(byte)] + file[at + 1..]) }

    for contents in damaged {
      reading = parse(contents) catch _ { continue }
      found = reading.truck.appliances
      expect found.map(each => each.has_compressor) == [true, false, false, true, false]
      expect found.map(each => each.is_marked) == [false, false, true, false, false]
      expect found.map(each => each.must_stay_on) == [false, false, false, false, true]
    }
  }
}
