// Which lines are comments, which only look crossed out, and which comments get a reminder.
import ../samples { compressor, plain }
import ../truck_file { parse }
import ./lines { BadLine, Line, appliances_in, generator_line, is_told }

type Start = comment | crossed_out | name

// What the owner says that a line's first two characters make of it.
table start_of(first: Char, second: Char) -> Start {
  '#' | ' '       => :comment
  '#' | '0'..='9' => :name
  '#' | _         => :crossed_out
  '/' | '/'       => :crossed_out
  _   | _         => :name
}

fn is_told_how_to_leave_out(line: Str) -> Bool { is_told(line, "with # and a space") }

test "however a line begins, it's counted only if it can't have been crossed out" {
  first = each('#', '/', '-', '2', 'F')
  indent = each("", " \t", "\u{a0}", "\u{feff} \u{200b}")
  unseen = each("", "\u{200b}", "\u{fe0f}\u{ad}")

  // All of ASCII that can be seen, a letter beyond it, and digits that aren't from 0 to 9.
  for second in List.filled_by(95, at => Char(u8(32 + at))) + ['é', '٢', '２', '²'] {
    typed = "{first}{unseen}{second}Fridge"
    line = "{indent}{typed}: running 1, starting 2, compressor"
    match start_of(first, second) {
      :comment => expect appliances_in(line).is_empty()
      :crossed_out => expect is_told_how_to_leave_out(line)
      :name => expect appliances_in(line).map(each => each.running) == [1]
    }
  }
}

test "a line that's crossed out is refused, whatever follows the mark" {
  mark = each("//", "// ", "##", "## ", "#-")
  rests = Line.all.map(row => "{row.text}") + BadLine.all.map(row => "{row.text}")
  for rest in rests + ["Generator: continuous 1, surge 2 Fan: running 1, starting 1, compressor"] {
    expect is_told_how_to_leave_out("{mark}{rest}")
  }
}

test "a name that begins with # and a digit isn't a comment" {
  expect appliances_in("#2 fryer: running 1, starting 1, no compressor")
    == [plain("#2 fryer", 1, 1)]
  expect appliances_in("# Fryer: running 1, starting 1, no compressor").is_empty()
}

test "a name may begin with a mark that crosses out a line in other formats" {
  name = each("; Fridge", "-- Fridge", "/* Fridge", "＃Fridge")
  expect appliances_in("{name}: running 1, starting 2, compressor") == [compressor(name, 1, 2)]
}

test "just the comments that have watts are pointed out" {
  text = """
    # Note: running the fan needs 2 people, surge or not
    # Cold things Fridge: running 400, starting 9200, compressor
    Generator: continuous 10, surge 20
    # Fryer: running 1, starting 1, no compressor (broken: ask Sam)
    # In winter: running 300. In summer: running 400.
    # Keep the fan running for 5 minutes before starting the fryer
    # In winter: running 300. In summer: running 400, restarted by hand
    # Mixer: running 1, starting 2, no compressor, restarted by hand
    # In winter: running 300. In summer: running 400, must stay on
    # Freezer: running 1, starting 2, compressor, must stay on
    """
  expect parse(text).comments_with_watts == [2, 4, 5, 7, 8, 9, 10]
}

test "a comment may have the words that a name can't" {
  words = each("(compressor)", "restarted by hand", "must stay on")
  reading =
    parse("{generator_line}# Fan {words}\n# Fan {words}: running 1, starting 2, no compressor")
  expect reading.truck.appliances.is_empty()
  expect reading.comments_with_watts == [3]
}
