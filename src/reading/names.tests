// What a name may have in it, and when two names are the same.
import unicode
import ../report
import ../samples { compressor, plain, staying }
import ../truck_file { Mistake }
import ./lines { appliances_in, endings, is_told, look_alikes }

// Names that are accepted.

test "a name may have colons, commas, numbers and the format's own words" {
  name = each(
    "Roof: running lights",
    "Surge 3000 blender",
    "Fan, continuous",
    "Air compressor: 2",
    "2-door 12 V compressor fridge",
    "Continuous grill 2 on surge strip",
  )
  expect appliances_in("{name}: running 1, starting 2, compressor") == [compressor(name, 1, 2)]
}

test "a name keeps the invisible characters that shape it" {
  name = each("یخ\u{200c}چال", "👩\u{200d}🍳 grill", "Freezer ❄\u{fe0f}")
  expect appliances_in("{name}: running 1, starting 2, compressor") == [compressor(name, 1, 2)]
}

test "other wordings than a field's are just part of the name" {
  name = each("Fridge, always on", "Fridge, stay on", "must stay cold", "Blender, started by hand")
  expect appliances_in("{name}: running 1, starting 2, no compressor") == [plain(name, 1, 2)]
  expect appliances_in("{name}: running 1, starting 2, compressor") == [compressor(name, 1, 2)]
}

test "a name may mention a compressor without the label" {
  name = each("Air compressor", "Fan (no compressor)", "Fan (compressor room)", "compressor")
  expect appliances_in("{name}: running 1, starting 2, no compressor") == [plain(name, 1, 2)]
  expect appliances_in("{name}: running 1, starting 2, compressor") == [compressor(name, 1, 2)]
}

// Words that a name can't have.

table Neighbor | text: Str {
  nothing      | ""
  letters      | "x"
  word         | " Dolabı "
  comma        | ", "
  colon        | ": "
  opening      | " ("
  closing      | ") "
}

// Where some words stand in a name, and which of their letters are capitals.
data Placing { before: [Neighbor; 2], after: [Neighbor; 2], capitals: [Bool; 20] }

// Names that have the words, with each kind of space and invisible character among them.
fn Placing.names_with(self, words: Str) -> List<Text> {
  var cased = ""
  for at in 0..words.size {
    letter = words[at..at + 1]
    cased += if @capitals[at] { letter.upper_ascii() } else { letter }
  }

  before = @before.map(each => each.text).join("")
  after = @after.map(each => each.text).join("")
  ([cased] + look_alikes(cased)).map(typed => "{unicode.trim("{before}{typed}{after}")}")
}

// The label comes from the report, so this also holds if that's reworded.
test "only a compressor's name may have the label that a compressor is shown with" (
  placing: Placing,
) {
  label = report.label(compressor("", 1, 2))
  for name in placing.names_with(label.trim()) {
    start = "{name}: running 1, starting 2"
    for ending in endings.filter(each => each.starts_with("no compressor")) {
      expect is_told("{start}, {ending}", "disagree")
    }

    expect appliances_in("{start}, compressor") == [compressor(name, 1, 2)]
    expect appliances_in("{start}, compressor, must stay on") == [staying(compressor(name, 1, 2))]
  }
}

test "a field that a line can do without is never taken for part of a name" (placing: Placing) {
  field = each("restarted by hand", "must stay on")
  for name in placing.names_with(field) {
    for ending in endings {
      expect is_told("{name}: running 1, starting 2, {ending}", "\"{field}\" belongs at the end")
    }
  }
}

// Names that are the same.

fn are_one_name(first: Str, second: Str) -> Bool {
  rest = ": running 1, starting 2, compressor\n"
  found = appliances_in("{first}{rest}{second}{rest}") catch mistake {
    expect mistake == Mistake { line: 3, problem: :repeated_name }
    return true
  }

  expect found == [compressor(first, 1, 2), compressor(second, 1, 2)]
  false
}

test "two appliances can't share a name" { expect are_one_name("Fridge", "fridge ") }

test "two appliances can't have names that print the same" {
  expect are_one_name("Big fan", each("Big\u{a0}fan", "\u{feff}Big fan"))
}

test "in every alphabet, a name is the same in capitals and in small letters" {
  for code in 0..=0x1ffff {
    letter = Char.of(u32(code)) else continue
    name = "{letter} 2"
    for other in [unicode.upper(name), unicode.lower(name), unicode.lower_simple(name)] {
      if other != name {
        expect are_one_name(name, other)
        expect are_one_name(name, unicode.nfd(other))
      }
    }
  }
}

// These go above the letter, below it and through it.
const accents: List<Text> = ["\u{301}", "\u{308}", "\u{323}", "\u{328}", "\u{335}"]

test "I, i, İ and ı are one letter, with any accents, and however those are encoded" {
  letter = each("I", "i", "İ", "ı")
  marks = accents + ["", "\u{307}"]
  for first in marks {
    for second in marks {
      name = "K{letter}{first}{second}r"
      for typed in [name, unicode.nfc(name), unicode.nfd(name), unicode.lower(name)] {
        expect are_one_name(typed, "Ki{first}{second}r")
      }
    }
  }
}

test "any other accent or dot makes another name" {
  letter = each("I", "i", "İ", "ı")
  accent = each(accents)
  expect not are_one_name("K{letter}r", "K{letter}{accent}r")
  expect not are_one_name("K{letter}{accent}z", "K{letter}{accent}ż")
  expect not are_one_name("K{letter}\u{301}r", "K{letter}\u{301}\u{307}r")
}
