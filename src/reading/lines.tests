// Sample lines and helpers for the tests of reading a truck's file.
import ../truck { Appliance }
import ../truck_file { Problem, parse }

pub const generator_line = "Generator: continuous 10, surge 20\n"

pub const endings: List<Text> = [
  "compressor",
  "compressor, must stay on",
  "no compressor",
  "no compressor, must stay on",
  "no compressor, restarted by hand",
  "no compressor, restarted by hand, must stay on",
]

pub table Line | text: Str   | running: Int {
  blank        | ""          | 0
  bare_mark    | "#"         | 0
  comment      | "# Aboard:" | 0
  left_out     | "# Fryer: running 8, starting 8, no compressor" | 0
  fridge       | "Fridge: running 1, starting 9, compressor" | 1
  fan          | "Roof: fan:RUNNING\t2 ,starting 9,no compressor" | 2
  numbered     | "#2 fryer: running 4, starting 9, no compressor" | 4
  blender      | "Blender: running 16, starting 20, no compressor, restarted by hand" | 16
  freezer      | "Freezer: running 32, starting 40, compressor, must stay on" | 32
}

pub table BadLine | text: Str                                        | problem: Problem {
  no_colon        | "a running 1, starting 2, compressor"            | :bad_appliance
  stray_colon     | "a: running 1, starting: 2, compressor"          | :bad_appliance
  no_name         | ": running 1, starting 2, compressor"            | :bad_appliance
  no_space        | "#a: running 1, starting 2, compressor"          | :crossed_out
  slashes         | "// a: running 1, starting 2, compressor"        | :crossed_out
  no_starting     | "a: running 1, compressor"                       | :bad_appliance
  swapped         | "a: starting 2, running 1, compressor"           | :bad_appliance
  no_kind         | "a: running 1, starting 2"                       | :bad_ending
  misspelled      | "a: running 1, starting 2, compresor"            | :bad_ending
  both_kinds      | "a: running 1, starting 2, no compressor, compressor" | :bad_ending
  marked_fridge   | "a: running 1, starting 2, compressor, restarted by hand" | :marked_compressor
  only_mark       | "a: running 1, starting 2, restarted by hand"    | :bad_ending
  mark_first      | "a: running 1, starting 2, restarted by hand, no compressor" | :bad_ending
  other_field     | "a: running 1, starting 2, no compressor, restarted" | :bad_ending
  empty_field     | "a: running 1, starting 2, no compressor,"       | :bad_ending
  after_mark      | "a: running 1, starting 2, no compressor, restarted by hand, often" | :bad_ending
  marked_limits   | "Generator: continuous 1, surge 2, restarted by hand" | :bad_generator
  only_stay       | "a: running 1, starting 2, must stay on"         | :bad_ending
  stay_first      | "a: must stay on, running 1, starting 2, compressor" | :bad_appliance
  stay_early      | "a: running 1, starting 2, must stay on, compressor" | :bad_ending
  stay_then_mark  | "a: running 1, starting 2, no compressor, must stay on, restarted by hand" | :bad_ending
  stay_twice      | "a: running 1, starting 2, compressor, must stay on, must stay on" | :bad_ending
  stay_no_comma   | "a: running 1, starting 2, compressor must stay on" | :bad_ending
  stay_no_watts   | "a: running 1, must stay on"                     | :bad_appliance
  mark_then_stay  | "a: running 1, starting 2, compressor, restarted by hand, must stay on" | :marked_compressor
  staying_limits  | "Generator: continuous 1, surge 2, must stay on" | :bad_generator
  negative        | "a: running -1, starting 2, compressor"          | :bad_watts
  fraction        | "a: running 1.5, starting 2, compressor"         | :bad_watts
  thousands       | "a: running 1, starting 2,200, compressor"       | :bad_watts
  unit            | "a: running 1, starting 2 kW, compressor"        | :bad_watts
  huge            | "a: running 1, starting 9223372036854775808, compressor" | :too_many_watts
  low_starting    | "a: running 2, starting 1, compressor"           | :low_starting
  no_surge        | "Generator: continuous 1"                        | :bad_generator
  low_surge       | "Generator: continuous 2, surge 1"               | :low_surge
  two_generators  | "Generator: continuous 1, surge 2"               | :second_generator
  escape          | "a\u{1b}[2J: running 1, starting 2, compressor"  | :control_character
  hidden_by_cr    | "# note\ra: running 1, starting 2, compressor"   | :control_character
}

pub fn appliances_in(lines: Str) -> List<Appliance> {
  parse("{generator_line}{lines}").truck.appliances
}

// Whether the line is refused, with a message that has these words.
pub fn is_told(line: Str, words: Str) -> Bool {
  _ = appliances_in(line) catch mistake {
    return mistake.line == 2 and mistake.problem.message.contains(words)
  }

  false
}

// Every way to retype one place in the line, so that the owner would read it just as before.
pub fn look_alikes(line: Str) -> List<Text> {
  spaces: List<Text> = ["\t", "  ", " \t", "\u{a0}", "\u{2009}", "\u{202f}", "\u{3000}"]
  unseen: List<Text> = ["\u{ad}", "\u{200b}", "\u{200d}", "\u{2060}", "\u{fe0f}", "\u{feff}"]
  var lines = List<Text>()
  for at in 0..=line.size {
    lines += unseen.map(mark => "{line[..at]}{mark}{line[at..]}")
    if line.get(at) == ' ' {
      lines += spaces.map(space => "{line[..at]}{space}{line[at + 1..]}")
    }
  }

  lines
}
