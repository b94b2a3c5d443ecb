// Reads the file that describes a truck:
//
//     # A comment
//     Generator: continuous 5000, surge 6500
//     Fridge: running 700, starting 2200, compressor
//     Freezer: running 500, starting 1500, compressor, must stay on
//     Griddle: running 1500, starting 1500, no compressor
//     Blender: running 700, starting 1400, no compressor, restarted by hand
//
// Nothing has a default, since a load that's left out would make an unsafe order look safe.
import unicode
import ./joined_lines { seems_joined, seems_to_give_watts }
import ./spelling { as_seen, name_key }
import ./truck { Appliance, Generator, Truck, Watts }

pub table Problem    | message: Str {
  not_utf8           | "this isn't UTF-8 text"
  control_character  | "this line has a control character in it"
  crossed_out        | "this could be a name or a comment. To leave it out, begin the line with # and a space"
  joined_lines       | "this looks like two lines run together, so give each a line of its own"
  bad_generator      | "expected a line like \"Generator: continuous 5000, surge 6500\""
  bad_appliance      | "expected a line like \"Fridge: running 700, starting 2200, compressor\""
  bad_ending         | "an appliance's line has to end with \"compressor\", \"no compressor\" or \"no compressor, restarted by hand\", after a comma. Only \", must stay on\" may follow that, once"
  marked_compressor  | "a compressor's restarts are already counted, so leave out \", restarted by hand\""
  compressor_in_name | "the name says \"(compressor)\", but the line says \"no compressor\". The two disagree, so change the one that's wrong"
  mark_in_name       | "\"restarted by hand\" belongs at the end of the line, not in the name"
  stay_in_name       | "\"must stay on\" belongs at the end of the line, not in the name"
  bad_watts          | "write watts as a whole number, with only digits, like 1500"
  too_many_watts     | "this number is too large"
  low_surge          | "the surge limit can't be below the continuous limit"
  low_starting       | "starting watts can't be below running watts, since they include them"
  second_generator   | "the generator is already listed"
  repeated_name      | "this name is already listed, so give each appliance a name of its own"
  no_generator       | "there's no line like \"Generator: continuous 5000, surge 6500\""
}

// `line` counts from 1, and is none if no one line is at fault.
pub data Mistake { line: Int?, problem: Problem }

// A comment that has run into an appliance's line looks just like an appliance that's left out on
// purpose. So `comments_with_watts` has the numbers of those lines, for the owner to check.
pub data Reading { truck: Truck, comments_with_watts: List<Int> }

const hand_mark = "restarted by hand"
const stay_field = "must stay on"

type Entry = nothing | comment_with_watts | generator(Generator) | appliance(Appliance)

spec fn lines_in(contents: [u8]) -> [[u8]] {
  (contents.strip_prefix("\u{feff}") else contents).parts('\n')
}

spec fn is_kept(entry: Entry, generator: Generator?, appliances: [Appliance]) -> Bool {
  match entry {
    :appliance(listed) => appliances.has(listed)
    :generator(listed) => generator == listed
    :nothing | :comment_with_watts => true
  }
}

spec fn appliance_in(entry: Entry?) -> Appliance? {
  if entry is some(:appliance(listed)) { listed } else { none }
}

pub fn parse(contents: [u8]) -> Reading {
  // Each line is read once, in turn.
  claim before parse_line(next) { lines_in(contents).get(parse_line.calls.size) == next }
  claim if succeeds { parse_line.calls.size == lines_in(contents).size }

  // A mistake on any line refuses the whole file. Otherwise the truck has what each line lists.
  claim if succeeds { parse_line never failed Problem }
  claim if succeeds {
    every parse_line(_) returned listed {
      is_kept(listed, result.truck.generator, result.truck.appliances)
    }
  }

  // It has no other appliance, and none twice, so a truck is never refused for a load it hasn't
  // got.
  claim if succeeds {
    result.truck.appliances == parse_line.calls.filter_map(call => appliance_in(call.result))
  }

  var generator: Generator? = none
  var appliances = List<Appliance>(), names = Set<Text>()
  var comments_with_watts = List<Int>()
  without_byte_order_mark = contents.strip_prefix("\u{feff}") else contents
  for index, bytes in without_byte_order_mark.split('\n').list() {
    invariant every parse_line(_) returned listed { is_kept(listed, generator, appliances) }

    line = index + 1
    entry = parse_line(bytes) catch problem { fail Mistake { line, problem } }
    match entry {
      :nothing => {}
      :comment_with_watts => comments_with_watts.push(line)
      :generator(found) => {
        if generator is not none { fail Mistake { line, problem: :second_generator } }
        generator = found
      }
      :appliance(found) => {
        is_new = names.add(name_key(found.name))
        if not is_new { fail Mistake { line, problem: :repeated_name } }
        appliances.push(found)
      }
    }
  }

  truck = Truck {
    generator: generator else fail Mistake { line: none, problem: :no_generator },
    appliances,
  }

  Reading { truck, comments_with_watts }
}

fn parse_line(bytes: [u8]) -> Entry {
  text = bytes.utf8() else fail Problem.not_utf8
  typed = unicode.trim(text).replace("\t", " ")
  line = as_seen(typed).lower_ascii()  // All but the name itself is read from this.
  if may_be_crossed_out(line) { fail Problem.crossed_out }

  // This covers comments too. An editor may show a lone CR as a line break, and the appliance after
  // it would be lost in the comment.
  if typed.chars.any(char => char.is_unsafe_to_print()) { fail Problem.control_character }

  if line.is_empty() or line == "#" { return :nothing }

  // A comment needs its space, so that "#2 fryer" is an appliance.
  if line.starts_with("# ") { return parse_comment(line) }

  // A name may have colons, so after a lost line break it would swallow the whole line before it.
  if seems_joined(line) { fail Problem.joined_lines }

  (heading, details) = line.cut_last(':')
  if has_comma_in_number(details else "") { fail Problem.bad_watts }

  fields = split_fields(details else "")
  if heading.trim() == "generator" { return :generator(parse_generator(fields)) }
  if heading.is_empty() { fail Problem.bad_appliance }

  // A name is kept as it was typed, since Persian words and emoji need their invisible joiners.
  appliance = parse_appliance(unicode.trim(typed.cut_last(':').0), fields)
  check_name(heading, appliance.has_compressor)
  :appliance(appliance)
}

fn parse_generator(fields: [Str]) -> Generator {
  [first, second] = fields else fail Problem.bad_generator
  continuous = parse_watts(first.strip_prefix("continuous ") else fail Problem.bad_generator)
  surge = parse_watts(second.strip_prefix("surge ") else fail Problem.bad_generator)
  if surge < continuous { fail Problem.low_surge }

  Generator { continuous, surge }
}

fn parse_appliance(name: Str, fields: [Str]) -> Appliance {
  if fields.size < 2 { fail Problem.bad_appliance }
  running = parse_watts(fields[0].strip_prefix("running ") else fail Problem.bad_appliance)
  starting = parse_watts(fields[1].strip_prefix("starting ") else fail Problem.bad_appliance)
  if starting < running { fail Problem.low_starting }

  Ending { before: kind, is_marked, must_stay_on } = split_ending(fields[2..])
  has_compressor = match kind {
    ["compressor"] => true
    ["no compressor"] => false
    else => fail Problem.bad_ending
  }

  if has_compressor and is_marked { fail Problem.marked_compressor }

  Appliance { name, running, starting, has_compressor, is_marked, must_stay_on }
}

// The optional fields at the end of an appliance's line, and the fields that come before them.
data Ending { before: [Str], is_marked: Bool, must_stay_on: Bool }

fn split_ending(fields: [Str]) -> Ending {
  (rest, must_stay_on) = cut_last_field(fields, stay_field)
  (before, is_marked) = cut_last_field(rest, hand_mark)
  Ending { before, is_marked, must_stay_on }
}

// Takes `wanted` off the end, and says whether it was there.
fn cut_last_field(fields: [Str], wanted: Str) -> ([Str], Bool) {
  is_there = fields.last() is some(last) and last == wanted
  (if is_there { fields[..fields.size - 1] } else { fields }, is_there)
}

fn split_fields(details: Str) -> List<Str> { details.split(',').map(field => field.trim()) }

fn parse_watts(digits: Str) -> Watts {
  if digits.is_empty() or not digits.bytes.all(byte => byte.is_digit()) { fail Problem.bad_watts }
  digits.parse_digits(10) else fail Problem.too_many_watts
}

// The comma in "1,500" would start a new field, and get a confusing message.
fn has_comma_in_number(details: Str) -> Bool {
  for at in 1..details.size - 1 {
    if details[at - 1].is_digit() and details[at] == ',' and details[at + 1].is_digit() {
      return true
    }
  }

  false
}

// Refuses a name that seems to say what only a field can.
fn check_name(heading: Str, has_compressor: Bool) {
  if heading.contains("(compressor)") and not has_compressor { fail Problem.compressor_in_name }
  if heading.contains(hand_mark) { fail Problem.mark_in_name }
  if heading.contains(stay_field) { fail Problem.stay_in_name }
}

// Whether the line begins with a mark that could be meant for a comment, or be part of a name.
fn may_be_crossed_out(line: Str) -> Bool {
  match line.bytes {
    ['#', next, ..] => next != ' ' and not next.is_digit()
    else => line.starts_with("//")
  }
}

fn parse_comment(line: Str) -> Entry {
  // A line that's left out has run into an appliance that isn't.
  if seems_joined(line) and ends_like_appliance(line) { fail Problem.joined_lines }

  if seems_to_give_watts(line) { :comment_with_watts } else { :nothing }
}

fn ends_like_appliance(line: Str) -> Bool {
  fields = split_fields(line)
  split_ending(fields).before.last() is some(kind) and kind.ends_with("compressor")
}
