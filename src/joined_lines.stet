// Guesses whether a line break has been lost. A name or a comment can have almost any text, so it
// could swallow another line, whose load would then go uncounted. Each function takes
// text in lower case, with one plain space between words.
import unicode

const field_separators = ascii_set(":,")

// Whether the line gives watts before its last colon as well as after it.
pub fn seems_joined(line: Str) -> Bool {
  (heading, some(details)) = line.cut_last(':') else return false
  seems_to_give_watts(heading) and starts_with_watts(details)
}

// Whether a name or a comment seems to have the watts of a generator's or an appliance's line.
pub fn seems_to_give_watts(text: Str) -> Bool {
  has_well_formed_field(text) or has_scattered_figures(text)
}

// Whether the text has a field like "running 400", after a colon or a comma.
fn has_well_formed_field(text: Str) -> Bool {
  (_, some(fields)) = text.cut_in(field_separators) else return false
  fields.split_in(field_separators).any(field => starts_with_watts(field))
}

fn starts_with_watts(field: Str) -> Bool {
  (keyword, some(amount)) = field.trim().cut(' ') else return false
  first = amount.get(0) else return false
  first.is_digit() and keyword is "running" | "starting" | "continuous" | "surge"
}

// Whether the text has both keywords of a line and two numbers, however they're set out. One of
// each isn't enough, since a name like "Surge 3000 blender" has that.
fn has_scattered_figures(text: Str) -> Bool {
  has_keywords = (text.contains("running") and text.contains("starting"))
    or (text.contains("continuous") and text.contains("surge"))
  has_keywords and count_numbers(text) >= 2
}

fn count_numbers(text: Str) -> Int {
  unicode.split_where(text, char => not char.is_digit()).count(digits => not digits.is_empty())
}
