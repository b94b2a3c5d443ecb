// Which ways of typing a line or a name count as the same.
import unicode

const dot_above: Char = '\u{307}'

// The text as its owner sees it: with no invisible characters, and one plain space between words.
pub fn as_seen(text: Str) -> Text {
  var visible = ""
  for char in text.chars {
    if not unicode.is_default_ignorable(char) { visible.push_char(char) }
  }

  unicode.words(visible).join(" ")
}

// Two names are the same if their keys are. Turkish pairs I with ı and İ with i, so all four are
// one letter here. Unicode's own key keeps ı apart, and turns İ into an i and a separate dot.
pub fn name_key(name: Str) -> Text {
  folded = unicode.name_key(as_seen(name))
  if folded.is_ascii() { return folded }

  var key = "", is_on_i = false
  for char in unicode.nfd(folded).replace("ı", "i").chars {
    if is_on_i and char == dot_above { continue }
    is_on_i = char == 'i' or (is_on_i and goes_before_dot(char))
    key.push_char(char)
  }

  key
}

// Whether it's an accent that Unicode puts between a letter and its dot, as it does those below.
fn goes_before_dot(char: Char) -> Bool { unicode.nfd("{dot_above}{char}") == "{char}{dot_above}" }
