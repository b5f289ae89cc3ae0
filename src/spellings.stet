// Which spellings are the same word, and what a spelling's case is.
import unicode
import ./invisibles { map_visible, trim_spacing, without_invisibles }

// Spellings match whatever their case, their kind of apostrophe or hyphen, or the way that an
// accent was typed. Invisible characters, such as soft hyphens, are dropped.
pub fn key(spelling: Str) -> Text {
  if spelling.is_ascii() { return spelling.lower_ascii() }
  without_second_dots(unicode.lower(map_visible(spelling, plain_mark)))
}

// Two dictionary forms are one word if this is the same for both. Unlike a key, it keeps the case.
pub fn as_seen(word: Str) -> Text { unicode.nfc(trim_spacing(without_invisibles(word))) }

// The Turkish İ is lowered to an i with a second dot. None may be left, since a learned word is
// looked up by its key, and so a key has to be its own key.
fn without_second_dots(take text: Text) -> Text {
  loop {
    text = unicode.nfc(text.replace("i\u{307}", "i"))
    if not text.contains("i\u{307}") { return text }
  }
}

// Returns the apostrophe or the hyphen that a keyboard has, in place of another kind.
table plain_mark(char: Char) -> Char {
  '’'                      => '\''
  '\u{2010}' or '\u{2011}' => '-'
  else                     => char
}

pub fn with_plain_marks(text: Str) -> Text {
  if text.chars.all(char => plain_mark(char) == char) { return text }
  var plain = ""
  for char in text.chars { plain.push_char(plain_mark(char)) }
  plain
}

pub fn is_capitalized(spelling: Str) -> Bool {
  spelling.chars.first() is some(first) and unicode.is_upper(first)
}

// Says that a word could have had a capital, and has none. Many scripts have no capitals, and
// Georgian doesn't begin words with them, so a letter counts only if it has a title case.
pub fn is_in_lower_case(spelling: Str) -> Bool {
  claim if is_capitalized(spelling) { not result }

  not spelling.chars.any(char => unicode.is_upper(char))
    and spelling.chars.any(char => unicode.title_char(char) != char)
}
