// Whether two words are in one sentence, so that the second one's capital isn't just a sentence's.
// NOTES.md gives the rule in a tutor's words.
import unicode
import ./characters { continues_word, is_apostrophe, starts_word }
import ./invisibles { without_invisibles }
import ./spans { Span }
import ./spellings { with_plain_marks }

// Says whether the text between two words leaves no doubt that they're in one sentence. A quotation
// mark, a dash or a new line may begin another.
pub fn continues_sentence(text: Str, before: Span, after: Span) -> Bool {
  between = without_invisibles(text[before.end..after.start])
  previous = without_invisibles(before.in_text(text))

  // A listed form's closing mark may end the sentence too, as in "at 6 p.m. Owls", so it's judged
  // as a part of the gap. But no sentence begins with a comma, so in "p.m., Nora" it ended none.
  gap = if between.starts_with(",") { between } else { "{closing_marks(previous)}{between}" }

  // Any kind of hyphen joins two words if it's all that's between them, as in "Jean-Luc". With
  // anything else there, it may be a dash.
  if with_plain_marks(gap) == "-" { return true }

  // Greek's question mark is a semicolon.
  is_greek = after.in_text(text).chars.first() is some(first) and unicode.script(first) is :greek
  chars = gap.char_list()
  for at, char in chars {
    goes_on = char is ',' | '&' | '(' | ')' | '_'
      or (char == ';' and not is_greek)
      or unicode.category(char) is :space_separator
      or is_in_number(chars, at)
    if not goes_on { return false }
  }

  true
}

// Says that a character between two words is a part of a number, such as "9:30" or "'90s". Any
// letter there is, or it would have been in a word.
fn is_in_number(gap: [Char], at: Size) -> Bool {
  (previous, next) = (gap.get(at - 1) else ' ', gap.get(at + 1) else ' ')
  match gap[at] {
    '.' | ':' | '/' => unicode.is_digit(previous) and unicode.is_digit(next)
    mark if is_apostrophe(mark) =>
      unicode.is_digit(next) or (continues_word(previous) and starts_word(next))
    char => continues_word(char) or unicode.category(char) is :other_number
  }
}

// Returns the punctuation at the end of a listed form that may also be the sentence's. The full
// stop of "p.m." may be, but a form with a capital, such as "Mr.", has its stop to itself, as "C++"
// and "C#" have their signs.
fn closing_marks(spelling: Str) -> Str {
  if spelling.ends_with(".") and spelling.chars.any(char => unicode.is_upper(char)) { return "" }
  unicode.split_suffix_where(
    spelling,
    char => not continues_word(char) and not is_apostrophe(char) and not is_sign(char),
  ).1
}

fn is_sign(char: Char) -> Bool {
  char is '#' | '%' or unicode.category(char) is :math_symbol | :currency_symbol | :other_symbol
}
