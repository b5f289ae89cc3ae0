// Finds where the words are in a text. Unicode's own word boundaries won't do, since they take
// "_so_" and "end.Then" for single words, and can't ask the table about "well-known".
import unicode
import ./lexicon { Lexicon, is_apostrophe }

// A range of bytes in a text.
pub data Span { start: Size, end: Size }

pub fn Span.in_text(self, text: Str) -> Str { text[@start..@end] }

const zero_width_space = '\u{200b}'

fn starts_word(char: Char) -> Bool { unicode.is_letter(char) or unicode.is_digit(char) }

fn continues_word(char: Char) -> Bool {
  starts_word(char)
    or unicode.category(char) is :nonspacing_mark | :spacing_mark
    or (unicode.is_default_ignorable(char) and char != zero_width_space)
}

// Returns the runs of letters and digits, which single hyphens and apostrophes may join.
fn compounds(text: Str) -> List<Span> {
  var found = List<Span>()
  for (at, char) in unicode.char_indices(text) {
    end = at + char.utf8_size()
    if edit found.last() is some(last) {
      is_adjacent = last.end == at and continues_word(char)
      if is_adjacent or (text[last.end..at] is "-" | "'" | "’" and starts_word(char)) {
        last.end = end
        continue
      }
    }

    if starts_word(char) { found.push(Span { start: at, end }) }
  }

  found
}

// Splits off a beginning such as "l'" or an ending such as "'s", if the table lists it.
fn split_at_apostrophe(text: Str, whole: Span, lexicon: Lexicon) -> List<Span> {
  word = whole.in_text(text)
  if lexicon.has(word) { return [whole] }
  for (at, char) in unicode.char_indices(word) {
    if not is_apostrophe(char) { continue }
    after = at + char.utf8_size()
    cut = if lexicon.has(word[..after]) {
      after
    } else if lexicon.has(word[at..]) {
      at
    } else {
      continue
    }

    return [Span { ..whole, end: whole.start + cut }, Span { ..whole, start: whole.start + cut }]
  }

  [whole]
}

// Returns the words in order. A compound is one word if the table lists it, and otherwise its parts
// are. Numbers, such as "12" and "3rd", aren't words.
pub fn find_words(text: Str, lexicon: Lexicon) -> List<Span> {
  var words = List<Span>()
  for compound in compounds(text) {
    spelling = compound.in_text(text)
    if spelling.bytes.all(byte => byte.is_letter()) or lexicon.has(spelling) {
      words.push(compound)
      continue
    }

    var start = compound.start
    for part in spelling.split('-') {
      words.append(split_at_apostrophe(text, Span { start, end: start + part.size }, lexicon))
      start += part.size + 1
    }
  }

  words.filter(
    word => word.in_text(text).chars.first() is some(first) and not unicode.is_digit(first)
  )
}
