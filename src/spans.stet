// Finds where the words are in a text. Unicode's own word boundaries won't do, since they take
// "_so_" and "end.Then" for single words, and can't ask the table about "well-known".
import unicode
import ./lexicon { Lexicon, is_apostrophe }

// A range of bytes in a text.
pub data Span { start: Size, end: Size }

pub fn Span.in_text(self, text: Str) -> Str { text[@start..@end] }

const zero_width_space = '\u{200b}'

fn starts_word(char: Char) -> Bool { unicode.is_letter(char) or unicode.is_digit(char) }

fn continues_word(char: Char) -> Bool {
  starts_word(char)
    or unicode.category(char) is :nonspacing_mark | :spacing_mark
    or (unicode.is_default_ignorable(char) and char != zero_width_space)
}

// Returns the runs of letters and digits, which single hyphens and apostrophes may join.
fn compounds(text: Str) -> List<Span> {
  var found = List<Span>()
  for (at, char) in unicode.char_indices(text) {
    end = at + char.utf8_size()
    if edit found.last() is some(last) {
      is_adjacent = last.end == at and continues_word(char)
      if is_adjacent or (text[last.end..at] is "-" | "'" | "’" and starts_word(char)) {
        last.end = end
        continue
      }
    }

    if starts_word(char) { found.push(Span { start: at, end }) }
  }

  found
}

// Numbers, such as "12" and "3rd", aren't words.
fn is_word(spelling: Str) -> Bool {
  spelling.chars.first() is some(first) and not unicode.is_digit(first)
}

fn apostrophes(text: Str, within: Span) -> List<Span> {
  var found = List<Span>()
  for (at, char) in unicode.char_indices(within.in_text(text)) {
    start = within.start + at
    if is_apostrophe(char) { found.push(Span { start, end: start + char.utf8_size() }) }
  }

  found
}

// One of a text's compounds, while it's being split.
type Compound { text: Str, whole: Span, lexicon: read Lexicon }

fn Compound.is_listed(self, piece: Span) -> Bool { @lexicon.has(piece.in_text(@text)) }

// Splits off a beginning such as "l'" or an ending such as "'s", if the table lists it.
fn Compound.split_at_apostrophe(self, part: Span) -> List<Span> {
  if @is_listed(part) { return [part] }
  for mark in apostrophes(@text, part) {
    cut = if @is_listed(Span { ..part, end: mark.end }) {
      mark.end
    } else if @is_listed(Span { ..part, start: mark.start }) {
      mark.start
    } else {
      continue
    }

    return [Span { ..part, end: cut }, Span { ..part, start: cut }]
  }

  [part]
}

// Looks for a listed form with hyphens in what's left once a listed beginning, a listed ending or
// both are split off, as in "l'après-midi".
fn Compound.listed_middle(self, parts: [Span]) -> Span? {
  [first, .., last] = parts else return none
  starts =
    apostrophes(@text, first).map(mark => mark.end).filter(end => @is_listed(Span { ..first, end }))
  ends = apostrophes(@text, last)
    .map(mark => mark.start)
    .filter(start => @is_listed(Span { ..last, start }))
  for end in [last.end] + ends {
    for start in [first.start] + starts {
      if @is_listed(Span { start, end }) { return Span { start, end } }
    }
  }

  none
}

fn Compound.split(self) -> List<Span> {
  var parts = List<Span>(), start = @whole.start
  for part in @whole.in_text(@text).split('-') {
    parts.push(Span { start, end: start + part.size })
    start += part.size + 1
  }

  // The middle is a word even if it begins with a digit, or "20-something's" would lose one.
  if @listed_middle(parts) is some(middle) {
    pieces: List<Span> = [
      Span { ..@whole, end: middle.start },
      middle,
      Span { ..@whole, start: middle.end },
    ]
    return pieces.filter(piece => piece == middle or is_word(piece.in_text(@text)))
  }

  parts.flat_map(part => @split_at_apostrophe(part)).filter(piece => is_word(piece.in_text(@text)))
}

// Returns the words in order. A compound is one word if the table lists it, and otherwise its parts
// are.
pub fn find_words(text: Str, lexicon: Lexicon) -> List<Span> {
  var words = List<Span>()
  for whole in compounds(text) {
    compound = Compound { text, whole, lexicon }
    spelling = whole.in_text(text)
    if spelling.bytes.all(byte => byte.is_letter()) or compound.is_listed(whole) {
      if is_word(spelling) { words.push(whole) }
    } else {
      words.append(compound.split())
    }
  }

  words
}
