// Finds where the words are in a text. Unicode's own word boundaries won't do, since they take
// "_so_" and "end.Then" for single words, and can't ask the table about "well-known".
import unicode
import ./lexicon { Lexicon, is_apostrophe, is_capitalized, without_possessive }

// A range of bytes in a text.
pub data Span { start: Size, end: Size }

pub fn Span.in_text(self, text: Str) -> Str { text[@start..@end] }

const zero_width_space = '\u{200b}'

fn starts_word(char: Char) -> Bool { unicode.is_letter(char) or unicode.is_digit(char) }

fn continues_word(char: Char) -> Bool {
  starts_word(char)
    or unicode.category(char) is :nonspacing_mark | :spacing_mark
    or (unicode.is_default_ignorable(char) and char != zero_width_space)
}

// Returns the runs of letters and digits, which single hyphens and apostrophes may join.
fn compounds(text: Str) -> List<Span> {
  var found = List<Span>()
  for (at, char) in unicode.char_indices(text) {
    end = at + char.utf8_size()
    if edit found.last() is some(last) {
      is_adjacent = last.end == at and continues_word(char)
      if is_adjacent or (text[last.end..at] is "-" | "'" | "’" and starts_word(char)) {
        last.end = end
        continue
      }
    }

    if starts_word(char) { found.push(Span { start: at, end }) }
  }

  found
}

// Numbers, such as "12" and "3rd", aren't words.
fn is_word(spelling: Str) -> Bool {
  spelling.chars.first() is some(first) and not unicode.is_digit(first)
}

fn apostrophes(text: Str, within: Span) -> List<Span> {
  var found = List<Span>()
  for (at, char) in unicode.char_indices(within.in_text(text)) {
    start = within.start + at
    if is_apostrophe(char) { found.push(Span { start, end: start + char.utf8_size() }) }
  }

  found
}

// One of a text's compounds, while it's being split. `outer` also has any apostrophe that stands
// directly before or after it. No other compound can have that one, since it would join the two.
type Compound { text: Str, whole: Span, outer: Span, lexicon: read Lexicon }

fn Compound.new(text: Str, whole: Span, lexicon: Lexicon) -> Compound {
  var outer = whole
  for mark in ["'", "’"] {
    // An apostrophe doesn't make a word of a number, such as "'90s".
    if text[..whole.start].ends_with(mark) and is_word(whole.in_text(text)) {
      outer.start -= mark.size
    }

    if text[whole.end..].starts_with(mark) { outer.end += mark.size }
  }

  Compound { text, whole, outer, lexicon }
}

// Returns a piece of the compound as the table lists it, if it does. At the compound's edge, it
// takes the apostrophe there if the table has it with that, as in "po'" and "'em".
fn Compound.listed(self, piece: Span) -> Span? {
  start = if piece.start == @whole.start { @outer.start } else { piece.start }
  end = if piece.end == @whole.end { @outer.end } else { piece.end }
  for form in [Span { start, end }, Span { ..piece, end }, Span { ..piece, start }] {
    if form != piece and @lexicon.has(form.in_text(@text)) { return form }
  }

  if @lexicon.has(piece.in_text(@text)) { piece } else { none }
}

fn Compound.is_listed(self, piece: Span) -> Bool { @listed(piece) is not none }

// Splits off a beginning such as "l'" or an ending such as "'s", if the table lists it. "Lil's" may
// be a name, so it isn't split into "Lil'" and "s", and a listed "O'Brien" isn't split at all.
fn Compound.split_at_apostrophe(self, part: Span) -> List<Span> {
  if @is_listed(part) { return [part] }
  spelling = part.in_text(@text)
  name = without_possessive(spelling)
  name_end = part.start + name.size
  for mark in apostrophes(@text, part) {
    if mark.start < name_end and is_capitalized(name) and @lexicon.lists_name(name) { continue }
    may_end_name = mark.start == name_end and is_capitalized(spelling)
    cut = if not may_end_name and @is_listed(Span { ..part, end: mark.end }) {
      mark.end
    } else if @is_listed(Span { ..part, start: mark.start }) {
      mark.start
    } else {
      continue
    }

    return [Span { ..part, end: cut }, Span { ..part, start: cut }]
  }

  [part]
}

// Looks for a listed form with hyphens in what's left once a listed beginning, a listed ending or
// both are split off, as in "l'après-midi".
fn Compound.listed_middle(self, parts: [Span]) -> Span? {
  [first, .., last] = parts else return none
  var starts: List<Size> = [first.start], ends: List<Size> = [last.end]
  for mark in apostrophes(@text, first) {
    if @is_listed(Span { ..first, end: mark.end }) { starts.push(mark.end) }
  }

  for mark in apostrophes(@text, last) {
    if @is_listed(Span { ..last, start: mark.start }) { ends.push(mark.start) }
  }

  for end in ends {
    for start in starts {
      if @is_listed(Span { start, end }) { return Span { start, end } }
    }
  }

  none
}

fn Compound.split(self) -> List<Span> {
  var parts = List<Span>(), start = @whole.start
  for part in @whole.in_text(@text).split('-') {
    parts.push(Span { start, end: start + part.size })
    start += part.size + 1
  }

  middle = @listed_middle(parts)
  pieces: List<Span> = if middle is some(rest) {
    [Span { ..@whole, end: rest.start }, rest, Span { ..@whole, start: rest.end }]
  } else {
    parts.flat_map(part => @split_at_apostrophe(part))
  }

  // The middle is a word even if it begins with a digit, or "20-something's" would lose one.
  words = pieces.filter(piece => middle == piece or is_word(piece.in_text(@text)))
  words.map(word => @listed(word) else word)
}

// Returns the words in order. A compound is one word if the table lists it, and otherwise its parts
// are.
pub fn find_words(text: Str, lexicon: Lexicon) -> List<Span> {
  var words = List<Span>()
  for whole in compounds(text) {
    compound = Compound.new(text, whole, lexicon)
    spelling = whole.in_text(text)
    if compound.outer == whole and spelling.bytes.all(byte => byte.is_letter()) {
      words.push(whole)
    } else if compound.listed(whole) is some(form) {
      if is_word(spelling) { words.push(form) }
    } else {
      words.append(compound.split())
    }
  }

  words
}
