// Finds where the words are in a text. Unicode's own word boundaries won't do, since they take
// "_so_" and "end.Then" for single words, and can't ask the table about "well-known".
part proofs/spans

import unicode
import ./lexicon { Lexicon, is_apostrophe, is_capitalized, is_in_lower_case, without_possessive }

// A range of bytes in a text.
pub data Span { start: Size, end: Size }

pub fn Span.in_text(self, text: Str) -> Str { text[@start..@end] }

// Says that no span is empty, and that each ends before the next begins.
pub spec fn are_in_order(spans: [Span]) -> Bool {
  (every span in spans { span.start < span.end }) and every later in 0..spans.size {
    every earlier in 0..later { spans[earlier].end <= spans[later].start }
  }
}

spec fn cover(spans: [Span], at: Int) -> Bool { spans.any(span => span.start <= at < span.end) }

spec fn stands_at(text: [u8], at: Int, char: Char) -> Bool {
  0 <= at < text.size and utf8_whole(text, at) and utf8_point(text, at) == Int(char)
}

spec fn is_letter_at(text: [u8], at: Int) -> Bool {
  any char: Char { stands_at(text, at, char) and unicode.is_letter(char) }
}

spec fn is_digit_at(text: [u8], at: Int) -> Bool {
  any char: Char { stands_at(text, at, char) and unicode.is_digit(char) }
}

spec fn has_no_space(text: [u8], start: Int, end: Int) -> Bool {
  every at in start..end { text.get(at) != ' ' and text.get(at) != '\n' }
}

spec fn has_no_hyphen(text: [u8], start: Int, end: Int) -> Bool {
  every at in start..end { text.get(at) != '-' }
}

// Says that a digit comes before this place, or is at it, with no space or hyphen in between.
spec fn is_in_number(text: [u8], at: Int) -> Bool {
  any start in 0..=at {
    is_digit_at(text, start) and has_no_space(text, start, at) and has_no_hyphen(text, start, at)
  }
}

const zero_width_space = '\u{200b}'

pub fn is_space(char: Char) -> Bool { char.is_space() or char == zero_width_space }

pub fn starts_word(char: Char) -> Bool { unicode.is_letter(char) or unicode.is_digit(char) }

pub fn continues_word(char: Char) -> Bool {
  starts_word(char)
    or unicode.category(char) is :nonspacing_mark | :spacing_mark
    or (unicode.is_default_ignorable(char) and char != zero_width_space)
}

// Returns the runs of letters and digits, which single hyphens and apostrophes may join.
pub fn compounds(text: Str) -> List<Span> {
  claim every span in result {
    span.start < span.end <= text.size and has_no_space(text, span.start, span.end)
  }

  // No apostrophe is beside two of them.
  claim every later in 0..result.size {
    every earlier in 0..later {
      widest_end(text, result[earlier].end) <= widest_start(text, result[later].start)
    }
  }

  claim every at in 0..text.size {
    if is_letter_at(text, at) { cover(result, at) }
  }

  var found = List<Span>()
  for (at, char) in unicode.char_indices(text) {
    end = at + char.utf8_size()
    if edit found.last() is some(last) {
      is_adjacent = last.end == at and continues_word(char)
      if is_adjacent or (text[last.end..at] is "-" | "'" | "’" and starts_word(char)) {
        last.end = end
        continue
      }
    }

    if starts_word(char) { found.push(Span { start: at, end }) }
  }

  found
}

// Numbers, such as "12" and "3rd", aren't words.
fn is_word(spelling: Str) -> Bool {
  claim result == (not spelling.is_empty() and not is_digit_at(spelling, 0))

  spelling.chars.first() is some(first) and not unicode.is_digit(first)
}

fn apostrophes(text: Str, within: Span) -> List<Span> {
  claim every mark in result { within.start <= mark.start < mark.end <= within.end }

  var found = List<Span>()
  for (at, char) in unicode.char_indices(within.in_text(text)) {
    start = within.start + at
    if is_apostrophe(char) { found.push(Span { start, end: start + char.utf8_size() }) }
  }

  found
}

// One of a text's compounds, while it's being split. `outer` also has any apostrophe that stands
// directly before or after it. No other compound can have that one, since it would join the two.
type Compound { text: Str, whole: Span, outer: Span, lexicon: read Lexicon }
  claim @outer.start <= @whole.start <= @whole.end <= @outer.end and @whole.end <= @text.size

fn Compound.new(text: Str, whole: Span, lexicon: Lexicon) -> Compound {
  proved require whole.start <= whole.end <= text.size

  claim result.text == text and result.whole == whole
  claim widest_start(text, whole.start) <= result.outer.start <= whole.start
  claim whole.end <= result.outer.end <= widest_end(text, whole.end)

  var outer = whole
  for mark in ["'", "’"] {
    // An apostrophe doesn't make a word of a number, such as "'90s".
    if text[..whole.start].ends_with(mark) and is_word(whole.in_text(text)) {
      outer.start -= mark.size
    }

    if text[whole.end..].starts_with(mark) { outer.end += mark.size }
  }

  Compound { text, whole, outer, lexicon }
}

// Returns a piece of the compound as the table lists it, if it does. At the compound's edge, it
// takes the apostrophe there if the table has it with that, as in "po'" and "'em".
fn Compound.listed(self, piece: Span) -> Span? {
  claim if result is some(form) { @widens(piece, form) }

  start = if piece.start == @whole.start { @outer.start } else { piece.start }
  end = if piece.end == @whole.end { @outer.end } else { piece.end }
  for form in [Span { start, end }, Span { ..piece, end }, Span { ..piece, start }] {
    if form != piece and @lexicon.has(form.in_text(@text)) { return form }
  }

  if @lexicon.has(piece.in_text(@text)) { piece } else { none }
}

fn Compound.is_listed(self, piece: Span) -> Bool { @listed(piece) is not none }

// Splits off each beginning such as "l'" and each ending such as "'s" that the table lists. "Lil's"
// may be a name, so it isn't split into "Lil'" and "s", and a listed "O'Brien" isn't split at all.
fn Compound.split_at_apostrophe(self, part: Span) -> List<Span> {
  claim if part.start <= part.end { are_pieces_of(result, part, @text) }

  if @is_listed(part) { return [part] }
  spelling = part.in_text(@text)
  name = without_possessive(spelling)
  name_end = part.start + name.size
  for mark in apostrophes(@text, part) {
    if mark.start < name_end and not is_in_lower_case(name) and @lexicon.lists_name(name) {
      continue
    }

    may_end_name = mark.start == name_end and is_capitalized(spelling)
    cut = if not may_end_name and @is_listed(Span { ..part, end: mark.end }) {
      mark.end
    } else if @is_listed(Span { ..part, start: mark.start }) {
      mark.start
    } else {
      continue
    }

    return @split_at_apostrophe(Span { ..part, end: cut })
      + @split_at_apostrophe(Span { ..part, start: cut })
  }

  [part]
}

fn Compound.split_at_apostrophes(self, parts: [Span]) -> List<Span> {
  proved require are_pieces_of(parts, @whole, @text)

  claim are_pieces_of(result, @whole, @text)
  claim every piece in result {
    parts.any(part => part.start <= piece.start and piece.end <= part.end)
  }

  var pieces = List<Span>()
  for at, part in parts {
    invariant are_pieces_of(
      pieces,
      Span { ..@whole, end: if at == 0 { @whole.start } else { parts[at - 1].end } },
      @text,
    )

    pieces.append(@split_at_apostrophe(part))
  }

  pieces
}

// Looks for a listed form with hyphens in what's left once a listed beginning, a listed ending or
// both are split off, as in "l'après-midi".
fn Compound.listed_middle(self, parts: [Span]) -> Span? {
  proved require are_pieces_of(parts, @whole, @text)
  proved require every at in 1..parts.size { parts[at - 1].end < parts[at].start }

  claim if result is some(middle) { @whole.start <= middle.start < middle.end <= @whole.end }
  claim if result is some(middle) {
    parts.size > 1 and middle.start <= parts[0].end and parts[parts.size - 1].start <= middle.end
  }

  [first, .., last] = parts else return none
  var starts: List<Size> = [first.start], ends: List<Size> = [last.end]
  for mark in apostrophes(@text, first) {
    invariant every start in starts { first.start <= start <= first.end }

    if @is_listed(Span { ..first, end: mark.end }) { starts.push(mark.end) }
  }

  for mark in apostrophes(@text, last) {
    invariant every end in ends { last.start <= end <= last.end }

    if @is_listed(Span { ..last, start: mark.start }) { ends.push(mark.start) }
  }

  for end in ends {
    for start in starts {
      if @is_listed(Span { start, end }) { return Span { start, end } }
    }
  }

  none
}

fn Compound.split_at_hyphens(self) -> List<Span> {
  claim are_pieces_of(result, @whole, @text)
  claim every at in 1..result.size { result[at - 1].end < result[at].start }
  claim every part in result { has_no_hyphen(@text, part.start, part.end) }
  claim result.size > 0
    and result[0].start == @whole.start
    and result[result.size - 1].end == @whole.end

  var parts = List<Span>(), start = @whole.start
  for part in @whole.in_text(@text).split('-') {
    invariant _rest.remaining()
      == if start > @whole.end { [] } else { @text.bytes[start..@whole.end].parts('-') }
    invariant every earlier in parts {
      earlier.end < start and has_no_hyphen(@text, earlier.start, earlier.end)
    }

    invariant are_pieces_of(parts, Span { ..@whole, end: min(start, @whole.end) }, @text)

    parts.push(Span { start, end: start + part.size })
    start += part.size + 1
  }

  parts
}

fn Compound.split(self) -> List<Span> {
  claim are_in_order(result)
  claim every word in result { @outer.start <= word.start and word.end <= @outer.end }
  claim every at in @whole.start..@whole.end {
    @text.get(at) == '-' or cover(result, at) or any start in @whole.start..=at {
      is_digit_at(@text, start) and has_no_hyphen(@text, start, at)
    }
  }

  parts = @split_at_hyphens()
  middle = @listed_middle(parts)
  pieces: List<Span> = if middle is some(rest) {
    [Span { ..@whole, end: rest.start }, rest, Span { ..@whole, start: rest.end }]
  } else {
    @split_at_apostrophes(parts)
  }

  prove are_pieces_of(pieces, @whole, @text)

  // The middle is a word even if it begins with a digit, as "5-year-old" does.
  words = pieces.filter(piece => middle == piece or is_word(piece.in_text(@text)))
  prove every piece in pieces {
    words.has(piece) or piece.start == piece.end or is_digit_at(@text, piece.start)
  }

  words.map(word => @listed(word) else word)
}

// Returns the words in order. A compound is one word if the table lists it, and otherwise its parts
// are.
pub fn find_words(text: Str, lexicon: Lexicon) -> List<Span> {
  // No letter is counted twice.
  claim are_in_order(result) and every word in result { word.end <= text.size }

  // No letter is lost, unless it's part of a number such as "3rd".
  claim every at in 0..text.size {
    if is_letter_at(text, at) { cover(result, at) or is_in_number(text, at) }
  }

  var words = List<Span>()
  wholes = compounds(text)
  for index, whole in wholes {
    invariant every word in words {
      index > 0 and word.end <= widest_end(text, wholes[index - 1].end)
    }

    invariant every done in wholes[..index] {
      every at in done.start..done.end {
        text.get(at) == '-' or cover(words, at) or is_in_number(text, at)
      }
    }

    compound = Compound.new(text, whole, lexicon)
    spelling = whole.in_text(text)
    if compound.outer == whole and spelling.bytes.all(byte => byte.is_letter()) {
      words.push(whole)
    } else if is_word(spelling) and compound.listed(whole) is some(form) {
      words.push(form)
    } else {
      words.append(compound.split())
    }
  }

  words
}
