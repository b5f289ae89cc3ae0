// Splits a text into words. Unicode's own word boundaries won't do, since they take "_so_" and
// "end.Then" for single words, and can't ask the table about "well-known".
part proofs/splitting

import unicode
import ./characters { is_apostrophe, starts_word }
import ./invisibles
import ./lexicon { Lexicon }
import ./names { NameList, without_possessive }
import ./spans {
  Span, are_in_order, around, compounds, cover, is_digit_at, is_letter_at, is_unbroken, is_word,
  widest_end, widest_start,
}
import ./spellings { is_capitalized, is_in_lower_case }

// Says that a digit comes before this place, or is at it, with no space or hyphen in between.
spec fn follows_digit(text: [u8], at: Int) -> Bool {
  any start in 0..=at { is_digit_at(text, start) and is_unbroken(text, start, at) }
}

fn apostrophes(text: Str, within: Span) -> List<Span> {
  claim every mark in result { within.start <= mark.start < mark.end <= within.end }

  var found = List<Span>()
  for (at, char) in unicode.char_indices(within.in_text(text)) {
    start = within.start + at
    if is_apostrophe(char) { found.push(Span { start, end: start + char.utf8_size() }) }
  }

  found
}

// One of a text's compounds, while it's being split. `outer` also has any apostrophe that stands
// directly before or after it. No other compound can have that one, since it would join the two.
type Compound {
  text: Str,
  whole: Span,
  outer: Span,
  lexicon: read Lexicon,
  name_list: read NameList,
}
  claim @outer.start <= @whole.start <= @whole.end <= @outer.end and @whole.end <= @text.size

fn Compound.new(text: Str, whole: Span, lexicon: Lexicon, name_list: NameList) -> Compound {
  proved require whole.start <= whole.end <= text.size

  claim result.text == text and result.whole == whole
  claim widest_start(text, whole.start) <= result.outer.start <= whole.start
  claim whole.end <= result.outer.end <= widest_end(text, whole.end)

  var outer = whole
  for mark in ["'", "’"] {
    // An apostrophe doesn't make a word of a number, such as "'90s".
    if text[..whole.start].ends_with(mark) and is_word(whole.in_text(text)) {
      outer.start -= mark.size
    }

    if text[whole.end..].starts_with(mark) { outer.end += mark.size }
  }

  Compound { text, whole, outer, lexicon, name_list }
}

// Returns a piece of the compound as the table lists it, if it does. At the compound's edge, it
// takes the apostrophe there if the table has it with that, as in "po'" and "'em".
fn Compound.listed(self, piece: Span) -> Span? {
  claim if result is some(form) { @widens(piece, form) }

  start = if piece.start == @whole.start { @outer.start } else { piece.start }
  end = if piece.end == @whole.end { @outer.end } else { piece.end }
  for form in [Span { start, end }, Span { ..piece, end }, Span { ..piece, start }] {
    if form != piece and @lexicon.has(form.in_text(@text)) { return form }
  }

  if @lexicon.has(piece.in_text(@text)) { piece } else { none }
}

fn Compound.is_listed(self, piece: Span) -> Bool { @listed(piece) is not none }

// Splits off each beginning such as "l'" and each ending such as "'s" that the table lists. "Lil's"
// may be a name, so it isn't split into "Lil'" and "s", and a listed "O'Brien" isn't split at all.
fn Compound.split_at_apostrophe(self, part: Span) -> List<Span> {
  claim if part.start <= part.end { are_pieces_of(result, part) }

  if @is_listed(part) { return [part] }
  spelling = part.in_text(@text)
  name = without_possessive(spelling)
  name_end = part.start + name.size
  for mark in apostrophes(@text, part) {
    if mark.start < name_end
        and not is_in_lower_case(name)
        and @name_list.makes_name(name, @lexicon) {
      continue
    }

    may_end_name = mark.start == name_end and is_capitalized(spelling)
    cut = if not may_end_name and @is_listed(Span { ..part, end: mark.end }) {
      mark.end
    } else if @is_listed(Span { ..part, start: mark.start }) {
      mark.start
    } else {
      continue
    }

    return @split_at_apostrophe(Span { ..part, end: cut })
      + @split_at_apostrophe(Span { ..part, start: cut })
  }

  [part]
}

fn Compound.split(self) -> List<Span> {
  claim are_in_order(result)
  claim every word in result { @outer.start <= word.start and word.end <= @outer.end }
  claim every at in @whole.start..@whole.end {
    cover(result, at) or any start in @whole.start..=at { is_digit_at(@text, start) }
  }

  pieces = @split_at_apostrophe(@whole)
  words = pieces.filter(piece => is_word(piece.in_text(@text)))

  words.map(word => @listed(word) else word)
}

// Returns the words of a text in which all punctuation but an apostrophe comes between words.
fn plain_words(text: Str, lexicon: Lexicon, name_list: NameList) -> List<Span> {
  claim are_in_order(result) and every word in result { word.end <= text.size }
  claim every at in 0..text.size {
    if is_letter_at(text, at) { cover(result, at) or follows_digit(text, at) }
  }

  var words = List<Span>()
  wholes = compounds(text)
  for index, whole in wholes {
    invariant every word in words {
      index > 0 and word.end <= widest_end(text, wholes[index - 1].end)
    }

    invariant every done in wholes[..index] {
      every at in done.start..done.end { cover(words, at) or follows_digit(text, at) }
    }

    compound = Compound.new(text, whole, lexicon, name_list)
    if compound.outer == whole and whole.in_text(text).bytes.all(byte => byte.is_letter()) {
      words.push(whole)
    } else {
      words.append(compound.split())
    }
  }

  words
}

// Says that a listed form may begin or end where it does, inside one of the text's compounds.
// What's beside it there has to keep the apostrophe, as a listed beginning or ending does.
fn stands_apart(
  form: Span,
  text: Str,
  wholes: [Span],
  lexicon: Lexicon,
  name_list: NameList,
) -> Bool {
  spelling = form.in_text(text)
  if around(wholes, form.start) is some(whole) {
    before = text[whole.start..form.start]

    // After a number, "6p.m." has a word, but "1st." has no "st.".
    may_begin = if ends_with_digit(before) {
      compounds(spelling).size > 1
    } else {
      plain_words(before, lexicon, name_list).last()?.end == before.size
    }

    if not may_begin { return false }
  }

  whole = around(wholes, form.end) else return true
  after = text[form.end..whole.end]
  splits_number =
    ends_with_digit(spelling) and after.chars.first() is some(next) and starts_word(next)
  not splits_number and plain_words(after, lexicon, name_list).first()?.start == 0
}

fn ends_with_digit(text: Str) -> Bool {
  invisibles.last_visible(text) is some(last) and unicode.is_digit(last)
}

// Returns the listed forms that aren't plain words. Where they overlap, the first is taken, and of
// two that begin together, the longer.
fn punctuated_words(text: Str, lexicon: Lexicon, name_list: NameList) -> List<Span> {
  claim are_in_order(result) and every form in result { form.end <= text.size }

  candidates = lexicon.punctuated_forms_in(text)
  if candidates.is_empty() { return [] }
  wholes = compounds(text)
  var found = List<Span>()
  for form in candidates {
    is_free = (found.last()?.end else 0) <= form.start
    if is_free and stands_apart(form, text, wholes, lexicon, name_list) { found.push(form) }
  }

  found
}

// Returns the words in order: the listed forms that have punctuation, and the plain words between.
pub fn find_words(text: Str, lexicon: Lexicon, name_list: NameList) -> List<Span> {
  // No letter is counted twice.
  claim are_in_order(result) and every word in result { word.end <= text.size }

  // No letter is lost, unless it's part of a number such as "3rd".
  claim every at in 0..text.size {
    if is_letter_at(text, at) { cover(result, at) or follows_digit(text, at) }
  }

  var words = List<Span>(), done: Size = 0
  punctuated = punctuated_words(text, lexicon, name_list)
  for index, form in punctuated {
    invariant done == if index == 0 { 0 } else { punctuated[index - 1].end }
    invariant are_in_order(words) and every word in words { word.end <= done }
    invariant every at in 0..done {
      if is_letter_at(text, at) { cover(words, at) or follows_digit(text, at) }
    }

    words.append(plain_words_in(text, Span { start: done, end: form.start }, lexicon, name_list))
    words.push(form)
    done = form.end
  }

  words.append(plain_words_in(text, Span { start: done, end: text.size }, lexicon, name_list))
  words
}

fn plain_words_in(text: Str, within: Span, lexicon: Lexicon, name_list: NameList) -> List<Span> {
  claim are_in_order(result)
  claim every word in result { within.start <= word.start and word.end <= within.end }
  claim every at in within.start..within.end {
    if is_letter_at(text, at) { cover(result, at) or follows_digit(text, at) }
  }

  part = within.in_text(text)
  found = plain_words(part, lexicon, name_list)
  words = found.map(word => Span { start: within.start + word.start, end: within.start + word.end })
  prove every at in within.start..within.end {
    if is_letter_at(text, at) { cover(words, at) or follows_digit(text, at) }
  } by {
    reads_alike(text, within, at)
  }

  words
}
