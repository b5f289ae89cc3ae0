// What makes a word a name. It's one if it's in a listed name that stands whole there
// (`in_whole_names`). Otherwise it's judged alone (`is_name_alone`), by the tutor's list and by
// what its story shows (`guess`).
import unicode
import ./cells
import ./characters { continues_word, is_apostrophe, starts_word }
import ./lexicon { Lexicon }
import ./phrases { Phrases }
import ./sentences { continues_sentence }
import ./spans { Span }
import ./spellings { is_capitalized, is_in_lower_case, key }

// The names that the tutor has listed.
pub type NameList {
  name_keys: Set<Text> = Set(),
  long_names: Phrases = Phrases.new(),  // Those that are more than one run of letters.
  word_keys: Set<Text> = Set(),         // Each word of each name, such as "van" and "gogh".
}

pub fn NameList.new() -> NameList { NameList {} }

// Only the punctuation between a name's words has to be in the story, so "Dr." lists "Dr". "Tom's"
// lists "Tom" too.
pub fn NameList.parse(text: Str, lexicon: Lexicon) -> NameList {
  var list = NameList {}
  for index, line in text.lines() {
    for name in cells.of_list(line, index + 1) {
      bare = without_outer_marks(name)
      for spelling in [name[..], bare, without_outer_marks(without_possessive(bare))] {
        list.add(spelling)
      }

      // After a full stop, the s of a possessive would be left as a word.
      if name.ends_with(".") and not lexicon.has("'s") { list.add("{name}'s") }

      for span in spans.compounds(name) {
        word = span.in_text(name)
        list.word_keys.extend([key(word), key(without_possessive(word))])
      }
    }
  }

  list
}

fn without_outer_marks(name: Str) -> Str {
  unicode.trim_where(name, char => not continues_word(char))
}

fn NameList.add(edit self, name: Str) {
  @name_keys.add(key(name))
  if not name.chars.all(continues_word) { @long_names.add(name) }
}

// Says that a word is listed as a name by itself. The name "Jan" takes the full stop that ends its
// sentence if the table has "Jan.".
pub fn NameList.has_alone(self, spelling: Str) -> Bool {
  form = key(spelling)
  @name_keys.has(form) or (form.strip_suffix(".") is some(name) and @name_keys.has(name))
}

// Says that the list makes a word a name even on its own. A word of a longer name is one only if
// neither the table nor the known words have it.
pub fn NameList.makes_name(self, spelling: Str, lexicon: Lexicon) -> Bool {
  claim if @has_alone(spelling) { result }

  @has_alone(spelling) or (@word_keys.has(key(spelling)) and not lexicon.has(spelling))
}

// Says that a spelling is this name with 's, in either kind of apostrophe.
spec fn is_possessive_of(spelling: [u8], name: [u8]) -> Bool {
  spelling == name + "'s".bytes or spelling == name + "’s".bytes
}

pub fn without_possessive(spelling: Str) -> Str {
  claim result.bytes.is_prefix_of(spelling.bytes)
  claim every name: Text {
    if is_possessive_of(spelling, name) { result == name }
  }

  // Nothing but an apostrophe and an s is ever taken off.
  claim result == spelling
    or (spelling[result.size..].strip_prefix("'") else spelling[result.size..].strip_prefix("’"))
        is some(ending)
      and key(ending) == "s"

  var head = spelling
  while head.next_back() is some(char) {
    invariant head.bytes.is_prefix_of(spelling.bytes)
    invariant every name: Text {
      if is_possessive_of(spelling, name) { head.size >= spelling.size - 1 }
    }

    if is_apostrophe(char) {
      return if key(spelling[head.size + char.utf8_size()..]) == "s" { head } else { spelling }
    }
  }

  spelling
}

// Returns the form that decides whether a word is a name, which is "Tom" for "Tom's". One that the
// table lists whole, such as "let's", is a word of its own.
pub fn judged_form(spelling: Str, lexicon: Lexicon) -> Str {
  claim result == spelling or result == without_possessive(spelling)
  claim every name: Text {
    if is_possessive_of(spelling, name) and not lexicon.has(spelling) { result == name }
  }

  bare = without_possessive(spelling)
  if bare.size < spelling.size and lexicon.has(spelling) { spelling } else { bare }
}

// Returns those of the text's words that are in a listed name that stands whole, such as both of
// "van Gogh". Two names may share a word.
pub fn in_whole_names(
  text: Str,
  words: [Span],
  lexicon: Lexicon,
  name_list: NameList,
) -> Set<Span> {
  var found = Set<Span>()
  names = name_list.long_names.find_all(text, may_have_spaces: true)
  if names.is_empty() { return found }
  wholes = spans.compounds(text)
  for name in names {
    if is_in_lower_case(without_possessive(name.in_text(text))) { continue }
    rest = words[words.partition_point(word => word.end <= name.start)..]
    its_words = rest[..rest.partition_point(word => word.start < name.end)]
    (some(first), some(last)) = (its_words.first(), its_words.last()) else continue

    // The first and the last word may reach beyond the name.
    (start, end) = (min(first.start, name.start), max(last.end, name.end))
    is_possessive = judged_form(text[name.start..end], lexicon) == name.in_text(text)
    if is_just_punctuation(text[start..name.start], name.start, wholes)
        and (is_possessive or is_just_punctuation(text[name.end..end], name.end, wholes)) {
      found.extend(its_words)
    }
  }

  found
}

// Says that what a word has beyond a name's edge is only punctuation, like the stop of "Jr.".
// An apostrophe that joins it to more letters is more than that, so "Madame d'Arc" doesn't have
// the name "Madame D".
fn is_just_punctuation(excess: Str, edge: Size, wholes: [Span]) -> Bool {
  excess.is_empty() or (not excess.chars.any(starts_word) and spans.around(wholes, edge) is none)
}

// Says that a word is a name whatever stands beside it, given the names that were guessed in its
// story.
pub fn is_name_alone(
  spelling: Str,
  lexicon: Lexicon,
  name_list: NameList,
  guessed: Set<Text>,
) -> Bool {
  // What the story shows about a name goes for each of its occurrences that has a capital.
  claim if is_capitalized(judged_form(spelling, lexicon))
      and guessed.has(key(judged_form(spelling, lexicon))) {
    result
  }

  name = judged_form(spelling, lexicon)
  if is_in_lower_case(name) { return false }
  name_list.makes_name(name, lexicon) or (is_capitalized(name) and guessed.has(key(name)))
}

// Returns the keys of the words that look like names. To set aside a real word would make the story
// look easier than it is, so a name has to be missing from the table, have a capital in the middle
// of a sentence, and never be in lower case.
pub fn guess(text: Str, found: [Span], lexicon: Lexicon) -> Set<Text> {
  claim every name_key in result {
    any at in 1..found.size { name_shown(text, found, at, lexicon) == name_key }
  }

  claim every span in found {
    name = judged_form(span.in_text(text), lexicon)
    if result.has(key(name)) { is_capitalized(name) and not lexicon.has(name) }
  }

  claim every at in 1..found.size {
    if name_shown(text, found, at, lexicon) is some(name_key) {
      result.has(name_key) or any span in found { name_ruled_out(text, span, lexicon) == name_key }
    }
  }

  var names = Set<Text>()
  for at in 1..found.size {
    invariant every earlier in 1..at {
      if name_shown(text, found, earlier, lexicon) is some(name_key) { names.has(name_key) }
    }

    if name_shown(text, found, at, lexicon) is some(name_key) { names.add(name_key) }
  }

  spec shown = names
  for span in found {
    invariant every name_key in shown {
      names.has(name_key) or any other in found { name_ruled_out(text, other, lexicon) == name_key }
    }

    if name_ruled_out(text, span, lexicon) is some(name_key) { _ = names.swap_remove(name_key) }
  }

  names
}

// Returns a word's key if it looks like a name here. One that's all capitals may just be a shout.
fn name_shown(text: Str, found: [Span], at: Int, lexicon: Lexicon) -> Text? {
  spelling = judged_form(found[at].in_text(text), lexicon)
  if not is_capitalized(spelling) { return none }
  stem = without_endings(spelling)
  looks_like_name = stem.chars.any(char => unicode.is_lower(char))
    and continues_sentence(text, found[at - 1], found[at])
    and not lexicon.has(spelling)
    and not lexicon.has(stem)
  if looks_like_name { key(spelling) } else { none }
}

// Returns "I" for "I'd've". What follows an apostrophe is an ending unless it has a capital, as in
// "O'Day".
fn without_endings(spelling: Str) -> Str {
  for (at, char) in unicode.char_indices(spelling) {
    if is_apostrophe(char) and not is_capitalized(spelling[at + char.utf8_size()..]) {
      return spelling[..at]
    }
  }

  spelling
}

// Returns a word's key if it has no capital here.
fn name_ruled_out(text: Str, span: Span, lexicon: Lexicon) -> Text? {
  spelling = judged_form(span.in_text(text), lexicon)
  if is_capitalized(spelling) { none } else { key(spelling) }
}
