// The table of word forms, which says what dictionary forms a word in a story can stand for.
import unicode
import ./cells { BadLine }
import ./characters { continues_word, is_apostrophe }
import ./invisibles { trim_spacing, without_invisibles }
import ./phrases { Phrases }
import ./spans { Span }
import ./spellings { as_seen, key }

// The dictionary forms that one spelling can stand for. Every occurrence shares the list.
pub type Meanings = Frozen<List<Text>>

pub type Lexicon {
  meanings_by_key: Map<Text, Meanings>,
  punctuated_forms: Phrases = Phrases.new(),
  // The names as they're listed, those of them that have several parts, and the parts.
  name_keys: Set<Text> = Set(),
  long_names: Phrases = Phrases.new(),
  name_part_keys: Set<Text> = Set(),
}

// Says that a spelling is this name with 's, in either kind of apostrophe.
spec fn is_possessive_of(spelling: [u8], name: [u8]) -> Bool {
  spelling == name + "'s".bytes or spelling == name + "’s".bytes
}

pub fn without_possessive(spelling: Str) -> Str {
  claim result.bytes.is_prefix_of(spelling.bytes)
  claim every name: Text {
    if is_possessive_of(spelling, name) { result == name }
  }

  // Nothing but an apostrophe and an s is ever taken off.
  claim result == spelling
    or (spelling[result.size..].strip_prefix("'") else spelling[result.size..].strip_prefix("’"))
        is some(ending)
      and key(ending) == "s"

  var head = spelling
  while head.next_back() is some(char) {
    invariant head.bytes.is_prefix_of(spelling.bytes)
    invariant every name: Text {
      if is_possessive_of(spelling, name) { head.size >= spelling.size - 1 }
    }

    if is_apostrophe(char) {
      return if key(spelling[head.size + char.utf8_size()..]) == "s" { head } else { spelling }
    }
  }

  spelling
}

// Each line of the table has a form and then its dictionary form, as in "went,go".
pub fn Lexicon.parse(form_table: Str) -> Lexicon {
  var lexicon = Lexicon { meanings_by_key: Map() }
  for index, line in form_table.lines() {
    match cells.of_row(line, index + 1) {
      row if row.all(cell => cell.is_empty()) => {}
      [form, meaning] if not form.is_empty() and not meaning.is_empty() => {
        word = lexicon.first_spelling(meaning)
        lexicon.add(form, word)
        lexicon.add(word, word)
      }
      else => fail BadLine { number: index + 1, problem: :not_a_pair }
    }
  }

  lexicon
}

fn Lexicon.add(edit self, form: Str, meaning: Str) {
  edit meanings = @meanings_by_key.get_or_insert_by(key(form), () => Frozen.of(List<Text>()))
  meanings.edit_value(list => { _ = list.push_unique(meaning) })
  visible = without_invisibles(form)
  if spans.is_punctuated(visible) { @punctuated_forms.add(visible) }
}

// Returns a dictionary form as the table or the known words first spell it, if they have it.
pub fn Lexicon.first_spelling(self, word: Str) -> Text {
  meanings = @meanings_by_key.get(key(trim_spacing(word))) else return word
  find_word(meanings.value, word) else word
}

fn find_word(meanings: [Text], word: Str) -> Text? {
  if meanings.has(word) { return Text(word) }
  seen = as_seen(word)
  meanings.first_where(meaning => as_seen(meaning) == seen)
}

pub fn Lexicon.has(self, spelling: Str) -> Bool { @meanings_by_key.has(key(spelling)) }

// Returns each place where a text spells a form such as "p.m." or "well-known". They may overlap.
pub fn Lexicon.punctuated_forms_in(self, text: Str) -> List<Span> {
  @punctuated_forms.find_all(text, may_have_spaces: false)
}

// A word that the table leaves out is its own dictionary form.
pub fn Lexicon.meanings(self, spelling: Str) -> Meanings {
  form = key(spelling)
  if @meanings_by_key.get(form) is some(listed) { listed } else { Frozen.of([form]) }
}

// Returns the dictionary form that one of the learner's words stands for. An inflected form that
// has several stands for none: to guess would credit the learner with a word that they may not
// know.
pub fn Lexicon.stands_for(self, word: Str) -> Text? {
  match @meanings(trim_spacing(word)).value {
    [only] => only
    meanings => find_word(meanings, word)
  }
}

// Reads the learner's words, and returns their dictionary forms. A word that the table leaves out
// is added to it.
pub fn Lexicon.read_known(edit self, word_list: Str) -> Set<Text> {
  var known = Set<Text>()
  for index, line in word_list.lines() {
    for word in cells.of_list(line, index + 1) {
      if not @has(word) { @add(word, word) }
      meaning = @stands_for(word)
        else fail BadLine { number: index + 1, problem: :ambiguous(word, @meanings(word).value) }

      known.add(meaning)
    }
  }

  known
}

// Reads the names that the tutor has listed. Only the punctuation between a name's words has to be
// in the story, so "Dr." lists "Dr". "Tom's" lists "Tom" too.
pub fn Lexicon.read_names(edit self, name_list: Str) {
  for index, line in name_list.lines() {
    for name in cells.of_list(line, index + 1) {
      bare = without_outer_marks(name)
      for spelling in [name[..], bare, without_outer_marks(without_possessive(bare))] {
        @add_name(spelling)
      }

      // After a full stop, the s of a possessive would be left as a word.
      if name.ends_with(".") and not @has("'s") { @add_name("{name}'s") }

      for span in spans.compounds(name) {
        part = span.in_text(name)
        @name_part_keys.extend([key(part), key(without_possessive(part))])
      }
    }
  }
}

fn without_outer_marks(name: Str) -> Str {
  unicode.trim_where(name, char => not continues_word(char))
}

fn Lexicon.add_name(edit self, name: Str) {
  @name_keys.add(key(name))
  if not name.chars.all(continues_word) { @long_names.add(name) }
}

// Returns each place where a text spells a listed name of several parts. They may overlap.
pub fn Lexicon.names_in(self, text: Str) -> List<Span> {
  @long_names.find_all(text, may_have_spaces: true)
}

// Returns the part of a word that decides whether it's a name, which is "Tom" for "Tom's". A form
// that the table lists whole, such as "let's", is a word of its own.
pub fn Lexicon.name_part(self, spelling: Str) -> Str {
  claim result == spelling or result == without_possessive(spelling)
  claim every name: Text {
    if is_possessive_of(spelling, name) and not @has(spelling) { result == name }
  }

  bare = without_possessive(spelling)
  if bare.size < spelling.size and @has(spelling) { spelling } else { bare }
}

// Says that a word is listed as a name by itself. The name "Jan" takes the full stop that ends its
// sentence if the table has "Jan.".
pub fn Lexicon.lists_name_alone(self, spelling: Str) -> Bool {
  form = key(spelling)
  @name_keys.has(form) or (form.strip_suffix(".") is some(name) and @name_keys.has(name))
}

// Says that the list makes a word a name even on its own. A part of a longer name is one only if
// neither the table nor the known words have it.
pub fn Lexicon.lists_name(self, spelling: Str) -> Bool {
  claim if @lists_name_alone(spelling) { result }

  @lists_name_alone(spelling) or (@name_part_keys.has(key(spelling)) and not @has(spelling))
}
