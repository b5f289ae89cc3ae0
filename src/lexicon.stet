// The table of word forms, which says what dictionary forms a word in a story can stand for.
import csv
import unicode
import ./phrases { Phrases }
import ./spans { Span }

// The dictionary forms that one spelling can stand for. Every occurrence shares the list.
pub type Meanings = Frozen<List<Text>>

pub type Lexicon {
  meanings_by_key: Map<Text, Meanings>,
  punctuated_forms: Phrases = Phrases.new(),
  // The names as they're listed, those of them that have several parts, and the parts.
  name_keys: Set<Text> = Set(),
  long_names: Phrases = Phrases.new(),
  name_part_keys: Set<Text> = Set(),
}

pub type Problem = bad_quotes | not_a_pair | ambiguous(word: Text, meanings: List<Text>)
pub data BadLine { number: Int, problem: Problem }

// Spellings match whatever their case, their kind of apostrophe or hyphen, or the way that an
// accent was typed. Invisible characters, such as soft hyphens, are dropped.
pub fn key(spelling: Str) -> Text {
  if spelling.is_ascii() { return spelling.lower_ascii() }
  var visible = ""
  for char in spelling.chars {
    if not unicode.is_default_ignorable(char) { visible.push_char(plain_mark(char)) }
  }

  without_second_dots(unicode.lower(visible))
}

pub fn without_invisibles(text: Str) -> Text {
  if text.is_ascii() { return text }
  var visible = ""
  for char in text.chars {
    if not unicode.is_default_ignorable(char) { visible.push_char(char) }
  }

  visible
}

fn is_blank(char: Char) -> Bool { char.is_space() or unicode.is_default_ignorable(char) }

// Takes off the spaces at each end, and the invisible characters among them. One that touches the
// word stays, since it may be a part of the spelling.
fn trim(text: Str) -> Str {
  (before, rest) = unicode.split_prefix_where(text, is_blank)
  after = unicode.split_suffix_where(rest, is_blank).1
  start = unicode.split_suffix_where(before, unicode.is_default_ignorable).0.size
  end = text.size - unicode.split_prefix_where(after, unicode.is_default_ignorable).1.size
  if rest.is_empty() { "" } else { text[start..end] }
}

// Two dictionary forms are one word if this is the same for both. Unlike a key, it keeps the case.
pub fn as_seen(word: Str) -> Text { unicode.nfc(trim(without_invisibles(word))) }

// The Turkish İ is lowered to an i with a second dot. None may be left, since a learned word is
// looked up by its key, and so a key has to be its own key.
fn without_second_dots(take text: Text) -> Text {
  loop {
    text = unicode.nfc(text.replace("i\u{307}", "i"))
    if not text.contains("i\u{307}") { return text }
  }
}

// Returns the apostrophe or the hyphen that a keyboard has, in place of another kind.
table plain_mark(char: Char) -> Char {
  '’'                      => '\''
  '\u{2010}' or '\u{2011}' => '-'
  else                     => char
}

fn with_plain_marks(text: Str) -> Text {
  var plain = ""
  for char in text.chars { plain.push_char(plain_mark(char)) }
  plain
}

pub fn is_apostrophe(char: Char) -> Bool { char is '\'' | '’' }

pub fn is_capitalized(spelling: Str) -> Bool {
  spelling.chars.first() is some(first) and unicode.is_upper(first)
}

// Says that a word could have had a capital, and has none. Many scripts have no capitals, and
// Georgian doesn't begin words with them, so a letter counts only if it has a title case.
pub fn is_in_lower_case(spelling: Str) -> Bool {
  claim if is_capitalized(spelling) { not result }

  not spelling.chars.any(char => unicode.is_upper(char))
    and spelling.chars.any(char => unicode.title_char(char) != char)
}

// Says that a spelling is this name with 's, in either kind of apostrophe.
spec fn is_possessive_of(spelling: [u8], name: [u8]) -> Bool {
  spelling == name + "'s".bytes or spelling == name + "’s".bytes
}

pub fn without_possessive(spelling: Str) -> Str {
  claim result.bytes.is_prefix_of(spelling.bytes)
  claim every name: Text {
    if is_possessive_of(spelling, name) { result == name }
  }

  // Nothing but an apostrophe and an s is ever taken off.
  claim result == spelling
    or (spelling[result.size..].strip_prefix("'") else spelling[result.size..].strip_prefix("’"))
        is some(ending)
      and key(ending) == "s"

  var head = spelling
  while head.next_back() is some(char) {
    invariant head.bytes.is_prefix_of(spelling.bytes)
    invariant every name: Text {
      if is_possessive_of(spelling, name) { head.size >= spelling.size - 1 }
    }

    if is_apostrophe(char) {
      return if key(spelling[head.size + char.utf8_size()..]) == "s" { head } else { spelling }
    }
  }

  spelling
}

// Returns a line's cells, which tabs or else commas separate. A tab beside a comma or at an end of
// the line is just spacing. A comment has no cells.
fn cells(line: Str, number: Int) -> List<Text> {
  if unicode.trim_where(line, is_blank).starts_with("#") { return [] }
  uses_tabs = line.split(',').any(piece => trim(piece).has('\t'))
  separator: csv.Separator = if uses_tabs { '\t' } else { ',' }
  rows = csv.rows(with_cells_trimmed(line, separator), separator) catch _ {
    fail BadLine { number, problem: :bad_quotes }
  }

  rows.flat_map(row => row.map(cell => unicode.nfc(with_plain_marks(trim(cell)))))
}

// The csv module allows nothing beside a cell's quotes. Its own option for that takes off only
// ASCII spaces, and not a no-break one or an invisible character.
fn with_cells_trimmed(line: Str, separator: csv.Separator) -> Text {
  if not line.has('"') { return line }
  var trimmed = "", start = 0, is_quoted = false
  for at, byte in line.bytes {
    if byte == '"' { is_quoted = not is_quoted }
    if byte == separator and not is_quoted {
      trimmed.add(trim_cell(line[start..at]))
      trimmed.push(separator)
      start = at + 1
    }
  }

  trimmed + trim_cell(line[start..])
}

fn trim_cell(cell: Str) -> Str {
  if cell.has('"') { unicode.trim_where(cell, is_blank) } else { cell }
}

// Returns what one line of a list has between its commas and its tabs.
fn entries(line: Str, number: Int) -> List<Text> {
  cells(line.trim().replace("\t", ","), number).filter(cell => not cell.is_empty())
}

// Each line of the table has a form and then its dictionary form, as in "went,go".
pub fn parse(form_table: Str) -> Lexicon {
  var lexicon = Lexicon { meanings_by_key: Map() }
  for index, line in form_table.lines() {
    match cells(line, index + 1) {
      row if row.all(cell => cell.is_empty()) => {}
      [form, meaning] if not form.is_empty() and not meaning.is_empty() => {
        word = lexicon.first_spelling(meaning)
        lexicon.add(form, word)
        lexicon.add(word, word)
      }
      else => fail BadLine { number: index + 1, problem: :not_a_pair }
    }
  }

  lexicon
}

fn Lexicon.add(edit self, form: Str, meaning: Str) {
  edit meanings = @meanings_by_key.get_or_insert_by(key(form), () => Frozen.of(List<Text>()))
  meanings.edit_value(list => { _ = list.push_unique(meaning) })
  visible = without_invisibles(form)
  if spans.is_punctuated(visible) { @punctuated_forms.add(visible) }
}

// Returns a dictionary form as the table or the known words first spell it, if they have it.
pub fn Lexicon.first_spelling(self, word: Str) -> Text {
  meanings = @meanings_by_key.get(key(trim(word))) else return word
  find_word(meanings.value, word) else word
}

fn find_word(meanings: [Text], word: Str) -> Text? {
  if meanings.has(word) { return Text(word) }
  seen = as_seen(word)
  meanings.first_where(meaning => as_seen(meaning) == seen)
}

pub fn Lexicon.has(self, spelling: Str) -> Bool { @meanings_by_key.has(key(spelling)) }

// Returns each place where a text spells a form such as "p.m." or "well-known". They may overlap.
pub fn Lexicon.punctuated_forms_in(self, text: Str) -> List<Span> {
  @punctuated_forms.find_all(text, may_have_spaces: false)
}

// A word that the table leaves out is its own dictionary form.
pub fn Lexicon.meanings(self, spelling: Str) -> Meanings {
  form = key(spelling)
  if @meanings_by_key.get(form) is some(listed) { listed } else { Frozen.of([form]) }
}

// Returns the dictionary form that one of the learner's words stands for. An inflected form that
// has several stands for none: to guess would credit the learner with a word that they may not
// know.
pub fn Lexicon.stands_for(self, word: Str) -> Text? {
  match @meanings(trim(word)).value {
    [only] => only
    meanings => find_word(meanings, word)
  }
}

// Reads the learner's words, and returns their dictionary forms. A word that the table leaves out
// is added to it.
pub fn Lexicon.read_known(edit self, word_list: Str) -> Set<Text> {
  var known = Set<Text>()
  for index, line in word_list.lines() {
    for word in entries(line, index + 1) {
      if not @has(word) { @add(word, word) }
      meaning = @stands_for(word)
        else fail BadLine { number: index + 1, problem: :ambiguous(word, @meanings(word).value) }

      known.add(meaning)
    }
  }

  known
}

// Reads the names that the tutor has listed. Only the punctuation between a name's words has to be
// in the story, so "Dr." lists "Dr". "Tom's" lists "Tom" too.
pub fn Lexicon.read_names(edit self, name_list: Str) {
  for index, line in name_list.lines() {
    for name in entries(line, index + 1) {
      bare = without_outer_marks(name)
      for spelling in [name[..], bare, without_outer_marks(without_possessive(bare))] {
        @add_name(spelling)
      }

      // After a full stop, the s of a possessive would be left as a word.
      if name.ends_with(".") and not @has("'s") { @add_name("{name}'s") }

      for span in spans.compounds(name) {
        part = span.in_text(name)
        @name_part_keys.extend([key(part), key(without_possessive(part))])
      }
    }
  }
}

fn without_outer_marks(name: Str) -> Str {
  unicode.trim_where(name, char => not spans.continues_word(char))
}

fn Lexicon.add_name(edit self, name: Str) {
  @name_keys.add(key(name))
  if not name.chars.all(spans.continues_word) { @long_names.add(name) }
}

// Returns each place where a text spells a listed name of several parts. They may overlap.
pub fn Lexicon.names_in(self, text: Str) -> List<Span> {
  @long_names.find_all(text, may_have_spaces: true)
}

// Returns the part of a word that decides whether it's a name, which is "Tom" for "Tom's". A form
// that the table lists whole, such as "let's", is a word of its own.
pub fn Lexicon.name_part(self, spelling: Str) -> Str {
  claim result == spelling or result == without_possessive(spelling)
  claim every name: Text {
    if is_possessive_of(spelling, name) and not @has(spelling) { result == name }
  }

  bare = without_possessive(spelling)
  if bare.size < spelling.size and @has(spelling) { spelling } else { bare }
}

// Says that a word is listed as a name by itself. The name "Jan" takes the full stop that ends its
// sentence if the table has "Jan.".
pub fn Lexicon.lists_name_alone(self, spelling: Str) -> Bool {
  form = key(spelling)
  @name_keys.has(form) or (form.strip_suffix(".") is some(name) and @name_keys.has(name))
}

// Says that the list makes a word a name even on its own. A part of a longer name is one only if
// neither the table nor the known words have it.
pub fn Lexicon.lists_name(self, spelling: Str) -> Bool {
  claim if @lists_name_alone(spelling) { result }

  @lists_name_alone(spelling) or (@name_part_keys.has(key(spelling)) and not @has(spelling))
}
