// The table of word forms, which says what dictionary forms a word in a story can stand for.
import ./cells { BadLine }
import ./invisibles { trim_spacing, without_invisibles }
import ./phrases { Phrases }
import ./spans { Span }
import ./spellings { as_seen, key }

// The dictionary forms that one spelling can stand for. Every occurrence shares the list.
pub type Meanings = Frozen<List<Text>>

pub type Lexicon { meanings_by_key: Map<Text, Meanings>, punctuated_forms: Phrases = Phrases.new() }

// Each line of the table has a form and then its dictionary form, as in "went,go".
pub fn Lexicon.parse(form_table: Str) -> Lexicon {
  var lexicon = Lexicon { meanings_by_key: Map() }
  for index, line in form_table.lines() {
    match cells.of_row(line, index + 1) {
      row if row.all(cell => cell.is_empty()) => {}
      [form, meaning] if not form.is_empty() and not meaning.is_empty() => {
        word = lexicon.first_spelling(meaning)
        lexicon.add(form, word)
        lexicon.add(word, word)
      }
      else => fail BadLine { number: index + 1, problem: :not_a_pair }
    }
  }

  lexicon
}

fn Lexicon.add(edit self, form: Str, meaning: Str) {
  edit meanings = @meanings_by_key.get_or_insert_by(key(form), () => Frozen.of(List<Text>()))
  meanings.edit_value(list => { _ = list.push_unique(meaning) })
  visible = without_invisibles(form)
  if spans.is_punctuated(visible) { @punctuated_forms.add(visible) }
}

// Returns a dictionary form as the table or the known words first spell it, if they have it.
pub fn Lexicon.first_spelling(self, word: Str) -> Text {
  meanings = @meanings_by_key.get(key(trim_spacing(word))) else return word
  find_word(meanings.value, word) else word
}

fn find_word(meanings: [Text], word: Str) -> Text? {
  if meanings.has(word) { return Text(word) }
  seen = as_seen(word)
  meanings.first_where(meaning => as_seen(meaning) == seen)
}

pub fn Lexicon.has(self, spelling: Str) -> Bool { @meanings_by_key.has(key(spelling)) }

// Returns each place where a text spells a form such as "p.m." or "well-known". They may overlap.
pub fn Lexicon.punctuated_forms_in(self, text: Str) -> List<Span> {
  @punctuated_forms.find_all(text, may_have_spaces: false)
}

// A word that the table leaves out is its own dictionary form.
pub fn Lexicon.meanings(self, spelling: Str) -> Meanings {
  form = key(spelling)
  if @meanings_by_key.get(form) is some(listed) { listed } else { Frozen.of([form]) }
}

// Returns the dictionary form that one of the learner's words stands for. An inflected form that
// has several stands for none: to guess would credit the learner with a word that they may not
// know.
pub fn Lexicon.stands_for(self, word: Str) -> Text? {
  match @meanings(trim_spacing(word)).value {
    [only] => only
    meanings => find_word(meanings, word)
  }
}

// Reads the learner's words, and returns their dictionary forms. A word that the table leaves out
// is added to it.
pub fn Lexicon.read_known(edit self, word_list: Str) -> Set<Text> {
  var known = Set<Text>()
  for index, line in word_list.lines() {
    for word in cells.of_list(line, index + 1) {
      if not @has(word) { @add(word, word) }
      meaning = @stands_for(word)
        else fail BadLine { number: index + 1, problem: :ambiguous(word, @meanings(word).value) }

      known.add(meaning)
    }
  }

  known
}
