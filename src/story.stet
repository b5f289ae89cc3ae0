// A story, split into the words that a learner has to know and the names that they don't.
import unicode
import ./lexicon { Lexicon, Meanings, is_capitalized }
import ./spans { Span }

// One occurrence of a word.
pub data Word { position: Size, span: Span, meanings: Meanings }

pub type Story {
  pub readonly title: Text,
  pub readonly text: Text,
  pub readonly words: List<Word>,
  pub readonly names: List<Span>,
}
  // A word's position is the number of words before it, not counting names.
  claim every place, word in @words { word.position == place }

// A first line such as "# The Storm" is the title, and isn't part of the text. A story that has no
// such line is called by its file's name.
pub fn parse(file_name: Str, contents: Str, lexicon: Lexicon) -> Story {
  lines = unicode.trim(contents).lines()
  if lines.first()?.strip_prefix("# ") is some(heading) {
    return analyze(unicode.trim(heading), unicode.trim(lines[1..].join("\n")), lexicon)
  }

  analyze(file_name, lines.join("\n"), lexicon)
}

fn analyze(title: Str, text: Str, forms: Lexicon) -> Story {
  found = spans.find_words(text, forms)
  likely_names = guess_names(text, found, forms)
  var story = Story { title, text, words: [], names: [] }
  for span in found {
    spelling = span.in_text(text)
    name = forms.name_part(spelling)
    if is_capitalized(name) and (forms.lists_name(name) or likely_names.has(lexicon.key(name))) {
      story.names.push(span)
    } else {
      story.words.push(Word {
        position: story.words.size,
        span,
        meanings: forms.meanings(spelling),
      })
    }
  }

  story
}

// Says whether the text between two words leaves no doubt that they're in one sentence. A quotation
// mark, a dash or a new line may begin another.
fn continues_sentence(gap: Str) -> Bool {
  gap == "-" or gap.chars.all(char => char is ' ' | '\u{a0}' | ',' | ';')
}

// Returns the keys of the words that look like names. To set aside a real word would make the story
// look easier than it is, so a name has to be missing from the table, have a capital in the middle
// of a sentence, and never be in lower case. A word that's all capitals may just be a shout.
fn guess_names(text: Str, found: [Span], forms: Lexicon) -> Set<Text> {
  var names = Set<Text>()
  for at in 1..found.size {
    spelling = forms.name_part(found[at].in_text(text))
    if is_capitalized(spelling)
        and spelling.chars.any(char => unicode.is_lower(char))
        and continues_sentence(text[found[at - 1].end..found[at].start])
        and not forms.has(spelling) {
      names.add(lexicon.key(spelling))
    }
  }

  for span in found {
    spelling = forms.name_part(span.in_text(text))
    if not is_capitalized(spelling) { _ = names.swap_remove(lexicon.key(spelling)) }
  }

  names
}
