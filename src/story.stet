// A story, split into the words that a learner has to know and the names that they don't.
import unicode
import ./characters { is_apostrophe }
import ./invisibles { with_apostrophes_joined }
import ./lexicon { Lexicon, Meanings }
import ./sentences { continues_sentence }
import ./spans { Span }
import ./spellings { is_capitalized, is_in_lower_case }
import ./splitting
import ./whole_names

// One occurrence of a word.
pub data Word { position: Size, span: Span, meanings: Meanings }

pub type Story {
  pub readonly file_name: Text,
  pub readonly title: Text,
  pub readonly text: Text,
  pub readonly words: List<Word>,
  pub readonly names: List<Span>,
}
  // A word's position is the number of words before it, not counting names.
  claim every place, word in @words { word.position == place }
  // The words are in the order of the text, and so are the names.
  claim spans.are_in_order(@words.map(word => word.span)) and spans.are_in_order(@names)

// A first line such as "# The Storm" is the title, and isn't part of the text. A story that has no
// title is called by its file's name, without the extension.
pub fn parse(file_name: Str, contents: Str, lexicon: Lexicon) -> Story {
  // Whatever is found in the text is kept once, as a word or as a name.
  claim is_permutation(
    result.words.map(word => word.span) + result.names,
    splitting.find_words(result.text, lexicon),
  )

  claim every word in result.words {
    word.meanings == lexicon.meanings(word.span.in_text(result.text))
  }

  claim result.file_name == file_name

  joined = with_apostrophes_joined(contents)
  lines = unicode.trim(joined).lines()
  untitled = file_name.cut_last('.').0
  if lines.first()?.strip_prefix("# ") is some(heading) {
    title = unicode.trim(heading)
    text = lines[1..].join("\n")
    return analyze(
      file_name,
      if title.is_empty() { untitled } else { title },
      unicode.trim(text),
      lexicon,
    )
  }

  analyze(file_name, untitled, lines.join("\n"), lexicon)
}

fn analyze(file_name: Str, title: Str, text: Str, lexicon: Lexicon) -> Story {
  spec in_whole_name = whole_names.words_in(text, splitting.find_words(text, lexicon), lexicon)
  spec guessed = guess_names(text, splitting.find_words(text, lexicon), lexicon)

  // Every occurrence of a name is set aside, and nothing else is.
  claim every span in result.names {
    in_whole_name.has(span) or is_name_alone(span.in_text(text), lexicon, guessed)
  }

  claim every word in result.words {
    not in_whole_name.has(word.span)
      and not is_name_alone(word.span.in_text(text), lexicon, guessed)
  }

  // A name that the tutor has listed never counts, unless it's written in lower case.
  claim every word in result.words {
    name = lexicon.name_part(word.span.in_text(text))
    if lexicon.lists_name(name) { is_in_lower_case(name) }
  }

  // Outside a whole name, no story is made to look easier by setting aside a word in lower case, or
  // one from the table that the tutor hasn't listed as a name by itself.
  claim every span in result.names {
    name = lexicon.name_part(span.in_text(text))
    in_whole_name.has(span)
      or (not is_in_lower_case(name)
        and (lexicon.lists_name(name) or is_capitalized(name))
        and (lexicon.lists_name_alone(name) or not lexicon.has(name)))
  }

  claim result.file_name == file_name and result.text == text
  claim is_permutation(
    result.words.map(word => word.span) + result.names,
    splitting.find_words(text, lexicon),
  )
  claim every word in result.words { word.meanings == lexicon.meanings(word.span.in_text(text)) }

  found = splitting.find_words(text, lexicon)
  likely_names = guess_names(text, found, lexicon)
  name_parts = whole_names.words_in(text, found, lexicon)
  var story = Story { file_name, title, text, words: [], names: [] }
  for at, span in found {
    invariant is_permutation(story.words.map(word => word.span) + story.names, found[..at])

    // Both lists stay in order, since each span comes after all that they have.
    invariant spans.are_in_order(story.words.map(word => word.span))
      and spans.are_in_order(story.names)
    invariant every word in story.words { at > 0 and word.span.end <= found[at - 1].end }
    invariant every name in story.names { at > 0 and name.end <= found[at - 1].end }

    // Each span so far has gone to the right list. The proof is much slower without these.
    invariant every name in story.names {
      name_parts.has(name) or is_name_alone(name.in_text(text), lexicon, likely_names)
    }

    invariant every word in story.words {
      not name_parts.has(word.span)
        and not is_name_alone(word.span.in_text(text), lexicon, likely_names)
        and word.meanings == lexicon.meanings(word.span.in_text(text))
    }

    spelling = span.in_text(text)
    if name_parts.has(span) or is_name_alone(spelling, lexicon, likely_names) {
      story.names.push(span)
    } else {
      story.words.push(Word {
        position: story.words.size,
        span,
        meanings: lexicon.meanings(spelling),
      })
    }
  }

  story
}

fn is_name_alone(spelling: Str, lexicon: Lexicon, likely_names: Set<Text>) -> Bool {
  // What the story shows about a name goes for each of its occurrences that has a capital.
  claim if is_capitalized(lexicon.name_part(spelling))
      and likely_names.has(spellings.key(lexicon.name_part(spelling))) {
    result
  }

  name = lexicon.name_part(spelling)
  if is_in_lower_case(name) { return false }
  lexicon.lists_name(name) or (is_capitalized(name) and likely_names.has(spellings.key(name)))
}

// Returns the keys of the words that look like names. To set aside a real word would make the story
// look easier than it is, so a name has to be missing from the table, have a capital in the middle
// of a sentence, and never be in lower case.
fn guess_names(text: Str, found: [Span], lexicon: Lexicon) -> Set<Text> {
  claim every key in result {
    any at in 1..found.size { name_shown(text, found, at, lexicon) == key }
  }

  claim every span in found {
    name = lexicon.name_part(span.in_text(text))
    if result.has(spellings.key(name)) { is_capitalized(name) and not lexicon.has(name) }
  }

  claim every at in 1..found.size {
    if name_shown(text, found, at, lexicon) is some(key) {
      result.has(key) or any span in found { name_ruled_out(text, span, lexicon) == key }
    }
  }

  var names = Set<Text>()
  for at in 1..found.size {
    invariant every earlier in 1..at {
      if name_shown(text, found, earlier, lexicon) is some(key) { names.has(key) }
    }

    if name_shown(text, found, at, lexicon) is some(key) { names.add(key) }
  }

  spec shown = names
  for span in found {
    invariant every key in shown {
      names.has(key) or any other in found { name_ruled_out(text, other, lexicon) == key }
    }

    if name_ruled_out(text, span, lexicon) is some(key) { _ = names.swap_remove(key) }
  }

  names
}

// Returns a word's key if it looks like a name here. One that's all capitals may just be a shout.
fn name_shown(text: Str, found: [Span], at: Int, lexicon: Lexicon) -> Text? {
  spelling = lexicon.name_part(found[at].in_text(text))
  if not is_capitalized(spelling) { return none }
  stem = without_endings(spelling)
  looks_like_name = stem.chars.any(char => unicode.is_lower(char))
    and continues_sentence(text, found[at - 1], found[at])
    and not lexicon.has(spelling)
    and not lexicon.has(stem)
  if looks_like_name { spellings.key(spelling) } else { none }
}

// Returns "I" for "I'd've". What follows an apostrophe is an ending unless it has a capital, as in
// "O'Day".
fn without_endings(spelling: Str) -> Str {
  for (at, char) in unicode.char_indices(spelling) {
    if is_apostrophe(char) and not is_capitalized(spelling[at + char.utf8_size()..]) {
      return spelling[..at]
    }
  }

  spelling
}

// Returns a word's key if it has no capital here.
fn name_ruled_out(text: Str, span: Span, lexicon: Lexicon) -> Text? {
  spelling = lexicon.name_part(span.in_text(text))
  if is_capitalized(spelling) { none } else { spellings.key(spelling) }
}
