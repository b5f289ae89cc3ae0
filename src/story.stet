// A story, split into the words that a learner has to know and the names that they don't.
import unicode
import ./invisibles { with_apostrophes_joined }
import ./lexicon { Lexicon, Meanings }
import ./names { NameList, is_name_alone }
import ./spans { Span }
import ./spellings { is_capitalized, is_in_lower_case }
import ./splitting

// One occurrence of a word.
pub data Word { position: Size, span: Span, meanings: Meanings }

pub type Story {
  pub readonly file_name: Text,
  pub readonly title: Text,
  pub readonly text: Text,
  pub readonly words: List<Word>,
  pub readonly names: List<Span>,
}
  // A word's position is the number of words before it, not counting names.
  claim every place, word in @words { word.position == place }
  // The words are in the order of the text, and so are the names.
  claim spans.are_in_order(@words.map(word => word.span)) and spans.are_in_order(@names)

// A first line such as "# The Storm" is the title, and isn't part of the text. A story that has no
// title is called by its file's name, without the extension.
pub fn parse(file_name: Str, contents: Str, lexicon: Lexicon, name_list: NameList) -> Story {
  // Whatever is found in the text is kept once, as a word or as a name.
  claim is_permutation(
    result.words.map(word => word.span) + result.names,
    splitting.find_words(result.text, lexicon, name_list),
  )

  claim every word in result.words {
    word.meanings == lexicon.meanings(word.span.in_text(result.text))
  }

  claim result.file_name == file_name

  joined = with_apostrophes_joined(contents)
  lines = unicode.trim(joined).lines()
  untitled = file_name.cut_last('.').0
  if lines.first()?.strip_prefix("# ") is some(heading) {
    title = unicode.trim(heading)
    text = lines[1..].join("\n")
    return analyze(
      file_name,
      if title.is_empty() { untitled } else { title },
      unicode.trim(text),
      lexicon,
      name_list,
    )
  }

  analyze(file_name, untitled, lines.join("\n"), lexicon, name_list)
}

fn analyze(file_name: Str, title: Str, text: Str, lexicon: Lexicon, name_list: NameList) -> Story {
  spec in_whole_name =
    names.in_whole_names(text, splitting.find_words(text, lexicon, name_list), lexicon, name_list)
  spec guessed = names.guess(text, splitting.find_words(text, lexicon, name_list), lexicon)

  // Every occurrence of a name is set aside, and nothing else is.
  claim every span in result.names {
    in_whole_name.has(span) or is_name_alone(span.in_text(text), lexicon, name_list, guessed)
  }

  claim every word in result.words {
    not in_whole_name.has(word.span)
      and not is_name_alone(word.span.in_text(text), lexicon, name_list, guessed)
  }

  // A name that the tutor has listed never counts, unless it's written in lower case.
  claim every word in result.words {
    name = names.judged_form(word.span.in_text(text), lexicon)
    if name_list.makes_name(name, lexicon) { is_in_lower_case(name) }
  }

  // Outside a whole name, no story is made to look easier by setting aside a word in lower case, or
  // one from the table that the tutor hasn't listed as a name by itself.
  claim every span in result.names {
    name = names.judged_form(span.in_text(text), lexicon)
    in_whole_name.has(span)
      or (not is_in_lower_case(name)
        and (name_list.makes_name(name, lexicon) or is_capitalized(name))
        and (name_list.has_alone(name) or not lexicon.has(name)))
  }

  claim result.file_name == file_name and result.text == text
  claim is_permutation(
    result.words.map(word => word.span) + result.names,
    splitting.find_words(text, lexicon, name_list),
  )
  claim every word in result.words { word.meanings == lexicon.meanings(word.span.in_text(text)) }

  found = splitting.find_words(text, lexicon, name_list)
  likely_names = names.guess(text, found, lexicon)
  whole_name_words = names.in_whole_names(text, found, lexicon, name_list)
  var story = Story { file_name, title, text, words: [], names: [] }
  for at, span in found {
    invariant is_permutation(story.words.map(word => word.span) + story.names, found[..at])

    // Both lists stay in order, since each span comes after all that they have.
    invariant spans.are_in_order(story.words.map(word => word.span))
      and spans.are_in_order(story.names)
    invariant every word in story.words { at > 0 and word.span.end <= found[at - 1].end }
    invariant every name in story.names { at > 0 and name.end <= found[at - 1].end }

    // Each span so far has gone to the right list. The proof is much slower without these.
    invariant every name in story.names {
      whole_name_words.has(name)
        or is_name_alone(name.in_text(text), lexicon, name_list, likely_names)
    }

    invariant every word in story.words {
      not whole_name_words.has(word.span)
        and not is_name_alone(word.span.in_text(text), lexicon, name_list, likely_names)
        and word.meanings == lexicon.meanings(word.span.in_text(text))
    }

    spelling = span.in_text(text)
    if whole_name_words.has(span) or is_name_alone(spelling, lexicon, name_list, likely_names) {
      story.names.push(span)
    } else {
      story.words.push(Word {
        position: story.words.size,
        span,
        meanings: lexicon.meanings(spelling),
      })
    }
  }

  story
}
