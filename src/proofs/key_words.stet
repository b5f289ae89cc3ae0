// How a book's reach changes with the words that are learned.
part of key_words

proof fn reach_is_readable(library: Library, current: Plan, words: [Text], learned: Set<Text>) {
  require every meaning: Text {
    learned.has(meaning) == (current.study.has(meaning) or words.has(meaning))
  }

  claim every id: Size {
    reach(library, current, words, id) == library.is_readable_after(id, current.comfort, learned)
  }
}

// Only the words that a story uses, and that aren't known or planned, make any of it familiar.
proof fn only_new_words_help(
  story: [Word],
  known: Set<Text>,
  study: Set<Text>,
  some_words: [Text],
  others: [Text],
) {
  require every word in story {
    every meaning in word.meanings.value {
      if some_words.has(meaning) {
        others.has(meaning) or known.has(meaning) or study.has(meaning)
      }
    }
  }

  claim familiar_with(story, known, study, some_words) <= familiar_with(story, known, study, others)

  if story.size > 0 {
    only_new_words_help(story[..story.size - 1], known, study, some_words, others)
  }
}

proof fn reach_grows(library: Library, current: Plan, fewer: [Text], more: [Text]) {
  require every word in fewer { more.has(word) }

  claim every id: Size {
    if reach(library, current, fewer, id) { reach(library, current, more, id) }
  } by {
    only_new_words_help(library.books[id].story.words, library.known, current.study, fewer, more)
  }
}

proof fn needed_word_is_new(
  library: Library,
  current: Plan,
  words: [Text],
  word: Text,
  books: [Size],
) {
  require books.all(id => reach(library, current, words, id)),
    is_needed(library, current, words, word, books)

  claim not library.known.has(word)
    and not current.study.has(word)
    and books.any(id => has_word(library, id, word))

  others = words.filter(other => other != word)
  prove every id in books {
    if library.known.has(word) or current.study.has(word) or not has_word(library, id, word) {
      reach(library, current, others, id)
    }
  } by {
    only_new_words_help(library.books[id].story.words, library.known, current.study, words, others)
  }
}
