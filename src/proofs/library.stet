// Why a book needn't be measured from scratch when the known words change.
part of library

spec fn loses_none(words: [Word], before: Set<Text>, known: Set<Text>) -> Bool {
  every word in words {
    every meaning in word.meanings.value {
      if before.has(meaning) { known.has(meaning) }
    }
  }
}

proof fn familiar_words_stay(words: [Word], before: Set<Text>, known: Set<Text>) {
  require loses_none(words, before, known)

  claim words
      .filter(word => not coverage.is_familiar(word, before))
      .filter(word => not coverage.is_familiar(word, known))
    == words.filter(word => not coverage.is_familiar(word, known))

  if words.size > 0 { familiar_words_stay(words[..words.size - 1], before, known) }
}

proof fn unaffected_book_stays(book: Book, before: Set<Text>, known: Set<Text>) {
  require is_measured(book, before), loses_none(book.story.words, before, known)
  require every meaning: Text {
    if book.new_words.has(meaning) and known.has(meaning) { before.has(meaning) }
  }

  claim is_measured(book, known)

  prove loses_none(book.story.words, known, before)

  same_words_are_unfamiliar(book.story.words, before, known)
  prove every start: Int {
    patches.is_crowded(book.story, known, start) == patches.is_crowded(book.story, before, start)
  }
}

proof fn same_words_are_unfamiliar(words: [Word], before: Set<Text>, known: Set<Text>) {
  require loses_none(words, before, known), loses_none(words, known, before)

  claim words.filter(word => not coverage.is_familiar(word, before))
    == words.filter(word => not coverage.is_familiar(word, known))

  if words.size > 0 {
    same_words_are_unfamiliar(words[..words.size - 1], before, known)
  }
}
