// The stories, each measured against what the learner knows. None of this changes once it's loaded.
import ./coverage { Comfort, Coverage }
import ./patches { Patch }
import ./story { Story, Word }

pub data Book {
  story: Story,
  coverage: Coverage,
  unfamiliar: List<Word>,
  patches: List<Patch>,       // These index `unfamiliar`.
  new_words: Map<Text, Int>,  // How often each dictionary form that isn't known occurs.
}

// A book is known by its position in `books`, which has the easiest first.
pub type Library { pub readonly known: Set<Text>, pub readonly books: List<Book> }
  claim every book in @books { is_measured(book, @known) }
  claim every later in 0..@books.size {
    every earlier in 0..later { ease(@books[earlier]) >= ease(@books[later]) }
  }

// A book's share of familiar words, in tenths of a percent. One with no words comes last.
spec fn ease(book: Book) -> Int {
  if book.coverage.total == 0 { -1 } else { 1000 * book.coverage.familiar / book.coverage.total }
}

spec fn is_measured(book: Book, known: Set<Text>) -> Bool {
  book.coverage.total == book.story.words.size
    and book.coverage.familiar == book.story.words.count(word => coverage.is_familiar(word, known))
    and book.unfamiliar == book.story.words.filter(word => not coverage.is_familiar(word, known))
    and patches.are_dense(book.patches, book.unfamiliar, book.story, known)
    and every meaning: Text {
      (book.new_words.get(meaning) else 0) == coverage.new_uses(book.story.words, known, meaning)
    }
}

fn measure(take story: Story, known: Set<Text>) -> Book {
  claim is_measured(result, known) and identical(result.story, story)

  unfamiliar = story.words.filter(word => not coverage.is_familiar(word, known))
  Book {
    coverage: Coverage.of_words(story.words, known),
    patches: patches.in_story(story, known, unfamiliar),
    new_words: coverage.count_new_words(story.words, known),
    unfamiliar,
    story,
  }
}

pub fn Library.new(take stories: List<Story>, take known: Set<Text>) -> Library {
  claim result.known == known and result.books.size == stories.size

  // The books are those very stories, with none lost, repeated or changed.
  claim is_permutation(result.books.map(book => book.story), stories)

  var books = List<Book>()
  for story in take stories { books.push(measure(story, known)) }
  books.sort_by(book => -(book.coverage.per_mille() else -1))
  Library { known, books }
}

// The number of a story's words whose meanings are all known or learned.
spec fn familiar_after(words: [Word], known: Set<Text>, learned: Set<Text>) -> Int {
  words.count(
    word => word.meanings.value.all(meaning => known.has(meaning) or learned.has(meaning))
  )
}

pub spec fn Library.is_readable_now(self, id: Int, comfort: Comfort) -> Bool {
  @books.get(id) is some(book)
    and book.story.words.size > 0
    and 100 * book.story.words.count(word => coverage.is_familiar(word, @known))
      >= comfort * book.story.words.size
}

pub spec fn Library.is_readable_after(self, id: Int, comfort: Comfort, learned: Set<Text>) -> Bool {
  @books.get(id) is some(book)
    and book.story.words.size > 0
    and 100 * familiar_after(book.story.words, @known, learned) >= comfort * book.story.words.size
}

// Learning more words never puts a story out of reach.
pub proof fn Library.stays_readable(self, id: Int, comfort: Comfort, learned: Set<Text>) {
  claim if @is_readable_now(id, comfort) { @is_readable_after(id, comfort, learned) }
}

// Returns what a book's coverage would be once these words were learned too.
pub fn Library.coverage_after(self, id: Size, learned: Set<Text>) -> Coverage {
  require id < @books.size

  claim result.total == @books[id].story.words.size
  claim result.familiar == familiar_after(@books[id].story.words, @known, learned)

  book = @books[id]
  proof only_unfamiliar_words_change(book.story.words, @known, learned)
  gained = book.unfamiliar.count(
    word => word.meanings.value.all(meaning => @known.has(meaning) or learned.has(meaning))
  )
  Coverage { ..book.coverage, familiar: book.coverage.familiar + gained }
}

proof fn only_unfamiliar_words_change(words: [Word], known: Set<Text>, learned: Set<Text>) {
  claim familiar_after(words, known, learned)
    == words.count(word => coverage.is_familiar(word, known))
      + familiar_after(words.filter(word => not coverage.is_familiar(word, known)), known, learned)

  if words.size > 0 {
    only_unfamiliar_words_change(words[..words.size - 1], known, learned)
  }
}
