// The stories, each measured against what the learner knows. When that changes, a new library is
// made, which shares the books that are just as they were.
part proofs/library

import ./coverage { Comfort, Coverage }
import ./patches { Patch }
import ./story { Story, Word }

pub data Book {
  story: Frozen<Story>,
  coverage: Coverage,
  unfamiliar: List<Word>,
  patches: List<Patch>,       // These index `unfamiliar`.
  new_words: Map<Text, Int>,  // How often each dictionary form that isn't known occurs.
}

// A book is known by its position in `books`, which has the easiest first. Learning a word moves
// the books, so from one library to the next they're known by their files' names.
pub type Library {
  pub readonly known: Set<Text>,
  pub readonly books: List<Frozen<Book>>,
  pub readonly read_files: Set<Text> = Set(),  // The stories that have been read, oldest first.
}
  claim every book in @books { is_measured(book, @known) }
  claim every later in 0..@books.size {
    every earlier in 0..later { ease(@books[earlier]) >= ease(@books[later]) }
  }

// A book's share of familiar words, in tenths of a percent. One with no words comes last.
spec fn ease(book: Book) -> Int {
  if book.coverage.total == 0 { -1 } else { 1000 * book.coverage.familiar / book.coverage.total }
}

spec fn is_measured(book: Book, known: Set<Text>) -> Bool {
  book.coverage.total == book.story.words.size
    and book.coverage.familiar == book.story.words.count(word => coverage.is_familiar(word, known))
    and book.unfamiliar == book.story.words.filter(word => not coverage.is_familiar(word, known))
    and patches.are_dense(book.patches, book.unfamiliar, book.story, known)
    and every meaning: Text {
      (book.new_words.get(meaning) else 0) == coverage.new_uses(book.story.words, known, meaning)
        and book.new_words.get(meaning) != 0
    }
}

fn measure(take story: Frozen<Story>, known: Set<Text>) -> Book {
  claim is_measured(result, known) and identical(result.story, story)

  unfamiliar = story.words.filter(word => not coverage.is_familiar(word, known))
  new_words = coverage.count_new_words(unfamiliar, known)
  book_of(story, known, unfamiliar, new_words)
}

fn book_of(
  take story: Frozen<Story>,
  known: Set<Text>,
  take unfamiliar: List<Word>,
  take new_words: Map<Text, Int>,
) -> Book {
  proved require unfamiliar == story.words.filter(word => not coverage.is_familiar(word, known))
  proved require every meaning: Text {
    (new_words.get(meaning) else 0) == coverage.new_uses(story.words, known, meaning)
      and new_words.get(meaning) != 0
  }

  claim is_measured(result, known) and identical(result.story, story)

  total = story.words.size
  Book {
    coverage: Coverage { familiar: total - unfamiliar.size, total },
    patches: patches.in_story(story, known, unfamiliar),
    new_words,
    unfamiliar,
    story,
  }
}

pub fn Library.new(take stories: List<Story>, take known: Set<Text>) -> Library {
  claim result.known == known and result.books.size == stories.size and result.read_files.is_empty()

  // The books are those very stories, with none lost, repeated or changed.
  claim is_permutation(result.books.map(book => book.story.value), stories)

  var books = List<Frozen<Book>>()
  for story in take stories { books.push(Frozen.of(measure(Frozen.of(story), known))) }
  Library { known, books: easiest_first(books) }
}

// Ties go by name, so that the order doesn't depend on what was learned and taken back before.
fn easiest_first(take books: List<Frozen<Book>>) -> List<Frozen<Book>> {
  books.sort_by(book => (-(book.coverage.per_mille() else -1), book.story.file_name[..]))
  books
}

// Returns the library of a learner who knows just these words. The stories aren't split again, so
// their words and their names stay as they are.
pub fn Library.with_known(self, take known: Set<Text>) -> Library {
  claim result.known == known and result.read_files == @read_files
  claim is_permutation(
    result.books.map(book => book.story.value),
    @books.map(book => book.story.value),
  )

  if known == @known { return self }
  gained = known.difference(@known)
  lost = @known.difference(known)
  books = @books.map(book => measure_again(book, @known, known, gained, lost))
  Library { known, books: easiest_first(books), read_files: @read_files }
}

fn measure_again(
  book: Frozen<Book>,
  before: Set<Text>,
  known: Set<Text>,
  gained: Set<Text>,
  lost: Set<Text>,
) -> Frozen<Book> {
  proved require is_measured(book, before)
  proved require every meaning: Text {
    gained.has(meaning) == (known.has(meaning) and not before.has(meaning))
      and lost.has(meaning) == (before.has(meaning) and not known.has(meaning))
  }

  claim is_measured(result, known) and identical(result.story, book.story)

  if not lost.is_empty() and uses_any(book.story, lost) {
    return Frozen.of(measure(book.story, known))
  }

  // None of its words has been lost, so only the unfamiliar ones need another look.
  proof familiar_words_stay(book.story.words, before, known)
  if not book.new_words.any((meaning, _) => gained.has(meaning)) {
    proof unaffected_book_stays(book, before, known)
    return book
  }

  unfamiliar = book.unfamiliar.filter(word => not coverage.is_familiar(word, known))
  var new_words = book.new_words
  new_words.retain((meaning, _) => not known.has(meaning))
  Frozen.of(book_of(book.story, known, unfamiliar, new_words))
}

fn uses_any(story: Story, meanings: Set<Text>) -> Bool {
  story.words.any(word => word.meanings.value.any(meaning => meanings.has(meaning)))
}

pub fn Library.with_read_files(take self, take read_files: Set<Text>) -> Library {
  Library { ..self, read_files }
}

// Returns the books that have these files, in the same order. A file that's missing is left out.
pub fn Library.ids_of(self, file_names: Set<Text>) -> List<Size> {
  claim every id: Size {
    result.has(id) == (@books.get(id) is some(book) and file_names.has(book.story.file_name))
  }

  ids: List<Size> = List.filled_by(@books.size, id => id)
  ids
    .filter(id => file_names.has(@books[id].story.file_name))
    .sorted_by(
      id => file_names.position(@books[id].story.file_name) else panic("it was just found")
    )
}

pub fn Library.id_of(self, file_name: Str) -> Size {
  @books.find_where(book => book.story.file_name == file_name)
    else panic("no story is lost during a lesson")
}

pub spec fn Library.has_been_read(self, id: Int) -> Bool {
  @books.get(id) is some(book) and @read_files.has(book.story.file_name)
}

pub fn Library.is_read(self, id: Size) -> Bool {
  claim result == @has_been_read(id)

  @read_files.has(@books[id].story.file_name)
}

// Returns the number of stories that are waiting to be read, and the number that have been.
pub fn Library.readable_and_read(self, comfort: Comfort) -> (Size, Size) {
  claim result.0 == @books.count(
    book => book.coverage.is_readable(comfort) and not @read_files.has(book.story.file_name)
  )

  unread = @books.filter(book => not @read_files.has(book.story.file_name))
  (unread.count(book => book.coverage.is_readable(comfort)), @books.size - unread.size)
}

// The number of a story's words whose meanings are all known or learned.
spec fn familiar_after(words: [Word], known: Set<Text>, learned: Set<Text>) -> Int {
  words.count(
    word => word.meanings.value.all(meaning => known.has(meaning) or learned.has(meaning))
  )
}

pub spec fn Library.is_readable_now(self, id: Int, comfort: Comfort) -> Bool {
  @books.get(id) is some(book)
    and book.story.words.size > 0
    and 100 * book.story.words.count(word => coverage.is_familiar(word, @known))
      >= comfort * book.story.words.size
}

pub spec fn Library.is_readable_after(self, id: Int, comfort: Comfort, learned: Set<Text>) -> Bool {
  @books.get(id) is some(book)
    and book.story.words.size > 0
    and 100 * familiar_after(book.story.words, @known, learned) >= comfort * book.story.words.size
}

// Learning more words never puts a story out of reach.
pub proof fn Library.stays_readable(self, id: Int, comfort: Comfort, learned: Set<Text>) {
  claim if @is_readable_now(id, comfort) { @is_readable_after(id, comfort, learned) }
}

pub proof fn Library.no_study_opens_nothing(self, comfort: Comfort, learned: Set<Text>) {
  claim if learned.is_empty() {
    every id: Size {
      @is_readable_after(id, comfort, learned) == @is_readable_now(id, comfort)
    }
  }
}

// Returns what a book's coverage would be once these words were learned too.
pub fn Library.coverage_after(self, id: Size, learned: Set<Text>) -> Coverage {
  require id < @books.size

  claim result.total == @books[id].story.words.size
  claim result.familiar == familiar_after(@books[id].story.words, @known, learned)

  book = @books[id]
  proof only_unfamiliar_words_change(book.story.words, @known, learned)
  gained = book.unfamiliar.count(
    word => word.meanings.value.all(meaning => @known.has(meaning) or learned.has(meaning))
  )
  Coverage { ..book.coverage, familiar: book.coverage.familiar + gained }
}

proof fn only_unfamiliar_words_change(words: [Word], known: Set<Text>, learned: Set<Text>) {
  claim familiar_after(words, known, learned)
    == words.count(word => coverage.is_familiar(word, known))
      + familiar_after(words.filter(word => not coverage.is_familiar(word, known)), known, learned)

  if words.size > 0 {
    only_unfamiliar_words_change(words[..words.size - 1], known, learned)
  }
}
