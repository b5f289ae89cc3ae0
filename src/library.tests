import ./fixtures { Headword, Token }

test "the easiest story is first, ties go by the files' names, and one given twice is there twice" {
  texts: List<Text> = ["# A\n1 2 3", "# B\nowl", "# C\nso owl", "# D\nso", "# B\nowl", "# E\nelk"]
  expect fixtures.library_of(texts, "", "so").books.map(book => book.story.title)
    == ["D", "C", "B", "B", "E", "A"]
}

test "a book's patches go by its words, and names don't thin them out" {
  easy = "so ".repeat(9)
  text = "a so Tom so b Tom Tom so so c so Tom so d {easy}lone {easy}w x y z"
  book = fixtures.library_of([text], "", "so").books[0]
  ends = book.patches.flat_map(patch => [patch.first, patch.last])
  expect ends.map(at => book.unfamiliar[at].span.in_text(text)) == ["a", "d", "w", "z"]
}

test "a word that's learned changes the percentages and the order, and no name" {
  library =
    fixtures.library_of(["# G\nWe like Hope and owls.", "# E\nWe like hope."], "", "we, like, and")
  after = library.with_known(library.known.union(Set.of(["hope"])))
  expect after.books.map(book => (book.story.title, book.coverage.total, book.coverage.familiar))
    == [("E", 3, 3), ("G", 4, 3)]
}

test "whatever was known before, a library is just as if it had been loaded with these words" (
  stories: [List<Token>; 5],
  vocabularies: [List<Headword>; 4],
) {
  var library = fixtures.tiny_library(stories, [])
  for vocabulary in vocabularies {
    loaded = fixtures.tiny_library(stories, vocabulary)
    library = library.with_known(loaded.known)
    expect library == loaded
    expect library.books.map(book => book.new_words.keys())
      == loaded.books.map(book => book.new_words.keys())
  }
}
