import ./fixtures { Headword, Token, counts }
import ./key_words
import ./plan { Plan }

test "a name's possessive isn't a word to learn" {
  text = "Tom has a dog. Tom's dog is big. We like Tom. Tom’s dog is a big dog."
  expect counts(text, "has, a, dog, is, big, we, like") == (13, 1000, "")
}

test "a listed name's possessive isn't a word to learn" {
  expect counts("Anna's dog is big.", "dog, is, big", names: "Anna") == (3, 1000, "")
}

test "a possessive can show that a word is a name" {
  expect counts("We like Tom's dog. Tom is big.", "we, like, dog, is, big") == (5, 1000, "")
}

test "a possessive isn't a name if the story has its word in lower case" {
  expect counts("We like Wolf's den. A wolf is big.", "we, like, den, a, is, big")
    == (8, 750, "wolf's ×1, wolf ×1")
}

test "a listed 's is split off a name, and counted" {
  expect counts("We like Tom. Tom's dog is big.", "we, like, dog, is, big", "'s,'s")
    == (6, 833, "'s ×1")
}

test "a name never counts, and is never offered for study" {
  (first, second) = (each("Tom", "Tom's", "Tom’s"), each("Tom", "Tom's", "Tom’s"))
  (opening, names) = each(("We like", ""), ("We like.", "Tom"), ("We like.", "Tom's"))
  text = "{opening} {first}. {second} owl. {second} owl."
  library = fixtures.library_of([text], "", "we, like", names)
  expect library.books[0].coverage == Coverage { familiar: 2, total: 4 }
  expect Plan.new(library, 100, [0]).study_list() == ["owl"]
  expect key_words.find(library, Plan.new(library, 100, []), 10).words == ["owl"]
}

test "a name's possessive isn't split by a form that ends with an apostrophe" {
  text = "We like Lil. Lil's dog is lil'."
  known = "we, like, dog, is, little"
  expect counts(text, known, "lil',little") == (5, 1000, "")
  expect counts(text, known, "lil',little\n's,'s") == (6, 833, "'s ×1")
}

test "the easiest story is first, ties go by the files' names, and one given twice is there twice" {
  texts: List<Text> = ["# A\n1 2 3", "# B\nowl", "# C\nso owl", "# D\nso", "# B\nowl", "# E\nelk"]
  expect fixtures.library_of(texts, "", "so").books.map(book => book.story.title)
    == ["D", "C", "B", "B", "E", "A"]
}

test "a book's patches go by its words, and names don't thin them out" {
  easy = "so ".repeat(9)
  text = "a so Tom so b Tom Tom so so c so Tom so d {easy}lone {easy}w x y z"
  book = fixtures.library_of([text], "", "so").books[0]
  ends = book.patches.flat_map(patch => [patch.first, patch.last])
  expect ends.map(at => book.unfamiliar[at].span.in_text(text)) == ["a", "d", "w", "z"]
}

test "a listed name isn't split by a listed beginning or ending" {
  (name, ending) = (each("O'Brien", "D’Artagnan", "Ra'id", "O'Neil-Day"), each("", "'s"))
  text = "{name}{ending} dog. {name}{ending} dog."
  form_table = "o',of\nd',de\n'id,x"
  expect counts(text, "dog", form_table, name) == (2, 1000, "")
  expect counts(text, "dog, 's", form_table, name) == (if ending == "" { 2 } else { 4 }, 1000, "")
}

test "a listed name with a full stop is set aside" {
  text = "Dr. Watson ran. Dr. Watson ran. J.R. Hartley ran."
  expect counts(text, "ran", names: "Dr. Watson\nJ.R. Hartley") == (3, 1000, "")
}

test "a listed name is set aside in a script that has no capitals" {
  expect counts("राम घर गया। राम खुश है।", "घर, गया, खुश, है", names: "राम") == (4, 1000, "")
}

test "a listed name is set aside when its capital isn't its first letter" {
  text = "We met d'Artagnan, and d'Artagnan ran."
  expect counts(text, "we, met, and, ran", each("", "d',de"), "d'Artagnan") == (4, 1000, "")
}

test "a listed name is set aside whatever punctuation it has" {
  name = each("哈利·波特", "Mary\u{2011}Ann", "Robert (Bob)", "James'")
  expect counts("{name} ran. {name} ran.", "ran", names: name) == (2, 1000, "")
}

test "I'm and I'll are words to learn, and not names" {
  text = "Now I'm here and I’ll stay, and I'm here."
  expect counts(text, "now, here, and, stay, I") == (9, 666, "i'm ×2, i'll ×1")
}

test "the table's words in a listed name count where the name isn't whole" {
  text = "We like Little Red Riding Hood. Little cat is big. Red dog is big. Hood is big."
  known = "we, like, cat, dog, is, big"
  expect counts(text, known, "little,little\nred,red", "Little Red Riding Hood")
    == (12, 833, "little ×1, red ×1")
}

test "a listed name's parts in lower case are set aside with it, and only with it" {
  text = "We like van Gogh's van. The van is in The Hague. We like al-Rashid."
  expect counts(text, "we, like, the, is, in", "van,van", "van Gogh\nal-Rashid\nThe Hague")
    == (9, 777, "van ×2")
}

test "a known word that's a part of a listed name is set aside alone only if it's listed alone too" {
  text = "Rose Lee ran. Rose ran. Lee ran."
  expect counts(text, "rose, ran", names: "Rose Lee") == (4, 1000, "")
  expect counts(text, "rose, ran", names: "Rose Lee, Rose") == (3, 1000, "")
}

test "a word that's learned changes the percentages and the order, and no name" {
  library =
    fixtures.library_of(["# G\nWe like Hope and owls.", "# E\nWe like hope."], "", "we, like, and")
  after = library.with_known(library.known.union(Set.of(["hope"])))
  expect after.books.map(book => (book.story.title, book.coverage.total, book.coverage.familiar))
    == [("E", 3, 3), ("G", 4, 3)]
}

test "whatever was known before, a library is just as if it had been loaded with these words" (
  stories: [List<Token>; 5],
  vocabularies: [List<Headword>; 4],
) {
  var library = fixtures.tiny_library(stories, [])
  for vocabulary in vocabularies {
    loaded = fixtures.tiny_library(stories, vocabulary)
    library = library.with_known(loaded.known)
    expect library == loaded
    expect library.books.map(book => book.new_words.keys())
      == loaded.books.map(book => book.new_words.keys())
  }
}
