// Libraries for the other tests.
import /test/keyboard { down }
import ./lesson { Lesson }
import ./lexicon { Lexicon }
import ./library { Library }
import ./names { NameList }
import ./record { Record }
import ./story

const sample_stories = embed "../sample/stories/"
const sample_forms: [u8] = embed "../sample/forms.csv"
const sample_known: [u8] = embed "../sample/known.txt"

// The stories' files are 000.txt, 001.txt and so on.
pub fn lesson_of(
  texts: [Text],
  form_table: Str,
  known_words: Str,
  names: Str = "",
  record: Record = Record.new(),
) -> Lesson {
  var lexicon = Lexicon.parse(form_table)
  known = lexicon.read_known(known_words)
  name_list = NameList.parse(names, lexicon)
  stories = List.filled_by(
    texts.size,
    at => story.parse("{at.zero_pad(3)}.txt", texts[at], lexicon, name_list),
  )
  Lesson.new(Library.new(stories, known), lexicon, record)
}

pub fn library_of(texts: [Text], form_table: Str, known_words: Str, names: Str = "") -> Library {
  lesson_of(texts, form_table, known_words, names).library.value
}

// Returns a story's number of words, its coverage in tenths of a percent, and its new words.
pub fn counts(text: Text, known: Str, form_table: Str = "", names: Str = "") -> (Size, Int?, Text) {
  library = library_of([text], form_table, known, names)
  book = library.books[0]
  new_words = book.new_words.map((word, count) => "{word} ×{count}")
  (book.coverage.total, book.coverage.per_mille(), new_words.join(", "))
}

// Every story is on the reading list, in this order.
pub fn listed_lesson(texts: [Text], form_table: Str, known_words: Str) -> Lesson {
  listed = List.filled_by(texts.size, at => "listed {at.zero_pad(3)}.txt\n").join("")
  saved = record.parse("{record.heading}\n{listed}")
  lesson_of(texts, form_table, known_words, record: saved)
}

pub fn sample() -> Library { sample_lesson().library.value }

pub fn sample_lesson() -> Lesson {
  texts = sample_stories.map(((_, bytes)) => bytes.utf8_lossy())
  lesson_of(texts, sample_forms.utf8_lossy(), sample_known.utf8_lossy())
}

// These keys list two of the sample's stories, The Red Boat and then Bread for the King.
pub const list_boat_and_bread = "{down} {down} "

pub fn owl_lesson() -> Lesson {
  lesson_of(["# A\nso owl elk saw elk ant so", "# B\nso owl"], "saw,see\nsaw,saw", "so")
}

// These keys open story A of that lesson.
pub const open_a = "a{down}\r"

// A tiny language for generated libraries, in which stories often share words.
// The meanings are in the order of `tiny_forms`.
pub table Token | meanings: List<Text> {
  the           | ["the"]
  cat           | ["cat"]
  cats          | ["cat"]
  dog           | ["dog"]
  owl           | ["owl"]
  see           | ["see"]
  saw           | ["see", "saw"]
  left          | ["left", "leave"]
  leaves        | ["leaf", "leave"]
  nora          | []
}

pub table Headword | text: Text {
  cat              | "cat"
  see              | "see"
  saw              | "saw"
  leave            | "leave"
}

pub const tiny_forms =
  "cats,cat\nsaw,see\nsaw,saw\nleft,left\nleft,leave\nleaves,leaf\nleaves,leave"

// Each story's title is its position in `stories`. The learner also knows "the".
pub fn tiny_library(stories: [List<Token>], known: [Headword]) -> Library {
  tiny_lesson(stories, known).library.value
}

pub fn tiny_lesson(
  stories: [List<Token>],
  known: [Headword],
  record: Record = Record.new(),
) -> Lesson {
  var texts = List<Text>()
  for index, tokens in stories {
    text = tokens.map(token => if token is :nora { "Nora" } else { token.name }).join(" ")
    texts.push("# {index}\nThe {text}")
  }

  lesson_of(texts, tiny_forms, "the, {known.map(word => word.text).join(", ")}", record: record)
}

// Pieces for generated words and titles that are hard to fit in a row.
pub table Syllable | text: Text {
  short            | "ab"
  spaced           | " (of a river)"
  unbroken         | "Geschwindigkeit"
  hyphenated       | "-là"
  wide             | "猫猫猫"
  joined           | "ه\u{200c}ها"
  soft             | "be\u{ad}gren\u{ad}zung"
  wide_space       | "猫a\u{3000}"
}
