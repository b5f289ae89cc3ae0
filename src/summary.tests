import ./fixtures
import ./lesson { Change }
import ./record

fn summary_of(listed: List<Size>) -> Text? {
  texts: List<Text> = [
    "# A\ncat cats owl",
    "# B\nowl owl cat cat",
    "# C\ncat",
    "# D\nowl",
    "# E\nelk",
  ]
  library = fixtures.library_of(texts, "cats,cat", "")
  of_plan(library, Plan.new(library, 95, listed))
}

test "the summary has the whole list in its order, each word once and all that they open" {
  expect summary_of([1, 0])
    == "Reading list\n  B\n  A\n\nStudy list\n  owl ×3\n  cat ×4\n\nThen readable at 95%\n  C\n  D"
}

test "a section with nothing in it is left out" {
  expect summary_of([4]) == "Reading list\n  E"
  expect summary_of([]) is none
}

fn summary_after(changes: List<Change>) -> Text? {
  saved = record.parse("{record.heading}\nread 002.txt\nlearned cats\nlearned ant")
  texts: List<Text> = ["# A\nowl", "# B\nelk", "# C\ncat", "# D\nbee"]
  var lesson = fixtures.lesson_of(texts, "cats,cat", "", record: saved)
  for change in changes { lesson = lesson.after(change) }
  of_lesson(lesson, Plan.new(lesson.library, 95, lesson.listed()))
}

test "what the record has gained comes last, with the oldest first" {
  expect summary_after([
    :list("003.txt"),
    :finish("001.txt", []),
    :finish("000.txt", ["owl"]),
    :learn("elk"),
  ]) == "Reading list\n  D\n\nRead this lesson\n  B\n  A\n\nLearned this lesson\n  owl\n  elk"
  expect summary_after([:learn("elk")]) == "Learned this lesson\n  elk"
  expect summary_after([:finish("001.txt", [])]) == "Read this lesson\n  B"
}

test "nothing is gained by what was there at the start, or was taken back" {
  expect summary_after([]) is none
  expect summary_after([
    :finish("000.txt", ["owl"]),
    :take_back_word("owl"),
    :take_back_story("000.txt"),
  ]) is none
  expect summary_after([
    :take_back_story("002.txt"),
    :take_back_word("ant"),
    :finish("002.txt", ["ant"]),
  ]) is none
  expect summary_after([:take_back_word("cats"), :learn("cat")]) is none
}

test "a word is printed with its joiners, and without a mark that changes the text's direction" {
  lesson = fixtures.lesson_of(["a a b"], "a,x\u{200c}y\u{202e}\nb,\u{200f}z\u{200c}w", "")
  after = lesson.after(:learn("\u{200f}z\u{200c}w"))
  expect of_lesson(after, Plan.new(after.library, 95, [0]))
    == "Reading list\n  000\n\nStudy list\n  x\u{200c}y ×2\n\nLearned this lesson\n  z\u{200c}w"
}
