import /test/keyboard { down, end }
import ../fixtures
import ../viewing { frame_of, screen_of }

test "a readable story still warns of its dense patch" {
  lesson = fixtures.sample_lesson()
  screen = screen_of(lesson, "")
  expect screen.contains("The Letter 141 6 95.7% ! 1") and screen.count("!") == 1
  expect screen_of(lesson, down.repeat(3)).contains("! 1 dense patch of unfamiliar words")
}

test "a story's dense patches are warned of wherever it's shown" {
  easy = "so ".repeat(200)
  texts: List<Text> = ["# A\ncat cat", "# B\ncat cat cat cat\n{easy}\ncat cat cat cat"]
  lesson = fixtures.lesson_of(texts, "", "so")
  shown_after = [
    ("", "B 208 1 96.1% ! 2"),
    ("", "! 2 dense patches of unfamiliar words"),
    (" 2", "✓ B 208 1 96.1% → 100.0% ! 2"),
    ("++3", "B 208 1 96.1% → 100.0% ! 2"),
    ("++a{down} 2", "B ! 96.1% → 100.0%"),
    ("\r", "! cat×8 cat×8 cat×8 cat×8"),
  ]
  for (keys, text) in shown_after { expect screen_of(lesson, keys).contains(text) }
}

test "selecting a story previews what it would teach and open" {
  screen = screen_of(fixtures.sample_lesson(), down)
  expect screen.contains("If added to the reading list: The Red Boat")
  expect screen.contains("Learn 2 harbor ×2, net ×2 Opens 2 The Fish Who Talked, The Lighthouse")
}

test "the preview follows the comfort level" {
  expect screen_of(fixtures.sample_lesson(), "{down} ++").contains("Opens 1 The Fish Who Talked")
}

test "a preview with nothing to learn says whether the study list already has the story's words" {
  lesson = fixtures.lesson_of(["# A\ncat cat", "# B\ncat", "# C\nowl"], "", "")
  expect frame_of(lesson, "a {down}").text().contains("other listed stories repeat its words")
  expect frame_of(lesson, "a {end}").text().contains("nothing, since no new word is repeated")
}
