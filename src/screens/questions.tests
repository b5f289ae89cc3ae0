import /test/keyboard { down, end, escape, right }
import ../fixtures { open_a }
import ../viewing { frame_of, screen_of }

test "k asks which meaning was learned, and Escape cancels" {
  lesson = fixtures.owl_lesson()
  on_saw = "{open_a}{right.repeat(3)}"
  expect screen_of(lesson, "{on_saw}k").contains("enter learn escape cancel")
  expect screen_of(lesson, "{on_saw}k{down}\r").contains("Learned “saw”.")
  expect screen_of(lesson, "{on_saw}k u{escape}") == screen_of(lesson, on_saw)
}

test "f shows all of a story's repeated words, ticked, and Space unticks or ticks one" {
  lesson = fixtures.lesson_of(["# A\ncat cat", "# B\ncat cat owl elk elk elk"], "", "")
  screen = screen_of(lesson, "a {down}f")
  expect screen.contains("Finish B")
    and screen.contains("[✓] cat ×2")
    and screen.contains("[✓] elk ×3")
  expect screen.ends_with("space untick enter finish escape cancel") and not screen.contains("owl")
  expect frame_of(lesson, "a {down}f{down} ").text().contains("[ ] elk ×3")
  expect screen_of(lesson, "a {down}f  ") == screen
}

test "f shows the study list's words that a story uses just once, but only if it's listed" {
  lesson = fixtures.lesson_of(["# A\ncat cat ant ant", "# B\nelk elk owl cat"], "", "")
  listed = screen_of(lesson, "a {down} f")
  expect listed.contains("[✓] elk ×2 [✓] cat ×1") and listed.count("[✓]") == 2
  unlisted = screen_of(lesson, "a {down}f")
  expect unlisted.contains("[✓] elk ×2") and unlisted.count("[✓]") == 1
}

test "every one of a long list of repeated words can be reached" {
  lesson = fixtures.lesson_of([List.filled_by(60, at => "w{at / 2}").join(" ")], "", "")
  expect frame_of(lesson, "af{end} ").text().contains("[ ] w29 ×2")
  expect frame_of(lesson, "af{end} \r").text().contains("and learned 29 words.")
}
