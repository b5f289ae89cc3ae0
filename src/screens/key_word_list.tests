import /test/keyboard { down, left }
import ../fixtures
import ../key_words
import ../viewing { screen_of, selection_of }

test "the key words open more stories as their number grows" {
  lesson = fixtures.sample_lesson()
  expect screen_of(lesson, "3{left}{left}{left}").contains("Key words: up to 1")
  expect screen_of(lesson, "3{left}{left}").contains("Then readable: 2 more")
  expect screen_of(lesson, "3{left}").contains("Then readable: 3 more")
}

test "the key words take the study list as learned" {
  screen = screen_of(fixtures.sample_lesson(), "{down} 3")
  expect screen.contains("beyond the study list") and screen.contains("Then readable: 1 more")
  expect screen.contains("The Storm") and not screen.contains("The Lighthouse")
}

test "it says so if there are no key words" {
  expect screen_of(fixtures.sample_lesson(), "{"-".repeat(30)}3")
    .contains("No other story can be opened with just 3 words")
}

test "each key word is shown with its uses, and what it opens has the study list too" {
  texts: List<Text> = ["# A\ncat cat", "# B\ncat owl owl", "# C\nelk owl"]
  screen = screen_of(fixtures.lesson_of(texts, "", ""), "a 3")
  expect screen.contains("owl ×3 in 2 of the stories below elk ×1 in 1 of the stories below")
  expect screen.contains("B 3 2 0.0% → 100.0% C 2 2 0.0% → 100.0%")
}

test "k learns the selected key word, and others are chosen" {
  lesson = fixtures.lesson_of(["# A\nowl", "# B\nowl", "# C\nelk", "# D\nant"], "", "")
  screen = screen_of(lesson, "3{left}\t{down}k")
  expect screen.contains("Learned “elk”.")
    and screen.contains("owl ×2 in 2 of the stories below ant ×1")
  expect selection_of(lesson, "3{left}\t{down}k").starts_with("ant")
}

test "the screen says so just when the search stopped early, whether or not it found words" {
  library = fixtures.sample()
  app = App.new(library, 95)
  (is_best, has_words) = (each(true, false), each(true, false))
  found = if has_words {
    KeyWords { ..key_words.find(library, app.plan, app.budget), is_best }
  } else {
    KeyWords { words: [], opened: [], is_best }
  }

  var session = ui.Session.new((80, 24)), selected: Size = 0
  frame = session.render((edit provider) => with ui.View = edit provider {
    show_words(library, app, found, edit selected)
  })

  expect frame.text().contains("a better one may exist") == not is_best
  expect frame.text().contains("No other story can be opened") == (is_best and not has_words)
}
