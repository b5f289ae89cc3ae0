import /test/keyboard { down, end, home, up }
import ../fixtures { Syllable, list_boat_and_bread }
import ../viewing { frame_of, read_all, screen_of, selection_of, strip_of, without_spaces }

test "the reading list shows its stories, its words and what they open" {
  screen = screen_of(fixtures.sample_lesson(), "{list_boat_and_bread}2")
  expect screen.contains("Reading list: 2 stories") and screen.contains("Study list: 4 words")
  expect screen.contains("net ×2 The Red Boat") and screen.contains("The Lighthouse 93.3% → 96.6%")
}

test "a story can be removed on the reading list's own screen" {
  lesson = fixtures.sample_lesson()
  screen = screen_of(lesson, "{list_boat_and_bread}2 ")
  expect screen == screen_of(lesson, "{down}{down} 2") and not screen.contains("harbor")
  expect screen_of(lesson, "{list_boat_and_bread}2   \r") == screen_of(lesson, "2")
}

test "a word that two listed stories share is on the study list once" {
  lesson = fixtures.lesson_of(["# A\ncat cat", "# B\ncats cat", "# C\ncat"], "cats,cat", "")
  screen = screen_of(lesson, "a {down} {down} 2")
  expect screen.contains("cat ×5 A, B, C ") and screen.count("cat") == 1
  expect frame_of(lesson, "a {down}").text().contains("other listed stories repeat its words")
}

test "k learns the study list's selected word, which then counts everywhere" {
  lesson = fixtures.sample_lesson()
  keys = "{down} 2\t{down}k"
  screen = screen_of(lesson, keys)
  expect screen.contains("Learned “net”.") and screen.contains("Study list: 1 word")
  expect selection_of(lesson, keys).starts_with("harbor ×2")
  expect screen_of(lesson, "{keys}k").contains("Study list: 0 words")
  expect screen_of(lesson, "{keys}k1").contains("Readable now: 7 of 9 stories")
  expect screen_of(lesson, "{keys}kuu{home}") == screen_of(lesson, "{down} 2\t")
}

test "a word's stories are beside it, on a second row if they need one" {
  texts: List<Text> = ["# The Red Boat\nnet", "# The Lighthouse\nnet", "# Market Day\nnet"]
  screen = screen_of(fixtures.lesson_of(texts, "", ""), "a {down} {down} 2")
  expect screen.contains("net ×3 The Red Boat, The Lighthouse, Market Day ╰")
}

test "a word is in view when it's selected, however many stories use it" {
  texts = List.filled_by(30, at => "# The Long Story {at}\nnet owl elk")
  lesson = fixtures.listed_lesson(texts, "", "")
  (keys, word) = each(("", "net"), (down, "owl"), (end, "elk"), ("{end}{up}", "owl"))
  expect selection_of(lesson, "2\t{keys}").starts_with("{word} ×30")
}

test "a word's stories leave room for the other words, and all of them can be seen" {
  titles = List.filled_by(12, at => "The Adventure of the Boat {at + 1}")
  texts =
    List.filled_by(12, at => "# {titles[at]}\nWe like net{if at == 0 { " owl owl" } else { "" }}.")
  lesson = fixtures.listed_lesson(texts, "", "we,like")
  expect strip_of(lesson, "2", 0, 40).contains("net ×12 {titles[0]} +11 more owl ×2 {titles[0]} ╰")
  expect screen_of(lesson, "2\t").contains("s stories")
  expect strip_of(lesson, "2\ts", 15, 65).contains("╮ {titles.join(" ")} ╰")
}

type TitleLength = Int where 0 <= it <= 12

test "a word's stories take two rows at most, each is named or counted, and s has them all" (
  first: TitleLength,
  others: List<TitleLength>,
  syllable: Syllable,
  pick: u8,
) {
  lengths = [first] + copy others.first_items(20)
  titles = List.filled_by(lengths.size, at => "T{at}{syllable.text.repeat(lengths[at])}.")
  word = "w".repeat(1 + pick % 28)
  lesson = fixtures.listed_lesson(titles.map(title => "# {title}\n{word} {word}"), "", "")
  shown = ui.highlighted_text(frame_of(lesson, "2\t"))
  (entry, stories) = ("{word} ×{2 * titles.size}", shown.lines())
  expect stories.size <= if stories[0].trim() == entry { 3 } else { 2 }

  named = shown.count("T")
  rest = if named < titles.size { "+{titles.size - named} more" } else { "" }
  expect without_spaces(shown) == without_spaces("{entry}{titles[..named].join(",")}{rest}")
  expect shown.contains(rest)
  if tui.display_width(titles.join(", ")) <= 17 { expect named == titles.size }

  at = pick % titles.size
  expect read_all(lesson, "2\ts{down.repeat(at)}", frame => ui.highlighted_text(frame))
    == without_spaces(titles[at])
}
