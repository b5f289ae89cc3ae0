import /test/keyboard { down, end, escape, right, up }
import ../fixtures { open_a }
import ../record
import ../viewing { frame_of, screen_of, selection_of }

test "the library starts narrowed to what's readable, with the easiest first" {
  lesson = fixtures.sample_lesson()
  screen = screen_of(lesson, "")
  expect screen.contains("Readable now: 5 of 9 stories") and not screen.contains("The Storm")
  expect selection_of(lesson, "").starts_with("The Cat Who Waited")
}

test "a shows every story, and then narrows them again" {
  lesson = fixtures.sample_lesson()
  expect selection_of(lesson, "a{end}").starts_with("The Clockmaker")
  expect screen_of(lesson, "aa") == screen_of(lesson, "")
}

test "the comfort level narrows the library, and stays between 1 and 100" {
  lesson = fixtures.sample_lesson()
  expect screen_of(lesson, "--").contains("The Storm")
  expect screen_of(lesson, "+".repeat(9)).contains("Comfort 100%")
  expect screen_of(lesson, "+++++").contains("Readable now: 1 of 9 stories")
  expect screen_of(lesson, "-".repeat(120)).contains("Comfort 1%")
}

test "the selection stays on its story when the library is narrowed" {
  lesson = fixtures.sample_lesson()
  expect selection_of(lesson, "{down}a-") == selection_of(lesson, down)
}

test "the selection stays on its story when a learned word changes the order" {
  lesson = fixtures.owl_lesson()
  keys = "{open_a}\tkkkk"
  expect screen_of(lesson, "{keys}{escape}").contains("B 2 0 100.0% A 7 1 85.7%")
  keys_without_owl = "{open_a}\tk{down}kkk{escape}"
  expect screen_of(lesson, keys_without_owl).contains("A 7 1 85.7% B 2 1 50.0%")
  expect selection_of(lesson, keys_without_owl).starts_with("A 7")
}

test "stories that tie go by their files' names, whatever was learned and taken back" {
  lesson = fixtures.lesson_of(["# Zebra\nWe like owls.", "# Ant\nWe like elks."], "", "we,like")
  tied = "Zebra 3 1 66.6% Ant 3 1 66.6%"
  expect screen_of(lesson, "a").contains(tied)

  learned = "a{down}\r{right}k{escape}"
  expect screen_of(lesson, learned).contains("Ant 3 0 100.0% Zebra 3 1 66.6%")
  taken_back = "{learned}4x1"
  expect screen_of(lesson, taken_back).contains(tied)
  expect screen_of(lesson, "{taken_back}u").contains("Undid taking back “elks”.")
  undone = screen_of(lesson, "{taken_back}uu")
  expect undone.contains("Undid learning “elks”.") and undone.contains(tied)
}

test "a library with nothing readable says what to do" {
  lesson = fixtures.lesson_of(["quite hard", ""], "", "")
  expect frame_of(lesson, "").text().contains("No story is 95% familiar. Press a")
}

test "a library whose readable stories have all been read says that no unread one is" {
  screen = screen_of(fixtures.lesson_of(["We go."], "", "we,go"), "f\r")
  expect screen.contains("Readable now: 0 of 1 story · 1 read")
  expect screen.contains("No unread story is 95% familiar.")
}

test "Space lists a story, which brings those that it opens into the library" {
  lesson = fixtures.sample_lesson()
  screen = screen_of(lesson, "{down} ")
  expect screen.contains("✓ The Red Boat") and screen.contains("the reading list opens 2 more")
  expect screen.contains("The Lighthouse 120 5 93.3% → 96.6%")
  expect screen_of(lesson, "{down}\r {escape}") == screen
}

test "Space again puts the screen back as it was" {
  lesson = fixtures.sample_lesson()
  expect screen_of(lesson, "{down}  ") == screen_of(lesson, down)
}

test "a read story isn't counted or in the narrowed library, and a shows it as read" {
  lesson = fixtures.lesson_of(
    ["# A\nso", "# B\nso"],
    "",
    "so",
    record: record.parse("{record.heading}\nread 000.txt"),
  )
  narrowed = screen_of(lesson, "")
  expect narrowed.contains("Readable now: 1 of 2 stories · 1 read")
    and narrowed.count("100.0%") == 1
  expect screen_of(lesson, "a").contains("(read) A 1 0 100.0% B 1 0 100.0%")
  expect frame_of(lesson, "a{up}").text().contains("This story has been read.")
  pressed = frame_of(lesson, "a{up}{each("", "\r")}{each(" ", "f")}").text()
  expect pressed.contains("This story has already been read.")
    and pressed.contains("Reading list (0)")
}
