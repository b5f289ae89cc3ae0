import /test/keyboard { down, end }
import ../fixtures
import ../record
import ../viewing { screen_of }

fn progress_after(keys: Str) -> Text {
  entries = "read 001.txt\nread gone.txt\nread 000.txt\nlearned so\nlearned bats\nlearned owls\nlearned elk\nlearned owl"
  form_table = "owls,owl\nbats,bat (club)\nbats,bat (animal)"
  saved = record.parse("{record.heading}\n{entries}")
  lesson = fixtures.lesson_of(["# A\nso bats", "# B\nso owl"], form_table, "so", record: saved)
  screen_of(lesson, "4{keys}")
}

test "Progress has the read stories and the learned words, newest first" {
  screen = progress_after("")
  expect screen.contains("Read: 2 stories")
    and screen.contains("(read) A 2 2 50.0% (read) B 2 0 100.0%")
  expect screen.contains(
    "owl elk owls now stands for owl bats is now ambiguous, so it doesn't count so is in the known words too"
  )
}

test "Progress has a word once, as it's first spelled, and x takes all of its spellings" {
  (form_table, first, shown) = each(
    ("", "a\u{200c}b", "a\u{200c}b ╰"),
    ("x,a\u{200c}b", "a\u{ad}b", "a\u{200c}b ╰"),
    ("ab,x\nab,y", "a\u{200c}b", "a\u{200c}b is now ambiguous"),
  )
  saved = record.parse("{record.heading}\nlearned {first}\nlearned ab")
  lesson = fixtures.lesson_of(["so"], form_table, "", record: saved)
  screen = screen_of(lesson, "4")
  expect screen.contains("Learned: 1 word") and screen.contains("╮ {shown}")
  expect screen_of(lesson, "4x").contains("Learned: 0 words")
}

test "x takes back a story, which is unread and unlisted, and its words stay learned" {
  screen = progress_after("{down}x")
  expect screen.contains("Read: 1 story") and screen.contains("Learned: 5 words")
  expect progress_after("{down}x1").contains("Readable now: 1 of 2 stories · 1 read")
  expect screen_of(fixtures.sample_lesson(), "{down} f\r4x2").contains("Reading list: 0 stories")
  expect progress_after("{down}xu").contains("Undid taking back “B”.")
}

test "x takes back a word in each way that it was learned, unless the known words have it" {
  screen = progress_after("\t{each(Text(), down.repeat(2))}x")
  expect screen.contains("Learned: 3 words") and screen.contains("(read) B 2 1 50.0%")
  expect progress_after("\t{down.repeat(3)}x").contains("owl elk owls now stands for owl so is in")
  still_known = progress_after("\t{end}x")
  expect still_known.contains("the known words still have it")
    and still_known.contains("(read) B 2 0 100.0%")
}

test "x goes on to the words when the stories have gone, and does nothing once Progress is empty" {
  lesson = fixtures.sample_lesson()
  expect progress_after("xxx").contains("Took back “owl”.")
  expect screen_of(lesson, "{down}f\r4xxxxx") == screen_of(lesson, "4")
}
