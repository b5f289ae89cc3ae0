import extra/tui { Frame }
import /test/keyboard { down, end, escape, home, left, page_down, page_up, right, up }
import ../fixtures { open_a }
import ../lesson { Lesson }
import ../viewing { Viewer, frame_of, screen_of, selection_in, selection_of, squeeze }

const open_the_letter = "{down.repeat(3)}\r"

test "Enter opens a story, and Escape goes back to where it was" {
  lesson = fixtures.sample_lesson()
  screen = screen_of(lesson, "{down}\r")
  expect screen.contains("The Red Boat · 96.7% familiar") and screen.contains("harbor×2")
  expect screen.contains("net ×2")
  expect screen_of(lesson, "{down}\r{escape}") == screen_of(lesson, down)
}

test "d scrolls to each dense patch in turn" {
  filler = "so\n".repeat(100)
  lesson = fixtures.lesson_of(["odd {filler}a b c d\n{filler}w x y z"], "", "so")
  expect frame_of(lesson, "\rd").text().contains("! a b c d")
  expect frame_of(lesson, "\rdd").text().contains("! w x y z")
  expect frame_of(lesson, "\rddd").text().contains("! a b c d")
}

test "the arrows step through the unfamiliar words, and explain each" {
  lesson = fixtures.sample_lesson()
  expect selection_of(lesson, "{open_the_letter}{right}{right}") == "rusty"
  expect selection_of(lesson, "{open_the_letter}{left}") == "saw†"
  expect screen_of(lesson, "{open_the_letter}{left}")
    .contains("saw: saw (new, 1 time) or see (known)")
}

test "k learns the word that's selected in the text, and the arrows go on from where it was" {
  lesson = fixtures.owl_lesson()
  keys = "{open_a}{right}{right}k"
  screen = screen_of(lesson, keys)
  expect screen.contains("A · 57.1% familiar") and screen.contains("New words: 4")
  expect screen.contains("so owl elk saw elk ant so") and screen.contains("Learned “elk”.")
  expect selection_of(lesson, keys) == "" and selection_of(lesson, "{keys}{right}") == "saw"
  expect selection_of(lesson, "{keys}{left}") == "owl"
    and selection_of(lesson, "{keys}u") == "elk×2"
}

test "k learns nothing without a selection" {
  screen = screen_of(fixtures.owl_lesson(), "{open_a}{each("", "{right}k")}k")
  expect screen.contains("Select a new word first")
}

test "k learns the selected one of the new words while they have the focus" {
  lesson = fixtures.owl_lesson()
  expect screen_of(lesson, "{open_a}{left}\t{down}k").contains("Learned “owl”.")
  expect screen_of(lesson, "{open_a}\tkk").contains("Learned “owl”.")
  expect screen_of(lesson, "{open_a}\t{left}k").contains("Learned “ant”.")
  expect screen_of(lesson, "{open_a}\tkkkkkk").contains("A · 100.0% familiar")
}

// Returns the numbers in the top rows of a story's text.
fn top_numbers(frame: Frame, rows: Size) -> List<Int> {
  texts = frame.text().lines()[2..2 + rows].map(line => line.cut_text("││").0)
  texts.flat_map(text => text.words().filter_map(word => word.to_int()))
}

// Returns the word that's selected in a story's text, and what's in the top row.
fn reading(lesson: Lesson, keys: Str) -> (Text, Text) {
  frame = frame_of(lesson, "a\r{keys}")
  (selection_in(frame), squeeze(frame.text().lines()[2]))
}

test "an open story keeps its place while its marks come and go" {
  text = List.filled_by(900, at => "owl {at} elk {at} ant {at}").join(" ")
  lesson = fixtures.lesson_of([text], "", "")
  scrolled = "a\r{page_down.repeat(each(1, 9))}\t"
  before = top_numbers(frame_of(lesson, scrolled), 1)
  expect before[0] > 10

  // The row may have begun with the word before that number, which can end the new top row.
  after = frame_of(lesson, "{scrolled}{each("k", "kk", "kkk", "kku", "f\r", "f \r")}")
  expect top_numbers(after, 2).has(before[0])
  expect top_numbers(frame_of(lesson, "{scrolled}kkkuuu"), 1) == before
}

test "a selected word in the last row stays in view when marks come back above it" {
  lesson = fixtures.lesson_of(["{"owl ".repeat(500)}elk"], "", "")
  expect selection_of(lesson, "a\r{right}k{left}u") == "elk"
}

test "a selected word stays in view when its meaning takes rows from the text" {
  (above, below) = (each(0, 15, 17, 18, 40), each(0, 1, 30))
  text = "{"so\n".repeat(above)}elk\n{"so\n".repeat(below)}"
  lesson = fixtures.lesson_of([text], "elk,elk{" (a deer)".repeat(each(1, 10, 100))}", "so")
  for keys in [Text(right), Text(left), "{end}{left}", "{right}ku"] {
    expect reading(lesson, keys).0 == "elk"
  }

  if above <= 13 { expect reading(lesson, right).1 == reading(lesson, "").1 }
}

test "Right and Left begin from what's on the screen" {
  animals = Map.of_pairs([(1, " owl"), (50, " elk"), (52, " yak"), (100, " emu")])
  lines = List.filled_by(100, at => "{at + 1} We go{animals.get(at + 1) else ""}.")
  lesson = fixtures.lesson_of([lines.join("\n")], "", "we,go")
  at_45 = down.repeat(44)
  (word, top_row) = reading(lesson, "{at_45}{right}")
  expect word == "elk" and top_row.starts_with("45 We go.")
  expect reading(lesson, "{at_45}{right.repeat(2)}").0 == "yak"
  on_emu = "{at_45}{right.repeat(3)}"
  expect reading(lesson, on_emu).0 == "emu"
  expect reading(lesson, "{on_emu}{up.repeat(38)}").1.starts_with("45 We go.")
  expect reading(lesson, "{on_emu}{up.repeat(38)}{left}").0 == "yak"
  expect reading(lesson, "{down.repeat(19)}{right}").0 == "elk"
  expect reading(lesson, "{down.repeat(19)}{left}").0 == "owl"
}

type Line = Int where 1 <= it <= 70

table Stroke | keys: Text {
  next       | right
  previous   | left
  learn      | "k"
  line_up    | up
  line_down  | down
  page_up    | page_up
  page_down  | page_down
  to_start   | home
  to_end     | end
}

// A line may have two unfamiliar words.
fn word_at(place: (Line, Bool)) -> Text { "{if place.1 { "yak" } else { "elk" }}{place.0}" }

// Each line begins with its number, so the model can read from the screen which of them it shows.
test "after any scrolling, Right and Left select a model's word, and scroll only to reach it" (
  places: List<(Line, Bool)>,
  strokes: List<Stroke>,
) {
  var unfamiliar = Set.of(places).keys().sorted(), last: (Line, Bool)? = none
  lines = List.filled_by(70, at => {
    words = unfamiliar.filter(place => place.0 == at + 1).map(place => word_at(place))
    "{at + 1} so {words.join(" ")}"
  })

  var viewer = Viewer.new(fixtures.lesson_of([lines.join("\n")], "", "so"))
  var frame = viewer.press("a\r")
  for stroke in strokes.first_items(30) {
    shown = top_numbers(frame, 18)
    (top, bottom) = (shown[0], shown[17])
    frame = viewer.press(stroke.keys)
    if stroke is :learn { unfamiliar.retain(place => place != last) }
    if stroke is not :next | :previous or unfamiliar.is_empty() { continue }

    from = if last is some(place) and top <= place.0 <= bottom { last } else { none }
    expected = if stroke is :next {
      unfamiliar.first_where(place => from.map(other => place > other) else (place.0 >= top))
        else unfamiliar[0]
    } else {
      unfamiliar.last_where(place => from.map(other => place < other) else (place.0 <= bottom))
        else unfamiliar[unfamiliar.size - 1]
    }

    expect selection_in(frame) == word_at(expected)
    if top <= expected.0 <= bottom { expect top_numbers(frame, 18) == shown }
    last = expected
  }
}

test "a selected word that's split between rows is on the screen while any of it is" {
  text = "ant {"x".repeat(120)} elk\nyak\n{"so\n".repeat(40)}"
  lesson = fixtures.lesson_of([text], "", "so")
  scrolled = "{right.repeat(2)}{down.repeat(each(1, 2))}"
  expect reading(lesson, scrolled).1.contains("xx")
  expect reading(lesson, "{scrolled}{left}").0 == "ant"
}

test "Right steps through the words even if the window has no room for the text" {
  var viewer = Viewer.new(fixtures.owl_lesson(), size: (each(4, 80), each(3..8)))
  _ = viewer.press("{open_a}{right.repeat(2)}k")
  expect viewer.state.lesson.record.learned.keys() == ["elk"]
}
