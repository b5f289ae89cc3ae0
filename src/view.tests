import unicode
import extra/tui { Frame }
import /test/keyboard { down, end, escape, home, left, page_down, page_up, right, up }
import ./fixtures { list_boat_and_bread, open_a }
import ./plan { Plan }
import ./viewing { Viewer, frame_of, screen_of, selection_in, selection_of, squeeze }

const open_the_letter = "{down.repeat(3)}\r"

test "Enter opens a story, and Escape goes back to where it was" {
  lesson = fixtures.sample_lesson()
  screen = screen_of(lesson, "{down}\r")
  expect screen.contains("The Red Boat · 96.7% familiar") and screen.contains("harbor×2")
  expect screen.contains("net ×2")
  expect screen_of(lesson, "{down}\r{escape}") == screen_of(lesson, down)
}

test "the arrows step through the unfamiliar words, and explain each" {
  lesson = fixtures.sample_lesson()
  expect selection_of(lesson, "{open_the_letter}{right}{right}") == "rusty"
  expect selection_of(lesson, "{open_the_letter}{left}") == "saw†"
  expect screen_of(lesson, "{open_the_letter}{left}")
    .contains("saw: saw (new, 1 time) or see (known)")
}

test "d scrolls to each dense patch in turn" {
  filler = "so\n".repeat(100)
  lesson = fixtures.lesson_of(["odd {filler}a b c d\n{filler}w x y z"], "", "so")
  expect frame_of(lesson, "\rd").text().contains("! a b c d")
  expect frame_of(lesson, "\rdd").text().contains("! w x y z")
  expect frame_of(lesson, "\rddd").text().contains("! a b c d")
}

test "the reading list shows its stories, its words and what they open" {
  screen = screen_of(fixtures.sample_lesson(), "{list_boat_and_bread}2")
  expect screen.contains("Reading list: 2 stories") and screen.contains("Study list: 4 words")
  expect screen.contains("net ×2 The Red Boat") and screen.contains("The Lighthouse 93.3% → 96.6%")
}

test "a story can be removed on the reading list's own screen" {
  lesson = fixtures.sample_lesson()
  screen = screen_of(lesson, "{list_boat_and_bread}2 ")
  expect screen == screen_of(lesson, "{down}{down} 2") and not screen.contains("harbor")
  expect screen_of(lesson, "{list_boat_and_bread}2   \r") == screen_of(lesson, "2")
}

test "a tab remembers its selection" {
  lesson = fixtures.sample_lesson()
  expect selection_of(lesson, "{list_boat_and_bread}2{down}1").contains("Bread for the King")
  expect selection_of(lesson, "{list_boat_and_bread}{down}2{down}1").contains("The Letter")
}

test "any keys, clicks and sizes leave the screen in step with the list" (
  steps: List<(u8, (u8, u8)?)>,
) {
  var viewer = Viewer.new(fixtures.sample_lesson())
  _ = viewer.render()
  for (choice, size) in steps.first_items(30) {
    events = viewer.session.active_events().filter(event => event is not :key(:char('q'), _))
    viewer.session.send_event(events[choice % events.size])
    if size is some((columns, rows)) { viewer.session.resize((Int(columns % 100), Int(rows % 40))) }
    _ = viewer.render()

    (app, lesson) = (viewer.state.app, viewer.state.lesson)
    library = lesson.library
    expect app.selected_book() is not none or app.shelf.is_empty()
    expect app.plan == Plan.new(library, app.plan.comfort, lesson.listed())
    if app.selected_book() is some(id) and not library.is_read(id) {
      expect app.preview == app.plan.contribution(library, id)
    } else {
      expect app.preview is none
    }

    if app.tab is :library {
      for id in 0..library.books.size {
        is_in_reach = library.coverage_after(id, app.plan.study).is_readable(app.plan.comfort)
          and not library.is_read(id)
        expect app.shelf.has(id) == (is_in_reach or app.shows_all or app.plan.listed.has(id))
      }
    }
  }
}

test "a narrow screen keeps the tabs and the comfort level" {
  header = frame_of(fixtures.sample_lesson(), "", (60, 14)).text().lines()[0]
  expect squeeze(header).starts_with("1 Library 2 List (0) 3 Words 4 Progress Comfort 95%")
  expect screen_of(fixtures.sample_lesson(), "")
    .starts_with("1 Library 2 Reading list (0) 3 Key words 4 Progress Comfort 95% (-/+)")
}

test "a word that two listed stories share is on the study list once" {
  lesson = fixtures.lesson_of(["# A\ncat cat", "# B\ncats cat", "# C\ncat"], "cats,cat", "")
  screen = screen_of(lesson, "a {down} {down} 2")
  expect screen.contains("cat ×5 A, B, C ") and screen.count("cat") == 1
  expect frame_of(lesson, "a {down}").text().contains("other listed stories repeat its words")
}

test "a word's stories are beside it, on a second row if they need one" {
  texts: List<Text> = ["# The Red Boat\nnet", "# The Lighthouse\nnet", "# Market Day\nnet"]
  screen = screen_of(fixtures.lesson_of(texts, "", ""), "a {down} {down} 2")
  expect screen.contains("net ×3 The Red Boat, The Lighthouse, Market Day ╰")
}

test "a word is in view when it's selected, however many stories use it" {
  texts = List.filled_by(30, at => "# The Long Story {at}\nnet owl elk")
  lesson = fixtures.listed_lesson(texts, "", "")
  (keys, word) = each(("", "net"), (down, "owl"), (end, "elk"), ("{end}{up}", "owl"))
  expect selection_of(lesson, "2\t{keys}").starts_with("{word} ×30")
}

test "u undoes each Space in turn, and says what it undid until the next key" {
  lesson = fixtures.sample_lesson()
  keys = "{list_boat_and_bread}2 "
  expect screen_of(lesson, "{keys}u")
    .contains("Undid removing “The Red Boat” from the reading list.")
  expect screen_of(lesson, "{keys}u{home}") == screen_of(lesson, "{list_boat_and_bread}2")
  expect screen_of(lesson, "{keys}uu")
    .contains("Undid adding “Bread for the King” to the reading list.")
  expect screen_of(lesson, "{keys}uuuu").contains("There's nothing to undo.")
  expect screen_of(lesson, "{keys}uuuu2") == screen_of(lesson, "2")
}

test "u leaves the comfort level alone" {
  lesson = fixtures.sample_lesson()
  expect screen_of(lesson, " -u1") == screen_of(lesson, "-")
}

test "k learns the word that's selected in the text, and the arrows go on from where it was" {
  lesson = fixtures.owl_lesson()
  keys = "{open_a}{right}{right}k"
  screen = screen_of(lesson, keys)
  expect screen.contains("A · 57.1% familiar") and screen.contains("New words: 4")
  expect screen.contains("so owl elk saw elk ant so") and screen.contains("Learned “elk”.")
  expect selection_of(lesson, keys) == "" and selection_of(lesson, "{keys}{right}") == "saw"
  expect selection_of(lesson, "{keys}{left}") == "owl"
    and selection_of(lesson, "{keys}u") == "elk×2"
}

test "k learns nothing without a selection" {
  screen = screen_of(fixtures.owl_lesson(), "{open_a}{each("", "{right}k")}k")
  expect screen.contains("Select a new word first")
}

test "k learns the selected one of the new words while they have the focus" {
  lesson = fixtures.owl_lesson()
  expect screen_of(lesson, "{open_a}{left}\t{down}k").contains("Learned “owl”.")
  expect screen_of(lesson, "{open_a}\tkk").contains("Learned “owl”.")
  expect screen_of(lesson, "{open_a}\t{left}k").contains("Learned “ant”.")
  expect screen_of(lesson, "{open_a}\tkkkkkk").contains("A · 100.0% familiar")
}

// Returns the numbers in the top rows of a story's text.
fn top_numbers(frame: Frame, rows: Size) -> List<Int> {
  texts = frame.text().lines()[2..2 + rows].map(line => line.cut_text("││").0)
  texts.flat_map(text => text.words().filter_map(word => word.to_int()))
}

test "an open story keeps its place while its marks come and go" {
  text = List.filled_by(900, at => "owl {at} elk {at} ant {at}").join(" ")
  lesson = fixtures.lesson_of([text], "", "")
  scrolled = "a\r{page_down.repeat(each(1, 9))}\t"
  before = top_numbers(frame_of(lesson, scrolled), 1)
  expect before[0] > 10

  // The row may have begun with the word before that number, which can end the new top row.
  after = frame_of(lesson, "{scrolled}{each("k", "kk", "kkk", "kku", "f\r", "f \r")}")
  expect top_numbers(after, 2).has(before[0])
  expect top_numbers(frame_of(lesson, "{scrolled}kkkuuu"), 1) == before
}

test "a selected word in the last row stays in view when marks come back above it" {
  lesson = fixtures.lesson_of(["{"owl ".repeat(500)}elk"], "", "")
  expect selection_of(lesson, "a\r{right}k{left}u") == "elk"
}

test "k learns the study list's selected word, which then counts everywhere" {
  lesson = fixtures.sample_lesson()
  keys = "{down} 2\t{down}k"
  screen = screen_of(lesson, keys)
  expect screen.contains("Learned “net”.") and screen.contains("Study list: 1 word")
  expect selection_of(lesson, keys).starts_with("harbor ×2")
  expect screen_of(lesson, "{keys}k").contains("Study list: 0 words")
  expect screen_of(lesson, "{keys}k1").contains("Readable now: 7 of 9 stories")
  expect screen_of(lesson, "{keys}kuu{home}") == screen_of(lesson, "{down} 2\t")
}

test "the stories have the focus at first, and k then says how to select a word" {
  lesson = fixtures.sample_lesson()
  keys = each("{down} 2", "3", "2", "{"-".repeat(30)}3\t")
  expect screen_of(lesson, "{keys}k").contains("Select a new word first, with Tab")
  expect selection_of(lesson, "3").contains("→")
}

test "a story can be finished from any tab or while it's open, which it stays" {
  lesson = fixtures.sample_lesson()
  expect screen_of(lesson, "{down}f\r").contains("Finished “The Red Boat”, and learned 2 words.")
  expect screen_of(lesson, "{down} 2f\r").contains("Reading list: 0 stories")
  expect screen_of(lesson, "3f\r1").contains("· 1 read")
  expect screen_of(lesson, "{down}\rf\r").contains("(read) The Red Boat · 100.0% familiar")
  expect screen_of(lesson, "{down}\rf\ru")
    .contains("Undid finishing “The Red Boat” and learning 2 words.")
}

test "each screen's help is one line of 80 columns, with all of its keys" {
  (keys, help) = each(
    (" ", "a all enter open space remove from list f finish u undo q quit"),
    (" 2", "k learn enter open space remove from list f finish u undo q quit"),
    ("{down} 2", "k learn s stories enter open space remove from list f finish u undo q quit"),
    ("3", "left fewer right more k learn enter open space add f finish u undo q quit"),
    ("f\r4", "x take back enter open u undo q quit"),
    (
      "{down.repeat(3)} \r",
      "right next d dense k learn escape back space drop f finish u undo q quit",
    ),
  )
  expect squeeze(frame_of(fixtures.sample_lesson(), keys).text().lines()[23]) == help
}

test "whatever keys are pressed, u goes back to the start, and no key changes a story's words" (
  picks: List<u8>,
) {
  keys = [
    "a",
    "2",
    "3",
    "4",
    "1",
    down,
    right,
    left,
    "\t",
    "\r",
    "\r",
    escape,
    " ",
    "k",
    "k",
    "f",
    "x",
    "u",
  ]
  pressed = picks.first_items(40).map(pick => "{keys[pick % keys.size]}")
  lesson = fixtures.owl_lesson()
  var viewer = Viewer.new(lesson, comfort: 50)
  for key in pressed + [Text(escape)] + List.filled(pressed.size, Text("u")) {
    help = Text(viewer.press(key).text().lines()[23])
    expect help.contains(if viewer.state.dialog is none { "u undo  q quit" } else { "cancel" })
    for book in viewer.state.lesson.library.books {
      expect lesson.library.books.any(other => other.story == book.story)
    }
  }

  expect viewer.state.lesson.record == lesson.record
    and viewer.state.lesson.library == lesson.library
}

test "a name is noticed after a number, a bracket or a narrow space, and isn't studied" {
  known = "we,like,met,brother,in,at,moved,came,home,il,voit,M.,p.m."
  stories: List<(Text, Int)> = [
    ("In 1990, Nora moved home.", 3),
    ("At 9:30, Nora came.", 2),
    ("We like Tom & Nora.", 2),
    ("We met Tom (Nora's brother).", 3),
    ("We met _Nora_ at home.", 4),
    ("At 6 p.m., Nora came.", 3),
    ("We came; Nora came.", 3),
    ("Il voit M.\u{202f}Dupont.", 3),
  ]
  for (text, words) in stories {
    expect screen_of(fixtures.lesson_of([text], "", known), "a").contains("000 {words} 0 100.0%")
  }

  lesson = fixtures.listed_lesson(stories.map(((text, _)) => text), "", known)
  expect screen_of(lesson, "2").contains("Study list: 0 words")
}

test "a word that may begin a sentence isn't a name, and nor is one after a Greek question" {
  known = "we,came,in,at,sleep,p.m.,θέλεις,ψωμί,νερό,πολύ"
  greek: List<Text> = ["Θέλεις ψωμί; Πεινάω πολύ.", "Θέλεις νερό; Πεινάω πολύ."]
  screen = screen_of(fixtures.listed_lesson(greek, "", known), "2")
  expect screen.contains("000 4 1 75.0%") and screen.contains("001 4 1 75.0%")
  expect screen.contains("Study list: 1 word") and screen.contains("πεινάω ×2")

  (text, share) = each(
    ("We came in 1990. Owls sleep.", "80.0%"),
    ("We came at 6 p.m. Owls sleep.", "83.3%"),
    ("We came. (Owls sleep.)", "75.0%"),
    ("We came\n2 Owls sleep.", "75.0%"),
  )
  story = screen_of(fixtures.lesson_of([text], "", known), "a\r")
  expect story.contains("{share} familiar") and story.contains("owls ×1")
}

// Returns the word that's selected in a story's text, and what's in the top row.
fn reading(lesson: Lesson, keys: Str) -> (Text, Text) {
  frame = frame_of(lesson, "a\r{keys}")
  (selection_in(frame), squeeze(frame.text().lines()[2]))
}

test "Right and Left begin from what's on the screen" {
  animals = Map.of_pairs([(1, " owl"), (50, " elk"), (52, " yak"), (100, " emu")])
  lines = List.filled_by(100, at => "{at + 1} We go{animals.get(at + 1) else ""}.")
  lesson = fixtures.lesson_of([lines.join("\n")], "", "we,go")
  at_45 = down.repeat(44)
  (word, top_row) = reading(lesson, "{at_45}{right}")
  expect word == "elk" and top_row.starts_with("45 We go.")
  expect reading(lesson, "{at_45}{right.repeat(2)}").0 == "yak"
  on_emu = "{at_45}{right.repeat(3)}"
  expect reading(lesson, on_emu).0 == "emu"
  expect reading(lesson, "{on_emu}{up.repeat(38)}").1.starts_with("45 We go.")
  expect reading(lesson, "{on_emu}{up.repeat(38)}{left}").0 == "yak"
  expect reading(lesson, "{down.repeat(19)}{right}").0 == "elk"
  expect reading(lesson, "{down.repeat(19)}{left}").0 == "owl"
}

type Line = Int where 1 <= it <= 70

table Stroke | keys: Text {
  next       | right
  previous   | left
  learn      | "k"
  line_up    | up
  line_down  | down
  page_up    | page_up
  page_down  | page_down
  to_start   | home
  to_end     | end
}

// A line may have two unfamiliar words.
fn word_at(place: (Line, Bool)) -> Text { "{if place.1 { "yak" } else { "elk" }}{place.0}" }

// Each line begins with its number, so the model can read from the screen which of them it shows.
test "after any scrolling, Right and Left select a model's word, and scroll only to reach it" (
  places: List<(Line, Bool)>,
  strokes: List<Stroke>,
) {
  var unfamiliar = Set.of(places).keys().sorted(), last: (Line, Bool)? = none
  lines = List.filled_by(70, at => {
    words = unfamiliar.filter(place => place.0 == at + 1).map(place => word_at(place))
    "{at + 1} so {words.join(" ")}"
  })

  var viewer = Viewer.new(fixtures.lesson_of([lines.join("\n")], "", "so"))
  var frame = viewer.press("a\r")
  for stroke in strokes.first_items(30) {
    shown = top_numbers(frame, 18)
    (top, bottom) = (shown[0], shown[17])
    frame = viewer.press(stroke.keys)
    if stroke is :learn { unfamiliar.retain(place => place != last) }
    if stroke is not :next | :previous or unfamiliar.is_empty() { continue }

    from = if last is some(place) and top <= place.0 <= bottom { last } else { none }
    expected = if stroke is :next {
      unfamiliar.first_where(place => from.map(other => place > other) else (place.0 >= top))
        else unfamiliar[0]
    } else {
      unfamiliar.last_where(place => from.map(other => place < other) else (place.0 <= bottom))
        else unfamiliar[unfamiliar.size - 1]
    }

    expect selection_in(frame) == word_at(expected)
    if top <= expected.0 <= bottom { expect top_numbers(frame, 18) == shown }
    last = expected
  }
}

test "a selected word that's split between rows is on the screen while any of it is" {
  text = "ant {"x".repeat(120)} elk\nyak\n{"so\n".repeat(40)}"
  lesson = fixtures.lesson_of([text], "", "so")
  scrolled = "{right.repeat(2)}{down.repeat(each(1, 2))}"
  expect reading(lesson, scrolled).1.contains("xx")
  expect reading(lesson, "{scrolled}{left}").0 == "ant"
}

test "Right steps through the words even if the window has no room for the text" {
  var viewer = Viewer.new(fixtures.owl_lesson(), size: (each(4, 80), each(3..8)))
  _ = viewer.press("{open_a}{right.repeat(2)}k")
  expect viewer.state.lesson.record.learned.keys() == ["elk"]
}

// Returns what the screen has in these columns, as if it were one row.
fn strip_of(lesson: Lesson, keys: Str, first: Size, past: Size) -> Text {
  rows = frame_of(lesson, keys).text().lines().map(line => line.pad_end(80).char_list())
  squeeze(rows.map(row => row[first..past].map(char => "{char}").join("")).join(" "))
}

test "long words can be read whole, with their counts, wherever they're chosen" {
  (river, road) = (
    "bank (the sloping ground at the side of a river)",
    "bank (the sloping ground at the side of a road)",
  )
  lesson = fixtures.lesson_of(
    ["We like the Geschwindigkeit and the Geschwindigkeit, banks and banks."],
    "Geschwindigkeit,Geschwindigkeit\nbanks,{river}\nbanks,{road}",
    "we,the,like,and",
  )
  for (keys, first, past) in [("3", 0, 80), ("a\r", 58, 80), ("af", 15, 65), ("a 2", 0, 40)] {
    shown = strip_of(lesson, keys, first, past)
    for word in ["Geschwindigkeit", river, road] { expect shown.contains("{word} ×2") }
  }

  for (keys, first, past) in [("a\r{right.repeat(3)}k", 15, 65), ("af\r4", 0, 80)] {
    shown = strip_of(lesson, keys, first, past)
    expect shown.contains(river) and shown.contains(road)
  }
}

table Syllable | text: Text {
  short        | "ab"
  spaced       | " (of a river)"
  unbroken     | "Geschwindigkeit"
  hyphenated   | "-là"
  wide         | "猫猫猫"
  joined       | "ه\u{200c}ها"
  soft         | "be\u{ad}gren\u{ad}zung"
  wide_space   | "猫a\u{3000}"
}

// With the most, a word is too tall for any panel.
table Repeats | times: Int {
  once        | 1
  several     | 4
  most        | 60
}

type WordCount = Int where 1 <= it <= 10

// Returns what can be read in a text, without the scrollbar.
fn without_spaces(text: Str) -> Text {
  unicode.split_where(text, char => char.is_space() or char is '\u{ad}' | '┃').join("")
}

// Returns what `part` shows of the screen after these keys, and of any further pages that it
// offers.
fn read_all(lesson: Lesson, keys: Str, part: fn(Frame) -> Text) -> Text {
  var viewer = Viewer.new(lesson, comfort: 100), pages = List<Text>()
  loop {
    page = part(viewer.press(if pages.is_empty() { keys } else { "m" }))
    if pages.first() == page { break }
    pages.push(page)
    if not page.contains("m: more") { break }
  }

  rows = pages.flat_map(page => page.lines().map(row => Text(row)))
  without_spaces(rows.filter(row => not row.contains("m: more")).join(""))
}

test "any word can be read whole at 80 by 24, while it's selected for k, f or x" (
  syllables: [Syllable; 3],
  repeats: Repeats,
  count: WordCount,
  pick: u8,
) {
  set_time_limit(120s)
  stem = syllables[..1 + pick % 3].map(syllable => syllable.text).join("").repeat(repeats.times)
  words = List.filled_by(count, at => "w{stem}{at}")
  form_table = words.map(word => "x,{word}\n").join("") + "y,{words[0]}"
  lesson = fixtures.lesson_of(["y x x"], form_table, "")
  at = pick % count
  (word, uses) = (words[at], if at == 0 { " ×3" } else { " ×2" })
  to_word = down.repeat(at)
  var places: List<(Text, Text)> = [
    ("3{right.repeat(7)}\t{to_word}", word + uses),
    ("a\r\t{to_word}", word + uses),
    ("af{to_word}", word + uses),
    ("a 2\t{to_word}", word + uses),
    ("af\r4\t{down.repeat(count - 1 - at)}", word),
  ]
  if count > 1 { places.push(("a\r{right}{right}k{to_word}", word)) }
  for (keys, expected) in places {
    // Behind the dialog for k, the story's own selection is highlighted too.
    shown = read_all(lesson, keys, frame => ui.highlighted_text(frame).trim_prefix("x×3\n"))
    expect shown.contains(without_spaces(expected))
  }

  // In a story's text, k learns the meaning that's given below the panels.
  below = read_all(
    lesson,
    "a\r{right}",
    frame => frame.text().lines()[..23].join("\n").cut_text("╯\n").1 else "",
  )
  expect below.contains(without_spaces(words[0]))
}

test "a selected word stays in view when its meaning takes rows from the text" {
  (above, below) = (each(0, 15, 17, 18, 40), each(0, 1, 30))
  text = "{"so\n".repeat(above)}elk\n{"so\n".repeat(below)}"
  lesson = fixtures.lesson_of([text], "elk,elk{" (a deer)".repeat(each(1, 10, 100))}", "so")
  for keys in [Text(right), Text(left), "{end}{left}", "{right}ku"] {
    expect reading(lesson, keys).0 == "elk"
  }

  if above <= 13 { expect reading(lesson, right).1 == reading(lesson, "").1 }
}

test "a word's stories leave room for the other words, and all of them can be seen" {
  titles = List.filled_by(12, at => "The Adventure of the Boat {at + 1}")
  texts =
    List.filled_by(12, at => "# {titles[at]}\nWe like net{if at == 0 { " owl owl" } else { "" }}.")
  lesson = fixtures.listed_lesson(texts, "", "we,like")
  expect strip_of(lesson, "2", 0, 40).contains("net ×12 {titles[0]} +11 more owl ×2 {titles[0]} ╰")
  expect screen_of(lesson, "2\t").contains("s stories")
  expect strip_of(lesson, "2\ts", 15, 65).contains("╮ {titles.join(" ")} ╰")
}

type TitleLength = Int where 0 <= it <= 12

test "a word's stories take two rows at most, each is named or counted, and s has them all" (
  first: TitleLength,
  others: List<TitleLength>,
  syllable: Syllable,
  pick: u8,
) {
  lengths = [first] + copy others.first_items(20)
  titles = List.filled_by(lengths.size, at => "T{at}{syllable.text.repeat(lengths[at])}.")
  word = "w".repeat(1 + pick % 28)
  lesson = fixtures.listed_lesson(titles.map(title => "# {title}\n{word} {word}"), "", "")
  shown = ui.highlighted_text(frame_of(lesson, "2\t"))
  (entry, stories) = ("{word} ×{2 * titles.size}", shown.lines())
  expect stories.size <= if stories[0].trim() == entry { 3 } else { 2 }

  named = shown.count("T")
  rest = if named < titles.size { "+{titles.size - named} more" } else { "" }
  expect without_spaces(shown) == without_spaces("{entry}{titles[..named].join(",")}{rest}")
  expect shown.contains(rest)
  if tui.display_width(titles.join(", ")) <= 17 { expect named == titles.size }

  at = pick % titles.size
  expect read_all(lesson, "2\ts{down.repeat(at)}", frame => ui.highlighted_text(frame))
    == without_spaces(titles[at])
}

test "s shows the stories of the study list's selected word, and Escape goes back" {
  lesson = fixtures.sample_lesson()
  keys = "{list_boat_and_bread}2\t{down}"
  expect screen_of(lesson, "{keys}s").contains("1 story with “net”")
  expect screen_of(lesson, "{keys}s \rk{escape}") == screen_of(lesson, keys)
  expect screen_of(lesson, "{list_boat_and_bread}2s").contains("1 story with “harbor”")
  expect screen_of(lesson, "2s") == screen_of(lesson, "2")
}
