// The header, the help and the keys that work on every screen. Each screen's own tests are beside
// it in screens/.
import /test/keyboard { down, escape, home, left, right }
import ./fixtures { list_boat_and_bread }
import ./plan { Plan }
import ./viewing { Viewer, frame_of, screen_of, selection_of, squeeze }

test "a narrow screen keeps the tabs and the comfort level" {
  header = frame_of(fixtures.sample_lesson(), "", (60, 14)).text().lines()[0]
  expect squeeze(header).starts_with("1 Library 2 List (0) 3 Words 4 Progress Comfort 95%")
  expect screen_of(fixtures.sample_lesson(), "")
    .starts_with("1 Library 2 Reading list (0) 3 Key words 4 Progress Comfort 95% (-/+)")
}

test "each screen's help is one line of 80 columns, with all of its keys" {
  (keys, help) = each(
    (" ", "a all enter open space remove from list f finish u undo q quit"),
    (" 2", "k learn enter open space remove from list f finish u undo q quit"),
    ("{down} 2", "k learn s stories enter open space remove from list f finish u undo q quit"),
    ("3", "left fewer right more k learn enter open space add f finish u undo q quit"),
    ("f\r4", "x take back enter open u undo q quit"),
    (
      "{down.repeat(3)} \r",
      "right next d dense k learn escape back space drop f finish u undo q quit",
    ),
  )
  expect squeeze(frame_of(fixtures.sample_lesson(), keys).text().lines()[23]) == help
}

test "a tab remembers its selection" {
  lesson = fixtures.sample_lesson()
  expect selection_of(lesson, "{list_boat_and_bread}2{down}1").contains("Bread for the King")
  expect selection_of(lesson, "{list_boat_and_bread}{down}2{down}1").contains("The Letter")
}

test "= raises the comfort level, as + does" {
  lesson = fixtures.lesson_of(["We go."], "", "we,go")
  screen = screen_of(lesson, "f\r=")
  expect screen.contains("Comfort 96%") and screen == screen_of(lesson, "f\r+")
}

test "the stories have the focus at first, and k then says how to select a word" {
  lesson = fixtures.sample_lesson()
  keys = each("{down} 2", "3", "2", "{"-".repeat(30)}3\t")
  expect screen_of(lesson, "{keys}k").contains("Select a new word first, with Tab")
  expect selection_of(lesson, "3").contains("→")
}

test "a story can be finished from any tab or while it's open, which it stays" {
  lesson = fixtures.sample_lesson()
  expect screen_of(lesson, "{down}f\r").contains("Finished “The Red Boat”, and learned 2 words.")
  expect screen_of(lesson, "{down} 2f\r").contains("Reading list: 0 stories")
  expect screen_of(lesson, "3f\r1").contains("· 1 read")
  expect screen_of(lesson, "{down}\rf\r").contains("(read) The Red Boat · 100.0% familiar")
  expect screen_of(lesson, "{down}\rf\ru")
    .contains("Undid finishing “The Red Boat” and learning 2 words.")
}

test "u undoes each Space in turn, and says what it undid until the next key" {
  lesson = fixtures.sample_lesson()
  keys = "{list_boat_and_bread}2 "
  expect screen_of(lesson, "{keys}u")
    .contains("Undid removing “The Red Boat” from the reading list.")
  expect screen_of(lesson, "{keys}u{home}") == screen_of(lesson, "{list_boat_and_bread}2")
  expect screen_of(lesson, "{keys}uu")
    .contains("Undid adding “Bread for the King” to the reading list.")
  expect screen_of(lesson, "{keys}uuuu").contains("There's nothing to undo.")
  expect screen_of(lesson, "{keys}uuuu2") == screen_of(lesson, "2")
}

test "u leaves the comfort level alone" {
  lesson = fixtures.sample_lesson()
  expect screen_of(lesson, " -u1") == screen_of(lesson, "-")
}

test "whatever keys are pressed, u goes back to the start, and no key changes a story's words" (
  picks: List<u8>,
) {
  keys = [
    "a",
    "2",
    "3",
    "4",
    "1",
    down,
    right,
    left,
    "\t",
    "\r",
    "\r",
    escape,
    " ",
    "k",
    "k",
    "f",
    "x",
    "u",
  ]
  pressed = picks.first_items(40).map(pick => "{keys[pick % keys.size]}")
  lesson = fixtures.owl_lesson()
  var viewer = Viewer.new(lesson, comfort: 50)
  for key in pressed + [Text(escape)] + List.filled(pressed.size, Text("u")) {
    help = Text(viewer.press(key).text().lines()[23])
    expect help.contains(if viewer.state.dialog is none { "u undo  q quit" } else { "cancel" })
    for book in viewer.state.lesson.library.books {
      expect lesson.library.books.any(other => other.story == book.story)
    }
  }

  expect viewer.state.lesson.record == lesson.record
    and viewer.state.lesson.library == lesson.library
}

test "any keys, clicks and sizes leave the screen in step with the list" (
  steps: List<(u8, (u8, u8)?)>,
) {
  var viewer = Viewer.new(fixtures.sample_lesson())
  _ = viewer.render()
  for (choice, size) in steps.first_items(30) {
    events = viewer.session.active_events().filter(event => event is not :key(:char('q'), _))
    viewer.session.send_event(events[choice % events.size])
    if size is some((columns, rows)) { viewer.session.resize((Int(columns % 100), Int(rows % 40))) }
    _ = viewer.render()

    (app, lesson) = (viewer.state.app, viewer.state.lesson)
    library = lesson.library
    expect app.selected_book() is not none or app.shelf.is_empty()
    expect app.plan == Plan.new(library, app.plan.comfort, lesson.listed())
    if app.selected_book() is some(id) and not library.is_read(id) {
      expect app.preview == app.plan.contribution(library, id)
    } else {
      expect app.preview is none
    }

    if app.tab is :library {
      for id in 0..library.books.size {
        is_in_reach = library.coverage_after(id, app.plan.study).is_readable(app.plan.comfort)
          and not library.is_read(id)
        expect app.shelf.has(id) == (is_in_reach or app.shows_all or app.plan.listed.has(id))
      }
    }
  }
}
