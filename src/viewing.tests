// Runs the view with no terminal, and reads what it draws.
import unicode
import extra/term_ui as ui
import extra/tui { Frame }
import ./coverage { Comfort }
import ./lesson { Lesson }
import ./view { State }

// For a test that looks at the screen or the state between one key and the next.
pub data Viewer { state: State, session: ui.Session }

pub fn Viewer.new(lesson: Lesson, comfort: Comfort = 95, size: (Int, Int) = (80, 24)) -> Viewer {
  Viewer { state: State.new(lesson, comfort), session: ui.Session.new(size) }
}

pub fn Viewer.render(edit self) -> Frame {
  @session.render((edit provider) => with ui.View = edit provider { view.show(edit @state) })
}

pub fn Viewer.press(edit self, keys: Str) -> Frame {
  @session.send_keys(keys, uses_alt: false)
  @render()
}

// This and the functions below start afresh, press the keys and give what's then shown.
pub fn frame_of(lesson: Lesson, keys: Str, size: (Int, Int) = (80, 24)) -> Frame {
  var viewer = Viewer.new(lesson, size: size)
  viewer.press(keys)
}

pub fn screen_of(lesson: Lesson, keys: Str) -> Text { squeeze(frame_of(lesson, keys).text()) }

pub fn selection_of(lesson: Lesson, keys: Str) -> Text { selection_in(frame_of(lesson, keys)) }

pub fn selection_in(frame: Frame) -> Text { squeeze(ui.highlighted_text(frame)) }

// Returns what the screen has in these columns, as if it were one row.
pub fn strip_of(lesson: Lesson, keys: Str, first: Size, past: Size) -> Text {
  rows = frame_of(lesson, keys).text().lines().map(line => line.pad_end(80).char_list())
  squeeze(rows.map(row => row[first..past].map(char => "{char}").join("")).join(" "))
}

// Returns what `part` shows of the screen after these keys, and of any further pages that it
// offers.
pub fn read_all(lesson: Lesson, keys: Str, part: fn(Frame) -> Text) -> Text {
  var viewer = Viewer.new(lesson, comfort: 100), pages = List<Text>()
  loop {
    page = part(viewer.press(if pages.is_empty() { keys } else { "m" }))
    if pages.first() == page { break }
    pages.push(page)
    if not page.contains("m: more") { break }
  }

  rows = pages.flat_map(page => page.lines().map(row => Text(row)))
  without_spaces(rows.filter(row => not row.contains("m: more")).join(""))
}

// Returns the text with one space between its words, and no borders.
pub fn squeeze(text: Str) -> Text { text.replace("│", " ").words().list().join(" ") }

// Returns what can be read in a text, without the scrollbar.
pub fn without_spaces(text: Str) -> Text {
  unicode.split_where(text, char => char.is_space() or char is '\u{ad}' | '┃').join("")
}
