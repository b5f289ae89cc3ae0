// Shows words whole, on as many rows as they need. Every list that a word is chosen from is drawn
// here, so that none is cut off.
import bytes
import unicode
import extra/term_ui as ui
import extra/tui { Run }
import ./look

pub type Rows = List<List<Run>>

// The rows after the first are indented by this much, to show where each word begins.
pub const indent = 2

pub fn wrapped(runs: [Run], columns: Size) -> Rows {
  var rows = tui.wrap(runs, max(columns, 1))
  if rows.size <= 1 { return rows }
  rest = tui.wrap(rows.split_off(1).join([]), max(columns - indent, 1))
  rows + rest.map(row => [Run { text: " ".repeat(indent) }] + row)
}

// Returns the column where a list's notes line up, if its words get this share of a row and then a
// space.
pub fn column_after(percent: Int, columns: Size) -> Int { columns * percent / 100 + 1 }

// The note begins at its column, or else after the word.
pub fn with_note(word: Run, note: Run, note_column: Int, columns: Size) -> Rows {
  gap = max(note_column - tui.display_width(word.text), 1)
  wrapped([word, Run { text: " ".repeat(gap) }, note], columns)
}

// A list keeps a column for this, whether or not it scrolls.
const scrollbar = 1

// Shows a list and returns its selection, as `ui.list` does. `rows_of` is given a word's position
// and the columns that it may use. The list fills its panel, or with `most_rows` is only as tall as
// it needs to be.
pub fn show_list(
  name: Str,
  count: Size,
  selected: Size,
  takes_focus: Bool = true,
  most_rows: Size? = none,
  padding: Size = 1,
  rows_of: fn(Size, Size) -> Rows,
) -> Size {
  var chosen = min(selected, max(count - 1, 0))
  ui.with_size(height: if most_rows is none { :fill } else { :fit }, (width, height) => {
    room = most_rows else height
    columns = max(width - 2 * padding - scrollbar, 1)
    length: ui.Length = if most_rows is none {
      :fill
    } else {
      :fixed(min(List.filled_by(min(count, room), at => rows_of(at, columns).size).sum(), room))
    }

    chosen = ui.list(name, count, selected, takes_focus: takes_focus, height: length, at => {
      ui.column(padding: (padding, 0), () => {
        show_paged(rows_of(at, columns), room, takes_key: at == selected)
      })
    })
  })

  chosen
}

// A longer list scrolls.
const most_dialog_rows = 14

// Shows a dialog's list of plain texts, and returns its selection.
pub fn show_in_dialog(count: Size, selected: Size, text_of: fn(Size) -> Text) -> Size {
  show_list(
    "choices",
    count,
    selected,
    most_rows: most_dialog_rows,
    (at, columns) => wrapped([Run { text: text_of(at) }], columns),
  )
}

// Returns the word in a list's selected row, if that list has the focus.
pub fn focused_word(name: Str, words: [Text], row: Size) -> Text? {
  if ui.has_focus(name) { words.get(row) } else { none }
}

// Rows that are too many for their room are shown a page at a time, and m turns to the next.
pub fn show_paged(rows: Rows, room: Size, takes_key: Bool) {
  if rows.size <= room { return show_rows(rows) }
  page_size = max(room - 1, 1)
  page_count = rows.size.ceil_div(page_size)

  // It's named by its text, so that another word in its place starts from the first page.
  name = rows.join([]).map(run => run.text).join("")
  ui.with_state("pages", name, 0, bytes.try_decode<Int>, bytes.encode_to<Int>, (edit turns) => {
    if takes_key and ui.is_pressed(:char('m')) { turns += 1 }
    page = turns % page_count
    show_rows(rows[page * page_size..].first_items(page_size))
    ui.label("m: more ({page + 1}/{page_count})", style: look.muted)
  })
}

// Wrapping leaves no room for a soft hyphen, or for spaces at a row's end. Both take columns if
// they're drawn, and the row's last letters would then be cut off.
fn show_rows(rows: [List<Run>]) {
  for row in rows {
    var runs = row.map(run => Run { ..run, text: run.text.replace("\u{ad}", "") })
    for edit run in reverse runs {
      run.text = unicode.split_suffix_where(run.text, char => char.is_space()).0
      if not run.text.is_empty() { break }
    }

    ui.styled_text(runs, wraps: false)
  }
}
