// The first screen: the library, narrowed to the stories that are within reach.
import extra/term_ui as ui
import extra/tui { Style }
import ../app { App }
import ../library { Library }
import ./look

const columns = [
  ui.TableColumn { title: "Story" },
  ui.TableColumn { title: "Words", width: :fixed(7), align: :right },
  ui.TableColumn { title: "New", width: :fixed(5), align: :right },
  ui.TableColumn { title: "Familiar", width: :fixed(8), align: :right },
  ui.TableColumn { title: "", width: :fixed(19) },
]

// Returns the book to open, if the tutor has just chosen one.
pub fn show(library: Library, edit app: App) -> Size? {
  readable = library.books.count(book => book.coverage.is_readable(app.comfort))
  ui.panel("Readable now: {readable} of {look.stories(library.books.size)}", height: :fill, () => {
    if app.shelf.is_empty() {
      return ui.text(
        "No story is {app.comfort}% familiar. Press a to see them all, or - to ask for less."
      )
    }

    position = ui.table_list("shelf", columns, app.shelf.size, app.selected, (row, column) => {
      cell(library, app, app.shelf[row], column)
    })

    app.select(position)
  })

  if ui.is_pressed(:char('a'), help: if app.shows_all { "narrow" } else { "all" }) {
    app.toggle_all(library)
  }

  id = try app.selected_book()
  if ui.is_pressed(:enter, help: "open") { id } else { none }
}

fn cell(library: Library, app: App, id: Size, column: Size) {
  book = library.books[id]
  style = if book.coverage.is_readable(app.comfort) { Style {} } else { look.muted }
  match column {
    0 => ui.label(book.story.title, style: style)
    1 => ui.label("{book.coverage.total}", style: style, align: :right)
    2 => ui.label("{book.new_words.size}", style: style, align: :right)
    3 => ui.label(look.percent(book.coverage), style: style, align: :right)
    _ if book.patches.is_empty() => {}
    else => ui.label(" ! {look.dense_patches(book.patches.size)}", style: look.warning)
  }
}
