// The first screen: the library, narrowed to the stories that are within reach.
import extra/term_ui as ui
import ../app { App }
import ../library { Library }
import ./books
import ./look

pub fn show(library: Library, edit app: App) {
  comfort = app.plan.comfort
  (readable, read_count) = library.readable_and_read(comfort)
  var title = "Readable now: {readable} of {look.stories(library.books.size)}"
  if read_count > 0 { title.add(" · {read_count} read") }
  if not app.plan.opened.is_empty() {
    title.add(" · the reading list opens {app.plan.opened.size} more")
  }

  ui.panel(title, height: :fill, () => {
    if app.shelf.is_empty() {
      kind = if read_count > 0 { "unread story" } else { "story" }
      ui.text(
        "No {kind} is {comfort}% familiar. Press a to see them all, 3 for the words that would help most, or - to ask for less."
      )
    } else {
      books.show_table(library, edit app, copy app.plan.study)
    }
  })

  books.show_preview(library, app)

  if ui.is_pressed(:char('a'), help: if app.shows_all { "narrow" } else { "all" }) {
    app.toggle_all(library)
  }
}
