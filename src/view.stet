// What every screen has around it, and the keys that work on all of them.
import extra/term_ui as ui
import ./app { App }
import ./library { Library }
import ./screens/look
import ./screens/reader { Reader }
import ./screens/shelf

pub data State { app: App, reader: Reader? = none }

// This runs again after every key, so it changes the state only inside a handler.
pub fn show(library: Library, edit state: State) {
  ui.label("Comfort {state.app.plan.comfort}% (-/+) ", style: look.muted, align: :right)
  if edit state.reader is some(reader) {
    reader.show(library)
    if ui.is_pressed(:escape, help: "back") { state.reader = none }
  } else {
    shelf.show(library, edit state.app)
    if state.app.selected_book() is some(id) and ui.is_pressed(:enter, help: "open") {
      state.reader = Reader.new(library, id)
    }
  }

  if (state.reader?.book else state.app.selected_book()) is some(id) {
    help = if state.app.plan.listed.has(id) { "remove from list" } else { "add to list" }
    if ui.is_pressed(:char(' '), help: help) { state.app.toggle_listed(library, id) }
  }

  if ui.is_pressed(:char('-')) { state.app.change_comfort(library, -1) }
  if ui.is_pressed(:char('+')) or ui.is_pressed(:char('=')) { state.app.change_comfort(library, 1) }
  if ui.is_pressed(:char('q'), help: "quit") { ui.quit() }
  ui.key_help()
}
