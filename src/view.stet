// What every screen has around it, and the keys that work on all of them.
import extra/term_ui as ui
import ./app { App }
import ./library { Library }
import ./screens/look
import ./screens/shelf

// This runs again after every key, so it changes the state only inside a handler.
pub fn show(library: Library, edit app: App) {
  ui.label("Comfort {app.comfort}% (-/+) ", style: look.muted, align: :right)
  shelf.show(library, edit app)

  if ui.is_pressed(:char('-')) { app.change_comfort(library, -1) }
  if ui.is_pressed(:char('+')) or ui.is_pressed(:char('=')) { app.change_comfort(library, 1) }
  if ui.is_pressed(:char('q'), help: "quit") { ui.quit() }
  ui.key_help()
}
