// What the screen shows, and what each key does.
import extra/term_ui as ui
import ./app { App }
import ./story { Story }

// This runs again after every key, so it changes the state only inside a handler.
pub fn show(stories: [Story], edit app: App) {
  ui.panel("Library", () => {
    app.selected = ui.list("stories", stories.size, app.selected, i => ui.label(stories[i].title))
  })

  if ui.is_pressed(:char('q'), help: "quit") { ui.quit() }
  ui.key_help()
}
