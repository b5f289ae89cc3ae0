// What every screen has around it, and the keys that work on all of them.
import extra/term_ui as ui
import extra/tui { Style }
import ./app { App, Tab }
import ./library { Library }
import ./screens/best_words
import ./screens/look
import ./screens/reader { Reader }
import ./screens/reading_list
import ./screens/shelf

pub data State { app: App, reader: Reader? = none }

// This runs again after every key, so it changes the state only inside a handler.
pub fn show(library: Library, edit state: State) {
  show_header(library, edit state)
  if edit state.reader is some(reader) {
    reader.show(library)
    if ui.is_pressed(:escape, help: "back") { state.reader = none }
  } else {
    // As a component, each tab starts with the focus on its own first list.
    ui.component(state.app.tab.name, () => match state.app.tab {
      :library => shelf.show(library, edit state.app)
      :reading_list => reading_list.show(library, edit state.app)
      :key_words => best_words.show(library, edit state.app)
    })

    if state.app.selected_book() is some(id) and ui.is_pressed(:enter, help: "open") {
      state.reader = Reader.new(library, id)
    }
  }

  if (state.reader?.book else state.app.selected_book()) is some(id) {
    help = if state.app.plan.listed.has(id) { "remove from list" } else { "add to list" }
    if ui.is_pressed(:char(' '), help: help) { state.app.toggle_listed(library, id) }
  }

  if ui.is_pressed(:char('-')) { state.app.change_comfort(library, -1) }
  if ui.is_pressed(:char('+')) or ui.is_pressed(:char('=')) { state.app.change_comfort(library, 1) }
  if ui.is_pressed(:char('q'), help: "quit") { ui.quit() }
  ui.key_help()
}

fn show_header(library: Library, edit state: State) {
  ui.row(gap: 2, padding: (1, 0), () => {
    for tab in Tab.all {
      (key, title): (Char, Text) = match tab {
        :library => ('1', "Library")
        :reading_list => ('2', "Reading list ({state.app.plan.listed.size})")
        :key_words => ('3', "Key words")
      }

      style = if tab == state.app.tab { Style { bold: true, underline: true } } else { look.muted }
      ui.label("{key} {title}", style: style)
      if ui.is_pressed(:char(key)) {
        state.app.show_tab(library, tab)
        state.reader = none
      }
    }

    ui.label("Comfort {state.app.plan.comfort}% (-/+)", align: :right, width: :fill)
  })
}
