// The second screen: the reading list, its words to study and the stories that they open.
import extra/term_ui as ui
import extra/tui { Run }
import ../app { App }
import ../library { Library }
import ../plan { Plan }
import ./books
import ./look
import ./word_rows

pub fn show(library: Library, edit app: App, edit selected: Size) {
  ui.panel("Reading list: {look.stories(app.shelf.size)}", height: :weighted(2), () => {
    if app.shelf.is_empty() {
      ui.text("Nothing is listed yet. Press 1, and then Space on a story to add it.")
    } else {
      books.show_table(library, edit app, copy app.plan.study)
    }
  })

  ui.row(height: :weighted(3), () => {
    show_study_list(library, app.plan, edit selected)
    show_opened(library, app.plan)
  })
}

// Returns the study list's selected word, while that has the focus.
pub fn selected_meanings(app: App, selected: Size) -> List<Text> {
  if ui.has_focus("study list") and app.plan.study_list().get(selected) is some(word) {
    [word]
  } else {
    []
  }
}

fn show_study_list(library: Library, plan: Plan, edit selected: Size) {
  words = plan.study_list()
  ui.panel("Study list: {words.size.with_noun("word", "words")}", width: :fill, () => {
    selected = word_rows.show_list(
      "study list",
      words.size,
      selected,
      takes_focus: not words.is_empty(),
      (at, columns) => {
        word = words[at]
        sources = plan.sources(library, word).map(id => library.books[id].story.title)
        word_rows.with_note(
          Run { text: "{word} ×{plan.uses[word]}", style: look.new_word },
          Run { text: sources.join(", "), style: look.muted },
          columns / 2 + 1,
          columns,
        )
      },
    )
  })
}

fn show_opened(library: Library, plan: Plan) {
  ui.panel("Then readable: {plan.opened.size} more", width: :fill, () => {
    ui.scroll_list("opened", plan.opened.size, takes_focus: not plan.opened.is_empty(), row => {
      id = plan.opened[row]
      book = library.books[id]
      after = library.coverage_after(id, plan.study)
      ui.row(gap: 1, padding: (1, 0), () => {
        ui.label(book.story.title, width: :fill)
        if not book.patches.is_empty() { ui.label("!", style: look.warning) }
        ui.label("{look.percent(book.coverage)} → {look.percent(after)}", style: look.good)
      })
    })
  })
}
