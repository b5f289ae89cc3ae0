// The third screen: the few words that would open the most stories, and those stories.
import extra/term_ui as ui
import extra/tui { Run }
import ../app { App }
import ../key_words { KeyWords }
import ../library { Library }
import ./books
import ./look
import ./word_rows

// Returns the selected key word, while they have the focus.
pub fn show(library: Library, edit app: App, edit selected: Size) -> Text? {
  found = copy app.key_words else panic("the key words are found when their tab is shown")
  beyond = if app.plan.study.is_empty() { "" } else { ", beyond the study list" }
  ui.panel(
    "Key words: up to {app.budget}{beyond}",
    padding: (1, 0),
    () => show_words(library, app, found, edit selected),
  )
  ui.panel("Then readable: {found.opened.size} more", height: :fill, () => {
    if not app.shelf.is_empty() {
      ui.autofocus("books")
      books.show_table(library, edit app, app.plan.study.union(Set.of(found.words)))
    }
  })

  if ui.is_pressed(:left, help: "fewer") { app.change_budget(library, -1) }
  if ui.is_pressed(:right, help: "more") { app.change_budget(library, 1) }
  word_rows.focused_word("key words", found.words, selected)
}

// A taller list scrolls, to leave room for the stories.
const most_rows = 10

// A word's share of its row. Every key word has a long note, which gets the rest.
const word_percent = 30

fn show_words(library: Library, app: App, found: KeyWords, edit selected: Size) {
  count = found.words.size
  selected = word_rows.show_list(
    "key words",
    count,
    selected,
    takes_focus: count > 0,
    most_rows: most_rows,
    padding: 0,
    (at, columns) => {
      word = found.words[at]
      uses = found.opened.filter_map(id => library.books[id].new_words.get(word))
      word_rows.with_note(
        Run { text: word, style: look.new_word },
        Run { text: "×{uses.sum()} in {uses.size} of the stories below", style: look.muted },
        word_rows.column_after(word_percent, columns),
        columns,
      )
    },
  )

  if not found.is_best {
    ui.text(
      "There were too many choices to try them all, so a better one may exist.",
      style: look.muted,
    )
  } else if found.words.is_empty() {
    ui.text("No other story can be opened with just {look.words(app.budget)}.")
  }
}
