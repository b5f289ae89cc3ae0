// The fourth screen: the stories that have been read and the words that have been learned, with the
// newest first.
import extra/term_ui as ui
import extra/tui { Run }
import ../app { App }
import ../lesson { Change, Lesson }
import ../spellings { as_seen }
import ./books
import ./look
import ./word_rows { Rows }

// Returns the change that takes back the selected story or word, if the tutor has asked for it.
pub fn show(lesson: Lesson, edit app: App, edit selected: Size) -> Change? {
  ui.panel("Read: {look.stories(app.shelf.size)}", height: :weighted(2), () => {
    if app.shelf.is_empty() {
      ui.text("No story has been read yet. Press f on one to finish it.")
    } else {
      books.show_table(lesson.library, edit app, Set())
    }
  })

  count = lesson.distinct_learned.size
  ui.panel("Learned: {look.words(count)}", height: :weighted(3), () => {
    if count == 0 {
      ui.text("No word has been learned yet. Press k on a new one to learn it.")
    } else {
      selected = word_rows.show_list(
        "learned",
        count,
        selected,
        padding: 2,
        (at, columns) => rows_of(lesson, word_at(lesson, at), columns),
      )
    }
  })

  if (count == 0 and app.shelf.is_empty()) or not ui.is_pressed(:char('x'), help: "take back") {
    return none
  }

  if ui.has_focus("learned") { return :take_back_word(word_at(lesson, selected)) }
  :take_back_story(lesson.library.books[try app.selected_book()].story.file_name)
}

fn word_at(lesson: Lesson, row: Size) -> Text {
  lesson.first_spelling(lesson.distinct_learned.value[lesson.distinct_learned.size - 1 - row])
}

// A word's share of its row. At 80 columns, the rest has room for the note on an ambiguous one.
const word_percent = 40

fn rows_of(lesson: Lesson, word: Text, columns: Size) -> Rows {
  note: Text = match lesson.meaning_of(word) {
    none => "is now ambiguous, so it doesn't count"
    some(meaning) if as_seen(meaning) != as_seen(word) => "now stands for {meaning}"
    some(_) => if lesson.is_in_known_words(word) { "is in the known words too" } else { "" }
  }

  word_rows.with_note(
    Run { text: word },
    Run { text: note, style: look.muted },
    word_rows.column_after(word_percent, columns),
    columns,
  )
}
