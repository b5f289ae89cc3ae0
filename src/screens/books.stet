// The table of stories, and the preview of the one that's selected.
import extra/term_ui as ui
import extra/tui { Style }
import ../app { App }
import ../library { Library }
import ./look

// Shows the shelf, with what each story's coverage would be once `learned` had been.
pub fn show_table(library: Library, edit app: App, learned: Set<Text>) {
  columns = [
    ui.TableColumn { title: "  Story" },
    ui.TableColumn { title: "Words", width: :fixed(7), align: :right },
    ui.TableColumn { title: "New", width: :fixed(5), align: :right },
    ui.TableColumn { title: "Familiar", width: :fixed(8), align: :right },
    ui.TableColumn { title: "If learned", width: :fixed(10), align: :right },
    ui.TableColumn { title: "Dense", width: :fixed(6), align: :right },
  ]
  position = ui.table_list("books", columns, app.shelf.size, app.selected, (row, column) => {
    (text, style) = cell(library, app, learned, app.shelf[row], column)
    ui.label(text, style: style, align: columns[column].align)
  })

  app.select(library, position)
}

fn cell(library: Library, app: App, learned: Set<Text>, id: Size, column: Size) -> (Text, Style) {
  book = library.books[id]
  is_read = library.is_read(id)
  style = if book.coverage.is_readable(app.plan.comfort) and not is_read {
    Style {}
  } else {
    look.muted
  }

  match column {
    0 if app.plan.listed.has(id) => ("✓ {book.story.title}", Style { bold: true })
    0 if is_read => ("  (read) {book.story.title}", style)
    0 => ("  {book.story.title}", style)
    1 => ("{book.coverage.total}", style)
    2 => ("{book.new_words.size}", style)
    3 => (look.percent(book.coverage), style)
    4 => {
      after = library.coverage_after(id, learned)
      if is_read or after == book.coverage { return ("", style) }
      (
        "→ {look.percent(after)}",
        if after.is_readable(app.plan.comfort) { look.good } else { style },
      )
    }
    else => (if book.patches.is_empty() { "" } else { "! {book.patches.size}" }, look.warning)
  }
}

pub fn show_preview(library: Library, app: App) {
  id = app.selected_book() else return
  book = library.books[id]
  preview = app.preview else {
    ui.panel("Read: {book.story.title}", height: :fixed(7), padding: (1, 0), () => {
      ui.text("This story has been read.", style: look.muted)
    })

    return
  }

  is_listed = app.plan.listed.has(id)
  title = if is_listed { "On the reading list" } else { "If added to the reading list" }
  ui.panel("{title}: {book.story.title}", height: :fixed(7), padding: (1, 0), () => {
    words = preview.words.map((word, uses) => "{word} ×{uses}")
    repeats_any = book.new_words.any((word, _) => app.plan.study.has(word))
    field(
      "Learn",
      words,
      look.new_word,
      if repeats_any {
        "nothing more, since other listed stories repeat its words"
      } else {
        "nothing, since no new word is repeated"
      },
    )
    titles = preview.opened.map(other => library.books[other].story.title)
    field("Opens", titles, look.good, "no more stories")
    if not book.patches.is_empty() {
      ui.label("! {look.dense_patches(book.patches.size)} of unfamiliar words", style: look.warning)
    }
  })
}

// The number comes first, since a long list is cut off.
fn field(name: Str, items: [Text], style: Style, if_empty: Str) {
  ui.row(height: :at_most(2), gap: 1, () => {
    ui.label(if items.is_empty() { name } else { "{name} {items.size}" }, width: :fixed(10))
    if items.is_empty() {
      ui.text(if_empty, style: look.muted, width: :fill)
    } else {
      ui.text(items.join(", "), style: style, width: :fill)
    }
  })
}
