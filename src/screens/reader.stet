// An open story: its marked text, and a list of its new words.
import extra/term_ui as ui
import extra/tui { Run, Style }
import ../library { Book, Library }
import ../story { Word }
import ./look
import ./page { Page }

pub type Reader {
  pub readonly book: Size,
  new_words: Frozen<List<(Text, Int)>>,  // The commonest is first.
  selected_word: Size? = none,           // This indexes the book's unfamiliar words.
  page: Frozen<Page>? = none,            // It's kept until the width changes.
}

pub fn Reader.new(library: Library, book: Size) -> Reader {
  new_words = library.books[book].new_words.map((word, count) => (Text(word), count))
  Reader { book, new_words: Frozen.of(new_words.sorted_by(((_, count)) => -count)) }
}

// The warning in the margin takes two columns, and the scrollbar and a space take two more.
const margins = 4

// A long line is hard to read, even if there's room for it.
const longest_row = 80

pub fn Reader.show(edit self, library: Library) {
  book = library.books[@book]
  ui.row(height: :fill, () => {
    ui.panel("{book.story.title} · {look.percent(book.coverage)} familiar", width: :fill, () => {
      ui.with_size((columns, _) => @show_text(library, (columns - margins).clamp(1, longest_row)))
    })

    ui.panel("New words: {@new_words.size}", width: :percent(28), () => @show_new_words())
  })

  ui.styled_text(
    if @selected_word is some(index) {
      explain(library, book, book.unfamiliar[index])
    } else {
      legend()
    },
    wraps: false,
  )

  if not book.unfamiliar.is_empty() { @step_through_words(book) }
  if not book.patches.is_empty() and ui.is_pressed(:char('d'), help: "dense patch") {
    next = book.patches.first_where(patch => patch.first > (@selected_word else -1))
    @select(next?.first else book.patches[0].first)
  }
}

fn Reader.show_text(edit self, library: Library, columns: Size) {
  if @page?.columns != columns {
    @page = Frozen.of(Page.new(library.books[@book], library.known, columns))
  }

  page = @page else panic("the page was just laid out")
  ui.scroll_list("text", page.rows.size, row => {
    margin = Run { text: if page.is_dense(row) { "! " } else { "  " }, style: look.warning }
    var runs = page.runs(row, @selected_word)
    runs.insert(0, margin)
    tui.trim_row_end(edit runs)
    ui.styled_text(runs, wraps: false)
  })
}

fn Reader.show_new_words(self) {
  ui.scroll_list("new words", @new_words.size, row => {
    (word, count) = @new_words.value[row]
    ui.row(
      padding: (1, 0),
      style: if count > 1 { Style { bold: true } } else { look.muted },
      () => {
        ui.label(word, width: :fill)
        ui.label("×{count}")
      },
    )
  })
}

// Both keys wrap round at the ends of the story.
fn Reader.step_through_words(edit self, book: Book) {
  count = book.unfamiliar.size
  if ui.is_pressed(:right, help: "next word") { @select(((@selected_word else -1) + 1) % count) }
  if ui.is_pressed(:left) { @select(((@selected_word else 0) + count - 1) % count) }
}

fn Reader.select(edit self, word: Size) {
  @selected_word = word
  row = (@page else return).row_of(word)
  (first, end) = ui.visible_items("text")
  if not first <= row < end { ui.scroll_to("text", max(row - (end - first) / 3, 0)) }
}

fn legend() -> List<Run> {
  [
    Run { text: " " },
    Run { text: "unfamiliar", style: look.unfamiliar },
    Run { text: "×repeats   ", style: look.count },
    Run { text: "partly known†", style: look.partly_known },
    Run { text: "   Name   ", style: look.name },
    Run { text: "! dense patch", style: look.warning },
  ]
}

// Says what a word can stand for, and which of those meanings are known.
fn explain(library: Library, book: Book, word: Word) -> List<Run> {
  meanings = word.meanings.value.map(meaning => {
    if library.known.has(meaning) { return "{meaning} (known)" }
    "{meaning} (new, {book.new_words[meaning].with_noun("time", "times")})"
  })

  [
    Run { text: " {word.span.in_text(book.story.text)}: ", style: Style { bold: true } },
    Run { text: meanings.join(" or ") },
  ]
}
