// An open story: its marked text, and a list of its new words.
import extra/term_ui as ui
import extra/tui { Run, Style }
import ../library { Book, Library }
import ../story { Word }
import ./look
import ./page { Page }
import ./word_rows

pub type Reader {
  pub readonly book: Size,
  new_words: Frozen<List<(Text, Int)>>,  // The commonest is first.
  new_word_row: Size = 0,                // The selected row among those.
  // The position among the story's words that was last selected. That word may since have been
  // learned.
  cursor: Size? = none,
  // It's kept until the width changes, or the story's new words do.
  page: Frozen<Page>? = none,
  // The place in the story's text that was last kept in the top row.
  place: Size = 0,
  // How many rows the text had room for when it was last drawn.
  height: Size = 0,
}

pub fn Reader.new(library: Library, book: Size) -> Reader {
  Reader { book, new_words: commonest_first(library.books[book]) }
}

fn commonest_first(book: Book) -> Frozen<List<(Text, Int)>> {
  new_words = book.new_words.map((word, count) => (Text(word), count))
  Frozen.of(new_words.sorted_by(((_, count)) => -count))
}

// Moves from one library to the next after the record has changed. Marks come and go, and so the
// rows wrap differently, but the top one still has the same place in the story.
pub fn Reader.follow(edit self, before: Library, library: Library) {
  old_book = before.books[@book]
  @book = library.id_of(old_book.story.file_name)
  book = library.books[@book]
  if book.new_words == old_book.new_words { return }
  @new_words = commonest_first(book)

  old_page = @page.take() else return
  page = Page.new(book, library.known, old_page.columns)
  (first, end) = ui.visible_items("text")

  // Unless the tutor has scrolled, the place stays, or it would creep back with every word.
  if old_page.row_at(old_book, @place) != first { @place = old_page.place_of(old_book, first) }
  var top = page.row_at(book, @place)
  if @cursor is some(position) {
    selected = book.story.words[position].span.start
    if old_page.row_at(old_book, selected) < end {
      top = max(top, page.row_at(book, selected) + 1 - (end - first))
    }
  }

  ui.scroll_to("text", top)
  @page = Frozen.of(page)
}

// Returns the selected word's index among the book's unfamiliar words.
fn Reader.selected_word(self, book: Book) -> Size? {
  position = try @cursor
  index = book.unfamiliar.partition_point(word => word.position < position)
  if book.unfamiliar.get(index)?.position == position { index } else { none }
}

// Returns the new words that the selection can stand for, in the panel that has the focus.
pub fn Reader.selected_meanings(self, library: Library) -> List<Text> {
  if ui.has_focus("new words") and @new_words.value.get(@new_word_row) is some((word, _)) {
    return [word]
  }

  book = library.books[@book]
  index = @selected_word(book) else return []
  book.unfamiliar[index].meanings.value.filter(meaning => not library.known.has(meaning))
}

// The warning in the margin takes two columns, and the scrollbar and a space take two more.
const margins = 4

// A long line is hard to read, even if there's room for it.
const longest_row = 80

// A word's meanings take their rows from the story's text.
const most_explaining_rows = 5

pub fn Reader.show(edit self, library: Library) {
  book = library.books[@book]
  ui.row(height: :fill, () => {
    mark = if library.is_read(@book) { "(read) " } else { "" }
    ui.panel(
      "{mark}{book.story.title} · {look.percent(book.coverage)} familiar",
      width: :fill,
      () => {
        ui.with_size((columns, rows) => {
          @show_text(library, (columns - margins).clamp(1, longest_row))
          @keep_selection_shown(book, rows)
        })
      },
    )

    ui.panel("New words: {@new_words.size}", width: :percent(28), () => @show_new_words())
  })

  if @selected_word(book) is some(index) {
    ui.with_size(height: :fit, (columns, _) => {
      rows = word_rows.wrapped(explain(library, book, book.unfamiliar[index]), columns)
      word_rows.show_paged(rows, most_explaining_rows, takes_key: true)
    })
  } else {
    ui.styled_text(legend(), wraps: false)
  }

  if not book.unfamiliar.is_empty() { @step_through_words(book) }
  if not book.patches.is_empty() and ui.is_pressed(:char('d'), help: "dense") {
    next =
      book.patches.first_where(patch => book.unfamiliar[patch.first].position > (@cursor else -1))
    @select(book, next?.first else book.patches[0].first)
  }
}

fn Reader.show_text(edit self, library: Library, columns: Size) {
  if @page?.columns != columns {
    @page = Frozen.of(Page.new(library.books[@book], library.known, columns))
  }

  page = @page else panic("the page was just laid out")
  selected = @selected_word(library.books[@book])
  ui.scroll_list("text", page.rows.size, row => {
    margin = Run { text: if page.is_dense(row) { "! " } else { "  " }, style: look.warning }
    var runs = page.runs(row, selected)
    runs.insert(0, margin)
    tui.trim_row_end(edit runs)
    ui.styled_text(runs, wraps: false)
  })
}

// The rows that explain the selected word mustn't push it off the screen.
fn Reader.keep_selection_shown(edit self, book: Book, height: Size) {
  before = replace(edit @height, height)
  row = (@page else return).row_of(@selected_word(book) else return)
  first = ui.visible_items("text").0
  if first + height <= row < first + before { ui.scroll_to("text", row + 1 - height) }
}

fn Reader.show_new_words(edit self) {
  @new_word_row = word_rows.show_list(
    "new words",
    @new_words.size,
    @new_word_row,
    (at, columns) => {
      (word, count) = @new_words.value[at]
      style = if count > 1 { Style { bold: true } } else { look.muted }
      uses = Run { text: "×{count}", style }
      word_rows.with_note(
        Run { text: word, style },
        uses,
        columns - tui.display_width(uses.text),
        columns,
      )
    },
  )
}

// Both keys wrap round at the ends of the story.
fn Reader.step_through_words(edit self, book: Book) {
  count = book.unfamiliar.size
  if ui.is_pressed(:right, help: "next") { @select(book, @stepping_from(book).passed % count) }
  if ui.is_pressed(:left) {
    @select(book, (@stepping_from(book).earlier + count - 1) % count)
  }
}

// Left takes the last of so many `earlier` unfamiliar words, and Right the first after those that
// it has `passed`.
data Origin { earlier: Size, passed: Size }

// The keys step from the last word that was selected if it's on the screen, and otherwise from the
// screen's edges.
fn Reader.stepping_from(self, book: Book) -> Origin {
  page = @page else return Origin { earlier: 0, passed: 0 }
  (first, end) = ui.visible_items("text")
  if @cursor is some(position) {
    span = book.story.words[position].span
    is_shown = page.row_at(book, span.start) < end and page.row_at(book, span.end - 1) >= first

    // A window that has no room for the text has no edges to begin from.
    if is_shown or first == end {
      return Origin {
        earlier: book.unfamiliar.partition_point(word => word.position < position),
        passed: book.unfamiliar.partition_point(word => word.position <= position),
      }
    }
  }

  Origin { earlier: page.words_above(end), passed: page.words_above(first) }
}

fn Reader.select(edit self, book: Book, word: Size) {
  @cursor = book.unfamiliar[word].position
  ui.focus("text")
  row = (@page else return).row_of(word)
  (first, end) = ui.visible_items("text")
  if not first <= row < end { ui.scroll_to("text", max(row - (end - first) / 3, 0)) }
}

fn legend() -> List<Run> {
  [
    Run { text: " " },
    Run { text: "unfamiliar", style: look.unfamiliar },
    Run { text: "×repeats   ", style: look.count },
    Run { text: "partly known†", style: look.partly_known },
    Run { text: "   Name   ", style: look.name },
    Run { text: "! dense patch", style: look.warning },
  ]
}

// Says what a word can stand for, and which of those meanings are known.
fn explain(library: Library, book: Book, word: Word) -> List<Run> {
  meanings = word.meanings.value.map(meaning => {
    if library.known.has(meaning) { return "{meaning} (known)" }
    "{meaning} (new, {book.new_words[meaning].with_noun("time", "times")})"
  })

  [
    Run { text: " {word.span.in_text(book.story.text)}: ", style: Style { bold: true } },
    Run { text: meanings.join(" or ") },
  ]
}
