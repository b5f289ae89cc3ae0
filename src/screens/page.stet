// A story's text with its unfamiliar words marked, wrapped into rows.
import extra/tui { Run, Style, StyledRange }
import ../coverage
import ../library { Book }
import ../spans { Span }
import ../story { Word }
import ./look

// All of the offsets are in `text`, which is the story's text with the marks added.
pub type Page {
  pub readonly columns: Size,
  pub readonly rows: List<Span> = [],
  text: Text = "",
  styles: List<StyledRange> = [],  // These are in order, and don't overlap.
  words: List<Span> = [],          // There's one for each of the book's unfamiliar words.
  patches: List<Span> = [],
}

// Says that a span of the page has this word as the story spells it, and then a dagger exactly if
// some of its meanings are known and some aren't.
spec fn shows(page: [u8], span: Span, story: [u8], word: Word, known: Set<Text>) -> Bool {
  is_partly_known = word.meanings.value.any(meaning => known.has(meaning))
    and word.meanings.value.any(meaning => not known.has(meaning))
  end = span.start + word.span.end - word.span.start
  word.span.start <= word.span.end <= story.size
    and end <= span.end <= page.size
    and page[span.start..end] == story[word.span.start..word.span.end]
    and page[end..span.end].starts_with("†") == is_partly_known
}

spec fn Page.marks_words_of(self, book: Book, known: Set<Text>) -> Bool {
  @words.size == book.unfamiliar.size
    and every at, word in book.unfamiliar { shows(@text, @words[at], book.story.text, word, known) }
}

pub fn Page.new(book: Book, known: Set<Text>, columns: Size) -> Page {
  claim result.marks_words_of(book, known)

  var page = Page { columns }
  page.add_story(book, known)
  page.patches = book.patches.map(patch => Span {
    start: page.words[patch.first].start,
    end: page.words[patch.last].end,
  })

  var start = 0
  for row in tui.wrap([Run { text: page.text }], columns) {
    end = start + row.sum(run => run.text.size)
    page.rows.push(Span { start, end })
    start = end
  }

  page
}

fn Page.add_story(edit self, book: Book, known: Set<Text>) {
  claim @marks_words_of(book, known)

  var highlights: List<(Span, Size?)> = book.story.names.map(span => (span, none))
  for index, word in book.unfamiliar { highlights.push((word.span, index)) }
  highlights.sort_by(((span, _)) => span.start)

  text = book.story.text
  var done = 0
  @words = List.filled(book.unfamiliar.size, Span { start: 0, end: 0 })
  prove every index in 0..book.unfamiliar.size { highlights.any(highlight => highlight.1 == index) }
  for at, (span, unfamiliar) in highlights {
    invariant every highlight in highlights[..at] {
      if highlight.1 is some(index) {
        index < @words.size and shows(@text, @words[index], text, book.unfamiliar[index], known)
      }
    }

    @text.add(text[done..span.start])
    if unfamiliar is some(index) {
      @words[index] = @add_word(book, book.unfamiliar[index], known)
    } else {
      @add_styled(span.in_text(text), look.name)
    }

    done = span.end
  }

  @text.add(text[done..])
}

// Returns where the word and its marks are.
fn Page.add_word(edit self, book: Book, word: Word, known: Set<Text>) -> Span {
  claim shows(@text, result, book.story.text, word, known)
  claim (old @text).bytes.is_prefix_of(@text.bytes) and @words == old @words

  start = @text.size
  spelling = word.span.in_text(book.story.text)
  if coverage.familiarity(word.meanings.value, known) is :partly_known {
    @add_styled("{spelling}†", look.partly_known)
  } else {
    @add_styled(spelling, look.unfamiliar)
  }

  // An ambiguous form shows the count of its commonest new meaning.
  uses = word.meanings.value.filter_map(meaning => book.new_words.get(meaning)).max()
  if uses is some(count) and count > 1 { @add_styled("×{count}", look.count) }
  Span { start, end: @text.size }
}

fn Page.add_styled(edit self, text: Str, style: Style) {
  @styles.push(StyledRange { start: @text.size, end: @text.size + text.size, style })
  @text.add(text)
}

// Returns the row where one of the book's unfamiliar words begins.
pub fn Page.row_of(self, word: Size) -> Size {
  @rows.partition_point(row => row.end <= @words[word].start)
}

// Returns how many of the book's unfamiliar words begin above a row, which may be past the last.
pub fn Page.words_above(self, row: Size) -> Size {
  start = @rows.get(row)?.start else @text.size
  @words.partition_point(word => word.start < start)
}

// Returns where a row begins in the story's own text, which is the same whatever marks a page has.
pub fn Page.place_of(self, book: Book, row: Size) -> Size {
  start = @rows[row].start
  marked = @words.partition_point(word => word.end <= start)
  start - @size_of_marks(book, marked)
}

// Returns the row that has this place in the story's own text.
pub fn Page.row_at(self, book: Book, place: Size) -> Size {
  marked = book.unfamiliar.partition_point(word => word.span.end <= place)
  @rows.partition_point(row => row.end <= place + @size_of_marks(book, marked))
}

// Returns how much longer the marks on the first few unfamiliar words make the text.
fn Page.size_of_marks(self, book: Book, word_count: Size) -> Size {
  if word_count == 0 { return 0 }
  @words[word_count - 1].end - book.unfamiliar[word_count - 1].span.end
}

pub fn Page.is_dense(self, row: Size) -> Bool {
  next = @patches.partition_point(patch => patch.end <= @rows[row].start)
  @patches.get(next) is some(patch) and patch.start < @rows[row].end
}

pub fn Page.runs(self, row: Size, selected_word: Size?) -> List<Run> {
  span = @rows[row]
  first = @styles.partition_point(range => range.end <= span.start)
  end = @styles.partition_point(range => range.start < span.end)
  var styles = copy @styles[first..end]
  if selected_word is some(index) {
    word = @words[index]
    for edit range in styles {
      if word.start <= range.start < word.end { range.style.reverse = true }
    }
  }

  tui.styled_runs(tui.without_line_break(span.in_text(@text)), styles, offset: span.start)
}
