// The second screen: the reading list, its words to study and the stories that they open.
import extra/term_ui as ui
import extra/tui { Run }
import ../app { App }
import ../library { Library }
import ../plan { Plan }
import ./books
import ./look
import ./word_rows { Rows }
import ./word_stories { WordStories }

// Returns the study list's selected word, while that has the focus.
pub fn show(library: Library, edit app: App, edit selected: Size) -> Text? {
  ui.panel("Reading list: {look.stories(app.shelf.size)}", height: :weighted(2), () => {
    if app.shelf.is_empty() {
      ui.text("Nothing is listed yet. Press 1, and then Space on a story to add it.")
    } else {
      books.show_table(library, edit app, copy app.plan.study)
    }
  })

  words = app.plan.study_list()
  ui.row(height: :weighted(3), () => {
    show_study_list(library, app.plan, words, edit selected)
    show_opened(library, app.plan)
  })

  word_rows.focused_word("study list", words, selected)
}

// Handles s. It changes nothing, so unlike k it doesn't need the study list to have the focus.
pub fn stories_key(library: Library, plan: Plan, selected: Size) -> WordStories? {
  if plan.study.is_empty() or not ui.is_pressed(:char('s'), help: "stories") { return none }
  word = plan.study.key_at(selected)
  WordStories.new(word, titles_using(library, plan, word))
}

fn show_study_list(library: Library, plan: Plan, words: [Text], edit selected: Size) {
  ui.panel("Study list: {look.words(words.size)}", width: :fill, () => {
    selected = word_rows.show_list(
      "study list",
      words.size,
      selected,
      takes_focus: not words.is_empty(),
      (at, columns) => {
        word = words[at]
        entry = Run { text: "{word} ×{plan.uses[word]}", style: look.new_word }
        with_stories(entry, titles_using(library, plan, word), columns)
      },
    )
  })
}

fn titles_using(library: Library, plan: Plan, word: Text) -> List<Text> {
  plan.sources(library, word).map(id => library.books[id].story.title)
}

// The stories begin halfway across if all of them fit there, and otherwise straight after the word.
// They go below a word that's longer than that.
fn with_stories(entry: Run, titles: [Text], columns: Size) -> Rows {
  (width, halfway) = (tui.display_width(entry.text), word_rows.column_after(50, columns))
  if width >= halfway {
    below = name_stories(titles, columns - word_rows.indent).rows
    return word_rows.wrapped([entry], columns) + below.map(row => [muted(row, word_rows.indent)])
  }

  var start = halfway, named = name_stories(titles, columns - start)
  if not named.has_all {
    start = width + 1
    named = name_stories(titles, columns - start)
  }

  [[entry, muted(named.rows[0], start - width)]] + named.rows[1..].map(row => [muted(row, start)])
}

fn muted(text: Str, gap: Size) -> Run { Run { text: "{" ".repeat(gap)}{text}", style: look.muted } }

const most_story_rows = 2

data Named { rows: List<Text>, has_all: Bool }

// Names as many of the first stories as fit whole, and counts the rest.
fn name_stories(titles: [Text], columns: Int) -> Named {
  var best = Named { rows: ["+{titles.size} more"], has_all: false }
  for count in 1..=titles.size {
    var rows = tui.wrap([Run { text: titles[..count].join(", ") }], max(columns, 1))
      .map(row => row.map(run => run.text).join(""))
    if rows.size > most_story_rows { break }
    if count == titles.size { return Named { rows, has_all: true } }

    more = "+{titles.size - count} more"
    shared = "{rows[rows.size - 1]} {more}"
    if tui.display_width(shared) <= columns {
      rows[rows.size - 1] = shared
    } else {
      rows.push(more)
    }

    if rows.size <= most_story_rows { best = Named { rows, has_all: false } }
  }

  best
}

fn show_opened(library: Library, plan: Plan) {
  ui.panel("Then readable: {plan.opened.size} more", width: :fill, () => {
    ui.scroll_list("opened", plan.opened.size, takes_focus: not plan.opened.is_empty(), row => {
      id = plan.opened[row]
      book = library.books[id]
      after = library.coverage_after(id, plan.study)
      ui.row(gap: 1, padding: (1, 0), () => {
        ui.label(book.story.title, width: :fill)
        if not book.patches.is_empty() { ui.label("!", style: look.warning) }
        ui.label("{look.percent(book.coverage)} → {look.percent(after)}", style: look.good)
      })
    })
  })
}
