// The dialogs that ask the tutor something before a change is made, or show a word's stories.
import extra/term_ui as ui
import extra/tui { Run }
import ../lesson { Change }
import ../library { Library }
import ../plan { Plan }
import ./look
import ./word_rows

data Tick { word: Text, uses: Int, is_ticked: Bool = true }

type Question =
  | which_meaning(meanings: List<Text>)
  | finish(story: Text, ticks: List<Tick>)
  | stories(titles: List<Text>)

pub type Dialog { title: Text, question: Question, selected: Size = 0 }

pub type Answer = confirmed(Change) | canceled

pub fn which_meaning(meanings: [Text]) -> Dialog {
  Dialog { title: "Which meaning was learned?", question: :which_meaning(copy meanings) }
}

// The counts are the story's own, so a word that recurs across the reading list may show as ×1.
pub fn finish(library: Library, plan: Plan, id: Size) -> Dialog {
  book = library.books[id]
  ticks = plan.taught_by(library, id).map(word => Tick { word, uses: book.new_words[word] })
  Dialog { title: "Finish {book.story.title}", question: :finish(book.story.file_name, ticks) }
}

pub fn stories_of(word: Str, take titles: List<Text>) -> Dialog {
  Dialog { title: "{look.stories(titles.size)} with “{word}”", question: :stories(titles) }
}

pub fn Dialog.show(edit self) -> Answer? {
  var answer: Answer? = none
  ui.dialog("question", @title, () => {
    change = match edit @question {
      :which_meaning(meanings) => ask_meaning(meanings, edit @selected)
      :finish(story, ticks) => ask_ticks(story, edit ticks, edit @selected)
      :stories(titles) => {
        @selected = show_choices(titles.size, @selected, row => titles[row])
        none
      }
    }

    if change is some(asked) { answer = :confirmed(asked) }
    help = if @question is :stories(_) { "back" } else { "cancel" }
    if ui.is_pressed(:escape, help: help) { answer = :canceled }
  })

  answer
}

fn ask_meaning(meanings: [Text], edit selected: Size) -> Change? {
  selected = show_choices(meanings.size, selected, row => meanings[row])
  if ui.is_pressed(:enter, help: "learn") { :learn(meanings[selected]) } else { none }
}

fn ask_ticks(story: Text, edit ticks: List<Tick>, edit selected: Size) -> Change? {
  if ticks.is_empty() {
    ui.label(" No new word is repeated in this story.", style: look.muted)
  } else {
    ui.label(" The ticked words will be learned.", style: look.muted)
    selected = show_choices(ticks.size, selected, row => {
      tick = ticks[row]
      "[{if tick.is_ticked { "✓" } else { " " }}] {tick.word} ×{tick.uses}"
    })

    if ui.is_pressed(:char(' '), help: if ticks[selected].is_ticked { "untick" } else { "tick" }) {
      ticks[selected].is_ticked = not ticks[selected].is_ticked
    }
  }

  if not ui.is_pressed(:enter, help: "finish") { return none }
  :finish(story, ticks.filter(tick => tick.is_ticked).map(tick => tick.word))
}

// A longer list scrolls.
const most_rows = 14

fn show_choices(count: Size, selected: Size, text_of: fn(Size) -> Text) -> Size {
  word_rows.show_list(
    "choices",
    count,
    selected,
    most_rows: most_rows,
    (at, columns) => word_rows.wrapped([Run { text: text_of(at) }], columns),
  )
}
