// The dialogs that ask the tutor something before a change is made.
import extra/term_ui as ui
import ../lesson { Change }
import ../library { Library }
import ../plan { Plan }
import ./look
import ./word_rows

data Tick { word: Text, uses: Int, is_ticked: Bool = true }

type Kind = which_meaning(meanings: List<Text>) | finish(story: Text, ticks: List<Tick>)

pub type Question { title: Text, kind: Kind, selected: Size = 0 }

pub type Answer = confirmed(Change) | canceled

pub fn which_meaning(meanings: [Text]) -> Question {
  Question { title: "Which meaning was learned?", kind: :which_meaning(copy meanings) }
}

// The counts are the story's own, so a word that recurs across the reading list may show as ×1.
pub fn finish(library: Library, plan: Plan, id: Size) -> Question {
  book = library.books[id]
  ticks = plan.taught_by(library, id).map(word => Tick { word, uses: book.new_words[word] })
  Question { title: "Finish {book.story.title}", kind: :finish(book.story.file_name, ticks) }
}

// Returns none until the tutor has answered.
pub fn Question.show(edit self) -> Answer? {
  var answer: Answer? = none
  ui.dialog("question", @title, () => {
    change = match edit @kind {
      :which_meaning(meanings) => ask_meaning(meanings, edit @selected)
      :finish(story, ticks) => ask_ticks(story, edit ticks, edit @selected)
    }

    if change is some(asked) { answer = :confirmed(asked) }
    if ui.is_pressed(:escape, help: "cancel") { answer = :canceled }
  })

  answer
}

fn ask_meaning(meanings: [Text], edit selected: Size) -> Change? {
  selected = word_rows.show_in_dialog(meanings.size, selected, row => meanings[row])
  if ui.is_pressed(:enter, help: "learn") { :learn(meanings[selected]) } else { none }
}

fn ask_ticks(story: Text, edit ticks: List<Tick>, edit selected: Size) -> Change? {
  if ticks.is_empty() {
    ui.label(" No new word is repeated in this story.", style: look.muted)
  } else {
    ui.label(" The ticked words will be learned.", style: look.muted)
    selected = word_rows.show_in_dialog(ticks.size, selected, row => {
      tick = ticks[row]
      "[{if tick.is_ticked { "✓" } else { " " }}] {tick.word} ×{tick.uses}"
    })

    if ui.is_pressed(:char(' '), help: if ticks[selected].is_ticked { "untick" } else { "tick" }) {
      ticks[selected].is_ticked = not ticks[selected].is_ticked
    }
  }

  if not ui.is_pressed(:enter, help: "finish") { return none }
  :finish(story, ticks.filter(tick => tick.is_ticked).map(tick => tick.word))
}
