// The dialogs that ask the tutor something before a change is made.
import extra/term_ui as ui
import ../lesson { Change }

pub type Question = which_meaning(meanings: List<Text>)
pub type Answer = confirmed(Change) | canceled

pub data Dialog { question: Question, selected: Size = 0 }

// A longer list scrolls.
const most_rows = 14

pub fn Dialog.show(edit self) -> Answer? {
  var answer: Answer? = none
  match @question {
    :which_meaning(meanings) => ui.dialog("meaning", "Which meaning was learned?", () => {
      @selected = ui.list(
        "meanings",
        meanings.size,
        @selected,
        height: :fixed(min(meanings.size, most_rows)),
        row => ui.label(" {meanings[row]}"),
      )
      if ui.is_pressed(:enter, help: "learn") { answer = :confirmed(:learn(meanings[@selected])) }
      if ui.is_pressed(:escape, help: "cancel") { answer = :canceled }
    })
  }

  answer
}
