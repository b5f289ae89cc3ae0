// The dialog for s, which lists all of the listed stories that use a word.
import extra/term_ui as ui
import ./look
import ./word_rows

pub type WordStories { word: Text, titles: List<Text>, selected: Size = 0 }

pub fn WordStories.new(take word: Text, take titles: List<Text>) -> WordStories {
  WordStories { word, titles }
}

// Returns true once the tutor has closed it.
pub fn WordStories.show(edit self) -> Bool {
  var is_closed = false
  ui.dialog("stories", "{look.stories(@titles.size)} with “{@word}”", () => {
    @selected = word_rows.show_in_dialog(@titles.size, @selected, row => @titles[row])
    is_closed = ui.is_pressed(:escape, help: "back")
  })

  is_closed
}
