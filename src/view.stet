// What every screen has around it, and the keys that work on all of them.
import extra/term_ui as ui
import extra/tui { Style }
import ./app { App, Tab }
import ./coverage { Comfort }
import ./lesson { Change, Lesson }
import ./library { Library }
import ./record_file { NotSaved, RecordFile }
import ./screens/key_word_list
import ./screens/look
import ./screens/progress
import ./screens/questions { Question }
import ./screens/reader { Reader }
import ./screens/reading_list
import ./screens/shelf
import ./screens/word_stories { WordStories }

type Dialog = question(Question) | stories(WordStories)

pub type State {
  pub readonly lesson: Lesson,
  pub readonly app: App,
  file: RecordFile?,
  word_row: Size = 0,  // The selected row in the tab's list of words.
  reader: Reader? = none,
  dialog: Dialog? = none,
  notice: Text = "",  // It's shown until the next key.
}

pub fn State.new(take lesson: Lesson, comfort: Comfort, take file: RecordFile? = none) -> State {
  State { app: App.new(lesson.library, comfort, lesson.listed()), lesson, file }
}

// Every change comes through here. It's saved before any of it is shown, or else it isn't made,
// and the notice says that in place of whatever it said.
fn State.move_to(edit self, take next: Lesson) {
  claim before App.follow(_, _, _, _) { old @file is none or RecordFile.save returned _ }
  claim identical(@lesson, old @lesson)
    or old @file is none
    or RecordFile.save(record: @lesson.record.value) returned _

  if edit @file is some(file) {
    file.save(next.record) catch e {
      @notice = explain(e)
      return
    }
  }

  @app.follow(@lesson.library, next.library, next.listed())
  if edit @reader is some(reader) { reader.follow(@lesson.library, next.library) }
  @lesson = next
}

fn explain(problem: NotSaved) -> Text {
  match problem {
    :changed => "Not done: the record has changed outside this run. Quit and start again."
    :failed(error) => "Not done, since the record can't be saved: {error.reason}"
  }
}

fn State.make(edit self, take change: Change) {
  @notice = match change {
    :list(_) | :unlist(_) => ""
    :learn(word) => "Learned “{word}”."
    :finish(story, words) =>
      "Finished {title_of(@lesson.library, story)}, and learned {look.words(words.size)}."
    :take_back_story(story) =>
      "Took back {title_of(@lesson.library, story)}, which is unread again."
    :take_back_word(word) if @lesson.is_in_known_words(word) =>
      "Took back “{word}”, but the known words still have it."
    :take_back_word(word) => "Took back “{word}”."
  }

  @move_to(@lesson.after(change))
}

fn State.undo(edit self) {
  (earlier, change) = @lesson.undone() else {
    @notice = "There's nothing to undo."
    return
  }

  @notice = "Undid {describe(@lesson.library, change)}."
  @move_to(earlier)
}

fn describe(library: Library, change: Change) -> Text {
  match change {
    :list(story) => "adding {title_of(library, story)} to the reading list"
    :unlist(story) => "removing {title_of(library, story)} from the reading list"
    :learn(word) => "learning “{word}”"
    :finish(story, words) =>
      "finishing {title_of(library, story)} and learning {look.words(words.size)}"
    :take_back_story(story) => "taking back {title_of(library, story)}"
    :take_back_word(word) => "taking back “{word}”"
  }
}

fn title_of(library: Library, file_name: Str) -> Text {
  "“{library.books[library.id_of(file_name)].story.title}”"
}

// This runs again after every key, so it changes the state only inside a handler. The help has the
// keys in the order that they're handled.
pub fn show(edit state: State) {
  ui.intercept_keys(_ => {
    state.notice = ""
    false
  })

  // A change moves the books, so it's only made once nothing more is drawn from this library.
  library = copy state.lesson.library
  show_header(library, edit state)
  from_body = if state.reader is none {
    show_tab(library, edit state)
  } else {
    show_reader(library, edit state)
  }

  from_story_keys = story_keys(library, edit state)
  comfort_keys(library, edit state.app)
  is_undoing = ui.is_pressed(:char('u'), help: "undo")
  if ui.is_pressed(:char('q'), help: "quit") { ui.quit() }
  show_footer(state.notice)
  from_dialog = show_dialog(edit state)

  if is_undoing { state.undo() }
  if (from_dialog else from_story_keys else from_body) is some(change) { state.make(change) }
}

// Like the other parts of the view, this returns the change that the tutor has asked for, if any.
fn show_tab(library: Library, edit state: State) -> Change? {
  var change: Change? = none

  // As a component, each tab starts with the focus on its own first list.
  ui.component(state.app.tab.name, () => match state.app.tab {
    :library => shelf.show(library, edit state.app)
    :reading_list => {
      word = reading_list.show(library, edit state.app, edit state.word_row)
      change = learn_key_in_list(word, "the study list", edit state)
      if reading_list.stories_key(library, state.app.plan, state.word_row) is some(stories) {
        state.dialog = :stories(stories)
      }
    }
    :key_words => {
      word = key_word_list.show(library, edit state.app, edit state.word_row)
      change = learn_key_in_list(word, "the key words", edit state)
    }
    :progress => change = progress.show(state.lesson, edit state.app, edit state.word_row)
  })

  if state.app.selected_book() is some(id) and ui.is_pressed(:enter, help: "open") {
    state.reader = Reader.new(library, id)
  }

  change
}

fn show_reader(library: Library, edit state: State) -> Change? {
  edit reader = state.reader else panic("a story is open")
  reader.show(library)
  meanings = reader.selected_meanings(library)
  change = learn_key(meanings, "with Left or Right, or Tab to the new words", edit state)
  if ui.is_pressed(:escape, help: "back") { state.reader = none }
  change
}

fn show_dialog(edit state: State) -> Change? {
  edit dialog = state.dialog else return none
  match edit dialog {
    :question(question) => if question.show() is some(answer) {
      state.dialog = none
      if answer is :confirmed(change) { return change }
    }
    :stories(stories) => if stories.show() { state.dialog = none }
  }

  none
}

// Handles k, given the new words that the selection can stand for.
fn learn_key(meanings: [Text], how_to_select: Str, edit state: State) -> Change? {
  if not ui.is_pressed(:char('k'), help: "learn") { return none }
  match meanings {
    [] => state.notice = "Select a new word first, {how_to_select}."
    [only] => return :learn(only)
    else => state.dialog = :question(questions.which_meaning(meanings))
  }

  none
}

// A list has dictionary forms, so there's never a meaning to choose.
fn learn_key_in_list(selected: Text?, list: Str, edit state: State) -> Change? {
  meanings: List<Text> = if selected is some(word) { [word] } else { [] }
  learn_key(meanings, "with Tab to {list}", edit state)
}

// Handles the keys for the story that's open or selected.
fn story_keys(library: Library, edit state: State) -> Change? {
  id = try (state.reader?.book else state.app.selected_book())
  story = library.books[id].story.file_name
  if library.is_read(id) {
    if ui.is_pressed(:char(' ')) or ui.is_pressed(:char('f')) {
      state.notice = "This story has already been read."
    }

    return none
  }

  is_listed = state.app.plan.listed.has(id)
  has_room = state.reader is none and state.app.tab is not :key_words
  is_toggled = ui.is_pressed(:char(' '), help: space_help(is_listed, has_room))
  if ui.is_pressed(:char('f'), help: "finish") {
    state.dialog = :question(questions.finish(library, state.app.plan, id))
  }

  if not is_toggled { return none }
  if is_listed { :unlist(story) } else { :list(story) }
}

// The help has to fit on one line of 80 columns.
table space_help(is_listed: Bool, has_room: Bool) -> Str {
  false | true  => "add to list"
  false | false => "add"
  true  | true  => "remove from list"
  true  | false => "drop"
}

fn comfort_keys(library: Library, edit app: App) {
  if ui.is_pressed(:char('-')) { app.change_comfort(library, -1) }
  if ui.is_pressed(:char('+')) or ui.is_pressed(:char('=')) { app.change_comfort(library, 1) }
}

// The tabs' whole titles and the comfort level need this many columns.
const wide_header = 72

fn show_header(library: Library, edit state: State) {
  ui.with_size(height: :fixed(1), (columns, _) => ui.row(gap: 2, padding: (1, 0), () => {
    is_wide = columns >= wide_header
    for tab in Tab.all {
      (key, title): (Char, Text) = match tab {
        :library => ('1', "Library")
        :reading_list =>
          ('2', "{if is_wide { "Reading list" } else { "List" }} ({state.app.plan.listed.size})")
        :key_words => ('3', if is_wide { "Key words" } else { "Words" })
        :progress => ('4', "Progress")
      }

      style = if tab == state.app.tab { Style { bold: true, underline: true } } else { look.muted }
      ui.label("{key} {title}", style: style)
      if ui.is_pressed(:char(key)) {
        state.app.show_tab(library, tab)
        state.word_row = 0
        state.reader = none
      }
    }

    ui.label("Comfort {state.app.plan.comfort}% (-/+)", align: :right, width: :fill)
  }))
}

fn show_footer(notice: Str) {
  ui.label(" {notice}", style: Style { bold: true })
  ui.key_help()
}
