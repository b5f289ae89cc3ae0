// almost-read STORIES FORMS KNOWN
//
// Loads the tutor's files and the learner's record, and shows the library on the terminal until
// they quit.
import cli
import io
import screen_io { ScreenIo }
import terminal
import extra/term_ui as ui
import ./coverage { Comfort }
import ./load
import ./summary
import ./view { State }

// Finds the stories that a learner can almost read.
data Options {
  stories: cli.File,  // a folder with a .txt file for each story
  forms: cli.File,  // a table with a form and its dictionary form on each line
  known: cli.File,  // the words that the learner knows
  names: cli.File?,  // names to set aside, besides those that are recognized
  record: cli.File?,  // where to keep the learner's reading list, read stories and learned words
  comfort: Comfort = 95,  // the percentage of a story's words that have to be familiar
}

Options is cli.Cli { stories as "STORIES", forms as "FORMS", known as "KNOWN" }

// How long the program has to finish after a signal such as SIGTERM.
const time_to_stop = 5s

// Takes over the terminal, runs the view until it ends, and then puts the terminal back.
fn run_on_screen(edit state: State) -> ui.Ending {
  (ending, received) = terminal.full_screen(time_to_stop, screen => with ScreenIo = screen.io() {
    ui.run(edit state, (edit draft, edit provider) => with ui.View = edit provider {
      view.show(edit draft)
    })
  })

  // If a signal stopped the program, it exits by that signal once main has returned.
  if received is some(signal) { Signals.exit_with_signal(signal) }
  ending
}

pub fn main() -> u8 {
  options = cli.read<Options>("almost-read") catch e { return cli.report(e) }
  (lesson, file) = load.read_lesson(
    options.stories.path(),
    options.forms.path(),
    options.known.path(),
    options.names?.path(),
    options.record?.path(),
  ) catch e {
    return io.report(1, "almost-read: {e.message}")
  }

  var state = State.new(lesson, options.comfort, file)
  ending = run_on_screen(edit state) catch e {
    return io.report(1, "almost-read: can't use the terminal: {e}")
  }

  // This is printed however it ended, since there may be no record to keep the list.
  if summary.of_lesson(state.lesson, state.app.plan) is some(text) { Console.print(text) }

  match ending {
    :quit => 0
    :interrupted => 130  // as a shell reports Ctrl-C
  }
}
