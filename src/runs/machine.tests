// The tests in this folder run the real main on a simulated machine, with one run after another.
// This file has what they share.
import extra/tui
import server/scenarios { HostProcess, becomes_true, start_command, write_file }
import ../main
import ../viewing { squeeze }

pub const tutors_forms = "nets,net\nsaw,see\nsaw,saw\n"

pub const tutors_files = [
  ("stories/a.txt", "We like the net. We like big nets. The harbor is big. We like the harbor."),
  ("stories/b.txt", "We like nets and storms."),
  ("stories/c.txt", "The harbor is a harbor."),
  ("stories/d.txt", "We saw the saw."),
  ("forms.csv", tutors_forms),
  ("known.txt", "we,the,a,like,is,big,and"),
]

// These stories share words that few of them repeat.
pub const harbor_files = [
  ("stories/a.txt", "We like the net and the harbor. The harbor is big."),
  ("stories/b.txt", "We like big nets and the storm."),
  ("stories/c.txt", "The net is a net."),
  ("stories/d.txt", "We like the storm."),
  ("stories/e.txt", "We saw the harbor."),
  ("stories/g.txt", "The owl sees."),
  ("stories/h.txt", "We like big Storm."),
  ("forms.csv", "nets,net\nsaw,see\nsaw,saw\nsees,see\n"),
  ("known.txt", "we,the,a,like,is,big,and"),
]

// Plays the scene on a machine that has these files, each with its path and its text.
pub fn with_files(files: [(Str, Str)], scene: fn()) {
  scenarios.run(main.main, autostart: false, () => {
    for (name, text) in files { write_file(name, text) }
    scene()
  })
}

pub fn arguments(record: Str?) -> Text {
  option = record.map(path => " --record {path}") else ""
  "stories forms.csv known.txt --comfort 75{option}"
}

pub data Run { process: HostProcess }

pub fn start(record: Str? = "ana") -> Run {
  run = Run { process: start_command(arguments(record), has_terminal: true) }
  expect becomes_true(1s, () => run.screen().contains("Readable now"))
  run
}

pub fn Run.screen(self) -> Text {
  var pane = tui.Pane.new(80, 24, 0)
  _ = pane.push(@process.terminal_output().bytes)
  squeeze(pane.frame(0).text())
}

// Types the keys, and returns the screen once the program has dealt with them.
pub fn Run.press(self, keys: Str) -> Text {
  @process.type_text(keys)
  scenarios.wait(1s)
  @screen()
}

// Returns what's printed once the program has given the screen back.
pub fn Run.quit(self) -> Text {
  @process.type_text("q")
  expect @process.wait_for_exit(1s) == 0
  after_screen =
    @process.terminal_output().cut_text("\x1b[?1049l").1 else panic("it kept the screen")
  var pane = tui.Pane.new(80, 24, 0)
  _ = pane.push(after_screen.bytes)
  pane.frame(0).text().words().list().join(" ")
}

pub fn Run.kill(self) {
  @process.signal(:kill)
  expect @process.wait_for_exit(1s) is not none
}

// Says that the study list and the stories that it opens, side by side, have just these rows.
pub fn has_rows(screen: Str, rows: Str) -> Bool { screen.contains("╮ {rows} ╰") }
