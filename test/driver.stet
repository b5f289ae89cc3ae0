// Types into the built program, PROGRAM, on a terminal of its own, and reads what it draws.
import exec
import io
import tasks
import extra/tui

const patience = 60s

pub type Driver { child: exec.Child, screen: tui.Pane }

// The program is given stories/, forms.csv and known.txt in the working folder, and keeps its
// record in stories/ana.txt.
pub fn start() -> Driver {
  // A command that has an option has to be written out whole, so the program needs a fixed name.
  program = Env.get("PROGRAM") else panic("PROGRAM isn't set")
  if not io.exists("almost-read") { io.copy_file("{program}", "almost-read") }
  options = exec.Start {
    input: :terminal,
    output: :terminal,
    rows: 24,
    columns: 80,
    input_permit: exec.any_input(),
  }

  :started(child) = exec.start(
    "./almost-read stories forms.csv known.txt --record stories/ana.txt",
    options,
  ) else panic("it didn't start")
  Driver { child, screen: tui.Pane.new(80, 24, 0) }
}

// Types the keys, and waits until the screen shows `text`.
pub fn Driver.press(edit self, keys: Str, text: Str) {
  terminal = Exec.stream(@child, :input) else panic("it has no terminal")
  terminal.add(keys.bytes)
  while not @screen.frame(0).text().contains(text) {
    output = tasks.limit_waits(patience, () => terminal.next()) catch _ { none }
    _ = @screen.push(output else panic("it didn't show {text}, but {@screen.frame(0).text()}"))
  }
}

pub fn Driver.finish(edit self) {
  terminal = Exec.stream(@child, :input) else panic("it has no terminal")

  // Read to the end, since it can't end while the terminal's buffer is full.
  while tasks.limit_waits(patience, () => terminal.next()) is not none {}
  if not exec.wait_for_end(@child) is :exited(0) { panic("it didn't end cleanly") }
}

pub fn Driver.kill(edit self) {
  _ = Exec.signal(@child, :kill, false)
  _ = exec.wait_for_end(@child)
}
