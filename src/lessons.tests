// Whole lessons, through the real main on a simulated machine, with one run after another.
import extra/tui
import server/scenarios { HostProcess, becomes_true, read_file, start_command, write_file }
import ./main

const forms = "nets,net\nsaw,see\nsaw,saw\n"

const tutors_files = [
  ("stories/a.txt", "We like the net. We like big nets. The harbor is big. We like the harbor."),
  ("stories/b.txt", "We like nets and storms."),
  ("stories/c.txt", "The harbor is a harbor."),
  ("stories/d.txt", "We saw the saw."),
  ("forms.csv", forms),
  ("known.txt", "we,the,a,like,is,big,and"),
]

const down = "\x1b[B"

fn with_tutors_files(scene: fn()) {
  scenarios.run(main.main, autostart: false, () => {
    for (name, text) in tutors_files { write_file(name, text) }
    scene()
  })
}

fn arguments(record: Str) -> Text { "stories forms.csv known.txt --comfort 75 --record {record}" }

data Run { process: HostProcess }

fn start(record: Str = "ana") -> Run {
  run = Run { process: start_command(arguments(record), has_terminal: true) }
  expect becomes_true(1s, () => run.screen().contains("Readable now"))
  run
}

// Returns the text with one space between its words, and no borders.
fn Run.screen(self) -> Text {
  var pane = tui.Pane.new(80, 24, 0)
  _ = pane.push(@process.terminal_output().bytes)
  pane.frame(0).text().replace("│", " ").words().list().join(" ")
}

// Types the keys, and returns the screen once the program has dealt with them.
fn Run.press(self, keys: Str) -> Text {
  @process.type_text(keys)
  scenarios.wait(1s)
  @screen()
}

fn Run.kill(self) {
  @process.signal(:kill)
  expect @process.wait_for_exit(1s) is not none
}

test "the reading list outlasts a kill, and can't be undone in the next run" with scenarios {
  with_tutors_files(() => {
    first = start()
    expect first.press(" ").contains("✓ a")
    first.kill()

    second = start()
    screen = second.press("2")
    expect screen.contains("Reading list: 1 story") and screen.contains("✓ a")
    expect screen.contains("Study list: 2 words") and screen.contains("Then readable: 2 more")
    expect screen.contains("net ×2 a b 60.0% → 80.0% harbor ×2 a c 60.0% → 100.0%")
    expect second.press("u").contains("There's nothing to undo.")
  })
}

test "a second run can't overwrite what the first has saved" with scenarios {
  with_tutors_files(() => {
    (first, second) = (start(), start())
    expect first.press(" ").contains("✓ a")
    screen = second.press("a{down} ")
    expect screen.contains("the record has changed") and screen.contains("Reading list (0)")
    screen_of_third = start().press("2")
    expect screen_of_third.contains("Reading list: 1 story") and screen_of_third.contains("✓ a")
  })
}

test "of several runs that make a change at once, just one shows it, and that's what is kept"
    with scenarios {
  with_tutors_files(() => {
    runs = [start(), start(), start()]
    scenarios.set_disk_fault(:slow(50ms))
    for at, run in runs { run.process.type_text("a{down.repeat(at)} ") }
    scenarios.wait(3s)
    winner = runs.find_where(run => run.screen().contains("✓")) else panic("none of them did")
    expect runs.count(run => run.screen().contains("the record has changed")) == 2
    expect read_file("ana") == "almost-read record\nlisted {["a", "b", "c"][winner]}.txt\n"
  })
}

test "a change or an undo that can't be saved isn't made, and can be tried again" with scenarios {
  with_tutors_files(() => {
    run = start()
    _ = run.press(" ")
    key = each(" ", "u")
    scenarios.set_disk_fault(each(scenarios.DiskFault.full, scenarios.DiskFault.error))
    screen = run.press(key)
    expect screen.contains("Not done, since the record can't be saved") and screen.contains("✓ a")
    expect read_file("ana") == "almost-read record\nlisted a.txt\n"

    scenarios.set_disk_fault(:ok)
    expect run.press(key).contains("Reading list (0)")
      and read_file("ana") == "almost-read record\n"
  })
}

test "a record that's kept with the stories isn't one of them" with scenarios {
  with_tutors_files(() => {
    expect start("stories/ana.txt").press(" ").contains("✓ a")
    screen = start("./stories/ana.txt").screen()
    expect screen.contains("of 4 stories") and screen.contains("✓ a")
  })
}

test "the known words or a story can't be the record, and are left as they were" with scenarios {
  with_tutors_files(() => {
    run = start_command(arguments(each("known.txt", "stories/b.txt")), has_terminal: true)
    expect run.wait_for_exit(1s) == 1
    for (name, text) in tutors_files { expect read_file(name) == text }
  })
}
