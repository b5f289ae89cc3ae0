// Whole lessons, through the real main on a simulated machine, with one run after another.
import extra/tui
import server/scenarios {
  HostProcess, becomes_true, read_file, remove_file, start_command, write_file,
}
import /test/keyboard { down, end, escape, home, right }
import ./main
import ./record
import ./viewing { squeeze }

const forms = "nets,net\nsaw,see\nsaw,saw\n"

const tutors_files = [
  ("stories/a.txt", "We like the net. We like big nets. The harbor is big. We like the harbor."),
  ("stories/b.txt", "We like nets and storms."),
  ("stories/c.txt", "The harbor is a harbor."),
  ("stories/d.txt", "We saw the saw."),
  ("forms.csv", forms),
  ("known.txt", "we,the,a,like,is,big,and"),
]

fn with_tutors_files(scene: fn()) {
  scenarios.run(main.main, autostart: false, () => {
    for (name, text) in tutors_files { write_file(name, text) }
    scene()
  })
}

fn arguments(record: Str?) -> Text {
  option = record.map(path => " --record {path}") else ""
  "stories forms.csv known.txt --comfort 75{option}"
}

data Run { process: HostProcess }

fn start(record: Str? = "ana") -> Run {
  run = Run { process: start_command(arguments(record), has_terminal: true) }
  expect becomes_true(1s, () => run.screen().contains("Readable now"))
  run
}

fn Run.screen(self) -> Text {
  var pane = tui.Pane.new(80, 24, 0)
  _ = pane.push(@process.terminal_output().bytes)
  squeeze(pane.frame(0).text())
}

// Types the keys, and returns the screen once the program has dealt with them.
fn Run.press(self, keys: Str) -> Text {
  @process.type_text(keys)
  scenarios.wait(1s)
  @screen()
}

// Returns what's printed once the program has given the screen back.
fn Run.quit(self) -> Text {
  @process.type_text("q")
  expect @process.wait_for_exit(1s) == 0
  after_screen =
    @process.terminal_output().cut_text("\x1b[?1049l").1 else panic("it kept the screen")
  var pane = tui.Pane.new(80, 24, 0)
  _ = pane.push(after_screen.bytes)
  pane.frame(0).text().words().list().join(" ")
}

fn Run.kill(self) {
  @process.signal(:kill)
  expect @process.wait_for_exit(1s) is not none
}

test "the reading list outlasts a kill, and can't be undone in the next run" with scenarios {
  with_tutors_files(() => {
    first = start()
    expect first.press(" ").contains("✓ a")
    first.kill()

    second = start()
    screen = second.press("2")
    expect screen.contains("Reading list: 1 story") and screen.contains("✓ a")
    expect screen.contains("Study list: 2 words") and screen.contains("Then readable: 2 more")
    expect screen.contains("net ×2 a b 60.0% → 80.0% harbor ×2 a c 60.0% → 100.0%")
    expect second.press("u").contains("There's nothing to undo.")
  })
}

test "a second run can't overwrite what the first has saved" with scenarios {
  with_tutors_files(() => {
    (first, second) = (start(), start())
    expect first.press(" ").contains("✓ a")
    screen = second.press("a{down} ")
    expect screen.contains("the record has changed") and screen.contains("Reading list (0)")
    screen_of_third = start().press("2")
    expect screen_of_third.contains("Reading list: 1 story") and screen_of_third.contains("✓ a")
  })
}

test "of several runs that make a change at once, just one shows it, and that's what is kept"
    with scenarios {
  with_tutors_files(() => {
    runs = [start(), start(), start()]
    scenarios.set_disk_fault(:slow(50ms))
    for at, run in runs { run.process.type_text("a{down.repeat(at)} ") }
    scenarios.wait(3s)
    winner = runs.find_where(run => run.screen().contains("✓")) else panic("none of them did")
    expect runs.count(run => run.screen().contains("the record has changed")) == 2
    expect read_file("ana") == "almost-read record\nlisted {["a", "b", "c"][winner]}.txt\n"
  })
}

test "a change or an undo that can't be saved isn't made, and can be tried again" with scenarios {
  with_tutors_files(() => {
    run = start()
    _ = run.press(" ")
    key = each(" ", "u")
    scenarios.set_disk_fault(each(scenarios.DiskFault.full, scenarios.DiskFault.error))
    screen = run.press(key)
    expect screen.contains("Not done, since the record can't be saved") and screen.contains("✓ a")
    expect read_file("ana") == "almost-read record\nlisted a.txt\n"

    scenarios.set_disk_fault(:ok)
    expect run.press(key).contains("Reading list (0)")
      and read_file("ana") == "almost-read record\n"
  })
}

test "a record that's kept with the stories isn't one of them" with scenarios {
  with_tutors_files(() => {
    expect start("stories/ana.txt").press(" ").contains("✓ a")
    screen = start("./stories/ana.txt").screen()
    expect screen.contains("of 4 stories") and screen.contains("✓ a")
  })
}

test "the known words or a story can't be the record, and are left as they were" with scenarios {
  with_tutors_files(() => {
    run = start_command(arguments(each("known.txt", "stories/b.txt")), has_terminal: true)
    expect run.wait_for_exit(1s) == 1
    for (name, text) in tutors_files { expect read_file(name) == text }
  })
}

test "finishing a story opens what the list promised, in this run and the next" with scenarios {
  with_tutors_files(() => {
    first = start()
    _ = first.press(" ")
    first.kill()

    second = start()
    expect second.press("2f\r").contains("Reading list: 0 stories")
    library = second.press("1{home}")
    expect library.contains("Dense c 5 0 100.0% b 5 1 80.0% ╰")
    expect second.press("a").contains("(read) a 16 0 100.0%")
    expect second.quit() == "Read this lesson a Learned this lesson net harbor"

    third = start()
    expect third.screen() == library and third.quit() == ""
  })
}

test "a story is finished with a word unticked, and one u undoes it all" with scenarios {
  with_tutors_files(() => {
    run = start()
    before = run.press(" {end} 2")
    expect before.contains("✓ a 16 2 75.0% → 100.0% ✓ c 5 1 60.0%")
    expect run.press("f").contains("[✓] harbor ×2") and run.press(escape) == before

    finished = run.press("f{down} \r")
    expect finished.contains("Reading list: 1 story") and finished.contains("✓ c")
    expect finished.contains("Study list: 1 word") and finished.contains("harbor ×2")
    expect run.press("1").contains("b 5 1 80.0%")
    expect run.press("u").contains("Undid finishing “a” and learning 1 word.")

    for each_run in [run, start()] {
      expect each_run.press("2{home}") == before
      expect before.contains("net ×2 a b 60.0% → 80.0% harbor ×4 a, c")
      progress = each_run.press("4")
      expect progress.contains("Read: 0 stories") and progress.contains("Learned: 0 words")
    }
  })
}

test "an ambiguous form is learned and taken back a meaning at a time" with scenarios {
  with_tutors_files(() => {
    run = start()
    expect run.press("a{end}\r{right}k").contains("Which meaning")
    half = run.press("\r")
    expect half.contains("d · 50.0%") and half.contains("We saw†×2 the saw†×2.")
    whole = run.press("{right.repeat(each(0, 1))}k")
    expect whole.contains("d · 100.0%") and whole.contains("Learned “saw”.")

    expect run.press("4{down}x").contains("Took back “see”.")
    for screen in [run.press("1\r"), start().press("a{end}\r")] {
      expect screen.contains("d · 50.0%") and screen.contains("New words: 1")
      expect screen.contains("We saw†×2 the saw†×2. see ×2")
    }
  })
}

test "read stories aren't opened, and have no part in the key words" with scenarios {
  with_tutors_files(() => {
    run = start()
    expect run.press("a{down}f").contains("Finish b")
    expect run.press("\r{down}f \r").contains("Finished “c”, and learned 0 words.")
    expect run.press(home).contains("Learn 2 net ×2, harbor ×2 Opens no more stories")

    key_words = run.press("3")
    expect key_words.count("of the stories below") == 2
      and key_words.contains("Dense d 4 2 50.0% → 100.0% ╰")
    expect key_words.contains("see ×2") and key_words.contains("saw ×2")

    expect run.press("4x").contains("Took back “c”")
    expect run.press("1").contains("Learn 2 net ×2, harbor ×2 Opens 1 c ")
  })
}

test "learning a word doesn't stop it from being a name elsewhere" with scenarios {
  with_tutors_files(() => {
    write_file("stories/e.txt", "We like hope.")
    write_file("stories/g.txt", "We like Hope and owls.")
    run = start()
    expect run.press("a{down.repeat(2)}\r{right}k").contains("e · 100.0%")
    for screen in [run.press(escape), start().screen()] {
      expect screen.contains("e 3 0 100.0%") and screen.contains("g 4 1 75.0%")
    }
  })
}

test "the record outlasts edits to the stories and the table" with scenarios {
  with_tutors_files(() => {
    first = start()
    _ = first.press(" f\r")
    _ = first.quit()

    remove_file("stories/a.txt")
    second = start()
    expect second.press("{down}\r{right}k").contains("b · 100.0%")
    expect second.quit() == "Learned this lesson storms"

    write_file("stories/a.txt", "# Nets\n{tutors_files[0].1}")
    expect start().press("a").contains("(read) Nets")
    for (more_forms, row) in [
      ("storms,storm", "b 5 0 100.0%"),
      ("storms,storm (rain)\nstorms,storm (attack)", "b 5 2 80.0%"),
      ("", "b 5 0 100.0%"),
    ] {
      write_file("forms.csv", "{forms}{more_forms}")
      run = start()
      expect run.screen().contains(row)
      expect run.press(" u").contains("Undid")  // So the record is saved with this table.
      expect run.quit() == ""
    }
  })
}

test "after a kill or a power cut at any moment, every change that was shown is there"
    with scenarios {
  with_tutors_files(() => {
    run = start()
    scenarios.set_disk_fault(:slow(20ms))
    run.process.type_text(" ")
    scenarios.wait(1s)
    run.process.type_text("f\r")
    step = each(0..=8)
    scenarios.wait(10ms * step)
    was_shown = run.screen().contains("Finished")
    if each(true, false) { run.kill() } else { scenarios.power_loss() }
    scenarios.set_disk_fault(:ok)

    if step == 0 or step == 8 { expect was_shown == (step == 8) }  // So the steps span the save.
    screen = start().press("4")
    is_finished = screen.contains("Reading list (0)")
      and screen.contains("Read: 1 story")
      and screen.contains("Learned: 2 words")
    is_listed = screen.contains("Reading list (1)")
      and screen.contains("Read: 0 stories")
      and screen.contains("Learned: 0 words")
    expect is_finished or (is_listed and not was_shown)
    for (name, text) in tutors_files { expect read_file(name) == text }
  })
}

// These stories share words that few of them repeat.
const harbor_files = [
  ("stories/a.txt", "We like the net and the harbor. The harbor is big."),
  ("stories/b.txt", "We like big nets and the storm."),
  ("stories/c.txt", "The net is a net."),
  ("stories/d.txt", "We like the storm."),
  ("stories/e.txt", "We saw the harbor."),
  ("stories/g.txt", "The owl sees."),
  ("stories/h.txt", "We like big Storm."),
  ("forms.csv", "nets,net\nsaw,see\nsaw,saw\nsees,see\n"),
  ("known.txt", "we,the,a,like,is,big,and"),
]

fn with_harbor_files(scene: fn()) {
  scenarios.run(main.main, autostart: false, () => {
    for (name, text) in harbor_files { write_file(name, text) }
    scene()
  })
}

test "another learner's record isn't a story, teaches nothing and is left alone" with scenarios {
  with_harbor_files(() => {
    bens = "almost-read record\nlearned net\n"
    write_file("stories/ben.txt", bens)
    run = start(if each(true, false) { "stories/ana.txt" } else { none })
    screen = run.press("a ")
    expect screen.contains("of 7 stories") and screen.contains("c 5 1 60.0%")
    expect run.quit() == "Reading list h" and read_file("stories/ben.txt") == bens
  })
}

// Shows the whole library, and selects a story in it. Returns the screen, which has its preview.
fn Run.select(self, title: Str) -> Text {
  var screen = @press("1{home}")
  if screen.contains(" a all ") { screen = @press("a{home}") }
  for _ in harbor_files {
    if screen.contains("reading list: {title} ") { return screen }
    screen = @press(down)
  }

  panic("the library doesn't have {title}")
}

// Presses Space on each story in turn. Returns the reading list's screen.
fn Run.toggle(self, titles: [Str]) -> Text {
  for title in titles {
    _ = @select(title)
    _ = @press(" ")
  }

  @press("2{home}")
}

// Says that the study list and the stories that it opens, side by side, have just these rows.
fn has_rows(screen: Str, rows: Str) -> Bool { screen.contains("╮ {rows} ╰") }

const rows_of_a = "harbor ×2 a e 50.0% → 75.0%"
const rows_of_a_and_b = "net ×2 a, b c 60.0% → 100.0% harbor ×2 a e 50.0% → 75.0%"

test "a word that two listed stories use once each is studied, in this run and the next"
    with scenarios {
  with_harbor_files(() => {
    first = start()
    expect has_rows(first.toggle(["a"]), rows_of_a)
    expect first.select("b").contains("Learn 1 net ×2 Opens 1 c ╰")
    expect has_rows(first.toggle(["b"]), rows_of_a_and_b)

    key_words = first.press("3")
    expect key_words.count("of the stories below") == 2
      and key_words.contains("Dense g 3 2 33.3% → 100.0% ╰")
    expect key_words.contains("owl ×1") and key_words.contains("see ×1")

    printed = "Reading list a b Study list net ×2 harbor ×2 Then readable at 75% c e"
    expect first.quit() == printed
    second = start()
    expect has_rows(second.press("2"), rows_of_a_and_b) and second.quit() == printed
  })
}

test "removing a story takes off a word that it only helped to repeat, until that's undone"
    with scenarios {
  with_harbor_files(() => {
    run = start()
    _ = run.toggle(["a", "b"])
    removed = run.toggle(["a"])
    expect removed.contains("Study list: 0 words") and removed.contains("Then readable: 0 more")
    expect has_rows(run.press("u"), rows_of_a_and_b)
  })
}

test "a listed story's preview has the words that removing it would take off" with scenarios {
  with_harbor_files(() => {
    run = start()
    expect has_rows(
      run.toggle(["b", "d", "a"]),
      "net ×2 b, a c 60.0% → 100.0% storm ×2 b, d e 50.0% → 75.0% harbor ×2 a",
    )
    expect run.select("b").contains("Learn 2 net ×2, storm ×2 Opens 1 c ╰")
  })
}

test "the preview has the study list's counts, and an open story has its own" with scenarios {
  with_harbor_files(() => {
    run = start()
    _ = run.toggle(["a"])
    expect run.select("c").contains("Learn 1 net ×3 Opens 1 b ╰")
    expect has_rows(run.toggle(["c"]), "net ×3 a, c b 71.4% → 85.7% harbor ×2 a e 50.0% → 75.0%")
    story = run.press("\r")
    expect story.contains("New words: 2")

    // The text wraps before its last word, and the new words are beside its two rows.
    expect has_rows(
      story,
      "We like the net and the harbor×2. The harbor×2 is harbor ×2 big. net ×1",
    )
  })
}

test "an ambiguous form counts toward each of its meanings across the list" with scenarios {
  with_harbor_files(() => {
    screen = start().toggle(["e", "g"])
    expect has_rows(screen, "see ×2 e, g") and screen.contains("Then readable: 0 more")
  })
}

test "a name in one listed story doesn't repeat a word of another" with scenarios {
  with_harbor_files(() => {
    screen = start().toggle(["d", "h"])
    expect screen.contains("Reading list: 2 stories") and screen.contains("Study list: 0 words")
  })
}

test "a listed story adds nothing to the count while its file is missing" with scenarios {
  with_harbor_files(() => {
    first = start()
    _ = first.toggle(["a", "b"])
    _ = first.quit()

    remove_file("stories/b.txt")
    expect has_rows(start().press("2"), rows_of_a)
    write_file("stories/b.txt", harbor_files[1].1)
    expect has_rows(start().press("2"), rows_of_a_and_b)
  })
}

test "a read story adds nothing to the count" with scenarios {
  with_harbor_files(() => {
    run = start()
    _ = run.toggle(["b", "a"])
    expect run.press("f").contains("[✓] net ×1")
    expect has_rows(run.press(" \r"), rows_of_a)
  })
}

test "finishing the list teaches the words that recur across it, and opens what it promised"
    with scenarios {
  with_harbor_files(() => {
    run = start()
    expect has_rows(run.toggle(["a", "b"]), rows_of_a_and_b)
    _ = run.press("{each(home, end)}f\rf\r")
    expect run.press("1a").contains("Dense c 5 0 100.0% h 3 0 100.0% d 4 1 75.0% e 4 2 75.0% ╰")
    expect run.quit().ends_with("Learned this lesson net harbor")
  })
}

// The table's first line ends with a left-to-right mark, as pasted text may.
fn with_pasted_table(known: Str, stories: [Str], scene: fn()) {
  scenarios.run(main.main, autostart: false, () => {
    write_file("forms.csv", "nets,net\u{200e}\nnetted,net\n")
    write_file("known.txt", known)
    for at, text in stories { write_file("stories/{["a", "b"][at]}.txt", text) }
    scene()
  })
}

test "an invisible character in the table doesn't make a known word new" with scenarios {
  stories = ["We like nets and nets.", "The net is big."]
  with_pasted_table("we,the,a,like,is,big,and,net", stories, () => {
    expect start().screen().contains("a 5 0 100.0% b 4 0 100.0%")
  })
}

test "an invisible character in the table doesn't put a word on the study list twice"
    with scenarios {
  stories = ["We like nets and nets. The net is a net."]
  with_pasted_table("we,the,a,like,is,big,and", stories, () => {
    run = start()
    expect has_rows(run.press("a 2"), "net ×4 a")
    expect run.quit() == "Reading list a Study list net ×4"
  })
}

test "a record that has a word with an invisible character opens, and has it as one word"
    with scenarios {
  with_pasted_table("we,like", ["We like nets.", "We netted."], () => {
    write_file("ana", "almost-read record\nlearned \"net\\u200e\"\n{each("learned net\n", "")}")
    saved = record.parse(read_file("ana") else panic("it was just written"))
    run = start()
    expect run.press("a").contains("a 3 0 100.0% b 2 0 100.0%")
    progress = run.press("4")
    expect progress.contains("Learned: 1 word") and has_rows(progress, "net")
    expect run.press("x1").contains("a 3 1 66.6% b 2 1 50.0%")
    expect run.press("u").contains("a 3 0 100.0% b 2 0 100.0%")
    expect run.quit() == "" and read_file("ana") == saved.text()
  })
}
