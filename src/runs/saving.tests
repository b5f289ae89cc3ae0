// The record outlasts whatever happens to a run, and no other file is changed.
import server/scenarios { read_file, remove_file, start_command, write_file }
import /test/keyboard { down, right }
import ./machine { arguments, harbor_files, start, tutors_files, tutors_forms, with_files }

test "the reading list outlasts a kill, and can't be undone in the next run" with scenarios {
  with_files(tutors_files, () => {
    first = start()
    expect first.press(" ").contains("✓ a")
    first.kill()

    second = start()
    screen = second.press("2")
    expect screen.contains("Reading list: 1 story") and screen.contains("✓ a")
    expect screen.contains("Study list: 2 words") and screen.contains("Then readable: 2 more")
    expect screen.contains("net ×2 a b 60.0% → 80.0% harbor ×2 a c 60.0% → 100.0%")
    expect second.press("u").contains("There's nothing to undo.")
  })
}

test "a second run can't overwrite what the first has saved" with scenarios {
  with_files(tutors_files, () => {
    (first, second) = (start(), start())
    expect first.press(" ").contains("✓ a")
    screen = second.press("a{down} ")
    expect screen.contains("the record has changed") and screen.contains("Reading list (0)")
    screen_of_third = start().press("2")
    expect screen_of_third.contains("Reading list: 1 story") and screen_of_third.contains("✓ a")
  })
}

test "of several runs that make a change at once, just one shows it, and that's what is kept"
    with scenarios {
  with_files(tutors_files, () => {
    runs = [start(), start(), start()]
    scenarios.set_disk_fault(:slow(50ms))
    for at, run in runs { run.process.type_text("a{down.repeat(at)} ") }
    scenarios.wait(3s)
    winner = runs.find_where(run => run.screen().contains("✓")) else panic("none of them did")
    expect runs.count(run => run.screen().contains("the record has changed")) == 2
    expect read_file("ana") == "almost-read record\nlisted {["a", "b", "c"][winner]}.txt\n"
  })
}

test "a change or an undo that can't be saved isn't made, and can be tried again" with scenarios {
  with_files(tutors_files, () => {
    run = start()
    _ = run.press(" ")
    key = each(" ", "u")
    scenarios.set_disk_fault(each(scenarios.DiskFault.full, scenarios.DiskFault.error))
    screen = run.press(key)
    expect screen.contains("Not done, since the record can't be saved") and screen.contains("✓ a")
    expect read_file("ana") == "almost-read record\nlisted a.txt\n"

    scenarios.set_disk_fault(:ok)
    expect run.press(key).contains("Reading list (0)")
      and read_file("ana") == "almost-read record\n"
  })
}

test "a record that's kept with the stories isn't one of them" with scenarios {
  with_files(tutors_files, () => {
    expect start("stories/ana.txt").press(" ").contains("✓ a")
    screen = start("./stories/ana.txt").screen()
    expect screen.contains("of 4 stories") and screen.contains("✓ a")
  })
}

test "the known words or a story can't be the record, and are left as they were" with scenarios {
  with_files(tutors_files, () => {
    run = start_command(arguments(each("known.txt", "stories/b.txt")), has_terminal: true)
    expect run.wait_for_exit(1s) == 1
    for (name, text) in tutors_files { expect read_file(name) == text }
  })
}

test "the record outlasts edits to the stories and the table" with scenarios {
  with_files(tutors_files, () => {
    first = start()
    _ = first.press(" f\r")
    _ = first.quit()

    remove_file("stories/a.txt")
    second = start()
    expect second.press("{down}\r{right}k").contains("b · 100.0%")
    expect second.quit() == "Learned this lesson storms"

    write_file("stories/a.txt", "# Nets\n{tutors_files[0].1}")
    expect start().press("a").contains("(read) Nets")
    for (more_forms, row) in [
      ("storms,storm", "b 5 0 100.0%"),
      ("storms,storm (rain)\nstorms,storm (attack)", "b 5 2 80.0%"),
      ("", "b 5 0 100.0%"),
    ] {
      write_file("forms.csv", "{tutors_forms}{more_forms}")
      run = start()
      expect run.screen().contains(row)
      expect run.press(" u").contains("Undid")  // So the record is saved with this table.
      expect run.quit() == ""
    }
  })
}

test "after a kill or a power cut at any moment, every change that was shown is there"
    with scenarios {
  with_files(tutors_files, () => {
    run = start()
    scenarios.set_disk_fault(:slow(20ms))
    run.process.type_text(" ")
    scenarios.wait(1s)
    run.process.type_text("f\r")
    step = each(0..=8)
    scenarios.wait(10ms * step)
    was_shown = run.screen().contains("Finished")
    if each(true, false) { run.kill() } else { scenarios.power_loss() }
    scenarios.set_disk_fault(:ok)

    if step == 0 or step == 8 { expect was_shown == (step == 8) }  // So the steps span the save.
    screen = start().press("4")
    is_finished = screen.contains("Reading list (0)")
      and screen.contains("Read: 1 story")
      and screen.contains("Learned: 2 words")
    is_listed = screen.contains("Reading list (1)")
      and screen.contains("Read: 0 stories")
      and screen.contains("Learned: 0 words")
    expect is_finished or (is_listed and not was_shown)
    for (name, text) in tutors_files { expect read_file(name) == text }
  })
}

test "another learner's record isn't a story, teaches nothing and is left alone" with scenarios {
  with_files(harbor_files, () => {
    bens = "almost-read record\nlearned net\n"
    write_file("stories/ben.txt", bens)
    run = start(if each(true, false) { "stories/ana.txt" } else { none })
    screen = run.press("a ")
    expect screen.contains("of 7 stories") and screen.contains("c 5 1 60.0%")
    expect run.quit() == "Reading list h" and read_file("stories/ben.txt") == bens
  })
}
