// Finishing stories, learning words and taking them back.
import server/scenarios { write_file }
import /test/keyboard { down, end, escape, home, right }
import ./machine { start, tutors_files, with_files }

test "finishing a story opens what the list promised, in this run and the next" with scenarios {
  with_files(tutors_files, () => {
    first = start()
    _ = first.press(" ")
    first.kill()

    second = start()
    expect second.press("2f\r").contains("Reading list: 0 stories")
    library = second.press("1{home}")
    expect library.contains("Dense c 5 0 100.0% b 5 1 80.0% ╰")
    expect second.press("a").contains("(read) a 16 0 100.0%")
    expect second.quit() == "Read this lesson a Learned this lesson net harbor"

    third = start()
    expect third.screen() == library and third.quit() == ""
  })
}

test "a story is finished with a word unticked, and one u undoes it all" with scenarios {
  with_files(tutors_files, () => {
    run = start()
    before = run.press(" {end} 2")
    expect before.contains("✓ a 16 2 75.0% → 100.0% ✓ c 5 1 60.0%")
    expect run.press("f").contains("[✓] harbor ×2") and run.press(escape) == before

    finished = run.press("f{down} \r")
    expect finished.contains("Reading list: 1 story") and finished.contains("✓ c")
    expect finished.contains("Study list: 1 word") and finished.contains("harbor ×2")
    expect run.press("1").contains("b 5 1 80.0%")
    expect run.press("u").contains("Undid finishing “a” and learning 1 word.")

    for each_run in [run, start()] {
      expect each_run.press("2{home}") == before
      expect before.contains("net ×2 a b 60.0% → 80.0% harbor ×4 a, c")
      progress = each_run.press("4")
      expect progress.contains("Read: 0 stories") and progress.contains("Learned: 0 words")
    }
  })
}

test "an ambiguous form is learned and taken back a meaning at a time" with scenarios {
  with_files(tutors_files, () => {
    run = start()
    expect run.press("a{end}\r{right}k").contains("Which meaning")
    half = run.press("\r")
    expect half.contains("d · 50.0%") and half.contains("We saw†×2 the saw†×2.")
    whole = run.press("{right.repeat(each(0, 1))}k")
    expect whole.contains("d · 100.0%") and whole.contains("Learned “saw”.")

    expect run.press("4{down}x").contains("Took back “see”.")
    for screen in [run.press("1\r"), start().press("a{end}\r")] {
      expect screen.contains("d · 50.0%") and screen.contains("New words: 1")
      expect screen.contains("We saw†×2 the saw†×2. see ×2")
    }
  })
}

test "read stories aren't opened, and have no part in the key words" with scenarios {
  with_files(tutors_files, () => {
    run = start()
    expect run.press("a{down}f").contains("Finish b")
    expect run.press("\r{down}f \r").contains("Finished “c”, and learned 0 words.")
    expect run.press(home).contains("Learn 2 net ×2, harbor ×2 Opens no more stories")

    key_words = run.press("3")
    expect key_words.count("of the stories below") == 2
      and key_words.contains("Dense d 4 2 50.0% → 100.0% ╰")
    expect key_words.contains("see ×2") and key_words.contains("saw ×2")

    expect run.press("4x").contains("Took back “c”")
    expect run.press("1").contains("Learn 2 net ×2, harbor ×2 Opens 1 c ")
  })
}

test "learning a word doesn't stop it from being a name elsewhere" with scenarios {
  with_files(tutors_files, () => {
    write_file("stories/e.txt", "We like hope.")
    write_file("stories/g.txt", "We like Hope and owls.")
    run = start()
    expect run.press("a{down.repeat(2)}\r{right}k").contains("e · 100.0%")
    for screen in [run.press(escape), start().screen()] {
      expect screen.contains("e 3 0 100.0%") and screen.contains("g 4 1 75.0%")
    }
  })
}
