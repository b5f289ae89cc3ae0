// The study list counts words across all of the listed stories.
import server/scenarios { remove_file, write_file }
import /test/keyboard { down, end, home }
import ./machine { Run, harbor_files, has_rows, start, with_files }

// Shows the whole library, and selects a story in it. Returns the screen, which has its preview.
fn Run.select(self, title: Str) -> Text {
  var screen = @press("1{home}")
  if screen.contains(" a all ") { screen = @press("a{home}") }
  for _ in harbor_files {
    if screen.contains("reading list: {title} ") { return screen }
    screen = @press(down)
  }

  panic("the library doesn't have {title}")
}

// Presses Space on each story in turn. Returns the reading list's screen.
fn Run.toggle(self, titles: [Str]) -> Text {
  for title in titles {
    _ = @select(title)
    _ = @press(" ")
  }

  @press("2{home}")
}

const rows_of_a = "harbor ×2 a e 50.0% → 75.0%"
const rows_of_a_and_b = "net ×2 a, b c 60.0% → 100.0% harbor ×2 a e 50.0% → 75.0%"

test "a word that two listed stories use once each is studied, in this run and the next"
    with scenarios {
  with_files(harbor_files, () => {
    first = start()
    expect has_rows(first.toggle(["a"]), rows_of_a)
    expect first.select("b").contains("Learn 1 net ×2 Opens 1 c ╰")
    expect has_rows(first.toggle(["b"]), rows_of_a_and_b)

    key_words = first.press("3")
    expect key_words.count("of the stories below") == 2
      and key_words.contains("Dense g 3 2 33.3% → 100.0% ╰")
    expect key_words.contains("owl ×1") and key_words.contains("see ×1")

    printed = "Reading list a b Study list net ×2 harbor ×2 Then readable at 75% c e"
    expect first.quit() == printed
    second = start()
    expect has_rows(second.press("2"), rows_of_a_and_b) and second.quit() == printed
  })
}

test "removing a story takes off a word that it only helped to repeat, until that's undone"
    with scenarios {
  with_files(harbor_files, () => {
    run = start()
    _ = run.toggle(["a", "b"])
    removed = run.toggle(["a"])
    expect removed.contains("Study list: 0 words") and removed.contains("Then readable: 0 more")
    expect has_rows(run.press("u"), rows_of_a_and_b)
  })
}

test "a listed story's preview has the words that removing it would take off" with scenarios {
  with_files(harbor_files, () => {
    run = start()
    expect has_rows(
      run.toggle(["b", "d", "a"]),
      "net ×2 b, a c 60.0% → 100.0% storm ×2 b, d e 50.0% → 75.0% harbor ×2 a",
    )
    expect run.select("b").contains("Learn 2 net ×2, storm ×2 Opens 1 c ╰")
  })
}

test "the preview has the study list's counts, and an open story has its own" with scenarios {
  with_files(harbor_files, () => {
    run = start()
    _ = run.toggle(["a"])
    expect run.select("c").contains("Learn 1 net ×3 Opens 1 b ╰")
    expect has_rows(run.toggle(["c"]), "net ×3 a, c b 71.4% → 85.7% harbor ×2 a e 50.0% → 75.0%")
    story = run.press("\r")
    expect story.contains("New words: 2")

    // The text wraps before its last word, and the new words are beside its two rows.
    expect has_rows(
      story,
      "We like the net and the harbor×2. The harbor×2 is harbor ×2 big. net ×1",
    )
  })
}

test "an ambiguous form counts toward each of its meanings across the list" with scenarios {
  with_files(harbor_files, () => {
    screen = start().toggle(["e", "g"])
    expect has_rows(screen, "see ×2 e, g") and screen.contains("Then readable: 0 more")
  })
}

test "a name in one listed story doesn't repeat a word of another" with scenarios {
  with_files(harbor_files, () => {
    screen = start().toggle(["d", "h"])
    expect screen.contains("Reading list: 2 stories") and screen.contains("Study list: 0 words")
  })
}

test "a listed story adds nothing to the count while its file is missing" with scenarios {
  with_files(harbor_files, () => {
    first = start()
    _ = first.toggle(["a", "b"])
    _ = first.quit()

    remove_file("stories/b.txt")
    expect has_rows(start().press("2"), rows_of_a)
    write_file("stories/b.txt", harbor_files[1].1)
    expect has_rows(start().press("2"), rows_of_a_and_b)
  })
}

test "a read story adds nothing to the count" with scenarios {
  with_files(harbor_files, () => {
    run = start()
    _ = run.toggle(["b", "a"])
    expect run.press("f").contains("[✓] net ×1")
    expect has_rows(run.press(" \r"), rows_of_a)
  })
}

test "finishing the list teaches the words that recur across it, and opens what it promised"
    with scenarios {
  with_files(harbor_files, () => {
    run = start()
    expect has_rows(run.toggle(["a", "b"]), rows_of_a_and_b)
    _ = run.press("{each(home, end)}f\rf\r")
    expect run.press("1a").contains("Dense c 5 0 100.0% h 3 0 100.0% d 4 1 75.0% e 4 2 75.0% ╰")
    expect run.quit().ends_with("Learned this lesson net harbor")
  })
}
