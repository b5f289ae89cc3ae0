// These tests run the real main on a fake terminal. Time is simulated, so waiting takes no time.
import file_details
import sockets { FakeSignals }
import system { FakeDisk, FakeEnv, FakeLog, FakeStdin, FakeStdout }
import unix { FakeTerminal }
import extra/tui
import /test/keyboard { ctrl_c, down }
import ./viewing { squeeze }

fn tutors_disk() -> FakeDisk {
  var disk = FakeDisk.new()
  disk.files["stories/cats.txt"] = copy "\u{feff}# Two Cats\nThe cat saw the cats.".bytes
  disk.files["stories/dogs.TXT"] = copy "The dog saw the cat.".bytes
  disk.files["stories/cover.png"] = [0xff]
  disk.files["stories/._cats.txt"] = [0xff]
  disk.files["forms.csv"] = copy "cats,cat\nsaw,see\nsawed,saw\nleaves,leaf\nleaves,leave".bytes
  disk.files["known.txt"] = copy "the\nsee\nsaw\ndog".bytes
  disk
}

with Env = FakeEnv { vars: Map(), arguments: ["stories", "forms.csv", "known.txt"] },
  Fs, Disk, FileInfo, FileControl = tutors_disk(),
  Log = FakeLog.new(),
  Signals = FakeSignals.new(),
  Stdin = FakeStdin { input: [], stays_open: true },
  Stdout, Console = FakeStdout.new(),
  Terminal = FakeTerminal.new()

test "q quits, and the terminal is put back" {
  // If the q were lost, the program would rightly keep running.
  run_as_written()
  Stdin.after(1s, "a")
  Stdin.after(2s, "q")
  expect main() == 0 and Terminal.mode is :normal
  expect Stdout.out.contains("Two Cats") and Stdout.out.contains("dogs")
}

test "Ctrl-C isn't a success" {
  run_as_written()
  Stdin.after(1s, ctrl_c)
  expect main() == 130
}

test "the terminal is put back after SIGTERM" {
  run_as_written()  // If the signal were lost, the program would rightly keep running.
  Signals.after(1s, :term)
  _ = main()
  expect Terminal.mode is :normal and Signals.exit_signal == :term
}

test "it says so if there's no terminal" {
  Terminal.attached = false
  expect main() == 1 and Log.lines.any(line => line.contains("can't use the terminal"))
}

test "a story that can't be read is named" {
  run_as_written()
  Fs.files["stories/cats.txt"] = [0xe9]
  expect main() == 1 and Log.lines.any(line => line.contains("cats.txt") and line.contains("UTF-8"))
}

test "a folder with no stories is refused" {
  run_as_written()
  Fs.files.retain((name, _) => not name.lower_ascii().ends_with("s.txt"))
  expect main() == 1 and Log.lines == ["almost-read: there are no .txt files in stories"]
}

test "a mistake in the table is reported with its line" {
  run_as_written()
  Fs.files["forms.csv"] = copy "cats,cat\nwent go".bytes
  expect main() == 1
  expect Log.lines[0].starts_with(`almost-read: "forms.csv", line 2: expected a form`)
}

test "a known word that could be several is reported with its meanings" {
  run_as_written()
  Fs.files["known.txt"] = copy "leaves".bytes
  expect main() == 1
  expect Log.lines == [
    `almost-read: "known.txt", line 1: "leaves" is ambiguous, so list those of "leaf, leave" that are known`,
  ]
}

test "the reading list is printed at the end, even after Ctrl-C" {
  run_as_written()
  Fs.files["stories/cats.txt"] = copy "# Two\x07Cats\nThe cat saw the cats.".bytes
  Stdin.after(1s, "a{down} ")
  Stdin.after(2s, each("q", ctrl_c))
  _ = main()
  expect Stdout.out.ends_with(
    "Reading list\n  Two\u{fffd}Cats\n\nStudy list\n  cat ×2\n\nThen readable at 95%\n  dogs\n"
  )
}

// Returns what was last drawn, before the program gave the screen back.
fn last_screen(output: [u8]) -> Text {
  var pane = tui.Pane.new(80, 24, 0)
  _ = pane.push(output.cut_bytes("\x1b[?1049l").0)
  squeeze(pane.frame(0).text())
}

test "a soft hyphen is never drawn on the study list, and is printed only if the table has it" {
  run_as_written()
  (form_table, printed) = each(("", "harbor"), ("harbors,har\u{ad}bor", "har\u{ad}bor"))
  Fs.files["one/a.txt"] = copy "We like har\u{ad}bor and harbor.".bytes
  Fs.files["forms.csv"] = copy form_table.bytes
  Fs.files["known.txt"] = copy "we,like,and".bytes
  Fs.files["ana"] = copy "almost-read record\nlisted a.txt".bytes
  Env.arguments = ["one", "forms.csv", "known.txt", "--record", "ana"]
  Stdin.after(1s, "2")
  Stdin.after(2s, "q")
  expect main() == 0
  screen = last_screen(Stdout.out)
  expect screen.contains("╮ harbor ×2 a ╰") and not screen.contains("\u{ad}")
  expect Stdout.out.ends_with("Reading list\n  a\n\nStudy list\n  {printed} ×2\n")
}

test "the options set the comfort level and list more names" {
  run_as_written()
  Fs.files["stories/dogs.TXT"] = copy "Cat saw the dog.".bytes
  Fs.files["names.txt"] = copy "Cat".bytes
  Env.arguments.append(["--comfort", "60", "--names", "names.txt"])
  Stdin.after(1s, "q")
  expect main() == 0 and Stdout.out.contains("Readable now: 2 of 2")
  expect Stdout.out.contains("100.0%")
}

test "a comfort level outside 1 to 100 is refused" {
  run_as_written()
  Env.arguments.append(["--comfort", each("0", "101")])
  expect main() == 2 and Log.lines[0].contains("must be 1 to 100") and Stdout.out.is_empty()
}

test "the files mean the same with any kind of line ending" {
  run_as_written()
  ending = each("\n", "\r\n", "\r")
  for (name, text) in [
    ("stories/cats.txt", "# Two Cats\nThe cat saw\nthe cats.\nTom saw Tom."),
    ("forms.csv", "# forms\ncats,cat"),
    ("known.txt", "# week 1\nthe\nsaw\ndog"),
    ("names.txt", "# names\nDog"),
  ] {
    Fs.files[name] = copy text.replace("\n", ending).bytes
  }

  Fs.files["stories/dogs.TXT"] = copy "Dog. Dog. Cat.".bytes
  Env.arguments.append(["--names", "names.txt"])
  Stdin.after(1s, "a q")
  expect main() == 0
  expect Stdout.out.ends_with(
    "Reading list\n  Two Cats\n\nStudy list\n  cat ×2\n\nThen readable at 95%\n  dogs\n"
  )
}

test "a subfolder isn't read, whatever it's called" {
  run_as_written()
  Fs.files["stories/{each("old", "old.txt")}/owls.txt"] = copy "The owl.".bytes
  Stdin.after(1s, "q")
  expect main() == 0 and Stdout.out.contains("of 2 stories")
}

test "the table, the known words and the names aren't stories when they're kept with them" {
  run_as_written()
  for (name, text) in [
    ("a", "We go."),
    ("forms", "went,go"),
    ("known", "we,go"),
    ("names", "Tom"),
  ] {
    Fs.files["s/{name}.txt"] = copy text.bytes
  }

  Env.arguments = ["s", "s/forms.txt", "./s/known.txt", "--names", "/here/s/names.txt"]
  Stdin.after(1s, " q")
  expect main() == 0 and Stdout.out.contains("Readable now: 1 of 1 ")
  expect Stdout.out.contains("Reading list\n  a\n")
}

test "however its path is spelled, a given file isn't a story, and one that's just like it is" {
  run_as_written()
  Env.arguments.append(["--names", "names.txt"])
  for name in ["stories/given.txt", "stories/copy.txt", "given.txt", "names.txt"] {
    Fs.files[name] = copy "the,the".bytes
  }

  file_details.make_symlink("stories/given.txt", "link")
  file_details.make_symlink("stories", "shelf")
  Env.arguments[0] = each("stories", "./stories/", "shelf")
  (path, story_count) = each(
    ("stories/given.txt", 3),
    ("/here/stories/../stories//given.txt", 3),
    ("shelf/given.txt", 3),
    ("link", 3),
    ("given.txt", 4),
  )
  Env.arguments[each(1, 2, 4)] = path
  Stdin.after(1s, "q")
  expect main() == 0 and Stdout.out.contains("of {story_count} stories")
}

test "a folder with only the given files is refused, as an empty one is" {
  run_as_written()
  Fs.files["lists/known.txt"] = copy "the".bytes
  Env.arguments = ["lists", "forms.csv", "lists/known.txt"]
  Stdin.after(1s, "q")
  expect main() == 1 and Log.lines == ["almost-read: there are no .txt files in lists"]
}

test "a given file isn't a story if it's a link out of the stories' folder" {
  run_as_written()
  file_details.make_symlink("../known.txt", "stories/known.txt")
  Env.arguments[2] = "./stories/known.txt"
  Stdin.after(1s, "q")
  expect main() == 0 and Stdout.out.contains("of 2 stories")
}

test "another learner's record isn't a story, however it was edited or damaged" {
  run_as_written()
  Fs.files["stories/ben.txt"] = each(
    concat(["almost-read record"]),
    concat(["\u{feff}almost-read record\r\nlearned cat\r\n"]),
    concat(["\r almost-read record \rlearned cat"]),
    concat(["almost-read record\nlearnt cat"]),
    concat(["almost-read record\nlearned caf", [0xe9]]),
  )
  Stdin.after(1s, "q")
  expect main() == 0 and Stdout.out.contains("of 2 stories")
}

test "a file is a story unless it begins with the whole of a record's first line" {
  run_as_written()
  text = each(
    "",
    "almost-read records are kept here.",
    "# almost-read record\nThe cat.",
    "The cat.\nalmost-read record",
  )
  Fs.files["stories/ben.txt"] = copy text.bytes
  Stdin.after(1s, "q")
  expect main() == 0 and Stdout.out.contains("of 3 stories")
}

test "a damaged record is reported with its line, and left as it is" {
  run_as_written()
  Fs.files["ana"] = copy "almost-read record\nlearned cat\nlearnt dog\n".bytes
  Env.arguments.append(["--record", "ana"])
  before = copy Fs.files
  expect main() == 1 and Fs.files == before
  expect Log.lines[0].starts_with(`almost-read: "ana", line 3: expected listed, read or learned`)
}

test "each other kind of damage to a record is explained, and the file is left as it is" {
  run_as_written()
  heading = "almost-read record\n"
  (contents, reason) = each(
    (concat(["learned net"]), "line 1: this isn't a record"),
    (
      concat([heading, "learned net\nlearned net"]),
      "line 3: the record already has this story or word",
    ),
    (concat([heading, "learned caf", [0xe9]]), "line 2: the record isn't in UTF-8"),
    (concat([heading, "learned net\u{200e}"]), "line 2: expected listed, read or learned"),
  )
  Fs.files["ana"] = contents
  Env.arguments.append(["--record", "ana"])
  before = copy Fs.files
  expect main() == 1 and Fs.files == before
  expect Log.lines[0].starts_with("almost-read: \"ana\", {reason}")
}

test "the table or a list can't be the record, even if it's empty or goes by another path" {
  run_as_written()
  Env.arguments.append(["--names", "names.txt"])
  Fs.files["names.txt"] = []
  Fs.files["known.txt"] = []
  file_details.make_symlink("known.txt", "link")
  Env.arguments.append([
    "--record",
    each("forms.csv", "known.txt", "names.txt", "stories/../known.txt", "link"),
  ])
  expect main() == 1
    and Log.lines[0].ends_with("is the table or a list, so it can't be the record too")
}

test "a record that can't be read isn't taken for a fresh one" {
  run_as_written()
  Fs.files["ana"] = []
  Fs.denied = ["ana"]
  Env.arguments.append(["--record", each("ana", "stories")])
  expect main() == 1 and Log.lines.size == 1
}

test "without a record, no file is changed" {
  run_as_written()
  before = copy Fs.files
  Stdin.after(1s, "a q")
  expect main() == 0 and Stdout.out.contains("Reading list\n") and Fs.files == before
}

test "spaces beside quotes are ignored in the table and both lists, and other text isn't" {
  run_as_written()
  Env.arguments.append(["--names", "names.txt"])
  Fs.files["stories/cats.txt"] = copy "Nora, we like banks.".bytes
  Fs.files["forms.csv"] = copy `banks, "bank (river, lake)" `.bytes
  Fs.files["known.txt"] = copy `we, like, "bank (river, lake)"`.bytes
  Fs.files["names.txt"] = copy `Tom, "Lee, Jr." , Nora`.bytes
  Stdin.after(1s, "q")
  expect main() == 0 and last_screen(Stdout.out).contains("cats 3 0 100.0%")

  Fs.files["known.txt"] = copy `we, "bank" x`.bytes
  expect main() == 1
  expect Log.lines == [`almost-read: "known.txt", line 1: a quotation mark is out of place`]
}
