// Text that's pasted from a web page may have a left-to-right mark, which an editor doesn't show.
import server/scenarios { read_file, write_file }
import ../record
import ./machine { has_rows, start, with_files }

fn pasted_files(known: Str, stories: [Str]) -> List<(Str, Str)> {
  var files: List<(Str, Str)> = [
    ("forms.csv", "nets,net\u{200e}\nnetted,net\n"),
    ("known.txt", known),
  ]
  for at, text in stories { files.push((["stories/a.txt", "stories/b.txt"][at], text)) }
  files
}

test "an invisible character in the table doesn't make a known word new" with scenarios {
  stories = ["We like nets and nets.", "The net is big."]
  with_files(pasted_files("we,the,a,like,is,big,and,net", stories), () => {
    expect start().screen().contains("a 5 0 100.0% b 4 0 100.0%")
  })
}

test "an invisible character in the table doesn't put a word on the study list twice"
    with scenarios {
  stories = ["We like nets and nets. The net is a net."]
  with_files(pasted_files("we,the,a,like,is,big,and", stories), () => {
    run = start()
    expect has_rows(run.press("a 2"), "net ×4 a")
    expect run.quit() == "Reading list a Study list net ×4"
  })
}

test "a record that has a word with an invisible character opens, and has it as one word"
    with scenarios {
  with_files(pasted_files("we,like", ["We like nets.", "We netted."]), () => {
    write_file("ana", "almost-read record\nlearned \"net\\u200e\"\n{each("learned net\n", "")}")
    saved = record.parse(read_file("ana") else panic("it was just written"))
    run = start()
    expect run.press("a").contains("a 3 0 100.0% b 2 0 100.0%")
    progress = run.press("4")
    expect progress.contains("Learned: 1 word") and has_rows(progress, "net")
    expect run.press("x1").contains("a 3 1 66.6% b 2 1 50.0%")
    expect run.press("u").contains("a 3 0 100.0% b 2 0 100.0%")
    expect run.quit() == "" and read_file("ana") == saved.text()
  })
}
