import ./fixtures

fn Lesson.listed_titles(self) -> List<Text> { @listed().map(id => @library.books[id].story.title) }

fn lesson_with(entries: Str, form_table: Str = "", known: Str = "we, like") -> Lesson {
  texts: List<Text> = ["# A\nWe like storms.", "# B\nWe like.", "# C\nOwls."]
  fixtures.lesson_of(texts, form_table, known, record: record.parse("{record.heading}\n{entries}"))
}

test "a lesson starts from its record, in which a missing story counts for nothing and stays" {
  entries = "listed 002.txt\nlisted gone.txt\nlisted 000.txt\nread lost.txt\nread 001.txt\n"
  lesson = lesson_with(entries)
  expect lesson.listed_titles() == ["C", "A"] and lesson.library.readable_and_read(95) == (0, 1)
  expect lesson.undone() is none
  expect lesson.after(:unlist("002.txt")).record.text()
    == "{record.heading}\n{entries.trim_prefix("listed 002.txt\n")}"
}

test "a learned word stands for the one dictionary form that the table now gives it, or for none" {
  (form_table, known) = each(
    ("", "we like storms"),
    ("storms,storm", "we like storm"),
    ("Storms,Storms", "we like Storms"),
    ("storms,storm\nstorms,storms", "we like storms"),
    ("storms,storm (rain)\nstorms,storm (attack)", "we like"),
  )
  lesson = lesson_with("learned storms", form_table)
  expect lesson.library.known.keys().join(" ") == known
  expect lesson.after(:list("000.txt")).record.learned.keys() == ["storms"]
}

test "undoing puts a story back at its place in the list" {
  lesson = lesson_with("listed 002.txt\nlisted 000.txt")
  (back, change) = lesson.after(:unlist("002.txt")).undone() else panic("there's a change")
  expect back.listed_titles() == ["C", "A"]
    and change == :unlist("002.txt")
    and back.undone() is none
}
