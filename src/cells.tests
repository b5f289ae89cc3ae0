import ./invisibles { without_invisibles }
import ./lexicon { Lexicon, known_from, meanings_in }
import ./names { NameList, name_keys_from }

test "a stray tab doesn't hide a line's commas" {
  expect known_from("", "cat, dog,\t\n\towl, elk") == ["cat", "dog", "owl", "elk"]
  expect meanings_in("went,\tgo", "went") == ["go"]
}

test "spaces and tabs around a word make no difference, in the table or the lists" {
  (before, after) = (each("", " ", "\t"), each("", " ", "\t"))
  expect meanings_in("{before}went{after},{before}go{after}", "went") == ["go"]

  (first, second) = (each(",", "\t", "\n"), each(",", "\t", "\n"))
  list = "{before}# Elk\n{before}Cat{after}{first}{before}Dog{after}{second}{before}Owl{after}"
  expect known_from("", list) == ["Cat", "Dog", "Owl"]
  expect name_keys_from(list) == Set.of(["cat", "dog", "owl"].map(name => Text(name)))
}

test "a dictionary form may have a comma, after a tab or in quotes" {
  form_table = each("bank\tbank (river, lake)", `bank,"bank (river, lake)"`)
  expect meanings_in(form_table, "bank") == ["bank (river, lake)"]
  expect known_from(form_table, "cat\t\"bank (river, lake)\"") == ["cat", "bank (river, lake)"]
}

table Spacing | text: Text {
  space       | " "
  no_break    | "\u{a0}"
  narrow      | "\u{202f}"
  invisible   | "\u{200e}"
}

table Entry | word: Text           | written: Text {
  plain     | "Cat"                | "Cat"
  quoted    | "Dog"                | `"Dog"`
  comma     | "Bank (river, lake)" | `"Bank (river, lake)"`
  quotes    | `Say "a" , "b"`      | `"Say ""a"" , ""b"""`
}

data Cell { before: List<Spacing>, entry: Entry, after: List<Spacing> }

fn Cell.text(self) -> Text {
  (before, after) = (@before.map(space => space.text), @after.map(space => space.text))
  "{before.join("")}{@entry.written}{after.join("")}"
}

test "any spacing around any word makes no difference, and other text beside quotes is refused" (
  first: Cell,
  second: Cell,
) {
  separator = each(",", "\t", ",\t", "\t,")
  line = "{first.text()}{separator}{second.text()}"
  words = [first.entry.word, second.entry.word]
  expect meanings_in(line, words[0]).map(word => without_invisibles(word)) == [words[1]]
  expect known_from("", line).map(word => without_invisibles(word)) == Set.of(words).keys()
  lexicon = Lexicon.parse("")
  expect words.all(word => NameList.parse(line, lexicon).has_alone(word))

  if second.entry is :plain { return }
  for stray in ["x", " x ", ` "x" `] {
    for bad in ["\n{line}{stray}", "\n{first.text()}{separator}{stray}{second.text()}"] {
      expect Lexicon.parse(bad) fails BadLine { number: 2, problem: :bad_quotes }
      expect known_from("", bad) fails BadLine { number: 2, problem: :bad_quotes }
      expect NameList.parse(bad, lexicon) fails BadLine { number: 2, problem: :bad_quotes }
    }
  }
}
