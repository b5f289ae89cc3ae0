// The rule is tested by its effect: a capital in the middle of a sentence shows a name.
import ./coverage { Coverage }
import ./fixtures { counts }
import ./lexicon { Lexicon }
import ./names { NameList, names_in }
import ./story
import ./viewing { screen_of }

test "a capital that may only begin a sentence or a shout isn't a name" {
  expect names_in("Gulls cried, \"Flee\" - Away: Now\nQuickly. Then I said HELP").is_empty()
}

test "a name is noticed after a number, a bracket or a narrow space, and isn't studied" {
  known = "we,like,met,brother,in,at,moved,came,home,il,voit,M.,p.m."
  stories: List<(Text, Int)> = [
    ("In 1990, Nora moved home.", 3),
    ("At 9:30, Nora came.", 2),
    ("We like Tom & Nora.", 2),
    ("We met Tom (Nora's brother).", 3),
    ("We met _Nora_ at home.", 4),
    ("At 6 p.m., Nora came.", 3),
    ("We came; Nora came.", 3),
    ("Il voit M.\u{202f}Dupont.", 3),
  ]
  for (text, words) in stories {
    expect screen_of(fixtures.lesson_of([text], "", known), "a").contains("000 {words} 0 100.0%")
  }

  lesson = fixtures.listed_lesson(stories.map(((text, _)) => text), "", known)
  expect screen_of(lesson, "2").contains("Study list: 0 words")
}

test "a word that may begin a sentence isn't a name, and nor is one after a Greek question" {
  known = "we,came,in,at,sleep,p.m.,θέλεις,ψωμί,νερό,πολύ"
  greek: List<Text> = ["Θέλεις ψωμί; Πεινάω πολύ.", "Θέλεις νερό; Πεινάω πολύ."]
  screen = screen_of(fixtures.listed_lesson(greek, "", known), "2")
  expect screen.contains("000 4 1 75.0%") and screen.contains("001 4 1 75.0%")
  expect screen.contains("Study list: 1 word") and screen.contains("πεινάω ×2")

  (text, share) = each(
    ("We came in 1990. Owls sleep.", "80.0%"),
    ("We came at 6 p.m. Owls sleep.", "83.3%"),
    ("We came. (Owls sleep.)", "75.0%"),
    ("We came\n2 Owls sleep.", "75.0%"),
  )
  opened = screen_of(fixtures.lesson_of([text], "", known), "a\r")
  expect opened.contains("{share} familiar") and opened.contains("owls ×1")
}

test "any kind of hyphen keeps a sentence going" {
  expect names_in("We met Jean{each("-", "\u{2010}", "\u{2011}")}Luc.") == ["Jean", "Luc"]
}

test "a hyphen between numbers may end a sentence, and a slash doesn't" {
  (text, row) =
    each(("In 1990-91, Nora came.", "000 3 1 66.6%"), ("In 1990/91, Nora came.", "000 2 0 100.0%"))
  expect screen_of(fixtures.lesson_of([text], "", "in,came,der,das,im,flickt"), "a").contains(row)
}

test "the punctuation that ends a listed form may end its sentence" {
  mark = each(".", "!", ".)")
  expect names_in("So hey{mark} Owls sleep.", "hey{mark},x").is_empty()
  expect names_in("So hey{mark}, Nora sleeps.", "hey{mark},x") == ["Nora"]
  expect names_in("So hey) Nora sleeps.", "hey),x") == ["Nora"]
}

test "a listed form's full stop ends a sentence unless the form has a capital, or a comma follows" {
  (spelling, has_capital) = each(
    ("Mr.", true),
    ("MR.", true),
    ("z.B.", true),
    ("Г.", true),
    ("mr.", false),
    ("p.m.", false),
    ("डॉ.", false),
  )
  form_table = "{each(spelling, unicode.lower(spelling), unicode.upper(spelling))},x\ndogs,dog"
  rest =
    each(" ", ", ", "\n", ". ", " \"") + each("Darcy ran.", "Dog ran.", "Wolf, a wolf.", "RUN!")
  stand_in = if has_capital or rest.starts_with(",") { "so" } else { "so." }
  expect names_in("So {spelling}{rest}", form_table) == names_in("So {stand_in}{rest}", form_table)
}

test "no title is built in" {
  expect names_in("We like. Mr. Darcy ran.", each("", "Mr,mister")).is_empty()
}

test "a known word with full stops is one word, and a sentence may begin after it" {
  text = "We eat at 6 p.m. Owls sleep at 9 p.m."
  expect counts(text, "we, eat, at, sleep, p.m.") == (8, 875, "owls ×1")
}

test "the name after a listed title isn't a word to learn" {
  text = "Mr. Darcy is here. We like Mr. Darcy."
  library = fixtures.library_of([text], "Mr.,mister", "mister, is, here, we, like")
  book = library.books[0]
  expect book.coverage == Coverage { familiar: 6, total: 6 }
  expect book.story.words.count(word => word.span.in_text(text) == "Mr.") == 2
  expect book.story.names.map(span => span.in_text(text)) == ["Darcy", "Darcy"]
}

// What may lie between two words of one sentence.
table Filler    | text: Text {
  space         | " "
  no_break      | "\u{a0}"
  narrow        | "\u{202f}"
  thin          | "\u{2009}"
  wide          | "\u{3000}"
  zero_width    | "\u{200b}"
  comma         | ","
  semicolon     | ";"
  ampersand     | "&"
  opening       | "("
  closing       | ")"
  underscore    | "_"
  year          | " 1990"
  ordinal       | " 3rd"
  time          | " 9:30"
  amount        | " 1,000.5"
  date          | " 1/2/99"
  fraction      | " 2½"
  decade        | " '90s"
  other_decade  | " 90’s"
  arabic_number | " ١٢"
}

table Break      | text: Text {
  stop           | "."
  exclamation    | "!"
  question       | "?"
  greek_question | "\u{37e}"
  ellipsis       | "…"
  colon          | ":"
  quote          | "\""
  single_quote   | " ' "
  hyphen         | " -"
  dash           | "—"
  slash          | "/"
  line           | "\n"
  paragraph      | "\u{2029}"
  tab            | "\t"
}

test "a capital shows a name just when all that's before it keeps the sentence going" (
  fillers: List<Filler>,
  place: u8,
  a_break: Break,
) {
  lexicon = Lexicon.parse("Mr.,x\np.m.,x\nhey!,x\nC++,x\nC#,x")
  between = fillers.first_items(6)
  for is_broken in [false, true] {
    var gap = between.map(filler => filler.text) + [[" ", "(", "_"][place % 3]]
    if is_broken { gap.insert(place % gap.size, a_break.text) }
    for (before, may_end) in [
      ("came", false),
      ("Mr.", false),
      ("C++", false),
      ("C#", false),
      ("p.m.", true),
      ("hey!", true),
    ] {
      for (name, is_greek) in [("Nora", false), ("Нора", false), ("Ἄννα", true), ("Νόρα", true)] {
        goes_on = not is_broken
          and (not may_end or between.first_where(filler => filler is not :zero_width) == :comma)
          and not (is_greek and between.has(:semicolon))
        text = "{before}{gap.join("")}{name}"
        expect story.parse("story", text, lexicon, NameList.new()).names.size
          == if goes_on { 1 } else { 0 }
      }
    }
  }
}
