import ./fixtures
import ./lesson { Lesson }
import ./plan { Plan }
import ./record { Record }

table Invisible    | char: Char {
  soft_hyphen      | '\u{ad}'
  zero_width_space | '\u{200b}'
  non_joiner       | '\u{200c}'
  left_to_right    | '\u{200e}'
  word_joiner      | '\u{2060}'
  variation        | '\u{fe0f}'
  byte_order_mark  | '\u{feff}'
}

// Puts the marks before the text's characters in turn, and one after the last.
fn sprinkle(text: Str, marks: [Invisible?]) -> Text {
  if marks.is_empty() { return text }
  var marked = ""
  for at, char in "{text}\n".char_list() {
    if marks[at % marks.size] is some(mark) { marked.push_char(mark.char) }
    marked.push_char(char)
  }

  marked.trim_suffix("\n")
}

fn unsprinkled(word: Str) -> Text {
  var seen = Text(word)
  for mark in Invisible.all { seen = seen.replace("{mark.char}", "") }
  unicode.nfc(seen)  // A mark may have come between a letter and its accent.
}

// Returns the story's coverage, and the study list as the tutor sees it.
fn outcome(lesson: Lesson) -> (Int, Int, List<Text>) {
  plan = Plan.new(lesson.library, 95, [0])
  measured = lesson.library.books[0].coverage
  (measured.familiar, measured.total, plan.uses.map((word, uses) => "{unsprinkled(word)} ×{uses}"))
}

test "invisible characters anywhere in the files change neither what's known nor what's studied" (
  in_story: List<Invisible?>,
  in_table: List<Invisible?>,
  in_known: List<Invisible?>,
  in_record: List<Invisible?>,
) {
  text = "We saw l'eau, don't we? At 6p.m. Owls like d'Anna's well-known nets, 'em and bats. Café."
  forms = [
    "# forms, for Ana, week 1",
    "nets, net ",
    "netted,net\t",
    " ",
    "saw,see\nsaw,saw\nsees\tsee",
    "bats,bat (club)\nbats,bat (animal)\nbat,bat (club)",
    "l',le\nd',de\n'em,they\np.m.,p.m.\ncafés,cafe\u{301}",
  ].join("\n")
  words = ["we", "net", "saw", "bat (club)", "don't", "they", "p.m.", "café", "owls"]

  // In a story, a zero-width space is a space.
  story = sprinkle("{text} {text}", in_story.filter(mark => mark != :zero_width_space))
  for (known, learned) in [
    (words[..0], words[..0]),
    (words[..], words[..0]),
    (words[..0], words[..]),
  ] {
    list = "well-known , like, {known.join(" , ")}"
    saved = Record.new().with_learned(learned.map(word => Text(word)))
    plain = fixtures.lesson_of(["{text} {text}"], forms, list, record: saved)

    // The record has each word in two spellings.
    spellings = [in_record, in_record.reversed()].flat_map(
      marks => learned.map(word => sprinkle(word, marks))
    )
    marked = fixtures.lesson_of(
      [story],
      sprinkle(forms, in_table),
      sprinkle(list, in_known),
      record: record.parse(Record.new().with_learned(spellings).text()),
    )
    expect outcome(marked) == outcome(plain)
    for word in learned {
      expect outcome(marked.after(:take_back_word(word)))
        == outcome(plain.after(:take_back_word(word)))
    }
  }
}
