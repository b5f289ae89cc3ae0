import ./lexicon

fn words_of(text: Str, form_table: Str = "") -> List<Text> {
  find_words(text, lexicon.parse(form_table)).map(span => Text(span.in_text(text)))
}

test "punctuation and numbers aren't words" {
  expect words_of("¿Qué? 'Run,' _she_ said--12 times.Then 3rd… ❤️")
    == ["Qué", "Run", "she", "said", "times", "Then"]
}

test "accents, vowel signs and soft hyphens stay inside a word" {
  expect words_of("cafe\u{301}s किताब har\u{ad}bor") == ["cafe\u{301}s", "किताब", "har\u{ad}bor"]
  expect words_of("我们\u{200b}走") == ["我们", "走"]
}

test "a hyphen splits a word unless the table has the whole" {
  expect words_of("well-known 5-year") == ["well", "known", "year"]
  expect words_of("Well-known", "well-known,well-known") == ["Well-known"]
}

test "an apostrophe splits a word only if the table has the short part" {
  expect words_of("don't l’eau cat's") == ["don't", "l’eau", "cat's"]
  expect words_of("L’eau cat's let's", "l',le\n's,'s\nlet's,let")
    == ["L’", "eau", "cat", "'s", "let's"]
}

test "the words of any text are in order, and don't overlap" (text: Str, pieces: List<u8>) {
  tricky = ["l", "s", "'", "’", "-", " ", "é", "1", "\u{301}"]
  whole = pieces.map(piece => tricky[piece % tricky.size]).join("") + text
  var done = 0
  for word in find_words(whole, lexicon.parse("l',le\n's,be")) {
    expect done <= word.start and not word.in_text(whole).is_empty()
    done = word.end
  }
}
