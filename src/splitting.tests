import ./fixtures { counts }

fn words_of(text: Str, form_table: Str = "") -> List<Text> {
  find_words(text, Lexicon.parse(form_table), NameList.new()).map(span => Text(span.in_text(text)))
}

fn table_of(forms: [Str]) -> Text { forms.map(form => "{form},{form}").join("\n") }

test "punctuation and numbers aren't words" {
  expect words_of("¿Qué? 'Run,' _she_ said--12 times.Then 3rd… ❤️")
    == ["Qué", "Run", "she", "said", "times", "Then"]
}

test "accents, vowel signs and soft hyphens stay inside a word" {
  expect words_of("cafe\u{301}s किताब har\u{ad}bor") == ["cafe\u{301}s", "किताब", "har\u{ad}bor"]
  expect words_of("我们\u{200b}走") == ["我们", "走"]
}

test "a hyphen splits a word unless the table has the whole" {
  expect words_of("well-known 5-year") == ["well", "known", "year"]
  expect words_of("Well-known", "well-known,well-known") == ["Well-known"]
}

test "an apostrophe splits a word only if the table has the short part" {
  expect words_of("don't l’eau cat's") == ["don't", "l’eau", "cat's"]
  expect words_of("L’eau cat's let's", "l',le\n's,'s\nlet's,let")
    == ["L’", "eau", "cat", "'s", "let's"]
}

test "the words of any text are in order, and don't overlap" (text: Str, pieces: List<u8>) {
  tricky = ["l", "s", "'", "’", "-", " ", "é", "1", "\u{301}"]
  whole = pieces.map(piece => tricky[piece % tricky.size]).join("") + text
  var done = 0
  for word in find_words(whole, Lexicon.parse("l',le\n's,be"), NameList.new()) {
    expect done <= word.start and not word.in_text(whole).is_empty()
    done = word.end
  }
}

test "a form that the table lists whole comes before its beginning or ending" {
  expect words_of("c'est-à-dire c'est-ça", table_of(["c'", "c'est", "est-à-dire", "c'est-à-dire"]))
    == ["c'est-à-dire", "c'est", "ça"]
}

test "an apostrophe leaves a listed compound only with a listed beginning or ending" {
  form_table = table_of(["l'", "après-midi"])
  expect words_of("d'après-midi après-midi's", form_table) == ["d'après", "midi", "après", "midi's"]
  expect words_of("l'après-midi-là", form_table) == ["l'", "après-midi", "là"]
  expect words_of("d'après-midi", table_of(["d'", "d'après", "après-midi"])) == ["d'", "après-midi"]
}

test "a listed form is never a part of a number, but may follow one" {
  form_table = table_of(["p.m.", "st.", "5-year", "a-1", "24/7", "90's", "3rd", "&"])
  expect words_of("6p.m. 1st. 15-year a-1st 24/7 & 90's 3rd", form_table)
    == ["p.m.", "year", "a", "24/7", "90's"]
}

test "a form isn't found with a space in it, in the table or in the story" {
  expect words_of("p. m. a.\u{200b}m.", table_of(["p. m.", "p.m.", "a.m."])) == ["p", "m", "a", "m"]
}

test "a listed compound isn't lost for beginning with a digit when an ending is split off" {
  expect words_of("20-something's", table_of(["20-something", "'s"])) == ["20-something", "'s"]
}

test "a listed compound stays whole after a listed beginning" {
  text = "Il dort l'après-midi. L’après-midi, il dort."
  expect counts(text, "il, dort, le, après-midi", "l',le\naprès-midi,après-midi") == (8, 1000, "")
}

test "a listed compound stays whole before a listed ending" {
  expect counts("My mother-in-law's dog.", "my, 's, dog", "'s,'s\nmother-in-law,mother-in-law")
    == (4, 750, "mother-in-law ×1")
}

test "a listed form that ends or begins with an apostrophe is found" {
  text = "Un po' di pane. Un po’ di pane. 'Get 'em.'"
  expect counts(text, "un, poco, di, pane, get, they", "po',poco\n'em,they") == (10, 1000, "")
}

test "a listed compound that begins with a number is a word" {
  text = "A 5-year-old met a 5-year-old."
  expect counts(text, "a, met", "5-year-old,5-year-old") == (5, 600, "5-year-old ×2")
}

test "a word with two listed endings or beginnings is split at both" {
  expect counts("He'd've gone.", "he, would, have, gone", "'d,would\n've,have") == (4, 1000, "")
  expect counts("Faut qu'j'aille.", "faut, que, je, aller", "qu',que\nj',je\naille,aller")
    == (4, 1000, "")
}

test "a listed form with a middle dot is one word, even after a listed beginning" {
  form_table = "l',el\nil·lusió,il·lusió\ncol·legis,col·legi"
  expect counts("L'il·lusió de col·legis.", "el, de, col·legi", form_table)
    == (4, 750, "il·lusió ×1")
}

test "a listed form is one word with an apostrophe beside its hyphen, or with a no-break hyphen" {
  text = "My jack-o’-lantern is well\u{2011}known."
  expect counts(text, "my, is, well-known", "jack-o'-lantern,jack-o'-lantern")
    == (4, 750, "jack-o'-lantern ×1")
}

test "an apostrophe goes to one word at most, and never to a number" {
  form_table = table_of(["po'", "'em", "'90s"])
  expect words_of("po'em po''em ''em po'' '90s", form_table)
    == ["po'", "em", "po'", "'em", "'em", "po'"]
}

test "a form with both apostrophes comes first, and then the one with the last" {
  expect words_of("rock 'n' roll", table_of(["'n", "n'", "'n'"])) == ["rock", "'n'", "roll"]
  expect words_of("rock 'n' roll", table_of(["'n", "n'"])) == ["rock", "n'", "roll"]
}

test "beside any listed beginning or ending, a compound is split just as it is alone" {
  compound = each("après-midi", "arc-en-ciel", "hors-d'œuvre", "aujourd'hui-même")
  (beginning, ending) = (each("", "l'", "qu'"), each("", "'s", "'ll"))
  is_listed = each(true, false)
  form_table = table_of(["l'", "qu'", "'s", "'ll"]) + if is_listed { "\n{compound},x" } else { "" }
  middle = if is_listed { compound } else { compound.replace("-", " ") }

  apostrophe = each("'", "’")
  text = "a {beginning}{compound}{ending} b".replace("'", apostrophe)
  expect words_of(text, form_table).join(" ")
    == "a {beginning} {middle} {ending} b".replace("'", apostrophe).words().list().join(" ")
}

table Piece | text: Text {
  l         | "l"
  s         | "s"
  accented  | "é"
  compound  | "é-l"
  straight  | "'"
  curly     | "’"
  hyphen    | "-"
  space     | " "
}

fn text_of(pieces: [Piece]) -> Text { pieces.map(piece => piece.text).join("") }

fn letters_in(text: Str) -> List<Char> { text.char_list().filter(char => unicode.is_letter(char)) }

test "whatever the table lists, each letter is in exactly one word, and words don't overlap" (
  pieces: List<Piece>,
  more_forms: List<[Piece; 3]>,
) {
  text = text_of(pieces)
  forms = more_forms.map(form => text_of(form)).filter(form => not form.is_blank())
  form_table = "l',le\n's,be\né-l,x\n" + forms.map(form => "{form},x").join("\n")
  expect letters_in(words_of(text, form_table).join("")) == letters_in(text)
  found = find_words(text, Lexicon.parse(form_table), NameList.new())
  for at in 1..found.size { expect found[at - 1].end <= found[at].start }
}

test "a word takes an apostrophe at its edge just when the table lists it with that" {
  word = each("po", "città", "good-lookin", "d'accord")
  (before, after) = (each("", "'", "’"), each("", "'", "’"))
  form = "{each("", "'")}{word}{each("", "'")}"
  (left, right) = each(("", ""), ("un ", " di"), ("\"", ".\""), ("un - ", "-"))
  form_table = table_of([form, word])

  is_there =
    (before != "" or not form.starts_with("'")) and (after != "" or not form.ends_with("'"))
  found = words_of("{left}{before}{word}{after}{right}", form_table)
  expect found.filter(other => other is not "un" | "di").map(other => other.replace("’", "'"))
    == [if is_there { form } else { Text(word) }]
}

test "a listed form keeps its apostrophe when the rest of its compound is split off" {
  form_table = table_of(["l'", "'s", "po'", "'em", "good-lookin'", "'s-gravenhage"])
  words = each("l' po'", "un po'", "l' good-lookin'", "'em all", "'em 's", "'s-gravenhage 's")
  text = words.replace("' ", "'").replace(" '", "'").replace(" ", "-")
  expect words_of(text, form_table).join(" ") == words
}

test "every listed beginning and ending is split off, however many there are" (
  beginnings: List<Bool>,
  endings: List<Bool>,
) {
  stem = each("eau", "Anna", "aujourd'hui")
  words = beginnings.map(is_long => Text(if is_long { "qu'" } else { "l’" }))
    + [Text(stem)]
    + endings.map(is_long => Text(if is_long { "’ve" } else { "'s" }))
  form_table = table_of(["l'", "qu'", "'s", "'ve"]) + each("", "\n{stem},x")
  expect words_of(words.join(""), form_table) == words
}

const marks = [".", "·", "-", "'-", "-'", "/", ":", "&", "_", "--", "''", "(", "–", ".-"]

test "whatever punctuation a listed form has, it's one word, wherever it stands" (
  inner_marks: List<u8>,
  first_mark: u8,
) {
  set_time_limit(120s)
  (opening, closing) = each(("", ""), ("", "."), ("'", "'"), ("(", ")"), ("", "++"))
  inner = ([first_mark] + inner_marks).map(mark => marks[mark % marks.size]).join("é")
  form = "{opening}col{inner}legi{closing}"
  spelling = each(form, unicode.upper(form).replace("'", "’").replace("-", "\u{2011}"))
  lexicon = Lexicon.parse(table_of([form, "l'", "qu'", "'s", "'ve"]))

  // A bar is where one word ends and the next begins.
  for before in ["", "so |", "so-|", "\"|", "l'|", "qu'|l’|"] {
    for after in ["", "| so", "|-so", "|,\"", "|'s", "|’s|'ve"] {
      marked = "{before}{spelling}{after}"
      text = marked.replace("|", "")
      expected = marked.split('|').map(word => if word.contains("so") { "so" } else { word })
      expect find_words(text, lexicon, NameList.new()).map(span => span.in_text(text))
        == expected.filter(word => not word.has('"'))
    }
  }
}

table Sign | char: Char {
  a        | 'a'
  accented | 'é'
  stop     | '.'
  dot      | '·'
  hyphen   | '-'
  space    | ' '
}

fn Sign.is_letter(self) -> Bool { self is :a | :accented }

fn spell(signs: [Sign]) -> Text { signs.map(sign => "{sign.char}").join("") }

// This model tries every end at each place. It knows nothing of apostrophes or digits.
fn model_words(text: [Sign], forms: [List<Sign>]) -> List<Text> {
  var words = List<Text>(), start = 0
  while start < text.size {
    var longest = start
    for end in start + 1..=text.size {
      word = text[start..end]
      is_form = forms.any(form => form == word)
        and word.any(sign => sign.is_letter())
        and not word.has(:space)
      is_inside_run = end < text.size and text[end - 1].is_letter() and text[end].is_letter()
      if (is_form or word.all(sign => sign.is_letter())) and not is_inside_run { longest = end }
    }

    if longest > start { words.push(spell(text[start..longest])) }
    start = max(longest, start + 1)
  }

  words
}

test "the words are the longest listed forms, from the left, and the runs of letters between" (
  text: List<Sign>,
  cuts: List<(u8, u8)>,
) {
  // The forms are cut from the text, so that they often overlap or end inside a run.
  forms = cuts
    .map(((start, size)) => copy text[start % (text.size + 1)..].first_items(1 + size % 6))
    .filter(form => form.first() != :space and form.last() != :space)
  expect words_of(spell(text), table_of(forms.map(form => spell(form)).map(form => form[..])))
    == model_words(text, forms)
}
