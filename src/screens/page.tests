import ../fixtures { Headword, Token }

const forms = "cats,cat\nsaw,see\nsaw,saw\nleaves,leaf\nleaves,leave"

fn page_of(text: Text, columns: Size) -> Page {
  shelf = fixtures.library_of([text], forms, "the, see, and")
  Page.new(shelf.books[0], shelf.known, columns)
}

fn Page.row_text(self, row: Size) -> Text { @runs(row, none).map(run => run.text).join("") }

fn Page.styled(self, style: Style, selected_word: Size? = none) -> List<Text> {
  @runs(0, selected_word).filter(run => run.style == style).map(run => run.text)
}

test "repeats are counted across forms, and only a half-known form has a dagger" {
  page = page_of("The cat and Nora saw the cats, and saw leaves.", 80)
  expect page.row_text(0) == "The cat×2 and Nora saw†×2 the cats×2, and saw†×2 leaves."
  expect page.styled(look.unfamiliar) == ["cat", "cats", "leaves"]
  expect page.styled(look.partly_known) == ["saw†", "saw†"]
  expect page.styled(look.name) == ["Nora"]
  expect page.styled(Style { ..look.unfamiliar, reverse: true }, 2) == ["cats"]
}

test "a name's possessive is shown as a name, and a listed form is marked with its apostrophe" {
  shelf = fixtures.library_of(["Nora's po’ and Nora, 'em 'and'."], "po',poco\n'em,they", "and")
  page = Page.new(shelf.books[0], shelf.known, 80)
  expect page.row_text(0) == "Nora's po’ and Nora, 'em 'and'."
  expect page.styled(look.name) == ["Nora's", "Nora"]
  expect page.styled(look.unfamiliar) == ["po’", "'em"]
}

test "just the rows of a dense patch are flagged" {
  page = page_of("the and\nthe a b\nthe\nc d the\nthe the the the the the the the e", 80)
  expect page.rows.size == 5 and [0, 1, 2, 3, 4].filter(row => page.is_dense(row)) == [1, 2, 3]
  expect page.row_of(0) == 1 and page.row_of(2) == 3 and page.row_of(4) == 4
}

test "at any width, the rows show the whole story and every mark" (picks: List<u8>, columns: u8) {
  pieces = ["the ", "saw ", "Nora, ", "cats.\n", "\n", "naïve-", "猫 ", "\t"]
  text = picks.map(pick => pieces[pick % pieces.size]).join("")
  page = page_of(text, Size(columns))
  var shown = ""
  for row in 0..page.rows.size { shown.add(page.row_text(row)) }
  expect shown.count("saw†") == text.count("saw") and shown.count("†") == text.count("saw")

  var unmarked = ""
  for char in shown.chars {
    if char is not '†' | '×' | '0'..='9' { unmarked.push_char(char) }
  }

  expect unmarked == text.trim().replace("\n", "")
}

// The model below works on the tokens that the story was written from, and not on its text.
fn model_marks(token: Token, story: [Token], known: [Text]) -> Text {
  new_meanings = token.meanings.filter(meaning => not known.has(meaning))
  counts = new_meanings.map(meaning => story.count(other => other.meanings.has(meaning)))
  uses = counts.max() else return ""
  dagger = if new_meanings.size < token.meanings.size { "†" } else { "" }
  if uses > 1 { "{dagger}×{uses}" } else { dagger }
}

// Says whether a word is between two unfamiliar ones of some crowded ten, or is one of them.
fn model_is_dense(place: Size, words: [Token], known: [Text]) -> Bool {
  for start in max(place - 9, 0)..=place {
    var crowd = List<Size>()
    for at in start..min(start + 10, words.size) {
      if words[at].meanings.any(meaning => not known.has(meaning)) { crowd.push(at) }
    }

    if crowd.size >= 4 and crowd[0] <= place <= crowd[crowd.size - 1] { return true }
  }

  false
}

// Easy words come between the others, so that a story has both dense and thin places.
type Gap = Int where 0 <= it <= 5

// No word with its marks is wider than this, so none is split between rows.
type Columns = Int where 14 <= it <= 60

test "each row has the marks of a model, and a warning just if it has a word of a dense patch" (
  picks: List<(Token, Gap)>,
  headwords: List<Headword>,
  columns: Columns,
) {
  tokens = picks.flat_map(((token, gap)) => [token] + List.filled(gap, Token.the))
  library = fixtures.tiny_library([tokens], headwords)
  page = Page.new(library.books[0], library.known, columns)
  story = [Token.the] + tokens
  words = story.filter(token => token is not :nora)
  known = ["the"] + headwords.map(word => word.text)

  var shown = 0, place = 0
  for row in 0..page.rows.size {
    var has_dense_word = false
    row_text = page.row_text(row)
    for text in row_text.words() {
      token = story[shown]
      expect text.lower_ascii() == token.name + model_marks(token, story, known)
      shown += 1
      if token is :nora { continue }
      if model_is_dense(place, words, known) { has_dense_word = true }
      place += 1
    }

    // A row of names alone is flagged if it's inside a patch, which the model leaves open.
    if row_text.words().any(text => text != "Nora") { expect page.is_dense(row) == has_dense_word }
  }

  expect shown == story.size
}
