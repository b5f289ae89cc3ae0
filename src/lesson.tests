import ./coverage { Comfort }
import ./fixtures { Headword, Token }
import ./plan { Plan }

fn Lesson.listed_titles(self) -> List<Text> { @listed().map(id => @library.books[id].story.title) }

fn lesson_with(entries: Str, form_table: Str = "", known: Str = "we, like") -> Lesson {
  texts: List<Text> = ["# A\nWe like storms.", "# B\nWe like.", "# C\nOwls."]
  fixtures.lesson_of(texts, form_table, known, record: record.parse("{record.heading}\n{entries}"))
}

test "a lesson starts from its record, in which a missing story counts for nothing and stays" {
  entries = "listed 002.txt\nlisted gone.txt\nlisted 000.txt\nread lost.txt\nread 001.txt\n"
  lesson = lesson_with(entries)
  expect lesson.listed_titles() == ["C", "A"] and lesson.library.readable_and_read(95) == (0, 1)
  expect lesson.undone() is none
  expect lesson.after(:unlist("002.txt")).record.text()
    == "{record.heading}\n{entries.trim_prefix("listed 002.txt\n")}"
}

test "a learned word stands for the one dictionary form that the table now gives it, or for none" {
  (form_table, known) = each(
    ("", "we like storms"),
    ("storms,storm", "we like storm"),
    ("Storms,Storms", "we like Storms"),
    ("storms,storm\nstorms,storms", "we like storms"),
    ("storms,storm (rain)\nstorms,storm (attack)", "we like"),
  )
  lesson = lesson_with("learned storms", form_table)
  expect lesson.library.known.keys().join(" ") == known
  expect lesson.after(:list("000.txt")).record.learned.keys() == ["storms"]
}

test "undoing puts a story back at its place in the list" {
  lesson = lesson_with("listed 002.txt\nlisted 000.txt")
  (back, change) = lesson.after(:unlist("002.txt")).undone() else panic("there's a change")
  expect back.listed_titles() == ["C", "A"]
    and change == :unlist("002.txt")
    and back.undone() is none
}

type Place = Int where 0 <= it <= 4

type Move =
  | toggle(Place)
  | learn(Headword)
  | finish(Place, List<Headword>)
  | unread(Place)
  | forget(Headword)
  | undo

fn file_at(place: Place) -> Text { "00{place}.txt" }

// Returns the change that the tutor's keys would make, if any.
fn Lesson.change_for(self, move: Move) -> Change? {
  match move {
    :toggle(place) | :finish(place, _) if @record.read_files.has(file_at(place)) => none
    :toggle(place) if @record.listed.has(file_at(place)) => :unlist(file_at(place))
    :toggle(place) => :list(file_at(place))
    :learn(word) => :learn(word.text)
    :finish(place, words) => :finish(file_at(place), words.map(word => word.text))
    :unread(place) => :take_back_story(file_at(place))
    :forget(word) => :take_back_word(word.text)
    :undo => none
  }
}

test "after any changes, undoing restores all that was there, and so does starting again" (
  stories: [List<Token>; 5],
  known: List<Headword>,
  moves: List<Move>,
) {
  saved =
    record.parse("{record.heading}\nlisted gone.txt\nread lost.txt\nlearned leaves\nlearned cats")
  var lesson = fixtures.tiny_lesson(stories, known, saved), earlier = List<Lesson>()
  for move in moves.first_items(20) {
    if lesson.change_for(move) is some(change) {
      earlier.push(lesson)
      lesson = lesson.after(change)
    } else if move is :undo {
      expect (lesson.undone() is none) == earlier.is_empty()
      before = earlier.pop() else continue
      lesson = lesson.undone()?.0 else panic("there's a change")
      expect lesson.record.text() == before.record.text() and lesson.library == before.library
    }

    text = lesson.record.text()
    expect ["listed gone.txt", "read lost.txt", "learned leaves"].all(line => text.contains(line))
    again = fixtures.tiny_lesson(stories, known, record.parse(text))
    expect again.library == lesson.library and again.listed() == lesson.listed()
    expect again.library.read_files.keys() == lesson.library.read_files.keys()
    if move is :learn(word) { expect lesson.library.known.has(word.text) }
    if move is :forget(word) {
      expect lesson.library.known.has(word.text) == known.has(word)
    }
  }
}

fn Lesson.readable_files(self, comfort: Comfort) -> Set<Text> {
  readable = @library.books.filter(book => book.coverage.is_readable(comfort))
  Set.of(readable.map(book => book.story.file_name)).difference(@record.read_files)
}

test "finishing the whole list, in any order, makes readable just what it promised" (
  stories: [List<Token>; 5],
  known: List<Headword>,
  comfort: Comfort,
  moves: List<Move>,
  picks: [u8; 5],
) {
  var lesson = fixtures.tiny_lesson(stories, known)
  for move in moves.first_items(8) + [Move.toggle(0), Move.toggle(1)] {
    if lesson.change_for(move) is some(change) { lesson = lesson.after(change) }
  }

  opened = Plan.new(lesson.library, comfort, lesson.listed()).opened
  promised = Set.of(opened.map(id => lesson.library.books[id].story.file_name))
  before = lesson.readable_files(comfort)
  for pick in picks {
    listed = lesson.listed()
    if listed.is_empty() { break }
    id = listed[pick % listed.size]
    words = Plan.new(lesson.library, comfort, listed).taught_by(lesson.library, id)
    lesson = lesson.after(:finish(lesson.library.books[id].story.file_name, words))
  }

  expect lesson.listed().is_empty()
    and lesson.readable_files(comfort).difference(before) == promised
}

test "any word that a story offers is known once it's learned, also after starting again" (
  picks: List<u8>,
  other: Text,
) {
  pieces = [
    "İ",
    "\u{307}",
    "Σ",
    "ẞ",
    "\u{3164}",
    "\u{ad}",
    "é",
    "e\u{301}",
    "’",
    "-",
    "Essen",
    "bat",
    "p.m.",
    " ",
  ]
  text = "{picks.map(pick => pieces[pick % pieces.size]).join("")} {other}"
  form_table =
    "essen,essen\nEssen,Essen\nbat,bat (club)\nbat,\"bat, \"\"the\"\" animal\"\np.m.,P.M."
  lesson = fixtures.lesson_of([text], form_table, "")
  after = lesson.after(:finish("000.txt", lesson.library.books[0].new_words.keys()))
  again = fixtures.lesson_of([text], form_table, "", record: record.parse(after.record.text()))
  expect after.library.books[0].new_words.is_empty() and again.library == after.library
}
