// One run's changes to a learner's record, and the library that follows from it. The library is
// always brought into line with the whole record, so a change that's undone leaves no trace.
import ./lexicon { Lexicon }
import ./library { Library }
import ./record { Record }

// A story is the name of its file.
pub type Change =
  | list(story: Text)
  | unlist(story: Text)
  | learn(word: Text)
  | finish(story: Text, words: List<Text>)
  | take_back_story(story: Text)
  | take_back_word(word: Text)

data Step { before: Frozen<Record>, change: Change }

// The state is copied at every key, so all that's large here is shared.
pub type Lesson {
  forms: Frozen<Lexicon>,
  known_words: Frozen<Set<Text>>,  // These are from the tutor's list.
  first_record: Frozen<Record>,
  pub readonly record: Frozen<Record>,
  pub readonly library: Frozen<Library>,
  past: List<Frozen<Step>> = [],
}

// The library has to have been measured against the known words alone.
pub fn Lesson.new(take library: Library, take forms: Lexicon, take record: Record) -> Lesson {
  first_record = Frozen.of(record)
  fresh = Lesson {
    first_record,
    forms: Frozen.of(forms),
    known_words: Frozen.of(copy library.known),
    record: Frozen.of(Record.new()),
    library: Frozen.of(library.with_read_files(Set())),
  }

  fresh.with_record(first_record, [])
}

fn Lesson.with_record(self, take record: Frozen<Record>, take past: List<Frozen<Step>>) -> Lesson {
  if record.learned == @record.learned and record.finished == @record.finished {
    return Lesson { ..self, record, past }
  }

  known = @known_words.value.union(@meanings_learned(record))
  library = @library.with_known(known).with_read_files(record.finished)
  Lesson { ..self, record, library: Frozen.of(library), past }
}

fn Lesson.meanings_learned(self, record: Record) -> Set<Text> {
  Set.of(record.learned.filter_map(word => @forms.stands_for(word)))
}

// Returns the dictionary form that a learned word stands for with today's table, if any.
pub fn Lesson.meaning_of(self, word: Str) -> Text? { @forms.stands_for(word) }

// Says that a learned word would be known anyway.
pub fn Lesson.is_in_known_words(self, word: Str) -> Bool {
  @meaning_of(word) is some(meaning) and @known_words.has(meaning)
}

// Returns each way that the record has a word. There may be several if the table has changed, and
// the word is only new again once all of them have gone.
fn Lesson.learned_as(self, word: Text) -> Set<Text> {
  meaning = @meaning_of(word) else return Set.of([word])
  @record.learned.filter(other => @meaning_of(other) == meaning)
}

// Returns the reading list, without any story whose file is missing.
pub fn Lesson.listed(self) -> List<Size> { @library.ids_of(@record.listed) }

pub fn Lesson.after(self, take change: Change) -> Lesson {
  record = match change {
    :list(story) => @record.with_listed(story)
    :unlist(story) => @record.without_listed(story)
    :learn(word) => @record.with_learned([word])
    :finish(story, words) => @record.with_learned(words).with_finished(story)
    :take_back_story(story) => @record.without_finished(story)
    :take_back_word(word) => @record.without_learned(@learned_as(word))
  }

  @with_record(Frozen.of(record), copy @past + [Frozen.of(Step { before: @record, change })])
}

// Returns the lesson as it was before its last change, and that change.
pub fn Lesson.undone(self) -> (Lesson, Change)? {
  last = try @past.last()
  (@with_record(last.before, copy @past[..@past.size - 1]), last.change)
}

// Returns the books that the record has gained as read since the start, oldest first.
pub fn Lesson.newly_read(self) -> List<Size> {
  @library.ids_of(@record.finished.difference(@first_record.finished))
}

// Returns the words that the record has gained since the start, oldest first. One that it had in
// another form is no gain.
pub fn Lesson.newly_learned(self) -> List<Text> {
  @record.learned
    .difference(@first_record.learned)
    .difference(@meanings_learned(@first_record))
    .keys()
}
