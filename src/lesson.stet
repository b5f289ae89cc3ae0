// One run's changes to a learner's record, and the library that follows from it. The library is
// always brought into line with the whole record, so a change that's undone leaves no trace.
import ./lexicon { Lexicon }
import ./library { Library }
import ./record { Record }
import ./spellings { as_seen }

// A story is the name of its file.
pub type Change =
  | list(story: Text)
  | unlist(story: Text)
  | learn(word: Text)
  | finish(story: Text, words: List<Text>)
  | take_back_story(story: Text)
  | take_back_word(word: Text)

data Step { before: Frozen<Record>, change: Change }

// The state is copied at every key, so all that's large here is shared.
pub type Lesson {
  lexicon: Frozen<Lexicon>,
  known_words: Frozen<Set<Text>>,  // These are from the tutor's list.
  first_record: Frozen<Record>,
  pub readonly record: Frozen<Record>,
  // The record's learned words, oldest first. One that it spells in several ways is here once.
  pub readonly distinct_learned: Frozen<List<Text>>,
  pub readonly library: Frozen<Library>,
  past: List<Frozen<Step>> = [],
}
  // The library is never behind the record, and nothing else counts as known or read.
  claim @library.read_files == @record.read_files
  claim @library.known == all_known(@lexicon, @known_words, @record.learned)

// Returns the known words, and the dictionary forms that the learned words stand for.
fn all_known(lexicon: Lexicon, known_words: Set<Text>, learned: Set<Text>) -> Set<Text> {
  claim every meaning: Text {
    result.has(meaning)
      == (known_words.has(meaning) or any word in learned { lexicon.stands_for(word) == meaning })
  }

  var known = known_words
  for word in learned {
    if lexicon.stands_for(word) is some(meaning) { known.add(meaning) }
  }

  known
}

fn each_once(words: Set<Text>) -> Frozen<List<Text>> {
  var seen = Set<Text>(), firsts = List<Text>()
  for word in words {
    if seen.add(as_seen(word)) { firsts.push(word) }
  }

  Frozen.of(firsts)
}

// Says that two libraries have the same stories, split into the same words and names.
spec fn have_same_stories(first: Library, second: Library) -> Bool {
  is_permutation(
    first.books.map(book => book.story.value),
    second.books.map(book => book.story.value),
  )
}

spec fn Lesson.has_same_start(self, other: Lesson) -> Bool {
  identical(@lexicon, other.lexicon)
    and identical(@known_words, other.known_words)
    and identical(@first_record, other.first_record)
}

// The library has to have been measured against the known words alone.
pub fn Lesson.new(take library: Library, take lexicon: Lexicon, take record: Record) -> Lesson {
  claim identical(result.record.value, record) and result.past.is_empty()
  claim result.known_words.value == library.known and have_same_stories(result.library, library)

  known = all_known(lexicon, library.known, record.learned)
  first_record = Frozen.of(record)
  Lesson {
    lexicon: Frozen.of(lexicon),
    known_words: Frozen.of(copy library.known),
    first_record,
    record: first_record,
    distinct_learned: each_once(first_record.learned),
    library: Frozen.of(library.with_known(known).with_read_files(first_record.read_files)),
  }
}

fn Lesson.with_record(self, take record: Frozen<Record>, take past: List<Frozen<Step>>) -> Lesson {
  claim identical(result.record, record)
    and identical(result.past, past)
    and result.has_same_start(self)
  claim have_same_stories(result.library, @library)

  known = all_known(@lexicon, @known_words, record.learned)
  library = @library.with_known(known).with_read_files(record.read_files)
  Lesson {
    ..self,
    record,
    distinct_learned: each_once(record.learned),
    library: Frozen.of(library),
    past,
  }
}

// Returns the dictionary form that a learned word stands for with today's table, if any.
pub fn Lesson.meaning_of(self, word: Str) -> Text? { @lexicon.stands_for(word) }

pub fn Lesson.first_spelling(self, word: Str) -> Text { @lexicon.first_spelling(word) }

// Says that a learned word would be known anyway.
pub fn Lesson.is_in_known_words(self, word: Str) -> Bool {
  @meaning_of(word) is some(meaning) and @known_words.has(meaning)
}

// Returns each way that the record has a word. There may be several if the table has changed or
// they differ invisibly, and the word is only new again once all of them have gone.
fn Lesson.learned_as(self, word: Text) -> Set<Text> {
  meaning =
    @meaning_of(word) else return @record.learned.filter(other => as_seen(other) == as_seen(word))
  @record.learned.filter(other => @meaning_of(other) == meaning)
}

// Returns the reading list, without any story whose file is missing.
pub fn Lesson.listed(self) -> List<Size> { @library.ids_of(@record.listed) }

pub fn Lesson.after(self, take change: Change) -> Lesson {
  claim result.has_same_start(self) and have_same_stories(result.library, @library)
  claim identical(result.past, @past + [Frozen.of(Step { before: @record, change })])

  // Nothing drops out of the record, even if it counts for nothing today, unless it's asked for.
  claim every story: Text {
    result.record.listed.has(story) == match change {
      :list(added) => story == added or @record.listed.has(story)
      :unlist(removed) | :finish(removed, _) => story != removed and @record.listed.has(story)
      else => @record.listed.has(story)
    }
  }

  claim every story: Text {
    result.record.read_files.has(story) == match change {
      :finish(added, _) => story == added or @record.read_files.has(story)
      :take_back_story(removed) => story != removed and @record.read_files.has(story)
      else => @record.read_files.has(story)
    }
  }

  claim every word: Text {
    result.record.learned.has(word) == match change {
      :learn(added) => word == added or @record.learned.has(word)
      :finish(_, added) => added.has(word) or @record.learned.has(word)
      :take_back_word(removed) => @record.learned.has(word)
        and word != removed
        and (@meaning_of(removed) is none or @meaning_of(word) != @meaning_of(removed))
        and (@meaning_of(removed) is not none or as_seen(word) != as_seen(removed))
      else => @record.learned.has(word)
    }
  }

  // A word that's taken back is new again, unless the known words have it.
  claim if change is :take_back_word(word) and @meaning_of(word) is some(meaning) {
    result.library.known.has(meaning) == @known_words.has(meaning)
  }

  record = match change {
    :list(story) => @record.with_listed(story)
    :unlist(story) => @record.without_listed(story)
    :learn(word) => @record.with_learned([word])
    :finish(story, words) => @record.with_learned(words).with_read_file(story)
    :take_back_story(story) => @record.without_read_file(story)
    :take_back_word(word) => @record.without_learned(@learned_as(word))
  }

  @with_record(Frozen.of(record), copy @past + [Frozen.of(Step { before: @record, change })])
}

// Returns the lesson as it was before its last change, and that change.
pub fn Lesson.undone(self) -> (Lesson, Change)? {
  claim (result is none) == @past.is_empty()
  claim if result is some((back, _)) and @past.last() is some(step) {
    identical(back.record, step.before)
      and identical(back.past, @past[..@past.size - 1])
      and back.has_same_start(self)
      and have_same_stories(back.library, @library)
  }

  last = try @past.last()
  (@with_record(last.before, copy @past[..@past.size - 1]), last.change)
}

// Undoing a change restores the record, with its order, and what there is to undo before that.
pub proof fn undoing_restores(lesson: Lesson, change: Change) {
  claim if lesson.after(change) returns changed {
    if changed.undone() returns undone {
      undone is some((back, _))
        and identical(back.record, lesson.record)
        and identical(back.past, lesson.past)
        and back.library.known == lesson.library.known
        and back.library.read_files == lesson.library.read_files
        and have_same_stories(back.library, lesson.library)
    }
  }
}

// Returns the books that the record has gained as read since the start, oldest first.
pub fn Lesson.newly_read(self) -> List<Size> {
  @library.ids_of(@record.read_files.difference(@first_record.read_files))
}

// Returns the words that the record has gained since the start, oldest first. One that it had in
// another form is no gain.
pub fn Lesson.newly_learned(self) -> List<Text> {
  @record.learned
    .difference(@first_record.learned)
    .difference(all_known(@lexicon, Set(), @first_record.learned))
    .keys()
}
