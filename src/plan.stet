// The reading list, and what follows from it. A plan is always worked out afresh from its list, so
// a story that's been removed leaves no trace.
import ./coverage { Comfort }
import ./library { Library }

// A word is repeated if the listed stories together use it this often, in any of its forms.
const repeated = 2

pub type Plan {
  pub readonly comfort: Comfort,
  // The reading list, in the order that its books were added.
  pub readonly listed: List<Size>,
  // The dictionary forms to learn, in the order that the listed books first use them.
  pub readonly study: Set<Text>,
  // How often the learner would meet each of those in the whole of the reading list.
  pub readonly uses: Map<Text, Int>,
  // The unread books off the list that aren't readable now, and would be after that study.
  pub readonly opened: List<Size>,
}
  claim every meaning: Text { @uses.has(meaning) == @study.has(meaning) }

spec fn uses_in(library: Library, id: Int, meaning: Text) -> Int {
  book = library.books.get(id) else return 0
  coverage.new_uses(book.story.words, library.known, meaning)
}

spec fn uses_in_all(library: Library, listed: [Size], meaning: Text) -> Int {
  listed.sum(id => uses_in(library, id, meaning))
}

// Says that an unread book isn't readable now, and would be once these words were learned.
pub spec fn opens(library: Library, comfort: Comfort, learned: Set<Text>, id: Int) -> Bool {
  not library.has_been_read(id)
    and not library.is_readable_now(id, comfort)
    and library.is_readable_after(id, comfort, learned)
}

// Says that the study list and the preview are exactly those that the reading list calls for.
pub spec fn Plan.is_right(self, library: Library) -> Bool {
  (every meaning: Text {
    @study.has(meaning) == (uses_in_all(library, @listed, meaning) >= 2)
      and if @study.has(meaning) { @uses.get(meaning) == uses_in_all(library, @listed, meaning) }
  })
    and every id: Size {
      @opened.has(id) == (not @listed.has(id) and opens(library, @comfort, @study, id))
    }
}

// Returns the repeated words with their counts, in the order that these books first use them.
fn repeated_words(library: Library, listed: [Size]) -> Map<Text, Int> {
  claim every meaning: Text {
    result.has(meaning) == (uses_in_all(library, listed, meaning) >= 2)
      and if result.has(meaning) { result.get(meaning) == uses_in_all(library, listed, meaning) }
  }

  var totals = Map<Text, Int>()
  for at, id in listed {
    invariant every meaning: Text {
      (totals.get(meaning) else 0) == uses_in_all(library, listed[..at], meaning)
    }

    add_counts(edit totals, library.books[id].new_words)
  }

  totals.retain((_, uses) => uses >= repeated)
  totals
}

fn add_counts(edit totals: Map<Text, Int>, counts: Map<Text, Int>) {
  claim every meaning: Text {
    (totals.get(meaning) else 0)
      == ((old totals).get(meaning) else 0) + (counts.get(meaning) else 0)
  }

  for meaning, uses in counts {
    invariant every other: Text {
      (totals.get(other) else 0)
        == ((old totals).get(other) else 0)
          + if _rest.has(other) { 0 } else { counts.get(other) else 0 }
    }

    totals.get_or_insert(meaning, 0) += uses
  }
}

// Returns the unread books off the list that would become readable once these words were learned.
pub fn books_opened(
  library: Library,
  comfort: Comfort,
  listed: [Size],
  learned: Set<Text>,
) -> List<Size> {
  claim every id: Size {
    result.has(id) == (not listed.has(id) and opens(library, comfort, learned, id))
  }

  var opened = List<Size>()
  for id in 0..library.books.size {
    invariant every other: Size {
      opened.has(other)
        == (other < id and not listed.has(other) and opens(library, comfort, learned, other))
    }

    if is_opened(library, comfort, learned, id) and not listed.has(id) { opened.push(id) }
  }

  opened
}

fn is_opened(library: Library, comfort: Comfort, learned: Set<Text>, id: Size) -> Bool {
  claim result == opens(library, comfort, learned, id)

  not library.books[id].coverage.is_readable(comfort)
    and not library.is_read(id)
    and library.coverage_after(id, learned).is_readable(comfort)
}

pub fn Plan.new(library: Library, comfort: Comfort, take listed: List<Size>) -> Plan {
  claim result.is_right(library) and result.comfort == comfort and result.listed == listed
  claim if listed.is_empty() { result.study.is_empty() }

  // The learner is never told to study a word that they know.
  claim every meaning in result.study { not library.known.has(meaning) }

  // Nor one that they won't meet in a listed story.
  claim every meaning in result.study { result.listed.any(id => uses_in(library, id, meaning) > 0) }

  uses = repeated_words(library, listed)
  study = Set.of(uses.keys())
  Plan { comfort, opened: books_opened(library, comfort, listed, study), listed, study, uses }
}

// Returns the plan with this book added to the end of the list, or removed if it's already there.
// This only serves the preview. Space changes the record instead, by `Lesson.after`, and then
// `App.follow` makes a new plan from the record's list.
fn Plan.toggled(self, library: Library, id: Size) -> Plan {
  claim result.is_right(library) and result.comfort == @comfort
  claim result.listed
    == if @listed.has(id) { @listed.filter(other => other != id) } else { @listed + [id] }

  // A book that's removed leaves no trace, even in the order of the study list.
  claim identical(result, Plan.new(library, @comfort, result.listed))

  listed = if @listed.has(id) { @listed.filter(other => other != id) } else { copy @listed + [id] }
  Plan.new(library, @comfort, listed)
}

// Adding a book and removing it again leaves the plan just as it was. For Space,
// `record.unlisting_undoes_listing` says the same of the list that its plan is made from.
pub proof fn removing_undoes_adding(
  library: Library,
  comfort: Comfort,
  listed: List<Size>,
  id: Size,
) {
  require not listed.has(id)

  claim if Plan.new(library, comfort, listed) returns before {
    if before.toggled(library, id) returns added {
      if added.toggled(library, id) returns after { after == before }
    }
  }
}

pub fn Plan.study_list(self) -> List<Text> {
  claim every meaning: Text {
    result.count(other => other == meaning) == if @study.has(meaning) { 1 } else { 0 }
  }

  @study.keys()
}

// Returns the listed books that use a new word, even once.
pub fn Plan.sources(self, library: Library, meaning: Str) -> List<Size> {
  claim every id: Size {
    result.has(id) == (@listed.has(id) and uses_in(library, id, meaning) > 0)
  }

  @listed.filter(id => library.books[id].new_words.has(meaning))
}

// Returns the words that are offered when a book is finished, in its own order. A listed book takes
// its uses off the list with it, so it has to offer every word of the study list that it has.
pub fn Plan.taught_by(self, library: Library, id: Size) -> List<Text> {
  claim every meaning: Text {
    result.has(meaning)
      == if @listed.has(id) {
        @study.has(meaning) and uses_in(library, id, meaning) > 0
      } else {
        uses_in(library, id, meaning) >= 2
      }
  }

  is_listed = @listed.has(id)
  new_words = library.books[id].new_words
  new_words.keys()
    .filter(meaning => if is_listed { @study.has(meaning) } else { new_words[meaning] >= repeated })
}

// What having one book on the list brings that the rest of the list doesn't. The words have the
// order and the counts of the study list that has the book.
pub data Contribution { words: Map<Text, Int>, opened: List<Size> }

spec fn Contribution.is_difference(self, with_book: Plan, without: Plan) -> Bool {
  (every meaning: Text {
    @words.has(meaning) == (with_book.study.has(meaning) and not without.study.has(meaning))
      and if @words.has(meaning) { @words.get(meaning) == with_book.uses.get(meaning) }
  })
    and every id: Size {
      @opened.has(id) == (with_book.opened.has(id) and not without.opened.has(id))
    }
}

// For a book that's off the list, this is what adding it would bring. For one that's on it, this is
// what removing it would take away.
pub fn Plan.contribution(self, library: Library, id: Size) -> Contribution {
  claim if @listed.has(id) {
    result.is_difference(self, @toggled(library, id))
  } else {
    result.is_difference(@toggled(library, id), self)
  }

  other = @toggled(library, id)
  if @listed.has(id) { @beyond(other) } else { other.beyond(self) }
}

fn Plan.beyond(self, smaller: Plan) -> Contribution {
  claim result.is_difference(self, smaller)

  already_opened = Set.of(smaller.opened)
  Contribution {
    words: @uses.filter((meaning, _) => not smaller.study.has(meaning)),
    opened: @opened.filter(id => not already_opened.has(id)),
  }
}
