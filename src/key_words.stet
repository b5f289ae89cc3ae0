// The few words that would bring the most stories within reach, beyond those on the study list.
part proofs/key_words

import ./library { Book, Library }
import ./plan { Plan }
import ./search { Gap, Need }
import ./story { Word }

// How many words the tutor will take.
pub type Budget = Int where 1 <= it <= 10

// The screen waits for the search, and a round of this much takes a tenth of a second or two.
const usual_effort = 2_000_000

pub data KeyWords {
  words: List<Text>,
  opened: List<Size>,
  is_best: Bool,  // It's false if the search had to stop early.
}

// Says that the words are within the budget, that what they're said to open is exact, and that none
// could be left out. That holds however good the choice is, and whether or not the search finished.
pub spec fn KeyWords.is_right(self, library: Library, current: Plan, budget: Budget) -> Bool {
  @words.size <= budget
    and @words.all_distinct(word => word)
    and (every id: Size {
      @opened.has(id)
        == (not current.listed.has(id)
          and not current.opened.has(id)
          and not library.has_been_read(id)
          and not library.is_readable_now(id, current.comfort)
          and reach(library, current, @words, id))
    })
    and every word in @words { is_needed(library, current, @words, word, @opened) }
}

// Says that a book would be readable after the study list and these words.
spec fn reach(library: Library, current: Plan, words: [Text], id: Int) -> Bool {
  library.books.get(id) is some(book)
    and book.story.words.size > 0
    and 100 * familiar_with(book.story.words, library.known, current.study, words)
      >= current.comfort * book.story.words.size
}

spec fn familiar_with(story: [Word], known: Set<Text>, study: Set<Text>, words: [Text]) -> Int {
  story.count(
    word => word.meanings.value.all(
      meaning => known.has(meaning) or study.has(meaning) or words.has(meaning)
    )
  )
}

// Says that one of these books would be out of reach without one of these words.
spec fn is_needed(
  library: Library,
  current: Plan,
  words: [Text],
  word: Text,
  books: [Size],
) -> Bool {
  books.any(id => not reach(library, current, words.filter(other => other != word), id))
}

// Says that a dictionary form is a meaning of one of a book's words, which no name is.
spec fn has_word(library: Library, id: Int, meaning: Text) -> Bool {
  library.books.get(id) is some(book)
    and book.story.words.any(word => word.meanings.value.has(meaning))
}

pub fn find(
  library: Library,
  current: Plan,
  budget: Budget,
  effort: Size = usual_effort,
) -> KeyWords {
  claim result.is_right(library, current, budget)

  // The tutor is never sent to teach a word that's known or planned, or that those books don't use.
  claim every word in result.words {
    not library.known.has(word)
      and not current.study.has(word)
      and result.opened.any(id => has_word(library, id, word))
  }

  (chosen, is_best) = choose(library, current, budget, effort)
  learned = current.study.union(Set.of(chosen))
  already_opened = Set.of(current.opened)
  opened = plan.books_opened(library, current.comfort, current.listed, learned)
    .filter(id => not already_opened.has(id))
  proof reach_is_readable(library, current, chosen, learned)
  words = without_spares(library, current, chosen, opened)
  proof reach_grows(library, current, words, chosen)
  prove every word in words {
    not library.known.has(word)
      and not current.study.has(word)
      and opened.any(id => has_word(library, id, word))
  } by {
    needed_word_is_new(library, current, words, word, opened)
  }

  KeyWords { words, opened, is_best }
}

// Leaves out the words that these books can do without, beginning with the last.
fn without_spares(library: Library, current: Plan, chosen: [Text], books: [Size]) -> List<Text> {
  proved require books.all(id => reach(library, current, chosen, id))
    and chosen.all_distinct(word => word)

  claim books.all(id => reach(library, current, result, id))
  claim result.size <= chosen.size
    and result.all_distinct(word => word)
    and result.all(word => chosen.has(word))
  claim every word in result { is_needed(library, current, result, word, books) }

  var words = copy chosen
  for at, word in reverse chosen {
    invariant every kept in words {
      if chosen[at..].has(kept) { is_needed(library, current, words, kept, books) }
    }

    others = words.filter(other => other != word)
    prove every kept in words {
      if is_needed(library, current, words, kept, books) {
        is_needed(library, current, others, kept, books)
      }
    } by {
      reach_grows(
        library,
        current,
        others.filter(other => other != kept),
        words.filter(other => other != kept),
      )
    }

    if reach_all(library, current, others, books) { words = others }
  }

  words
}

fn reach_all(library: Library, current: Plan, words: [Text], books: [Size]) -> Bool {
  claim result == books.all(id => reach(library, current, words, id))

  learned = current.study.union(Set.of(words))
  proof reach_is_readable(library, current, words, learned)
  books.all(id => library.coverage_after(id, learned).is_readable(current.comfort))
}

fn choose(library: Library, current: Plan, budget: Budget, effort: Size) -> (List<Text>, Bool) {
  claim result.0.size <= budget and result.0.all_distinct(word => word)

  vocabulary = library.known.union(current.study)
  var numbers = Map<Text, Size>(), needs = List<Need>()
  for id, book in library.books {
    shortfall = library.coverage_after(id, current.study).shortfall(current.comfort)
    if shortfall > 0 and not current.listed.has(id) and not library.is_read(id) {
      needs.push(Need { shortfall, gaps: gaps_in(book, vocabulary, edit numbers) })
    }
  }

  choice = search.best_words(needs, budget, effort)
  words = numbers.keys()
  (choice.words.map(number => words[number]), choice.is_best)
}

// Words are numbered in the order that they're first met.
fn gaps_in(book: Book, vocabulary: Set<Text>, edit numbers: Map<Text, Size>) -> List<Gap> {
  var uses_by_gap = Map<List<Size>, Int>()
  for word in book.unfamiliar {
    var missing = List<Size>()
    for meaning in word.meanings.value {
      next = numbers.size
      if not vocabulary.has(meaning) { missing.push(numbers.get_or_insert(meaning, next)) }
    }

    if not missing.is_empty() { uses_by_gap.increment(missing) }
  }

  uses_by_gap.map((missing, uses) => Gap { missing, uses })
}
