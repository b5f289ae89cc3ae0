// The few words that would bring the most stories within reach, beyond those on the study list.
import ./library { Book, Library }
import ./plan { Plan }
import ./search { Gap, Need }

// How many words the tutor will take.
pub type Budget = Int where 1 <= it <= 10

// The screen waits for the search, and this much of it takes a few tenths of a second.
const usual_effort = 2_000_000

pub data KeyWords {
  words: List<Text>,
  opened: List<Size>,
  is_best: Bool,  // It's false if the search had to stop early.
}

// Says that the words are within the budget, and that what they're said to open is exact. That
// holds however good the choice is, and whether or not the search finished.
pub spec fn KeyWords.is_right(self, library: Library, current: Plan, budget: Budget) -> Bool {
  @words.size <= budget and @words.all_distinct(word => word) and every id: Size {
    @opened.has(id)
      == (not current.listed.has(id)
        and not current.opened.has(id)
        and plan.opens(library, current.comfort, current.study.union(Set.of(@words)), id))
  }
}

pub fn find(
  library: Library,
  current: Plan,
  budget: Budget,
  effort: Size = usual_effort,
) -> KeyWords {
  claim result.is_right(library, current, budget)

  (words, is_best) = choose(library, current, budget, effort)
  learned = current.study.union(Set.of(words))
  already_opened = Set.of(current.opened)
  opened = plan.books_opened(library, current.comfort, current.listed, learned)
  KeyWords { words, opened: opened.filter(id => not already_opened.has(id)), is_best }
}

fn choose(library: Library, current: Plan, budget: Budget, effort: Size) -> (List<Text>, Bool) {
  claim result.0.size <= budget and result.0.all_distinct(word => word)

  vocabulary = library.known.union(current.study)
  var numbers = Map<Text, Size>(), needs = List<Need>()
  for id, book in library.books {
    shortfall = library.coverage_after(id, current.study).shortfall(current.comfort)
    if shortfall > 0 and not current.listed.has(id) {
      needs.push(Need { shortfall, gaps: gaps_in(book, vocabulary, edit numbers) })
    }
  }

  choice = search.best_words(needs, budget, effort)
  words = numbers.keys()
  (choice.words.map(number => words[number]), choice.is_best)
}

// Words are numbered in the order that they're first met.
fn gaps_in(book: Book, vocabulary: Set<Text>, edit numbers: Map<Text, Size>) -> List<Gap> {
  var uses_by_gap = Map<List<Size>, Int>()
  for word in book.unfamiliar {
    var missing = List<Size>()
    for meaning in word.meanings.value {
      next = numbers.size
      if not vocabulary.has(meaning) { missing.push(numbers.get_or_insert(meaning, next)) }
    }

    if not missing.is_empty() { uses_by_gap.increment(missing) }
  }

  uses_by_gap.map((missing, uses) => Gap { missing, uses })
}
