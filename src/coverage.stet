// How much of a story a learner knows, and whether that's enough.
import ./story { Word }

pub type Familiarity = familiar | partly_known | unknown

pub fn familiarity(meanings: [Text], known: Set<Text>) -> Familiarity {
  claim (result is :familiar) == every meaning in meanings { known.has(meaning) }
  claim (result is :partly_known)
    == (meanings.any(meaning => known.has(meaning))
      and meanings.any(meaning => not known.has(meaning)))

  if meanings.all(meaning => known.has(meaning)) { return :familiar }
  if meanings.any(meaning => known.has(meaning)) { :partly_known } else { :unknown }
}

pub fn is_familiar(word: Word, known: Set<Text>) -> Bool {
  claim result == (familiarity(word.meanings.value, known) is :familiar)

  word.meanings.value.all(meaning => known.has(meaning))
}

// The percentage of a story's words that have to be familiar.
pub type Comfort = Int where 1 <= it <= 100

// Both numbers count occurrences.
pub data Coverage { familiar: Size, total: Size } where familiar <= total

// Returns how many more occurrences would have to be familiar to reach the comfort level.
pub fn Coverage.shortfall(self, comfort: Comfort) -> Size {
  claim 100 * (@familiar + result) >= comfort * @total
  claim result == 0 or 100 * (@familiar + result - 1) < comfort * @total

  max((comfort * @total).ceil_div(100) - @familiar, 0)
}

// A story with no words gives the learner nothing to read.
pub fn Coverage.is_readable(self, comfort: Comfort) -> Bool {
  claim result == (@total > 0 and 100 * @familiar >= comfort * @total)

  @total > 0 and @shortfall(comfort) == 0
}

// Returns the share in tenths of a percent, or none if there are no words.
pub fn Coverage.per_mille(self) -> Int? {
  // Rounding never makes a story look readable when it isn't, or the other way round.
  claim every comfort: Comfort {
    @is_readable(comfort) == (result is some(share) and share >= 10 * comfort)
  }

  if @total == 0 { none } else { @familiar * 1000 / @total }
}

// How often a story uses a dictionary form, or 0 if the learner knows it.
pub spec fn new_uses(words: [Word], known: Set<Text>, meaning: Text) -> Int {
  if known.has(meaning) { 0 } else { words.count(word => word.meanings.value.has(meaning)) }
}

// Counts the occurrences of each dictionary form that isn't known, in the order that they first
// appear. An ambiguous form counts for each of its meanings.
pub fn count_new_words(words: [Word], known: Set<Text>) -> Map<Text, Int> {
  claim every meaning: Text {
    (result.get(meaning) else 0) == new_uses(words, known, meaning) and result.get(meaning) != 0
  }

  var counts = Map<Text, Int>()
  for at, word in words {
    invariant every meaning: Text {
      (counts.get(meaning) else 0) == new_uses(words[..at], known, meaning)
        and counts.get(meaning) != 0
    }

    if word.meanings.value is [only] {
      if not known.has(only) { counts.increment(only) }
      continue
    }

    spec before = counts
    meanings = Set.of(word.meanings.value)
    for meaning in meanings {
      invariant every other: Text {
        (counts.get(other) else 0)
            == (before.get(other) else 0)
              + if meanings.has(other) and not _rest.has(other) and not known.has(other) {
                1
              } else {
                0
              }
          and counts.get(other) != 0
      }

      if not known.has(meaning) { counts.increment(meaning) }
    }
  }

  counts
}
