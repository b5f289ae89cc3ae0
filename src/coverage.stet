// How much of a story a learner knows, and whether that's enough.
import ./story { Word }

pub type Familiarity = familiar | partly_known | unknown

pub fn familiarity(meanings: [Text], known: Set<Text>) -> Familiarity {
  claim (result is :familiar) == every meaning in meanings { known.has(meaning) }
  claim (result is :partly_known)
    == (meanings.any(meaning => known.has(meaning))
      and meanings.any(meaning => not known.has(meaning)))

  if meanings.all(meaning => known.has(meaning)) { return :familiar }
  if meanings.any(meaning => known.has(meaning)) { :partly_known } else { :unknown }
}

pub fn is_familiar(word: Word, known: Set<Text>) -> Bool {
  familiarity(word.meanings.value, known) is :familiar
}

// The percentage of a story's words that have to be familiar.
pub type Comfort = Int where 1 <= it <= 100

// Both numbers count occurrences.
pub data Coverage { familiar: Size, total: Size } where familiar <= total

pub fn Coverage.of_words(words: [Word], known: Set<Text>) -> Coverage {
  claim result.total == words.size
  claim result.familiar
    == words.count(word => word.meanings.value.all(meaning => known.has(meaning)))

  Coverage { familiar: words.count(word => is_familiar(word, known)), total: words.size }
}

// Returns how many more occurrences would have to be familiar to reach the comfort level.
pub fn Coverage.shortfall(self, comfort: Comfort) -> Size {
  claim 100 * (@familiar + result) >= comfort * @total
  claim result == 0 or 100 * (@familiar + result - 1) < comfort * @total

  max((comfort * @total).ceil_div(100) - @familiar, 0)
}

// A story with no words gives the learner nothing to read.
pub fn Coverage.is_readable(self, comfort: Comfort) -> Bool {
  claim result == (@total > 0 and 100 * @familiar >= comfort * @total)

  @total > 0 and @shortfall(comfort) == 0
}

// Returns the share in tenths of a percent, or none if there are no words.
pub fn Coverage.per_mille(self) -> Int? {
  // Rounding never makes a story look readable when it isn't, or the other way round.
  claim every comfort: Comfort {
    @is_readable(comfort) == (result is some(share) and share >= 10 * comfort)
  }

  if @total == 0 { none } else { @familiar * 1000 / @total }
}
