// Chooses the few words that open the most stories. Words are just numbers here.
//
// To take the best word one at a time won't do, since a story often needs several before it opens.
// This is a branch-and-bound search, which tries the likeliest words first so that it has a good
// answer even if it's stopped early.

// These occurrences in a story become familiar once all of the `missing` words are learned.
pub data Gap { missing: List<Size>, uses: Size }

// A story opens when `shortfall` more of its occurrences are familiar.
pub data Need { shortfall: Size, gaps: List<Gap> }

// `is_best` says that the search finished, so no other choice of that size opens more.
pub data Choice { words: List<Size>, is_best: Bool }

// A word's score is the number of stories' worth of shortfall that it could fill, in these units.
const whole_story = 1 << 20

type Search {
  budget: Size,
  effort_left: Int,
  chosen: List<Size> = [],
  // Every choice that has these words has been tried, given the earlier ones in `chosen`.
  ruled_out: Set<Size> = Set(),
  best: Choice = Choice { words: [], is_best: true },
  most_opened: Size = 0,
}

spec fn is_allowed(words: [Size], budget: Int) -> Bool {
  words.size <= budget and words.all_distinct(word => word)
}

spec fn may_add(words: [Size], budget: Int, word: Size) -> Bool {
  words.size < budget and not words.has(word)
}

// Chooses at most `budget` words, which may include some that turned out not to help. It works up
// from one word, and each round starts from the last one's answer, so a larger budget never does
// worse. A round stops once it has looked at about `effort` gaps.
pub fn best_words(needs: [Need], budget: Size, effort: Size) -> Choice {
  claim is_allowed(result.words, budget)

  var search = Search { budget: 0, effort_left: 0 }
  for size in 1..=budget {
    // After a round has stopped early, a larger one will hardly finish, so it isn't worth the wait.
    round_effort = if search.best.is_best { effort } else { effort / 10 }

    // The best single word to add takes no effort to find, since it's the first that's tried.
    search.start_from(needs, search.best.words, search.best.words.size + 1, effort: 0)
    search.start_from(needs, [], size, round_effort)
  }

  search.best
}

// Looks for a better choice than the best so far, among those that have these words.
fn Search.start_from(edit self, needs: [Need], take words: List<Size>, budget: Size, effort: Size) {
  proved require is_allowed(words, budget) and is_allowed(@best.words, budget)

  claim is_allowed(@best.words, budget)

  @chosen = words
  @budget = budget
  @effort_left = effort
  @best.is_best = true
  @explore(needs, List.filled_by(needs.size, story => story), 0)
}

fn Need.left_after(self, words: [Size]) -> Int {
  @shortfall - @gaps.sum(gap => if gap.missing.all(word => words.has(word)) { gap.uses } else { 0 })
}

// Tries the ways to add to the words chosen so far. `stories` are those that were still within
// reach before the latest word, and `opened_before` had been opened by then.
fn Search.explore(edit self, needs: [Need], stories: [Size], opened_before: Size) {
  proved require is_allowed(@chosen, @budget) and is_allowed(@best.words, @budget)

  claim @chosen == old @chosen and @budget == old @budget and is_allowed(@best.words, @budget)

  var opened = opened_before, in_reach = List<Size>(), scores = Map<Size, Int>()
  for story in stories {
    invariant every word: Size {
      if scores.has(word) { may_add(@chosen, @budget, word) }
    }

    need = needs[story]
    @effort_left -= need.gaps.size
    shortfall = need.left_after(@chosen)
    if shortfall <= 0 {
      opened += 1
    } else if @score_words(need, shortfall, edit scores) {
      in_reach.push(story)
    }
  }

  if opened > @most_opened {
    @most_opened = opened
    @best.words = @chosen
  }

  ranked = scores.entry_list().sorted_by(entry => -entry.value)
  var tried = 0
  prove every entry in ranked { may_add(@chosen, @budget, entry.key) }
  for at, entry in ranked {
    invariant @chosen == old @chosen and @budget == old @budget and is_allowed(@best.words, @budget)

    hope = ranked[at..].first_items(@words_left()).sum(other => other.value) / whole_story
    if opened + min(hope, in_reach.size) <= @most_opened { break }
    if at > 0 and @effort_left <= 0 {
      @best.is_best = false
      break
    }

    @chosen.push(entry.key)
    @explore(needs, in_reach, opened)
    _ = @chosen.pop()
    @ruled_out.add(entry.key)
    tried += 1
  }

  for entry in ranked[..tried] { _ = @ruled_out.swap_remove(entry.key) }
}

fn Search.words_left(self) -> Size { @budget - @chosen.size }

// Credits each word that could help to open this story, and returns false if it's out of reach. The
// scores are never too low: any words that open it are given `whole_story` or more between them.
fn Search.score_words(self, need: Need, shortfall: Int, edit scores: Map<Size, Int>) -> Bool {
  claim every word: Size {
    if scores.has(word) { (old scores).has(word) or may_add(@chosen, @budget, word) }
  }

  if @words_left() == 0 { return false }
  gains = @possible_gains(need)
  largest = gains.values().sorted_by(gain => -gain)
  if largest.first_items(@words_left()).sum() < shortfall { return false }

  from_others = largest.first_items(@words_left() - 1).sum()
  for word, gain in gains {
    if gain + from_others >= shortfall {
      scores.get_or_insert(word, 0) += (whole_story * min(gain, shortfall)).ceil_div(shortfall)
    }
  }

  true
}

// Returns the most occurrences that each further word could make familiar. A gap that needs several
// words counts in full for each.
fn Search.possible_gains(self, need: Need) -> Map<Size, Int> {
  claim every word: Size {
    if result.has(word) { not @chosen.has(word) }
  }

  var gains = Map<Size, Int>()
  for gap in need.gaps {
    if gap.missing.any(word => @ruled_out.has(word)) { continue }
    if gap.missing.count(word => not @chosen.has(word)) > @words_left() { continue }
    for word in gap.missing {
      if not @chosen.has(word) { gains.get_or_insert(word, 0) += gap.uses }
    }
  }

  gains
}
