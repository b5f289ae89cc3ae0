// Chooses the few words that open the most stories. Words are just numbers here.
//
// To take the best word one at a time won't do, since a story often needs several before it opens.
// This is a branch-and-bound search, which tries the likeliest words first so that it has a good
// answer even if it's stopped early.

// These occurrences in a story become familiar once all of the `missing` words are learned.
pub data Gap { missing: List<Size>, uses: Size }

// A story opens when `shortfall` more of its occurrences are familiar.
pub data Need { shortfall: Size, gaps: List<Gap> }

// `is_best` says that the search finished, so no other choice of that size opens more.
pub data Choice { words: List<Size>, is_best: Bool }

// A word's score is the number of stories' worth of shortfall that it could fill, in these units.
const whole_story = 1 << 20

type Search {
  budget: Size,
  effort_left: Int,
  chosen: List<Size> = [],
  // Every choice that has these words has been tried, given the earlier ones in `chosen`.
  ruled_out: Set<Size> = Set(),
  best: Choice = Choice { words: [], is_best: true },
  most_opened: Size = 0,
}

spec fn is_allowed(words: [Size], budget: Int) -> Bool {
  words.size <= budget and words.all_distinct(word => word)
}

spec fn may_add(words: [Size], budget: Int, word: Size) -> Bool {
  words.size < budget and not words.has(word)
}

// Chooses at most `budget` words. If the search finishes, they may include some that turned out not
// to help. It works up from one word, and each round starts from the last one's answer, so a larger
// budget never does worse. A round stops once it has looked at about `effort` gaps.
pub fn best_words(needs: [Need], budget: Size, effort: Size) -> Choice {
  claim is_allowed(result.words, budget)

  var search = Search { budget: 0, effort_left: 0 }
  commonest = needs.map(need => need.commonest_words(budget))
  for size in 1..=budget {
    // After a round has stopped early, a larger one will hardly finish, so it isn't worth the wait.
    round_effort = if search.best.is_best { effort } else { effort / 10 }

    // The best single word to add takes no effort to find, since it's the first that's tried.
    search.start_from(needs, search.best.words, search.best.words.size + 1, effort: 0)
    search.start_from(needs, [], size, round_effort)
    if not search.best.is_best { search.use_leftovers(needs, commonest) }
  }

  search.best
}

// Looks for a better choice than the best so far, among those that have these words.
fn Search.start_from(edit self, needs: [Need], take words: List<Size>, budget: Size, effort: Size) {
  proved require is_allowed(words, budget) and is_allowed(@best.words, budget)

  claim is_allowed(@best.words, budget)

  @chosen = words
  @budget = budget
  @effort_left = effort
  @best.is_best = true
  @explore(needs, List.filled_by(needs.size, story => story), 0)
}

fn Need.left_after(self, words: [Size]) -> Int {
  @shortfall - @gaps.sum(gap => if gap.missing.all(word => words.has(word)) { gap.uses } else { 0 })
}

// Returns a story's commonest words. Of two that are as common, the one that it has first is first.
fn Need.commonest_words(self, count: Size) -> List<Size> {
  var uses = Map<Size, Int>()
  for gap in @gaps {
    for word in gap.missing { uses.get_or_insert(word, 0) += gap.uses }
  }

  uses.entry_list().sorted_by(entry => -entry.value).first_items(count).map(entry => entry.key)
}

// A search that stops early may have spent some of its budget on words that open nothing. This
// drops those, and spends what's left on one story after another. A story's words may make an
// earlier one needless, so it drops them again each time.
fn Search.use_leftovers(edit self, needs: [Need], commonest: [List<Size>]) {
  proved require is_allowed(@best.words, @budget)

  claim is_allowed(@best.words, @budget) and @budget == old @budget

  loop {
    opened = needs.filter(need => need.left_after(@best.words) <= 0)
    @most_opened = opened.size
    for word in reverse copy @best.words {
      others = @best.words.filter(other => other != word)
      if opened.all(need => need.left_after(others) <= 0) { @best.words = others }
    }

    @best.words = with_nearest_story(needs, commonest, @best.words, @budget) else return
  }
}

// Returns these words and the commonest ones of the story that needs fewest, if any is in reach.
fn with_nearest_story(
  needs: [Need],
  commonest: [List<Size>],
  words: [Size],
  budget: Size,
) -> List<Size>? {
  proved require is_allowed(words, budget)

  claim if result is some(more) { is_allowed(more, budget) }

  var nearest: List<Size>? = none, limit = budget
  for story, need in needs {
    invariant limit <= budget and if nearest is some(found) { is_allowed(found, budget) }

    if limit == words.size { break }
    var more = copy words
    for word in commonest[story] {
      if more.size < limit { _ = more.push_unique(word) }
    }

    if need.left_after(more) > 0 or need.left_after(words) <= 0 { continue }
    while need.left_after(more[..more.size - 1]) <= 0 { _ = more.pop() }

    limit = more.size - 1
    nearest = more
  }

  nearest
}

// Tries the ways to add to the words chosen so far. `stories` are those that were still within
// reach before the latest word, and `opened_before` had been opened by then.
fn Search.explore(edit self, needs: [Need], stories: [Size], opened_before: Size) {
  proved require is_allowed(@chosen, @budget) and is_allowed(@best.words, @budget)

  claim @chosen == old @chosen and @budget == old @budget and is_allowed(@best.words, @budget)

  var opened = opened_before, in_reach = List<Size>(), scores = Map<Size, Int>()
  for story in stories {
    invariant every word: Size {
      if scores.has(word) { may_add(@chosen, @budget, word) }
    }

    need = needs[story]
    @effort_left -= need.gaps.size
    shortfall = need.left_after(@chosen)
    if shortfall <= 0 {
      opened += 1
    } else if @score_words(need, shortfall, edit scores) {
      in_reach.push(story)
    }
  }

  if opened > @most_opened {
    @most_opened = opened
    @best.words = @chosen
  }

  ranked = scores.entry_list().sorted_by(entry => -entry.value)
  var tried = 0
  prove every entry in ranked { may_add(@chosen, @budget, entry.key) }
  for at, entry in ranked {
    invariant @chosen == old @chosen and @budget == old @budget and is_allowed(@best.words, @budget)

    hope = ranked[at..].first_items(@words_left()).sum(other => other.value) / whole_story
    if opened + min(hope, in_reach.size) <= @most_opened { break }
    if at > 0 and @effort_left <= 0 {
      @best.is_best = false
      break
    }

    @chosen.push(entry.key)
    @explore(needs, in_reach, opened)
    _ = @chosen.pop()
    @ruled_out.add(entry.key)
    tried += 1
  }

  for entry in ranked[..tried] { _ = @ruled_out.swap_remove(entry.key) }
}

fn Search.words_left(self) -> Size { @budget - @chosen.size }

// Credits each word that could help to open this story, and returns false if it's out of reach. The
// scores are never too low: any words that open it are given `whole_story` or more between them.
fn Search.score_words(self, need: Need, shortfall: Int, edit scores: Map<Size, Int>) -> Bool {
  claim every word: Size {
    if scores.has(word) { (old scores).has(word) or may_add(@chosen, @budget, word) }
  }

  if @words_left() == 0 { return false }
  gains = @possible_gains(need)
  largest = gains.values().sorted_by(gain => -gain)
  if largest.first_items(@words_left()).sum() < shortfall { return false }

  from_others = largest.first_items(@words_left() - 1).sum()
  for word, gain in gains {
    if gain + from_others >= shortfall {
      scores.get_or_insert(word, 0) += (whole_story * min(gain, shortfall)).ceil_div(shortfall)
    }
  }

  true
}

// Returns the most occurrences that each further word could make familiar. A gap that needs several
// words counts in full for each.
fn Search.possible_gains(self, need: Need) -> Map<Size, Int> {
  claim every word: Size {
    if result.has(word) { not @chosen.has(word) }
  }

  var gains = Map<Size, Int>()
  for gap in need.gaps {
    if gap.missing.any(word => @ruled_out.has(word)) { continue }
    if gap.missing.count(word => not @chosen.has(word)) > @words_left() { continue }
    for word in gap.missing {
      if not @chosen.has(word) { gains.get_or_insert(word, 0) += gap.uses }
    }
  }

  gains
}
