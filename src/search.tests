import random

const plenty = 1_000_000_000

// A story that needs every one of these words.
fn needing(words: [Size]) -> Need {
  Need { shortfall: words.size, gaps: words.map(word => Gap { missing: [word], uses: 1 }) }
}

test "words that only work together beat one that works alone" {
  needs = [needing([0]), needing([1, 2]), needing([1, 2])]
  expect best_words(needs, 1, plenty).words == [0]
  expect best_words(needs, 2, plenty).words.sorted() == [1, 2]
}

test "the commonest word isn't chosen if it opens nothing" {
  needs = [needing([0, 1, 2]), needing([0, 3, 4]), needing([0, 5, 6]), needing([7, 8])]
  expect best_words(needs, 2, plenty).words.sorted() == [7, 8]
}

test "an ambiguous form needs all of its meanings" {
  needs = [Need { shortfall: 3, gaps: [Gap { missing: [0, 1], uses: 3 }] }]
  expect best_words(needs, 1, plenty) == Choice { words: [], is_best: true }
  expect best_words(needs, 5, plenty).words.sorted() == [0, 1]
}

test "a search that's stopped early has an answer, and doesn't call it the best" {
  needs = [needing([0, 1]), needing([0, 2]), needing([0, 3]), needing([4, 5]), needing([4, 5])]
  expect best_words(needs, 2, 0) == Choice { words: [0, 1], is_best: false }
  expect best_words(needs, 2, plenty) == Choice { words: [4, 5], is_best: true }
}

const word_count = 8

fn random_need(edit rng: random.Rng) -> Need {
  var gaps = List<Gap>()
  for _ in 0..=rng.below(5) {
    var missing: List<Size> = [rng.below(word_count)]
    if rng.below(4) == 0 { _ = missing.push_unique(rng.below(word_count)) }
    gaps.push(Gap { missing, uses: 1 + rng.below(3) })
  }

  Need { shortfall: 1 + rng.below(6), gaps }
}

// Each bit of `learned` stands for a word.
fn model_opened(needs: [Need], learned: Int) -> Int {
  needs.count(need => {
    filled = need.gaps.filter(gap => gap.missing.all(word => (learned >> word) % 2 == 1))
    filled.sum(gap => gap.uses) >= need.shortfall
  })
}

test "it opens as many stories as trying every choice does" (seed: u64, effort: u8) {
  var rng = random.new(seed)
  needs = List.filled_by(rng.below(12), _ => random_need(edit rng))
  budget = rng.below(6)
  var most = 0
  for learned in 0..(1 << word_count) {
    if learned.to_radix(2, 0).count("1") <= budget {
      most = max(most, model_opened(needs, learned))
    }
  }

  expect best_words(needs, budget, plenty).is_best
  for choice in [best_words(needs, budget, plenty), best_words(needs, budget, Size(effort))] {
    learned = choice.words.sum(word => 1 << word)
    opened = model_opened(needs, learned)
    expect choice.words.size <= budget and (opened == most or not choice.is_best)
  }
}

fn opened_by(needs: [Need], words: [Size]) -> Int {
  model_opened(needs, words.sum(word => 1 << word))
}

test "however early it stops, another word does at least what it would on top of the last choice" (
  seed: u64,
  effort: u8,
) {
  var rng = random.new(seed)
  needs = List.filled_by(rng.below(30), _ => random_need(edit rng))
  for budget in 0..5 {
    fewer = best_words(needs, budget, Size(effort)).words
    opened = opened_by(needs, best_words(needs, budget + 1, Size(effort)).words)
    expect opened >= opened_by(needs, fewer)
    for word in 0..word_count {
      if not fewer.has(word) { expect opened >= opened_by(needs, fewer + [word]) }
    }
  }
}

test "leftover words go first to the story that needs fewest, and are its commonest" {
  gaps = [(40, 1), (41, 3), (42, 1), (43, 2)].map(((word, uses)) => Gap { missing: [word], uses })
  needs = [needing([30, 31, 32]), Need { shortfall: 5, gaps }, needing([50, 51])]
  var search = Search { budget: 4, effort_left: 0, best: Choice { words: [0, 1], is_best: false } }
  search.use_leftovers(needs, needs.map(need => need.commonest_words(4)))
  expect search.best.words == [41, 43, 50, 51] and search.most_opened == 2
}
