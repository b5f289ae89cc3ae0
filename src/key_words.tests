import random
import ./coverage { Comfort }
import ./fixtures { Headword, Token }

test "the words are found beyond the study list, for stories that aren't listed" {
  library =
    fixtures.library_of(["cat cat elk", "cat owl", "owl cats", "cat", "elk"], "cats,cat", "")
  found = find(library, Plan.new(library, 95, [0]), 1)
  expect found == KeyWords { words: ["owl"], opened: [1, 2], is_best: true }
}

test "no other two words open more" (
  stories: [List<Token>; 6],
  known: List<Headword>,
  comfort: Comfort,
  lists_one: Bool,
) {
  library = fixtures.tiny_library(stories, known)
  current = Plan.new(library, comfort, if lists_one { [0] } else { [] })
  words: List<Text> = ["cat", "dog", "leaf", "leave", "left", "owl", "saw", "see"]
  var most = 0
  for first in words {
    for second in words {
      learned = current.study.union(Set.of([first, second]))
      most = max(most, plan.books_opened(library, comfort, current.listed, learned).size)
    }
  }

  found = find(library, current, 2)
  expect found.is_best and found.words.size <= 2 and found.opened.size == most - current.opened.size
  expect found.words.all(word => not library.known.has(word) and not current.study.has(word))
}

test "a search that's stopped early says what its words open, and that there may be better" {
  texts: List<Text> = ["so owl", "so elk", "so cat", "ant bee", "ant bee"]
  library = fixtures.library_of(texts, "", "")
  current = Plan.new(library, 100, [])
  expect find(library, current, 2, effort: 0)
    == KeyWords { words: ["so", "owl"], opened: [0], is_best: false }
  expect find(library, current, 2)
    == KeyWords { words: ["ant", "bee"], opened: [3, 4], is_best: true }
}

test "a word that the search tried, and that turned out not to help, is left out" {
  library = fixtures.library_of(["so ant", "so bee", "so cat", "owl"], "", "")
  expect without_spares(library, Plan.new(library, 100, []), ["so", "owl"], [3]) == ["owl"]
}

test "however early the search stops, each word is needed, and only the best is called the best" (
  stories: [List<Token>; 6],
  known: List<Headword>,
  comfort: Comfort,
  budget: Budget,
  effort: u8,
) {
  library = fixtures.tiny_library(stories, known)
  current = Plan.new(library, comfort, [])
  found = find(library, current, budget, effort: Size(effort))
  expect found.opened == plan.books_opened(library, comfort, [], Set.of(found.words))
  for word in found.words {
    others = Set.of(found.words.filter(other => other != word))
    expect plan.books_opened(library, comfort, [], others).size < found.opened.size
  }

  expect not found.is_best or found.opened.size == find(library, current, budget).opened.size
}

test "a search that's stopped early doesn't open fewer stories for being allowed another word" {
  decoys = ["cat", "dog", "elk", "fox", "hen", "owl"].map(word => "so to {word}")
  library = fixtures.library_of(decoys + ["ant bee", "ant bee", "ant bee"], "", "")
  current = Plan.new(library, 100, [])
  expect find(library, current, each(2, 3), effort: 0).opened.size == 3
}

test "words that a stopped search has left over go on opening stories" {
  short = List.filled_by(5, at => "a{at} b{at}")
  long = List.filled_by(200, at => "shared{at % 20} c{at} d{at} e{at}")
  library = fixtures.library_of(each(short + long, long + short), "", "")
  current = Plan.new(library, 100, [])
  found = List.filled_by(10, at => find(library, current, at + 1))
  expect found.map(choice => choice.opened.size) == [0, 1, 1, 2, 2, 3, 3, 4, 4, 5]
  expect found[9].opened.all(id => library.books[id].coverage.total == 2)
}

// Most stories have a shared word, which draws the search, and rare ones that it may never afford.
fn random_story(edit rng: random.Rng) -> Text {
  var words = List<Text>()
  for _ in 0..=rng.below(5) {
    word: Text = match rng.below(8) {
      0 | 1 => "shared{rng.below(4)}"
      2 => ["saw", "see", "left", "leaves", "the"][rng.below(5)]
      else => "rare{rng.below(200)}"
    }

    words.grow_by(if rng.below(4) == 0 { 2 + rng.below(2) } else { 1 }, word)
  }

  words.join(" ")
}

test "too few words are left to open another story, and allowing more never opens fewer" (
  seed: u64,
  lists_one: Bool,
  effort: u8,
) {
  var rng = random.new(seed)
  texts = List.filled_by(1 + rng.below(25), _ => random_story(edit rng))
  library = fixtures.library_of(texts, fixtures.tiny_forms, "the")
  current = Plan.new(library, [100, 80, 60][rng.below(3)], if lists_one { [0] } else { [] })
  var opened_before = 0
  for budget in 1..=10 {
    found = find(library, current, budget, effort: Size(effort))
    expect found.opened.size >= opened_before
    opened_before = found.opened.size

    learned = current.study.union(Set.of(found.words))
    for id, book in library.books {
      if current.listed.has(id)
          or library.coverage_after(id, learned).is_readable(current.comfort) {
        continue
      }

      new_words = book.new_words.keys().filter(word => not learned.has(word))
      commonest =
        new_words.sorted_by(word => -book.new_words[word]).first_items(budget - found.words.size)
      expect not library.coverage_after(id, learned.union(Set.of(commonest)))
        .is_readable(current.comfort)
    }
  }
}

test "read stories have no part in choosing the words" {
  library = fixtures.library_of(["cat", "cat", "owl"], "", "")
    .with_read_files(Set.of(["000.txt", "001.txt"]))
  expect find(library, Plan.new(library, 95, []), each(1, 2))
    == KeyWords { words: ["owl"], opened: [2], is_best: true }
}
