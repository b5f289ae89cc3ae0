import ./lexicon { Lexicon }
import ./library { Library }
import ./names { NameList }

fn coverage_of(text: Str, known: [Text]) -> Coverage {
  lexicon = Lexicon.parse("cats,cat\nsaw,see\nsaw,saw")
  Library.new(
    [story.parse("story", text, lexicon, NameList.new())],
    Set.of(known),
  ).books[0].coverage
}

test "every occurrence counts, in any of its forms, and names don't" {
  expect coverage_of("A cat, a cat and Nora's cats", ["cat"]) == Coverage { familiar: 3, total: 6 }
}

test "an ambiguous form is familiar only when all of its meanings are known" {
  expect coverage_of("saw", ["see"]).familiar == 0
  expect coverage_of("saw", ["see", "saw"]).familiar == 1
  expect familiarity(["see", "saw"], Set.of(["saw"])) is :partly_known
  expect familiarity(["see", "saw"], Set()) is :unknown
}

test "exactly the comfort level is enough, and a hair below it isn't" {
  expect Coverage { familiar: 19, total: 20 }.is_readable(95)
  just_short = Coverage { familiar: 9499, total: 10_000 }
  expect not just_short.is_readable(95) and just_short.per_mille() == 949
  expect just_short.shortfall(95) == 1
}

test "a story with no words is never readable" {
  expect not coverage_of("1, 2, 3", []).is_readable(1)
}

test "new words are counted by dictionary form" {
  lexicon = Lexicon.parse("cats,cat\nsaw,see\nsaw,saw\nleaves,leaf\nleaves,leave")
  words = story.parse("story", "A cat saw cats leave leaves.", lexicon, NameList.new()).words
  expect count_new_words(words, Set.of(["a", "see"]))
    == Map.of_pairs([("cat", 2), ("saw", 1), ("leave", 2), ("leaf", 1)])
}
