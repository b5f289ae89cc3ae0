// Why crowds in the list of unfamiliar words are the same as crowded runs of a story's words.
part of patches

spec fn unfamiliar_positions(words: [Word], known: Set<Text>) -> [Size] {
  words.filter(word => not coverage.is_familiar(word, known)).map(word => word.position)
}

spec fn is_rising(positions: [Size]) -> Bool {
  every later in 0..positions.size {
    every earlier in 0..later { positions[earlier] < positions[later] }
  }
}

spec fn count_before(positions: [Size], place: Int) -> Int {
  positions.count(position => position < place)
}

proof fn unfamiliar_positions_rise(words: [Word], known: Set<Text>) {
  require every place, word in words { word.position == place }

  claim is_rising(unfamiliar_positions(words, known))
}

proof fn earlier_ones_come_first(positions: [Size], place: Int) {
  require is_rising(positions)

  claim every at, position in positions {
    (position < place) == (at < count_before(positions, place))
  }
}

// The unfamiliar words among ten in a row are a range of their list.
proof fn ten_words_are_a_range(words: [Word], known: Set<Text>, start: Int) {
  claim words.count(
    word => start <= word.position < start + 10 and not coverage.is_familiar(word, known)
  )
    == count_before(unfamiliar_positions(words, known), start + 10)
      - count_before(unfamiliar_positions(words, known), start)
}

proof fn dense_word_is_in_a_crowd(story: Story, known: Set<Text>, positions: [Size], at: Int) {
  require positions == unfamiliar_positions(story.words, known), is_rising(positions)
  require 0 <= at < positions.size

  claim every start in positions[at] - 9..=positions[at] {
    if is_crowded(story, known, start) {
      any last in at..=at + 3 { ends_crowd(positions, last) }
    }
  } by {
    ten_words_are_a_range(story.words, known, start)
    earlier_ones_come_first(positions, start)
    earlier_ones_come_first(positions, start + 10)
    prove ends_crowd(positions, max(at, count_before(positions, start) + 3))
  }
}

proof fn crowd_is_crowded(story: Story, known: Set<Text>, positions: [Size], last: Int) {
  require positions == unfamiliar_positions(story.words, known), is_rising(positions)

  claim if ends_crowd(positions, last) { is_crowded(story, known, positions[last - 3]) } by {
    ten_words_are_a_range(story.words, known, positions[last - 3])
    earlier_ones_come_first(positions, positions[last - 3])
    earlier_ones_come_first(positions, positions[last - 3] + 10)
  }
}

proof fn patch_is_dense(
  story: Story,
  known: Set<Text>,
  positions: [Size],
  first: Int,
  last: Int,
  place: Int,
) {
  require positions == unfamiliar_positions(story.words, known), is_rising(positions)
  require 0 <= first < last < positions.size, positions[first] <= place <= positions[last]
  require every at in first..last { is_step_in_crowd(positions, at) }
  decreases last - first

  claim is_dense_at(story, known, place)

  if place > positions[first + 1] {
    patch_is_dense(story, known, positions, first + 1, last, place)
  } else {
    crowd_is_crowded(story, known, positions, first + 1)
    crowd_is_crowded(story, known, positions, first + 2)
    crowd_is_crowded(story, known, positions, first + 3)
  }
}
