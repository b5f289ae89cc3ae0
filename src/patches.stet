// Dense patches: places where unfamiliar words come too close together to be guessed from context.

part proofs/patches

import ./coverage
import ./story { Story, Word }

// A patch has at least `crowd` unfamiliar words within `window` words in a row.
pub const crowd = 4
pub const window = 10

// The first and last of a story's unfamiliar words that are in the patch.
pub data Patch { first: Size, last: Size }

spec fn ends_crowd(positions: [Size], at: Int) -> Bool {
  3 <= at < positions.size and positions[at] - positions[at - 3] < 10
}

// Says that one crowd has both the unfamiliar word at `at` and the next.
spec fn is_step_in_crowd(positions: [Size], at: Int) -> Bool {
  ends_crowd(positions, at + 1) or ends_crowd(positions, at + 2) or ends_crowd(positions, at + 3)
}

// `positions` says where each unfamiliar word is among the story's words, and the patches index it.
// Crowds that share a word make one patch.
pub fn find(positions: [Size]) -> List<Patch> {
  // No crowd goes without a warning.
  claim every at in 0..positions.size {
    if ends_crowd(positions, at) {
      result.any(patch => patch.first <= at - 3 and at <= patch.last)
    }
  }

  // No warning is a false alarm.
  claim every patch in result {
    ends_crowd(positions, patch.first + 3) and ends_crowd(positions, patch.last)
  }

  // A patch never bridges easy text: each step from one of its words to the next is in a crowd.
  claim every patch in result {
    every at in patch.first..patch.last { is_step_in_crowd(positions, at) }
  }

  // The patches are in order, and no word is in two.
  claim every later in 0..result.size {
    every earlier in 0..later { result[earlier].last < result[later].first }
  }

  claim every patch in result { patch.first + 3 <= patch.last }

  var patches = List<Patch>()
  for last in crowd - 1..positions.size {
    first = last - (crowd - 1)
    if positions[last] - positions[first] >= window { continue }
    if edit patches.last() is some(previous) and previous.last >= first {
      previous.last = last
    } else {
      patches.push(Patch { first, last })
    }
  }

  patches
}

// Says that four or more of the ten words from `start` on are unfamiliar.
pub spec fn is_crowded(story: Story, known: Set<Text>, start: Int) -> Bool {
  story.words.count(
    word => start <= word.position < start + 10 and not coverage.is_familiar(word, known)
  ) >= 4
}

// Says that a place in the story is among some ten words that are crowded.
spec fn is_dense_at(story: Story, known: Set<Text>, place: Int) -> Bool {
  any start in place - 9..=place { is_crowded(story, known, start) }
}

// Says that these are a story's dense patches, in terms of its words alone. Every unfamiliar word
// at a dense place is in one patch, and every word from a patch's first to its last is at such a
// place.
pub spec fn are_dense(
  patches: [Patch],
  unfamiliar: [Word],
  story: Story,
  known: Set<Text>,
) -> Bool {
  (every patch in patches { patch.first + 3 <= patch.last < unfamiliar.size })
    and (every later in 0..patches.size {
      every earlier in 0..later { patches[earlier].last < patches[later].first }
    })
    and (every at, word in unfamiliar {
      if is_dense_at(story, known, word.position) {
        patches.any(patch => patch.first <= at <= patch.last)
      }
    })
    and every patch in patches {
      every place in unfamiliar[patch.first].position..=unfamiliar[patch.last].position {
        is_dense_at(story, known, place)
      }
    }
}

// Finds a story's patches, which index its list of unfamiliar words.
pub fn in_story(story: Story, known: Set<Text>, unfamiliar: [Word]) -> List<Patch> {
  proved require unfamiliar == story.words.filter(word => not coverage.is_familiar(word, known))

  claim are_dense(result, unfamiliar, story, known)

  positions = unfamiliar.map(word => word.position)
  found = find(positions)

  // The rest relies on this, which holds because a word's position is its place in the story.
  proof unfamiliar_positions_rise(story.words, known)
  prove every at, word in unfamiliar {
    if is_dense_at(story, known, word.position) {
      found.any(patch => patch.first <= at <= patch.last)
    }
  } by {
    dense_word_is_in_a_crowd(story, known, positions, at)
  }

  prove every patch in found {
    every place in positions[patch.first]..=positions[patch.last] {
      is_dense_at(story, known, place)
    }
  } by {
    patch_is_dense(story, known, positions, patch.first, patch.last, place)
  }

  found
}
