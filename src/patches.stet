// Dense patches: places where unfamiliar words come too close together to be guessed from context.

// A patch has at least `crowd` unfamiliar words within `window` words in a row.
pub const crowd = 4
pub const window = 10

// The first and last of a story's unfamiliar words that are in the patch.
pub data Patch { first: Size, last: Size }

spec fn ends_crowd(positions: [Size], at: Int) -> Bool {
  3 <= at < positions.size and positions[at] - positions[at - 3] < 10
}

// Says that one crowd has both the unfamiliar word at `at` and the next.
spec fn is_step_in_crowd(positions: [Size], at: Int) -> Bool {
  ends_crowd(positions, at + 1) or ends_crowd(positions, at + 2) or ends_crowd(positions, at + 3)
}

// `positions` says where each unfamiliar word is among the story's words, and the patches index it.
// Crowds that share a word make one patch.
pub fn find(positions: [Size]) -> List<Patch> {
  // No crowd goes without a warning.
  claim every at in 0..positions.size {
    if ends_crowd(positions, at) {
      result.any(patch => patch.first <= at - 3 and at <= patch.last)
    }
  }

  // No warning is a false alarm.
  claim every patch in result {
    ends_crowd(positions, patch.first + 3) and ends_crowd(positions, patch.last)
  }

  // A patch never bridges easy text: each step from one of its words to the next is in a crowd.
  claim every patch in result {
    every at in patch.first..patch.last { is_step_in_crowd(positions, at) }
  }

  // The patches are in order, and no word is in two.
  claim every later in 0..result.size {
    every earlier in 0..later { result[earlier].last < result[later].first }
  }

  claim every patch in result { patch.first + 3 <= patch.last }

  var patches = List<Patch>()
  for last in crowd - 1..positions.size {
    first = last - (crowd - 1)
    if positions[last] - positions[first] >= window { continue }
    if edit patches.last() is some(previous) and previous.last >= first {
      previous.last = last
    } else {
      patches.push(Patch { first, last })
    }
  }

  patches
}
