test "four unfamiliar words within ten are a patch, and within eleven they aren't" {
  expect find([0, 3, 6, 9]) == [Patch { first: 0, last: 3 }]
  expect find([0, 3, 6, 10]).is_empty()
  expect find([0, 1, 2]).is_empty() and find([]).is_empty()
}

test "crowds that overlap are one patch, and others are apart" {
  expect find([0, 2, 4, 6, 11, 40, 70, 71, 72, 73])
    == [Patch { first: 0, last: 4 }, Patch { first: 6, last: 9 }]
}

test "a word is in one patch if some ten words around it are crowded, and else in none" (
  is_new: List<Bool>,
) {
  var positions = List<Size>()
  for position, flag in is_new {
    if flag { positions.push(position) }
  }

  patches = find(positions)
  for at, position in positions {
    var is_crowded = false
    for start in position - 9..=position {
      if positions.count(other => start <= other < start + 10) >= 4 { is_crowded = true }
    }

    expect patches.count(patch => patch.first <= at <= patch.last) == if is_crowded { 1 } else { 0 }
  }
}
