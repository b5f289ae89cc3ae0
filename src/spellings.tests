test "every letter that has a small form matches that" {
  for code in 0..0x20000 {
    letter = Char.of(u32(code)) else continue
    small = unicode.lower_char(letter)
    if small != letter { expect key("{letter}a") == key("{small}a") }
  }
}

test "a key is its own key, even with more dots on an i than it needs" {
  spelling = each("İ\u{307}", "i\u{307}\u{307}", "i\u{345}\u{307}", "ΟΔΟΣ", "ẞ")
  expect key(key(spelling)) == key(spelling)
}
