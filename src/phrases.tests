fn found_in(text: Str, listed: [Str]) -> List<Text> {
  var phrases = Phrases.new()
  for phrase in listed { phrases.add(phrase) }
  phrases.find_all(text, may_have_spaces: true).map(span => Text(span.in_text(text)))
}

test "every occurrence is found, from the left and with the longest first" {
  expect found_in("The U.S.A. won", ["U.S.", "s.a", "u.s.a."]) == ["U.S.A.", "U.S.", "S.A"]
}

test "a phrase never begins or ends inside a run of letters, or inside a number" {
  expect found_in("up.m. p.mm 15-a b-12 b-1", ["p.m", "5-a", "b-1"]) == ["b-1"]
  expect found_in("e\u{301}p.m p.m\u{301} p.m2 6p.m", ["p.m"]) == ["p.m"]
}

test "spaces only keep letters apart, and the other punctuation has to be the same" {
  expect found_in("J. R.\n\u{200b}Lee, JR Lee, J-R Lee", ["J.R. Lee"]) == ["J. R.\n\u{200b}Lee"]
  expect found_in("vanGogh", ["van Gogh"]).is_empty()
}

test "case, invisible characters and the kind of apostrophe or hyphen don't matter" {
  text = "JACK\u{2011}O’-\u{ad}LAN\u{ad}TERN"
  expect found_in(text, ["jack-o'-lantern"]) == [text]
}
