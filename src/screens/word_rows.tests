import /test/keyboard { down, right }
import ../fixtures { Syllable }
import ../viewing { read_all, strip_of, without_spaces }

test "long words can be read whole, with their counts, wherever they're chosen" {
  (river, road) = (
    "bank (the sloping ground at the side of a river)",
    "bank (the sloping ground at the side of a road)",
  )
  lesson = fixtures.lesson_of(
    ["We like the Geschwindigkeit and the Geschwindigkeit, banks and banks."],
    "Geschwindigkeit,Geschwindigkeit\nbanks,{river}\nbanks,{road}",
    "we,the,like,and",
  )
  for (keys, first, past) in [("3", 0, 80), ("a\r", 58, 80), ("af", 15, 65), ("a 2", 0, 40)] {
    shown = strip_of(lesson, keys, first, past)
    for word in ["Geschwindigkeit", river, road] { expect shown.contains("{word} ×2") }
  }

  for (keys, first, past) in [("a\r{right.repeat(3)}k", 15, 65), ("af\r4", 0, 80)] {
    shown = strip_of(lesson, keys, first, past)
    expect shown.contains(river) and shown.contains(road)
  }
}

// With the most, a word is too tall for any panel.
table Repeats | times: Int {
  once        | 1
  several     | 4
  most        | 60
}

type WordCount = Int where 1 <= it <= 10

test "any word can be read whole at 80 by 24, while it's selected for k, f or x" (
  syllables: [Syllable; 3],
  repeats: Repeats,
  count: WordCount,
  pick: u8,
) {
  set_time_limit(120s)
  stem = syllables[..1 + pick % 3].map(syllable => syllable.text).join("").repeat(repeats.times)
  words = List.filled_by(count, at => "w{stem}{at}")
  form_table = words.map(word => "x,{word}\n").join("") + "y,{words[0]}"
  lesson = fixtures.lesson_of(["y x x"], form_table, "")
  at = pick % count
  (word, uses) = (words[at], if at == 0 { " ×3" } else { " ×2" })
  to_word = down.repeat(at)
  var places: List<(Text, Text)> = [
    ("3{right.repeat(7)}\t{to_word}", word + uses),
    ("a\r\t{to_word}", word + uses),
    ("af{to_word}", word + uses),
    ("a 2\t{to_word}", word + uses),
    ("af\r4\t{down.repeat(count - 1 - at)}", word),
  ]
  if count > 1 { places.push(("a\r{right}{right}k{to_word}", word)) }
  for (keys, expected) in places {
    // Behind the dialog for k, the story's own selection is highlighted too.
    shown = read_all(lesson, keys, frame => ui.highlighted_text(frame).trim_prefix("x×3\n"))
    expect shown.contains(without_spaces(expected))
  }

  // In a story's text, k learns the meaning that's given below the panels.
  below = read_all(
    lesson,
    "a\r{right}",
    frame => frame.text().lines()[..23].join("\n").cut_text("╯\n").1 else "",
  )
  expect below.contains(without_spaces(words[0]))
}
