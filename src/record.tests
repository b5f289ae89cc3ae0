const sample = "almost-read record\nlisted c.txt\nlisted my story.txt\nread a.txt\nlearned net\nlearned bat (animal)\n"

test "a record is a line for each story and word, with the oldest first" {
  record = parse(sample)
  expect record.listed.keys() == ["c.txt", "my story.txt"] and record.read_files.keys() == ["a.txt"]
  expect record.learned.keys() == ["net", "bat (animal)"] and record.text() == sample
}

test "an empty file is a fresh record" {
  expect parse(each("", "\n", " \r\n", "\u{feff}", heading)) == Record.new()
}

test "an editor's line endings, byte-order mark and spacing don't matter" {
  edited = sample.replace("\n", each("\r\n", "\r", " \n\n")).replace("read a", "  read  a")
  expect parse("\u{feff}{edited.trim()}").text() == sample
}

test "a damaged record is refused, with the line's number" {
  (line, damage) = each(
    ("learnt owl", Damage.not_an_entry),
    ("learned", Damage.not_an_entry),
    ("learned \"owl", Damage.not_an_entry),
    ("learned ow\0\0", Damage.not_an_entry),
    ("# a comment, which saving would lose", Damage.not_an_entry),
    ("learned net", Damage.repeated),
    ("listed c.txt", Damage.repeated),
    ("listed a.txt", Damage.repeated),
    ("read c.txt", Damage.repeated),
  )
  expect parse("{sample}\n{line}\n") fails Damaged { line_number: 8, damage: found }
    and found == damage
}

test "a line that isn't UTF-8 is damage too" {
  expect parse(concat([sample, "learned caf", [0xe9]])) fails Damaged {
    line_number: 7,
    damage: :not_utf8,
  }
}

test "a story or a list never passes for a record" {
  expect parse(each("We like nets.", "# Nets", "we,the", "read a.txt\nlearned net")) fails Damaged {
    line_number: 1,
    damage: :no_heading,
  }
}

fn expect_round_trip(listed: [Text], read_files: [Text], learned: [Text]) {
  record = Record {
    listed: Set.of(listed),
    read_files: Set.of(read_files).difference(Set.of(listed)),
    learned: Set.of(learned),
  }

  back = parse(record.text())
  expect back.listed.keys() == record.listed.keys()
    and back.read_files.keys() == record.read_files.keys()
  expect back.learned.keys() == record.learned.keys()
}

test "odd names and words are read back just as they were" {
  odd: Text = each(
    "",
    " a.txt",
    "a\nread b.txt",
    "a\rb",
    "\"a\".txt",
    "a\\n",
    "a\u{a0}",
    "\u{2028}",
    "a\u{202e}b",
    "\u{feff}a",
  )
  expect_round_trip([odd], ["{odd}.txt"], [odd])
}

test "any record is read back just as it was" (
  listed: List<Text>,
  read_files: List<Text>,
  learned: List<Text>,
) {
  expect_round_trip(listed, read_files, learned)
}

test "any text is refused or read, and never causes a panic" (line: List<u8>) {
  _ = parse(concat([sample, "learned ", line])) catch e {
    expect e.line_number >= 7
    return
  }
}
