pub fn story_of(text: Str, form_table: Str = "", name_list: Str = "") -> Story {
  lexicon = Lexicon.parse(form_table)
  parse("story", text, lexicon, NameList.parse(name_list, lexicon))
}

test "a story keeps its file's whole name, and without a title is called by the rest of it" {
  story = parse("no. 1.TXT", "It rained.", Lexicon.parse(""), NameList.new())
  expect story.file_name == "no. 1.TXT" and story.title == "no. 1"
}

test "a heading is the title, and isn't part of the text" {
  story = parse(
    "storm",
    "\n# The Storm \r\n\r\nIt rained.\r\nWe ran.\r\n",
    Lexicon.parse(""),
    NameList.new(),
  )
  expect story.title == "The Storm" and story.text == "It rained.\nWe ran."
}

test "a story with no heading keeps its first line" {
  story = parse("storm", "It rained.\n# Later", Lexicon.parse(""), NameList.new())
  expect story.title == "storm" and story.text == "It rained.\n# Later"
}

test "a story whose heading is blank is called by its file's name" {
  story =
    parse("storm", "#{each(" ", " \t", " \u{a0}")}\nIt rained.", Lexicon.parse(""), NameList.new())
  expect story.title == "storm" and story.text == "It rained."
}

test "every occurrence but a name's is a word" {
  story = story_of("Cats saw Nora, saw 2 cats.", "cats,cat\nsaw,see\nsaw,saw")
  expect story.words.map(word => word.meanings.value.join("/"))
    == ["cat", "see/saw", "see/saw", "cat"]
}
