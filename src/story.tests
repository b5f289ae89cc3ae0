fn names_in(text: Str, form_table: Str = "", name_list: Str = "") -> List<Text> {
  var forms = lexicon.parse(form_table)
  forms.read_names(name_list)
  story = parse("story", text, forms)
  story.names.map(span => Text(span.in_text(story.text)))
}

test "a heading is the title, and isn't part of the text" {
  story = parse("storm", "\n# The Storm \r\n\r\nIt rained.\r\nWe ran.\r\n", lexicon.parse(""))
  expect story.title == "The Storm" and story.text == "It rained.\nWe ran."
}

test "a story with no heading keeps its first line" {
  story = parse("storm", "It rained.\n# Later", lexicon.parse(""))
  expect story.title == "storm" and story.text == "It rained.\n# Later"
}

test "every occurrence but a name's is a word" {
  story = parse("story", "Cats saw Nora, saw 2 cats.", lexicon.parse("cats,cat\nsaw,see\nsaw,saw"))
  expect story.words.map(word => word.meanings.value.join("/"))
    == ["cat", "see/saw", "see/saw", "cat"]
}

test "a capital inside a sentence makes a name, wherever else it appears" {
  expect names_in("Nora ran. We like Nora, Élise and Jean-Luc. NORA!")
    == ["Nora", "Nora", "Élise", "Jean", "Luc", "NORA"]
}

test "a capital that may only begin a sentence or a shout isn't a name" {
  expect names_in("Gulls cried, \"Flee\" - Away: Now\nQuickly. Then I said HELP").is_empty()
}

test "a word isn't taken for a name if the table or the story has it in lower case" {
  expect names_in("der Hund", "Hunde,Hund").is_empty()
  expect names_in("We met Wolf, a wolf.").is_empty()
}

test "a listed name is one wherever it has a capital" {
  expect names_in("Rose picked a rose. Mary-Ann Lee left.", "rose,rise", "Rose\nMary-Ann Lee")
    == ["Rose", "Mary", "Ann", "Lee"]
}
