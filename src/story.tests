test "a heading is the title, and isn't part of the text" {
  story = parse("storm", "\n# The Storm \r\n\r\nIt rained.\r\nWe ran.\r\n")
  expect story.title == "The Storm" and story.text == "It rained.\nWe ran."
}

test "a story with no heading keeps its first line" {
  story = parse("storm", "It rained.\n# Later")
  expect story.title == "storm" and story.text == "It rained.\n# Later"
}
