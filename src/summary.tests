import ./fixtures

fn summary_of(listed: List<Size>) -> Text? {
  texts: List<Text> = [
    "# A\ncat cats owl",
    "# B\nowl owl cat cat",
    "# C\ncat",
    "# D\nowl",
    "# E\nelk",
  ]
  library = fixtures.library_of(texts, "cats,cat", "")
  of_plan(library, Plan.new(library, 95, listed))
}

test "the summary has the whole list in its order, each word once and all that they open" {
  expect summary_of([1, 0])
    == "Reading list\n  B\n  A\n\nStudy list\n  owl ×3\n  cat ×4\n\nThen readable at 95%\n  C\n  D"
}

test "a section with nothing in it is left out" {
  expect summary_of([4]) == "Reading list\n  E"
  expect summary_of([]) is none
}
