import ./fixtures { Headword, Token }

fn titles(library: Library, ids: [Size]) -> List<Text> {
  ids.map(id => library.books[id].story.title).sorted()
}

fn id_of(library: Library, title: Str) -> Size {
  library.books.find_where(book => book.story.title == title) else panic("no story is {title}")
}

fn plan_for(library: Library, listed: [Str]) -> Plan {
  Plan.new(library, 95, listed.map(title => id_of(library, title)))
}

test "a story's repeated words open other stories, and its single ones don't" {
  library = fixtures.library_of(["# A\ncat cats owl", "# B\ncat", "# C\nowl"], "cats,cat", "")
  plan = plan_for(library, ["A"])
  expect plan.study_list() == ["cat"] and titles(library, plan.opened) == ["B"]
}

test "a word that two stories use once each is repeated, while both are listed" {
  library = fixtures.library_of(["# A\nowl", "# B\nowls"], "owls,owl", "")
  expect plan_for(library, ["A", "B"]).study_list() == ["owl"]
  expect plan_for(library, [each("A", "B")]).study.is_empty()
}

test "a word's place on the study list is its first use, and not where it came to be repeated" {
  library = fixtures.library_of(["# A\nowl cat cat", "# B\nelk elk owl"], "", "")
  expect plan_for(library, ["A", "B"]).study_list() == ["owl", "cat", "elk"]
  expect plan_for(library, ["B", "A"]).study_list() == ["elk", "owl", "cat"]
}

test "two stories can open a third that neither opens alone" {
  library = fixtures.library_of(["# A\ncat cat x", "# B\nowl owl x", "# C\ncat owl"], "", "")
  plan = plan_for(library, ["A"])
  expect plan.opened.is_empty()
  expect titles(library, plan.contribution(library, id_of(library, "B")).opened) == ["C"]
}

test "removing a story keeps the words that another repeats" {
  library = fixtures.library_of(["# A\ncat cat owl owl", "# B\nowl owl"], "", "")
  plan = plan_for(library, ["A", "B"])
  expect plan.study_list() == ["cat", "owl"]
  expect plan.contribution(library, id_of(library, "A")).words.keys() == ["cat"]
  expect plan.toggled(library, id_of(library, "A")).study_list() == ["owl"]
}

// The model below works on the tokens that the stories were written from, and not on their text.
fn model_study(stories: [List<Token>], listed: [Size], known: [Text]) -> List<(Text, Int)> {
  tokens = listed.flat_map(at => stories[at])
  var words = List<Text>()
  for token in Set.of(tokens) {
    for word in token.meanings { words.push_unique(word) }
  }

  words
    .map(word => (word, tokens.count(token => token.meanings.has(word))))
    .filter(((word, uses)) => uses > 1 and not known.has(word))
}

fn model_is_readable(tokens: [Token], known: [Text], comfort: Int) -> Bool {
  words = [Token.the] + tokens.filter(token => token is not :nora)
  100 * words.count(token => token.meanings.all(word => known.has(word))) >= comfort * words.size
}

fn model_opened(stories: [List<Token>], listed: [Size], known: [Text], comfort: Int) -> List<Text> {
  afterward = known + model_study(stories, listed, known).map(((word, _)) => word)
  var opened = List<Text>()
  for at, tokens in stories {
    if not listed.has(at)
        and not model_is_readable(tokens, known, comfort)
        and model_is_readable(tokens, afterward, comfort) {
      opened.push("{at}")
    }
  }

  opened.sorted()
}

test "any adding and removing agrees with a model" (
  stories: [List<Token>; 5],
  headwords: List<Headword>,
  comfort: Comfort,
  toggles: List<u8>,
) {
  library = fixtures.tiny_library(stories, headwords)
  known = ["the"] + headwords.map(word => word.text)
  var plan = Plan.new(library, comfort, []), listed = List<Size>()
  for toggle in toggles {
    at = toggle % stories.size
    without = listed.filter(other => other != at)
    contribution = plan.contribution(library, id_of(library, "{at}"))
    with_story = if listed.has(at) { copy listed } else { without + [at] }
    others = model_study(stories, without, known).map(((word, _)) => word)
    expect contribution.words.map((word, uses) => (Text(word), uses))
      == model_study(stories, with_story, known).filter(((word, _)) => not others.has(word))
    already_opened = model_opened(stories, without, known, comfort)
    expect titles(library, contribution.opened)
      == model_opened(stories, without + [at], known, comfort)
        .filter(title => not already_opened.has(title))

    listed = if listed.has(at) { without } else { without + [at] }
    plan = plan.toggled(library, id_of(library, "{at}"))
    expect plan.study_list().map(word => (word, plan.uses[word]))
      == model_study(stories, listed, known)
    for word in plan.study {
      users = listed.filter(other => stories[other].any(token => token.meanings.has(word)))
      expect plan.sources(library, word) == users.map(other => id_of(library, "{other}"))
    }

    expect titles(library, plan.opened) == model_opened(stories, listed, known, comfort)
  }
}

test "a read story isn't opened" {
  library = fixtures.library_of(["# A\ncat cat", "# B\ncat", "# C\ncat"], "", "")
    .with_read_files(Set.of(["001.txt"]))
  expect titles(library, plan_for(library, ["A"]).opened) == ["C"]
}
