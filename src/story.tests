import ./fixtures
import ./viewing { screen_of }

pub fn story_of(text: Str, form_table: Str = "", name_list: Str = "") -> Story {
  lexicon = Lexicon.parse(form_table)
  parse("story", text, lexicon, NameList.parse(name_list, lexicon))
}

pub fn names_in(text: Str, form_table: Str = "", name_list: Str = "") -> List<Text> {
  story = story_of(text, form_table, name_list)
  story.names.map(span => Text(span.in_text(story.text)))
}

test "a story keeps its file's whole name, and without a title is called by the rest of it" {
  story = parse("no. 1.TXT", "It rained.", Lexicon.parse(""), NameList.new())
  expect story.file_name == "no. 1.TXT" and story.title == "no. 1"
}

test "a heading is the title, and isn't part of the text" {
  story = parse(
    "storm",
    "\n# The Storm \r\n\r\nIt rained.\r\nWe ran.\r\n",
    Lexicon.parse(""),
    NameList.new(),
  )
  expect story.title == "The Storm" and story.text == "It rained.\nWe ran."
}

test "a story with no heading keeps its first line" {
  story = parse("storm", "It rained.\n# Later", Lexicon.parse(""), NameList.new())
  expect story.title == "storm" and story.text == "It rained.\n# Later"
}

test "a story whose heading is blank is called by its file's name" {
  story =
    parse("storm", "#{each(" ", " \t", " \u{a0}")}\nIt rained.", Lexicon.parse(""), NameList.new())
  expect story.title == "storm" and story.text == "It rained."
}

test "every occurrence but a name's is a word" {
  story = story_of("Cats saw Nora, saw 2 cats.", "cats,cat\nsaw,see\nsaw,saw")
  expect story.words.map(word => word.meanings.value.join("/"))
    == ["cat", "see/saw", "see/saw", "cat"]
}

test "a capital inside a sentence makes a name, wherever else it appears" {
  expect names_in("Nora ran. We like Nora, Élise and Jean-Luc. NORA!")
    == ["Nora", "Nora", "Élise", "Jean", "Luc", "NORA"]
}

test "German nouns that the table leaves out pass for names" {
  text = "Der Fischer flickt das Netz im Hafen."
  lesson = fixtures.lesson_of([text], "", "in,came,der,das,im,flickt")
  expect screen_of(lesson, "a").contains("000 4 0 100.0%")
}

test "a word isn't taken for a name if the table or the story has it in lower case" {
  expect names_in("der Hund", "Hunde,Hund").is_empty()
  expect names_in("We met Wolf, a wolf.").is_empty()
}

test "a listed name is one wherever it has a capital" {
  expect names_in("Rose picked a rose. Mary-Ann Lee left.", "rose,rise", "Rose\nMary-Ann Lee")
    == ["Rose", "Mary", "Ann", "Lee"]
}

test "a listed name's other form counts, unless it's listed too" {
  (name_list, row) = each(("Nora", "000 3 1 66.6%"), ("Nora,Nora'll", "000 2 0 100.0%"))
  lesson = fixtures.lesson_of(["Nora'll go. Nora came."], "", "go,came", name_list)
  expect screen_of(lesson, "a").contains(row)
}

test "the table's word isn't taken for a name when it has 's" {
  expect names_in("We like Wolf's den.", "wolves,wolf").is_empty()
}

test "a form that the table lists whole is a word of its own" {
  expect names_in("We met Let. Let's go, let’s.", "let's,let us", each("", "Let")) == ["Let"]
  expect names_in("Let's go.", "let's,let us", "Let's") == ["Let's"]
}

test "only 's makes a possessive, wherever the name is in a compound" {
  expect names_in("We met Jean-Luc's d'Anna’s\u{200e}. Luc'd go. Luc'ss. Luc. Anna.", "d',de")
    == ["Jean", "Luc's", "Anna’s\u{200e}", "Luc", "Anna"]
}

table Noun | text: Text {
  tom      | "Tom"
  elise    | "Élise"
  obrien   | "O'Brien"
}

type Casing = capitalized | lower | upper

table Ending | text: Text {
  bare       | ""
  straight   | "'s"
  curly      | "’s"
  shouted    | "'S"
}

data Mention { noun: Noun, casing: Casing, ending: Ending, begins_sentence: Bool }

fn Mention.text(self) -> Text {
  spelling = match @casing {
    :capitalized => @noun.text
    :lower => unicode.lower(@noun.text)
    :upper => unicode.upper(@noun.text)
  }

  spelling + @ending.text
}

// This model of the rule never looks at an ending.
fn is_name(mention: Mention, story: [Mention], in_table: Noun?, listed: Noun?) -> Bool {
  same = story.filter(other => other.noun == mention.noun)
  is_likely = in_table != mention.noun
    and same.any(other => other.casing is :capitalized and not other.begins_sentence)
    and same.all(other => other.casing is not :lower)
  mention.casing is not :lower and (listed == mention.noun or is_likely)
}

test "'s makes no difference to what's a name, in a story or in the list of names" (
  mentions: List<Mention>,
  in_table: Noun?,
  listed: Noun?,
) {
  text = mentions
    .map(mention => "{if mention.begins_sentence { "So." } else { "So" }} {mention.text()}.")
    .join(" ")
  form_table = in_table.map(noun => "{noun.text},{noun.text}") else ""
  ending = each(Ending.all)
  name_list = listed.map(noun => noun.text + ending.text) else ""
  names = mentions.filter(mention => is_name(mention, mentions, in_table, listed))
  expect names_in(text, form_table, name_list) == names.map(mention => mention.text())
}

test "no listed beginning or other form takes a part of a name's possessive" {
  (noun, ending) = (each(Noun.all), each(Ending.straight, :curly, :shouted))
  form = each("{noun.text}'", "'{noun.text}", "s", "s'", "'s'")
  name = noun.text + ending.text
  expect names_in("We like {name} dog.", "{form},x", each("", noun.text)) == [name]
}

test "a listed name with a hyphen is set aside, whether or not the table has it whole" {
  text = each("Saint-Ange", "Saint-Ange's", "d'Saint-Ange", "d'Saint-Ange's")
  is_in_table = each(false, true)
  form_table = "d',de\n's,'s\n" + if is_in_table { "saint-ange,saint-ange" } else { "" }
  expect names_in(text, form_table, "Saint-Ange").join("-") == "Saint-Ange"

  // As a part of a longer name, it's one on its own only if the table doesn't have it.
  expect names_in(text, form_table, "Mary Saint-Ange's").join("-")
    == if is_in_table { "" } else { "Saint-Ange" }
}

test "a listed name is set aside in any script, wherever its capitals are" {
  name =
    each("Tom", "Иван", "d'Arc", "eBay", "राम", "小明", "さくら", "민수", "سارة", "דוד", "ნინო")
  spelling = name + each(Ending.all).text
  text = "{spelling} ran. So {spelling} ran."
  expect names_in(text, each("", "d',de", "{name},x"), name) == [spelling, spelling]
  expect names_in(text.replace("So ", "So. ")).is_empty()
}

test "a listed name is a word where it's in lower case" {
  name = each("Tom", "Иван", "d'Arc", "eBay", "Straße")
  expect names_in("So {unicode.lower(name)} ran.", "", name).is_empty()
}

test "whatever is around or between its parts, a name that's written as it's listed is set aside" (
  parts: List<(Noun, u8)>,
) {
  marks = [
    " ",
    "-",
    ".",
    "'",
    "’",
    "·",
    "・",
    "\u{2011}",
    "–",
    "/",
    "(",
    ")",
    "_",
    "\u{200b}",
    "' ",
  ]
  name = parts.map(((noun, mark)) => noun.text + marks[mark % marks.size]).join("")
  expect story_of(name, "", name).words.is_empty()
}

test "an ending after an apostrophe never makes a name of a word that isn't one" {
  (word, is_one) = each(("I", false), ("OK", false), ("Dad", false), ("Tom", true), ("O'Day", true))
  ending = each("", "'s", "'m", "'ll", "'d've", "'étais").replace("'", each("'", "’"))
  spelling = word + ending
  expect names_in("So {spelling} ran.", "dads,dad\ndays,day")
    == if is_one { [spelling] } else { [] }
}

test "a listed name is set aside before a full stop, even if the table has it with one" {
  expect names_in("Jan ran. We like Jan.", "jan.,January", "Jan") == ["Jan", "Jan."]
}

test "a listed name isn't set aside where it's a part of a listed form" {
  expect names_in("Jack-o'-lantern, Jack", "jack-o'-lantern,x", "Jack") == ["Jack"]
}

type Part = red | van | lee

table Joint | text: Text   | mark: Text {
  space     | " "          | ""
  line      | " \n "       | ""
  hyphen    | "-"          | "-"
  no_break  | "\u{2011}\n" | "-"
  stop      | "."          | "."
  initial   | ". "         | "."
}

// A word and what comes before it.
data Link { joint: Joint, part: Part, has_capital: Bool }

fn Link.word(self) -> Text {
  name = @part.name
  if @has_capital { name[..1].upper_ascii() + name[1..] } else { name }
}

fn spell(links: [Link]) -> Text {
  links[0].word() + links[1..].map(link => link.joint.text + link.word()).join("")
}

// This model compares the links that the story and the names were written from, and not their text.
fn model_is_name(at: Size, story: [Link], names: [List<Link>], in_table: [Part]) -> Bool {
  for name in names {
    for start in max(at + 1 - name.size, 0)..=min(at, story.size - name.size) {
      there = story[start..start + name.size]
      is_whole = there.map(link => link.part) == name.map(link => link.part)
        and there[1..].map(link => link.joint.mark) == name[1..].map(link => link.joint.mark)
      if is_whole and there.any(link => link.has_capital) { return true }
    }
  }

  story[at].has_capital
    and not in_table.has(story[at].part)
    and names.any(name => name.any(link => link.part == story[at].part))
}

test "a listed name is set aside where it's whole, and a part elsewhere only if it isn't a word" (
  links: List<Link>,
  cuts: List<(u8, u8)>,
  in_table: List<Part>,
) {
  // The story has each word in lower case, so only the list can make a name.
  story = Part.all.map(part => Link { joint: :space, part, has_capital: false }) + links

  // The names are cut from the story, so that they often stand whole, and overlap.
  names = cuts.first_items(3)
    .map(((start, size)) => copy story[start % story.size..].first_items(1 + size % 4))
  form_table = in_table.map(part => "{part.name},x").join("\n")
  name_list = names.map(name => spell(name).replace("\n", "")).join("\n")
  var expected = List<Text>()
  for at, link in story {
    if model_is_name(at, story, names, in_table) { expected.push(link.word()) }
  }

  expect names_in(spell(story), form_table, name_list) == expected
}

test "whatever the table lists, nothing of a name counts where it's whole, and no other word is lost" (
  picks: List<u8>,
  cuts: List<(u8, u8)>,
) {
  signs = ["d", "s", "Éa", "'", "’", "-", ".", "·", " ", "(", "7"]
  name = picks.map(pick => Text(signs[pick % signs.size])) + [" van-Lee"]
  cut_forms =
    cuts.map(((start, size)) => name[start % name.size..].first_items(1 + size % 5).join(""))
  form_table = ["van", "lee", each("lee", "lee.", "lee'", "lee's", "van-lee")].map(
    form => Text(form)
  ) + cut_forms.filter(form => not form.is_blank())
  lexicon = Lexicon.parse(form_table.map(form => "{form},x").join("\n"))
  name_list = NameList.parse(name.join(""), lexicon)

  text = "Van, {name.join("")}{each("", ".", "'", "'s")}, Lee"
  counted = parse("story", text, lexicon, name_list).words.map(word => word.span.in_text(text))
  has_ending = text.ends_with("'s, Lee") and lexicon.has("'s")
  expect counted.filter(word => not has_ending or word != "'s") == ["Van", "Lee"]
}

test "a whole name takes its 's, unless the table lists that or the whole form" {
  expect names_in("van Gogh’s", each("van,x", "gogh's,x"), "van Gogh") == ["van", "Gogh’s"]
  expect names_in("van Gogh's", "'s,x", "van Gogh") == ["van", "Gogh"]
  expect names_in("al-Rashid's", "al-rashid's,x", "al-Rashid").is_empty()
  expect names_in("van Lee Jr.'s", "", "van Lee Jr.") == ["van", "Lee", "Jr", "s"]
}

test "a name that's listed with 's is whole with it, and also without" {
  expect names_in("St. Mary's, St. Mary", "'s,x\nst.,x\nmary,x", "St. Mary's")
    == ["St.", "Mary", "'s", "St.", "Mary"]
}

test "a number in a name has to be there too" {
  expect names_in("Apollo 11, Apollo 112, Apollo", "apollo,x", "Apollo 11") == ["Apollo"]
}

test "a name isn't whole if its first or last word is part of a longer one" {
  (text, name) = each(
    ("Little red-haired girl", "Little Red"),
    ("Little red'll go", "Little Red"),
    ("6 p.m. Little girl", "M. Little"),
    ("Little d'Arc", "Little D."),
    ("I'm Little", "M Little"),
  )
  form_table = "little,x\nred-haired,x\np.m.,x\nd',x\narc,x\n'm,x"
  expect names_in(text, form_table, name).is_empty()
}
