// The tests of the middle of a sentence are in sentences.tests.
import ./coverage { Coverage }
import ./fixtures { counts }
import ./key_words
import ./plan { Plan }
import ./story { story_of }
import ./viewing { screen_of }

pub fn names_in(text: Str, form_table: Str = "", name_list: Str = "") -> List<Text> {
  parsed = story_of(text, form_table, name_list)
  parsed.names.map(span => Text(span.in_text(parsed.text)))
}

pub fn name_keys_from(name_list: Str) -> Set<Text> {
  NameList.parse(name_list, Lexicon.parse("")).name_keys
}

table Noun | text: Text {
  tom      | "Tom"
  elise    | "Élise"
  obrien   | "O'Brien"
}

type Casing = capitalized | lower | upper

table Ending | text: Text {
  bare       | ""
  straight   | "'s"
  curly      | "’s"
  shouted    | "'S"
}

// Names that the story shows

test "a capital inside a sentence makes a name, wherever else it appears" {
  expect names_in("Nora ran. We like Nora, Élise and Jean-Luc. NORA!")
    == ["Nora", "Nora", "Élise", "Jean", "Luc", "NORA"]
}

test "a word isn't taken for a name if the table or the story has it in lower case" {
  expect names_in("der Hund", "Hunde,Hund").is_empty()
  expect names_in("We met Wolf, a wolf.").is_empty()
}

test "German nouns that the table leaves out pass for names" {
  text = "Der Fischer flickt das Netz im Hafen."
  lesson = fixtures.lesson_of([text], "", "in,came,der,das,im,flickt")
  expect screen_of(lesson, "a").contains("000 4 0 100.0%")
}

test "an ending after an apostrophe never makes a name of a word that isn't one" {
  (word, is_one) = each(("I", false), ("OK", false), ("Dad", false), ("Tom", true), ("O'Day", true))
  ending = each("", "'s", "'m", "'ll", "'d've", "'étais").replace("'", each("'", "’"))
  spelling = word + ending
  expect names_in("So {spelling} ran.", "dads,dad\ndays,day")
    == if is_one { [spelling] } else { [] }
}

test "I'm and I'll are words to learn, and not names" {
  text = "Now I'm here and I’ll stay, and I'm here."
  expect counts(text, "now, here, and, stay, I") == (9, 666, "i'm ×2, i'll ×1")
}

test "a name never counts, and is never offered for study" {
  (first, second) = (each("Tom", "Tom's", "Tom’s"), each("Tom", "Tom's", "Tom’s"))
  (opening, names) = each(("We like", ""), ("We like.", "Tom"), ("We like.", "Tom's"))
  text = "{opening} {first}. {second} owl. {second} owl."
  library = fixtures.library_of([text], "", "we, like", names)
  expect library.books[0].coverage == Coverage { familiar: 2, total: 4 }
  expect Plan.new(library, 100, [0]).study_list() == ["owl"]
  expect key_words.find(library, Plan.new(library, 100, []), 10).words == ["owl"]
}

// Names with 's

test "a name's possessive isn't a word to learn" {
  text = "Tom has a dog. Tom's dog is big. We like Tom. Tom’s dog is a big dog."
  expect counts(text, "has, a, dog, is, big, we, like") == (13, 1000, "")
}

test "a listed name's possessive isn't a word to learn" {
  expect counts("Anna's dog is big.", "dog, is, big", names: "Anna") == (3, 1000, "")
}

test "a possessive can show that a word is a name" {
  expect counts("We like Tom's dog. Tom is big.", "we, like, dog, is, big") == (5, 1000, "")
}

test "a possessive isn't a name if the story has its word in lower case" {
  expect counts("We like Wolf's den. A wolf is big.", "we, like, den, a, is, big")
    == (8, 750, "wolf's ×1, wolf ×1")
}

test "a listed 's is split off a name, and counted" {
  expect counts("We like Tom. Tom's dog is big.", "we, like, dog, is, big", "'s,'s")
    == (6, 833, "'s ×1")
}

test "a name's possessive isn't split by a form that ends with an apostrophe" {
  text = "We like Lil. Lil's dog is lil'."
  known = "we, like, dog, is, little"
  expect counts(text, known, "lil',little") == (5, 1000, "")
  expect counts(text, known, "lil',little\n's,'s") == (6, 833, "'s ×1")
}

test "the table's word isn't taken for a name when it has 's" {
  expect names_in("We like Wolf's den.", "wolves,wolf").is_empty()
}

test "a form that the table lists whole is a word of its own" {
  expect names_in("We met Let. Let's go, let’s.", "let's,let us", each("", "Let")) == ["Let"]
  expect names_in("Let's go.", "let's,let us", "Let's") == ["Let's"]
}

test "only 's makes a possessive, wherever the name is in a compound" {
  expect names_in("We met Jean-Luc's d'Anna’s\u{200e}. Luc'd go. Luc'ss. Luc. Anna.", "d',de")
    == ["Jean", "Luc's", "Anna’s\u{200e}", "Luc", "Anna"]
}

data Mention { noun: Noun, casing: Casing, ending: Ending, begins_sentence: Bool }

fn Mention.text(self) -> Text {
  spelling = match @casing {
    :capitalized => @noun.text
    :lower => unicode.lower(@noun.text)
    :upper => unicode.upper(@noun.text)
  }

  spelling + @ending.text
}

// This model of the rule never looks at an ending.
fn is_name(mention: Mention, story: [Mention], in_table: Noun?, listed: Noun?) -> Bool {
  same = story.filter(other => other.noun == mention.noun)
  is_likely = in_table != mention.noun
    and same.any(other => other.casing is :capitalized and not other.begins_sentence)
    and same.all(other => other.casing is not :lower)
  mention.casing is not :lower and (listed == mention.noun or is_likely)
}

test "'s makes no difference to what's a name, in a story or in the list of names" (
  mentions: List<Mention>,
  in_table: Noun?,
  listed: Noun?,
) {
  text = mentions
    .map(mention => "{if mention.begins_sentence { "So." } else { "So" }} {mention.text()}.")
    .join(" ")
  form_table = in_table.map(noun => "{noun.text},{noun.text}") else ""
  ending = each(Ending.all)
  name_list = listed.map(noun => noun.text + ending.text) else ""
  names = mentions.filter(mention => is_name(mention, mentions, in_table, listed))
  expect names_in(text, form_table, name_list) == names.map(mention => mention.text())
}

test "no listed beginning or other form takes a part of a name's possessive" {
  (noun, ending) = (each(Noun.all), each(Ending.straight, :curly, :shouted))
  form = each("{noun.text}'", "'{noun.text}", "s", "s'", "'s'")
  name = noun.text + ending.text
  expect names_in("We like {name} dog.", "{form},x", each("", noun.text)) == [name]
}

// Listed names

test "a listed name is one wherever it has a capital" {
  expect names_in("Rose picked a rose. Mary-Ann Lee left.", "rose,rise", "Rose\nMary-Ann Lee")
    == ["Rose", "Mary", "Ann", "Lee"]
}

test "a listed name is a word where it's in lower case" {
  name = each("Tom", "Иван", "d'Arc", "eBay", "Straße")
  expect names_in("So {unicode.lower(name)} ran.", "", name).is_empty()
}

test "a listed name's other form counts, unless it's listed too" {
  (name_list, row) = each(("Nora", "000 3 1 66.6%"), ("Nora,Nora'll", "000 2 0 100.0%"))
  lesson = fixtures.lesson_of(["Nora'll go. Nora came."], "", "go,came", name_list)
  expect screen_of(lesson, "a").contains(row)
}

test "a listed name is set aside in any script, wherever its capitals are" {
  name =
    each("Tom", "Иван", "d'Arc", "eBay", "राम", "小明", "さくら", "민수", "سارة", "דוד", "ნინო")
  spelling = name + each(Ending.all).text
  text = "{spelling} ran. So {spelling} ran."
  expect names_in(text, each("", "d',de", "{name},x"), name) == [spelling, spelling]
  expect names_in(text.replace("So ", "So. ")).is_empty()
}

test "a listed name is set aside in a script that has no capitals" {
  expect counts("राम घर गया। राम खुश है।", "घर, गया, खुश, है", names: "राम") == (4, 1000, "")
}

test "a listed name is set aside when its capital isn't its first letter" {
  text = "We met d'Artagnan, and d'Artagnan ran."
  expect counts(text, "we, met, and, ran", each("", "d',de"), "d'Artagnan") == (4, 1000, "")
}

test "a listed name isn't split by a listed beginning or ending" {
  (name, ending) = (each("O'Brien", "D’Artagnan", "Ra'id", "O'Neil-Day"), each("", "'s"))
  text = "{name}{ending} dog. {name}{ending} dog."
  form_table = "o',of\nd',de\n'id,x"
  expect counts(text, "dog", form_table, name) == (2, 1000, "")
  expect counts(text, "dog, 's", form_table, name) == (if ending == "" { 2 } else { 4 }, 1000, "")
}

test "a listed name with a full stop is set aside" {
  text = "Dr. Watson ran. Dr. Watson ran. J.R. Hartley ran."
  expect counts(text, "ran", names: "Dr. Watson\nJ.R. Hartley") == (3, 1000, "")
}

test "a listed name is set aside before a full stop, even if the table has it with one" {
  expect names_in("Jan ran. We like Jan.", "jan.,January", "Jan") == ["Jan", "Jan."]
}

test "a listed name isn't set aside where it's a part of a listed form" {
  expect names_in("Jack-o'-lantern, Jack", "jack-o'-lantern,x", "Jack") == ["Jack"]
}

// Listed names of several words

test "a listed name is set aside whatever punctuation it has" {
  name = each("哈利·波特", "Mary\u{2011}Ann", "Robert (Bob)", "James'")
  expect counts("{name} ran. {name} ran.", "ran", names: name) == (2, 1000, "")
}

test "the table's words in a listed name count where the name isn't whole" {
  text = "We like Little Red Riding Hood. Little cat is big. Red dog is big. Hood is big."
  known = "we, like, cat, dog, is, big"
  expect counts(text, known, "little,little\nred,red", "Little Red Riding Hood")
    == (12, 833, "little ×1, red ×1")
}

test "a listed name's parts in lower case are set aside with it, and only with it" {
  text = "We like van Gogh's van. The van is in The Hague. We like al-Rashid."
  expect counts(text, "we, like, the, is, in", "van,van", "van Gogh\nal-Rashid\nThe Hague")
    == (9, 777, "van ×2")
}

test "a known word that's a part of a listed name is set aside alone only if it's listed alone too" {
  text = "Rose Lee ran. Rose ran. Lee ran."
  expect counts(text, "rose, ran", names: "Rose Lee") == (4, 1000, "")
  expect counts(text, "rose, ran", names: "Rose Lee, Rose") == (3, 1000, "")
}

test "a listed name with a hyphen is set aside, whether or not the table has it whole" {
  text = each("Saint-Ange", "Saint-Ange's", "d'Saint-Ange", "d'Saint-Ange's")
  is_in_table = each(false, true)
  form_table = "d',de\n's,'s\n" + if is_in_table { "saint-ange,saint-ange" } else { "" }
  expect names_in(text, form_table, "Saint-Ange").join("-") == "Saint-Ange"

  // As a part of a longer name, it's one on its own only if the table doesn't have it.
  expect names_in(text, form_table, "Mary Saint-Ange's").join("-")
    == if is_in_table { "" } else { "Saint-Ange" }
}

test "whatever is around or between its parts, a name that's written as it's listed is set aside" (
  parts: List<(Noun, u8)>,
) {
  marks = [
    " ",
    "-",
    ".",
    "'",
    "’",
    "·",
    "・",
    "\u{2011}",
    "–",
    "/",
    "(",
    ")",
    "_",
    "\u{200b}",
    "' ",
  ]
  name = parts.map(((noun, mark)) => noun.text + marks[mark % marks.size]).join("")
  expect story_of(name, "", name).words.is_empty()
}

type Part = red | van | lee

table Joint | text: Text   | mark: Text {
  space     | " "          | ""
  line      | " \n "       | ""
  hyphen    | "-"          | "-"
  no_break  | "\u{2011}\n" | "-"
  stop      | "."          | "."
  initial   | ". "         | "."
}

// A word and what comes before it.
data Link { joint: Joint, part: Part, has_capital: Bool }

fn Link.word(self) -> Text {
  name = @part.name
  if @has_capital { name[..1].upper_ascii() + name[1..] } else { name }
}

fn spell(links: [Link]) -> Text {
  links[0].word() + links[1..].map(link => link.joint.text + link.word()).join("")
}

// This model compares the links that the story and the names were written from, and not their text.
fn model_is_name(at: Size, story: [Link], names: [List<Link>], in_table: [Part]) -> Bool {
  for name in names {
    for start in max(at + 1 - name.size, 0)..=min(at, story.size - name.size) {
      there = story[start..start + name.size]
      is_whole = there.map(link => link.part) == name.map(link => link.part)
        and there[1..].map(link => link.joint.mark) == name[1..].map(link => link.joint.mark)
      if is_whole and there.any(link => link.has_capital) { return true }
    }
  }

  story[at].has_capital
    and not in_table.has(story[at].part)
    and names.any(name => name.any(link => link.part == story[at].part))
}

test "a listed name is set aside where it's whole, and a part elsewhere only if it isn't a word" (
  links: List<Link>,
  cuts: List<(u8, u8)>,
  in_table: List<Part>,
) {
  // The story has each word in lower case, so only the list can make a name.
  story = Part.all.map(part => Link { joint: :space, part, has_capital: false }) + links

  // The names are cut from the story, so that they often stand whole, and overlap.
  names = cuts.first_items(3)
    .map(((start, size)) => copy story[start % story.size..].first_items(1 + size % 4))
  form_table = in_table.map(part => "{part.name},x").join("\n")
  name_list = names.map(name => spell(name).replace("\n", "")).join("\n")
  var expected = List<Text>()
  for at, link in story {
    if model_is_name(at, story, names, in_table) { expected.push(link.word()) }
  }

  expect names_in(spell(story), form_table, name_list) == expected
}

test "whatever the table lists, nothing of a name counts where it's whole, and no other word is lost" (
  picks: List<u8>,
  cuts: List<(u8, u8)>,
) {
  signs = ["d", "s", "Éa", "'", "’", "-", ".", "·", " ", "(", "7"]
  name = picks.map(pick => Text(signs[pick % signs.size])) + [" van-Lee"]
  cut_forms =
    cuts.map(((start, size)) => name[start % name.size..].first_items(1 + size % 5).join(""))
  form_table = ["van", "lee", each("lee", "lee.", "lee'", "lee's", "van-lee")].map(
    form => Text(form)
  ) + cut_forms.filter(form => not form.is_blank())
  lexicon = Lexicon.parse(form_table.map(form => "{form},x").join("\n"))
  name_list = NameList.parse(name.join(""), lexicon)

  text = "Van, {name.join("")}{each("", ".", "'", "'s")}, Lee"
  counted =
    story.parse("story", text, lexicon, name_list).words.map(word => word.span.in_text(text))
  has_ending = text.ends_with("'s, Lee") and lexicon.has("'s")
  expect counted.filter(word => not has_ending or word != "'s") == ["Van", "Lee"]
}

test "a whole name takes its 's, unless the table lists that or the whole form" {
  expect names_in("van Gogh’s", each("van,x", "gogh's,x"), "van Gogh") == ["van", "Gogh’s"]
  expect names_in("van Gogh's", "'s,x", "van Gogh") == ["van", "Gogh"]
  expect names_in("al-Rashid's", "al-rashid's,x", "al-Rashid").is_empty()
  expect names_in("van Lee Jr.'s", "", "van Lee Jr.") == ["van", "Lee", "Jr", "s"]
}

test "a name that's listed with 's is whole with it, and also without" {
  expect names_in("St. Mary's, St. Mary", "'s,x\nst.,x\nmary,x", "St. Mary's")
    == ["St.", "Mary", "'s", "St.", "Mary"]
}

test "a number in a name has to be there too" {
  expect names_in("Apollo 11, Apollo 112, Apollo", "apollo,x", "Apollo 11") == ["Apollo"]
}

test "a name isn't whole if its first or last word is part of a longer one" {
  (text, name) = each(
    ("Little red-haired girl", "Little Red"),
    ("Little red'll go", "Little Red"),
    ("6 p.m. Little girl", "M. Little"),
    ("Little d'Arc", "Little D."),
    ("I'm Little", "M Little"),
  )
  form_table = "little,x\nred-haired,x\np.m.,x\nd',x\narc,x\n'm,x"
  expect names_in(text, form_table, name).is_empty()
}
