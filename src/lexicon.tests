pub fn meanings_in(form_table: Str, spelling: Str) -> List<Text> {
  Lexicon.parse(form_table).meanings(spelling).value
}

pub fn known_from(form_table: Str, word_list: Str) -> List<Text> {
  var lexicon = Lexicon.parse(form_table)
  lexicon.read_known(word_list).keys()
}

test "a form has each of its meanings once" {
  form_table = "# form, \"word\n\nleaves,leaf\r\n leaves \t leave\n,\n\"leaves\",\"leaf\""
  expect meanings_in(form_table, "leaves") == ["leaf", "leave"]
}

test "a dictionary form is also a form of itself" {
  expect meanings_in("saw,see\nsaws,saw", "saw") == ["see", "saw"]
}

test "a word that the table leaves out stands for itself" {
  expect meanings_in("went,go", "Harbor") == ["harbor"]
}

test "case, apostrophes and how an accent was typed don't matter, but the accent does" {
  expect meanings_in("está,estar", each("ESTÁ", "esta\u{301}", "es\u{ad}tá")) == ["estar"]
  expect meanings_in("está,estar", "esta") == ["esta"]
  expect meanings_in("won't,will", "Won’t") == ["will"]
}

test "dictionary forms that differ in case are different words" {
  expect meanings_in("isst,essen\nEssens,Essen", "essen") == ["essen", "Essen"]
  expect known_from("isst,essen\nEssens,Essen", "Essen") == ["Essen"]
}

test "a dictionary form is spelled as it first is, whatever invisible characters it has later" {
  (joined, apart) = ("میوهها", "میوه\u{200c}ها")
  (first, second) = each((joined, apart), (apart, joined))
  expect meanings_in("a,{first}\nb,{second}", each("a", "b", joined, apart)) == [first]
  expect known_from("a,{first}", second) == [first]
  expect known_from("", "{first},{second}") == [first]
}

test "a line that isn't a pair is refused" {
  line = each("went", "went,", "went,\u{200e}", ",go", "went,go,verb")
  expect Lexicon.parse("ran,run\n{line}") fails BadLine { number: 2, problem: :not_a_pair }
  expect Lexicon.parse("\"ran,run") fails BadLine { number: 1, problem: :bad_quotes }
}

test "known words are turned into dictionary forms" {
  expect known_from("went,go", "# week 1\nWent, cat,\n\ngo\nCat") == ["go", "cat"]
}

test "knowing one meaning of a spelling doesn't bring the others" {
  expect known_from("saw,see\nsaws,saw", "saw") == ["saw"]
  expect known_from("bat,bat (animal)\nbat,bat (club)", "bat (club)") == ["bat (club)"]
}

test "a known word that could be several is refused" {
  expect known_from("leaves,leaf\nleaves,leave", "cat\nleaves") fails BadLine {
    number: 2,
    problem: :ambiguous("leaves", ["leaf", "leave"]),
  }
}

test "a Turkish word is the same with its dotted capital" {
  expect meanings_in("iyiyim,iyi", each("İyiyim", "İYİYİM", "I\u{307}yiyim")) == ["iyi"]
}

test "the three hyphens are the same, in a story, the table and the known words" {
  (first, second) = (each("-", "\u{2010}", "\u{2011}"), each("-", "\u{2010}", "\u{2011}"))
  expect meanings_in("x{first}rays,x{first}ray", "X{second}rays") == ["x-ray"]
  expect known_from("x{first}rays,x{first}ray", "x{second}ray, t{second}shirt")
    == ["x-ray", "t-shirt"]
}
