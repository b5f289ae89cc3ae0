// What's done about characters that can't be seen, such as a soft hyphen or a pasted U+200E. They
// mustn't make two words of one, but they can't just be dropped as the files are read: a Persian
// word is misspelled without its U+200C. So they stay in what's kept and shown, and are left out of
// what's compared.
//
//   To                                  Use                      It drops
//   look up a spelling                  spellings.key            all of them, and the case
//   compare two dictionary forms        spellings.as_seen        all of them, but not the case
//   judge the punctuation in a text     without_invisibles       all of them
//   see how a text ends                 last_visible             any at the end
//   keep a word from the table or list  trim_spacing             those that don't touch the word
//   find a line's # or a cell's quotes  trim_blanks              all at each end
//   split a story into words            with_apostrophes_joined  those after an apostrophe
//   print a word                        printable                those that aren't safe to print
//
// In a story, the rest are a part of the word before them, except that U+200B is a space
// (characters.continues_word). The screen drops a soft hyphen for a reason of its own, which
// screens/word_rows gives.
import unicode
import ./characters { is_apostrophe, is_invisible, is_space }

pub fn without_invisibles(text: Str) -> Text {
  if text.is_ascii() { text } else { map_visible(text, char => char) }
}

// Drops the invisible characters and replaces each of the others, in one pass.
pub fn map_visible(text: Str, replacement: fn(Char) -> Char) -> Text {
  var visible = ""
  for char in text.chars {
    if not is_invisible(char) { visible.push_char(replacement(char)) }
  }

  visible
}

pub fn last_visible(text: Str) -> Char? {
  var rest = unicode.split_suffix_where(text, is_invisible).0
  rest.next_back()
}

fn is_blank(char: Char) -> Bool { char.is_space() or is_invisible(char) }

// Takes off the spaces at each end, and the invisible characters among them. One that touches the
// word stays, since it may be a part of the spelling.
pub fn trim_spacing(text: Str) -> Str {
  (before, rest) = unicode.split_prefix_where(text, is_blank)
  after = unicode.split_suffix_where(rest, is_blank).1
  start = unicode.split_suffix_where(before, is_invisible).0.size
  end = text.size - unicode.split_prefix_where(after, is_invisible).1.size
  if rest.is_empty() { "" } else { text[start..end] }
}

// Takes off all that can't be seen at each end. This suits a text that has a mark of the file's
// format there, and not a word.
pub fn trim_blanks(text: Str) -> Str { unicode.trim_where(text, is_blank) }

// An apostrophe only joins a word if a letter directly follows it, so an invisible character there
// would split "don't".
pub fn with_apostrophes_joined(text: Str) -> Text {
  if text.is_ascii() { return text }
  var joined = "", follows_apostrophe = false
  for char in text.chars {
    if follows_apostrophe and is_invisible(char) and not is_space(char) { continue }
    follows_apostrophe = is_apostrophe(char)
    joined.push_char(char)
  }

  joined
}

// A word may be spelled with a mark that changes the direction of text. That isn't safe to print,
// and is left out as it is on the screen.
pub fn printable(word: Str) -> Text {
  unicode.split_where(word, char => char.is_unsafe_to_print() and is_invisible(char)).join("")
}
