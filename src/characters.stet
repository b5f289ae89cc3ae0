// The kinds of character that words are made of, and that come between them.
import unicode

pub fn is_invisible(char: Char) -> Bool { unicode.is_default_ignorable(char) }

// It's invisible, but languages that are written without spaces put it between their words.
const zero_width_space = '\u{200b}'

pub fn is_space(char: Char) -> Bool { char.is_space() or char == zero_width_space }

pub fn is_apostrophe(char: Char) -> Bool { char is '\'' | '’' }

pub fn starts_word(char: Char) -> Bool { unicode.is_letter(char) or unicode.is_digit(char) }

pub fn continues_word(char: Char) -> Bool {
  starts_word(char)
    or unicode.category(char) is :nonspacing_mark | :spacing_mark
    or (is_invisible(char) and char != zero_width_space)
}
