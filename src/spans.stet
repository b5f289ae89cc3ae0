// Ranges of a text, and the runs of letters that it has whatever the table lists.
import unicode
import ./characters { continues_word, is_space, starts_word }

// A range of bytes in a text.
pub data Span { start: Size, end: Size }

pub fn Span.in_text(self, text: Str) -> Str { text[@start..@end] }

// Says that no span is empty, and that each ends before the next begins.
pub spec fn are_in_order(spans: [Span]) -> Bool {
  (every span in spans { span.start < span.end }) and every later in 0..spans.size {
    every earlier in 0..later { spans[earlier].end <= spans[later].start }
  }
}

pub spec fn cover(spans: [Span], at: Int) -> Bool { spans.any(span => span.start <= at < span.end) }

spec fn stands_at(text: [u8], at: Int, char: Char) -> Bool {
  0 <= at < text.size and utf8_whole(text, at) and utf8_point(text, at) == Int(char)
}

pub spec fn is_letter_at(text: [u8], at: Int) -> Bool {
  any char: Char { stands_at(text, at, char) and unicode.is_letter(char) }
}

pub spec fn is_digit_at(text: [u8], at: Int) -> Bool {
  any char: Char { stands_at(text, at, char) and unicode.is_digit(char) }
}

pub spec fn is_unbroken(text: [u8], start: Int, end: Int) -> Bool {
  every at in start..end {
    text.get(at) != ' ' and text.get(at) != '\n' and text.get(at) != '-'
  }
}

// Where a span would start or end if it took in an apostrophe beside it.
pub spec fn widest_start(text: [u8], start: Int) -> Int {
  if appears_at(text, "'".bytes, start - 1) {
    start - 1
  } else if appears_at(text, "’".bytes, start - 3) {
    start - 3
  } else {
    start
  }
}

pub spec fn widest_end(text: [u8], end: Int) -> Int {
  if appears_at(text, "'".bytes, end) {
    end + 1
  } else if appears_at(text, "’".bytes, end) {
    end + 3
  } else {
    end
  }
}

// Returns the runs of letters and digits, which single apostrophes may join.
pub fn compounds(text: Str) -> List<Span> {
  claim every span in result {
    span.start < span.end <= text.size and is_unbroken(text, span.start, span.end)
  }

  // No apostrophe is beside two of them.
  claim every later in 0..result.size {
    every earlier in 0..later {
      widest_end(text, result[earlier].end) <= widest_start(text, result[later].start)
    }
  }

  claim every at in 0..text.size {
    if is_letter_at(text, at) { cover(result, at) }
  }

  var found = List<Span>()
  for (at, char) in unicode.char_indices(text) {
    end = at + char.utf8_size()
    if edit found.last() is some(last) {
      is_adjacent = last.end == at and continues_word(char)
      if is_adjacent or (text[last.end..at] is "'" | "’" and starts_word(char)) {
        last.end = end
        continue
      }
    }

    if starts_word(char) { found.push(Span { start: at, end }) }
  }

  found
}

// Numbers, such as "12" and "3rd", aren't words.
pub fn is_word(spelling: Str) -> Bool {
  claim result == (not spelling.is_empty() and not is_digit_at(spelling, 0))

  spelling.chars.first() is some(first) and not unicode.is_digit(first)
}

// Returns the compound that a cut here would split.
pub fn around(wholes: [Span], at: Size) -> Span? {
  whole = try wholes.get(wholes.partition_point(other => other.end <= at))
  if whole.start < at { whole } else { none }
}

// Says that a form can be a word, but not a plain one. It has no space, and has punctuation besides
// the apostrophes of "don't" and "'em", as "p.m.", "well-known" and "90's" do.
pub fn is_punctuated(form: Str) -> Bool {
  bare = form.trim_prefix("'").trim_suffix("'")
  if bare.chars.all(continues_word) or bare.chars.any(is_space) { return false }
  first = compounds(bare).first() else return false
  first.in_text(bare) != bare or not is_word(bare)
}
