// Finds listed phrases in a text, such as "p.m." or "van Gogh". Spellings match as words do, and
// spaces make no difference, except to keep two runs of letters apart.
import unicode
import ./lexicon
import ./spans { Span, continues_word, starts_word }

// A tree of the phrases' pieces, whose root is node 0.
pub type Phrases { next_node: Map<(Size, Text), Size> = Map(), last_nodes: Set<Size> = Set() }

pub fn Phrases.new() -> Phrases { Phrases {} }

type Kind = number | letters | mark

// Returns the runs of letters and digits, and each other character that can be seen. A number at
// the start of a run is a piece of its own, as in "6p.m.".
fn pieces(text: Str) -> List<Span> {
  claim spans.are_in_order(result) and every piece in result { piece.end <= text.size }

  var found = List<Span>(), kind = Kind.mark
  for (at, char) in unicode.char_indices(text) {
    end = at + char.utf8_size()
    is_accent_or_invisible = continues_word(char) and not starts_word(char)
    if edit found.last() is some(last) and last.end == at {
      is_more = match kind {
        :number => unicode.is_digit(char)
        :letters => starts_word(char)
        :mark => false
      }

      if is_more or is_accent_or_invisible {
        last.end = end
        continue
      }
    }

    if is_accent_or_invisible or spans.is_space(char) { continue }
    kind = if unicode.is_digit(char) {
      :number
    } else if starts_word(char) {
      :letters
    } else {
      :mark
    }

    found.push(Span { start: at, end })
  }

  found
}

pub fn Phrases.add(edit self, phrase: Str) {
  var node: Size = 0
  for piece in pieces(phrase) {
    unused = @next_node.size + 1
    node = @next_node.get_or_insert((node, lexicon.key(piece.in_text(phrase))), unused)
  }

  @last_nodes.add(node)
}

// Returns every occurrence, even those that overlap, from the left and then with the longest first.
pub fn Phrases.find_all(self, text: Str) -> List<Span> {
  claim every span in result { span.start < span.end <= text.size }

  if @next_node.is_empty() { return [] }
  var found = List<Span>()
  all_pieces = pieces(text)
  for at, first in all_pieces {
    var node: Size = 0
    place = found.size
    for last in all_pieces[at..] {
      node = @next_node.get((node, lexicon.key(last.in_text(text)))) else break
      if @last_nodes.has(node) { found.insert(place, Span { ..first, end: last.end }) }
    }
  }

  found
}
