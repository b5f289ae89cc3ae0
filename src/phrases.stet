// Finds listed phrases in a text, such as "p.m." or "van Gogh". Spellings match as words do. Where
// spaces are allowed they make no difference, except to keep two runs of letters apart.
import unicode
import ./characters { continues_word, is_space, starts_word }
import ./spans { Span }
import ./spellings

// A tree of the phrases' pieces, whose root is node 0.
pub type Phrases { next_node: Map<(Size, Text), Size> = Map(), last_nodes: Set<Size> = Set() }

pub fn Phrases.new() -> Phrases { Phrases {} }

type Kind = digit | letter | accent_or_invisible | space | mark

fn kind_of(char: Char) -> Kind {
  if starts_word(char) {
    return if unicode.is_digit(char) { :digit } else { :letter }
  }

  if is_space(char) { return :space }
  if continues_word(char) { :accent_or_invisible } else { :mark }
}

// Returns the runs of letters and digits, and each other character that can be seen. A number at
// the start of a run is a piece of its own, as in "6p.m.".
fn pieces(text: Str) -> List<Span> {
  claim spans.are_in_order(result) and every piece in result { piece.end <= text.size }

  var found = List<Span>(), first_kind = Kind.mark
  for (at, char) in unicode.char_indices(text) {
    (kind, end) = (kind_of(char), at + char.utf8_size())
    if edit found.last() is some(last)
        and last.end == at
        and (first_kind, kind) is (_, :accent_or_invisible)
          | (:letter, :letter | :digit)
          | (:digit, :digit) {
      last.end = end
    } else if kind is :digit | :letter | :mark {
      first_kind = kind
      found.push(Span { start: at, end })
    }
  }

  found
}

pub fn Phrases.add(edit self, phrase: Str) {
  var node: Size = 0
  for piece in pieces(phrase) {
    unused = @next_node.size + 1
    node = @next_node.get_or_insert((node, spellings.key(piece.in_text(phrase))), unused)
  }

  @last_nodes.add(node)
}

// Returns every occurrence that has several pieces, even those that overlap, from the left and then
// with the longest first.
pub fn Phrases.find_all(self, text: Str, may_have_spaces: Bool) -> List<Span> {
  claim every span in result { span.start < span.end <= text.size }

  if @next_node.is_empty() { return [] }
  var found = List<Span>()
  all_pieces = pieces(text)
  for at, first in all_pieces {
    // Most words have a space after them, and then needn't be looked up.
    if not may_have_spaces and all_pieces.get(at + 1)?.start != first.end { continue }
    var node = @follow(0, first.in_text(text)) else continue
    var end = first.end
    place = found.size
    for piece in all_pieces[at + 1..] {
      if not may_have_spaces and piece.start != end { break }
      node = @follow(node, piece.in_text(text)) else break
      end = piece.end
      if @last_nodes.has(node) { found.insert(place, Span { ..first, end }) }
    }
  }

  found
}

fn Phrases.follow(self, node: Size, piece: Str) -> Size? {
  @next_node.get((node, spellings.key(piece)))
}
