// Finds the words of the listed names that stand whole in a text, such as all of "van Gogh".
import ./characters { starts_word }
import ./lexicon { Lexicon, without_possessive }
import ./spans { Span }
import ./spellings { is_in_lower_case }

// Returns those of the text's words that are in such a name. Two names may share a word.
pub fn words_in(text: Str, words: [Span], lexicon: Lexicon) -> Set<Span> {
  var found = Set<Span>()
  names = lexicon.names_in(text)
  if names.is_empty() { return found }
  wholes = spans.compounds(text)
  for name in names {
    if is_in_lower_case(without_possessive(name.in_text(text))) { continue }
    rest = words[words.partition_point(word => word.end <= name.start)..]
    parts = rest[..rest.partition_point(word => word.start < name.end)]
    (some(first), some(last)) = (parts.first(), parts.last()) else continue

    // The first and the last word may reach beyond the name.
    (start, end) = (min(first.start, name.start), max(last.end, name.end))
    is_possessive = lexicon.name_part(text[name.start..end]) == name.in_text(text)
    if is_just_punctuation(text[start..name.start], name.start, wholes)
        and (is_possessive or is_just_punctuation(text[name.end..end], name.end, wholes)) {
      found.extend(parts)
    }
  }

  found
}

// Says that what a word has beyond a name's edge is only punctuation, like the stop of "Jr.".
// An apostrophe that joins it to more letters is more than that, so "Madame d'Arc" doesn't have
// the name "Madame D".
fn is_just_punctuation(excess: Str, edge: Size, wholes: [Span]) -> Bool {
  excess.is_empty() or (not excess.chars.any(starts_word) and spans.around(wholes, edge) is none)
}
