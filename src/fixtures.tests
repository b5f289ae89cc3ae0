// Libraries for the other tests.
import ./lexicon
import ./library { Library }
import ./story

const sample_stories = embed "../sample/stories/"
const sample_forms: [u8] = embed "../sample/forms.csv"
const sample_known: [u8] = embed "../sample/known.txt"

pub fn library_of(texts: [Text], form_table: Str, known_words: Str) -> Library {
  var forms = lexicon.parse(form_table)
  known = forms.read_known(known_words)
  Library.new(texts.map(text => story.parse("Untitled", text, forms)), known)
}

pub fn sample() -> Library {
  texts = sample_stories.map(((_, bytes)) => bytes.utf8_lossy())
  library_of(texts, sample_forms.utf8_lossy(), sample_known.utf8_lossy())
}
