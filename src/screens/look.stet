// The styles and the wording that the screens share.
import extra/tui { Style }
import ../coverage { Coverage }

pub const muted = Style { dim: true }
pub const good = Style { color: :green }
pub const new_word = Style { color: :yellow }
pub const warning = Style { color: :red }

// The underlines keep these visible on a terminal that has no colors.
pub const unfamiliar = Style { color: :yellow, underline: true }
pub const partly_known = Style { color: :magenta, underline: true }
pub const count = Style { color: :yellow, dim: true }
pub const name = Style { color: :cyan, italic: true }

pub fn percent(coverage: Coverage) -> Text {
  share = coverage.per_mille() else return "–"
  "{share / 10}.{share % 10}%"
}

pub fn stories(number: Int) -> Text { number.with_noun("story", "stories") }

pub fn words(number: Int) -> Text { number.with_noun("word", "words") }

pub fn dense_patches(number: Int) -> Text { number.with_noun("dense patch", "dense patches") }
