// The styles and the wording that the screens share.
import extra/tui { Style }
import ../coverage { Coverage }

pub const muted = Style { dim: true }
pub const good = Style { color: :green }
pub const warning = Style { color: :red }

pub fn percent(coverage: Coverage) -> Text {
  share = coverage.per_mille() else return "–"
  "{share / 10}.{share % 10}%"
}

pub fn stories(count: Int) -> Text { count.with_noun("story", "stories") }

pub fn dense_patches(count: Int) -> Text { count.with_noun("dense patch", "dense patches") }
