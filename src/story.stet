// A story, as its file gives it.
import unicode

pub data Story { title: Text, text: Text }

// A first line such as "# The Storm" is the title, and isn't part of the text. A story that has no
// such line is called by its file's name.
pub fn parse(name: Str, contents: Str) -> Story {
  lines = unicode.trim(contents).lines()
  if lines.first()?.strip_prefix("# ") is some(heading) {
    return Story { title: unicode.trim(heading), text: unicode.trim(lines[1..].join("\n")) }
  }

  Story { title: name, text: lines.join("\n") }
}
