// Reads the tutor's files. Nothing else in the program uses the disk.
import io
import ./story { Story }

pub data Unusable { message: LogLine }

// Some editors begin a file with a byte-order mark.
fn read_text(path: Path) -> Text {
  text = io.read_text(path) catch e { fail Unusable { message: "{e}" } }
  text.trim_prefix("\u{feff}")
}

fn is_story_file(name: Str) -> Bool { name.lower_ascii().ends_with(".txt") and name[0] != '.' }

// Returns the folder's stories, in the order of their files' names.
pub fn stories(folder: Path) -> List<Story> {
  names = io.list_names(folder) catch e { fail Unusable { message: "{e}" } }
  var found = List<Story>()
  for name in names {
    if not is_story_file(name) { continue }
    found.push(story.parse(name.cut_last('.').0, read_text("{folder}/{name}")))
  }

  if found.is_empty() {
    fail Unusable { message: "there are no .txt files in {folder.display()}" }
  }

  found
}
