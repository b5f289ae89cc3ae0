// Reads the tutor's files.
import file_details
import io
import unix { Metadata }
import ./cells { BadLine }
import ./lesson { Lesson }
import ./lexicon { Lexicon }
import ./library { Library }
import ./names { NameList }
import ./plain_text { with_plain_lines }
import ./record { Damaged, Record }
import ./record_file { RecordFile }
import ./story { Story }

pub data Unusable { message: LogLine }

fn read_bytes(path: Path) -> List<u8> {
  io.read(path) catch e { fail Unusable { message: "{e}" } }
}

fn decode(path: Path, contents: [u8]) -> Text {
  with_plain_lines(contents).into_text()
    else fail Unusable { message: "{io.error(path, :not_utf8)}" }
}

fn read_text(path: Path) -> Text { decode(path, read_bytes(path)) }

fn explain(path: Path, line: BadLine) -> Unusable {
  reason: LogLine = match line.problem {
    :bad_quotes => "a quotation mark is out of place"
    :not_a_pair => "expected a form and its dictionary form, with a comma or a tab between them"
    :ambiguous(word, meanings) =>
      "{word} is ambiguous, so list those of {meanings.join(", ")} that are known"
  }

  Unusable { message: "{path.display()}, line {line.number}: {reason}" }
}

fn is_story_file(name: Str) -> Bool { name.lower_ascii().ends_with(".txt") and name[0] != '.' }

fn is_folder(path: Path) -> Bool {
  details = io.stat(path) catch e { fail Unusable { message: "{e}" } }
  details?.kind == :folder
}

// Links are compared as they are before they're followed, since one that leads out of the stories'
// folder can only be followed by the path that the tutor gave.
fn is_one_of(path: Path, files: [Path]) -> Bool {
  for follow in [false, true] {
    details = metadata(path, follow) else continue
    for file in files {
      if metadata(file, follow) is some(other) and other.is_same_file(details) { return true }
    }
  }

  false
}

fn metadata(path: Path, follow: Bool) -> Metadata? {
  file_details.metadata(path, follow) catch e { fail Unusable { message: "{e}" } }
}

// Returns the folder's stories, in the order of their files' names. The tutor may keep the other
// files there too, and any learner's record.
fn read_stories(
  folder: Path,
  other_files: [Path],
  lexicon: Lexicon,
  name_list: NameList,
) -> List<Story> {
  file_names = io.list_names(folder) catch e { fail Unusable { message: "{e}" } }
  var found = List<Story>()
  for name in file_names {
    path: Path = "{folder}/{name}"
    if not is_story_file(name) or is_one_of(path, other_files) or is_folder(path) { continue }
    contents = read_bytes(path)
    if record.begins_with_heading(contents) { continue }
    found.push(story.parse(name, decode(path, contents), lexicon, name_list))
  }

  if found.is_empty() {
    fail Unusable { message: "there are no .txt files in {folder.display()}" }
  }

  found
}

fn read_record(path: Path, other_files: [Path]) -> (Record, RecordFile) {
  if is_one_of(path, other_files) {
    fail Unusable {
      message: "{path.display()} is the table or a list, so it can't be the record too",
    }
  }

  file = record_file.open(path) catch e { fail Unusable { message: "{e}" } }
  saved = record.parse(file.contents.value) catch e { fail explain_damage(path, e) }
  (saved, file)
}

fn explain_damage(path: Path, line: Damaged) -> Unusable {
  reason: LogLine = match line.damage {
    :no_heading => "this isn't a record, which begins with the line {record.heading}"
    :not_utf8 => "the record isn't in UTF-8"
    :not_an_entry => "expected listed, read or learned, and then a story's file or a word"
    :repeated => "the record already has this story or word"
  }

  Unusable { message: "{path.display()}, line {line.line_number}: {reason}" }
}

// Returns the lesson, and the file to save its record in if there is one.
pub fn read_lesson(
  folder: Path,
  form_table: Path,
  known_words: Path,
  names_path: Path?,
  record_path: Path?,
) -> (Lesson, RecordFile?) {
  var lexicon = Lexicon.parse(read_text(form_table)) catch BadLine(line) {
    fail explain(form_table, line)
  }

  known = lexicon.read_known(read_text(known_words)) catch BadLine(line) {
    fail explain(known_words, line)
  }

  var other_files: List<Path> = [form_table, known_words], name_list = NameList.new()
  if names_path is some(path) {
    other_files.push(path)
    name_list = NameList.parse(read_text(path), lexicon) catch BadLine(line) {
      fail explain(path, line)
    }
  }

  var saved = Record.new(), file: RecordFile? = none
  if record_path is some(path) {
    (saved, file) = read_record(path, other_files)
    other_files.push(path)
  }

  library = Library.new(read_stories(folder, other_files, lexicon, name_list), known)
  (Lesson.new(library, lexicon, saved), file)
}
