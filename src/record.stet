// What's kept of one learner from lesson to lesson, and the text that it's kept as. It knows
// nothing of the library, so a story whose file is missing stays in it like any other.
import json
import unicode
import ./plain_text { with_plain_lines }

// Stories are the names of their files. In each set, the oldest is first.
pub type Record {
  pub readonly listed: Set<Text> = Set(),
  pub readonly read_files: Set<Text> = Set(),
  pub readonly learned: Set<Text> = Set(),
}
  claim every story in @listed { not @read_files.has(story) }

pub fn Record.new() -> Record { Record {} }

pub fn Record.with_listed(self, story: Text) -> Record {
  require not @read_files.has(story)

  var record = self
  record.listed.add(story)
  record
}

pub fn Record.without_listed(self, story: Text) -> Record {
  Record { ..self, listed: @listed.filter(other => other != story) }
}

pub proof fn unlisting_undoes_listing(record: Record, story: Text) {
  require not record.listed.has(story), not record.read_files.has(story)

  claim record.with_listed(story).listed.keys() == record.listed.keys() + [story]
  claim record.with_listed(story).without_listed(story).listed.keys() == record.listed.keys()
}

pub fn Record.with_read_file(self, story: Text) -> Record {
  Record { ..@without_listed(story), read_files: @read_files.union(Set.of([story])) }
}

pub fn Record.without_read_file(self, story: Text) -> Record {
  Record { ..self, read_files: @read_files.filter(other => other != story) }
}

pub fn Record.with_learned(self, words: [Text]) -> Record {
  Record { ..self, learned: @learned.union(Set.of(words)) }
}

pub fn Record.without_learned(self, words: Set<Text>) -> Record {
  Record { ..self, learned: @learned.filter(word => not words.has(word)) }
}

// Without this, a story or a list that was given by mistake might pass for a record, and be
// replaced.
pub const heading = "almost-read record"

pub fn Record.text(self) -> Text {
  lines = @listed.map(story => line_for("listed", story))
    + @read_files.map(story => line_for("read", story))
    + @learned.map(word => line_for("learned", word))
  "{heading}\n{lines.join("")}"
}

fn line_for(kind: Str, name: Str) -> Text {
  is_plain = not name.is_empty()
    and name == unicode.trim(name)
    and not name.starts_with("\"")
    and not name.chars.any(char => char.is_unsafe_to_print())
  if is_plain { "{kind} {name}\n" } else { "{kind} {json.encode(Text(name))}\n" }
}

pub type Damage = no_heading | not_utf8 | not_an_entry | repeated
pub data Damaged { line_number: Int, damage: Damage }

// Says that a file is somebody's record, even if it's damaged further down.
pub fn begins_with_heading(contents: [u8]) -> Bool {
  lines = with_plain_lines(contents)
  for bytes in lines.split('\n') {
    line = unicode.trim(bytes.utf8() else return false)
    if not line.is_empty() { return line == heading }
  }

  false
}

pub fn parse(contents: [u8]) -> Record {
  lines = with_plain_lines(contents)
  var record = Record {}, line_number = 0, has_heading = false
  for bytes in lines.split('\n') {
    line_number += 1
    line = unicode.trim(bytes.utf8() else fail Damaged { line_number, damage: :not_utf8 })
    if line.is_empty() { continue }
    if has_heading {
      record.add_entry(line, line_number)
    } else if line == heading {
      has_heading = true
    } else {
      fail Damaged { line_number, damage: :no_heading }
    }
  }

  record
}

fn Record.add_entry(edit self, line: Str, line_number: Int) {
  (kind, name) = parse_entry(line) else fail Damaged { line_number, damage: :not_an_entry }
  is_new = match kind {
    "listed" => not @read_files.has(name) and @listed.add(name)
    "read" => not @listed.has(name) and @read_files.add(name)
    "learned" => @learned.add(name)
    else => fail Damaged { line_number, damage: :not_an_entry }
  }

  if not is_new { fail Damaged { line_number, damage: :repeated } }
}

fn parse_entry(line: Str) -> (Str, Text)? {
  (kind, rest) = line.cut(' ')
  name = unicode.trim(try rest)
  if name.starts_with("\"") { return (kind, try json.try_decode<Text>(name)) }
  if name.chars.any(char => char.is_unsafe_to_print()) { none } else { (kind, Text(name)) }
}
