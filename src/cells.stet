// Cuts the lines of the table and the two lists into cells.
import csv
import unicode
import ./invisibles { trim_blanks, trim_spacing }
import ./spellings { with_plain_marks }

// Only the quotes are checked here. Whoever reads the cells finds the other problems.
pub type Problem = bad_quotes | not_a_pair | ambiguous(word: Text, meanings: List<Text>)
pub data BadLine { number: Int, problem: Problem }

// Returns a line's cells, which tabs or else commas separate. A tab beside a comma or at an end of
// the line is just spacing. A comment has no cells.
pub fn of_row(line: Str, number: Int) -> List<Text> {
  if trim_blanks(line).starts_with("#") { return [] }
  uses_tabs = line.split(',').any(piece => trim_spacing(piece).has('\t'))
  separator: csv.Separator = if uses_tabs { '\t' } else { ',' }
  rows = csv.rows(with_cells_trimmed(line, separator), separator) catch _ {
    fail BadLine { number, problem: :bad_quotes }
  }

  rows.flat_map(row => row.map(cell => unicode.nfc(with_plain_marks(trim_spacing(cell)))))
}

// Returns what one line of a list has between its commas and its tabs.
pub fn of_list(line: Str, number: Int) -> List<Text> {
  of_row(line.trim().replace("\t", ","), number).filter(cell => not cell.is_empty())
}

// The csv module allows nothing beside a cell's quotes. Its own option for that takes off only
// ASCII spaces, and not a no-break one or an invisible character.
fn with_cells_trimmed(line: Str, separator: csv.Separator) -> Text {
  if not line.has('"') { return line }
  var trimmed = "", start = 0, is_quoted = false
  for at, byte in line.bytes {
    if byte == '"' { is_quoted = not is_quoted }
    if byte == separator and not is_quoted {
      trimmed.add(trim_cell(line[start..at]))
      trimmed.push(separator)
      start = at + 1
    }
  }

  trimmed + trim_cell(line[start..])
}

// An invisible character outside the quotes is no part of the word, as it may be in a bare cell.
fn trim_cell(cell: Str) -> Str {
  if cell.has('"') { trim_blanks(cell) } else { cell }
}
