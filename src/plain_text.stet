// Evens out the ways that editors save a text, for the tutor's files and the record alike.

// Some editors begin a file with a byte-order mark, and some end its lines with CR alone. This
// works on bytes, so that the record can say which of its lines isn't UTF-8.
pub fn with_plain_lines(contents: [u8]) -> List<u8> {
  unmarked = contents.strip_prefix("\u{feff}") else contents
  unmarked.replace("\r\n", "\n").replace("\r", "\n")
}
