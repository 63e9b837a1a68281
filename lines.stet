// What all the readers of mail agree on about lines.

// RFC 5322 allows 998 bytes and a line ending. A longer line is no separator, MIME boundary or line
// of a pasted file.
pub const max_line_size = 1000

// What may indent a header's line, or pad a field's name or value.
pub const blanks = ascii_set(" \t")

// Returns the size of the blank line that these bytes end with, or 0.
pub fn blank_line_size(bytes: [u8]) -> Size {
  line = bytes.strip_suffix("\n") else return 0
  rest = line.strip_suffix("\r") else line
  if rest.is_empty() or rest.ends_with("\n") { bytes.size - rest.size } else { 0 }
}
