// Recognizes the bytes that end up between messages without being mail: the zeros that a crash
// leaves, DOS's Ctrl-Z, and the byte order mark of a file that was joined to another.

const byte_order_mark = "\u{FEFF}"
const kinds: [Str; 3] = ["\u{0}", "\u{1A}", byte_order_mark]

// Padding is only looked for at the start of a line, since binary attachments have these bytes too.
pub const marks: List<Text> = kinds.map(kind => "\n{kind}")

// What a run of padding has, apart from byte order marks.
const single_bytes = ascii_set_where(c => c is '\r' | '\n' or kinds.any(kind => kind.bytes == [c]))

pub fn starts_with_mark(bytes: [u8]) -> Bool { marks.any(mark => bytes.starts_with(mark)) }

pub fn is_at_end_of(bytes: [u8]) -> Bool { kinds.any(kind => bytes.ends_with(kind)) }

// Whether a line has a "From " just after padding, where in debris a message could start.
pub fn comes_before_from(line: [u8]) -> Bool {
  var rest = line
  while rest.find_bytes("From ") is some(at) {
    if is_at_end_of(rest[..at]) { return true }
    rest = rest[at + 1..]
  }

  false
}

// Returns the size of the padding that `bytes` start with, including any line endings in it.
pub fn run_size(bytes: [u8]) -> Size {
  var size = bytes.skip(0, single_bytes)
  while bytes[size..].starts_with(byte_order_mark) {
    size = bytes.skip(size + byte_order_mark.size, single_bytes)
  }

  size
}
