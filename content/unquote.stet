// Undoes the quoting that mail programs give to a message's own From lines.

// Which lines lose a ">". A file doesn't say which rule its writer followed.
pub type Quoting =
  | mboxrd    // ">From ", ">>From " and so on.
  | mboxo     // Only ">From ".
  | unquoted  // None, as in the mboxcl2 format.

const quoted_from = ">From "

// How much of `quoted_from` has been read and held back.
type Matched = Int where 0 <= it < 6

pub type Unquoter {
  quoting: Quoting,
  // This is none once the current line is known not to be a quoted one.
  matched: Matched? = 0,
}

pub fn Unquoter.new(quoting: Quoting) -> Unquoter { Unquoter { quoting } }

// Appends the next bytes of a message to `out`, apart from a few that may be held back.
pub fn Unquoter.push(edit self, bytes: [u8], edit out: List<u8>) {
  if @quoting == :unquoted { return out.extend(bytes) }

  var rest = bytes
  while rest.first() is some(byte) {
    if @matched is some(count) {
      if @accept(byte, count, edit out) { rest = rest[1..] }
    } else {
      size = rest.find_bytes("\n>").map(at => at + 1) else rest.size
      out.extend(rest[..size])
      if rest[size - 1] == '\n' { @matched = 0 }
      rest = rest[size..]
    }
  }
}

// Appends whatever was held back.
pub fn Unquoter.flush(edit self, edit out: List<u8>) {
  if @matched.take() is some(count) { out.extend(quoted_from.bytes[..count]) }
}

// Reads a byte near the start of a line. Returns false, and leaves the byte unread, if it shows
// that the line isn't a quoted one.
fn Unquoter.accept(edit self, byte: u8, count: Matched, edit out: List<u8>) -> Bool {
  if byte == '>' and count == 1 and @quoting == :mboxrd {
    out.push('>')
  } else if byte != quoted_from[count] {
    @flush(edit out)
    return false
  } else {
    @matched = Matched.of(count + 1)
    if @matched is none { out.extend("From ") }
  }

  true
}
