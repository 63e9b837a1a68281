// Finds where the header of a letter or a part ends, and parses its fields.

import extra/mime
import /split/separator

pub data Header {
  // All of it, from any old separators through its blank line, if it has one.
  bytes: [u8],
  old_separators: [u8],
  parsed: mime.Headers,
  // It ended within the limit.
  is_whole: Bool,
}

// Reads the header that `bytes` start with, or its first `max_size` bytes. Unless `is_last`, it
// returns none if more bytes could change that.
pub fn Header.read(bytes: [u8], max_size: Size, is_last: Bool) -> Header? {
  claim if result is some(header) { header.bytes.is_prefix_of(bytes) } else { not is_last }

  allowed = bytes.first_items(max_size)
  extent = header_extent(allowed)
  is_at_limit = extent is none and allowed.size == max_size
  if extent is none and not is_at_limit and not is_last { return none }

  lines = allowed[..extent else allowed.size]
  skipped = old_separators_size(lines)
  parsed = mime.Headers.parse(lines[skipped..])
  Header {
    bytes: lines[..skipped + parsed.raw.size],
    old_separators: lines[..skipped],
    parsed,
    is_whole: not is_at_limit,
  }
}

// Returns the furthest that a header can reach, if the bytes show that. It ends with its blank
// line, or if that was left out, before a line that may be a delimiter.
fn header_extent(bytes: [u8]) -> Size? {
  var size = 0
  while not bytes[size..].starts_with("--") {
    (line, rest) = bytes[size..].cut('\n')
    if rest is none { return none }
    size += line.size + 1
    if line.is_empty() or line == "\r" { break }
  }

  size
}

// A message that came out of other mailboxes may still begin with its separators from there.
fn old_separators_size(header: [u8]) -> Size {
  var size = 0
  while header[size..].find('\n') is some(last) {
    rest = header[size..][..last].trim_start_chars(">").strip_prefix("From ") else break
    if not separator.resembles(rest.trim_end()) { break }
    size += last + 1
  }

  size
}
