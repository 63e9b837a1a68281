// Recognizes the marks that Netscape, Thunderbird and Pine put in a deleted letter's header.

import ./content/header { Header }
import ./lines { blanks }
import ./split/last_from
import ./split/padding

// Whether a whole line is a mark, with no blank line before it.
pub spec fn has_mark(header: [u8]) -> Bool {
  any start in 0..header.size {
    any end in start + 1..=header.size { has_mark_at(header, start, end) }
  }
}

spec fn has_mark_at(header: [u8], start: Int, end: Int) -> Bool {
  0 <= start < end <= header.size
    and starts_line(header, start)
    and header[end - 1] == '\n'
    and (every at in 0..start { not starts_blank_line(header, at) })
    and reads_as_mark(header[start..end - 1 - Int(header[start..end - 1].ends_with("\r"))])
}

spec fn starts_line(text: [u8], at: Int) -> Bool { at == 0 or text.get(at - 1) == '\n' }

spec fn starts_blank_line(text: [u8], at: Int) -> Bool {
  starts_line(text, at)
    and (text.get(at) == '\n' or (text.get(at) == '\r' and text.get(at + 1) == '\n'))
}

// The spec has its own set, so that a slip in `blanks` can't change both it and the code.
const spacing = ascii_set(" \t")

spec fn reads_as_mark(line: [u8]) -> Bool {
  colon = line.find(':') else return false
  (name, value) = (line[..colon].trim_end_chars(spacing), line[colon + 1..].trim_chars(spacing))
  is_pine_mark = name.equals_no_case_ascii("X-Status")
    and value.has('D')
    and every c in value { c is 'A' | 'D' | 'F' | 'T' }
  is_mozilla_mark = name.equals_no_case_ascii("X-Mozilla-Status")
    and value.size == 4
    and (every c in value { c.to_digit(16) is not none })
    and value[3].to_digit(16) is some(digit)
    and digit >= 8
  is_pine_mark or is_mozilla_mark
}

// Whether a letter is marked as deleted, given the lines that the scanner took for its header.
pub fn is_deleted(header: [u8]) -> Bool {
  claim if result { has_mark(header) }

  (start, end) = find_mark(header) else return false

  // The scanner is more lenient than the walker, which may give some of those lines as the body.
  own = Header.read(header, header.size, is_last: true) else panic("no more bytes are awaited")
  end <= own.bytes.size and not may_hold_another_letter(header[..start])
}

// Returns where the first whole line that's a mark starts and ends.
fn find_mark(header: [u8]) -> (Size, Size)? {
  claim if result is some((start, end)) { has_mark_at(header, start, end) }

  var start = 0
  while header[start..].find('\n') is some(size) {
    invariant every at in 0..start { not starts_blank_line(header, at) }

    end = start + size + 1
    ended = header[start..start + size]
    line = ended.strip_suffix("\r") else ended
    if line.is_empty() { break }
    if is_mark(line) and not continues_value(header[end..]) { return (start, end) }
    start = end
  }

  none
}

fn is_mark(line: [u8]) -> Bool {
  claim result == reads_as_mark(line)

  if line is not ['X' | 'x', '-', ..] { return false }  // This is only for speed.

  (before, after) = line.cut(':')
  name = before.trim_end_chars(blanks)
  value = (after else return false).trim_chars(blanks)
  if name.equals_no_case_ascii("x-status") {
    return value.has('D') and value.all(c => c is 'A' | 'D' | 'F' | 'T')
  }

  // The bit 0008 is the last digit's highest.
  name.equals_no_case_ascii("x-mozilla-status")
    and value.size == 4
    and value.all(c => c is '0'..='9' | 'A'..='F' | 'a'..='f')
    and value[3] is not '0'..='7'
}

// Whether the lines after a field's first add anything to its value.
fn continues_value(lines: [u8]) -> Bool {
  for line in lines.split('\n') {
    if line is not [' ' | '\t', ..] { break }
    if not line.trim().is_empty() { return true }
  }

  false
}

// If a letter was cut short in its header, the fields after the cut are those of the next one, even
// where the scanner only doubts its separator, or a crash's zeros have replaced it.
fn may_hold_another_letter(lines: [u8]) -> Bool {
  padding.marks.any(mark => lines.contains(mark))
    or lines.split('\n').any(last_from.may_be_appended)
}
