// Reads the lines of a file that was pasted into a letter as uuencode.
//
// A function that takes `text` looks at its start. Unless `is_last`, more may follow it, and the
// function fails with NeedMore if that could change its answer.

import /split/window { NeedMore }

pub data Line {
  // Its characters, without its ending.
  chars: [u8],
  // Its size, with its ending.
  size: Size,
}

// A begin line may be this long, and a file's other lines are shorter.
const max_line_size = 1000

// A full data line holds 45 bytes, and so begins with this.
const full_mark = 'M'

const octal_digits = ascii_set("01234567")
const data_chars = ascii_set_where(c => c is ' '..='`')

// Returns the begin line and its trimmed name, if a file starts here.
pub fn file_start(text: [u8], is_last: Bool) -> (Line, [u8])? {
  line = try first_line(text, is_last)
  name = try name_in(line.chars)
  rest = text[line.size..]
  if data_line(rest, is_last) is none and closing_size(rest, is_last) is none { return none }
  (line, name)
}

fn name_in(chars: [u8]) -> [u8]? {
  rest = try chars.strip_prefix("begin ")
  digits = rest.skip(0, octal_digits)
  name = (try rest[digits..].strip_prefix(" ")).trim()
  if digits is 3 | 4 and not name.is_empty() { name } else { none }
}

// Zeros that a crash left in place of a begin line's ending make the first data lines part of its
// name.
pub fn may_hide_data(begin_line: [u8]) -> Bool {
  begin_line.cut_last(0).1 is some(rest) and rest.skip(0, data_chars) == rest.size
}

// Returns the first line, if it counts as a data line.
pub fn data_line(text: [u8], is_last: Bool) -> Line? {
  line = try first_line(text, is_last)
  chars = line.chars
  if chars.first() is not some('!'..='M') or chars.skip(0, data_chars) < chars.size { return none }

  // Some programs add a character as a checksum.
  if chars.size > needed_size(chars) + 1 { return none }
  if not is_short(chars) or chars[0] == full_mark { return line }
  if closing_size(text[line.size..], is_last) is none { none } else { line }
}

// Returns the size of the "end" line and of any filler line before it, if they come first.
pub fn closing_size(text: [u8], is_last: Bool) -> Size? {
  first = try first_line(text, is_last)
  if first.chars == "end" { return first.size }
  if first.chars is not [] | [' '] | ['`'] { return none }

  second = try first_line(text[first.size..], is_last)
  if second.chars == "end" { first.size + second.size } else { none }
}

// Returns none if the line is too long to be part of a file.
fn first_line(text: [u8], is_last: Bool) -> Line? {
  (line, rest) = text.first_items(max_line_size).cut('\n')
  if rest is not none {
    return Line { chars: line.strip_suffix("\r") else line, size: line.size + 1 }
  }

  if line.size == max_line_size { return none }
  if not is_last { fail NeedMore {} }
  Line { chars: line, size: line.size }
}

// Whether a data line has too few characters for its count.
pub fn is_short(chars: [u8]) -> Bool { chars.size < needed_size(chars) }

fn needed_size(chars: [u8]) -> Int { 1 + 4 * value_at(chars, 0).ceil_div(3) }

// Appends the bytes that a data line stands for.
pub fn decode(chars: [u8], edit out: List<u8>) {
  end = out.size + value_at(chars, 0)
  for at in 1..needed_size(chars) by 4 {
    var bits = 0
    for offset in 0..4 { bits = bits * 64 + value_at(chars, at + offset) }
    out.extend([u8.wrap(bits >> 16), u8.wrap(bits >> 8), u8.wrap(bits)])
  }

  out.truncate(end)
}

// A short line is filled out with spaces, and a backtick counts as one.
fn value_at(chars: [u8], at: Int) -> Int { Int((chars.get(at) else ' ') - ' ') % 64 }
