// Reads the lines of a file that was pasted into a letter as uuencode.
//
// A function that takes `text` looks at its start. Unless `is_last`, more may follow it, and the
// function fails with NeedMore if that could change its answer.

import /lines { max_line_size }
import /split/window { NeedMore }

pub data Line {
  // Its characters, without its ending.
  chars: [u8],
  // Its size, with its ending.
  size: Size,
}

// A full data line holds 45 bytes, and so begins with this.
const full_mark = 'M'

const octal_digits = ascii_set("01234567")
const data_chars = ascii_set_where(c => c is ' '..='`')

// Whether `text` begins with this whole line.
pub spec fn Line.is_first_of(self, text: [u8], is_last: Bool) -> Bool {
  if not (@chars.size <= @size <= text.size) { return false }

  ending = text[@chars.size..@size]
  text[..@chars.size] == @chars
    and not @chars.has('\n')
    and (ending == "\n"
      or ending == "\r\n"
      or (ending.is_empty() and is_last and @size == text.size))
}

pub spec fn Line.may_be_data(self) -> Bool {
  1 <= @chars.size <= 62 and 1 <= @chars[0] - 32 <= 45 and every c in @chars { 32 <= c <= 96 }
}

// Whether a data line's whole groups of four characters hold fewer bytes than its count.
pub spec fn Line.lacks_bytes(self) -> Bool {
  @chars.first() is some(count) and (@chars.size - 1) / 4 * 3 < count - 32
}

// Whether the first `size` bytes are the whole line "end", perhaps after one filler line.
pub spec fn is_closing(text: [u8], size: Int, is_last: Bool) -> Bool {
  any at in 0..=3 {
    at + 3 <= size <= text.size
      and text[..at] is [] | ['\n'] | ['\r' | ' ' | '`', '\n'] | [' ' | '`', '\r', '\n']
      and text[at..at + 3] == "end"
      and match text[at + 3..size] {
        ['\n'] | ['\r', '\n'] => true
        [] => is_last and size == text.size
        else => false
      }
  }
}

// Returns the begin line and its trimmed name, if a file starts here.
pub fn file_start(text: [u8], is_last: Bool) -> (Line, [u8])? {
  claim if succeeds and result is some((line, _)) {
    line.is_first_of(text, is_last) and line.chars.starts_with("begin ")
  }

  line = try first_line(text, is_last)
  name = try name_in(line.chars)
  rest = text[line.size..]
  if data_line(rest, is_last) is none and closing_size(rest, is_last) is none { return none }
  (line, name)
}

fn name_in(chars: [u8]) -> [u8]? {
  rest = try chars.strip_prefix("begin ")
  digits = rest.skip(0, octal_digits)
  name = (try rest[digits..].strip_prefix(" ")).trim()
  if digits is 3 | 4 and not name.is_empty() { name } else { none }
}

// Zeros that a crash left in place of a begin line's ending make the first data lines part of its
// name.
pub fn may_hide_data(begin_line: [u8]) -> Bool {
  begin_line.cut_last(0).1 is some(rest) and is_all_data(rest)
}

// Returns the first line, if it counts as a data line.
pub fn data_line(text: [u8], is_last: Bool) -> Line? {
  claim if succeeds and result is some(line) {
    line.is_first_of(text, is_last) and line.may_be_data()
  }

  line = try first_line(text, is_last)
  chars = line.chars
  if chars.first() is not some('!'..='M') or not is_all_data(chars) { return none }

  // Some programs add a character as a checksum.
  if chars.size > needed_size(chars) + 1 { return none }
  if not is_short(chars) or chars[0] == full_mark { return line }
  if closing_size(text[line.size..], is_last) is none { none } else { line }
}

// Returns the size of the "end" line and of any filler line before it, if they come first.
pub fn closing_size(text: [u8], is_last: Bool) -> Size? {
  claim if succeeds and result is some(size) { is_closing(text, size, is_last) }

  first = try first_line(text, is_last)
  if first.chars == "end" { return first.size }
  if first.chars is not [] | [' '] | ['`'] { return none }

  second = try first_line(text[first.size..], is_last)
  if second.chars == "end" { first.size + second.size } else { none }
}

// Returns none if the line is too long to be part of a file.
fn first_line(text: [u8], is_last: Bool) -> Line? {
  claim if succeeds and result is some(line) { line.is_first_of(text, is_last) }

  (line, rest) = text.first_items(max_line_size).cut('\n')
  if rest is not none {
    return Line { chars: line.strip_suffix("\r") else line, size: line.size + 1 }
  }

  if line.size == max_line_size { return none }
  if not is_last { fail NeedMore {} }
  Line { chars: line, size: line.size }
}

// What's read from the first `size` bytes is what's read when the rest arrive.
pub proof fn lines_ignore_chunks(text: [u8], size: Size, is_last: Bool) {
  require size <= text.size <= Size.max_items()
  claim if file_start(text[..size], false) returns early { file_start(text, is_last) returns early }
  claim if data_line(text[..size], false) returns early { data_line(text, is_last) returns early }
  claim if closing_size(text[..size], false) returns early {
    closing_size(text, is_last) returns early
  }
}

fn is_all_data(chars: [u8]) -> Bool { chars.skip(0, data_chars) == chars.size }

// Whether a data line has too few characters for its count.
pub fn is_short(chars: [u8]) -> Bool { chars.size < needed_size(chars) }

fn needed_size(chars: [u8]) -> Int { 1 + 4 * value_at(chars, 0).ceil_div(3) }

// Appends the bytes that a data line stands for.
pub fn decode(chars: [u8], edit out: List<u8>) {
  require is_all_data(chars)

  end = out.size + value_at(chars, 0)
  for at in 1..needed_size(chars) by 4 {
    var bits = 0
    for offset in 0..4 { bits = bits * 64 + value_at(chars, at + offset) }
    out.extend([u8.wrap(bits >> 16), u8.wrap(bits >> 8), u8.wrap(bits)])
  }

  out.truncate(end)
}

// A short line is filled out with spaces, and a backtick counts as one.
fn value_at(chars: [u8], at: Int) -> Int { Int((chars.get(at) else ' ') - ' ') % 64 }
