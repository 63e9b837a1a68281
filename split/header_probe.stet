// Looks at the lines after a From line, to see how much they look like a message's header.

part proofs/header_probe

import /lines { blanks }
import ./last_from

// How much the lines after a From line look like a header.
pub type HeaderStrength =
  | absent  // They have no field that mail is known to have.
  | cut_off  // They're fields as far as they go, but the input ends before they show much.
  | sparse  // They have one known field.
  | typed  // They have several, but only those that a person might type at the top of a memo.
  | machine_made  // They have several, including one that only mail programs write.

// What a header says about the size of its body. A length is unusable if it isn't a number, if
// there are two that differ, or if the header has no blank line to count it from.
pub type DeclaredLength = undeclared | unusable | bytes(Size)

pub data Probe {
  strength: HeaderStrength,
  // The size of the header, with its blank line if it has one.
  size: Size,
  length: DeclaredLength,
  // The bytes ran out before the header's end was clear, so more of them could change the answer.
  ran_out: Bool,
}

const typed_fields: [Str; 8] = ["from", "to", "cc", "bcc", "subject", "date", "sender", "reply-to"]

const machine_fields: [Str; 14] = [
  "received", "return-path", "delivered-to", "message-id", "in-reply-to", "mime-version",
  "content-type", "content-length", "content-transfer-encoding", "x-mailer", "x-mozilla-status",
  "x-gm-thrid", "x-uid", "x-uidl",
]

const name_bytes = ascii_set_where(c => c is '!'..='~' and c != ':')

// A header may have this many lines in a row that aren't fields. More than that are its body.
const max_stray_lines = 8

type Tally {
  known: Size = 0,
  has_machine_field: Bool = false,
  length: DeclaredLength = :undeclared,
  // Where the last field ends, and how many other lines have come since.
  size: Size = 0,
  stray_lines: Size = 0,
}

// Reads the header at the start of `bytes`.
pub fn probe(bytes: [u8]) -> Probe {
  var tally = Tally {}, at = 0
  loop {
    (line, rest) = bytes[at..].cut('\n')
    if rest is none { return tally.run_out_in(line) }

    at += line.size + 1
    if tally.read_line(line, end: at) is some(found) { return found }
  }
}

// Unless a probe says that the bytes ran out, more of them change nothing.
pub proof fn probe_ignores_more(bytes: [u8], size: Size) {
  require size <= bytes.size <= Size.max_items()
  claim if probe(bytes[..size]) returns early and not early.ran_out {
    if probe(bytes) returns late { late == early }
  }

  probes_end_alike(bytes, size)
}

// Reads a whole line, without its line feed. Returns the answer if the header goes no further.
fn Tally.read_line(edit self, line: [u8], end: Size) -> Probe? {
  if line.is_empty() or line == "\r" {
    if @stray_lines > 0 { return @unfinished() }
    return Probe { strength: @strength(), size: end, length: @length, ran_out: false }
  }

  is_part_of_field = @read_field(line)
  if not (is_part_of_field or @may_skip(line)) { return @unfinished() }

  // If a program dies while it's writing a header, the next message is appended to that half of a
  // line. The fields after it are then another message's.
  if last_from.is_appended(line) { return @unfinished() }

  if is_part_of_field { (@size, @stray_lines) = (end, 0) } else { @stray_lines += 1 }
  none
}

// Returns whether the line begins a field or continues one.
fn Tally.read_field(edit self, line: [u8]) -> Bool {
  name_size = line.skip(0, name_bytes)
  colon = line.skip(name_size, blanks)
  if name_size == 0 { return colon > 0 and @size > 0 and @stray_lines == 0 }
  if line.get(colon) != ':' or line.starts_with("From ") { return false }

  @add(line[..name_size], line[colon + 1..])
  true
}

// Mail that was delivered twice keeps its old separators, quoted, and some programs wrap a value
// with no indent. Such a line is only part of the header if a field comes after it.
fn Tally.may_skip(self, line: [u8]) -> Bool {
  is_old_separator = line.starts_with(">") and line.trim_start_chars(">").starts_with("From ")
  may_be_wrapped = @size > 0 and not line.starts_with("--") and not line.contains("From ")
  @stray_lines < max_stray_lines and (is_old_separator or may_be_wrapped)
}

fn Tally.add(edit self, name: [u8], value: [u8]) {
  is_machine_field = machine_fields.any(field => name.equals_no_case_ascii(field))
  if is_machine_field { @has_machine_field = true }
  if is_machine_field or typed_fields.any(field => name.equals_no_case_ascii(field)) { @known += 1 }

  if name.equals_no_case_ascii("content-length") {
    length = parse_length(value)
    @length = if @length == :undeclared or @length == length { length } else { :unusable }
  }
}

fn parse_length(value: [u8]) -> DeclaredLength {
  number = value.trim().parse_digits(10) else return :unusable
  :bytes(Size.of(number) else return :unusable)
}

fn Tally.strength(self) -> HeaderStrength {
  match @known {
    0 => :absent
    1 => :sparse
    else => if @has_machine_field { :machine_made } else { :typed }
  }
}

// Describes a header that has no blank line.
fn Tally.unfinished(self) -> Probe {
  length: DeclaredLength = if @length == :undeclared { :undeclared } else { :unusable }
  Probe { strength: @strength(), size: @size, length, ran_out: false }
}

// Describes a header whose bytes stop in the middle of `line`.
fn Tally.run_out_in(edit self, line: [u8]) -> Probe {
  claim result.ran_out

  may_become_field = line.skip(0, name_bytes) == line.size or line == "\r"
  is_in_header = @read_field(line) or (may_become_field and @stray_lines == 0)
  strength: HeaderStrength = if is_in_header and @known < 2 { :cut_off } else { @strength() }
  Probe { ..@unfinished(), strength, ran_out: true }
}
