// Looks at the lines after a From line, to see how much they look like a message's header.

part proofs/header_probe

import ./separator

// How much the lines after a From line look like a header.
pub type HeaderStrength =
  | absent  // They have no field that mail is known to have.
  | cut_off  // They're fields as far as they go, but the input ends before they show much.
  | sparse  // They have one known field.
  | typed  // They have several, but only those that a person might type at the top of a memo.
  | machine_made  // They have several, including one that only mail programs write.

// What a header says about the size of its body. A length is unusable if it isn't a number, if
// there are two that differ, or if the header has no blank line to count it from.
pub type DeclaredLength = undeclared | unusable | bytes(Size)

pub data Probe {
  strength: HeaderStrength,
  // The size of the header, with its blank line if it has one.
  size: Size,
  length: DeclaredLength,
  // The bytes ran out inside the header, so more of them could change the answer.
  ran_out: Bool,
}

const typed_fields: [Str; 8] = ["from", "to", "cc", "bcc", "subject", "date", "sender", "reply-to"]

const machine_fields: [Str; 14] = [
  "received", "return-path", "delivered-to", "message-id", "in-reply-to", "mime-version",
  "content-type", "content-length", "content-transfer-encoding", "x-mailer", "x-mozilla-status",
  "x-gm-thrid", "x-uid", "x-uidl",
]

const name_bytes = ascii_set_where(c => c is '!'..='~' and c != ':')

type Tally {
  known: Size = 0,
  has_machine_field: Bool = false,
  length: DeclaredLength = :undeclared,
}

// Reads the header at the start of `bytes`.
pub fn probe(bytes: [u8]) -> Probe {
  var tally = Tally {}, size = 0

  // Mail that was delivered twice keeps its first separator, quoted, at the top of its header.
  if bytes.starts_with(">From ") {
    size = 1 + (bytes.find('\n') else return tally.unfinished(0, ran_out: true))
  }

  loop {
    (line, rest) = bytes[size..].cut('\n')
    if rest is not none and (line.is_empty() or line == "\r") {
      size += line.size + 1
      return Probe { strength: tally.strength(), size, length: tally.length, ran_out: false }
    }

    name_size = line.skip(0, name_bytes)
    is_field = name_size > 0 and line.get(name_size) == ':'
    is_folded = size > 0 and line.first() is some(' ' | '\t')
    may_become_field = rest is none and (name_size == line.size or line == "\r")
    if is_field { tally.add(line[..name_size], line[name_size + 1..]) }
    if rest is none {
      return tally.unfinished(size, ran_out: is_field or is_folded or may_become_field)
    }

    if not (is_field or is_folded) or ends_in_separator(line) {
      return tally.unfinished(size, ran_out: false)
    }

    size += line.size + 1
  }
}

// Unless a probe says that the bytes ran out, more of them change nothing.
pub proof fn probe_ignores_more(bytes: [u8], size: Size) {
  require size <= bytes.size <= Size.max_items()
  claim if probe(bytes[..size]) returns early and not early.ran_out {
    if probe(bytes) returns late { late == early }
  }

  probes_end_alike(bytes, size)
}

// If a program dies while it's writing a header, the next message is appended to that half of a
// line. The fields after it are then another message's.
fn ends_in_separator(line: [u8]) -> Bool {
  (before, after) = line.cut_last_bytes("From ")
  after is some(rest) and separator.place_in_line(before, rest.trim_end()) == :appended
}

fn Tally.add(edit self, name: [u8], value: [u8]) {
  is_machine_field = machine_fields.any(field => name.equals_no_case_ascii(field))
  if is_machine_field { @has_machine_field = true }
  if is_machine_field or typed_fields.any(field => name.equals_no_case_ascii(field)) { @known += 1 }

  if name.equals_no_case_ascii("content-length") {
    length = parse_length(value)
    @length = if @length == :undeclared or @length == length { length } else { :unusable }
  }
}

fn parse_length(value: [u8]) -> DeclaredLength {
  number = value.trim().parse_digits(10) else return :unusable
  :bytes(Size.of(number) else return :unusable)
}

fn Tally.strength(self) -> HeaderStrength {
  match @known {
    0 => :absent
    1 => :sparse
    else => if @has_machine_field { :machine_made } else { :typed }
  }
}

// Describes a header that has no blank line.
fn Tally.unfinished(self, size: Size, ran_out: Bool) -> Probe {
  Probe {
    strength: if ran_out and @known < 2 { :cut_off } else { @strength() },
    size,
    length: if @length == :undeclared { :undeclared } else { :unusable },
    ran_out,
  }
}
