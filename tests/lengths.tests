// A Content-Length is weighed against the separators, and only a true one confirms a file's end.

import mailsplit { Completeness, default_options }
import time
import ./recorder { record, record_every_way }
import ./samples {
  Fragment, Sample, Spelling, csv_letter, importing, letter_top, live_letter, newer_letter,
  uuencoded_csv,
}

// ---- Lengths and splits

// A letter whose Content-Length, if it has one, is wrong by `error` bytes.
data Letter { lines: u8, error: i8? }

test "wrong lengths lose no message, and the boundary after each is doubtful" (
  letters: List<Letter>,
) {
  var input = "", expected = List<(Int, Bool)>(), is_doubtful = false
  for index, letter in letters {
    // Each is a year newer than the last, so no length may swallow it.
    day = time.Date { year: 2000 + index, month: 1, day: 1 }
    weekday = time.format_http(day.start_of_day()).first_bytes(3)
    body = "From now on.\n".repeat(letter.lines % 4) + "Amal\n"
    length = letter.error.map(error => "Content-Length: {body.size + error}\n") else ""
    expected.push((input.size, is_doubtful))
    input.add("From amal {weekday} Jan  1 00:00:00 {day.year}\nTo: a\nCc: b\n{length}\n{body}\n")

    // A length may leave out the body's last line ending, or count the blank line after it.
    is_doubtful = letter.error is some(error) and not -1 <= error <= 1
  }

  expect record(input, 1000, default_options()).starts() == expected
}

test "the caller is told of a separator that a length overrules, or that has no header" {
  separator = "{Fragment.monday.text}{each("Message-ID: <0>\nTo: ann\n\n", "")}Old words.\n"
  error = if separator.contains("To: ") { 0 } else { each(-separator.size - 5, 0, 50) }
  top = "{letter_top}Content-Length: {12 + separator.size + error}\n\nSee below.\n\n"
  seen = record("{top}{separator}\n", 1000)
  expect seen.starts() == [(0, false)] and seen.doubts() == [top.size]
}

test "a declared length may have 8 bytes of line endings after it, and is wrong with 9" {
  letter = "{letter_top}Content-Length: 4\n\nKeep"
  eight = record_every_way(letter + "\n".repeat(8) + live_letter, importing)
  expect eight.starts() == [(0, false), (121, false)] and eight.endings()[0] == :declared_length
  expect eight.outline() == "(text[] Keep complete)(text[] Keep\n complete)"

  nine = record_every_way(letter + "\n".repeat(9) + live_letter, importing)
  expect nine.starts() == [(0, false), (122, true)] and nine.endings()[0] == :wrong_length
  expect nine.top_verdicts()[0] == :unconfirmed
}

test "a Lines field is ignored" {
  seen = record_every_way("{letter_top}Lines: 1\n\nOne\nTwo\n\n{live_letter}", importing)
  expect seen.starts() == [(0, false), (109, false)] and seen.end() == 206
  expect seen.debris().is_empty() and seen.doubts().is_empty()
  expect seen.outline() == "(text[] One\nTwo\n complete)(text[] Keep\n complete)"
}

// ---- Lengths and verdicts

test "the line endings after a declared length aren't part of the attachment" {
  message = "{letter_top}Content-Type: text/csv\nContent-Length: 3\n\na,b"
  gap = each("", "\n", "\r\n\r\n")
  verdict: Completeness = if gap == "\n" { :complete } else { :unconfirmed }
  expect record(message + gap, 1).attachments() == [(concat(["a,b"]), verdict)]
}

test "line endings that fill a cut file's declared length don't complete it" {
  seen = record(csv_letter(9, "fee,150\n\n") + newer_letter, each(1, 1000))
  expect seen.attachments() == [(concat(["fee,150\n\n"]), Completeness.unconfirmed)]
  expect seen.endings()[0] == :declared_length and seen.are_doubtful() == [false, false]
}

test "mail that happens to fill a cut attachment's declared length doesn't complete it" {
  next = "{letter_top}\nThe next letter.\n"
  kept = each("a,b\n\n", "a,b\n", "a,")
  top = "{letter_top}Content-Type: text/csv\nContent-Length: {kept.size + next.size}\n\n"
  expect record("{top}{kept}{next}\n", 1000).attachment_verdicts() == [:unconfirmed]
}

// The verdict on a padded base64 attachment that's the whole body of a message.
fn base64_verdict_by_ending(length: Str, after: Str) -> Completeness {
  record("{letter_top}{length}{Fragment.base64.text}QQ==\n{after}", 1000).attachment_verdicts()[0]
}

test base64_verdict_by_ending {
  "", "\n"                      => :complete
  "Content-Length: 5\n", ""     => :complete
  "Content-Length: 900\n", "\n" => :unconfirmed
  "Content-Length: 2\n", "\n"   => :unconfirmed
  "", "\n\u{0}\u{0}"            => :unconfirmed
  "", ""                        => :cut_off
  "Content-Length: 900\n", ""   => :cut_off
}

fn csv_verdict_by_length(body: Str, length: Size) -> Completeness {
  found = record(csv_letter(length, body), 1).attachments()
  expect found == record(csv_letter(length, body) + newer_letter, 1000).attachments()
  expect found[0].0 == body.bytes[..length]
  found[0].1
}

test csv_verdict_by_length {
  "a,b\n1,2\n\n", 7 => :unconfirmed
  "a,b\n1,2\n\n", 8 => :complete
  "a,b\n1,2\n\n", 9 => :unconfirmed
  "a,b\r\n\r\n", 3  => :unconfirmed
  "a,b\r\n\r\n", 4  => :unconfirmed
  "a,b\r\n\r\n", 5  => :complete
  "a,b\r\n\r\n", 6  => :unconfirmed
  "a,b\r\n\r\n", 7  => :unconfirmed
}

test "whatever length is declared, a file that's called complete has its exact bytes" {
  sample = Sample {
    spelling: each(Spelling.plain, Spelling.quoted_printable),
    layout: :whole_body,
    has_length: false,
    line_ending: each("\n", "\r\n"),
  }

  after = each("", newer_letter, "\u{0}\u{0}")
  for length in 0..sample.message().size {
    input = sample.message("{letter_top}Content-Length: {length}\n") + after
    [(bytes, verdict)] = record(input, 1000).attachments() else panic("there's one attachment")
    expect bytes == sample.file() or verdict != :complete
  }
}

// Bodies that a declared length can end, and whether it takes one line ending to confirm that.
table Counted      | type_name: Str   | encoding: Str      | body: Str         | needs_ending: Bool {
  unencoded        | "text/csv"       | "8bit"             | "a,b"             | true
  binary           | "image/png"      | "binary"           | "a"               | true
  quoted_printable | "text/csv"       | "quoted-printable" | "a=2Cb"           | true
  base64           | "text/csv"       | "base64"           | "QUJD"            | false
  uuencode         | "text/csv"       | "x-uuencode"       | uuencoded_csv     | false
  text             | "text/plain"     | "8bit"             | "Hello"           | false
  attached_message | "message/rfc822" | "8bit"             | "To: bo\n\nHello" | false
}

test "among any line endings, a length only confirms a file that has exactly one after it" {
  row = each(Counted.all)
  var endings = List<Str>()
  for _ in 0..each(0..=3) { endings.push(each("\n", "\r\n")) }
  half = each("", "\r")
  body = row.body + endings.join("") + half
  exact = if half.is_empty() { endings.last().map(last => body.size - last.size) } else { none }

  top = "{letter_top}Content-Type: {row.type_name}\nContent-Transfer-Encoding: {row.encoding}\n"
  after = each("", newer_letter)
  for length in row.body.size..=body.size {
    seen = record("{top}Content-Length: {length}\n\n{body}{after}", 1)
    is_confirmed = length == exact or not row.needs_ending
    expect seen.endings()[0] == :declared_length
    expect seen.top_verdicts()[0] == if is_confirmed { :complete } else { :unconfirmed }
  }
}
