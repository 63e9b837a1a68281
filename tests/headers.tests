// A part is only complete if its header shows where its bytes begin, and that they're the file's.

import mailsplit { Completeness, default_options }
import ./recorder { record, record_every_way, small_limits }
import ./samples {
  Fragment, Habit, Layout, Sample, Spelling, extracting, letter_top, live_letter, mixed_field,
  pasted_lease, pdf_letter, pdf_part,
}

// ---- Odd lines and long headers

// Lines that real headers have, though they aren't fields as RFC 5322 writes them.
table OddLine        | text: Str                              | may_be_first: Bool {
  old_separator      | ">From ann Mon Jan  3 10:00:00 2005\n" | true
  older_separator    | ">>From - \n"                          | true
  space_after_name   | "Subject : Lease\n"                    | true
  wrapped_value      | "for licensing; Mon, 3 Jan 2005\n"     | false
  wrapped_and_folded | "and so\n on\n"                        | false
}

test "odd lines in a header hide neither its message, its length nor its attachment" {
  (odd, error) = (each(OddLine.all), each(0, 500))
  var lines: List<Text> = [
    "X-Account-Key: a\n",
    "Message-ID: <2>\n",
    "Content-Type: image/png\n",
    "Content-Length: {5 + error}\n",
    "Content-Transfer-Encoding: base64\n",
  ]

  place = each(Int(not odd.may_be_first)..lines.size)
  lines.insert(place, odd.text.repeat(each(1..=3)))
  first = "{letter_top}\nHello\n\n"
  second = "{each(Habit.usual, Habit.bare).line}\n{lines.join("")}\nQUJD\n\n"
  seen = record(first + second + first, each(1, 1000), default_options())
  expect seen.starts() == [(0, false), (first.size, false), (first.size + second.size, error != 0)]

  // A separator after the first Content- field may be that of appended mail.
  is_in_doubt = error != 0 or (odd is :old_separator | :older_separator and place > 2)
  verdict: Completeness = if is_in_doubt { :unconfirmed } else { :complete }
  expect seen.attachments() == [(concat(["ABC"]), verdict)]
}

test "the limit on headers applies to parts too" {
  part = "Content-Type: text/csv\nX-Long: {"a".repeat(300)}\n\na,b"
  message = "{letter_top}{Fragment.multipart.text}{part}\n--a--\n\n"
  expect record(message, 1000, small_limits).attachment_verdicts()[0] == :header_too_long
  expect record(message, 1000, default_options()).attachment_verdicts()[0] == :complete
}

// ---- A body with no blank line before it

// Returns the outline of `pdf_letter` once `from` is replaced in it.
fn outline_with(from: Str, to: Str) -> List<u8> {
  record_every_way(pdf_letter.replace(from, to), default_options()).outline()
}

test "a file that begins with the end of its header is unconfirmed" {
  junk: List<u8> = [0x72, 0x8A, 0x72]
  (from, to, file) = each(
    ("base64\n\n", "base64\nContent-Description: Trade licence\ncopy\n\n", concat([junk, "ABCD"])),
    (": base64", ":\nbase64", concat(["base64\n\nQUJDRA=="])),
  )

  expect record_every_way(pdf_letter.replace(from, to), default_options()).attachments()
    == [(file, Completeness.unconfirmed)]
}

test "a text is unconfirmed if it begins with the end of its header, or no blank line is before it" {
  expect outline_with(": multipart", ":\nmultipart")
    == "(text[] multipart/mixed; boundary=b\n\n--b\n{pdf_part}--b--\n unconfirmed)"
  expect record_every_way("{letter_top}Hello there\n\n{live_letter}", default_options()).outline()
    == "(text[] Hello there\n unconfirmed)(text[] Keep\n complete)"
}

test "a file is still complete after a wrapped value in mid-header, or a multipart with no blank line" {
  (from, to) = each(
    ("Content-Transfer", "Content-Description: Trade licence\ncopy\nContent-Transfer"),
    ("\n\n--b\n", "\n--b\n"),
  )

  expect outline_with(from, to) == "(multipart[] (attachment[a.pdf] ABCD complete) complete)"
}

test "a pasted file keeps its own verdict in a text with no blank line before it" {
  expect record_every_way("{letter_top}begin 644 a.pdf\n#0V%T\nend\n\n", extracting).outline()
    == "(text[] (attachment[a.pdf] Cat complete) unconfirmed)"
}

// ---- A file that's kept elsewhere

const removal_note = "You deleted an attachment from this message."

test "a file that was detached, or was never sent, is unconfirmed" {
  detached = `X-Mozilla-Altered: AttachmentDetached; date="Mon Jan 03 10:00:00 2005"`
  deleted = "x-mozilla-altered: AttachmentDeleted"
  (fields, name, body) = each(
    ("application/pdf; name=a.pdf\n{detached}", "a.pdf", removal_note),
    ("text/x-moz-deleted; name=\"Deleted: a.pdf\"\n{deleted}", "Deleted: a.pdf", removal_note),
    (
      "message/external-body; access-type=local-file; name=a.pdf",
      "a.pdf",
      "Content-Type: application/pdf\n",
    ),
  )

  expect outline_with(pdf_part, "Content-Type: {fields}\n\n{body}\n")
    == "(multipart[] (attachment[{name}] {body} unconfirmed) complete)"
}

test "X-Mozilla-Altered in a letter's header changes nothing for the file inside it" {
  expect outline_with(letter_top, "{letter_top}X-Mozilla-Altered: AttachmentDetached\n")
    == "(multipart[] (attachment[a.pdf] ABCD complete) complete)"
}

// Lines for an attachment's header, and whether each says that its file is kept elsewhere.
table FileField  | text: Str                                      | is_elsewhere: Bool {
  detached       | "X-Mozilla-Altered: AttachmentDetached\n"      | true
  no_value       | "X-Mozilla-Altered:\n"                         | true
  spaced         | "X-Mozilla-Altered :\n\tanything\n"            | true
  longer_name    | "X-Mozilla-Altered-By: a\n"                    | false
  folded         | "Subject: a\n X-Mozilla-Altered: b\n"          | false
  names_the_type | "Content-Description: message/external-body\n" | false
}

// Puts a letter in capitals if the bit for its place is set, and otherwise in lower case.
fn recased(text: Str, capitals: u32) -> Text {
  var out = List<u8>()
  for at, byte in text.bytes {
    out.push(
      if ((capitals >> (at % 32)) & 1) == 1 { byte.upper_ascii() } else { byte.lower_ascii() }
    )
  }

  out.utf8_lossy()
}

type FewFileFields = List<FileField> where it.size <= 2

test "a whole attachment is unconfirmed just if its own header says that it's kept elsewhere" (
  spelling: Spelling,
  layout: Layout,
  is_crlf: Bool,
  before: FewFileFields,
  is_external: Bool,
  after: FewFileFields,
  capitals: u32,
) {
  sample = Sample {
    spelling,
    layout,
    has_length: true,
    line_ending: if is_crlf { "\r\n" } else { "\n" },
  }

  type_field = "Content-Type: {if is_external { "message/external-body" } else { "text/csv" }}\n"
  lines = before.map(row => row.text) + [type_field[..]] + after.map(row => row.text)
  fields = recased(lines.join(""), capitals) + "Content-Disposition: inline; filename=a.csv\n"

  // The letter's other parts, and the next letter, are as they'd be with a plain header.
  plain = record(sample.message(), 1000, default_options()).outline()
  is_elsewhere = is_external or (before + after).any(row => row.is_elsewhere)
  verdict = if is_elsewhere { "unconfirmed" } else { "complete" }
  expected =
    plain.replace(concat([sample.file(), " complete"]), concat([sample.file(), " {verdict}"]))
  expect record(sample.message(letter_top, fields) + sample.message(), 1000, default_options())
      .outline()
    == expected + plain
}

test "X-Mozilla-Altered changes nothing for a text, its pasted file or an attached message" {
  rest = each("\n{pasted_lease}", "{Fragment.attached_message.text}{pdf_part}")
  expect record_every_way(
    "{letter_top}{mixed_field}\n--b\n{FileField.detached.text}{rest}--b--\n\n",
    extracting,
  ).outline()
    == record_every_way("{letter_top}{mixed_field}\n--b\n{rest}--b--\n\n", extracting).outline()
}
