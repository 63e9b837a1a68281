// The letters, and the pieces of letters, that the tests of several rules build mailboxes from.

import mailsplit { Options }

pub const extracting = Options { extract_pasted_files: true }
pub const skipping_deleted = Options { skip_deleted: true }

// The importer's options.
pub const importing = Options { extract_pasted_files: true, skip_deleted: true }

// ---- Letters

// The fields of a mail program's header, and a letter's separator with those after it.
pub const usual_fields = "Message-ID: <1@x>\nFrom: ali@pearl.example\n"
pub const letter_top = "From ali@pearl.example Mon Jan  3 10:00:00 2005\n{usual_fields}"

// These have 97 and 120 bytes.
pub const live_letter = "{letter_top}\nKeep\n\n"
pub const deleted_letter = "{letter_top}X-Mozilla-Status: 0009\n\nGone\n\n"

// This is four days newer than the others.
pub const newer_letter =
  "From bo@pearl.example Fri Jan  7 10:00:00 2005\n{usual_fields}\nSecond\n\n"

pub const mixed_field = "Content-Type: multipart/mixed; boundary=b\n"

// The file's bytes are "ABCD".
pub const pdf_part =
  "Content-Type: application/pdf; name=a.pdf\nContent-Transfer-Encoding: base64\n\nQUJDRA==\n"

pub const pdf_letter = "{letter_top}{mixed_field}\n--b\n{pdf_part}--b--\n\n"

pub fn csv_letter(length: Int, body: Str) -> Text {
  "{letter_top}Content-Type: text/csv\nContent-Length: {length}\n\n{body}"
}

// A full line of uuencode and its bytes, and a text with a file pasted into it.
pub const full_line = "M{"86%A".repeat(15)}\n"
pub const full_bytes = "a".repeat(45)
pub const pasted_lease = "See below.\nbegin 644 lease.pdf\n{full_line}#0V%T\n`\nend\nAli\n"

// Returns the mailbox as a crash leaves it, with `size` zeros in place of its bytes from `start`.
pub fn zeroed(mailbox: [u8], start: Size, size: Size) -> List<u8> {
  concat([mailbox[..start], "\u{0}".repeat(size), mailbox[start + size..]])
}

// ---- Pieces for generated mailboxes

// Fragments that, in any order, make mailboxes with every kind of damage and conflict.
pub table Fragment | text: Str {
  monday           | "From ann@example.ae Mon Jan  3 10:00:00 2005\n"
  friday           | "From bo Fri Jan  7 10:00:00 2005\r\nMessage-ID: <1>\r\nTo: ann\r\n"
  bare             | "From \nReceived: x\nTo: bo\n"
  undated          | "From \n"
  empty_message    | "\nFrom bo Fri Jan  7 10:00:00 2005\nTo: ann\nContent-Length: 0\n\n"
  sentence         | "From today, no fee is due\n"
  quoted           | ">From here\n"
  length_of_friday | "Content-Length: 61\n\n\n"
  long_length      | "Content-Length: 400\n\n"
  multipart        | "Content-Type: multipart/mixed; boundary=a\n\n--a\n"
  attached_message | "Content-Type: message/rfc822\n\n"
  base64           | "Content-Type: image/png\nContent-Transfer-Encoding: base64\n\n"
  quoted_printable | "Content-Transfer-Encoding: quoted-printable\n\n"
  uuencode         | "Content-Transfer-Encoding: x-uuencode\n\nbegin 644 a\n#04)#\n"
  uuencode_end     | "`\nend\n"
  attachment       | "Content-Type: text/csv\r\n\r\n"
  closing          | "\r\n--a--\r\n"
  quote            | ">"
  delimiter        | "\n--a"
  dashes           | "--"
  equals           | "="
  space            | " "
  word             | "QUJD"
  line_feed        | "\n"
  carriage_return  | "\r"
  zeros            | "\u{0}\u{0}\u{0}"
  byte_order_mark  | "\u{FEFF}"
}

// Separators as different programs write them. The last few read as sentences.
pub table Habit | line: Str {
  usual         | "From ann@example.ae Mon Jan  3 10:00:00 2005"
  local_sender  | "From ann Mon Jan  3 10:00:00 2005"
  no_seconds    | "From ann Mon Jan  3 10:00 2005"
  wrong_weekday | "From ann Tue Jan  3 10:00:00 2005"
  year_2000_bug | "From a@b.ae Mon Jan  3 10:00:00 105"
  bare          | "From "
  plain_name    | "From ann lee <a@b.ae> Mon Jan  3 10:00:00 2005"
  comment       | "From a@b.ae (Ann Lee) Mon, 3 Jan 2005 10:00:00 +0400"
  unknown_year  | "From a@b.ae Mon Jan  3 10:00:00 205"
}

pub fn Habit.top(self) -> Text { "{@line}\nMessage-ID: <2>\nTo: bo\n" }

// ---- One attachment, in every spelling and place

const csv_file = "a,b\n\nFrom x\n  1\n\t2\n> 3\n--a-b\n\nend\n"

// The ways that `csv_file` can be written in a mailbox.
pub table Spelling | encoding: Str      | body: Str {
  plain            | "8bit"             | "a,b\n\n>From x\n  1\n\t2\n> 3\n--a-b\n\nend\n"
  quoted_printable | "quoted-printable" | "a=2C=\nb\n\n=46rom x\n  1\n\t2\n> 3\n--a-b\n\nend\n"
  base64           | "base64"           | "YSxiCgpGcm9tIHgK\nICAxCgkyCj4gMwotLWEtYgoKZW5kCg==\n"
  uuencode         | "x-uuencode"       | uuencoded_csv
}

// Its first line of data has 30 bytes, so it begins with ">".
pub const uuencoded_csv =
  "begin 644 a\n>82QB\"@I&<F]M('@*(\"`Q\"@DR\"CX@,PHM+6$M8@H*\n$96YD\"@``\n`\nend\n"

// Where a message puts its attachment.
pub type Layout = whole_body | in_multipart | in_attached_message

// A message that holds `csv_file`. Every one has the same MIME boundary, as some programs' do.
pub data Sample { spelling: Spelling, layout: Layout, has_length: Bool, line_ending: Str }

const csv_fields = "Content-Type: text/csv;\n name=a.csv\n"

pub fn Sample.message(self, top: Str = letter_top, fields: Str = csv_fields) -> Text {
  mixed = "Content-Type: multipart/mixed;\n boundary=a\n"
  var header = "{fields}Content-Transfer-Encoding: {@spelling.encoding}\n"
  var body: Text = @spelling.body
  if @layout == :in_attached_message {
    body = "Content-Type: multipart/mixed; boundary=b\n\n--b\n{header}\n{body}\n--b--\n"
    header = "Content-Type: message/rfc822\n"
  }

  if @layout != :whole_body { (header, body) = (mixed, "--a\n{header}\n{body}\n--a--\n") }
  if @has_length {
    header = "Content-Length: {body.replace("\n", @line_ending).size}\n{header}"
  }

  "{top}{header}\n{body}\n".replace("\n", @line_ending)
}

pub fn Sample.file(self) -> List<u8> {
  is_lines = @spelling is :plain | :quoted_printable
  concat([csv_file.replace("\n", if is_lines { @line_ending } else { "\n" })])
}

pub fn each_sample() -> Sample {
  Sample {
    spelling: each(Spelling.all),
    layout: each(Layout.all),
    has_length: each(false, true),
    line_ending: each("\n", "\r\n"),
  }
}
