// An attachment that's all there has its exact bytes, and an unfinished one is never complete.

import codec
import mailsplit { Completeness, Options, Quoting, default_options }
import ./recorder { record, record_every_way }
import ./samples {
  Fragment, Habit, Spelling, each_sample, importing, letter_top, pdf_letter, pdf_part,
}

// ---- Whole attachments

test "an attachment that's all there has its exact bytes" {
  sample = each_sample()
  is_provable =
    sample.layout != :whole_body or sample.has_length or sample.spelling is :base64 | :uuencode
  verdict: Completeness = if is_provable { :complete } else { :unconfirmed }
  expect record(sample.message().repeat(2), each(1, 1000), default_options()).attachments()
    == List.filled(2, (sample.file(), verdict))
}

// The bytes that mean something to a mailbox, to MIME or to an encoding.
table Awkward     | bytes: Str {
  line_feed       | "\n"
  carriage_return | "\r"
  from_word       | "From x."
  quote           | ">"
  dashes          | "--"
  near_boundary   | "--ab"
  equals          | "="
  space           | " "
  zero            | "\u{0}"
  byte_order_mark | "\u{FEFF}"
}

type Transfer = binary | quoted_printable | base64

data File { pieces: List<Awkward>, transfer: Transfer }

fn File.bytes(self) -> Text { @pieces.map(piece => piece.bytes).join("") }

fn File.part(self, ending: Str) -> Text {
  body = match @transfer {
    :binary => @bytes()
    :quoted_printable =>
      @bytes().bytes.map(byte => "={Int(byte).hex(2).upper_ascii()}=").join(ending)
    :base64 => codec.base64(@bytes()).bytes.chunks(6).map(line => line.utf8_lossy()).join(ending)
  }

  encoding = @transfer.name.replace("_", "-")
  "Content-Type: image/png{ending}Content-Transfer-Encoding: {encoding}{ending}{ending}{body}"
}

fn with_mboxrd_quoting(text: Str) -> Text {
  text.split('\n')
    .map(line => if line.trim_start_chars(">").starts_with("From ") { ">{line}" } else { "{line}" })
    .join("\n")
}

test "any files that are attached and stored come back complete and exact" (
  files: List<File>,
  is_crlf: Bool,
  chunk_size: u8,
) {
  ending = if is_crlf { "\r\n" } else { "\n" }
  parts = files.map(file => "--a{ending}{file.part(ending)}{ending}").join("")
  top = "{letter_top}Content-Type: multipart/mixed; boundary=a\n\n".replace("\n", ending)
  message = "{top}{with_mboxrd_quoting(parts)}--a--{ending}{ending}"
  expect record(message.repeat(2), Int(chunk_size) + 1, default_options()).attachments()
    == (files + files).map(file => (concat([file.bytes()]), Completeness.complete))
}

table Unquoting | quoting: Quoting | file: Str {
  mboxrd        | :mboxrd          | "From a\n>From b\n"
  mboxo         | :mboxo           | "From a\n>>From b\n"
  unquoted      | :unquoted        | ">From a\n>>From b\n"
}

test "the quoting option applies to every message, and is mboxrd by default" {
  row = each(Unquoting.all)
  message = "{letter_top}Content-Type: text/csv\nContent-Length: 17\n\n>From a\n>>From b\n\n"
  expect record(message + message, each(1, 1000), Options { quoting: row.quoting }).attachments()
    == List.filled(2, (concat([row.file]), Completeness.complete))
  expect default_options().quoting == :mboxrd
}

test "a message/global part is opened as an attached message" {
  input = pdf_letter.replace(pdf_part, "Content-Type: message/global\n\nSubject: Old\n\nHello\n")
  expect record_every_way(input, importing).outline()
    == "(multipart[] (message[] (text[] Hello complete) complete) complete)"
}

// ---- Unfinished attachments

test "wherever a file is cut, an attachment is whole or is marked as incomplete" {
  set_time_limit(120s)
  sample = each_sample()
  message = sample.message()

  // The scanner doesn't split at all of these, so some end up inside the cut message.
  var followers: List<Text> = Habit.all.map(habit => sample.message(habit.top()))
  followers.push(sample.message("{Habit.no_seconds.line}\nTo: bo\n"))
  followers.extend(["", "{letter_top}\nThe next letter.\n\n"])
  appended = each(followers)

  for size in 0..=message.size {
    input = concat([message.bytes[..size], appended])
    for (bytes, verdict) in record(input, 1000, default_options()).attachments() {
      expect bytes == sample.file() or verdict != :complete
    }
  }
}

test "mail whose separator reads as a sentence doesn't complete a cut attachment" {
  next =
    "From ann lee <a@b.ae> Mon Jan  3 10:00:00 2005\nTo: bo\n{Fragment.multipart.text}\n--a--\n"
  cut_short = "{letter_top}{Fragment.multipart.text}Content-Type: text/csv\n\na,b\n"
  expect record(cut_short + next, 1000).attachment_verdicts() == [:unconfirmed]
}

test "a download that stopped early is incomplete, though it was stored with its blank line" {
  spelling = each(Spelling.all)
  top = "{letter_top}Content-Type: text/csv\nContent-Transfer-Encoding: {spelling.encoding}\n\n"
  for size in 0..spelling.body.size - 1 {
    found = record("{top}{spelling.body.first_bytes(size)}\n\n{letter_top}", 1000).attachments()
    expect found.size == 1 and found[0].1 != :complete
  }
}

test "a MIME boundary may have 1,000 bytes with its ending, and a longer line ends no part" {
  longest = record_every_way(pdf_letter.replace("--b--", "--b--{" ".repeat(994)}"), importing)
  expect longest.outline() == "(multipart[] (attachment[a.pdf] ABCD complete) complete)"

  too_long = record_every_way(pdf_letter.replace("--b--", "--b--{" ".repeat(995)}"), importing)
  expect too_long.attachment_verdicts() == [:cut_off]
  expect too_long.top_verdicts() == [:cut_off]
}
