// On request, a file that was pasted into a plain text as uuencode comes as an attachment.

import mailsplit { Options, default_options }
import ./recorder { one_chunk, record, record_every_way, small_limits }
import ./samples {
  Fragment, Habit, extracting, full_bytes, full_line, letter_top, mixed_field, pasted_lease,
}

// ---- What's extracted

test "a pasted file is an attachment inside its text, with either line ending" {
  ending = each("\n", "\r\n")
  letter = "{letter_top}\n{pasted_lease}\n".replace("\n", ending)
  file = "(attachment[lease.pdf] {full_bytes}Cat complete)"
  expect record(letter, each(1, 1000), extracting).outline()
    == "(text[] See below.{ending}{file}Ali{ending} complete)"
}

test "a pasted file stays in its text by default" {
  expect pasted_lease.size == 109
  expect record("{letter_top}\n{pasted_lease}\n", 1000, default_options()).outline()
    == "(text[] {pasted_lease} complete)"
}

test "nothing is extracted from lines that only resemble a file, or from anything but plain text" {
  rest = each(
    "\nbegin 100 days after signing\nTHE LEASE\nthat we sent.\nend\n\n",
    "\n> begin 644 a.pdf\n> #0V%T\n> end\n\n",
    "\nbegin 648 a.pdf\n#0V%T\nend\n\n",
    "\nbegin 644 a.pdf\n#0V%TXX\nend\n\n",
    "Content-Type: text/html\n\n{pasted_lease}\n",
    "Content-Type: text/enriched\n\n{pasted_lease}\n",
    "Content-Type: text/plain; name=a.uue\n\n{pasted_lease}\n",
    "{mixed_field}\n{pasted_lease}--b--\n{pasted_lease}\n",
  )

  expect record(letter_top + rest, each(1, 1000), extracting)
    == record(letter_top + rest, 1000, default_options())
}

test "a pasted file ends with its own text, at any depth" {
  attached = "--b\n{Fragment.attached_message.text}\n>From Ali\nbegin 644 a\n#0V%T\n"
  expect record_every_way("{letter_top}{mixed_field}\n{attached}--b\n\nend\n--b--\n\n", extracting)
      .outline()
    == "(multipart[] (message[] (text[] From Ali\n(attachment[a] Cat cut_off) complete) complete)"
      + "(text[] end complete) complete)"
}

type Pasting = other(Fragment) | file_start | data_line | short_line | closing

fn Pasting.text(self) -> Str {
  match self {
    :other(fragment) => fragment.text
    :file_start => "\nbegin 644 a\n#0V%T\n"
    :data_line => full_line
    :short_line => "#0P\n"
    :closing => "`\r\nend\n"
  }
}

test "extracting changes no split, doubt, ending or letter's verdict, and chunks change nothing" (
  pieces: List<Pasting>,
  chunk_size: u8,
) {
  input = letter_top + pieces.map(piece => piece.text()).join("")
  options = Options { ..small_limits, extract_pasted_files: true }
  (off, on) = (record(input, one_chunk), record(input, one_chunk, options))
  expect on.without_content() == off.without_content()
  expect on.top_verdicts() == off.top_verdicts() and on.loose_text() == off.loose_text()
  expect record(input, 1, options) == on
  expect record(input, Int(chunk_size) + 1, options) == on
}

// ---- Verdicts

test "a line that isn't a pasted file's cuts it off, and is text or begins another" {
  files = "begin 644 a.pdf\n{full_line}begin 0600 b.pdf\n#9F5E\nend\nbegin 644 c.pdf\n{full_line}"
  expect record_every_way("{letter_top}\n{files}ALI\n\nRegards\n\n", extracting).outline()
    == "(text[] (attachment[a.pdf] {full_bytes} cut_off)(attachment[b.pdf] fee complete)"
      + "(attachment[c.pdf] {full_bytes} cut_off)ALI\n\nRegards\n complete)"
}

test "a pasted file has its own verdict when the mailbox ends early" {
  (lines, file) = each(("M86%A", "aaa{"\u{0}".repeat(42)} cut_off"), ("#0V%T\nend", "Cat complete"))
  rest = "\nbegin 644 a.pdf\n{lines}"
  expect record_every_way(letter_top + rest, extracting).outline()
    == "(text[] (attachment[a.pdf] {file}) cut_off)"
  expect record(letter_top + rest, 1000, extracting).endings() == [:abrupt]
}

test "a pasted file may have a short line, a checksum or no data" {
  (lines, file) = each(
    ("{full_line}#0P\n\nend\n", "{full_bytes}C\u{0}\u{0} unconfirmed"),
    ("#0V%TX\n \nend\n", "Cat complete"),
    ("`\nend\n", " complete"),
  )

  expect record_every_way("{letter_top}\nbegin 644 a.pdf\n{lines}\n", extracting).outline()
    == "(text[] (attachment[a.pdf] {file}) complete)"
}

test "wherever a letter is cut, a pasted file is whole or is marked as incomplete" {
  letter = "{letter_top}\n{pasted_lease}\n".replace("\n", each("\n", "\r\n"))
  appended = each(["", "\n\n"] + Habit.all.map(habit => "{habit.top()}\n{pasted_lease}\n"))
  for size in 0..=letter.size {
    for (bytes, verdict) in record(letter.first_bytes(size) + appended, 1000, extracting)
        .attachments() {
      expect bytes == "{full_bytes}Cat" or verdict != :complete
    }
  }
}
