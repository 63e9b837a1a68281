// A crash's zeros never leave a wrong file complete, and a letter that has any gets a warning.

import mailsplit { Completeness, default_options }
import ./recorder { one_chunk, record, small_limits }
import ./samples {
  Fragment, deleted_letter, each_sample, extracting, full_bytes, letter_top, live_letter,
  pasted_lease, pdf_letter, skipping_deleted, zeroed,
}

// ---- Warnings

test "wherever zeros overwrite a mailbox, just the letters that have one are marked, skipped or not" {
  middle = each(pdf_letter, pdf_letter.replace("base64", "binary"), deleted_letter)
  mailbox = "{each(live_letter, deleted_letter)}{middle}{live_letter}".bytes
  size = each(1, 64, 214)
  for start in 0..=mailbox.size - size {
    input = zeroed(mailbox, start, size)
    off = record(input, one_chunk, default_options()).stretches
    expected = off.map(stretch => stretch.start is not none and stretch.source.has(0))
    for all in [off, record(input, one_chunk, skipping_deleted).stretches] {
      expect all.map(stretch => stretch.warnings.has(:zeros)) == expected
    }
  }
}

// ---- Verdicts

test "zeros that fill the lookahead are debris, and the attachment that they end is cut off" {
  file = "\u{0}\u{0}{"\n".repeat(197)}"
  header = "Content-Type: image/png\nContent-Transfer-Encoding: binary\n\n"
  message = "{letter_top}{Fragment.multipart.text}{header}{file}\n--a--\n\n"
  expect record(message, 1, small_limits).attachment_verdicts() == [:cut_off]
  expect record(message, 1, default_options()).attachments()
    == [(concat([file]), Completeness.complete)]
}

test "zeros that a crash left in place of an attachment's end don't complete it" {
  top = "{letter_top}Content-Type: text/csv\nContent-Length: 8\n\n"
  expect record("{top}a,b\n{"\u{0}".repeat(4)}", 1000).attachment_verdicts()[0] == :unconfirmed
}

test "wherever zeros overwrite a file, an attachment is whole or is marked as incomplete" {
  set_time_limit(120s)
  sample = each_sample()
  mailbox = sample.message().repeat(2).bytes

  // The longest run goes from the middle of one message to the same place in the next.
  size = each(1, 20, mailbox.size / 2)
  for start in 0..mailbox.size / 2 {
    input = zeroed(mailbox, start, size)
    for (bytes, verdict) in record(input, 1000, default_options()).attachments() {
      expect bytes == sample.file() or verdict != :complete
    }
  }
}

test "wherever zeros overwrite a letter, a pasted file is whole or is marked as incomplete" {
  letter = "{letter_top}\n{pasted_lease}\n".replace("\n", each("\n", "\r\n")).bytes
  size = each(1, 2, 20, 70)
  for start in 0..=letter.size - size {
    input = zeroed(letter, start, size)
    for (bytes, verdict) in record(input, 1000, extracting).attachments() {
      expect bytes == "{full_bytes}Cat" or verdict != :complete
    }
  }
}
