// A sentence never splits a letter, and a line that may be a separator is a split or a doubt.

import mailsplit { default_options }
import time
import ./recorder { record, record_every_way }
import ./samples { Habit, csv_letter, importing, letter_top, live_letter, usual_fields }

// ---- Lines that are text

test "no mix of the words that people write after From splits a letter" {
  who = each("today", "next", "Ahmed", "our meeting on", "ann@example.ae I heard on")
  when = each("", " Mon Jan 3 10:00 2005", " Mon, 3 Jan 2005 10:00", " Monday 3 January 2005")
  after = each("", "To: Friday\n", "To: Licensing\nDate: today\nSubject: Fees\n\n")
  length = each("", "Content-Length: 10\n")
  letter = "{letter_top}{length}\nDear Sir,\n\nFrom {who}{when}{each("", ".", " ASAP")}\n{after}"
  expect record(letter, 1000).starts().size == 1
}

test "a file whose lines end only in CR is all debris" {
  seen = record_every_way(live_letter.repeat(2).replace("\n", "\r"), importing)
  expect seen.debris() == [(0, 194)] and seen.starts().is_empty() and seen.doubts().is_empty()
}

// ---- Lines that split

test "a separator may have the year 105 or 19105, or a leap second" {
  (written, meant) = each(
    ("Fri Jan  7 10:00:00 105", "2005-01-07T10:00:00"),
    ("Fri Jan  7 10:00:00 19105", "2005-01-07T10:00:00"),
    ("Sat Dec 31 23:59:60 2005", "2005-12-31T23:59:59"),
  )

  letter = "From bo@pearl.example {written}\n{usual_fields}\nx\n\n"
  seen = record(letter + letter, each(1, 1000))
  expect seen.starts() == [(0, false), (letter.size, false)] and seen.doubts().is_empty()
  expect seen.separators().all(line => line.date == time.parse("{meant}Z"))
}

test "a separator may have 1,000 bytes with its ending, and a longer line is text" {
  (spaces, starts, end) = each((952, [0, 97][..], 1146), (953, [0][..], 1147))
  input = live_letter + live_letter.replace("2005", "2005{" ".repeat(spaces)}")
  seen = record_every_way(input, importing)
  expect seen.starts() == starts.map(start => (start, false)) and seen.end() == end
  expect seen.debris().is_empty() and seen.doubts().is_empty()
}

// ---- Lines that are at least a doubt

// Returns the doubts about a letter that has this line and these fields after it.
fn doubts_about_sentence(line: Str, fields: Str) -> List<Int> {
  seen = record("{letter_top}\nhi\n\n{line}\n{fields}\nx\n\n", 1)
  expect seen.starts() == [(0, false)]
  seen.doubts()
}

const typed_fields = "From: bo@pearl.example\nTo: licensing@zone.example\nSubject: Lease\n"

test doubts_about_sentence {
  "From Ali Hassan Fri Jan  7 10:00:00 2005", typed_fields       => [95]
  "From Ali Hassan Fri Jan  7 10:00:00 2005", "Subject: Lease\n" => []
  "From the applicant we got this", typed_fields                 => []
}

test "a dated From line before any two known fields is reported, whatever its sender" {
  sender = each("ali", "Ali Hassan", "ali hassan <a@b.ae>", "a@b.ae (Ali)", "me; From Ali Hassan")
  date = each(
    "Fri Jan  7 10:00:00 2005",
    "Fri Jan 7 10:00 205",
    "Sat, 31 Dec 2005 23:59:60 +0400",
    "Fri Jan 7 10:00:00 2005 remote from gulf",
  )

  fields = each("To: a\nSubject: b\n", "From: a\nDate: b\n", "To: a\nMessage-ID: <2>\n")
  ending = each("\n", "\r\n")
  before = each("", "{letter_top}\nhi\n", "{letter_top}\nhi\n\n", csv_letter(2, "hi\n"))
    .replace("\n", ending)
  next = "From {sender} {date}\n{fields}\nx\n\n".replace("\n", ending)
  seen = record(before + next, each(1, 1000))
  expect seen.has_start_or_doubt_at(before.size)
}

test "wherever a letter is cut, the mail that follows starts a message or raises a doubt" {
  letter =
    "{letter_top}Received: by a\n\twith b\nSubject: Our lease\n\nWe sent it,\n> > as\n  asked.\n"
  next = "{each(Habit.all).top()}\nThe next letter.\n\n"
  chunk_size = each(1, 1000)
  for size in letter_top.size - usual_fields.size..=letter.size {
    // This makes ">From ", which is just how a mailbox stores a letter's own From line.
    if letter.bytes[..size].ends_with("\n>") { continue }

    seen = record(letter.first_bytes(size) + next, chunk_size, default_options())
    expect seen.has_start_or_doubt_at(size)
  }
}
