// A split that leaves a letter's multipart open is doubtful, unless a length ends the letter there.

import mailsplit { Ending }
import ./recorder { record, record_every_way }
import ./samples { Fragment, letter_top, mixed_field, newer_letter }

test "a split at an attached message's own separator is doubtful" {
  attached = "--b\nContent-Type: message/rfc822\n\n{letter_top}\nolder\n"
  pdf = "--b\nContent-Type: application/pdf\nContent-Transfer-Encoding: base64\n\nJVBERg==\n"
  input = "{letter_top}{mixed_field}\n{attached}{pdf}--b--\n\n{newer_letter}"
  seen = record_every_way(input)
  expect seen.are_doubtful() == [false, true, false]
  expect seen.endings() == [:doubtful_boundary, :blank_line, :blank_line]
  expect seen.top_verdicts() == [:cut_off, :complete, :complete]
  expect seen.separators().map(line => line.evidence.leaves_multipart_open) == [false, true, false]
  expect seen.doubts().is_empty()
}

test "a split is sure after a multipart that's closed, never opened or ended by its length" {
  rest = each("\n--b\n\nhi\n--b--\n\n", "\nhi\n\n", "Content-Length: 8\n\n--b\n\nhi\n\n")
  seen = record("{letter_top}{mixed_field}{rest}{newer_letter}", each(1, 1000))
  expect seen.are_doubtful() == [false, false]
}

type Level = Int where 0 <= it <= 2

// What a mail program may write next. Each level of multipart has a boundary of its own.
type Step = multipart | attached_message | words | boundary(Level) | closing(Level)

// Returns a letter that stops after these steps, and whether it then has a multipart open.
fn letter_after(steps: [Step]) -> (Text, Bool) {
  var text = "", has_begun = List<Bool>(), is_in_header = true
  for step in steps {
    match step {
      :multipart => {
        text.add("Content-Type: multipart/mixed; boundary={has_begun.size}\n\n")
        if is_in_header { has_begun.push(false) }
      }
      :attached_message => text.add(Fragment.attached_message.text)
      :words => text.add("\nHello\n")
      :boundary(level) => text.add("\n--{level}\n")
      :closing(level) => {
        text.add("\n--{level}--\n")
        has_begun.truncate(level)
      }
    }

    is_in_header = is_in_header and step is :attached_message
    if step is :boundary(level) and level < has_begun.size {
      has_begun.truncate(level)
      has_begun.push(true)
      is_in_header = true
    }
  }

  (text, has_begun.has(true))
}

test "a proper separator is doubtful just if it leaves a multipart open, with no length" (
  steps: List<Step>,
  has_length: Bool,
  has_debris: Bool,
  is_crlf: Bool,
  chunk_size: u8,
) {
  ending = if is_crlf { "\r\n" } else { "\n" }
  (text, is_open) = letter_after([Step.multipart] + steps)
  (header, rest) = text.cut_text("\n\n")
  body = (try rest).replace("\n", ending)
  length = if has_length { "Content-Length: {body.size}\n" } else { "" }
  letter = "{letter_top}{length}{header}\n\n".replace("\n", ending) + body + ending
  debris = if has_debris { "\u{FEFF}" } else { "" }

  seen = record(letter + debris + newer_letter.repeat(2), Int(chunk_size) + 1)
  expect seen.are_doubtful() == [false, is_open and not has_length, false]

  usual: Ending = if has_length { :declared_length } else { :blank_line }
  is_in_doubt = (is_open or has_debris) and not has_length
  expect seen.endings()[0] == if is_in_doubt { :doubtful_boundary } else { usual }

  // The end of the file is no split.
  expect record(letter, Int(chunk_size) + 1).endings() == [usual]
}
