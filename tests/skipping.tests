// On request, a letter that's marked as deleted is debris, and nothing else changes.

import mailsplit { Ending, Limits, Options, Splitter, default_options }
import ./recorder { Stretch, one_chunk, record, record_chunks, record_every_way, small_limits }
import ./samples {
  Fragment, Habit, deleted_letter, importing, letter_top, live_letter, mixed_field, newer_letter,
  skipping_deleted, usual_fields,
}

// ---- What a skipped letter gives

test "a deleted letter is debris, and gives nothing but its source" {
  (ending, start, end) = each(("\n", 97, 217), ("\r\n", 103, 230))
  seen = record_every_way(
    (live_letter + deleted_letter + live_letter).replace("\n", ending),
    skipping_deleted,
  )
  expect seen.debris() == [(start, end)] and seen.starts() == [(0, false), (end, false)]
  expect seen.endings() == [:blank_line, :blank_line] and seen.doubts().is_empty()
  expect seen.outline() == "(text[] Keep{ending} complete)".repeat(2)
  expect seen.content() == record(live_letter.repeat(2).replace("\n", ending), 1000).content()
}

test "a deleted letter is a message by default" {
  seen = record(live_letter + deleted_letter + live_letter, 1000, default_options())
  expect seen.starts() == [(0, false), (97, false), (217, false)] and seen.debris().is_empty()
  expect seen.outline()
    == "(text[] Keep\n complete)(text[] Gone\n complete)(text[] Keep\n complete)"
}

test "a deleted letter isn't joined with the debris beside it" {
  seen = record_every_way(
    "junk\n\n{deleted_letter}{deleted_letter}{"\u{0}".repeat(4)}{live_letter}",
    skipping_deleted,
  )
  expect seen.debris() == [(0, 6), (6, 126), (126, 246), (246, 250)]
  expect seen.starts() == [(250, false)] and seen.end() == 347
}

test "a deleted letter's pasted file isn't given" {
  letter = "{letter_top}X-Status: D\nContent-Length: 26\n\nbegin 644 a.pdf\n#0V%T\nend\n\n"
  seen = record_every_way(letter + live_letter, importing)
  expect seen.debris() == [(0, 149)] and seen.starts() == [(149, false)] and seen.end() == 246
  expect seen.outline() == "(text[] Keep\n complete)"
}

// ---- Which letters are skipped

fn middle_letter_with(fields: Str) -> Text {
  "{live_letter}{letter_top}{fields}\n\nGone\n\n{live_letter}"
}

fn debris_with_fields(fields: Str) -> List<(Int, Int)> {
  record_every_way(middle_letter_with(fields), skipping_deleted).debris()
}

test debris_with_fields {
  "x-mozilla-status:  100A "            => [(97, 219)]
  "X-Status: AD"                        => [(97, 207)]
  "X-Mozilla-Status: 0001\nX-Status: D" => [(97, 229)]
}

test "a field that only resembles a mark changes nothing" {
  input = middle_letter_with(
    each(
      "X-Mozilla-Status: 0001",
      "X-Mozilla-Status: 0080",
      "X-Mozilla-Status: 8",
      "X-Mozilla-Status2: 0008",
      "X-Status: F",
      "X-Status: Done",
      "Status: D",
    )
  )

  expect record_every_way(input, skipping_deleted) == record(input, 1000, default_options())
}

test "a mark changes nothing if it isn't a whole line of the letter's own header" {
  input = letter_top + each(
    "\nX-Status: D\n\n",
    "Content-Type: message/rfc822\n\nX-Status: D\n\nHello\n\n",
    "{mixed_field}\n--b\nX-Status: D\n\nHello\n--b--\n\n",
    "Dear Sir,\nX-Status: D\nis what it says.\n\n",
    "X-Status: D",
  )

  expect record_every_way(input, skipping_deleted) == record(input, 1000, default_options())
}

test "after a line that isn't a field, a mark counts only if the header has its own blank line" {
  (ending, after) = (each("\n", "\r\n"), each("", live_letter, "\u{FEFF}"))
  letter = "{letter_top}Dear Sir,\nX-Status: D\n\n".replace("\n", ending)
  expect record_every_way(letter + after, skipping_deleted)
    == record(letter + after, 1000, default_options())
  expect record_every_way("{letter}Gone\n\n{after}", skipping_deleted).debris()[0]
    == (0, letter.size + 6)

  bodiless = letter.replace("Dear Sir,", "To: bo")
  expect record_every_way(bodiless + after, skipping_deleted).debris()[0] == (0, bodiless.size)
}

test "a mark counts only if its line ends within the header limit" {
  (size, ending) = (each(198..=202), each("\n", "\r\n"))
  (start, end) = ("Message-ID: <1>{ending}To: ", "{ending}X-Status: D{ending}")
  letter = "{Fragment.monday.text}{start.pad_end(size - end.size, 'a')}{end}{ending}Gone{ending}"
  seen = record_every_way(letter, Options { ..small_limits, skip_deleted: true })
  expect seen.debris() == if size <= 200 { [(0, letter.size)] } else { [] }
}

test "a mark in the debris that cuts a header short isn't the letter's" {
  input = "{letter_top}{"\u{0}".repeat(200)}\nX-Status: D\n\n"
  seen =
    record_every_way(input, Options { ..skipping_deleted, limits: Limits { max_lookahead: 200 } })
  expect seen.starts() == [(0, false)] and seen.debris() == [(letter_top.size, input.size)]
}

test "wherever a live letter is cut, the deleted one that follows doesn't get it skipped" {
  next = "{each(Habit.all).line}\n{each("", usual_fields)}X-Status: D\n\nGone\n\n"
  for size in letter_top.size..=live_letter.size {
    seen = record(live_letter.first_bytes(size) + next, 1000, skipping_deleted)
    expect seen.starts().first() == (0, false)
  }
}

// ---- Doubts and warnings that skipping mustn't hide

test "the split after a deleted letter is doubtful if it leaves a multipart open" {
  closing = each("", "--b--\n")
  seen = record_every_way(
    "{letter_top}X-Status: D\n{mixed_field}\n--b\n\nGone\n{closing}\n{live_letter}{live_letter}",
    skipping_deleted,
  )
  expect seen.are_doubtful() == [closing.is_empty(), false]
}

fn deleted_with_length(length: Int, body: Str) -> Text {
  "{letter_top}X-Status: D\nContent-Length: {length}\n\n{body}"
}

test "a deleted letter's separator is a doubt if it's against a length or leaves a multipart open" {
  (mark, rest) = (
    each("", "X-Status: D\n"),
    each("Content-Length: 2\n\nHello\n\n", "Content-Length: 900\n\nHel", "{mixed_field}\n--b\n\n"),
  )

  first = letter_top + mark + rest
  seen = record_every_way(first + deleted_letter + live_letter, skipping_deleted)
  expect seen.debris().last() == (first.size, first.size + deleted_letter.size)
  expect seen.doubts() == [first.size] and seen.are_doubtful().last() == false
}

test "a deleted letter's older date or missing blank line shows only in the ending before it" {
  (first, ending) =
    each((newer_letter, Ending.doubtful_boundary), ("{letter_top}\nKeep\n", Ending.abrupt))

  seen = record_every_way(first + deleted_letter, skipping_deleted)
  expect seen.debris().size == 1 and seen.doubts().is_empty() and seen.endings() == [ending]
}

test "the caller is told when a deleted letter's length disagrees with a separator, whichever wins" {
  body = "Gone\n\n{each(live_letter, Fragment.monday.text + "Old words.\n")}"
  letter = deleted_with_length(body.size, body) + "\n"
  seen = record_every_way(letter + live_letter, skipping_deleted)
  expect seen.debris() == [(0, letter.size)] and seen.doubts() == [letter.size - body.size + 5]
  expect record_every_way(deleted_with_length(2, "Gone\n\n") + live_letter, skipping_deleted)
      .are_doubtful()
    == [true]
}

test "a From line in a deleted letter is a doubt even with no header and no length against it" {
  letter = "{deleted_letter}{Fragment.monday.text}is what the log says.\n\n"
  expect record(letter, 1000).doubts() == [deleted_letter.size]
  expect record_every_way(letter + letter.replace("0009", "0001"), skipping_deleted).doubts()
    == [deleted_letter.size, letter.size + deleted_letter.size]
}

test "a live letter that's skipped with a deleted one, for want of a header, is a doubt" {
  (stray, end) = each(("\u{FEFF}", 220), ("\n", 218))
  seen = record_every_way(
    deleted_letter + live_letter.replace("2005\n", "2005\n{stray}") + live_letter,
    skipping_deleted,
  )
  expect seen.debris() == [(0, end)] and seen.doubts() == [120]
  expect seen.starts() == [(end, false)] and seen.end() == end + 97
}

test "wherever a deleted letter is cut, the live one that follows starts a message or raises a doubt" {
  next = "{each(Habit.all).top()}\nThe next letter.\n\n"
  for size in letter_top.size..=deleted_letter.size {
    seen = record(deleted_letter.first_bytes(size) + next, 1000, skipping_deleted)
    expect seen.has_start_or_doubt_at(size)
  }
}

test "whatever its length and whatever follows, a skipped letter is marked if it would end wrong_length" {
  body = each("Gone\n\n", "Gone\r\n\r\n", "Go\u{0}e\n\n", "Gone")
  after = each("", "\u{0}".repeat(8), "\u{1A}", "\u{FEFF}junk\n\n")
    + each("", live_letter, deleted_letter)
  for length in -1..=150 {
    input = deleted_with_length(length, body) + after
    (off, on) = (
      record(input, one_chunk, default_options()).stretches,
      record(input, one_chunk, skipping_deleted).stretches,
    )
    expect on[0].warnings.has(:wrong_length) == (off[0].ending == :wrong_length)
    expect (off + on[1..]).all(stretch => not stretch.warnings.has(:wrong_length))
  }
}

// ---- Generated mailboxes

// Records the input in one chunk, and keeps each part's bytes in the pieces that they came in.
fn exact_stretches(input: [u8], options: Options) -> List<Stretch> {
  record_chunks(Splitter.new(options), [input], joins_pieces: false).stretches
}

// The lines that generated headers have. Only the first three are marks.
table HeaderLine | text: Str {
  mozilla_mark   | "X-Mozilla-Status: 0009\n"
  pine_mark      | "X-Status: AD\r\n"
  spaced_mark    | "x-status:\tD \n"
  read           | "X-Mozilla-Status: 0001\n"
  flagged        | "X-Status: F\n"
  folded         | "Subject: a\n X-Status: D\n"
  length         | "Content-Length: 7\n"
  multipart      | "Content-Type: multipart/mixed; boundary=a\n"
}

fn HeaderLine.is_mark(self) -> Bool { self is :mozilla_mark | :pine_mark | :spaced_mark }

// Whether a whole first line of one of the letter's own fields is a mark.
fn has_own_mark(letter: Stretch) -> Bool {
  var part_count = 0
  for item in letter.content {
    part_count += Int(item is :part_start(_))
    if part_count == 1 and item is :field(field) and field.raw_value.has('\n') {
      line = concat([field.name, ":", field.raw_value.cut('\n').0, "\n"])
      if HeaderLine.all.any(row => row.is_mark() and row.text == line) { return true }
    }
  }

  false
}

type Marking = other(Fragment) | letter_start | line(HeaderLine) | mark | stray_line

fn Marking.text(self) -> Str {
  match self {
    :other(fragment) => fragment.text
    :letter_start => letter_top
    :line(row) => row.text
    :mark => HeaderLine.pine_mark.text
    :stray_line => "Dear Sir,\n"
  }
}

test "skipping only turns marked letters into debris, hides no doubt or wrong length, and ignores chunks" (
  pieces: List<Marking>,
  chunk_size: u8,
) {
  input = letter_top + pieces.map(piece => piece.text()).join("")
  options = Options { ..small_limits, skip_deleted: true }
  (off, on) = (exact_stretches(input, small_limits), exact_stretches(input, options))
  expect on.size == off.size
  for at, before in off {
    if on[at] == before { continue }

    expect has_own_mark(before)
    var warnings = before.warnings
    if before.ending == :wrong_length { warnings.push(:wrong_length) }
    expect on[at]
      == Stretch { offset: before.offset, source: before.source, doubts: on[at].doubts, warnings }
    start = try before.start
    is_disputed = start.evidence.length is :missed | :covers | :overshoots | :unchecked
      or start.evidence.leaves_multipart_open
    expect on[at].doubts == if is_disputed { [start] + before.doubts } else { before.doubts }
  }

  whole = record(input, one_chunk, options)
  expect record(input, 1, options) == whole
  expect record(input, Int(chunk_size) + 1, options) == whole
}

data MarkedLetter { header: List<HeaderLine>, body: List<HeaderLine> }

test "of any well-formed letters, just those with a mark in their header are skipped" (
  letters: List<MarkedLetter>,
) {
  var input = "", expected = List<(Int, Int)>()
  for letter in letters {
    start = input.size
    (header, body) = (letter.header.map(row => row.text), letter.body.map(row => row.text))
    input.add("{letter_top}{header.join("")}\nDear Sir,\n{body.join("")}\n")
    if letter.header.any(row => row.is_mark()) { expected.push((start, input.size)) }
  }

  expect record(input, 1000, skipping_deleted).debris() == expected
}
