// Asks whether a line ends with a separator, by reading what follows its last "From ".
//
// There are four questions, and their differences are meant, since each caller loses something else
// by a wrong yes. This is what each says of a line that ends with a separator in some form:
//
//   The separator is                 is_appended  may_be_appended  resembles_separator  is_dated
//   dated, and runs on from a word   yes          yes              yes                  yes
//   dated, and perhaps quoted        no           yes              yes                  yes
//   bare, and runs on from a word    no           yes              yes                  no
//   dated, and stored as ">From "    no           no               yes                  yes
//   just an address                  no           no               yes                  no
//   any words, just after padding    yes          no               no                   no

import /lines { max_line_size }
import ./padding
import ./separator

// Whether a separator was surely appended to an unfinished line. The header probe stops there, so a
// wrong yes would cost a real header its later fields, and its Content-Length. It also has to stop
// at any "From " after padding, since in debris the scanner probes again from there.
pub fn is_appended(line: [u8]) -> Bool {
  cut(line) is some((before, rest))
    and (separator.place_in_line(before, rest) == :appended or padding.comes_before_from(line))
}

// Whether a separator may have been appended to an unfinished line. A mark of deletion doesn't
// count after that, so a wrong yes only keeps a deleted letter.
pub fn may_be_appended(line: [u8]) -> Bool {
  cut(line) is some((before, rest)) and separator.place_in_line(before, rest) != :text
}

// Whether the line ends with anything like a separator, whatever comes before that. An attachment
// with such a line is unconfirmed, so a wrong yes is only a false alarm.
pub fn resembles_separator(line: [u8]) -> Bool {
  cut(line.last_items(max_line_size)) is some((_, rest)) and separator.resembles(rest)
}

// Whether the line ends with "From ", any words, and a weekday, month and time. The scanner asks
// this of a line that it has read as a sentence, so a yes can raise a doubt but never a split.
pub fn is_dated(line: [u8]) -> Bool {
  cut(line) is some((_, rest)) and separator.ends_with_date(rest)
}

// Returns what comes before the last "From ", and what follows it, without any space at its end.
fn cut(line: [u8]) -> ([u8], [u8])? {
  (before, after) = line.cut_last_bytes("From ")
  (before, (try after).trim_end())
}
