// Reads the words of a line that begins with "From ", to see how much it looks like a separator.

import time

// What a From line looks like by itself.
pub type Shape =
  | sentence  // Anything that isn't one of the others.
  | partial   // An address with no readable date, or a plain word and a time with no seconds.
  | bare      // "From " or "From -" and no more, as newer versions of Thunderbird write.
  | misdated  // A sender and a date that's impossible, or has the wrong weekday.
  | dated     // A sender and a real date, and nothing else.

pub data Separator { shape: Shape, sender: Text = "", date: Moment? = none }

// A date as it was written, before it's checked against the calendar.
type Stamp { weekday: Int, year: Int, month: Int, day: Int, clock: time.TimeOfDay, zone: Duration }

const weekdays: [Str; 7] = ["Mon", "Tue", "Wed", "Thu", "Fri", "Sat", "Sun"]

const months: [Str; 12] = [
  "Jan", "Feb", "Mar", "Apr", "May", "Jun", "Jul", "Aug", "Sep", "Oct", "Nov", "Dec",
]

// "Sheikh Mohammed bin Rashid Al Maktoum" has this many.
const max_name_words = 6

// The words of a name that are written in lower case, alone or before a hyphen.
const particles: [Str; 14] = [
  "abu", "al", "bin", "bint", "da", "de", "del", "der", "di", "el", "ibn", "la", "van", "von",
]

// Reads what follows "From ", which the caller has cut from its line ending and trailing spaces.
pub fn parse(rest: [u8]) -> Separator {
  // A line is a sentence if it ends as one does, or has more in it than a separator has room for.
  claim if result.shape != :sentence { may_be_separator(rest) }

  if ends_with_punctuation(rest) { return Separator { shape: :sentence } }
  if rest.is_empty() or rest == "-" { return Separator { shape: :bare } }

  all_words = rest.words().list()
  stem = without_route(all_words)
  date_start = if rest.starts_with(" ") { 0 } else { sender_size(stem) }
  (sender, words) = (stem[..date_start].join(" "), stem[date_start..])

  // People write dates in the style of a Date field too, as in "From next Mon, 3 Jan 2005 10:00".
  stamp = asctime(words) else if is_mail_sender(sender) { field_date(words) } else { none }
  if stamp is some(written) {
    date = written.moment()

    // A person might write "From next Mon Jan 3 10:00 2005", but wouldn't give the seconds.
    has_seconds = words.any(word => word.count(c => c == ':') == 2)
    shape: Shape = if not (has_seconds or is_mail_sender(sender)) {
      :partial
    } else if date is none {
      :misdated
    } else {
      :dated
    }

    return Separator { shape, sender: sender.utf8_lossy(), date }
  }

  if is_address(sender) and (words.is_empty() or is_foreign_asctime(words)) {
    return Separator { shape: :partial, sender: sender.utf8_lossy() }
  }

  Separator { shape: :sentence }
}

// The most that a separator may say, written without any of the parser's helpers or limits. Any
// other words after "From " make a sentence.
pub spec fn may_be_separator(rest: [u8]) -> Bool {
  opaque
  if rest.last() is some('.' | ',' | ':' | ';' | '!' | '?') { return false }

  words = rest.word_list()
  has_route =
    words.size >= 3 and words[words.size - 3] == "remote" and words[words.size - 2] == "from"
  stem = if has_route { words[..words.size - 3] } else { words }
  words.is_empty()
    or (stem.size == 1
      and (stem[0] == "-" or stem[0].has('@') or stem[0].equals_no_case_ascii("MAILER-DAEMON")))
    or any at in 0..stem.size { may_be_sender(stem[..at]) and may_be_date(stem[at..]) }
}

spec fn may_be_sender(words: [List<u8>]) -> Bool {
  if words.size <= 1 { return true }

  (name, last) = (words[..words.size - 1], words[words.size - 1])
  is_pipermail = words.size == 3 and words[1] == "at" and last.has('.')
  is_bracketed = last.has('<') and last.ends_with(">")
  is_quoted = words[0].starts_with(`"`) and (is_bracketed or last.contains(`"@`))
  is_named = is_bracketed
    and (name.size == 1
      or every word in name { not starts_in_lower_case(word) or word.cut('-').0.size <= 4 })

  is_pipermail or (name.size <= 6 and (is_quoted or is_named))
}

// Three words, a time of day and a year in either order, and up to two words for a zone.
spec fn may_be_date(words: [List<u8>]) -> Bool {
  5 <= words.size <= 7
    and (words[3].has(':') or words[4].has(':'))
    and every word in words[3..] { not starts_in_lower_case(word) }
}

spec fn starts_in_lower_case(word: [u8]) -> Bool { word.size > 0 and 'a' <= word[0] <= 'z' }

// Whether what follows "From " is a separator, or may be one in a form that we don't know. That's
// no reason to split, but it is one to doubt.
pub fn resembles(rest: [u8]) -> Bool { parse(rest).shape != :sentence or ends_with_date(rest) }

// Whether what follows "From " ends with a weekday, month and time.
pub fn ends_with_date(rest: [u8]) -> Bool {
  // In a Received field, which some programs begin with "From", a semicolon comes before the date.
  if ends_with_punctuation(rest) or rest.has(';') or not rest.has(':') { return false }

  all_words = rest.words().list()
  words = without_route(all_words).last_items(7)
  words.any(word => number_of(word.trim_end_chars(","), weekdays) is not none)
    and words.any(word => number_of(word, months) is not none)
    and words.any(word => clock_of(word) is not none)
    and words[words.size - 1][0] is not 'a'..='z'
}

// How many bytes before a "From " `place_in_line` looks at.
pub const context_size = 8

// Some fields keep an old separator as their value, such as X-Mailbox-Line and X-Envelope-From.
const quoting_fields: [Str; 3] = ["-line: ", "-from: ", "-from_: "]

// What a "From " in mid-line reads as.
pub type Placement =
  | text      // Words, or a separator that was stored as ">From " or as a field's value.
  | unclear   // A separator that may have been appended, or else quoted or mentioned.
  | appended  // A separator that was appended to an unfinished line.

// Reads a "From " in mid-line, which comes between `before` and `rest`.
pub fn place_in_line(before: [u8], rest: [u8]) -> Placement {
  near = before.last_items(context_size)
  line = near.cut_last('\n').1 else near
  is_stored =
    line.all(c => c == '>') or quoting_fields.any(field => line.ends_with_no_case_ascii(field))

  // A subject often ends with an address alone, as in "Message From ann@example.ae".
  if is_stored or rest.contains("From ") or is_address(rest) or not resembles(rest) { return :text }

  words = parse(rest)
  may_be_quoted = line.all(c => c is '>' | ' ' | '\t')
  may_be_prose = line.ends_with(" ") and not is_mail_sender(words.sender)
  if words.shape != :dated or may_be_quoted or may_be_prose { :unclear } else { :appended }
}

fn ends_with_punctuation(text: [u8]) -> Bool {
  text.last() is some('.' | ',' | ':' | ';' | '!' | '?')
}

// UUCP adds "remote from" and one host's name after the date.
fn without_route(words: [[u8]]) -> [[u8]] {
  if words.last_items(3) is ["remote", "from", _] { words[..words.size - 3] } else { words }
}

// Returns how many words the sender has. That's one, apart from three forms that prose doesn't use
// before a date: a name with its address in angle brackets, an address with a quoted part, and
// Pipermail's "ann at example.ae".
fn sender_size(words: [[u8]]) -> Size {
  claim result <= words.size and may_be_sender(words[..result])

  first = words.first() else return 0
  near = words.first_items(max_name_words + 1)
  if near.find_where(ends_with_address) is some(at) and is_name(words[..at]) { return at + 1 }
  if first.starts_with(`"`) and near.find_where(word => word.contains(`"@`)) is some(at) {
    return at + 1
  }

  if words is [_, "at", host, ..] and host.has('.') { 3 } else { 1 }
}

// Whether a word ends with an address in angle brackets. A bounce's is empty.
fn ends_with_address(word: [u8]) -> Bool {
  inside = (word.strip_suffix(">") else return false).cut('<').1 else return false
  inside.is_empty() or is_address(inside)
}

// Whether these words read as a name, and not as prose such as "our meeting with Ann".
fn is_name(words: [[u8]]) -> Bool {
  is_quoted = words is [first, .., last] and first.starts_with(`"`) and last.ends_with(`"`)
  words.size <= 1 or is_quoted or words.all(is_part_of_name)
}

fn is_part_of_name(word: [u8]) -> Bool {
  claim if result { not starts_in_lower_case(word) or word.cut('-').0.size <= 4 }

  word[0] is not 'a'..='z' or particles.any(particle => word.cut('-').0 == particle)
}

fn is_address(sender: [u8]) -> Bool {
  (sender.has('@') and not sender.has(' ')) or sender.equals_no_case_ascii("MAILER-DAEMON")
}

// Whether a sender can't be a word of prose. Netscape and Thunderbird write "-" for every sender.
fn is_mail_sender(sender: [u8]) -> Bool { is_address(sender) or sender == "-" }

// Reads "Mon Jan 3 10:00:00 2005", which may have a zone before the year or after it.
fn asctime(words: [[u8]]) -> Stamp? {
  claim if result is not none { may_be_date(words) }

  if not 5 <= words.size <= 7 { return none }

  ending = words[4..]
  year_at = try ending.find_where(word => year_of(word) is not none)
  Stamp {
    weekday: try number_of(words[0], weekdays),
    month: try number_of(words[1], months),
    day: try words[2].parse_digits(10),
    clock: try clock_of(words[3]),
    year: try year_of(ending[year_at]),
    zone: try zone_of(ending.filter(word => word != ending[year_at])),
  }
}

// Reads "Mon, 3 Jan 2005 10:00:00 +0400".
fn field_date(words: [[u8]]) -> Stamp? {
  claim if result is not none { may_be_date(words) }

  if not 5 <= words.size <= 7 { return none }

  Stamp {
    weekday: try number_of(try words[0].strip_suffix(","), weekdays),
    day: try words[1].parse_digits(10),
    month: try number_of(words[2], months),
    year: try year_of(words[3]),
    clock: try clock_of(words[4]),
    zone: try zone_of(words[5..]),
  }
}

// Whether this is laid out as asctime does it, perhaps with its names in another language.
fn is_foreign_asctime(words: [[u8]]) -> Bool {
  claim if result { may_be_date(words) }

  [_, _, day, clock, year] = words else return false
  day.parse_digits(10) is not none and clock_of(clock) is not none and year_of(year) is not none
}

// Returns a name's place in a list, counting from 1.
fn number_of(word: [u8], names: [Str]) -> Int? {
  names.find_where(name => word.equals_no_case_ascii(name)).map(index => index + 1)
}

fn year_of(word: [u8]) -> Int? {
  claim if result is not none { not starts_in_lower_case(word) }

  year = try word.parse_digits(10)
  match word.size {
    4 => year
    2 => if year < 70 { 2000 + year } else { 1900 + year }
    // C counts years from 1900, and some programs printed that number, alone or after "19".
    3 if 100 <= year <= 199 => 1900 + year
    5 if 19_100 <= year <= 19_199 => 1900 + year - 19_000
    else => none
  }
}

fn clock_of(word: [u8]) -> time.TimeOfDay? {
  claim if result is not none { word.has(':') and not starts_in_lower_case(word) }

  (hour, rest) = word.cut(':')
  (minute, second) = (try rest).cut(':')
  written = if second is some(digits) { try digits.parse_digits(10) } else { 0 }
  seconds = if written == 60 { 59 } else { written }  // That's a leap second.
  time.TimeOfDay.of(try hour.parse_digits(10), try minute.parse_digits(10), seconds)
}

// Returns how far ahead of UTC these words put a time. Zones' names are ambiguous (GST is both the
// Gulf and South Georgia), so they count as UTC.
fn zone_of(words: [[u8]]) -> Duration? {
  claim if result is not none {
    every word in words { not starts_in_lower_case(word) }
  }

  var zone = 0s
  for word in words {
    name = word.trim_chars(ascii_set("()"))
    if not (1 <= name.size <= 5 and name.all(c => c is 'A'..='Z')) { zone = try offset_of(word) }
  }

  zone
}

// Reads "+0400", "+04:00" or "+04", which may have "GMT" or "UTC" before it.
fn offset_of(word: [u8]) -> Duration? {
  claim if result is not none { not starts_in_lower_case(word) }

  offset = word.strip_prefix("GMT") else word.strip_prefix("UTC") else word
  minute_digits: [u8] = match offset {
    ['+' | '-', _, _] => "00"
    ['+' | '-', _, _, _, _] | ['+' | '-', _, _, ':', _, _] => offset.last_items(2)
    else => return none
  }

  minutes =
    (try offset[1..3].parse_digits_max(10, 23)) * 60 + (try minute_digits.parse_digits_max(10, 59))
  1m * (if offset[0] == '+' { minutes } else { -minutes })
}

fn Stamp.moment(self) -> Moment? {
  date = try time.Date.of(@year, @month, @day)
  if date.weekday() == @weekday { date.at(@clock) - @zone } else { none }
}
