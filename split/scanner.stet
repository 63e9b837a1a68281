// Goes through the input, gathers the evidence about each From line, and says where to cut.
//
// An answer depends only on the input's bytes, and never on how many of them have arrived: whatever
// looks ahead fails with NeedMore until it has seen all that could change its answer.

part proofs/scanner

import /lines { blank_line_size, max_line_size }
import ./evidence { Evidence, Lead, LengthEvidence, Timeline, weigh }
import ./header_probe { Probe }
import ./last_from
import ./padding
import ./separator
import ./window { NeedMore, Offset, Window }

// A limit in bytes. A smaller one couldn't hold an ordinary header.
pub type Limit = Size where it >= 200

// Bounds on how much of the input is held at once.
pub data Limits {
  // A longer header is read only this far, and its part is marked as incomplete.
  max_header_bytes: Limit = 1 << 20,
  // How far past a From line to look for the end that a Content-Length declares. If the end is
  // further off, the line starts a message, and is marked as doubtful. A run of padding that's
  // this long is debris, whatever follows it.
  max_lookahead: Limit = 64 << 20,
}

// A From line that starts a message, or that nearly did.
pub data FromLine {
  offset: Offset,
  // The line's size, with its line ending.
  size: Size,
  sender: Text,
  // If the line gives no numeric zone, its time is taken as UTC.
  date: Moment?,
  is_doubtful: Bool,
  evidence: Evidence,
}

// What shows that a message ends where it does, from the best evidence to the worst.
pub type Ending =
  | declared_length    // Its Content-Length says so.
  | blank_line         // A blank line, and then a sure separator or the end of the input.
  | doubtful_boundary  // A blank line, and then a doubtful separator or debris.
  | wrong_length       // A blank line, but its Content-Length says otherwise.
  | abrupt             // Neither a length nor a blank line.

// How a message ends. Its last `gap` bytes are line endings that the mailbox put after it.
pub data Cut {
  gap: Size,
  ending: Ending,
  // Its Content-Length leaves exactly one whole line ending as the gap.
  length_fits: Bool = false,
}

pub type Finding =
  | kept(FromLine)
  | message(Cut, FromLine, Offset)  // The offset is where its header ends.
  | debris(Cut, Offset)
  | input_end(Cut)

// Whether `line` may start a message. The input's own bytes there have to read as a separator up to
// the end of their line, and it has to be doubtful if a declared length is against it.
pub spec fn may_start_message(line: FromLine, input: Window) -> Bool {
  end = line.offset + line.size
  if line.offset < input.start or end > input.start + input.held().size { return false }

  text = input.held()[line.offset - input.start..end - input.start]
  is_separator_line(text)
    and (text.ends_with("\n") or (input.is_closed and end == input.start + input.held().size))
    and line.evidence.shape != :sentence
    and (line.is_doubtful or line.evidence.length is :undeclared | :ends_here)
}

pub spec fn is_separator_line(text: [u8]) -> Bool {
  text.size <= 1000
    and text.starts_with("From ")
    and separator.may_be_separator(text[5..].trim_end())
}

// Whether a cut at `offset` takes no more than a few line endings from the message before it.
pub spec fn may_cut(cut: Cut, offset: Offset, input: Window) -> Bool {
  end = offset - input.start
  0 <= end <= input.held().size
    and cut.gap <= 8
    and is_line_endings(input.held()[max(end - cut.gap, 0)..end])
}

pub spec fn is_line_endings(bytes: [u8]) -> Bool {
  every byte in bytes { byte is '\r' | '\n' }
}

pub spec fn Finding.is_sound(self, input: Window) -> Bool {
  match self {
    :kept(_) => true
    :message(cut, line, _) => may_start_message(line, input) and may_cut(cut, line.offset, input)
    :debris(cut, offset) => may_cut(cut, offset, input)
    :input_end(cut) => input.is_closed and may_cut(cut, input.start + input.held().size, input)
  }
}

const from_mark = "From "

// Programs differ in how many blank lines they put after the bytes that a length counts.
const max_gap = 8
const line_endings = ascii_set("\r\n")

// The scanner never looks further than this before a From line.
const look_behind = max(max_gap, separator.context_size)

// A search covers this much at a time, so that it stays cheap if it has to start again often.
const search_size = 4096

// Where the current message's header says that it ends.
type DeclaredEnd = undeclared | unusable | at(Offset)

pub type Scanner {
  limits: Limits,
  position: Offset = 0,
  // The scanner won't try again until the input reaches here.
  retry_at: Offset = 0,
  is_in_message: Bool = false,
  // The end of the header that followed the last unclear From line.
  probed_until: Offset = 0,
  declared_end: DeclaredEnd = :undeclared,
  timeline: Timeline = Timeline.new(),
}

pub fn Scanner.new(limits: Limits) -> Scanner { Scanner { limits } }

// Returns the place before which the scanner has no more use for the input.
pub fn Scanner.settled(self) -> Offset { @position - look_behind }

// Returns the next finding, or none if the input so far shows no more.
pub fn Scanner.next(edit self, input: Window) -> Finding? {
  claim if input.is_closed { result is not none }

  // No message starts at a sentence, and one that starts against a declared length is doubtful.
  claim if result is some(finding) { finding.is_sound(input) }

  if input.end() < @retry_at and not input.is_closed { return none }

  @search(input) catch NeedMore {} {
    // Each try reads the lookahead again, so it has to grow by a share, or tiny chunks would take
    // quadratic time.
    @retry_at = input.end() + (input.end() - @position) / 8
    none
  }
}

fn Scanner.search(edit self, input: Window) -> Finding? {
  while @position < input.end() {
    input.wait_for(@position + from_mark.size)
    block = input.ahead(@position, search_size)
    if block.starts_with(from_mark) {
      if @judge_from_line(input) is some(finding) { return finding }
    } else if @is_in_message and padding.starts_with_mark(block) {
      if @judge_padding(input) is some(finding) { return finding }
    } else {
      @position += 1 + distance_to_mark(block[1..])
    }
  }

  if input.is_closed { :input_end(@cut_at(input, input.end(), is_doubtful: false)) } else { none }
}

// Returns how many bytes can be passed over. A mark may straddle the block's end.
fn distance_to_mark(block: [u8]) -> Int {
  var nearest = block.find_bytes(from_mark) else block.size
  for mark in padding.marks { nearest = block[..nearest].find_bytes(mark) else nearest }
  min(nearest, max(block.size - from_mark.size + 1, 0))
}

fn Scanner.judge_from_line(edit self, input: Window) -> Finding? {
  // A proper separator that disagrees with the declared length is reported, whichever wins.
  claim if succeeds
      and (old self).inspect(input, old @position, not old @is_in_message) returns some((line, _)) {
    facts = line.evidence
    if facts.shape == :dated
        and facts.header == :machine_made
        and facts.length is not :undeclared | :ends_here {
      result is some(:kept(told) | :message(_, told, _))
        and told.offset == old @position
        and told.is_doubtful
    }
  }

  candidate = @inspect(input, @position, is_in_debris: not @is_in_message)
  if candidate is some((line, header)) {
    input.wait_for(line.offset + line.size + header.size + from_mark.size)  // For `end_of_header`.
  }

  @position += from_mark.size

  (line, header) = try candidate
  body_start = line.offset + line.size + header.size
  if line.evidence.lead == :unclear { @probed_until = body_start }

  verdict = weigh(line.evidence)
  if not verdict.splits {
    return if verdict.is_doubtful { :kept(line) } else { none }
  }

  cut = @cut_at(input, line.offset, line.is_doubtful)
  @position = line.offset + line.size - 1  // Its line feed may begin a mark of padding.
  @is_in_message = true
  @timeline.add(line.date)
  @declared_end = match header.length {
    :undeclared => :undeclared
    :unusable => :unusable
    :bytes(size) => :at(body_start + size)
  }

  :message(cut, line, end_of_header(input, body_start))
}

// If a message may have no body, the blank line after its header may be the mailbox's own.
fn end_of_header(input: Window, body_start: Offset) -> Offset {
  has_body = body_start < input.end()
    and input.ahead(body_start, from_mark.size) != from_mark
    and not padding.starts_with_mark(input.ahead(body_start - 1, from_mark.size))
  body_start - if has_body { 0 } else { blank_line_size(input.behind(body_start, look_behind)) }
}

// Padding ends a message if there's nothing else before the next one, or if the message is declared
// to end there. The debris then goes on to the next message, whatever it holds.
fn Scanner.judge_padding(edit self, input: Window) -> Finding? {
  start = @position + 1
  end = start + padding.run_size(input.ahead(start, @limits.max_lookahead))
  input.wait_for(end + from_mark.size)

  is_trailing = end - start == @limits.max_lookahead or @is_boundary(input, end)
  is_debris = match @declared_end.compare(input, start) {
    :ends_here => true
    :unchecked => is_trailing and @check_length(input, start) != :covers
    else => is_trailing
  }

  @position = end
  if not is_debris { return none }

  var cut = @cut_at(input, start, is_doubtful: true)

  // A length that's too short could have ended here by chance, inside a binary attachment.
  if not is_trailing { cut.ending = :doubtful_boundary }
  @is_in_message = false
  @declared_end = :undeclared
  :debris(cut, start)
}

// Whether the input ends at `offset`, or a message would start there if it came after debris.
fn Scanner.is_boundary(self, input: Window, offset: Offset) -> Bool {
  if input.ahead(offset, from_mark.size) != from_mark { return offset == input.end() }
  @inspect(input, offset, is_in_debris: true) is some((line, _)) and weigh(line.evidence).splits
}

// Gathers the evidence about the "From " at `offset`. Returns none if it's plainly just text.
fn Scanner.inspect(self, input: Window, offset: Offset, is_in_debris: Bool) -> (FromLine, Probe)? {
  text = try line_at(input, offset)
  rest = text[from_mark.size..].trim_end()
  before = input.behind(offset, look_behind)
  lead = try lead_of(before, rest, is_in_debris)

  // The header probe stops at any other From line that gets this far, so the work stays linear.
  if lead == :unclear and offset < @probed_until { return none }

  words = separator.parse(rest)
  header = header_probe.probe(input.ahead(offset + text.size, @limits.max_header_bytes))
  if header.ran_out {
    input.wait_for(offset + text.size + @limits.max_header_bytes)
  }

  var facts = Evidence {
    shape: words.shape,
    lead,
    header: header.strength,
    length: @declared_end.compare(input, offset),
    order: @timeline.order_of(words.date),
    is_dated_sentence: words.shape == :sentence and last_from.is_dated(text),
  }

  // Looking ahead costs memory, so it's only done if it could prevent a split.
  if facts.length == :unchecked and weigh(facts).splits {
    facts.length = @check_length(input, offset)
  }

  line = FromLine {
    offset,
    size: text.size,
    sender: words.sender,
    date: words.date,
    is_doubtful: weigh(facts).is_doubtful,
    evidence: facts,
  }

  (line, header)
}

// Whether `late` is `early` with more of the input, and perhaps its end.
spec fn continues(early: Window, late: Window) -> Bool {
  not early.is_closed and early.start == late.start and early.held().is_prefix_of(late.held())
}

// The evidence about a From line doesn't depend on how much of the input has arrived.
pub proof fn evidence_ignores_chunks(
  scanner: Scanner,
  early: Window,
  late: Window,
  offset: Offset,
  is_in_debris: Bool,
) {
  require continues(early, late)
  claim if scanner.inspect(early, offset, is_in_debris) returns found {
    if scanner.inspect(late, offset, is_in_debris) returns again { again == found }
  }

  line_stays(early, late, offset)
  length_check_stays(scanner, early, late, offset)
  if line_at(early, offset) returns some(text) and late.end() returns _ {
    header_stays(scanner, early, late, offset + text.size)
  }
}

// Returns the line at `offset` with its ending, or none if it's too long.
fn line_at(input: Window, offset: Offset) -> [u8]? {
  bytes = input.ahead(offset, max_line_size)
  if bytes.find('\n') is some(last) { return bytes[..last + 1] }

  input.wait_for(offset + max_line_size)
  if bytes.size < max_line_size { bytes } else { none }
}

// Returns none for a "From " in mid-line that's plainly just text.
fn lead_of(before: [u8], rest: [u8], is_in_debris: Bool) -> Lead? {
  if before.is_empty() or blank_line_size(before) > 0 { return :blank_line }
  if is_in_debris and padding.is_at_end_of(before) { return :blank_line }
  if before.ends_with("\n") { return :line_end }

  match separator.place_in_line(before, rest) {
    :text => none
    :unclear => :unclear
    :appended => :mid_line
  }
}

fn Scanner.cut_at(self, input: Window, offset: Offset, is_doubtful: Bool) -> Cut {
  claim may_cut(result, offset, input)

  // Only a length that's exactly right confirms an end, and no end that it contradicts is usual.
  claim if result.ending == :declared_length { @declared_end == :at(offset - result.gap) }
  claim if result.ending == :blank_line {
    @declared_end == :undeclared and result.gap > 0 and not is_doubtful
  }

  // A length fits if it leaves just a CR LF, or an LF that isn't the second half of one.
  claim if result.ending == :declared_length and input.behind(offset, 2) returns last {
    result.length_fits
      == if last == "\r\n" { result.gap == 2 } else { result.gap == 1 and last.ends_with("\n") }
  }

  before = input.behind(offset, look_behind)
  if @declared_end.gap_before(input, offset) is some(gap) {
    length_fits = before.ends_with("\n") and gap == 1 + Int(before.ends_with("\r\n"))
    return Cut { gap, ending: :declared_length, length_fits }
  }

  gap = blank_line_size(before)
  if gap == 0 { return Cut { gap, ending: :abrupt } }
  if @declared_end != :undeclared { return Cut { gap, ending: :wrong_length } }
  Cut { gap, ending: if is_doubtful { :doubtful_boundary } else { :blank_line } }
}

// If a message is declared to end at `offset`, or a few line endings before it, returns their size.
fn DeclaredEnd.gap_before(self, input: Window, offset: Offset) -> Size? {
  :at(end) = self else return none
  gap = try Size.of(offset - end)
  if gap <= max_gap and input.behind(offset, gap).skip(0, line_endings) == gap { gap } else { none }
}

// Compares the declared end with a From line's place, without looking ahead.
fn DeclaredEnd.compare(self, input: Window, offset: Offset) -> LengthEvidence {
  match self {
    :undeclared => :undeclared
    :at(end) if end > offset => :unchecked
    :at(_) | :unusable => if @gap_before(input, offset) is none { :missed } else { :ends_here }
  }
}

// Looks ahead from `offset` to the declared end, to see whether a message could end there.
fn Scanner.check_length(self, input: Window, offset: Offset) -> LengthEvidence {
  :at(end) = @declared_end else panic("only a length that was declared can be unchecked")
  if end - offset > @limits.max_lookahead { return :unchecked }

  input.wait_for(end + max_gap + from_mark.size)
  if end > input.end() { return :overshoots }

  landing = end + input.ahead(end, max_gap).skip(0, line_endings)
  if landing == input.end() or padding.starts_with_mark(input.between(landing - 1, input.end())) {
    return :covers
  }

  line = line_at(input, landing) else return :overshoots
  rest = line.strip_prefix(from_mark) else return :overshoots
  if separator.parse(rest.trim_end()).shape == :sentence { :overshoots } else { :covers }
}
