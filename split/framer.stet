// Hands out the input as messages and stretches of debris. The scanner only proposes where to cut,
// so no mistake of its can lose a byte or repeat one.

import ./scanner {
  Cut, Ending, Finding, FromLine, Limits, Scanner, is_line_endings, may_start_message,
}
import ./window { Offset, Window }

// The input's bytes from `start` up to, but not including, `end`.
pub data Span { start: Offset, end: Offset }

pub data MessageEnd { span: Span, ending: Ending }

pub type Piece =
  // The span has the whole lines that the scanner took for its header, within the limit.
  | message_start(FromLine, Span)
  | debris_start(Offset)
  | content(List<u8>)  // Bytes of a message's header or body.
  | filler(List<u8>)   // Bytes of a separator, of the blank line before one, or of debris.
  | doubt(FromLine)
  | message_end(Span, Cut, Follower)
  | debris_end(Span)

// What comes after a message.
pub type Follower = message | debris | input_end

// What the next byte would belong to, and where that began.
pub type Owner = nobody | message(Offset) | debris(Offset)

pub type Framer {
  pub readonly input: Window = Window.new(),
  scanner: Scanner,
  // The finding whose pieces are being handed out.
  finding: Finding? = none,
  pub readonly owner: Owner = :nobody,
  // Where the current message's separator ends.
  pub readonly content_start: Offset = 0,
}

// A long lookahead is handed out in pieces of this size, so that it's never in memory twice.
const max_piece_size = 64 * 1024

pub fn Framer.new(limits: Limits) -> Framer {
  claim result.owner == :nobody and result.input.start == 0 and result.input.held().is_empty()
  claim result.is_sound() and not result.input.is_closed

  Framer { scanner: Scanner.new(limits) }
}

pub fn Framer.push(edit self, chunk: [u8]) {
  claim if (old self).is_sound() and not old @input.is_closed { @is_sound() }
  claim @input.held() == (old @input).held() + chunk
  claim @input.start == old @input.start and @owner == old @owner
  claim @input.is_closed == old @input.is_closed and @content_start == old @content_start

  @input.push(chunk)
}

pub fn Framer.end_input(edit self) {
  claim if (old self).is_sound() { @is_sound() }
  claim @input.is_closed and @owner == old @owner and holds_the_same(old self, self)

  @input.close()
}

// Returns the next piece, or none if there's no other until more input arrives.
pub fn Framer.next(edit self) -> Piece? {
  claim accounts_for(old self, result, self)
  claim if (old self).is_sound() { keeps_content(old self, result, self) }
  claim if (old self).is_sound() {
    @is_sound() and if result is some(:message_start(line, _)) { may_start_message(line, @input) }
  }

  claim if result is some(:message_start(line, header)) { header.start == line.offset + line.size }

  // Once the input has ended, the pieces don't stop until all of it has been reported.
  claim if @input.is_closed and result is none { @input.held().is_empty() and @owner == :nobody }
  claim @input.is_closed == old @input.is_closed

  if @finding is none { @finding = @scanner.next(@input) }
  finding = @finding else return @release_until(@scanner.settled())

  earlier: Piece? = match finding {
    :kept(_) => if @owner == :nobody { @open_debris() } else { none }
    :message(cut, line, _) => @close_at(line.offset, cut, :message)
    :debris(cut, offset) => @close_at(offset, cut, :debris)
    :input_end(cut) => @close_at(@input.end(), cut, :input_end)
  }

  if earlier is not none { return earlier }

  @finding = none
  match finding {
    :kept(line) => :doubt(line)
    :message(_, line, header_end) => @open_message(line, header_end)
    :debris(_, _) => @open_debris()
    :input_end(_) => none
  }
}

// A finding that's waiting to be handed out is still true of the input.
pub spec fn Framer.is_sound(self) -> Bool {
  if @finding is some(finding) { finding.is_sound(@input) }
}

// Whether the current message or debris has no more bytes.
pub spec fn Framer.is_at_cut(self) -> Bool {
  match @finding {
    some(:message(_, line, _)) => line.offset == @input.start
    some(:debris(_, offset)) => offset == @input.start
    some(:input_end(_)) => @input.is_closed and @input.held().is_empty()
    some(:kept(_)) | none => false
  }
}

// All of a message is content, apart from its separator and a few line endings at its very end.
pub spec fn keeps_content(before: Framer, piece: Piece?, after: Framer) -> Bool {
  if piece is some(:message_start(line, _)) {
    return after.content_start == line.offset + line.size
  }

  if after.content_start != before.content_start { return false }
  if before.owner is not :message(_) { return piece is not some(:content(_)) }
  if before.is_at_cut() { return piece is some(:message_end(_, _, _)) }

  is_past_separator = before.input.start >= before.content_start
  match piece {
    some(:content(_)) => is_past_separator
    some(:filler(bytes)) => after.input.start <= after.content_start
      or (is_past_separator and after.is_at_cut() and bytes.size <= 8 and is_line_endings(bytes))
    else => true
  }
}

// The bytes go out in order and unchanged, and each has an owner. An owner begins only after the
// last one has ended, and its span is just the bytes that went out in between.
pub spec fn accounts_for(before: Framer, piece: Piece?, after: Framer) -> Bool {
  at = before.input.start
  is_still = holds_the_same(before, after)
  match piece {
    some(:content(bytes) | :filler(bytes)) => before.owner != :nobody
      and after.owner == before.owner
      and before.input.held() == bytes + after.input.held()
      and after.input.start == at + bytes.size
    some(:message_start(line, _)) =>
      is_still and line.offset == at and before.owner == :nobody and after.owner == :message(at)
    some(:debris_start(start)) =>
      is_still and start == at and before.owner == :nobody and after.owner == :debris(at)
    some(:message_end(span, _, _)) => is_still
      and span.end == at
      and before.owner == :message(span.start)
      and after.owner == :nobody
    some(:debris_end(span)) =>
      is_still and span.end == at and before.owner == :debris(span.start) and after.owner == :nobody
    some(:doubt(_)) | none => is_still and after.owner == before.owner
  }
}

spec fn holds_the_same(before: Framer, after: Framer) -> Bool {
  after.input.start == before.input.start and after.input.held() == before.input.held()
}

fn Framer.open_message(edit self, take line: FromLine, header_end: Offset) -> Piece {
  require line.offset == @input.start

  @owner = :message(line.offset)
  @content_start = line.offset + line.size
  :message_start(line, Span { start: @content_start, end: header_end })
}

fn Framer.open_debris(edit self) -> Piece {
  @owner = :debris(@input.start)
  :debris_start(@input.start)
}

// Returns the next piece of what comes before a cut, or none if that has all been reported.
fn Framer.close_at(edit self, end: Offset, cut: Cut, follower: Follower) -> Piece? {
  @release_until(end - cut.gap)
    else @release_until(end, is_filler: true)
    else @end_owner(cut, follower)
}

fn Framer.release_until(edit self, end: Offset, is_filler: Bool = false) -> Piece? {
  start = @input.start
  if start >= end { return none }
  if @owner == :nobody { return @open_debris() }
  if start < @content_start { return :filler(@input.release(min(end, @content_start))) }

  bytes = @input.release(min(end, start + max_piece_size))
  if is_filler or @owner is :debris(_) { :filler(bytes) } else { :content(bytes) }
}

fn Framer.end_owner(edit self, cut: Cut, follower: Follower) -> Piece? {
  end = @input.start
  match replace(edit @owner, :nobody) {
    :nobody => none
    :message(start) => :message_end(Span { start, end }, cut, follower)
    :debris(start) => :debris_end(Span { start, end })
  }
}
