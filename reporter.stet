// Turns the framer's pieces into the caller's events. Each letter goes through `start_letter`,
// `read_letter` and `end_letter`, and comes out as a message, or as debris if it's skipped.

import ./content/completeness { Closure }
import ./content/events { Content }
import ./content/reader { Reader }
import ./deletion
import ./ledger { Aside, Ledger }
import ./mailsplit { Event }
import ./split/framer { Follower, Framer, MessageEnd, Span }
import ./split/scanner { Cut, Ending, FromLine }

pub type Reporter {
  pub readonly skips_deleted: Bool,
  pub readonly reader: Reader,
  // The latest letter to have started.
  pub readonly letter: Letter = Letter {},
  // The last letter to end left a multipart open. This outlasts any debris, since an attached
  // message may begin with a byte order mark.
  pub readonly is_multipart_left_open: Bool = false,
  pub readonly ledger: ProofOnly<Ledger> = proof_only(Ledger {}),
}

pub data Letter { is_skipped: Bool = false, has_zero: Bool = false }

pub fn Reporter.new(skips_deleted: Bool, take reader: Reader) -> Reporter {
  Reporter { skips_deleted, reader }
}

// Enters the next bytes of the input in the ledger.
pub fn Reporter.note_input(edit self, bytes: [u8]) {
  @ledger = proof_only(Ledger { ..@ledger, input: @ledger.input + bytes })
}

// Reports every piece that the framer has ready.
pub fn Reporter.drain(edit self, edit framer: Framer, visit: fn(Event)) {
  proved require @ledger.matches(framer, self)
  claim @ledger.matches(framer, self) and @ledger.input == old @ledger.input
  claim framer.input.is_closed == old framer.input.is_closed
  claim @skips_deleted == old @skips_deleted
  claim if framer.input.is_closed { @ledger.given == @ledger.input and @ledger.owner == :nobody }

  // The framer knows nothing of skipping, and each of its doubts goes to the caller.
  claim after Framer.next(_) returned some(:doubt(line)) {
    any Reporter.report(_, event) returned _ { event is :doubt(told) and told == line }
  }

  while framer.next() is some(piece) {
    invariant @ledger.matches(framer, self)

    match take piece {
      :message_start(line, span) => {
        header = framer.input.between(span.start, span.end)
        @start_letter(@with_multipart_evidence(line), header, visit)
      }
      :content(bytes) => @read_letter(bytes, visit)
      :message_end(span, cut, follower) => {
        // The reader has had the whole letter, and no byte of any other.
        prove @ledger.has_content(@reader.unquoter.seen, framer.content_start, true)

        @end_letter(span, cut, follower, visit)
      }
      :filler(bytes) => @report_source(bytes, visit)
      :debris_start(offset) => @report(:debris_start(offset), visit)
      :debris_end(span) => @report(:debris_end(span), visit)
      :doubt(line) => @report(:doubt(line), visit)
    }
  }
}

// Adds the one piece of evidence that the scanner can't see, since it doesn't read a letter's
// parts.
fn Reporter.with_multipart_evidence(self, take line: FromLine) -> FromLine {
  // A split that leaves a multipart open is doubtful, and its evidence says so.
  claim if @is_multipart_left_open { result.is_doubtful and result.evidence.leaves_multipart_open }

  if @is_multipart_left_open {
    line.evidence.leaves_multipart_open = true
    line.is_doubtful = true
  }

  line
}

fn Reporter.start_letter(edit self, line: FromLine, header: [u8], visit: fn(Event)) {
  proved require @ledger.allows(:message_start(line), :nothing)
  proved require appears_at(@ledger.input, header, line.offset + line.size)
  claim @ledger
    == if @letter.is_skipped {
      (old @ledger).after(:debris_start(line.offset), :skipped_start)
    } else {
      (old @ledger).after(:message_start(line), :nothing)
    }

  claim not @letter.has_zero

  // A letter is skipped only on request, and if it has a mark before its first blank line.
  claim if @letter.is_skipped { @skips_deleted and deletion.has_mark(header) }

  // Skipping hides no split that's against a length, or that leaves a multipart open.
  claim if @letter.is_skipped
      and (line.evidence.length is not :undeclared | :ends_here
        or (old @ledger).is_multipart_left_open()) {
    any Reporter.report(_, event) returned _ { event is :doubt(told) and told == line }
  }

  @letter = Letter { is_skipped: @skips_deleted and deletion.is_deleted(header) }
  if not @letter.is_skipped { return @report(:message_start(line), visit) }

  // Debris can't be doubtful as a message can, so a conflict at its start is a `doubt`.
  @report(:debris_start(line.offset), visit, :skipped_start)
  if line.evidence.is_against_length() or line.evidence.leaves_multipart_open {
    @report(:doubt(line), visit)
  }
}

// A skipped letter is still read, since a multipart that it leaves open makes the next split
// doubtful.
fn Reporter.read_letter(edit self, bytes: [u8], visit: fn(Event)) {
  proved require @ledger.allows(:source(bytes), :nothing)
  claim @ledger == (old @ledger).after(:source(bytes), :nothing)
  claim @letter == Letter { ..old @letter, has_zero: old @letter.has_zero or bytes.has(0) }
  claim @reader.unquoter.seen == old @reader.unquoter.seen + bytes

  @report_source(bytes, visit)
  @reader.push(bytes, content => @letter.give(content, visit))
}

fn Reporter.end_letter(edit self, span: Span, cut: Cut, follower: Follower, visit: fn(Event)) {
  proved require @ledger.is_in(@letter, span.start) and span.end == @ledger.given.size
  proved require @ledger.warnings.is_empty()
  claim @ledger.input == old @ledger.input and @ledger.given == old @ledger.given
  claim @ledger.owner == :nobody and not @ledger.is_skipped_letter and @ledger.warnings.is_empty()
  claim @is_multipart_left_open == @ledger.is_multipart_left_open()
  claim @reader.unquoter.seen.is_empty()

  // An open multipart may change the ending, but its parts are cut off whatever that is.
  closure = closure_of(cut.ending, cut.length_fits)
  has_open_multipart = @reader.end_message(closure, content => @letter.give(content, visit))
  ending = settled_ending(cut.ending, has_open_multipart, follower)
  @is_multipart_left_open = has_open_multipart and ending != :declared_length

  if @letter.has_zero { @report(:warning(:zeros), visit) }

  aside = Aside.letter_end(ending, has_open_multipart)
  if not @letter.is_skipped {
    return @report(:message_end(MessageEnd { span, ending }), visit, aside)
  }

  // Debris has no ending as a message has, so a wrong length is a `warning`.
  if ending == :wrong_length { @report(:warning(:wrong_length), visit) }
  @report(:debris_end(span), visit, aside)
}

// An open multipart puts the next separator in doubt, so that no longer vouches for a blank line.
fn settled_ending(ending: Ending, has_open_multipart: Bool, follower: Follower) -> Ending {
  is_split_in_doubt = has_open_multipart and follower == :message
  if is_split_in_doubt and ending == :blank_line { :doubtful_boundary } else { ending }
}

table closure_of(ending: Ending, length_fits: Bool) -> Closure {
  :declared_length                    | true  => :sealed
  :declared_length                    | false => :roughly_sealed
  :blank_line                         | _     => :plausible
  :doubtful_boundary or :wrong_length | _     => :doubtful
  :abrupt                             | _     => :cut_off
}

// Only a true length seals a message, and one that's against its length or cut short isn't
// believed.
claim every ending: Ending, length_fits: Bool {
  closure = closure_of(ending, length_fits)
  (closure is :sealed | :roughly_sealed) == (ending == :declared_length)
    and (closure == :sealed) == (ending == :declared_length and length_fits)
    and (closure == :plausible) == (ending == :blank_line)
}

fn Letter.give(self, content: Content, visit: fn(Event)) {
  if not @is_skipped { visit(:content(content)) }
}

// Zeros in debris are noted too, to no effect, since the next letter starts afresh.
fn Reporter.report_source(edit self, bytes: [u8], visit: fn(Event)) {
  proved require @ledger.allows(:source(bytes), :nothing)
  claim @ledger == (old @ledger).after(:source(bytes), :nothing)
  claim @letter == Letter { ..old @letter, has_zero: old @letter.has_zero or bytes.has(0) }

  @letter.has_zero = @letter.has_zero or bytes.has(0)
  @report(:source(bytes), visit)
}

// Every event but `content` has to go out through here, or the ledger won't see it.
fn Reporter.report(edit self, event: Event, visit: fn(Event), aside: Aside = :nothing) {
  proved require @ledger.allows(event, aside)
  claim @ledger == (old @ledger).after(event, aside)

  visit(event)
  @ledger = proof_only(@ledger.after(event, aside))
}
