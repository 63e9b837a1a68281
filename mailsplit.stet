// Splits a mailbox file into messages and decoded attachments. Make a Splitter, push the file's
// bytes through it in chunks of any size, and then call `finish`.

pub module

import ./content/completeness
import ./content/part
import ./content/reader { Reader }
import ./content/unquote
import ./content/walker
import ./deletion
import ./ledger { Ledger }
import ./split/evidence
import ./split/framer { Framer }
import ./split/header_probe
import ./split/scanner
import ./split/separator

pub type Limit = scanner.Limit
pub type Limits = scanner.Limits
pub type FromLine = scanner.FromLine
pub type Evidence = evidence.Evidence
pub type Shape = separator.Shape
pub type Lead = evidence.Lead
pub type HeaderStrength = header_probe.HeaderStrength
pub type LengthEvidence = evidence.LengthEvidence
pub type DateOrder = evidence.DateOrder
pub type MessageEnd = framer.MessageEnd
pub type Ending = scanner.Ending
pub type Span = framer.Span
pub type Quoting = unquote.Quoting
pub type Content = walker.Content
pub type Part = part.Part
pub type PartKind = part.PartKind
pub type Field = part.Field
pub type PartEnd = walker.PartEnd
pub type Completeness = completeness.Completeness
pub type UnreadableText = part.UnreadableText

pub data Options {
  limits: Limits = Limits {},
  quoting: Quoting = :mboxrd,
  // Whether to take each file that was pasted as uuencode out of a plain text. It then comes as an
  // attachment inside that text part, between the text before it and the text after.
  extract_pasted_files: Bool = false,
  // Whether to give a letter as debris if its header marks it as deleted, by X-Mozilla-Status or
  // X-Status.
  skip_deleted: Bool = false,
}

export fn default_options() -> Options { Options {} }

// A sign that mail in a message or a skipped letter may be lost or wrong.
pub type Warning =
  // Its span has a zero byte. A crash leaves those, and they may hide another letter's start.
  | zeros
  // It's a skipped letter that would have ended `wrong_length`. A message's own end says that.
  | wrong_length

// What a Splitter reports. An event, and all that it points to, lasts only until the function that
// it's passed to returns.
pub type Event =
  | message_start(FromLine)
  | message_end(MessageEnd)
  // Bytes that are in no message, or a skipped letter's, begin at this offset.
  | debris_start(Int)
  | debris_end(Span)
  // The next bytes of the current message or debris, just as they were in the input.
  | source([u8])
  // A From line that might have started a message, but was judged not to. Or it starts a skipped
  // letter, against a declared length or with a multipart left open.
  | doubt(FromLine)
  // What the current message holds.
  | content(Content)
  // This is about the current message or skipped letter, and comes just before its end.
  | warning(Warning)

pub unique type Splitter {
  framer: Framer,
  reader: Reader,
  skipping: Skipping,
  ledger: ProofOnly<Ledger> = proof_only(Ledger {}),
}
  claim @ledger.matches(@framer, @reader, @skipping.is_active) and not @framer.input.is_closed

// Whether deleted letters are skipped, and whether the framer's current message is one.
type Skipping { is_enabled: Bool, is_active: Bool = false }

// A large chunk is taken this much at a time, so that it's never copied whole.
const bite_size = 64 * 1024

pub data UnknownCharset {}

UnknownCharset is Shown {
  fn text(self) -> Text { "the fallback charset is unknown" }
}

// Makes a splitter whose fallback charset is Windows-1252.
export fn Splitter.new(options: Options) -> Splitter {
  claim result.ledger == Ledger {} and result.reader.unquoter.quoting == options.quoting
  claim result.skipping.is_enabled == options.skip_deleted

  new_splitter(options, part.default_fallback)
}

// Makes a splitter that reads a field's or a file name's unencoded bytes in `charset`, such as
// windows-1256, if they aren't UTF-8 and their own header names no charset that can read them. It
// fails if `to_utf8` doesn't know that charset. Its name is bytes, since a Str that isn't UTF-8
// would abort the process.
export fn Splitter.with_fallback(options: Options, charset: [u8]) -> Splitter fails UnknownCharset {
  claim if succeeds {
    result.ledger == Ledger {} and result.reader.unquoter.quoting == options.quoting
  }

  claim if succeeds { result.skipping.is_enabled == options.skip_deleted }

  name = charset.utf8() else fail UnknownCharset {}
  _ = to_utf8(name, []) catch UnreadableText {} { fail UnknownCharset {} }
  new_splitter(options, name)
}

fn new_splitter(options: Options, fallback_charset: Str) -> Splitter {
  Splitter {
    framer: Framer.new(options.limits),
    reader: Reader.new(
      options.quoting, options.limits.max_header_bytes, fallback_charset,
      options.extract_pasted_files,
    ),
    skipping: Skipping { is_enabled: options.skip_deleted },
  }
}

// Reads the next bytes of the mailbox, and passes `visit` each event that they settle.
export fn Splitter.push(edit self, chunk: [u8], visit: fn(Event)) {
  claim @ledger.input == old @ledger.input + chunk
  claim @skipping.is_enabled == old @skipping.is_enabled

  var rest = chunk
  while not rest.is_empty() {
    invariant @ledger.input + rest == old @ledger.input + chunk

    bite = rest.first_items(bite_size)
    rest = rest[bite.size..]
    @framer.push(bite)
    @ledger = proof_only(Ledger { ..@ledger, input: @ledger.input + bite })
    drain(edit @framer, edit @reader, edit @skipping, edit @ledger, visit)
  }
}

// Ends the mailbox, passes `visit` the remaining events, and frees the splitter.
export fn Splitter.finish(take self, visit: fn(Event)) {
  // Every byte that was pushed has then come out, and the last message or debris has ended.
  claim any drain(ledger: final) returned _ {
    final.given == old @ledger.input and final.owner == :nobody
  }

  @framer.end_input()
  drain(edit @framer, edit @reader, edit @skipping, edit @ledger, visit)
}

// Converts the whole of a text part from its charset, such as windows-1256. If `charset` is empty,
// the text has to be UTF-8 already.
export fn to_utf8(charset: Str, text: [u8]) -> Text fails UnreadableText {
  part.to_utf8(charset, text)
}

table closure_of(ending: Ending, length_fits: Bool) -> completeness.Closure {
  :declared_length                    | true  => :sealed
  :declared_length                    | false => :roughly_sealed
  :blank_line                         | _     => :plausible
  :doubtful_boundary or :wrong_length | _     => :doubtful
  :abrupt                             | _     => :cut_off
}

// Only a true length seals a message, and one that's against its length or cut short isn't
// believed.
claim every ending: Ending, length_fits: Bool {
  closure = closure_of(ending, length_fits)
  (closure is :sealed | :roughly_sealed) == (ending == :declared_length)
    and (closure == :sealed) == (ending == :declared_length and length_fits)
    and (closure == :plausible) == (ending == :blank_line)
}

fn drain(
  edit framer: Framer,
  edit reader: Reader,
  edit skipping: Skipping,
  edit ledger: ProofOnly<Ledger>,
  visit: fn(Event),
) {
  proved require ledger.matches(framer, reader, skipping.is_active)
  claim ledger.matches(framer, reader, skipping.is_active) and ledger.input == old ledger.input
  claim framer.input.is_closed == old framer.input.is_closed
  claim skipping.is_enabled == old skipping.is_enabled
  claim if framer.input.is_closed { ledger.given == ledger.input and ledger.owner == :nobody }

  // The framer knows nothing of skipping, and each of its doubts goes to the caller.
  claim after Framer.next(_) returned some(:doubt(line)) {
    any report(event) returned _ { event is :doubt(told) and told == line }
  }

  while framer.next() is some(piece) {
    invariant ledger.matches(framer, reader, skipping.is_active)

    match piece {
      :message_start(line, header) => skipping.start_letter(
        line,
        framer.input.between(header.start, header.end),
        edit ledger,
        visit,
      )
      :message_end(span, cut) => {
        // The reader has had the whole message, and no byte of any other.
        prove ledger.has_content(reader.unquoter.seen, framer.content_start, true)

        // An open multipart may change the ending, but its parts are cut off whatever that is.
        closure = closure_of(cut.ending, cut.length_fits)
        is_open = reader.end_message(closure, content => skipping.give(content, visit))
        ledger = proof_only(Ledger { ..ledger, had_open_multipart: is_open })
        ending = framer.settle_end(cut.ending, is_open)
        if framer.has_seen_zero { report(:warning(:zeros), edit ledger, visit) }
        if skipping.is_active {
          if ending == :wrong_length { report(:warning(:wrong_length), edit ledger, visit) }
          ledger = proof_only(Ledger { ..ledger, last_ending: ending })
          report(:debris_end(span), edit ledger, visit)
          skipping.is_active = false
        } else {
          report(:message_end(MessageEnd { span, ending }), edit ledger, visit)
        }
      }
      :debris_start(offset) => report(:debris_start(offset), edit ledger, visit)
      :debris_end(span) => report(:debris_end(span), edit ledger, visit)
      :content(bytes) => {
        report(:source(bytes), edit ledger, visit)
        reader.push(bytes, content => skipping.give(content, visit))
      }
      :filler(bytes) => report(:source(bytes), edit ledger, visit)
      :doubt(line) => report(:doubt(line), edit ledger, visit)
    }
  }
}

// Starts a message, or debris if the letter is to be skipped.
fn Skipping.start_letter(
  edit self,
  line: FromLine,
  header: [u8],
  edit ledger: ProofOnly<Ledger>,
  visit: fn(Event),
) {
  proved require ledger.allows(:message_start(line))
  proved require appears_at(ledger.input, header, line.offset + line.size)
  claim ledger
    == if @is_active {
      Ledger { ..(old ledger).after(:debris_start(line.offset)), is_skipped_letter: true }
    } else {
      (old ledger).after(:message_start(line))
    }

  // A letter is skipped only on request, and if it has a mark before its first blank line.
  claim if @is_active { @is_enabled and deletion.has_mark(header) }

  // Skipping hides no split that's against a length, or that leaves a multipart open.
  claim if @is_active
      and (line.evidence.length is not :undeclared | :ends_here
        or (old ledger).is_multipart_left_open()) {
    any report(event) returned _ { event is :doubt(told) and told == line }
  }

  @is_active = @is_enabled and deletion.is_deleted(header)
  if not @is_active {
    report(:message_start(line), edit ledger, visit)
    return
  }

  // Debris can't be doubtful as a message can, so a conflict at its start is a `doubt`.
  report(:debris_start(line.offset), edit ledger, visit)
  ledger = proof_only(Ledger { ..ledger, is_skipped_letter: true })
  if line.evidence.is_against_length() or line.evidence.leaves_multipart_open {
    report(:doubt(line), edit ledger, visit)
  }
}

// A skipped letter is still read, since a multipart that it leaves open makes the next split
// doubtful.
fn Skipping.give(self, content: Content, visit: fn(Event)) {
  if not @is_active { visit(:content(content)) }
}

// Every event but `content` has to go out through here, or the ledger won't see it.
fn report(event: Event, edit ledger: ProofOnly<Ledger>, visit: fn(Event)) {
  proved require ledger.allows(event)
  claim ledger == (old ledger).after(event)

  visit(event)
  ledger = proof_only(ledger.after(event))
}
