// Splits a mailbox file into messages and decoded attachments. Make a Splitter, push the file's
// bytes through it in chunks of any size, and then call `finish`.

pub module

import ./content/completeness
import ./content/part
import ./content/reader { Reader }
import ./content/unquote
import ./content/walker
import ./split/evidence
import ./split/framer { Framer }
import ./split/header_probe
import ./split/scanner
import ./split/separator

pub type Limit = scanner.Limit
pub type Limits = scanner.Limits
pub type FromLine = scanner.FromLine
pub type Evidence = evidence.Evidence
pub type Shape = separator.Shape
pub type Lead = evidence.Lead
pub type HeaderStrength = header_probe.HeaderStrength
pub type LengthEvidence = evidence.LengthEvidence
pub type DateOrder = evidence.DateOrder
pub type MessageEnd = framer.MessageEnd
pub type Ending = scanner.Ending
pub type Span = framer.Span
pub type Quoting = unquote.Quoting
pub type Content = walker.Content
pub type Part = part.Part
pub type PartKind = part.PartKind
pub type Field = part.Field
pub type PartEnd = walker.PartEnd
pub type Completeness = completeness.Completeness
pub type UnreadableText = part.UnreadableText

pub data Options { limits: Limits = Limits {}, quoting: Quoting = :mboxrd }

export fn default_options() -> Options { Options {} }

// What a Splitter reports. An event, and all that it points to, lasts only until the function that
// it's passed to returns.
pub type Event =
  | message_start(FromLine)
  | message_end(MessageEnd)
  // Bytes that are in no message begin at this offset.
  | debris_start(Int)
  | debris_end(Span)
  // The next bytes of the current message or debris, just as they were in the input.
  | source([u8])
  // A From line that might have started a message, but was judged not to.
  | doubt(FromLine)
  // What the current message holds.
  | content(Content)

pub unique type Splitter { framer: Framer, reader: Reader }

// A large chunk is taken this much at a time, so that it's never copied whole.
const bite_size = 64 * 1024

export fn Splitter.new(options: Options) -> Splitter {
  Splitter {
    framer: Framer.new(options.limits),
    reader: Reader.new(options.quoting, options.limits.max_header_bytes),
  }
}

// Reads the next bytes of the mailbox, and passes `visit` each event that they settle.
export fn Splitter.push(edit self, chunk: [u8], visit: fn(Event)) {
  for bite in chunk.chunks(bite_size) {
    @framer.push(bite)
    @drain(visit)
  }
}

// Ends the mailbox, passes `visit` the remaining events, and frees the splitter.
export fn Splitter.finish(take self, visit: fn(Event)) {
  @framer.end_input()
  @drain(visit)
}

// Converts the whole of a text part from its charset, such as windows-1256. If `charset` is empty,
// the text has to be UTF-8 already.
export fn to_utf8(charset: Str, text: [u8]) -> Text fails UnreadableText {
  part.to_utf8(charset, text)
}

table closure_of(ending: Ending) -> completeness.Closure {
  :declared_length                    => :sealed
  :blank_line                         => :plausible
  :doubtful_boundary or :wrong_length => :doubtful
  :abrupt                             => :cut_off
}

fn Splitter.drain(edit self, visit: fn(Event)) {
  while @framer.next() is some(piece) {
    match piece {
      :message_start(line) => visit(:message_start(line))
      :message_end(end) => {
        @reader.end_message(closure_of(end.ending), content => visit(:content(content)))
        visit(:message_end(end))
      }
      :debris_start(offset) => visit(:debris_start(offset))
      :debris_end(span) => visit(:debris_end(span))
      :content(bytes) => {
        visit(:source(bytes))
        @reader.push(bytes, content => visit(:content(content)))
      }
      :filler(bytes) => visit(:source(bytes))
      :doubt(line) => visit(:doubt(line))
    }
  }
}
