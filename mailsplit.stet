// Splits a mailbox file into messages and decoded attachments. Make a Splitter, push the file's
// bytes through it in chunks of any size, and then call `finish`.

pub module

import ./content/charsets
import ./content/completeness
import ./content/events
import ./content/part
import ./content/reader { Reader }
import ./content/unquote
import ./ledger { Ledger }
import ./reporter { Reporter }
import ./split/evidence
import ./split/framer { Framer }
import ./split/header_probe
import ./split/scanner
import ./split/separator

pub type Limit = scanner.Limit
pub type Limits = scanner.Limits
pub type FromLine = scanner.FromLine
pub type Evidence = evidence.Evidence
pub type Shape = separator.Shape
pub type Lead = evidence.Lead
pub type HeaderStrength = header_probe.HeaderStrength
pub type LengthEvidence = evidence.LengthEvidence
pub type DateOrder = evidence.DateOrder
pub type MessageEnd = framer.MessageEnd
pub type Ending = scanner.Ending
pub type Span = framer.Span
pub type Quoting = unquote.Quoting
pub type Content = events.Content
pub type Part = part.Part
pub type PartKind = part.PartKind
pub type Field = part.Field
pub type PartEnd = events.PartEnd
pub type Completeness = completeness.Completeness
pub type UnreadableText = charsets.UnreadableText

pub data Options {
  limits: Limits = Limits {},
  quoting: Quoting = :mboxrd,
  // Whether to take each file that was pasted as uuencode out of a plain text. It then comes as an
  // attachment inside that text part, between the text before it and the text after.
  extract_pasted_files: Bool = false,
  // Whether to give a letter as debris if its header marks it as deleted, by X-Mozilla-Status or
  // X-Status.
  skip_deleted: Bool = false,
}

export fn default_options() -> Options { Options {} }

// A sign that mail in a message or a skipped letter may be lost or wrong.
pub type Warning =
  // Its span has a zero byte. A crash leaves those, and they may hide another letter's start.
  | zeros
  // It's a skipped letter that would have ended `wrong_length`. A message's own end says that.
  | wrong_length

// What a Splitter reports. An event, and all that it points to, lasts only until the function that
// it's passed to returns.
pub type Event =
  | message_start(FromLine)
  | message_end(MessageEnd)
  // Bytes that are in no message, or a skipped letter's, begin at this offset.
  | debris_start(Int)
  | debris_end(Span)
  // The next bytes of the current message or debris, just as they were in the input.
  | source([u8])
  // A From line that might have started a message, but was judged not to. Or it starts a skipped
  // letter, against a declared length or with a multipart left open.
  | doubt(FromLine)
  // What the current message holds.
  | content(Content)
  // This is about the current message or skipped letter, and comes just before its end.
  | warning(Warning)

pub unique type Splitter { framer: Framer, reporter: Reporter }
  claim @reporter.ledger.matches(@framer, @reporter) and not @framer.input.is_closed

// A large chunk is taken this much at a time, so that it's never copied whole.
const bite_size = 64 * 1024

pub data UnknownCharset {}

UnknownCharset is Shown {
  fn text(self) -> Text { "the fallback charset is unknown" }
}

// Makes a splitter whose fallback charset is Windows-1252.
export fn Splitter.new(options: Options) -> Splitter {
  claim result.reporter.ledger == Ledger {}
    and result.reporter.reader.unquoter.quoting == options.quoting
  claim result.reporter.skips_deleted == options.skip_deleted

  new_splitter(options, charsets.default_fallback)
}

// Makes a splitter that reads a field's or a file name's unencoded bytes in `charset`, such as
// windows-1256, if they aren't UTF-8 and their own header names no charset that can read them. It
// fails if `to_utf8` doesn't know that charset. Its name is bytes, since a Str that isn't UTF-8
// would abort the process.
export fn Splitter.with_fallback(options: Options, charset: [u8]) -> Splitter fails UnknownCharset {
  claim if succeeds {
    result.reporter.ledger == Ledger {}
      and result.reporter.reader.unquoter.quoting == options.quoting
  }

  claim if succeeds { result.reporter.skips_deleted == options.skip_deleted }

  name = charset.utf8() else fail UnknownCharset {}
  _ = to_utf8(name, []) catch UnreadableText {} { fail UnknownCharset {} }
  new_splitter(options, name)
}

fn new_splitter(options: Options, fallback_charset: Str) -> Splitter {
  reader = Reader.new(
    options.quoting, options.limits.max_header_bytes, fallback_charset,
    options.extract_pasted_files,
  )

  Splitter {
    framer: Framer.new(options.limits),
    reporter: Reporter.new(options.skip_deleted, reader),
  }
}

// Reads the next bytes of the mailbox, and passes `visit` each event that they settle.
export fn Splitter.push(edit self, chunk: [u8], visit: fn(Event)) {
  claim @reporter.ledger.input == old @reporter.ledger.input + chunk
  claim @reporter.skips_deleted == old @reporter.skips_deleted

  var rest = chunk
  while not rest.is_empty() {
    invariant @reporter.ledger.input + rest == old @reporter.ledger.input + chunk

    bite = rest.first_items(bite_size)
    rest = rest[bite.size..]
    @framer.push(bite)
    @reporter.note_input(bite)
    @reporter.drain(edit @framer, visit)
  }
}

// Ends the mailbox, passes `visit` the remaining events, and frees the splitter.
export fn Splitter.finish(take self, visit: fn(Event)) {
  // Every byte that was pushed has then come out, and the last message or debris has ended.
  claim any Reporter.drain(final) returned _ {
    final.ledger.given == old @reporter.ledger.input and final.ledger.owner == :nobody
  }

  @framer.end_input()
  @reporter.drain(edit @framer, visit)
}

// Converts the whole of a text part from its charset, such as windows-1256. If `charset` is empty,
// the text has to be UTF-8 already.
export fn to_utf8(charset: Str, text: [u8]) -> Text fails UnreadableText {
  charsets.to_utf8(charset, text)
}
