// For proofs only: what a caller has pushed and been told, and what it may be told next.

import ./mailsplit { Event, Warning }
import ./reporter { Letter, Reporter }
import ./split/framer { Framer, Owner }
import ./split/scanner { Ending, FromLine, is_line_endings, is_separator_line }

pub spec data Ledger {
  // All the chunks so far.
  input: List<u8> = [],
  // The bytes of all the `source` events so far.
  given: List<u8> = [],
  // The message or debris that has started and not yet ended.
  owner: Owner = :nobody,
  // Whether that's debris that is a skipped letter, and the warnings that have come about it.
  is_skipped_letter: Bool = false,
  warnings: List<Warning> = [],
  // How the last message or skipped letter ended, and whether it then had a multipart open.
  last_ending: Ending? = none,
  had_open_multipart: Bool = false,
}

// What the ledger has to know about a letter, beyond what the event says.
pub type Aside =
  | nothing
  | skipped_start             // The debris that starts is a skipped letter.
  | letter_end(Ending, Bool)  // How a letter ends, skipped or not, and if it has a multipart open.

pub spec fn Ledger.is_multipart_left_open(self) -> Bool {
  @had_open_multipart and @last_ending is not some(:declared_length)
}

// Each byte that was pushed has either come out or is still held by the framer, and the reader has
// had the current letter's content.
pub spec fn Ledger.matches(self, framer: Framer, reporter: Reporter) -> Bool {
  content = reporter.reader.unquoter.seen
  @input == @given + framer.input.held()
    and @given.size == framer.input.start
    and @warnings.is_empty()
    and @is_multipart_left_open() == reporter.is_multipart_left_open
    and framer.is_sound()
    and if framer.owner is :message(start) {
      @is_in(reporter.letter, start)
        and @has_content(content, framer.content_start, framer.is_at_cut())
    } else {
      @owner == framer.owner and not @is_skipped_letter and content.is_empty()
    }
}

// Whether the caller has had this letter since `start`, as debris if it's being skipped.
pub spec fn Ledger.is_in(self, letter: Letter, start: Int) -> Bool {
  0 <= start <= @given.size
    and @owner == (if letter.is_skipped { :debris(start) } else { :message(start) })
    and @is_skipped_letter == letter.is_skipped
    and letter.has_zero == @given[start..].has(0)
}

// Whether `content` is all that has come out of the current message since its separator ended at
// `start`. Once the message has no more bytes, a few line endings may be left off.
pub spec fn Ledger.has_content(self, content: [u8], start: Int, is_at_cut: Bool) -> Bool {
  if @given.size <= start { return content.is_empty() }
  if not appears_at(@given, content, start) { return false }

  gap = @given[start + content.size..]
  gap.is_empty() or (is_at_cut and gap.size <= 8 and is_line_endings(gap))
}

pub spec fn Ledger.allows(self, event: Event, aside: Aside) -> Bool {
  at = @given.size
  match event {
    :source(bytes) => @owner != :nobody and (@given + bytes).is_prefix_of(@input)
    :message_start(line) => @owner == :nobody and line.offset == at and @is_fair_start(line)
    :debris_start(offset) => @owner == :nobody and offset == at
    :message_end(end) => @owner == :message(end.span.start)
      and end.span.end == at
      and aside is :letter_end(ending, _)
      and ending == end.ending
      and @is_fairly_warned(end.span.start, aside)
    :debris_end(span) => @owner == :debris(span.start)
      and span.end == at
      and (aside is :letter_end(_, _)) == @is_skipped_letter
      and @is_fairly_warned(span.start, aside)
    :warning(_) => @owner != :nobody
    :doubt(_) | :content(_) => true
  }
}

// By its end, a letter has had a warning of zeros just if it has a zero byte, whether it's skipped
// or not. A skipped one has had one of its length just if that's its ending. Other debris has none.
spec fn Ledger.is_fairly_warned(self, start: Int, aside: Aside) -> Bool {
  is_letter = @owner is :message(_) or @is_skipped_letter
  @warnings.has(:zeros) == (is_letter and 0 <= start <= @given.size and @given[start..].has(0))
    and @warnings.has(:wrong_length)
      == (@is_skipped_letter and aside is :letter_end(:wrong_length, _))
}

// No message starts at a sentence, and one that starts against a declared length is doubtful. So is
// one that leaves a multipart open.
spec fn Ledger.is_fair_start(self, line: FromLine) -> Bool {
  end = line.offset + line.size
  0 <= line.offset < end <= @input.size
    and is_separator_line(@input[line.offset..end])
    and (@input[end - 1] == '\n' or end == @input.size)
    and (line.is_doubtful or line.evidence.length is :undeclared | :ends_here)
    and if @is_multipart_left_open() { line.is_doubtful and line.evidence.leaves_multipart_open }
}

pub spec fn Ledger.after(self, event: Event, aside: Aside) -> Ledger {
  match event {
    :source(bytes) => Ledger { ..self, given: @given + bytes }
    :message_start(line) => Ledger { ..self, owner: :message(line.offset) }
    :debris_start(offset) => Ledger {
      ..self,
      owner: :debris(offset),
      is_skipped_letter: aside is :skipped_start,
    }
    :message_end(_) | :debris_end(_) => @after_end(aside)
    :warning(warning) => Ledger { ..self, warnings: @warnings + [warning] }
    :doubt(_) | :content(_) => self
  }
}

spec fn Ledger.after_end(self, aside: Aside) -> Ledger {
  ended = Ledger { ..self, owner: :nobody, is_skipped_letter: false, warnings: [] }
  :letter_end(ending, has_open_multipart) = aside else return ended
  Ledger { ..ended, last_ending: ending, had_open_multipart: has_open_multipart }
}
