// Decides whether a part is all there.

import extra/mime
import ./part { PartKind }

// What ended a part.
pub type Closure =
  | sealed  // Its own MIME boundary, or for a part that has none, its message's declared length.
  // A declared length with no line ending after it, several or half of one. It may be off by a line
  // ending, or have been filled by the mailbox's own.
  | roughly_sealed
  // Its message ended in the usual way, as one that was cut short and then stored does.
  | plausible
  | doubtful  // Its message's end is in doubt.
  | cut_off   // The boundary or the blank line that should end it never came.

// Every case but the first means that the part is incomplete.
pub type Completeness =
  | complete
  | cut_off          // The boundary or the blank line that should end it never came.
  | unconfirmed      // It may be whole, but nothing shows that.
  | damaged          // Its transfer encoding is unknown, is invalid or stops halfway.
  | fragment         // It's one piece of a message that was sent in several (message/partial).
  | header_too_long  // Its header is over the limit, so it may have been misread.

// What's known of a part while it's open.
pub data Facts {
  kind: PartKind,
  is_header_whole: Bool,
  // If no blank line ended its header, any body may begin with the rest of that.
  has_blank_line: Bool = true,
  is_fragment: Bool = false,
  // Its header says that the file is somewhere else, so its bytes are only a note about that.
  is_kept_elsewhere: Bool = false,
  encoding: mime.Encoding = :identity,
  has_body: Bool = false,
  size: Size = 0,
}

// What's known of a part once it has ended.
pub data Outcome {
  closure: Closure,
  // There's a separator among its bytes, so its end may be another message's.
  holds_separator: Bool = false,
  is_decoded: Bool = true,
  // It could be decoded, but has bytes that its encoding doesn't allow.
  looks_damaged: Bool = false,
}

pub fn judge(facts: Facts, outcome: Outcome) -> Completeness {
  spec is_flawless = facts.is_header_whole
    and (facts.has_blank_line or not facts.has_body)
    and outcome.is_decoded
    and not outcome.looks_damaged
    and not facts.is_fragment
    and not facts.is_kept_elsewhere
    and (facts.kind == :text or not outcome.holds_separator)

  // Nothing is called complete if it was cut off, has a flaw or ends in doubt.
  claim if result == :complete {
    is_flawless and outcome.closure is :sealed | :roughly_sealed | :plausible
  }

  // With no boundary or length, only the attachment itself can show that it has ended.
  claim if result == :complete and facts.kind == :attachment and outcome.closure == :plausible {
    facts.encoding == :uuencode or (facts.encoding == :base64 and facts.size % 3 > 0)
  }

  claim if is_flawless and outcome.closure == :sealed { result == :complete }

  // A rough length will do, except where a line ending would be part of a file.
  claim if is_flawless and outcome.closure == :roughly_sealed {
    is_safe = facts.kind != :attachment or facts.encoding is :base64 | :uuencode
    result == if is_safe { :complete } else { :unconfirmed }
  }

  if not facts.is_header_whole { return :header_too_long }
  if outcome.closure == :cut_off { return :cut_off }
  if not outcome.is_decoded { return :damaged }
  if facts.is_fragment { return :fragment }
  if outcome.looks_damaged or facts.is_kept_elsewhere { return :unconfirmed }
  if facts.has_body and not facts.has_blank_line { return :unconfirmed }
  if outcome.holds_separator and facts.kind != :text { return :unconfirmed }
  if outcome.closure == :sealed { return :complete }
  if outcome.closure == :roughly_sealed {
    keeps_line_endings = facts.encoding is :identity | :quoted_printable | :unknown
    return if facts.kind == :attachment and keeps_line_endings { :unconfirmed } else { :complete }
  }

  shows_its_end = match facts.encoding {
    :uuencode => true               // It has to reach its "end" line.
    :base64 => facts.size % 3 != 0  // Then it has to reach its padding.
    :identity | :quoted_printable | :unknown => false
  }

  is_believed = outcome.closure == :plausible and (facts.kind == :text or shows_its_end)
  if is_believed { :complete } else { :unconfirmed }
}
