// Decides whether a From line starts a message, given the facts about it.

import ./header_probe { HeaderStrength }
import ./separator { Shape }

// What comes just before a From line.
pub type Lead =
  | blank_line  // A blank line, the start of the input, or the end of some padding.
  | line_end    // A line of text.
  | mid_line    // An unfinished line, as when mail is appended to a file that was cut short.
  | unclear     // The same, but the From line could as well be quoted, or be part of that line.

// Where the current message's Content-Length puts its end, compared with a From line.
pub type LengthEvidence =
  | undeclared
  | ends_here
  | missed      // It ended earlier, where there was no separator, or it couldn't be used.
  | covers      // It ends later, exactly at a separator, at padding or at the end of the input.
  | overshoots  // It ends later, where there's no separator.
  | unchecked   // It ends later, and that place was too far ahead, or didn't matter.

// How a From line's date compares with the current message's.
pub type DateOrder =
  | unknown
  | earlier
  | earlier_again  // The dates were already running backward, as in a newest-first export.
  | close          // They're near enough that time zones could explain the difference.
  | later

pub data Evidence {
  shape: Shape,
  lead: Lead,
  header: HeaderStrength,
  length: LengthEvidence,
  order: DateOrder,
  // The line reads as a sentence, but it ends with a weekday, month and time, as a separator does.
  is_dated_sentence: Bool = false,
  // The line starts a message, and the one before it ended with a multipart open, and not by its
  // Content-Length. That makes any split doubtful. It never prevents one, so it's only looked for
  // once the rest has been weighed, and it's false for a line that doesn't split.
  leaves_multipart_open: Bool = false,
}

pub fn Evidence.is_against_length(self) -> Bool { @length is not :undeclared | :ends_here }

pub table Verdict | splits: Bool | is_doubtful: Bool {
  text            | false        | false
  doubtful_text   | false        | true
  doubtful_start  | true         | true
  start           | true         | false
}

pub fn weigh(facts: Evidence) -> Verdict {
  spec is_proper = facts.shape == :dated
    and facts.lead != :unclear
    and (facts.header == :machine_made or (facts.header == :typed and facts.lead != :mid_line))

  // A sentence never splits a letter, whatever is around it.
  claim if facts.shape == :sentence { not result.splits }

  // Nor does anything else that a person would type, such as a memo's heading.
  claim if result.splits {
    facts.shape is :dated | :misdated or facts.header == :machine_made
  }

  // A separator with no header only splits a letter that's declared to end just there.
  claim if result.splits and facts.header == :absent { facts.length == :ends_here }

  // A proper separator is only overruled by a length that was confirmed.
  claim if is_proper and facts.length != :covers { result.splits }

  // If a proper separator and a declared length disagree, that's marked, whichever wins.
  claim if is_proper and facts.length is not :undeclared | :ends_here { result.is_doubtful }
  claim if result == :start { facts.length is :undeclared | :ends_here }

  // If a mail program's header follows, the line is never passed over in silence.
  claim if facts.header == :machine_made { result != :text }

  // Nor is a whole line that ends with a date, if several known fields follow.
  claim if facts.lead is :blank_line | :line_end and facts.header == :typed {
    (result == :text) == (facts.shape == :sentence and not facts.is_dated_sentence)
  }

  // If all the evidence agrees, there's no doubt.
  claim if is_proper and facts.length == :ends_here { result == :start }

  has_full_header = facts.header is :typed | :machine_made
  is_well_formed = facts.shape is :dated | :bare and has_full_header
  is_declared_start = facts.length == :ends_here and facts.header == :machine_made
  if facts.shape == :sentence or (facts.lead == :unclear and not is_declared_start) {
    // This may be a separator in a form or a place that we don't know, so someone should look.
    is_dated_line = facts.is_dated_sentence and facts.lead is :blank_line | :line_end
    is_suspect = facts.header == :machine_made or (is_dated_line and has_full_header)
    return if is_suspect { :doubtful_text } else { :text }
  }

  if facts.length == :ends_here and (facts.shape == :dated or facts.header == :machine_made) {
    return if is_well_formed { :start } else { :doubtful_start }
  }

  if not looks_like_start(facts.shape, facts.lead, facts.header) {
    return if facts.shape is :dated | :misdated or has_full_header { :doubtful_text } else { :text }
  }

  if facts.length == :covers {
    // A letter can enclose older mail, but not mail that was written after it.
    return if facts.order == :later { :doubtful_start } else { :doubtful_text }
  }

  is_unopposed =
    facts.lead == :blank_line and facts.length == :undeclared and facts.order != :earlier
  if is_well_formed and is_unopposed { :start } else { :doubtful_start }
}

// Whether a line would start a message if no length were declared. The weaker the line is, the more
// it needs from what's around it.
table looks_like_start(shape: Shape, lead: Lead, header: HeaderStrength) -> Bool {
  :dated    | _                        | :machine_made           => true
  :dated    | :blank_line or :line_end | :typed                  => true
  :dated    | :blank_line              | :sparse or :cut_off     => true
  :misdated | :blank_line or :line_end | :typed or :machine_made => true
  :bare     | :blank_line or :line_end | :machine_made           => true
  :partial  | :blank_line              | :machine_made           => true
  _         | _                        | _                       => false
}

// Most separators give a local time with no zone, and the world's zones span this much.
const zone_spread = 26h

// The dates of the messages so far, as far as they matter to the next one.
pub type Timeline { latest: Moment? = none, is_running_backward: Bool = false }

pub fn Timeline.new() -> Timeline { Timeline {} }

pub fn Timeline.order_of(self, date: Moment?) -> DateOrder {
  step = (date else return :unknown) - (@latest else return :unknown)
  if step > zone_spread { return :later }
  if step >= -zone_spread { return :close }
  if @is_running_backward { :earlier_again } else { :earlier }
}

pub fn Timeline.add(edit self, date: Moment?) {
  // Any mailbox has small steps back, so those can only continue a run.
  is_forward = date is some(new) and @latest is some(previous) and new > previous
  @is_running_backward = match @order_of(date) {
    :earlier | :earlier_again => true
    :close => @is_running_backward and not is_forward
    :later | :unknown => false
  }

  @latest = date
}
