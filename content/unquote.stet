// Undoes the quoting that mail programs give to a message's own From lines.

part proofs/unquote

// Which lines lose a ">". A file doesn't say which rule its writer followed.
pub type Quoting =
  | mboxrd    // ">From ", ">>From " and so on.
  | mboxo     // Only ">From ".
  | unquoted  // None, as in the mboxcl2 format.

// What a whole message says once it's unquoted. Each quoted line loses one ">", and that's all.
pub spec fn without_quoting(quoting: Quoting, text: [u8]) -> [u8] {
  last = text.last() else return []
  if text.ends_with(">From ") and may_quote_after(quoting, text[..text.size - 6]) {
    without_quoting(quoting, text[..text.size - 6]) + "From ".bytes
  } else {
    without_quoting(quoting, text[..text.size - 1]) + [last]
  }
}

// Whether a ">From " that comes after these bytes is a quoted one.
spec fn may_quote_after(quoting: Quoting, before: [u8]) -> Bool {
  if quoting == :unquoted { return false }

  last = before.last() else return true
  last == '\n'
    or (quoting == :mboxrd and last == '>' and may_quote_after(quoting, before[..before.size - 1]))
}

// How an mboxrd writer stores a message.
spec fn with_quoting(text: [u8]) -> [u8] {
  last = text.last() else return []
  if text.ends_with("From ") and may_quote_after(:mboxrd, text[..text.size - 5]) {
    with_quoting(text[..text.size - 5]) + ">From ".bytes
  } else {
    with_quoting(text[..text.size - 1]) + [last]
  }
}

// Whatever a message says, it comes back exactly from a mailbox that was written that way.
pub proof fn undoes_mboxrd(text: [u8]) {
  claim without_quoting(:mboxrd, with_quoting(text)) == text
  decreases text.size

  if text.is_empty() { return }
  if text.ends_with("From ") and may_quote_after(:mboxrd, text[..text.size - 5]) {
    undoes_mboxrd(text[..text.size - 5])
    quoting_keeps_ending(text[..text.size - 5])
  } else {
    undoes_mboxrd(text[..text.size - 1])
    quoting_keeps_ending(text[..text.size - 1])
    one_more_byte(:mboxrd, with_quoting(text[..text.size - 1]), text[text.size - 1])
  }
}

const quoted_from = ">From "

// How much of `quoted_from` has been read and held back.
type Matched = Int where 0 <= it < 6

pub type Unquoter {
  pub readonly quoting: Quoting,
  // This is none once the current line is known not to be a quoted one.
  matched: Matched? = 0,
  // All of the current message that has been pushed.
  pub readonly seen: ProofOnly<List<u8>> = proof_only([]),
}
  claim describes(@quoting, @seen, @matched)

// All that has been appended to `out` for the current message.
pub spec fn Unquoter.written(self) -> [u8] {
  without_quoting(@quoting, @seen[..@seen.size - (@matched else 0)])
}

pub fn Unquoter.new(quoting: Quoting) -> Unquoter {
  claim result.quoting == quoting and result.seen.is_empty() and result.written().is_empty()

  Unquoter { quoting }
}

// Appends the next bytes of a message to `out`, apart from a few that may be held back.
pub fn Unquoter.push(edit self, bytes: [u8], edit out: List<u8>) {
  claim @seen == old @seen + bytes and @quoting == old @quoting
  claim (old out).is_prefix_of(out) and @written() == (old self).written() + out[(old out).size..]

  var rest = bytes
  while rest.first() is some(byte) {
    invariant @seen + rest == old @seen + bytes

    // What's been appended is the unquoted form of what's been seen, less the bytes held back.
    invariant (old out).is_prefix_of(out)
      and @written() == (old self).written() + out[(old out).size..]

    if @quoting != :unquoted and @matched is not none {
      @accept(byte, edit out)
      rest = rest[1..]
    } else {
      rest = rest[@pass_over(rest, edit out)..]
    }
  }
}

// Appends whatever was held back. The next bytes begin another message.
pub fn Unquoter.end_message(edit self, edit out: List<u8>) {
  // In whatever chunks the message came, it has now all been written, unquoted.
  claim (old out).is_prefix_of(out)
    and (old self).written() + out[(old out).size..] == without_quoting(@quoting, old @seen)
  claim @quoting == old @quoting and @seen.is_empty() and @written().is_empty()

  proof held_bytes_are_unchanged(@quoting, @seen, @matched)
  out.extend(quoted_from.bytes[..@matched else 0])
  self = Unquoter.new(@quoting)
}

// Copies bytes up to the next line that may be a quoted one, and returns how many that was.
fn Unquoter.pass_over(edit self, bytes: [u8], edit out: List<u8>) -> Size {
  proved require not bytes.is_empty() and (@quoting == :unquoted or @matched is none)
  claim result <= bytes.size and @seen == old @seen + bytes[..result] and @quoting == old @quoting
  claim out == old out + bytes[..result] and @written() == (old self).written() + bytes[..result]

  next_quote = if @quoting == :unquoted { none } else { bytes.find_bytes("\n>") }
  run = bytes[..next_quote.map(at => at + 1) else bytes.size]
  prove if @quoting != :unquoted {
    every at in 1..run.size { not appears_at(bytes, "\n>".bytes, at - 1) }
  }

  proof run_is_unchanged(@quoting, @seen, run)

  out.extend(run)
  @matched = if run.ends_with("\n") { 0 } else { none }
  @seen = proof_only(@seen + run)
  run.size
}

// Reads a byte near the start of a line.
fn Unquoter.accept(edit self, byte: u8, edit out: List<u8>) {
  proved require @quoting != :unquoted
  require @matched is not none
  claim @seen == old @seen + [byte] and @quoting == old @quoting
  claim (old out).is_prefix_of(out) and @written() == (old self).written() + out[(old out).size..]

  count = @matched else 0
  proof held_bytes_are_unchanged(@quoting, @seen, @matched)
  proof one_more_byte(@quoting, @seen, byte)
  @seen = proof_only(@seen + [byte])

  if byte == '>' and count == 1 and @quoting == :mboxrd {
    out.push('>')
  } else if byte != quoted_from[count] {
    out.extend(quoted_from.bytes[..count])
    out.push(byte)
    @matched = if byte == '\n' { 0 } else { none }
  } else {
    @matched = Matched.of(count + 1)
    if @matched is none { out.extend("From ") }
  }
}
