part of unquote

// Whether `text` ends with the first `count` bytes of a quoted ">From ".
spec fn is_partway(quoting: Quoting, text: [u8], count: Int) -> Bool {
  0 <= count <= 6
    and count <= text.size
    and text[text.size - count..] == ">From ".bytes[..count]
    and may_quote_after(quoting, text[..text.size - count])
}

spec fn is_settled(quoting: Quoting, text: [u8]) -> Bool {
  every count in 0..6 { not is_partway(quoting, text, count) }
}

spec fn describes(quoting: Quoting, text: [u8], matched: Int?) -> Bool {
  match matched {
    none => is_settled(quoting, text)
    some(0) => text.is_empty() or text[text.size - 1] == '\n'
    some(count) => count < 6 and is_partway(quoting, text, count)
  }
}

proof fn one_more_byte(quoting: Quoting, text: [u8], byte: u8) {
  claim every count in 0..6 {
    is_partway(quoting, text + [byte], count + 1)
      == (is_partway(quoting, text, count) and byte == ">From ".bytes[count])
  }

  claim if not is_partway(quoting, text + [byte], 6) {
    without_quoting(quoting, text + [byte]) == without_quoting(quoting, text) + [byte]
  }
}

proof fn held_bytes_are_unchanged(quoting: Quoting, text: [u8], matched: Int?) {
  spec count = matched else 0

  require describes(quoting, text, matched)

  claim without_quoting(quoting, text)
    == without_quoting(quoting, text[..text.size - count]) + ">From ".bytes[..count]
}

proof fn run_is_unchanged(quoting: Quoting, text: [u8], run: [u8]) {
  require is_settled(quoting, text)
  require quoting == :unquoted or every at in 1..run.size { run[at - 1] != '\n' or run[at] != '>' }
  claim without_quoting(quoting, text + run) == without_quoting(quoting, text) + run
  claim if run.last() != '\n' { is_settled(quoting, text + run) }
  decreases run.size

  if not run.is_empty() { run_is_unchanged(quoting, text, run[..run.size - 1]) }
}

proof fn quoting_keeps_ending(text: [u8]) {
  claim every count in 0..6 {
    is_partway(:mboxrd, with_quoting(text), count) == is_partway(:mboxrd, text, count)
  }

  decreases text.size

  if text.last() is some(last) {
    quoting_keeps_ending(text[..text.size - 1])
    one_more_byte(:mboxrd, text[..text.size - 1], last)
    one_more_byte(:mboxrd, with_quoting(text[..text.size - 1]), last)
  }
}
