// Fragments that, in any order, make mailboxes with every kind of damage and conflict.
table Fragment     | text: Str {
  monday           | "From ann@example.ae Mon Jan  3 10:00:00 2005\n"
  friday           | "From bo Fri Jan  7 10:00:00 2005\r\nMessage-ID: <1>\r\nTo: ann\r\n"
  bare             | "From \nReceived: x\nTo: bo\n"
  empty_message    | "\nFrom bo Fri Jan  7 10:00:00 2005\nTo: ann\nContent-Length: 0\n\n"
  sentence         | "From today, no fee is due\n"
  quoted           | ">From here\n"
  length_of_friday | "Content-Length: 61\n\n\n"
  long_length      | "Content-Length: 400\n\n"
  word             | "QUJD"
  line_feed        | "\n"
  carriage_return  | "\r"
  zeros            | "\u{0}\u{0}\u{0}"
  byte_order_mark  | "\u{FEFF}"
}

const small_options = Options { limits: Limits { max_header_bytes: 200, max_lookahead: 200 } }

// Checks that events account for the input, and lists them in a form that ignores chunking.
type Audit { source: List<u8> = [], open_since: Int? = none, log: Text = "" }

fn Audit.see(edit self, event: Event) {
  match event {
    :message_start(line) => {
      @open(line.offset)
      expect line.evidence.shape != :sentence
      @log.add("{line}\n")
    }
    :message_end(end) => {
      @close(end.span)
      expect @source[end.span.start..].starts_with("From ")
      @log.add("{end}\n")
    }
    :debris_start(offset) => @open(offset)
    :debris_end(span) => {
      @close(span)
      @log.add("{span}\n")
    }
    :source(bytes) => {
      expect @open_since is not none
      @source.extend(bytes)
    }
    :doubt(line) => @log.add("doubt {line}\n")
  }
}

fn Audit.open(edit self, offset: Int) {
  expect @open_since is none and offset == @source.size
  @open_since = offset
}

fn Audit.close(edit self, span: Span) {
  expect @open_since == span.start and span.start < span.end and span.end == @source.size
  @open_since = none
}

fn audited(input: [u8], chunk_size: Size) -> Audit {
  var splitter = Splitter.new(small_options), audit = Audit {}
  for chunk in input.chunks(chunk_size) { splitter.push(chunk, event => audit.see(event)) }
  splitter.finish(event => audit.see(event))
  expect audit.source == input and audit.open_since is none
  audit
}

test "every byte has one owner, and chunking changes nothing" (
  fragments: List<Fragment>,
  chunk_size: u8,
) {
  input = fragments.map(fragment => fragment.text).join("")
  whole = audited(input, 1 << 30)
  expect audited(input, 1) == whole
  expect audited(input, Int(chunk_size) + 1) == whole
}
