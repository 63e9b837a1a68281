// Pushes a mailbox through a splitter and records what it reports. Along the way it checks that
// the events nest properly, and that they account for every byte of the input.

import mailsplit {
  Completeness, Content, Ending, Event, FromLine, Limits, Options, Part, PartEnd, PartKind, Span,
  Splitter, Warning,
}

// Short inputs can reach these limits, so a test uses them unless it gives other options.
pub const small_limits = Options { limits: Limits { max_header_bytes: 200, max_lookahead: 200 } }

pub const one_chunk = 1 << 30

pub fn record(input: [u8], chunk_size: Size, options: Options = small_limits) -> Recording {
  record_chunks(Splitter.new(options), input.chunks(chunk_size).list())
}

// Records the input whole, and checks that nothing changes if it comes a byte at a time or in any
// two chunks. Small chunks alone wouldn't do, since the scanner and the reader wait for several
// before they try again. With two, they have to try at each place where a chunk could end.
pub fn record_every_way(input: [u8], options: Options = small_limits) -> Recording {
  whole = record(input, one_chunk, options)
  expect record(input, 1, options) == whole
  for size in 0..input.size {
    expect record_chunks(Splitter.new(options), [input[..size], input[size..]]) == whole
  }

  whole
}

// A part's bytes come in pieces that depend on the chunks, so by default those are joined.
pub fn record_chunks(
  take splitter: Splitter,
  chunks: [[u8]],
  joins_pieces: Bool = true,
) -> Recording {
  var recorder = Recorder { joins_pieces }
  for chunk in chunks { splitter.push(chunk, event => recorder.see(event)) }
  splitter.finish(event => recorder.see(event))
  expect recorder.open is none
  expect recorder.closed.flat_map(stretch => stretch.source) == concat(chunks)
  Recording { stretches: take recorder.closed }
}

pub data Recording { stretches: List<Stretch> }

// A message or some debris, with all that the caller was told of it.
pub data Stretch {
  offset: Int,
  // Debris has neither of these.
  start: FromLine? = none,
  ending: Ending? = none,
  source: List<u8> = [],
  doubts: List<FromLine> = [],
  warnings: List<Warning> = [],
  content: List<Item> = [],
}

// A `Content` that outlasts its event. `bytes` are those of the innermost open part.
pub type Item =
  | part_start(Part)
  | field(SavedField)
  | bytes(List<u8>)
  | loose_text(List<u8>)
  | part_end(PartEnd)

pub data SavedField { name: Text, value: Text, raw_value: List<u8> }

pub fn Stretch.end(self) -> Int { @offset + @source.size }

// ---- Where the mailbox was cut

// Returns each message's offset, and whether it's doubtful.
pub fn Recording.starts(self) -> List<(Int, Bool)> {
  @separators().map(line => (line.offset, line.is_doubtful))
}

pub fn Recording.separators(self) -> List<FromLine> {
  @stretches.filter_map(stretch => stretch.start)
}

pub fn Recording.are_doubtful(self) -> List<Bool> { @separators().map(line => line.is_doubtful) }

pub fn Recording.endings(self) -> List<Ending> { @stretches.filter_map(stretch => stretch.ending) }

// Returns where each stretch of debris starts and ends.
pub fn Recording.debris(self) -> List<(Int, Int)> {
  @stretches
    .filter(stretch => stretch.start is none)
    .map(stretch => (stretch.offset, stretch.end()))
}

pub fn Recording.doubts(self) -> List<Int> {
  @stretches.flat_map(stretch => stretch.doubts).map(line => line.offset)
}

pub fn Recording.has_start_or_doubt_at(self, offset: Int) -> Bool {
  @doubts().has(offset) or @separators().any(line => line.offset == offset)
}

// Returns where the last stretch ends.
pub fn Recording.end(self) -> Int { @stretches.last()?.end() else 0 }

pub fn Recording.without_content(self) -> List<Stretch> {
  @stretches.map(stretch => Stretch { ..stretch, content: [] })
}

// ---- What the messages hold

pub fn Recording.content(self) -> List<Item> { @stretches.flat_map(stretch => stretch.content) }

// Returns each part as "(kind[file name] what it holds verdict)".
pub fn Recording.outline(self) -> List<u8> {
  var out = List<u8>()
  for item in @content() {
    match item {
      :part_start(part) => out.extend("({part.kind.name}[{part.file_name}] ")
      :bytes(bytes) => out.extend(bytes)
      :part_end(end) => out.extend(" {end.completeness.name})")
      :field(_) | :loose_text(_) => {}
    }
  }

  out
}

// Returns each attachment's bytes and verdict.
pub fn Recording.attachments(self) -> List<(List<u8>, Completeness)> {
  var all = List<(List<u8>, Completeness)>(), file = List<u8>()
  for item in @content() {
    match item {
      :part_start(_) => file.clear()
      :bytes(bytes) => file.extend(bytes)
      :part_end(end) => if end.kind == :attachment { all.push((file.take(), end.completeness)) }
      :field(_) | :loose_text(_) => {}
    }
  }

  all
}

pub fn Recording.attachment_verdicts(self) -> List<Completeness> {
  @attachments().map(((_, verdict)) => verdict)
}

// Returns the verdict on each message's top part.
pub fn Recording.top_verdicts(self) -> List<Completeness> {
  @content().filter_map(item => if item is :part_end(end) and end.depth == 0 {
    end.completeness
  } else {
    none
  })
}

pub fn Recording.loose_text(self) -> List<u8> {
  @content().flat_map(item => if item is :loose_text(bytes) { copy bytes } else { [] })
}

// ---- The recorder itself

type Recorder {
  joins_pieces: Bool,
  closed: List<Stretch> = [],
  open: Stretch? = none,
  // The kind of each open part, and how many bytes it has given.
  open_parts: List<(PartKind, Size)> = [],
}

fn Recorder.see(edit self, event: Event) {
  if event is :message_start(line) { @begin(Stretch { offset: line.offset, start: line }) }
  if event is :debris_start(offset) { @begin(Stretch { offset }) }

  edit stretch = @open else panic("no message or debris is open")
  match event {
    :message_start(line) => expect line.evidence.shape != :sentence
    :debris_start(_) => {}
    :source(bytes) => stretch.source.extend(bytes)
    :doubt(line) => {
      expect line.is_doubtful and stretch.warnings.is_empty()
      stretch.doubts.push(line)
    }
    :warning(warning) => stretch.warnings.push(warning)
    :content(content) => {
      check_nesting(edit @open_parts, content)
      stretch.add(content, @joins_pieces)
    }
    :message_end(end) => {
      expect stretch.start is not none and stretch.source.starts_with("From ")
      stretch.ending = end.ending
      @close(end.span)
    }
    :debris_end(span) => {
      expect stretch.start is none
      @close(span)
    }
  }
}

fn Recorder.begin(edit self, take stretch: Stretch) {
  expect @open is none and stretch.offset == (@closed.last()?.end() else 0)
  @open = stretch
}

fn Recorder.close(edit self, span: Span) {
  stretch = @open.take() else panic("no message or debris is open")
  expect span.start == stretch.offset and span.end == stretch.end() and span.start < span.end
  expect @open_parts.is_empty()
  @closed.push(stretch)
}

fn check_nesting(edit open_parts: List<(PartKind, Size)>, content: Content) {
  match content {
    :part_start(part) => {
      expect part.depth == open_parts.size
      open_parts.push((part.kind, 0))
    }
    :text(bytes) | :attachment(bytes) => {
      edit innermost = open_parts[open_parts.size - 1]
      expect innermost.0 == if content is :text(_) { :text } else { :attachment }
      innermost.1 += bytes.size
    }
    :part_end(end) => {
      (kind, size) = open_parts.pop() else panic("no part is open")
      expect end.kind == kind and end.size == size and end.depth == open_parts.size
    }
    :field(_) | :loose_text(_) => {}
  }
}

fn Stretch.add(edit self, content: Content, joins_pieces: Bool) {
  if joins_pieces and edit @content.last() is some(last) {
    if content is :text(more) | :attachment(more) and edit last is :bytes(bytes) {
      return bytes.extend(more)
    }

    if content is :loose_text(more) and edit last is :loose_text(bytes) {
      return bytes.extend(more)
    }
  }

  @content.push(match content {
    :part_start(part) => :part_start(part)
    :field(field) =>
      :field(SavedField { name: field.name, value: field.value, raw_value: field.raw_value })
    :text(bytes) | :attachment(bytes) => :bytes(bytes)
    :loose_text(bytes) => :loose_text(bytes)
    :part_end(end) => :part_end(end)
  })
}
