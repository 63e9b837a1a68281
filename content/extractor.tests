import codec

// Returns the text, with each file in its place as (name, bytes in hex, completeness).
fn outline(chunks: [[u8]]) -> Text {
  part = Part { depth: 0, kind: :text, content_type: "text/plain", charset: "", file_name: "" }
  var extractor = Extractor.new(part, "windows-1252"), out = Outline {}
  for chunk in chunks {
    extractor.push(chunk, is_last: false, content => out.add(content))

    // That's a begin line, a short line and a filler line, and the start of one more.
    expect extractor.held.size < 1000 + 64 + 3 + 1000
  }

  extractor.push([], is_last: true, content => out.add(content))
  expect out.file is none and extractor.text_size == out.text_size
  out.written
}

type Outline { written: Text = "", text_size: Size = 0, file: List<u8>? = none }

fn Outline.add(edit self, content: Content) {
  match content {
    :text(bytes) => {
      expect @file is none and not bytes.is_empty()
      @written.add(bytes.utf8_lossy())
      @text_size += bytes.size
    }
    :part_start(found) => {
      expect replace(edit @file, []) is none
      @written.add("({found.file_name} ")
    }
    :attachment(bytes) => @file = concat([@file else panic("no file is open"), bytes])
    :part_end(end) => {
      bytes = @file.take() else panic("no file is open")
      expect end.size == bytes.size and end.depth == 1 and end.kind == :attachment
      @written.add("{codec.hex(bytes)} {end.completeness.name})")
    }
    :field(_) | :loose_text(_) => panic("a text has neither")
  }
}

expect outline(["Hi\nbegin 644 a\n#0V%T\n`\nend\nAli"]) == "Hi\n(a 436174 complete)Ali"
expect outline(["begin 644 a\n#0V%T\n`\nAli"]) == "(a 436174 cut_off)`\nAli"
expect outline(["begin 644 a\n#0P\nend"]) == "(a 430000 unconfirmed)"
expect outline(["begin 644 a\nbegin 644 b\nend\nend"]) == "begin 644 a\n(b  complete)end"
expect outline(["begin 644 a\u{0}\u{0}V%T\n#0V%T\nend"]) == "( 436174 unconfirmed)"
expect outline(["begin 644 a\u{0}.pdf\n#0V%T\nend"]) == "( 436174 complete)"

// A slow version of README.md's rules for pasted files. It has the whole text, and shares nothing
// with the code.
fn model(text: Str) -> Text {
  var whole_lines: List<Text> = text.split('\n').map(line => "{line}\n")
  last = (whole_lines.pop() else "").trim_suffix("\n")
  if not last.is_empty() { whole_lines.push(last) }
  lines: List<Text> = whole_lines.map(line => line.strip_suffix("\r\n") else line.trim_suffix("\n"))

  var out = "", at = 0
  while at < lines.size {
    name = if whole_lines[at].size <= 1000 { model_name(lines[at]) } else { "" }
    at += 1
    if name.is_empty() or not (is_data(lines[at..]) or closing_lines(lines[at..]) > 0) {
      out.add(whole_lines[at - 1])
      continue
    }

    var bytes = List<u8>(), had_short_line = false
    while is_data(lines[at..]) {
      bytes.append(model_bytes(lines[at]))
      had_short_line = had_short_line or spare_chars(lines[at]) < 0
      at += 1
    }

    closing = closing_lines(lines[at..])
    at += closing
    word = if closing == 0 {
      "cut_off"
    } else if had_short_line {
      "unconfirmed"
    } else {
      "complete"
    }

    out.add("({if name.has('\r') { "" } else { name }} {codec.hex(bytes)} {word})")
  }

  out
}

fn model_name(line: Str) -> Text {
  ["begin", mode, ..] = line.split(' ').list() else return ""
  is_mode = 3 <= mode.size <= 4 and mode.bytes.all(c => c is '0'..='7')
  if is_mode { line["begin ".size + mode.size..].trim() } else { "" }
}

fn closing_lines(lines: [Text]) -> Int {
  match lines {
    ["end", ..] => 1
    ["`" | " " | "", "end", ..] => 2
    else => 0
  }
}

fn is_data(lines: [Text]) -> Bool {
  line = lines.first() else return false
  if line.is_empty() or not line.bytes.all(c => 32 <= c <= 96) { return false }
  if not (1 <= line[0] - 32 <= 45) { return false }

  spare = spare_chars(line)
  spare is 0 | 1 or (spare < 0 and (line[0] == 'M' or closing_lines(lines[1..]) > 0))
}

fn spare_chars(line: Str) -> Int { line.size - 1 - (Int(line[0]) - 32 + 2) / 3 * 4 }

fn model_bytes(line: Str) -> List<u8> {
  bits = line.pad_end(61).bytes[1..].map(c => (Int(c - 32) % 64).to_radix(2, 6)).join("")
  List.filled_by(line[0] - 32, at => u8(bits[8 * at..][..8].parse_digits(2) else panic("not bits")))
}

table Sample | chars: Str {
  begin_line | "begin 644 a"
  full_line  | "M86%A86%A86%A86%A86%A86%A86%A86%A86%A86%A86%A86%A86%A86%A_`! "
  short_full | "M86%A"
  last_line  | "#0V%T"
  short_last | "#0P"
  backtick   | "`"
  empty      | ""
  end_line   | "end"
  words      | "we begin 644 b"
}

test "any five lines are read as the model reads them, whole or a byte at a time" {
  set_time_limit(120s)
  ending = each("\n", "\r\n")
  var lines: List<Str> = [Sample.begin_line.chars]
  for _ in 0..each(0..=4) { lines.push(each(Sample.all).chars) }
  text = lines.join(ending) + each("", ending)
  expect outline([text.bytes]) == model(text)
  expect outline(text.bytes.chunks(1).list()) == model(text)
}

// What may come after a sample. Most of these spoil it or run it into the next.
table Suffix      | text: Str {
  line_feed       | "\n"
  crlf            | "\r\n"
  checksum        | "X\n"
  space           | " \n"
  carriage_return | "\r"
  nothing         | ""
}

type Piece = line(Sample, Suffix) | file_start | file_end | long_name(u8)

fn Piece.text(self) -> Text {
  match self {
    :line(sample, suffix) => sample.chars + suffix.text
    :file_start => "\nbegin 0600 b.pdf\r\n{Sample.full_line.chars}\n"
    :file_end => "`\r\nend\n"
    :long_name(extra) => "begin 644 {"a".repeat(987 + Int(extra) % 5)}\n"
  }
}

test "any text is read as the model reads it, in any chunks" (
  pieces: List<Piece>,
  sizes: List<u8>,
) {
  text = pieces.map(piece => piece.text()).join("")
  var chunks = List<[u8]>(), rest = text.bytes
  for size in sizes {
    chunks.push(rest.first_items(size))
    rest = rest[min(Int(size), rest.size)..]
  }

  chunks.push(rest)
  expect outline(chunks) == model(text)
  expect outline(text.bytes.chunks(1).list()) == model(text)
}

test "no long line is held, wherever it comes" {
  before = each("", "begin 644 ", "begin 644 a\n", "begin 644 a\n#0P\n`\n", "begin 644 a\nM\n")
  text = before + each("a", "M").repeat(5000) + "\nend\n"
  expect outline(text.bytes.chunks(100).list()) == model(text)
}
