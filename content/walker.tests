// Returns each part as (kind, what it holds, completeness), and loose text with no brackets.
fn outline_in_chunks(message: [u8], closure: Closure, chunk_size: Size) -> Text {
  var walker = Walker.new(200, "windows-1252", extract_pasted_files: false)
  var pending = List<u8>(), out = List<u8>()
  for chunk in message.chunks(chunk_size) {
    pending.extend(chunk)
    used = walker.read(pending, is_last: false, content => write(content, edit out))
    pending.remove_range(0, used)
  }

  expect walker.read(pending, is_last: true, content => write(content, edit out)) == pending.size
  walker.end(closure, content => write(content, edit out))
  expect walker.nesting.depths.size == 0
  out.utf8_lossy()
}

fn write(content: Content, edit out: List<u8>) {
  match content {
    :part_start(found) => out.extend("({found.kind.name} ")
    :field(_) => {}
    :text(bytes) | :attachment(bytes) | :loose_text(bytes) => out.extend(bytes)
    :part_end(end) => out.extend(" {end.completeness.name})")
  }
}

fn outline(message: Str, closure: Closure = :sealed) -> Text {
  whole = outline_in_chunks(message, closure, 1 << 30)
  expect outline_in_chunks(message, closure, 1) == whole
  whole
}

fn mixed(boundary: Str) -> Text { "Content-Type: multipart/mixed;\n boundary={boundary}\n\n" }

fn pdf(encoding: Str) -> Text {
  "Content-Type: application/pdf\nContent-Transfer-Encoding: {encoding}\n\n"
}

const attached = "Content-Type: message/rfc822\n\n"

expect outline("To: a\n\nHello\n") == "(text Hello\n complete)"
expect outline("To: a\nNo blank line\n") == "(text No blank line\n unconfirmed)"
expect outline("To: a\n") == "(text  complete)"
expect outline("{attached}No header\n") == "(message (text No header\n unconfirmed) complete)"
expect outline("{pdf("quoted-printable").trim_end()}\n=\n") == "(attachment  unconfirmed)"
expect outline(pdf("quoted-printable") + "a=3D=\nb") == "(attachment a=b complete)"
expect outline(pdf("x-uuencode") + "begin 644 a\n#04)#\n`\nend\n") == "(attachment ABC complete)"
expect outline(pdf("x-uuencode") + "begin 644 a\n#04)#\n") == "(attachment ABC damaged)"
expect outline(pdf("base64") + "QUJDR") == "(attachment ABC damaged)"
expect outline(pdf("rot13") + "nop") == "(attachment nop damaged)"
expect outline("Content-Type: message/partial\n\nab") == "(attachment ab fragment)"

test "base64 that goes on after its padding isn't complete" {
  expect outline("{pdf("base64")}QQ==\nQUJD\n", :plausible) == "(attachment AABC unconfirmed)"
  expect outline("{pdf("base64")}QQ==\n\nMessage truncated\n").ends_with(" unconfirmed)")
}

table Base64Piece | text: Str {
  group           | "QUJD"
  one_byte        | "QQ=="
  two_bytes       | "QUI="
  letter          | "Q"
  pad             | "="
  line_feed       | "\n"
  space           | " "
}

type FewPieces = List<Base64Piece> where it.size <= 8

test "base64 is complete only if it's one file's encoding, and unsealed only if it's padded" (
  pieces: FewPieces,
  closure: Closure,
) {
  body = pieces.map(piece => piece.text).join("")
  if not outline(pdf("base64") + body, closure).ends_with(" complete)") { return }

  // Padding that's too long adds no byte, and so does no harm.
  digits = body.words().list().join("")
  unpadded = digits.trim_end_chars("=")
  expect not unpadded.has('=') and unpadded.size % 4 != 1
  expect closure is :sealed | :roughly_sealed or digits.ends_with("=")
}

test "nested parts and attached messages are decoded, with either line ending" {
  inner = "{mixed("ab")}--ab\n\nHello\n--ab \t\n{pdf("base64")}QU\nJD\n--ab--\n"
  message = "{mixed("a")}before\n--a\n{attached}{inner}--a\n--a--\nafter"
  expect outline(message.replace("\n", each("\n", "\r\n")))
    == "(multipart before(message (multipart (text Hello complete)(attachment ABC complete)"
      + " complete) complete)(text  complete) complete)after"
}

test "a line that only resembles a delimiter is the part's own, and so is a last CR" {
  body = each("--ab", "--a-", "x\n--a--x", "x--a", "x\r", "--a{" ".repeat(1000)}x")
  expect outline("{mixed("a")}--a\n{pdf("binary")}{body}\n--a--")
    == "(multipart (attachment {body} complete) complete)"
}

test "an attachment without its boundary is cut off, however the message ends" {
  expect outline("{mixed("a")}--a\n\nHi\n--a\n{pdf("base64")}QUJD\n", each(Closure.all))
    == "(multipart (text Hi complete)(attachment ABC cut_off) cut_off)"
}

test "an outer boundary doesn't finish an inner attachment" {
  expect outline(
    "{mixed("a")}--a\n{attached}{mixed("b")}--b\n{pdf("base64")}QUJD\n--a\n\n--b\n--a--"
  )
    == "(multipart (message (multipart (attachment ABC cut_off) cut_off) cut_off)"
      + "(text --b complete) complete)"
}

test "a boundary that's used twice belongs to the inner multipart first" {
  expect outline("{mixed("a")}--a\n{mixed("a")}--a\n\n1\n--a--\n--a\n\n2\n--a--\n")
    == "(multipart (multipart (text 1 complete) complete)(text 2 complete) complete)"
}

test "a boundary that may be an outer multipart's doesn't finish an inner attachment" {
  // The outer multipart's closing line is one of the inner one's boundaries too.
  inner = each("a", "a--")
  cut_short = "{attached}{mixed(inner)}--{inner}\n{pdf("base64")}QUJD"
  expect outline("{mixed("a")}--a\n{cut_short}\n--a--\n").contains("(attachment ABC unconfirmed)")
}

test "a multipart whose boundary never comes keeps its bytes, as loose text" {
  expect outline("{mixed("a")}--b\nQUJD") == "(multipart --b\nQUJD cut_off)"
}

test "a digest's parts are messages" {
  expect outline("Content-Type: multipart/digest; boundary=a\n--a\n\nTo: b\n\nHi\n--a--\n")
    == "(multipart (message (text Hi complete) complete) complete)"
}

test "a header over the limit makes its part incomplete" {
  expect outline("To: {"a".repeat(194)}\n\nHi") == "(text Hi complete)"
  expect outline("To: {"a".repeat(198)}\n\nHi") == "(text aa\n\nHi header_too_long)"
}

test "an old separator doesn't hide the header after it" {
  line = each("", ">") + "From ann Mon Jan  3 10:00:00 2005\n"
  expect outline("{attached}{line}{pdf("base64")}QUI=")
    == "(message {line}(attachment AB complete) complete)"
}

test "a bounce's boundary doesn't vouch for the attachment that's the whole of its message" {
  expect outline("{mixed("a")}--a\n{attached}{pdf("base64")}QUJD\n--a--")
    == "(multipart (message (attachment ABC unconfirmed) complete) complete)"
}

const old_separator = "From ann Mon Jan  3 10:00:00 2005\n"

test "a separator inside an attachment or an attached message puts only that part in doubt" {
  body = "a\n {old_separator}b"
  parts = ["{pdf("8bit")}{body}", "{attached}\n{body}", "\n{body}", "{pdf("8bit")}c"]
  expect outline("{mixed("a")}--a\n{parts.join("\n--a\n")}\n--a--")
    == "(multipart (attachment {body} unconfirmed)(message (text {body} complete) unconfirmed)"
      + "(text {body} complete)(attachment c complete) complete)"
}

test "a field that holds a separator only matters once the content has been described" {
  field = "X-From-Line: {old_separator}"
  expect outline("{field}{pdf("8bit")}a") == "(attachment a complete)"
  expect outline("Content-Type: image/png\n{field}\na") == "(attachment a unconfirmed)"
}

// Lines that a header may have besides its type and encoding. Only the first two are fields.
table ExtraLine | text: Str {
  field         | "X-A: b\n"
  folded        | "X-A: b\n c\n"
  wrapped       | "copy\n"
  two_words     | "of it\n"
  dashes        | "-- signed\n"
  spaces        | " \n"
  two_returns   | "\r\r\n"
}

type FewLines = List<ExtraLine> where it.size <= 3

test "whatever lines are in a file's header, nothing but the exact file is called complete" (
  before: FewLines,
  between: FewLines,
  after: FewLines,
  is_base64: Bool,
  is_crlf: Bool,
) {
  (encoding, body) = if is_base64 { ("base64", "QUJD") } else { ("8bit", "ABC") }
  [first, middle, last] = [before, between, after].map(rows => rows.map(row => row.text).join(""))
    else panic("there are three")
  header =
    "{first}Content-Type: text/csv; name=a\n{middle}Content-Transfer-Encoding: {encoding}\n{last}"
  found = outline("{header}\n{body}".replace("\n", if is_crlf { "\r\n" } else { "\n" }))
  is_well_formed = (before + between + after).all(row => row is :field | :folded)
  if is_well_formed or found.ends_with(" complete)") { expect found == "(attachment ABC complete)" }
}
