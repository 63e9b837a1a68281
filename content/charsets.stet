// Converts fields, file names and texts to UTF-8.
//
// Older programs put a subject or a file name in a header unencoded. Such bytes are read in the
// first of these that fits:
//   1. UTF-8
//   2. the charset that the same header declares
//   3. the fallback charset
//   4. Windows-1252, which is extra/mime's last guess
// extra/mime knows nothing of step 3, so that's done here before it has to guess.

import extra/mime

pub const default_fallback = "windows-1252"

// The longest name that IANA lists has 45 bytes.
const max_charset_size = 45

pub data UnreadableText {}

UnreadableText is Shown {
  fn text(self) -> Text { "the charset is unknown, or the bytes aren't valid in it" }
}

// Decodes a field's unfolded value, with one line for each of the four steps.
pub fn read_field(value: [u8], declared: Str, fallback: Str) -> Text {
  if value.utf8() is not none { return mime.decode_header_text(value) }
  if converted(value, declared) is some(bytes) { return mime.decode_header_text(bytes) }
  if may_improve(fallback) { return mime.decode_header_text(in_fallback(value, fallback)) }
  mime.decode_header_text(value)
}

// Returns the file name in a header, without any folders.
pub fn read_file_name(headers: mime.Headers, fallback: Str) -> Text? {
  // This takes steps 1, 2 and 4. A name that has a charset of its own is garbled if that's wrong.
  name = try headers.file_name()
  is_garbled = name.contains("\u{FFFD}")
  needs_fallback = may_improve(fallback, is_garbled)
    and headers.raw.utf8() is none
    and (is_garbled or is_guess(name, headers))
  if needs_fallback {
    file_name_after(headers, value => in_fallback(value, fallback))
  } else {
    name
  }
}

// Reads the name of a pasted file as it would be read in the header of its text.
pub fn read_pasted_name(name: [u8], declared: Str, fallback: Str) -> Text? {
  cleaned_file_name(in_fallback(in_declared_charset(name, declared), fallback))
}

// Whether step 3 could do better than extra/mime. The default is the same as its own guess, so that
// only helps where it didn't guess, and garbled a name.
fn may_improve(fallback: Str, is_garbled: Bool = false) -> Bool {
  fallback != default_fallback or is_garbled
}

// extra/mime doesn't say whether it had to guess a name's charset. It did if making that guess for
// it changes nothing.
fn is_guess(name: Str, headers: mime.Headers) -> Bool {
  file_name_after(headers, in_guessed_charset) == name
}

// ---- Converting what's unencoded

// This is step 3. What the fallback can't read is left as it is, for step 4.
fn in_fallback(value: [u8], fallback: Str) -> List<u8> {
  convert_unencoded(value, bytes => converted(bytes, fallback) else copy bytes)
}

// This is step 4.
fn in_guessed_charset(value: [u8]) -> List<u8> {
  convert_unencoded(value, bytes => mime.decode_header_text(bytes).into_bytes())
}

// Converts each stretch between encoded words that isn't UTF-8. The words have their own charsets,
// which also cover any bytes that a careless program left unescaped in them.
fn convert_unencoded(value: [u8], convert: fn([u8]) -> List<u8>) -> List<u8> {
  var out = List<u8>(), rest = value
  while not rest.is_empty() {
    (start, end) = find_encoded_word(rest) else (rest.size, rest.size)
    stretch = rest[..start]
    if stretch.utf8() is none { out.append(convert(stretch)) } else { out.extend(stretch) }
    out.extend(rest[start..end])
    rest = rest[end..]
  }

  out
}

// Returns where the first word such as "=?utf-8?Q?a?=" starts and ends.
fn find_encoded_word(value: [u8]) -> (Size, Size)? {
  var at = 0
  while value[at..].find_bytes("=?") is some(distance) {
    start = at + distance
    at = start + "=?".size
    rest = try value[at..].cut('?').1
    if rest is ['B' | 'b' | 'Q' | 'q', '?', ..] {
      after = try rest[2..].cut('?').1
      if after.starts_with("=") { return (start, value.size - after.size + 1) }
    }
  }

  none
}

fn converted(bytes: [u8], charset: Str) -> List<u8>? {
  to_utf8(charset, bytes).into_bytes() catch UnreadableText {} { none }
}

// ---- Asking extra/mime
//
// It only converts a charset, or cleans a file name, as it reads mail. So each of these functions
// writes the least mail that asks its question, and has that parsed. The answer is then just what
// it would be in a real letter.

// Converts the whole of a text part to UTF-8. If `charset` is empty, it has to be UTF-8 already.
pub fn to_utf8(charset: Str, text: [u8]) -> Text fails UnreadableText {
  // The name mustn't be able to end its quotes, or its header.
  if charset.size > max_charset_size { fail UnreadableText {} }
  if not charset.bytes.all(c => c is '!'..='~' and c is not '"' | '\\') { fail UnreadableText {} }

  label = if charset.is_empty() { "utf-8" } else { charset }
  message = concat(["Content-Type: text/plain; charset=\"{label}\"\n\n", text])
  mime.parse(message, mime.Limits {}).0.text_strict() catch _ { fail UnreadableText {} }
}

// Takes steps 1 and 2 as `Headers.get` does for a field, and leaves what they can't read.
fn in_declared_charset(value: [u8], declared: Str) -> List<u8> {
  charset = if declared.size <= max_charset_size { declared.bytes } else { [] }
  header = concat(["Name: ", value, "\nContent-Type: text/plain; charset=", quoted(charset), "\n"])
  mime.Headers.parse(header).get("name") else panic("the header begins with that field")
}

// Decodes a name's encoded words and drops its folders. It has to be converted before it's quoted
// here, since a character of Shift JIS may end in a backslash's byte.
fn cleaned_file_name(name: [u8]) -> Text? {
  mime.Headers.parse(concat(["Content-Type: text/plain; name=", quoted(name), "\n"])).file_name()
}

// Returns the file name that a header would give if `convert` were applied, after step 2, to the
// two fields that can hold one. It's applied to them whole, since only extra/mime finds the name.
fn file_name_after(headers: mime.Headers, convert: fn([u8]) -> List<u8>) -> Text? {
  var lines = List<u8>()
  for name in ["content-type", "content-disposition"] {
    value = headers.get(name) else continue
    lines.append(concat(["{name}: ", convert(value), "\n"]))
  }

  mime.Headers.parse(lines).file_name()
}

fn quoted(value: [u8]) -> List<u8> {
  concat(["\"", value.replace("\\", "\\\\").replace("\"", "\\\""), "\""])
}
