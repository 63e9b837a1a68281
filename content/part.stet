// Describes a part of a message from its header.

import extra/mime

pub type PartKind =
  | text  // The words of a letter, as plain text or HTML.
  | attachment
  | multipart  // Its own parts come before its end.
  | message    // An attached message, whose top part comes before its end.

pub data Part {
  // How many parts this is inside. The message itself is the one part at depth 0.
  depth: Size,
  kind: PartKind,
  // This is in lower case, as in "application/pdf".
  content_type: Text,
  // The declared charset, or empty. `to_utf8` converts from it.
  charset: Text,
  // The sender's name for the file, without any folders. It's empty if there's no usable one.
  file_name: Text,
}

pub data Field {
  name: Str,
  // The value in UTF-8, unfolded and decoded. It may hold any character, even a line feed.
  value: Text,
  // All that came after the colon.
  raw_value: [u8],
}

pub data UnreadableText {}

UnreadableText is Shown {
  fn text(self) -> Text { "the charset is unknown, or the bytes aren't valid in it" }
}

// extra/mime falls back on this charset by itself, so nothing has to be converted for it.
pub const default_fallback = "windows-1252"

// `fallback` is the charset for unencoded bytes that neither UTF-8 nor the header's own can read.
pub fn describe(headers: mime.Headers, depth: Size, is_in_digest: Bool, fallback: Str) -> Part {
  is_digest_entry = is_in_digest and headers.get("content-type") is none
  content_type: Text = if is_digest_entry { "message/rfc822" } else { headers.content_type() }
  Part {
    depth,
    kind: kind_of(headers, content_type),
    content_type,
    charset: headers.param_lossy("content-type", "charset") else "",
    file_name: file_name_of(headers, fallback) else "",
  }
}

fn kind_of(headers: mime.Headers, content_type: Str) -> PartKind {
  if content_type.starts_with("multipart/") { return :multipart }

  match content_type {
    "message/rfc822" | "message/global" if headers.transfer_encoding() == :identity => :message
    "text/plain" | "text/html" | "text/enriched" if not is_file(headers) => :text
    else => :attachment
  }
}

// A name makes a part a file even if it can't be decoded, or isn't safe to use.
fn is_file(headers: mime.Headers) -> Bool {
  disposition = headers.get("content-disposition") else []
  disposition.starts_with_no_case_ascii("attachment")
    or has_param(headers, "content-disposition", "filename")
    or has_param(headers, "content-type", "name")
}

fn has_param(headers: mime.Headers, field: Str, wanted: Str) -> Bool {
  headers.params(field).any(((name, _)) => name.cut('*').0 == wanted)
}

// Thunderbird adds this field when it detaches or deletes a file, and leaves a note in its place.
pub fn is_kept_elsewhere(found: Part, headers: mime.Headers) -> Bool {
  found.kind == :attachment
    and (found.content_type == "message/external-body"
      or headers.get("x-mozilla-altered") is not none)
}

// Older programs write a subject or a name unencoded, in the charset of the text.
pub fn decode_field(field: mime.Field, charset: Str, fallback: Str) -> Field {
  from field

  var value = field.unfolded_value()
  if value.utf8() is none {
    // If neither charset fits, `decode_header_text` reads the bytes as Windows-1252.
    value = to_utf8(charset, value).into_bytes() catch UnreadableText {} {
      if fallback == default_fallback {
        value
      } else {
        convert_unencoded(value, bytes => converted(fallback, bytes))
      }
    }
  }

  Field { name: field.name, value: mime.decode_header_text(value), raw_value: field.value }
}

fn file_name_of(headers: mime.Headers, fallback: Str) -> Text? {
  name = try headers.file_name()
  is_garbled = name.contains("\u{FFFD}")
  if (fallback == default_fallback and not is_garbled) or headers.raw.utf8() is not none {
    return name
  }

  // extra/mime doesn't say whether it had to guess Windows-1252. It did if making that guess for it
  // changes nothing. Otherwise the name is UTF-8 or has a charset of its own, which may not fit.
  is_guess = file_name_after(headers, bytes => mime.decode_header_text(bytes).into_bytes()) == name
  if not (is_guess or is_garbled) { return name }
  file_name_after(headers, bytes => converted(fallback, bytes))
}

// Returns the file name once the bytes that the header's own charset can't read are converted.
fn file_name_after(headers: mime.Headers, convert: fn([u8]) -> List<u8>) -> Text? {
  var lines = List<u8>()
  for name in ["content-type", "content-disposition"] {
    value = headers.get(name) else continue
    lines.append(concat(["{name}: ", convert_unencoded(value, convert), "\n"]))
  }

  mime.Headers.parse(lines).file_name()
}

// Describes a file that was pasted into `text`. Its name is read as one in that text's header would
// be.
pub fn describe_pasted(name: [u8], text: Part, fallback: Str) -> Part {
  charset = if text.charset.size <= max_charset_size { text.charset.bytes } else { [] }
  header = concat(["Name: ", name, "\nContent-Type: text/plain; charset=", quoted(charset), "\n"])
  value = mime.Headers.parse(header).get("name") else panic("the header begins with that field")

  // It's converted before it's quoted, since a character of Shift JIS may end in a backslash's
  // byte.
  param = quoted(convert_unencoded(value, bytes => converted(fallback, bytes)))
  file_name =
    mime.Headers.parse(concat(["Content-Type: text/plain; name=", param, "\n"])).file_name()
  Part {
    depth: text.depth + 1,
    kind: :attachment,
    content_type: "application/octet-stream",
    charset: "",
    file_name: file_name else "",
  }
}

fn quoted(value: [u8]) -> List<u8> {
  concat(["\"", value.replace("\\", "\\\\").replace("\"", "\\\""), "\""])
}

// Converts each stretch between encoded words that isn't UTF-8. The words have their own charsets,
// which also cover any bytes that a careless program left unescaped in them.
fn convert_unencoded(value: [u8], convert: fn([u8]) -> List<u8>) -> List<u8> {
  var out = List<u8>(), rest = value
  while not rest.is_empty() {
    (start, end) = find_encoded_word(rest) else (rest.size, rest.size)
    stretch = rest[..start]
    if stretch.utf8() is none { out.append(convert(stretch)) } else { out.extend(stretch) }
    out.extend(rest[start..end])
    rest = rest[end..]
  }

  out
}

// Returns where the first word such as "=?utf-8?Q?a?=" starts and ends.
fn find_encoded_word(value: [u8]) -> (Size, Size)? {
  var at = 0
  while value[at..].find_bytes("=?") is some(distance) {
    start = at + distance
    at = start + "=?".size
    rest = try value[at..].cut('?').1
    if rest is ['B' | 'b' | 'Q' | 'q', '?', ..] {
      after = try rest[2..].cut('?').1
      if after.starts_with("=") { return (start, value.size - after.size + 1) }
    }
  }

  none
}

// Returns the bytes in UTF-8, or as they are if `charset` can't read them.
fn converted(charset: Str, bytes: [u8]) -> List<u8> {
  to_utf8(charset, bytes).into_bytes() catch UnreadableText {} { copy bytes }
}

// The longest name that IANA lists has 45 bytes.
const max_charset_size = 45

// Converts the whole of a text part to UTF-8. If `charset` is empty, it has to be UTF-8 already.
pub fn to_utf8(charset: Str, text: [u8]) -> Text fails UnreadableText {
  if charset.size > max_charset_size { fail UnreadableText {} }
  if not charset.bytes.all(c => c is '!'..='~' and c is not '"' | '\\') { fail UnreadableText {} }

  label = if charset.is_empty() { "utf-8" } else { charset }
  message = concat(["Content-Type: text/plain; charset=\"{label}\"\n\n", text])
  mime.parse(message, mime.Limits {}).0.text_strict() catch _ { fail UnreadableText {} }
}
