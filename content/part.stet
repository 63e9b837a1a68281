// Describes a part of a message from its header.

import extra/mime

pub type PartKind =
  | text  // The words of a letter, as plain text or HTML.
  | attachment
  | multipart  // Its own parts come before its end.
  | message    // An attached message, whose top part comes before its end.

pub data Part {
  // How many parts this is inside. The message itself is the one part at depth 0.
  depth: Size,
  kind: PartKind,
  // This is in lower case, as in "application/pdf".
  content_type: Text,
  // The declared charset, or empty. `to_utf8` converts from it.
  charset: Text,
  // The sender's name for the file, without any folders. It's empty if there's no usable one.
  file_name: Text,
}

pub data Field {
  name: Str,
  // The value in UTF-8, unfolded and decoded. It may hold any character, even a line feed.
  value: Text,
  // All that came after the colon.
  raw_value: [u8],
}

pub data UnreadableText {}

UnreadableText is Shown {
  fn text(self) -> Text { "the charset is unknown, or the bytes aren't valid in it" }
}

pub fn describe(headers: mime.Headers, depth: Size, is_in_digest: Bool) -> Part {
  is_digest_entry = is_in_digest and headers.get("content-type") is none
  content_type: Text = if is_digest_entry { "message/rfc822" } else { headers.content_type() }
  Part {
    depth,
    kind: kind_of(headers, content_type),
    content_type,
    charset: headers.param_lossy("content-type", "charset") else "",
    file_name: headers.file_name() else "",
  }
}

fn kind_of(headers: mime.Headers, content_type: Str) -> PartKind {
  if content_type.starts_with("multipart/") { return :multipart }

  match content_type {
    "message/rfc822" | "message/global" if headers.transfer_encoding() == :identity => :message
    "text/plain" | "text/html" | "text/enriched" if not is_file(headers) => :text
    else => :attachment
  }
}

// A name makes a part a file even if it can't be decoded, or isn't safe to use.
fn is_file(headers: mime.Headers) -> Bool {
  disposition = headers.get("content-disposition") else []
  disposition.starts_with_no_case_ascii("attachment")
    or has_param(headers, "content-disposition", "filename")
    or has_param(headers, "content-type", "name")
}

fn has_param(headers: mime.Headers, field: Str, wanted: Str) -> Bool {
  headers.params(field).any(((name, _)) => name.cut('*').0 == wanted)
}

// Older programs write a subject or a name unencoded, in the charset of the text.
pub fn decode_field(field: mime.Field, charset: Str) -> Field {
  from field

  var value = field.unfolded_value()
  if value.utf8() is none {
    // If that charset doesn't fit either, `decode_header_text` falls back on Windows-1252.
    { value = to_utf8(charset, value).into_bytes() } catch UnreadableText {} {}
  }

  Field { name: field.name, value: mime.decode_header_text(value), raw_value: field.value }
}

// The longest name that IANA lists has 45 bytes.
const max_charset_size = 45

// Converts the whole of a text part to UTF-8. If `charset` is empty, it has to be UTF-8 already.
pub fn to_utf8(charset: Str, text: [u8]) -> Text fails UnreadableText {
  if charset.size > max_charset_size { fail UnreadableText {} }
  if not charset.bytes.all(c => c is '!'..='~' and c is not '"' | '\\') { fail UnreadableText {} }

  label = if charset.is_empty() { "utf-8" } else { charset }
  message = concat(["Content-Type: text/plain; charset=\"{label}\"\n\n", text])
  mime.parse(message, mime.Limits {}).0.text_strict() catch _ { fail UnreadableText {} }
}
