// Describes a part of a message from its header.

import extra/mime
import ./charsets

pub type PartKind =
  | text  // The words of a letter, as plain text or HTML.
  | attachment
  | multipart  // Its own parts come before its end.
  | message    // An attached message, whose top part comes before its end.

pub data Part {
  // How many parts this is inside. The message itself is the one part at depth 0.
  depth: Size,
  kind: PartKind,
  // This is in lower case, as in "application/pdf".
  content_type: Text,
  // The declared charset, or empty. `to_utf8` converts from it.
  charset: Text,
  // The sender's name for the file, without any folders. It's empty if there's no usable one.
  file_name: Text,
}

pub data Field {
  name: Str,
  // The value in UTF-8, unfolded and decoded. It may hold any character, even a line feed.
  value: Text,
  // All that came after the colon.
  raw_value: [u8],
}

// `fallback` is the charset for unencoded bytes that neither UTF-8 nor the header's own can read.
pub fn describe(headers: mime.Headers, depth: Size, is_in_digest: Bool, fallback: Str) -> Part {
  is_digest_entry = is_in_digest and headers.get("content-type") is none
  content_type: Text = if is_digest_entry { "message/rfc822" } else { headers.content_type() }
  Part {
    depth,
    kind: kind_of(headers, content_type),
    content_type,
    charset: headers.param_lossy("content-type", "charset") else "",
    file_name: charsets.read_file_name(headers, fallback) else "",
  }
}

fn kind_of(headers: mime.Headers, content_type: Str) -> PartKind {
  if content_type.starts_with("multipart/") { return :multipart }

  match content_type {
    "message/rfc822" | "message/global" if headers.transfer_encoding() == :identity => :message
    "text/plain" | "text/html" | "text/enriched" if not is_file(headers) => :text
    else => :attachment
  }
}

// A name makes a part a file even if it can't be decoded, or isn't safe to use.
fn is_file(headers: mime.Headers) -> Bool {
  disposition = headers.get("content-disposition") else []
  disposition.starts_with_no_case_ascii("attachment")
    or has_param(headers, "content-disposition", "filename")
    or has_param(headers, "content-type", "name")
}

fn has_param(headers: mime.Headers, field: Str, wanted: Str) -> Bool {
  headers.params(field).any(((name, _)) => name.cut('*').0 == wanted)
}

// Whether an attachment's bytes are only a note about a file that's somewhere else. A
// message/external-body is a pointer to a file that was never sent. Thunderbird adds the field
// X-Mozilla-Altered when it detaches or deletes a file. Neither counts for any other kind of part.
pub fn is_kept_elsewhere(found: Part, headers: mime.Headers) -> Bool {
  found.kind == :attachment
    and (found.content_type == "message/external-body"
      or headers.get("x-mozilla-altered") is not none)
}

// `charset` is the one that the field's own header declares.
pub fn decode_field(field: mime.Field, charset: Str, fallback: Str) -> Field {
  from field

  value = charsets.read_field(field.unfolded_value(), charset, fallback)
  Field { name: field.name, value, raw_value: field.value }
}

// Describes a file that was pasted into `text`.
pub fn describe_pasted(name: [u8], text: Part, fallback: Str) -> Part {
  Part {
    depth: text.depth + 1,
    kind: :attachment,
    content_type: "application/octet-stream",
    charset: "",
    file_name: charsets.read_pasted_name(name, text.charset, fallback) else "",
  }
}
