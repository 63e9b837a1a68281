// What the caller is told of the parts of a message.

import ./completeness { Completeness }
import ./part { Field, Part, PartKind }

pub data PartEnd {
  depth: Size,
  kind: PartKind,
  // How many bytes of text or attachment it had, after decoding. A text's pasted files don't count.
  size: Size,
  completeness: Completeness,
}

// Each part gives a `part_start`, its fields, its bytes or its own parts, and then a `part_end`.
// A text's own parts are its pasted files, which come among its bytes.
pub type Content =
  | part_start(Part)
  | field(Field)
  | text([u8])        // The next bytes of a text part, in its own charset.
  | attachment([u8])  // The next decoded bytes of an attachment.
  | loose_text([u8])  // Bytes that no part holds, such as a multipart's preamble.
  | part_end(PartEnd)

// Every `part_end` has to go out through here, or the claims won't see it. Only a pasted file's
// doesn't, as its verdict is the extractor's.
pub fn report_end(end: PartEnd, visit: fn(Content)) { visit(:part_end(end)) }
