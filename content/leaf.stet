// Decodes one text or attachment as its bytes arrive, and gives it a verdict when it ends.

import extra/mime
import /lines { blank_line_size }
import ./completeness { Closure, Facts, Outcome, judge }
import ./events { Content, PartEnd, report_end }
import ./extractor { Extractor }
import ./header { Header }
import ./inspector { Inspector }
import ./part { Part, is_kept_elsewhere }

pub type Leaf {
  pub readonly facts: Facts,
  decoder: mime.Decoder,
  inspector: Inspector,
  // This is none unless the part is searched for pasted files.
  extractor: Extractor?,
  // The message's bytes through this part's header, that header, and the bytes that its decoder has
  // been given.
  pub readonly preceding: ProofOnly<List<u8>>,
  header: ProofOnly<List<u8>>,
  pub readonly fed: ProofOnly<List<u8>> = proof_only([]),
}
  claim @preceding.ends_with(@header)
  claim @facts.has_blank_line == ends_with_blank_line(@header)
  claim @facts.has_body == not @fed.is_empty()

// Only a blank line shows where a body begins. With no boundary or length of its own, an attachment
// has to reach its padding or its "end" line.
pub spec fn Leaf.may_be_complete(self, end: PartEnd, closure: Closure) -> Bool {
  is_sealed = closure == :sealed or (closure == :roughly_sealed and @facts.encoding == :base64)
  shows_its_end = @facts.encoding == :uuencode or (@facts.encoding == :base64 and end.size % 3 > 0)
  @facts.is_header_whole
    and (@fed.is_empty() or ends_with_blank_line(@header))
    and not @facts.is_fragment
    and not @facts.is_kept_elsewhere
    and not @inspector.looks_damaged
    and (@facts.kind != :attachment or is_sealed or shows_its_end)
}

spec fn ends_with_blank_line(header: [u8]) -> Bool {
  header == "\n" or header == "\r\n" or header.ends_with("\n\n") or header.ends_with("\n\r\n")
}

pub fn Leaf.new(
  take found: Part,
  header: Header,
  extract_pasted_files: Bool,
  fallback_charset: Str,
  take preceding: ProofOnly<List<u8>>,
) -> Leaf {
  proved require preceding.ends_with(header.bytes)
  claim result.preceding == old preceding and result.fed.is_empty()

  encoding = header.parsed.transfer_encoding()
  is_searched = extract_pasted_files and found.kind == :text and found.content_type == "text/plain"
  Leaf {
    facts: Facts {
      kind: found.kind,
      is_header_whole: header.is_whole,
      has_blank_line: blank_line_size(header.bytes) > 0,
      is_fragment: found.content_type == "message/partial",
      is_kept_elsewhere: is_kept_elsewhere(found, header.parsed),
      encoding,
    },
    decoder: mime.Decoder.new(encoding),
    inspector: Inspector.new(header.parsed),
    extractor: if is_searched { Extractor.new(found, fallback_charset) } else { none },
    preceding,
    header: proof_only(header.bytes),
  }
}

// Reads the next bytes of the body. `decoded` is an empty buffer, which all the parts share.
pub fn Leaf.push(edit self, bytes: [u8], edit decoded: List<u8>, visit: fn(Content)) {
  @feed(bytes, edit decoded)
  @hand_out(edit decoded, is_last: false, visit)
}

pub fn Leaf.end(
  edit self,
  depth: Size,
  closure: Closure,
  holds_separator: Bool,
  edit decoded: List<u8>,
  visit: fn(Content),
) {
  claim before report_end(end) {
    if end.completeness == :complete { Leaf.end_decoding returned true }
  }

  // A text gives up the lines that it held back, and ends its last pasted file, before its own end.
  claim before report_end(_) {
    old @extractor is none or Extractor.push(is_last: true) returned _
  }

  is_decoded = @end_decoding(edit decoded)
  @hand_out(edit decoded, is_last: true, visit)

  looks_damaged = @inspector.looks_damaged
  verdict = judge(@facts, Outcome { closure, holds_separator, is_decoded, looks_damaged })
  report_end(PartEnd { depth, kind: @facts.kind, size: @facts.size, completeness: verdict }, visit)
}

fn Leaf.feed(edit self, bytes: [u8], edit decoded: List<u8>) {
  claim @fed == old @fed + bytes
  claim mime.Decoder.push.calls.size == 1
  claim before mime.Decoder.push(_, chunk) { chunk == bytes }

  @inspector.push(bytes)
  @decoder.push(bytes, edit decoded)
  @facts.has_body = @facts.has_body or not bytes.is_empty()
  @fed = proof_only(@fed + bytes)
}

// Returns whether the decoder found no fault.
fn Leaf.end_decoding(edit self, edit decoded: List<u8>) -> Bool {
  claim if result { mime.Decoder.end_strict returned _ }

  @decoder.end_strict(edit decoded) catch _ { return false }
  true
}

fn Leaf.hand_out(edit self, edit decoded: List<u8>, is_last: Bool, visit: fn(Content)) {
  claim Extractor.push.calls.size == Int(old @extractor is not none)
  claim before Extractor.push(_, text) { text == old decoded }

  if edit @extractor is some(extractor) {
    extractor.push(decoded, is_last, visit)
    @facts.size = extractor.text_size
  } else if not decoded.is_empty() {
    visit(if @facts.kind == :text { :text(decoded) } else { :attachment(decoded) })
    @facts.size += decoded.size
  }

  decoded.clear()
}
