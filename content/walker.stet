// Goes through the nested parts of one message as its bytes arrive. It reads each header with
// `Header`, asks `Nesting` where the next boundary is, and gives each body to a `Leaf`.
//
// `mime.Reader` isn't used, because it doesn't say which boundary ended a part. A part that's ended
// by an outer boundary is unfinished, as when a bounce quotes only the start of a message.

import ./completeness { Closure, Facts, Outcome, judge }
import ./events { Content, PartEnd, report_end }
import ./header { Header }
import ./leaf { Leaf }
import ./lookout { Lookout }
import ./nesting { Container, Delimiter, Edges, Nesting }
import ./part { Part, decode_field, describe }

type Place = header | body(Leaf) | between_parts

pub type Walker {
  max_header_bytes: Size,
  fallback_charset: Text,
  extract_pasted_files: Bool,
  place: Place = :header,
  nesting: Nesting = Nesting.new(),
  // Nothing has been read since the last header or delimiter.
  is_at_start: Bool = true,
  // The last header ended with a bare LF, so a CR before a delimiter is the part's own.
  has_bare_line_feeds: Bool = false,
  // This has seen what the open parts have held since the last delimiter.
  lookout: Lookout = Lookout.new(),
  decoded: List<u8> = [],
  // All of the current message that has been read.
  pub readonly consumed: ProofOnly<List<u8>> = proof_only([]),
}
  // The open part's decoder has had every byte since its header, once and in order.
  claim if @place is :body(leaf) { leaf.preceding + leaf.fed == @consumed }
  // No decoded byte is left over for another part.
  claim @decoded.is_empty()

// Whether an end that comes from outside `depth` leaves nothing unfinished at or inside it.
spec fn Walker.may_be_complete(self, end: PartEnd, depth: Int, outer: Closure) -> Bool {
  is_leaf = end.depth == @nesting.containers.size
  own: Closure = if @nesting.containers.last()?.kind == :message { :plausible } else { outer }
  outer is :sealed | :roughly_sealed | :plausible
    and (every at in depth..@nesting.containers.size { @nesting.containers[at].kind != :multipart })
    and (end.kind == :text or not @lookout.has_seen_separator)
    and if is_leaf {
      @place is :body(leaf) and end.kind == leaf.facts.kind and leaf.may_be_complete(end, own)
    }
}

pub fn Walker.new(
  max_header_bytes: Size,
  fallback_charset: Str,
  extract_pasted_files: Bool,
) -> Walker {
  claim result.consumed.is_empty()

  Walker { max_header_bytes, fallback_charset, extract_pasted_files }
}

// Reads what it can, and returns how many bytes that was. The caller passes the rest again, with
// more after it. If `is_last`, it reads them all.
pub fn Walker.read(edit self, bytes: [u8], is_last: Bool, visit: fn(Content)) -> Size {
  claim result <= bytes.size and if is_last { result == bytes.size }
  claim @consumed == old @consumed + bytes[..result]

  // Until the message ends, only a real boundary ends a part.
  claim never uses report_end except [Walker.pass_delimiter]
  claim before Walker.pass_delimiter(walker, delimiter, rest) {
    edges = Edges { is_at_start: walker.is_at_start, is_last }
    bytes.ends_with(rest) and walker.nesting.is_delimiter(delimiter, rest, edges)
  }

  var used = 0
  loop {
    rest = bytes[used..]
    if @place is :header {
      used += @read_header(rest, is_last, visit) else return used
      continue
    }

    match @nesting.search(rest, Edges { is_at_start: @is_at_start, is_last }) {
      :clear(size) => {
        @read_body(rest[..size], visit)
        return used + size
      }
      :found(delimiter) => {
        @pass_delimiter(delimiter, rest, visit)
        used += delimiter.end
      }
    }
  }
}

// Whether a multipart has had one of its boundaries, and no boundary has ended it.
pub fn Walker.has_open_multipart(self) -> Bool {
  @nesting.containers.any(container => container.has_seen_boundary)
}

// Ends the message, once all of it has been read. The walker is then ready for another.
pub fn Walker.end(edit self, closure: Closure, visit: fn(Content)) {
  claim before report_end(end) {
    if end.completeness == :complete { (old self).may_be_complete(end, 0, closure) }
  }

  // No part is left without a verdict.
  claim report_end.calls.size == (old @nesting.containers).size + Int(old @place is :body(_))
  claim @nesting.containers.is_empty() and @place is :header and @consumed.is_empty()

  @end_parts_from(0, closure, visit)
  @consumed = proof_only([])
  @place = :header
}

fn Walker.read_header(edit self, bytes: [u8], is_last: Bool, visit: fn(Content)) -> Size? {
  proved require @place is :header
  claim if result is some(size) { size <= bytes.size } else { not is_last }
  claim @consumed == old @consumed + bytes[..result else 0]

  header = try Header.read(bytes, @max_header_bytes, is_last)
  if not header.old_separators.is_empty() { visit(:loose_text(header.old_separators)) }

  is_in_digest = @nesting.containers.last()?.is_digest else false
  found = describe(header.parsed, @nesting.depth(), is_in_digest, @fallback_charset)
  visit(:part_start(found))

  // Fields such as X-Mailbox-Line hold a separator. If one comes before all that describes the
  // content, then that description and the body are at least the same message's.
  var is_described = false
  for field in header.parsed.fields() {
    visit(:field(decode_field(field, found.charset, @fallback_charset)))
    is_described = is_described or field.name.starts_with_no_case_ascii("content-")
    if is_described { @lookout.push(field.raw) }
  }

  @consumed = proof_only(@consumed + header.bytes)
  @open_part(found, header)
  header.bytes.size
}

fn Walker.open_part(edit self, take found: Part, header: Header) {
  proved require @consumed.ends_with(header.bytes)

  @is_at_start = true
  @has_bare_line_feeds =
    header.parsed.raw.ends_with("\n") and not header.parsed.raw.ends_with("\r\n")

  kind = found.kind
  if kind is :text | :attachment {
    @place = :body(Leaf.new(found, header, @extract_pasted_files, @fallback_charset, @consumed))
    return
  }

  declared = if kind == :multipart {
    header.parsed.param_lossy("content-type", "boundary")
  } else {
    none
  }

  boundary = declared.map(text => copy text.trim_end().bytes)
  is_digest = found.content_type == "multipart/digest"
  @nesting.open(Container { kind, is_header_whole: header.is_whole, is_digest, boundary })
  @place = if kind == :multipart { :between_parts } else { :header }
}

fn Walker.size_without_line_ending(self, bytes: [u8]) -> Size {
  line = bytes.strip_suffix("\n") else bytes
  if line.ends_with("\r") and not @has_bare_line_feeds { line.size - 1 } else { line.size }
}

fn Walker.read_body(edit self, bytes: [u8], visit: fn(Content)) {
  claim @consumed == old @consumed + bytes

  if bytes.is_empty() { return }

  @is_at_start = false
  if edit @place is :body(leaf) {
    @lookout.push(bytes)
    leaf.push(bytes, edit @decoded, visit)
  } else {
    visit(:loose_text(bytes))
  }

  @consumed = proof_only(@consumed + bytes)
}

fn Walker.pass_delimiter(edit self, delimiter: Delimiter, bytes: [u8], visit: fn(Content)) {
  require delimiter.depth < @nesting.containers.size
  proved require delimiter.start <= delimiter.end <= bytes.size
  proved require delimiter.start == 0 or bytes[delimiter.start - 1] == '\n'
  claim @consumed == old @consumed + bytes[..delimiter.end]
  claim delimiter.is_closing or @has_open_multipart()

  // The part loses only the line ending before the boundary, and keeps a CR if lines have none.
  claim before Leaf.end(leaf) {
    body = bytes[..delimiter.start]
    is_crlf = body.ends_with("\r\n") and not old @has_bare_line_feeds
    leaf.preceding + leaf.fed == old @consumed + body[..max(body.size - 1 - Int(is_crlf), 0)]
  }

  // A boundary completes only its own multipart's part, and the multipart if it's the closing one.
  // It doesn't vouch for an attachment if it may be another multipart's.
  claim before report_end(end) {
    if end.depth <= delimiter.depth {
      end.depth == delimiter.depth and delimiter.is_closing
    } else if end.completeness == :complete {
      best: Closure = if (old @nesting).is_ambiguous(delimiter.depth) {
        :plausible
      } else {
        :sealed
      }

      (old self).may_be_complete(end, delimiter.depth + 1, best)
    }
  }

  closure = @nesting.closure_by_boundary(delimiter.depth)
  size = @size_without_line_ending(bytes[..delimiter.start])
  @read_body(bytes[..size], visit)
  @end_parts_from(delimiter.depth + 1, closure, visit)
  @consumed = proof_only(@consumed + bytes[size..delimiter.end])
  @is_at_start = true
  if delimiter.is_closing {
    @end_container(:sealed, holds_separator: false, visit)
  } else {
    @nesting.note_boundary(delimiter.depth)
    @place = :header
  }
}

// Ends the open part at `depth`, and all those inside it.
fn Walker.end_parts_from(edit self, depth: Size, outer: Closure, visit: fn(Content)) {
  claim before report_end(end) {
    end.depth >= depth
      and if end.completeness == :complete { (old self).may_be_complete(end, depth, outer) }
  }

  claim report_end.calls.size
    == (old @nesting.containers).size - depth + Int(old @place is :body(_))
  claim @nesting.containers.size == depth and @place is :between_parts

  // A multipart that's still open has lost its end, however well the part around it ends.
  is_unclosed = @nesting.containers[depth..].any(container => container.kind == :multipart)
  closure: Closure = if is_unclosed { :cut_off } else { outer }
  holds_separator = replace(edit @lookout, Lookout.new()).has_seen_separator

  if edit @place is :body(leaf) {
    // An attached message may have been cut short before it was attached.
    is_whole_message = @nesting.containers.last()?.kind == :message
    is_sealed = closure is :sealed | :roughly_sealed
    own: Closure = if is_whole_message and is_sealed { :plausible } else { closure }
    leaf.end(@nesting.depth(), own, holds_separator, edit @decoded, visit)
  }

  @place = :between_parts
  while @nesting.depth() > depth { @end_container(closure, holds_separator, visit) }
}

fn Walker.end_container(edit self, closure: Closure, holds_separator: Bool, visit: fn(Content)) {
  Container { kind, is_header_whole, .. } = @nesting.close()
  verdict = judge(Facts { kind, is_header_whole }, Outcome { closure, holds_separator })
  report_end(PartEnd { depth: @nesting.depth(), kind, size: 0, completeness: verdict }, visit)
}
