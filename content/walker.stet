// Goes through the nested parts of one message as its bytes arrive, and decodes them.
//
// `mime.Reader` isn't used, because it doesn't say which boundary ended a part. A part that's ended
// by an outer boundary is unfinished, as when a bounce quotes only the start of a message.

part proofs/walker

import /lines { max_line_size }
import ./completeness { Closure, Facts, Outcome, judge }
import ./events { Content, PartEnd, report_end }
import ./header { Header }
import ./leaf { Leaf }
import ./lookout { Lookout }
import ./part { Part, PartKind, decode_field, describe }

// An open multipart or attached message.
type Container {
  kind: PartKind,
  is_header_whole: Bool,
  is_digest: Bool,
  boundary: List<u8>?,
  has_seen_boundary: Bool = false,
}

type Place = header | body(Leaf) | between_parts

// A boundary line of the container at `depth`.
type Delimiter { start: Size, end: Size, depth: Size, is_closing: Bool }

// What a search for a delimiter finds: one of them, or how many bytes are surely before any.
type Search = found(Delimiter) | clear(Size)

pub type Walker {
  max_header_bytes: Size,
  fallback_charset: Text,
  extract_pasted_files: Bool,
  place: Place = :header,
  containers: List<Container> = [],
  // The depths of the open multiparts that use each boundary, with the innermost last.
  depths: Map<List<u8>, List<Size>> = Map(),
  // Nothing has been read since the last header or delimiter.
  is_at_start: Bool = true,
  // The last header ended with a bare LF, so a CR before a delimiter is the part's own.
  has_bare_line_feeds: Bool = false,
  // This has seen what the open parts have held since the last delimiter.
  lookout: Lookout = Lookout.new(),
  decoded: List<u8> = [],
  // All of the current message that has been read.
  pub readonly consumed: ProofOnly<List<u8>> = proof_only([]),
}
  // The open part's decoder has had every byte since its header, once and in order.
  claim if @place is :body(leaf) { leaf.preceding + leaf.fed == @consumed }
  // No decoded byte is left over for another part.
  claim @decoded.is_empty()
  // `depths` lists just the open boundaries.
  claim every depth, container in @containers {
    if container.boundary is some(name) { @depths.get(name) is some(list) and list.has(depth) }
  }
  claim every name, list in @depths {
    every index, depth in list {
      depth < @containers.size
        and @containers[depth].kind == :multipart
        and @containers[depth].boundary == name
        and every earlier in 0..index { list[earlier] < depth }
    }
  }

// Whether the bytes at `delimiter` are a whole line, and that's a boundary which the open multipart
// at its depth declared. Only a closing one may be a message's last line and have no ending.
spec fn Walker.is_delimiter(self, delimiter: Delimiter, bytes: [u8], is_last: Bool) -> Bool {
  Delimiter { start, end, depth, is_closing } = delimiter
  if not (start < end <= bytes.size <= Size.max_items() and depth < @containers.size) {
    return false
  }

  boundary = @containers[depth].boundary else return false
  has_ending = bytes[end - 1] == '\n'
  line = bytes[start..end - Int(has_ending)]
  @containers[depth].kind == :multipart
    and (if start == 0 { @is_at_start } else { bytes[start - 1] == '\n' })
    and (has_ending or (is_closing and is_last and end == bytes.size))
    and line.starts_with("--")
    and line[2..].trim_end() == if is_closing { boundary + "--".bytes } else { boundary }
}

// Whether a multipart around the one at `depth` could have written one of its boundary lines.
spec fn Walker.is_ambiguous(self, depth: Size) -> Bool {
  name = @containers.get(depth)?.boundary else return false
  any at in 0..depth {
    @containers[at].boundary is some(outer) and (name == outer or name == outer + "--".bytes)
  }
}

// Whether an end that comes from outside `depth` leaves nothing unfinished at or inside it.
spec fn Walker.may_be_complete(self, end: PartEnd, depth: Int, outer: Closure) -> Bool {
  is_leaf = end.depth == @containers.size
  own: Closure = if @containers.last()?.kind == :message { :plausible } else { outer }
  outer is :sealed | :roughly_sealed | :plausible
    and (every at in depth..@containers.size { @containers[at].kind != :multipart })
    and (end.kind == :text or not @lookout.has_seen_separator)
    and if is_leaf {
      @place is :body(leaf) and end.kind == leaf.facts.kind and leaf.may_be_complete(end, own)
    }
}

pub fn Walker.new(
  max_header_bytes: Size,
  fallback_charset: Str,
  extract_pasted_files: Bool,
) -> Walker {
  claim result.consumed.is_empty()

  Walker { max_header_bytes, fallback_charset, extract_pasted_files }
}

// Reads what it can, and returns how many bytes that was. The caller passes the rest again, with
// more after it. If `is_last`, it reads them all.
pub fn Walker.read(edit self, bytes: [u8], is_last: Bool, visit: fn(Content)) -> Size {
  claim result <= bytes.size and if is_last { result == bytes.size }
  claim @consumed == old @consumed + bytes[..result]

  // Until the message ends, only a real boundary ends a part.
  claim never uses report_end except [Walker.pass_delimiter]
  claim before Walker.pass_delimiter(walker, delimiter, rest) {
    bytes.ends_with(rest) and walker.is_delimiter(delimiter, rest, is_last)
  }

  var used = 0
  loop {
    invariant used <= bytes.size and @consumed == old @consumed + bytes[..used]

    rest = bytes[used..]
    if @place is :header {
      used += @read_header(rest, is_last, visit) else return used
      continue
    }

    match @search(rest, is_last) {
      :clear(size) => {
        @read_body(rest[..size], visit)
        return used + size
      }
      :found(delimiter) => {
        @pass_delimiter(delimiter, rest, visit)
        used += delimiter.end
      }
    }
  }
}

// Whether a multipart has had one of its boundaries, and no boundary has ended it.
pub fn Walker.has_open_multipart(self) -> Bool {
  @containers.any(container => container.has_seen_boundary)
}

// Ends the message, once all of it has been read. The walker is then ready for another.
pub fn Walker.end(edit self, closure: Closure, visit: fn(Content)) {
  claim before report_end(end) {
    if end.completeness == :complete { (old self).may_be_complete(end, 0, closure) }
  }

  // No part is left without a verdict.
  claim report_end.calls.size == (old @containers).size + Int(old @place is :body(_))
  claim @containers.is_empty() and @place is :header and @consumed.is_empty()

  @end_parts_from(0, closure, visit)
  @consumed = proof_only([])
  @place = :header
}

fn Walker.read_header(edit self, bytes: [u8], is_last: Bool, visit: fn(Content)) -> Size? {
  proved require @place is :header
  claim if result is some(size) { size <= bytes.size } else { not is_last }
  claim @consumed == old @consumed + bytes[..result else 0]

  header = try Header.read(bytes, @max_header_bytes, is_last)
  if not header.old_separators.is_empty() { visit(:loose_text(header.old_separators)) }

  is_in_digest = @containers.last()?.is_digest else false
  found = describe(header.parsed, @containers.size, is_in_digest, @fallback_charset)
  visit(:part_start(found))

  // Fields such as X-Mailbox-Line hold a separator. If one comes before all that describes the
  // content, then that description and the body are at least the same message's.
  var is_described = false
  for field in header.parsed.fields() {
    visit(:field(decode_field(field, found.charset, @fallback_charset)))
    is_described = is_described or field.name.starts_with_no_case_ascii("content-")
    if is_described { @lookout.push(field.raw) }
  }

  @consumed = proof_only(@consumed + header.bytes)
  @open_part(found, header)
  header.bytes.size
}

fn Walker.open_part(edit self, take found: Part, header: Header) {
  proved require @consumed.ends_with(header.bytes)

  headers = header.parsed
  @is_at_start = true
  @has_bare_line_feeds = headers.raw.ends_with("\n") and not headers.raw.ends_with("\r\n")

  kind = found.kind
  if kind is :text | :attachment {
    @place = :body(Leaf.new(found, header, @extract_pasted_files, @fallback_charset, @consumed))
    return
  }

  declared = if kind == :multipart { headers.param_lossy("content-type", "boundary") } else { none }
  boundary = declared.map(text => copy text.trim_end().bytes)
  if boundary is some(name) { @depths.get_or_insert(name, []).push(@containers.size) }

  is_digest = found.content_type == "multipart/digest"
  @containers.push(Container { kind, is_header_whole: header.is_whole, is_digest, boundary })
  @place = if kind == :multipart { :between_parts } else { :header }
}

fn Walker.search(self, bytes: [u8], is_last: Bool) -> Search {
  claim if result is :found(delimiter) { @is_delimiter(delimiter, bytes, is_last) }

  // No delimiter is passed over, and nor is the line ending before one that has yet to arrive.
  claim match result {
    :found(delimiter) => @reading_at(bytes, delimiter.start, is_last) == :delimiter(delimiter)
      and @is_clear_before(bytes, delimiter.start, is_last)
    :clear(size) if is_last => size == bytes.size and @is_clear_before(bytes, size, is_last)
    :clear(size) =>
      size == 0 or (size + 3 <= bytes.size and @is_clear_before(bytes, size + 2, is_last))
  }

  claim if result is :clear(_) {
    every at in 0..bytes.size { @reading_at(bytes, at, is_last) is not :delimiter(_) }
  }

  var next: Int? = if @is_at_start and bytes.starts_with("--") { 0 } else { next_dashes(bytes, 0) }
  while next is some(start) {
    invariant if next is some(at) { @starts_with_dashes(bytes, at) }
    invariant @is_clear_before(bytes, next else bytes.size, is_last)

    (line, rest) = bytes[start..].first_items(max_line_size).cut('\n')
    has_ending = rest is not none
    if line.size < max_line_size {
      // The line ending before a delimiter belongs to it, so that has to wait too.
      if not has_ending and not is_last { return :clear(max(start - "\r\n".size, 0)) }
      if @delimiter_of(line, start, has_ending) is some(delimiter) { return :found(delimiter) }
    }

    next = next_dashes(bytes, start)
  }

  :clear(if is_last { bytes.size } else { max(bytes.size - "\r\n-".size, 0) })
}

// What a search says about the first `size` bytes stays true when the rest arrive.
pub proof fn search_ignores_chunks(walker: Walker, bytes: [u8], size: Size, is_last: Bool) {
  require size <= bytes.size <= Size.max_items()
  claim match (walker.search(bytes[..size], false), walker.search(bytes, is_last)) {
    (:found(early), late) => late == :found(early)
    (:clear(body_size), :found(late)) => body_size == 0 or body_size + "\r\n".size <= late.start
    (:clear(_), :clear(_)) => true
  }

  prove every at in 0..size - 1 {
    walker.reading_at(bytes[..size], at, false) is :unknown
      or walker.reading_at(bytes, at, is_last) == walker.reading_at(bytes[..size], at, false)
  }
}

// Returns the start of the first line after `from` that begins with two dashes.
fn next_dashes(bytes: [u8], from: Size) -> Int? {
  claim if result is some(at) {
    at > from and appears_at(bytes, "--".bytes, at) and bytes[at - 1] == '\n'
  }

  claim every at in from + 1..(result else bytes.size) {
    not (appears_at(bytes, "--".bytes, at) and bytes[at - 1] == '\n')
  }

  prove every at in from + 1..bytes.size {
    if appears_at(bytes, "--".bytes, at) and bytes[at - 1] == '\n' {
      appears_at(bytes[from..], "\n--".bytes, at - 1 - from)
    }
  }

  from + 1 + (try bytes[from..].find_bytes("\n--"))
}

fn Walker.delimiter_of(self, line: [u8], start: Size, has_ending: Bool) -> Delimiter? {
  // No open multipart's boundary is missed.
  claim every container in @containers {
    if result is none and container.boundary is some(boundary) {
      line[2..].trim_end() != boundary + "--".bytes
        and not (has_ending and line[2..].trim_end() == boundary)
    }
  }

  name = line["--".size..].trim_end()
  end = start + line.size + Int(has_ending)

  // Without its ending, a line may be just the start of a longer one.
  if has_ending and @depth_of(name) is some(depth) {
    return Delimiter { start, end, depth, is_closing: false }
  }

  Delimiter { start, end, depth: try @depth_of(try name.strip_suffix("--")), is_closing: true }
}

fn Walker.depth_of(self, boundary: [u8]) -> Size? { (try @depths.get(boundary)).last() }

fn Walker.size_without_line_ending(self, bytes: [u8]) -> Size {
  line = bytes.strip_suffix("\n") else bytes
  if line.ends_with("\r") and not @has_bare_line_feeds { line.size - 1 } else { line.size }
}

fn Walker.read_body(edit self, bytes: [u8], visit: fn(Content)) {
  claim @consumed == old @consumed + bytes

  if bytes.is_empty() { return }

  @is_at_start = false
  if edit @place is :body(leaf) {
    @lookout.push(bytes)
    leaf.push(bytes, edit @decoded, visit)
  } else {
    visit(:loose_text(bytes))
  }

  @consumed = proof_only(@consumed + bytes)
}

fn Walker.pass_delimiter(edit self, delimiter: Delimiter, bytes: [u8], visit: fn(Content)) {
  require delimiter.depth < @containers.size
  proved require delimiter.start <= delimiter.end <= bytes.size
  proved require delimiter.start == 0 or bytes[delimiter.start - 1] == '\n'
  claim @consumed == old @consumed + bytes[..delimiter.end]
  claim delimiter.is_closing or @has_open_multipart()

  // The part loses only the line ending before the boundary, and keeps a CR if lines have none.
  claim before Leaf.end(leaf) {
    body = bytes[..delimiter.start]
    is_crlf = body.ends_with("\r\n") and not old @has_bare_line_feeds
    leaf.preceding + leaf.fed == old @consumed + body[..max(body.size - 1 - Int(is_crlf), 0)]
  }

  // A boundary completes only its own multipart's part, and the multipart if it's the closing one.
  // It doesn't vouch for an attachment if it may be another multipart's.
  claim before report_end(end) {
    if end.depth <= delimiter.depth {
      end.depth == delimiter.depth and delimiter.is_closing
    } else if end.completeness == :complete {
      best: Closure = if (old self).is_ambiguous(delimiter.depth) { :plausible } else { :sealed }
      (old self).may_be_complete(end, delimiter.depth + 1, best)
    }
  }

  closure = @closure_by_boundary(delimiter.depth)
  size = @size_without_line_ending(bytes[..delimiter.start])
  @read_body(bytes[..size], visit)
  @end_parts_from(delimiter.depth + 1, closure, visit)
  @consumed = proof_only(@consumed + bytes[size..delimiter.end])
  @is_at_start = true
  if delimiter.is_closing {
    @end_container(:sealed, holds_separator: false, visit)
  } else {
    @containers[delimiter.depth].has_seen_boundary = true
    @place = :header
  }
}

// Some programs give every message the same boundary. If one of those was cut short and attached to
// another, the line that ends its last part is the outer message's.
fn Walker.closure_by_boundary(self, depth: Size) -> Closure {
  claim result == :plausible or (result == :sealed and not @is_ambiguous(depth))

  name = @containers[depth].boundary else panic("a delimiter's multipart has a boundary")
  is_reused = @depths[name][0] < depth
  closes_another = name.strip_suffix("--") is some(outer) and @depths.has(outer)
  if is_reused or closes_another { :plausible } else { :sealed }
}

// Ends the open part at `depth`, and all those inside it.
fn Walker.end_parts_from(edit self, depth: Size, outer: Closure, visit: fn(Content)) {
  claim before report_end(end) {
    end.depth >= depth
      and if end.completeness == :complete { (old self).may_be_complete(end, depth, outer) }
  }

  claim report_end.calls.size == (old @containers).size - depth + Int(old @place is :body(_))
  claim @containers.size == depth and @place is :between_parts

  // A multipart that's still open has lost its end, however well the part around it ends.
  is_unclosed = @containers[depth..].any(container => container.kind == :multipart)
  closure: Closure = if is_unclosed { :cut_off } else { outer }
  holds_separator = replace(edit @lookout, Lookout.new()).has_seen_separator

  if edit @place is :body(leaf) {
    // An attached message may have been cut short before it was attached.
    is_whole_message = @containers.last()?.kind == :message
    is_sealed = closure is :sealed | :roughly_sealed
    own: Closure = if is_whole_message and is_sealed { :plausible } else { closure }
    leaf.end(@containers.size, own, holds_separator, edit @decoded, visit)
  }

  @place = :between_parts
  while @containers.size > depth { @end_container(closure, holds_separator, visit) }
}

fn Walker.end_container(edit self, closure: Closure, holds_separator: Bool, visit: fn(Content)) {
  Container { kind, is_header_whole, boundary, .. } = @containers.pop() else panic("none is open")
  if boundary is some(name) {
    @depths[name].pop()
    if @depths[name].is_empty() { @depths.swap_remove(name) }
  }

  verdict = judge(Facts { kind, is_header_whole }, Outcome { closure, holds_separator })
  report_end(PartEnd { depth: @containers.size, kind, size: 0, completeness: verdict }, visit)
}
