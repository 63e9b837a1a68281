// Keeps track of a message's open multiparts and attached messages, and finds their boundary lines.

part proofs/nesting

import /lines { max_line_size }
import ./completeness { Closure }
import ./part { PartKind }

// An open multipart or attached message.
pub data Container {
  kind: PartKind,
  is_header_whole: Bool,
  is_digest: Bool,
  boundary: List<u8>?,
  has_seen_boundary: Bool = false,
}

// A boundary line of the container at `depth`.
pub data Delimiter { start: Size, end: Size, depth: Size, is_closing: Bool }

// What lies on each side of the bytes that are searched.
pub data Edges {
  // They come just after a header or a delimiter, so their first byte begins a line.
  is_at_start: Bool,
  // They end the message.
  is_last: Bool,
}

// What a search for a delimiter finds: one of them, or how many bytes are surely before any.
pub type Search = found(Delimiter) | clear(Size)

pub type Nesting {
  // The innermost comes last, so each one's place is its depth.
  pub readonly containers: List<Container> = [],
  // The depths of the open multiparts that use each boundary, with the innermost last.
  pub readonly depths: Map<List<u8>, List<Size>> = Map(),
}
  // `depths` lists just the open boundaries.
  claim every depth, container in @containers {
    if container.boundary is some(name) { @depths.get(name) is some(list) and list.has(depth) }
  }
  claim every name, list in @depths {
    every index, depth in list {
      depth < @containers.size
        and @containers[depth].kind == :multipart
        and @containers[depth].boundary == name
        and every earlier in 0..index { list[earlier] < depth }
    }
  }

// Whether the bytes at `delimiter` are a whole line, and that's a boundary which the open multipart
// at its depth declared. Only a closing one may be a message's last line and have no ending.
pub spec fn Nesting.is_delimiter(self, delimiter: Delimiter, bytes: [u8], edges: Edges) -> Bool {
  Delimiter { start, end, depth, is_closing } = delimiter
  if not (start < end <= bytes.size <= Size.max_items() and depth < @containers.size) {
    return false
  }

  boundary = @containers[depth].boundary else return false
  has_ending = bytes[end - 1] == '\n'
  line = bytes[start..end - Int(has_ending)]
  @containers[depth].kind == :multipart
    and (if start == 0 { edges.is_at_start } else { bytes[start - 1] == '\n' })
    and (has_ending or (is_closing and edges.is_last and end == bytes.size))
    and line.starts_with("--")
    and line[2..].trim_end() == if is_closing { boundary + "--".bytes } else { boundary }
}

// Whether a multipart around the one at `depth` could have written one of its boundary lines.
pub spec fn Nesting.is_ambiguous(self, depth: Size) -> Bool {
  name = @containers.get(depth)?.boundary else return false
  any at in 0..depth {
    @containers[at].boundary is some(outer) and (name == outer or name == outer + "--".bytes)
  }
}

pub fn Nesting.new() -> Nesting { Nesting {} }

// Returns how many containers the next part is inside.
pub fn Nesting.depth(self) -> Size { @containers.size }

pub fn Nesting.open(edit self, take container: Container) {
  proved require container.kind == :multipart or container.boundary is none

  if container.boundary is some(name) { @depths.get_or_insert(name, []).push(@containers.size) }
  @containers.push(container)
}

pub fn Nesting.note_boundary(edit self, depth: Size) { @containers[depth].has_seen_boundary = true }

// Removes and returns the innermost container.
pub fn Nesting.close(edit self) -> Container {
  container = @containers.pop() else panic("none is open")
  if container.boundary is some(name) {
    @depths[name].pop()
    if @depths[name].is_empty() { @depths.swap_remove(name) }
  }

  container
}

// Some programs give every message the same boundary. If one of those was cut short and attached to
// another, the line that ends its last part is the outer message's.
pub fn Nesting.closure_by_boundary(self, depth: Size) -> Closure {
  claim result == :plausible or (result == :sealed and not @is_ambiguous(depth))

  name = @containers[depth].boundary else panic("a delimiter's multipart has a boundary")
  is_reused = @depths[name][0] < depth
  closes_another = name.strip_suffix("--") is some(outer) and @depths.has(outer)
  if is_reused or closes_another { :plausible } else { :sealed }
}

// Looks for the first boundary line of any open multipart.
pub fn Nesting.search(self, bytes: [u8], edges: Edges) -> Search {
  claim if result is :found(delimiter) { @is_delimiter(delimiter, bytes, edges) }

  // No delimiter is passed over, and nor is the line ending before one that has yet to arrive.
  claim match result {
    :found(delimiter) => @reading_at(bytes, delimiter.start, edges) == :delimiter(delimiter)
      and @is_clear_before(bytes, delimiter.start, edges)
    :clear(size) if edges.is_last => size == bytes.size and @is_clear_before(bytes, size, edges)
    :clear(size) =>
      size == 0 or (size + 3 <= bytes.size and @is_clear_before(bytes, size + 2, edges))
  }

  claim if result is :clear(_) {
    every at in 0..bytes.size { @reading_at(bytes, at, edges) is not :delimiter(_) }
  }

  var next: Int? = if edges.is_at_start and bytes.starts_with("--") {
    0
  } else {
    next_dashes(bytes, 0)
  }

  while next is some(start) {
    invariant if next is some(at) { starts_with_dashes(bytes, at, edges) }
    invariant @is_clear_before(bytes, next else bytes.size, edges)

    (line, rest) = bytes[start..].first_items(max_line_size).cut('\n')
    has_ending = rest is not none
    if line.size < max_line_size {
      // The line ending before a delimiter belongs to it, so that has to wait too.
      if not has_ending and not edges.is_last { return :clear(max(start - "\r\n".size, 0)) }
      if @delimiter_of(line, start, has_ending) is some(delimiter) { return :found(delimiter) }
    }

    next = next_dashes(bytes, start)
  }

  :clear(if edges.is_last { bytes.size } else { max(bytes.size - "\r\n-".size, 0) })
}

// What a search says about the first `size` bytes stays true when the rest arrive.
pub proof fn search_ignores_chunks(nesting: Nesting, bytes: [u8], size: Size, edges: Edges) {
  spec unfinished = Edges { ..edges, is_last: false }

  require size <= bytes.size <= Size.max_items()

  claim match (nesting.search(bytes[..size], unfinished), nesting.search(bytes, edges)) {
    (:found(early), late) => late == :found(early)
    (:clear(body_size), :found(late)) => body_size == 0 or body_size + "\r\n".size <= late.start
    (:clear(_), :clear(_)) => true
  }

  prove every at in 0..size - 1 {
    nesting.reading_at(bytes[..size], at, unfinished) is :unknown
      or nesting.reading_at(bytes, at, edges) == nesting.reading_at(bytes[..size], at, unfinished)
  }
}

// Returns the start of the first line after `from` that begins with two dashes.
fn next_dashes(bytes: [u8], from: Size) -> Int? {
  claim if result is some(at) {
    at > from and appears_at(bytes, "--".bytes, at) and bytes[at - 1] == '\n'
  }

  claim every at in from + 1..(result else bytes.size) {
    not (appears_at(bytes, "--".bytes, at) and bytes[at - 1] == '\n')
  }

  prove every at in from + 1..bytes.size {
    if appears_at(bytes, "--".bytes, at) and bytes[at - 1] == '\n' {
      appears_at(bytes[from..], "\n--".bytes, at - 1 - from)
    }
  }

  from + 1 + (try bytes[from..].find_bytes("\n--"))
}

fn Nesting.delimiter_of(self, line: [u8], start: Size, has_ending: Bool) -> Delimiter? {
  // No open multipart's boundary is missed.
  claim every container in @containers {
    if result is none and container.boundary is some(boundary) {
      line[2..].trim_end() != boundary + "--".bytes
        and not (has_ending and line[2..].trim_end() == boundary)
    }
  }

  name = line["--".size..].trim_end()
  end = start + line.size + Int(has_ending)

  // Without its ending, a line may be just the start of a longer one.
  if has_ending and @depth_of(name) is some(depth) {
    return Delimiter { start, end, depth, is_closing: false }
  }

  Delimiter { start, end, depth: try @depth_of(try name.strip_suffix("--")), is_closing: true }
}

fn Nesting.depth_of(self, boundary: [u8]) -> Size? { (try @depths.get(boundary)).last() }
