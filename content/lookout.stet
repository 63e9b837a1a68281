// Watches a part's bytes for a line that ends with a separator.
//
// Mail that's appended to a cut file isn't always split off: it may look quoted, or happen to fill
// the declared length. It can then supply the very boundary or length that the cut part lost.

import /lines { max_line_size }
import /split/last_from { resembles_separator }

pub type Lookout {
  pub readonly has_seen_separator: Bool = false,
  // The end of the line that the last bytes left unfinished. No more than `max_line_size` of it is
  // needed, since a separator is never longer.
  unfinished: List<u8> = [],
}

pub fn Lookout.new() -> Lookout { Lookout {} }

pub fn Lookout.push(edit self, bytes: [u8]) {
  (first, after) = bytes.cut('\n')
  @continue_line(first)
  rest = after else return

  lines = rest[..rest.find_last('\n').map(at => at + 1) else 0]
  if resembles_separator(@unfinished) or has_separator(lines) { @has_seen_separator = true }
  @unfinished.clear()
  @continue_line(rest[lines.size..])
}

fn Lookout.continue_line(edit self, bytes: [u8]) {
  @unfinished.extend(bytes.last_items(max_line_size))
  if @unfinished.size > 2 * max_line_size {
    @unfinished.remove_range(0, @unfinished.size - max_line_size)
  }
}

fn has_separator(lines: [u8]) -> Bool {
  var rest = lines
  while rest.find_bytes("From ") is some(at) {
    (line, after) = rest[at..].cut('\n')
    if resembles_separator(line) { return true }
    rest = after else []
  }

  false
}
