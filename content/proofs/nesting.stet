part of nesting

spec fn starts_with_dashes(bytes: [u8], at: Int, edges: Edges) -> Bool {
  appears_at(bytes, "--".bytes, at)
    and if at == 0 { edges.is_at_start } else { bytes[at - 1] == '\n' }
}

// What the line at `at` is, if the bytes show that.
spec type LineReading = unknown | ordinary | delimiter(Delimiter)

spec fn Nesting.reading_at(self, bytes: [u8], at: Size, edges: Edges) -> LineReading {
  if bytes.size > Size.max_items() or not starts_with_dashes(bytes, at, edges) { return :ordinary }

  (line, rest) = bytes[at..min(at + 1000, bytes.size)].cut('\n')
  if line.size >= 1000 { return :ordinary }
  if rest is none and not edges.is_last { return :unknown }
  if @delimiter_of(line, at, rest is not none) is some(found) {
    :delimiter(found)
  } else {
    :ordinary
  }
}

spec fn Nesting.is_clear_before(self, bytes: [u8], end: Int, edges: Edges) -> Bool {
  every at in 0..min(end, bytes.size) { @reading_at(bytes, at, edges) is :ordinary }
}
