part of walker

spec fn Walker.starts_with_dashes(self, bytes: [u8], at: Int) -> Bool {
  appears_at(bytes, "--".bytes, at) and if at == 0 { @is_at_start } else { bytes[at - 1] == '\n' }
}

// What the line at `at` is, if the bytes show that.
spec type LineReading = unknown | ordinary | delimiter(Delimiter)

spec fn Walker.reading_at(self, bytes: [u8], at: Size, is_last: Bool) -> LineReading {
  if bytes.size > Size.max_items() or not @starts_with_dashes(bytes, at) { return :ordinary }

  (line, rest) = bytes[at..min(at + 1000, bytes.size)].cut('\n')
  if line.size >= 1000 { return :ordinary }
  if rest is none and not is_last { return :unknown }
  if @delimiter_of(line, at, rest is not none) is some(found) {
    :delimiter(found)
  } else {
    :ordinary
  }
}

spec fn Walker.is_clear_before(self, bytes: [u8], end: Int, is_last: Bool) -> Bool {
  every at in 0..min(end, bytes.size) { @reading_at(bytes, at, is_last) is :ordinary }
}
