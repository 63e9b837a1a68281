fn sees(text: Str, chunk_size: Size) -> Bool {
  var lookout = Lookout.new()
  for chunk in text.bytes.chunks(chunk_size) { lookout.push(chunk) }
  lookout.has_seen_separator
}

const monday = "From ann Mon Jan  3 10:00:00 2005"

test "a separator is seen after anything, in chunks of any size" {
  before = each("", "a\n", "a\n  ", ">", "From today\nFrom an", "x".repeat(1990), "x".repeat(5000))
  line = each(monday, "From ", "From -", "From ann@example.ae") + each("\n", "\r\n")
  expect sees("{before}{line}To: bo\n", each(1, 7, 1 << 20))
}

test "a sentence isn't a separator, and nor is a line that's too long" {
  line = each("From today", "From: ann", "{monday} on", "From", "From\n ", monday.pad_end(1001))
  expect not sees("a\n{line}\nb\n", each(1, 7, 1 << 20))
}

expect sees("a\n{monday.pad_end(1000)}\n", each(1, 7, 1 << 20))
