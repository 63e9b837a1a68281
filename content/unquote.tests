fn unquoted(quoting: Quoting, text: Str, chunk_size: Size = 1000) -> Text {
  var unquoter = Unquoter.new(quoting), out = List<u8>()
  for chunk in text.bytes.chunks(chunk_size) { unquoter.push(chunk, edit out) }
  unquoter.end_message(edit out)
  out.utf8_lossy()
}

expect unquoted(:mboxrd, ">From a\n>>From b\nc >From d\n>Fro") == "From a\n>From b\nc >From d\n>Fro"
expect unquoted(:mboxo, ">From a\n>>From b\n>From: c\n") == "From a\n>>From b\n>From: c\n"
expect unquoted(:unquoted, ">From a\n") == ">From a\n"

table Token | text: Str {
  quote     | ">"
  from_word | "From "
  half      | "Fr"
  line_feed | "\n"
}

test "any chunks give what a line-by-line version does" (
  tokens: List<Token>,
  quoting: Quoting,
  chunk_size: u8,
) {
  text = tokens.map(token => token.text).join("")
  lines = text.split('\n').map(line => {
    is_quoted = match quoting {
      :mboxrd => line.starts_with(">") and line.trim_start_chars(">").starts_with("From ")
      :mboxo => line.starts_with(">From ")
      :unquoted => false
    }

    if is_quoted { line.trim_prefix(">") } else { line }
  })

  expect unquoted(quoting, text, Int(chunk_size) + 1) == lines.join("\n")
}
