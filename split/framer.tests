const small_limits = Limits { max_header_bytes: 200, max_lookahead: 300 }
const monday = "From ann@example.ae Mon Jan  3 10:00:00 2005\n"
const friday = "From bo@example.ae Fri Jan  7 10:00:00 2005\n"
const header = "Message-ID: <1@example.ae>\nSubject: License\n\n"

// Returns the input with its pieces marked. A message is in square brackets, with a ? if its start
// is doubtful, and with its ending last. Debris is in angle brackets. Doubts are listed at the end.
fn marked(input: [u8], chunk_size: Size) -> Text {
  var framer = Framer.new(small_limits), out = List<u8>(), doubts = ""
  for chunk in input.chunks(chunk_size) {
    framer.push(chunk)
    framer.drain(edit out, edit doubts)
  }

  framer.end_input()
  framer.drain(edit out, edit doubts)
  out.utf8_lossy() + doubts
}

fn Framer.drain(edit self, edit out: List<u8>, edit doubts: Text) {
  while @next() is some(piece) {
    match piece {
      :message_start(line, _) => out.extend(if line.is_doubtful { "[?" } else { "[" })
      :message_end(_, cut, _) => out.extend("{cut.ending.name}]")
      :debris_start(_) => out.push('<')
      :debris_end(_) => out.push('>')
      :content(bytes) | :filler(bytes) => out.extend(bytes)
      :doubt(line) => doubts.add(" doubt at {line.offset}")
    }
  }
}

fn split(input: Str) -> Text {
  whole = marked(input, 1 << 20)
  for chunk_size in [1, 7] { expect marked(input, chunk_size) == whole }
  whole
}

expect split("") == ""
expect split("no mail\n") == "<no mail\n>"

test "a mailbox is cut at its separators, with either line ending" {
  ending = each("\n", "\r\n")
  first = "{monday}{header}one\n\n".replace("\n", ending)
  second = "{friday}{header}two\n\n".replace("\n", ending)
  expect split(first + second) == "[{first}blank_line][{second}blank_line]"
}

test "a separator may give Dubai's zone as the date command does" {
  letter = "From ann@example.ae Mon Jan  3 10:00:00 +04 2022\n{header}one\n\n"
  expect split(letter + letter) == "[{letter}blank_line][{letter}blank_line]"
}

test "what comes before the first message is debris" {
  letter = "{monday}{header}one\n\n"
  expect split("QUJD\n\n{letter}") == "<QUJD\n\n>[{letter}blank_line]"
  expect split("{friday}{letter}") == "<{friday}>[?{letter}blank_line] doubt at 0"
}

test "sentences, memos and quoted separators don't split a letter" {
  text = each(
    "From 1 March the fee is higher.\n",
    "From Ahmed\nTo: Licensing\nDate: 3 January 2005\nSubject: Renewal\n",
    "From our meeting on Mon Jan 3 10:00:00 2005.\nTo: a\nSubject: b\n",
    "> From our meeting on Mon Jan 3 10:00:00 2005\nTo: a\nSubject: b\n",
    "From {"very ".repeat(300)}far\n",
    ">{friday}{header}",
    "Subject: Message From ann@example.ae\n{header}",
    "Received: From a.ae by b.ae; Mon, 3 Jan 2005 10:00:00 +0400\n{header}",
    "> {friday}> Message-ID: <1>\n> To: ann\n",
    "Mailbox-Line: {friday}{header}",
  )

  letter = "{monday}{header}Dear Sir,\n\n{text}\n"
  expect split(letter) == "[{letter}blank_line]"
}

test "a sentence that ends with a date doesn't split a letter, but a memo after it is reported" {
  start = "{monday}{header}Dear Sir,\n\n"
  letter = "{start}From our meeting on Mon Jan 3 10:00:00 2005\nTo: a\nSubject: b\n\n"
  expect split(letter) == "[{letter}blank_line] doubt at {start.size}"
}

test "a separator that may be quoted doesn't split a letter, but a header after it is reported" {
  (lead, line) = each(("> > ", friday), ("Subject: ", "From Dubai Mon Jan 3 10:00 2005\n"))
  start = "{monday}{header}Dear Sir,\n\n{lead}"
  letter = "{start}{line}{header}\n"
  expect split(letter) == "[{letter}blank_line] doubt at {start.size}"
}

test "a separator with no header stays in the letter, and is reported" {
  start = "{monday}{header}The log says:\n\n"
  letter = "{start}{friday}and no more.\n\n"
  expect split(letter) == "[{letter}blank_line] doubt at {start.size}"
}

test "a step back in time is a doubtful boundary" {
  (first, second) = ("{friday}{header}one\n\n", "{monday}{header}two\n\n")
  expect split(first + second) == "[{first}doubtful_boundary][?{second}blank_line]"
}

test "a step back of a second doesn't excuse a step back of days" {
  first = "{friday}{header}one\n\n"
  second = first.replace("10:00:00", "09:59:59")
  forwarded = "{monday}{header}old\n\n"
  expect split(first + second + forwarded)
    == "[{first}blank_line][{second}doubtful_boundary][?{forwarded}blank_line]"
}

test "mail that was appended to an unfinished message is found" {
  first = monday + each(
    "{header}QUJD\n",
    "{header}QUJ",
    "{header}the ",
    "{header}<p>",
    "{header}Re: ",
    "To: a\nSubject: Lic",
  )
  second = "{friday}{header}two\n\n"
  expect split(first + second) == "[{first}abrupt][?{second}blank_line]"
}

test "mail that was appended after a space is reported, even if it isn't split off" {
  first = "{monday}{header}We enclose the "
  input = "{first}From bo Fri Jan  7 10:00:00 2005\n{header}two\n\n"
  expect split(input) == "[{input}blank_line] doubt at {first.size}"
}

test "a file that stops just after a separator ends with a doubtful message" {
  first = "{monday}{header}one\n\n"
  expect split("{first}{friday}Mess") == "[{first}doubtful_boundary][?{friday}Messabrupt]"
}

test "a long message is handed out as it arrives" {
  var framer = Framer.new(small_limits), out = List<u8>(), doubts = ""
  framer.push("{monday}{header}{"x".repeat(200_000)}")
  framer.drain(edit out, edit doubts)
  expect framer.input.held().size < 20
}

fn with_length(from_line: Str, length: Int, body: Str) -> Text {
  "{from_line}Content-Length: {length}\n{header}{body}"
}

test "a true length confirms a boundary, with or without blank lines after it" {
  first = with_length(friday, 3, "one") + each("", "\n", "\n\n", "\r\n\r\n")
  second = with_length(monday, 0, "\n")
  expect split(first + second) == "[{first}declared_length][{second}declared_length]"
}

test "a true length confirms a separator that comes in mid-line" {
  first = with_length(monday, 4, each("one.", "one ", "on\n\t"))
  second = each(friday, "From \n") + "{header}two\n\n"
  expect split(first + second) == "[{first}declared_length][{second}blank_line]"
}

test "a true length keeps older mail inside the letter that forwards it" {
  enclosed = "{monday}{header}old\n"
  body = "See below.\n\n{enclosed}"
  first = with_length(friday, body.size, body) + "\n"
  second = "{friday}{header}two\n\n"
  doubt = "doubt at {first.size - 1 - enclosed.size}"
  expect split(first) == "[{first}declared_length] {doubt}"
  expect split(first + second) == "[{first}declared_length][{second}blank_line] {doubt}"
}

test "a length can't swallow newer mail, even if it ends at a separator" {
  second = "{friday}{header}two\n\n"
  first = with_length(monday, 5 + second.size, "one\n\n")
  expect split(first + second + second)
    == "[{first}wrong_length][?{second}blank_line][{second}blank_line]"
}

test "a wrong length loses to a separator, and the boundary is doubtful" {
  first = with_length(monday, each(-1, 0, 2, 6, 50, 250, 1 << 56, 1 << 62), "one\n\n")
  second = "{monday}{header}two\n\n"
  expect split(first + second) == "[{first}wrong_length][?{second}blank_line]"
}

test "a length that ends at a sentence doesn't split the letter there" {
  letter = with_length(monday, 4, "one\n\nFrom today the fee is higher\n{header}")
  expect split(letter) == "[{letter}wrong_length] doubt at {try letter.find_bytes("From today")}"
}

test "a length is only followed as far as the limit on lookahead" {
  distance = each(300, 301)
  enclosed = "{monday}{header}".pad_end(distance - 2, 'x') + "\n\n"
  first = with_length(friday, 5 + distance, "one\n\n")
  expect split(first + enclosed)
    == if distance == 300 {
      "[{first}{enclosed}declared_length] doubt at {first.size}"
    } else {
      "[{first}wrong_length][?{enclosed}blank_line]"
    }
}

test "padding before, between and after messages is debris" {
  junk = each("\u{FEFF}", "\u{1A}", "\u{0}".repeat(50), "\u{0}".repeat(500), "\u{1A}\n\u{FEFF}")
  letter = "{monday}{header}one\n\n"
  expect split("{junk}{letter}{junk}{letter}{junk}")
    == "<{junk}>[{letter}doubtful_boundary]<{junk}>[{letter}doubtful_boundary]<{junk}>"
}

test "padding inside a message stays there" {
  letter = "{monday}{header}one\n\u{0}\u{0}\n\u{FEFF}From today\n\n"
  expect split(letter) == "[{letter}blank_line]"

  binary = with_length(monday, 4, "a\n\u{0}\u{0}\n")
  expect split(binary + binary) == "[{binary}declared_length][{binary}declared_length]"
}

test "after a declared end, garbage that starts with padding is debris" {
  letter = with_length(monday, 4, "one\n\n")
  junk = "\u{0}\u{7}an old sector\n\n"
  expect split(letter + junk + letter)
    == "[{letter}doubtful_boundary]<{junk}>[{letter}declared_length]"
}

test "a header may quote an older separator" {
  old_line = each(">", "X-Mailbox-Line: ") + friday
  letter = with_length(monday + old_line, 4, "one\n\n")
  expect split(letter + letter) == "[{letter}declared_length][{letter}declared_length]"
}

test "an old separator further down a header hides neither the message nor its length" {
  first = "{monday}{header}one\n\n"
  second = with_length("From - \nX-Account-Key: a\n>{friday}", 900, "two\n\n")
  expect split(first + second) == "[{first}blank_line][{second}wrong_length]"
}

test "a sentence that ends like a separator isn't split, even before a memo's heading" {
  start = "{monday}{header}It came "
  letter = "{start}From a@b.ae Mon Jan 3 10:00 2005\nTo: a\nSubject: b\n\n"
  expect split(letter) == "[{letter}blank_line] doubt at {start.size}"
}
