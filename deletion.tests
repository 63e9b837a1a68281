fn is_deleted_by(lines: Str) -> Bool {
  header = "Message-ID: <1@x>\n{lines}\nTo: bo\n\n"
  expect is_deleted(header.replace("\n", "\r\n")) == is_deleted(header)
  is_deleted(header)
}

test is_deleted_by {
  "X-Mozilla-Status: 0009"              => true
  "x-mozilla-status:  100A "            => true
  "X-MOZILLA-STATUS:\tffff\t"           => true
  "X-Status: AD"                        => true
  "x-status :TFDDA"                     => true
  "X-Mozilla-Status: 0001\nX-Status: D" => true
  "X-Status: D\nX-Status: F"            => true
  "X-Mozilla-Status: 0001"              => false
  "X-Mozilla-Status: 0080"              => false
  "X-Mozilla-Status: 8"                 => false
  "X-Mozilla-Status: 00008"             => false
  "X-Mozilla-Status: +008"              => false
  "X-Mozilla-Status: 0x08"              => false
  "X-Mozilla-Status: 000G"              => false
  "X-Mozilla-Status: D"                 => false
  "X-Mozilla-Status2: 0008"             => false
  "X-Status: F"                         => false
  "X-Status:"                           => false
  "X-Status: Done"                      => false
  "X-Status: d"                         => false
  "X-Status: A D"                       => false
  "X-Status: D\u{C}"                    => false
  "X-Status: 0008"                      => false
  "Status: D"                           => false
  "Subject: X-Status: D"                => false
}

test "a Mozilla status is a mark just if its number has the bit" (status: u16, is_upper: Bool) {
  digits = Int(status).hex(4)
  line = "X-Mozilla-Status: {if is_upper { digits.upper_ascii() } else { digits }}"
  expect is_deleted_by(line) == ((status & 0x0008) != 0)
}

test "a mark is a whole field on one whole line" {
  expect not is_deleted("To: bo\nX-Status: D{each("", "\r", "\r\r\n")}")
  expect not is_deleted_by(each("X-Status: D\n one", "X-Status: D\n \n\tF", "X-Status:\n D"))
  expect not is_deleted_by("Subject: a\n X-Status: D")
  expect is_deleted_by(each("X-Status: D\n \t", "X-Status: D\n one\nX-Status: D"))
}

test "odd lines in a header don't hide its mark" {
  odd = each(">From ann Mon Jan  3 10:00:00 2005", "X-Mailbox-Line: From -", "for licensing")
  expect is_deleted_by("{odd}\nX-Status: D") and is_deleted_by("X-Status: D\n{odd}")
  expect is_deleted(">From ann Mon Jan  3 10:00:00 2005\nX-Status: D\n\n")
}

test "a mark doesn't count in a body or a part, even with no blank line before them" {
  expect not is_deleted("To: bo\n{each("\n", "\r\n", "Dear Sir,\n", "--a:b\n")}X-Status: D\n")
}

test "a mark counts before the place where another letter may begin, and not after it" {
  cut = each("Subject: Our From bo Fri Jan  7 10:00:00 2005", "Subject: LicFrom ", "\u{0}\u{0}")
  expect is_deleted_by("X-Status: D\n{cut}") and not is_deleted_by("{cut}\nX-Status: D")
}
