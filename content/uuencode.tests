fn name_of(text: Str) -> Text? {
  file_start(text, is_last: true).map(found => found.1.utf8_lossy())
}

test name_of {
  "begin 644 a.pdf\n#0V%T\n"            => "a.pdf"
  "begin 0600  my lease \t\r\nend"      => "my lease"
  "begin 644 a\n`\nend\n"               => "a"
  "begin 644 a\nM\n"                    => "a"
  "begin 644 a\n"                       => none
  "begin 644 a\n`\n"                    => none
  "begin 644 a\nALI\n"                  => none
  "begin 100 days after signing\nTHE\n" => none
  "begin 64 a\nend\n"                   => none
  "begin 00644 a\nend\n"                => none
  "begin 648 a\nend\n"                  => none
  "begin 644a\nend\n"                   => none
  "begin  644 a\nend\n"                 => none
  "begin 644  \t\r\nend\n"              => none
  "Begin 644 a\nend\n"                  => none
  " begin 644 a\nend\n"                 => none
}

test "a begin line has at most 1,000 bytes, with its ending" {
  ending = each("\n", "\r\n")
  name = "a".repeat(1000 - "begin 644 ".size - ending.size)
  expect name_of("begin 644 {name}{ending}end") == name
  expect name_of("begin 644 {name}a{ending}end") is none
}

fn closing_of(text: Str) -> Size? { closing_size(text, is_last: true) }

test closing_of {
  "end"          => 3
  "end\r\nmore"  => 5
  "`\nend\n"     => 6
  " \r\nend\r\n" => 8
  "\nend"        => 4
  ""             => none
  "`\n"          => none
  "`\n\nend\n"   => none
  "``\nend\n"    => none
  "end \n"       => none
  "end\r"        => none
  "END\n"        => none
  "ending\n"     => none
}

fn bytes_of(text: Str) -> Text? {
  var out = List<u8>()
  decode((try data_line(text, is_last: true)).chars, edit out)
  out.utf8_lossy()
}

test bytes_of {
  "#0V%T"            => "Cat"
  "#0V%TX\r\n"       => "Cat"
  "!0P``\n"          => "C"
  "\"0V$ \n"         => "Ca"
  "#0P\n\nend\n"     => "C\u{0}\u{0}"
  "#0P\n\nRegards\n" => none
  "#0V%TXX\nend\n"   => none
  "#0V%t\nend\n"     => none
  "#0V%T\r"          => none
  "`\nend\n"         => none
  " \nend\n"         => none
}

expect bytes_of("M86%A") == "aaa" + "\u{0}".repeat(42)
expect bytes_of("M{"86%A".repeat(15)}\n") == "a".repeat(45)
expect bytes_of("N{"86%A".repeat(16)}\n") is none

test "there's no answer until the lines that decide it have ended" {
  text = "begin 644 a\r\n#0P\r\n`\r\nend\r\n"
  expect file_start(text.first_bytes(each(0..text.size)), is_last: false) fails NeedMore {}
  expect file_start(text, is_last: false) is not none
  expect file_start("begin 644 {"a".repeat(990)}", is_last: false) is none
}
