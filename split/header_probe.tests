fn strength_of(text: Str) -> HeaderStrength { probe(text).strength }

test strength_of {
  "Dear Sir,\nTo: a\nDate: b\n\n"         => :absent
  "\nTo: a\nDate: b\n\n"                  => :absent
  " To: a\nDate: b\n\n"                   => :absent
  "Note: bring a passport\nFee: 1500\n\n" => :absent
  "and so on"                             => :absent
  ""                                      => :cut_off
  "Recei"                                 => :cut_off
  "X-Odd: 1\n more"                       => :cut_off
  "Subject: a\n\nTo: b\n"                 => :sparse
  "To: a\nSubject: b\nDear Sir,\n"        => :typed
  "X-Odd: 1\nFrom x\nTo: a\nCc: b\n\n"    => :absent
  "X-Odd: 1\n{"a\n".repeat(8)}To: a\n\n"  => :sparse
  "X-Odd: 1\n{"a\n".repeat(9)}To: a\n\n"  => :absent
  "X-Odd: 1\r\nRECEIVED: a\r\n\tb\r\nto: c\r\n\r\n" => :machine_made
  "Subject: reFrom b Mon Jan 3 10:00:00 2005\nReceived: a\n\n" => :sparse
}

fn length_of(text: Str) -> DeclaredLength { probe(text).length }

test length_of {
  "To: a\n\nContent-Length: 5\n"                                => :undeclared
  "content-length:   12 \r\n\r\n"                               => :bytes(12)
  "Content-Length: 0\nContent-Length: 0\n\n"                    => :bytes(0)
  "Content-Length: 1\nContent-Length: 2\nContent-Length: 2\n\n" => :unusable
  "Content-Length: -1\n\n"                                      => :unusable
  "Content-Length: 9223372036854775807\n\n"                     => :unusable
  "Content-Length: 99999999999999999999\n\n"                    => :unusable
  "Content-Length: 5\nDear Sir,\n\n"                            => :unusable
  "Content-Length: 5\nDear Sir,\n"                              => :unusable
}

test "a header's size includes its blank line, and any less of it has run out" {
  header = "To: a\r\nSubject: b\r\n c\r\n\r\n"
  expect probe(header + "body").size == header.size
  expect not probe(header).ran_out
  expect probe(header.bytes[..each(0..header.size)]).ran_out
}
