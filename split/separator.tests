fn reading(rest: Str) -> Text {
  line = parse(rest)
  "{line.shape.name} [{line.sender}] {line.date.map(date => time.format(date)) else "-"}"
}

test reading {
  "ann@example.ae Mon Jan  3 10:00:00 2005"  => "dated [ann@example.ae] 2005-01-03T10:00:00.000Z"
  "- Mon Jan 03 10:00:00 2005"               => "dated [-] 2005-01-03T10:00:00.000Z"
  "???@??? Mon Jan 03 10:00:00 2005"         => "dated [???@???] 2005-01-03T10:00:00.000Z"
  "17@xxx Mon Jan 03 10:00:00 +0400 2005"    => "dated [17@xxx] 2005-01-03T06:00:00.000Z"
  "ann Mon Jan 3 10:00:00 2005 -0130"        => "dated [ann] 2005-01-03T11:30:00.000Z"
  "ann Mon Jan 3 10:00 MET DST 2005"         => "partial [ann] 2005-01-03T10:00:00.000Z"
  "ann Fri Dec 31 9:00:00 99 remote from gulf" => "dated [ann] 1999-12-31T09:00:00.000Z"
  "a@b.ae Mon, 3 Jan 2005 10:00:00 +0400 (GST)" => "dated [a@b.ae] 2005-01-03T06:00:00.000Z"
  "ann at b.ae  Mon Jan  3 10:00:00 2005"    => "dated [ann at b.ae] 2005-01-03T10:00:00.000Z"
  `"a b"@b.ae Mon Jan 3 10:00:00 2005`       => `dated ["a b"@b.ae] 2005-01-03T10:00:00.000Z`
  "Ann Lee <a@b.ae> Mon Jan 3 10:00:00 2005" => "dated [Ann Lee <a@b.ae>] 2005-01-03T10:00:00.000Z"
  " Mon Jan  3 10:00:00 2005"                => "dated [] 2005-01-03T10:00:00.000Z"
  "ann Fri Dec 31 23:59:59 9999"             => "dated [ann] 9999-12-31T23:59:59.000Z"
  "ann Tue Jan 3 10:00:00 2005"              => "misdated [ann] -"
  "ann Wed Feb 30 10:00:00 2005"             => "misdated [ann] -"
  "a@b.ae lun janv 3 10:00:00 2005"          => "partial [a@b.ae] -"
  "MAILER-DAEMON"                            => "partial [MAILER-DAEMON] -"
  "-"                                        => "bare [] -"
  ""                                         => "bare [] -"
}

test "every zone's offset is read, however it's spelled and wherever it comes" {
  (hours, minutes, sign) = (each(0..=14), each(0, 30, 45), each("+", "-"))
  rest = minutes.zero_pad(2)
  offset = hours.zero_pad(2) + each(rest, ":{rest}", if minutes == 0 { "" } else { rest })
  zone = each("", "GMT", "UTC") + sign + offset
  date = each(
    "Mon Jan 3 10:00:00 {zone} 2005",
    "Mon Jan 3 10:00:00 2005 {zone}",
    "Mon, 3 Jan 2005 10:00:00 {zone}",
  )
  ahead = (1h * hours + 1m * minutes) * (if sign == "+" { 1 } else { -1 })
  expect parse("a@b.ae {date}").date == Moment.from_seconds(1_104_746_400) - ahead
}

test "a date is read however C's fields for its year and its second were printed" {
  (year, second) = (each(1970..=2099), each(0, 59, 60))
  meant = time.Date { year, month: 12, day: 31 }.start_of_day() + 23h + 59m + 1s * min(second, 59)
  weekday = time.format_http(meant).first_bytes(3)
  written = each("{year}", "{year - 1900}", "19{year - 1900}")
  date = each(
    "{weekday} Dec 31 23:59:{second.zero_pad(2)} {written}",
    "{weekday}, 31 Dec {written} 19:59:{second.zero_pad(2)} -0400",
  )

  expect parse("a@b.ae {date}") == Separator { shape: :dated, sender: "a@b.ae", date: meant }
}

test "a line is a sentence if its year or its second is out of range" {
  ending = each("00 099", "00 200", "00 19099", "00 19200", "00 00105", "00 20105", "61 2005")
  expect parse("a@b.ae Fri Jan 7 10:00:{ending}").shape == :sentence
}

test "a name may have particles, quotation marks or no case" {
  sender = each(
    "Sheikh Mohammed bin Rashid al-Maktoum Jr <m@b.ae>",
    `"lee, ann" <a@b.ae>`,
    "ann <a@b.ae>",
    "Ann Lee<a@b.ae>",
    "أمل حسن <a@b.ae>",
    "Mail Delivery System <>",
    "Mail Delivery System <MAILER-DAEMON>",
  )

  expect reading("{sender} Mon Jan 3 10:00:00 2005") == "dated [{sender}] 2005-01-03T10:00:00.000Z"
}

test "prose is a sentence, even if it has a date or an address in it" {
  rest = each(
    "the desk of the registrar",
    "Ahmed",
    "Mon Jan 3 10:00:00 2005",
    "our meeting on Mon Jan 3 10:00:00 2005",
    "next Mon, 3 Jan 2005 10:00",
    "Dubai Mon Jan 3 10:00:00 2005 onwards",
    "Dubai at noon Mon Jan 3 10:00:00 2005",
    "ann@example.ae we have heard nothing",
    "ann@example.ae:",
    "Ann Lee <ann@example.ae>",
    "1 January 2005 the fee is AED 1500",
    "دبي مع التحية",
    "our meeting with Ann <ann@example.ae> Mon Jan 3 10:00:00 2005",
    "the registrar <ann@example.ae> Mon Jan 3 10:00:00 2005",
    "NOW ON PLEASE WRITE ONLY TO ANN <ann@example.ae> Mon Jan 3 10:00:00 2005",
    "Our <b>Meeting</b> Mon Jan 3 10:00:00 2005",
    `"now on please write only to our ann"@example.ae Mon Jan 3 10:00:00 2005`,
    "our\tmeeting\ton Mon Jan 3 10:00:00 2005",
    "Dubai Mon Jan 3 10:00:00 2005 remote from the office we worked",
    "ann@example.ae remote from the office",
  )

  expect parse(rest) == Separator { shape: :sentence }
}

test resembles {
  "ann Mon Jan 3 10:00:00 2005"                         => true
  "ann lee <a@b.ae> Mon Jan 3 10:00:00 2005"            => true
  "a@b.ae (Ann) Mon, 3 Jan 2005 10:00 remote from gulf" => true
  "Dubai Mon Jan 3 10:00:00 2005 onwards"               => false
  "our meeting on Mon Jan 3 10:00:00 2005."             => false
  "1 Jan 2005 00:00 To 31 Jan 2005 23:59"               => false
  "a.ae by b.ae; Mon, 3 Jan 2005 10:00:00 +0400"        => false
}
