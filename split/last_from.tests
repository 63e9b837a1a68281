// Returns the questions whose answer is yes.
fn yes_answers(line: Str) -> Text {
  var names = List<Str>()
  if is_appended(line) { names.push("appended") }
  if may_be_appended(line) { names.push("maybe") }
  if resembles_separator(line) { names.push("resembles") }
  if is_dated(line) { names.push("dated") }
  names.join(" ")
}

const monday = "From ann Mon Jan  3 10:00:00 2005"

test yes_answers {
  "Subject: Lic{monday}\r"    => "appended maybe resembles dated"
  "From me to you{monday}"    => "appended maybe resembles dated"
  "> {monday}"                => "maybe resembles dated"
  "Subject: LicFrom "         => "maybe resembles"
  ">{monday}"                 => "resembles dated"
  "X-Mailbox-Line: {monday}"  => "resembles dated"
  "Subject: From ann@b.ae"    => "resembles"
  "a: \u{0}From today"        => "appended"
  "Subject: From today"       => ""
  "Subject: Lease"            => ""
  "Lic{monday.pad_end(1001)}" => "appended maybe dated"
}
