fn summary(header: Str) -> Text {
  found = describe(mime.Headers.parse("{header}\n\n"), 0, is_in_digest: false)
  "{found.kind.name} {found.content_type} [{found.charset}] [{found.file_name}]"
}

expect summary("To: a") == "text text/plain [] []"
expect summary("Content-Type: Text/HTML; charset=cp1256") == "text text/html [cp1256] []"
expect summary("Content-Type: image/png") == "attachment image/png [] []"
expect summary("Content-Disposition: ATTACHMENT") == "attachment text/plain [] []"
expect summary("Content-Type: text/plain; name=\"../../a\"") == "attachment text/plain [] [a]"
expect summary("Content-Type: text/plain; name=\"..\"") == "attachment text/plain [] []"
expect summary("Content-Type: multipart/mixed") == "multipart multipart/mixed [] []"
expect summary("Content-Type: message/rfc822") == "message message/rfc822 [] []"

expect summary("Content-Disposition: inline; filename*=windows-1256''%D1%CE%D5%C9")
  == "attachment text/plain [] [رخصة]"

expect summary("Content-Type: message/rfc822\nContent-Transfer-Encoding: base64")
  == "attachment message/rfc822 [] []"

expect describe(mime.Headers.parse("\n"), 1, is_in_digest: true).kind == :message

const license_in_cp1256: [u8; 4] = [0xD1, 0xCE, 0xD5, 0xC9]

test "a field is decoded, however its Arabic was written" {
  written = each(
    concat(["=?windows-1256?Q?=D1=CE?=\r\n =?utf-8?B?2LXYqQ==?="]),
    concat(["رخصة"]),
    concat([license_in_cp1256]),
  )

  headers = mime.Headers.parse(concat(["Subject: ", written, "\r\n\r\n"]))
  expect decode_field(headers.fields()[0], "windows-1256").value == "رخصة"
}

expect to_utf8("windows-1256", license_in_cp1256) == "رخصة"
expect to_utf8("", "رخصة") == "رخصة"
expect to_utf8("", license_in_cp1256) fails UnreadableText {}
expect to_utf8("x-made-up", "a") fails UnreadableText {}
expect to_utf8("utf-8\"\n\nb", "a") fails UnreadableText {}
