import ./charsets { license_in_cp1256 }

fn summary(header: Str) -> Text {
  found = describe(mime.Headers.parse("{header}\n\n"), 0, is_in_digest: false, "windows-1252")
  "{found.kind.name} {found.content_type} [{found.charset}] [{found.file_name}]"
}

expect summary("To: a") == "text text/plain [] []"
expect summary("Content-Type: Text/HTML; charset=cp1256") == "text text/html [cp1256] []"
expect summary("Content-Type: image/png") == "attachment image/png [] []"
expect summary("Content-Disposition: ATTACHMENT") == "attachment text/plain [] []"
expect summary("Content-Type: text/plain; name=\"../../a\"") == "attachment text/plain [] [a]"
expect summary("Content-Type: text/plain; name=\"..\"") == "attachment text/plain [] []"
expect summary("Content-Type: multipart/mixed") == "multipart multipart/mixed [] []"
expect summary("Content-Type: message/rfc822") == "message message/rfc822 [] []"

expect summary("Content-Disposition: inline; filename*=windows-1256''%D1%CE%D5%C9")
  == "attachment text/plain [] [رخصة]"

expect summary("Content-Type: message/rfc822\nContent-Transfer-Encoding: base64")
  == "attachment message/rfc822 [] []"

expect describe(mime.Headers.parse("\n"), 1, is_in_digest: true, "windows-1252").kind == :message

test "a field is decoded, however its Arabic was written" {
  written = each(
    concat(["=?windows-1256?Q?=D1=CE?=\r\n =?utf-8?B?2LXYqQ==?="]),
    concat(["رخصة"]),
    concat([license_in_cp1256]),
  )

  headers = mime.Headers.parse(concat(["Subject: ", written, "\r\n\r\n"]))
  expect decode_field(headers.fields()[0], "windows-1256", "windows-1252").value == "رخصة"
}

// Reads a Content-Type's parameters, in which each @ stands for `license_in_cp1256`.
fn headers_with(params: Str) -> mime.Headers {
  mime.Headers.parse("Content-Type: a/b; {params}\n\n".bytes.replace("@", license_in_cp1256))
}

fn name_by(fallback: Str, params: Str) -> Text {
  describe(headers_with(params), 0, is_in_digest: false, fallback).file_name
}

test name_by {
  "windows-1256", `name="@.pdf"`                     => "رخصة.pdf"
  "windows-1256", `name="@.pdf"; charset=us-ascii`   => "رخصة.pdf"
  "windows-1256", `name="@.pdf"; charset=iso-8859-1` => "ÑÎÕÉ.pdf"
  "windows-1256", `name="@.pdf"; charset=iso-8859-8` => "رخصة.pdf"
  "windows-1256", `name="ملف"; other=@`              => "ملف"
  "windows-1256", `name="=?iso-8859-1?Q?=D1?= @"`    => "Ñ رخصة"
  "windows-1256", `name="=?koi8-r?Q?@?= @"`          => "януи رخصة"
  "windows-1256", `name*=koi8-r''@`                  => "януи"
  "windows-1256", `name*=utf-8''@`                   => "رخصة"
  "windows-1256", `name=@; name*=iso-8859-1''%D1`    => "Ñ"
  "iso-8859-8", `name=@`                             => "ÑÎÕÉ"
}

fn value_by(fallback: Str, params: Str) -> Text {
  decode_field(headers_with(params).fields()[0], "", fallback).value.trim_prefix("a/b; ")
}

test value_by {
  "windows-1256", "@ =?iso-8859-1?Q?=D1?= ملف" => "رخصة Ñ ملف"
  "windows-1256", "=?=?koi8-r?q?@?=@"          => "=?януиرخصة"
  "windows-1256", "=?koi8-r?Q?@"               => "=?koi8-r?Q?رخصة"
  "iso-8859-8", "@"                            => "ÑÎÕÉ"
}

table ParamPiece | text: Str {
  plain_name     | "; name="
  extended_name  | "; name*=koi8-r''"
  other          | "; other="
  quote          | "\""
  space          | " "
  unencoded      | "@"
  in_utf8        | "ملف"
  word_start     | "=?koi8-r?Q?"
  word_end       | "?="
}

// By another name than the default's, it's converted like any other fallback.
test "with Windows-1252 as the fallback, a header reads as extra/mime reads it" (
  pieces: List<ParamPiece>,
) {
  params = pieces.map(piece => piece.text).join("")
  headers = headers_with(params)
  expect name_by("cp1252", params) == (headers.file_name() else "")
  expect decode_field(headers.fields()[0], "", "cp1252").value == headers.get_text("content-type")
}

fn pasted_in(params: Str, name: [u8], fallback: Str = "windows-1252") -> Part {
  text = describe(headers_with(params), 1, is_in_digest: false, fallback)
  describe_pasted(name.replace("@", license_in_cp1256), text, fallback)
}

expect pasted_in("charset=windows-1256", `C:\docs\@.pdf`) == Part {
  depth: 2,
  kind: :attachment,
  content_type: "application/octet-stream",
  charset: "",
  file_name: "رخصة.pdf",
}

fn pasted_name(name: Str) -> Text { pasted_in("", name).file_name }

test pasted_name {
  "@.pdf"                        => "ÑÎÕÉ.pdf"
  "../../etc/a b"                => "a b"
  `a"; name="b`                  => `a"; name="b`
  `a\"b`                         => `"b`
  "=?windows-1256?Q?=D1=CE?=.gz" => "رخ.gz"
  "=?utf-8?Q?a=2Fb?="            => "b"
  `docs\`                        => ""
  ".."                           => ""
  "a\rb"                         => ""
}

test "a pasted name may have a character whose second byte is a backslash's" {
  name: List<u8> = [0x95, 0x5C, '.', 0x95, 0x5C]
  expect pasted_in("charset=shift_jis", name).file_name == "表.表"
  expect pasted_in("", name, "shift_jis").file_name == "表.表"
}

// The pieces of a name, as a begin line has them and as a header's quoted string does.
table NamePiece | pasted: Str   | in_header: Str {
  letter        | "a"           | "a"
  unencoded     | "@"           | "@"
  in_utf8       | "ملف"         | "ملف"
  word_start    | "=?koi8-r?Q?" | "=?koi8-r?Q?"
  utf8_start    | "=?utf-8?Q?"  | "=?utf-8?Q?"
  escaped       | "=D1"         | "=D1"
  word_end      | "?="          | "?="
  punctuation   | "; (\t"       | "; (\t"
  slash         | "/"           | "/"
  backslash     | `\`           | `\\`
  quote         | `"`           | `\"`
}

test "a pasted name reads as it would in the text's own header" (pieces: List<NamePiece>) {
  pasted = pieces.map(piece => piece.pasted).join("") + "z"
  in_header = pieces.map(piece => piece.in_header).join("") + "z"
  for charset in ["", "utf-8", "us-ascii", "koi8-r", "iso-8859-8", "utf-16", " cp1256 ", "x-a;b"] {
    for fallback in ["windows-1252", "windows-1256", "iso-8859-8", ""] {
      expect pasted_in("charset=\"{charset}\"", pasted, fallback).file_name
        == name_by(fallback, "charset=\"{charset}\"; name=\"{in_header}\"")
    }
  }
}
