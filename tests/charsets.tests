// Unencoded names are read as UTF-8, or in their header's charset, or else in the fallback.

import codec
import mailsplit { Splitter, UnknownCharset, default_options }
import ./recorder { record_chunks }
import ./samples { extracting, letter_top, mixed_field }

// Returns the subject, its raw value and the file name of a letter that has `word` in both.
fn names_read(take splitter: Splitter, word: [u8]) -> List<List<u8>> {
  pdf = "--b\nContent-Type: application/pdf; name=\"%.pdf\"\n\nx\n--b--\n\n"
  letter = "{letter_top}Subject: %\n{mixed_field}\n{pdf}".bytes.replace("%", word)
  var names = List<List<u8>>()
  for item in record_chunks(splitter, [letter[..]]).content() {
    if item is :field(field) and field.name == "Subject" {
      names.extend([concat([field.value]), concat([field.raw_value.trim()])])
    }

    if item is :part_start(part) and part.kind == :attachment {
      names.push(concat([part.file_name]))
    }
  }

  names
}

test "the fallback charset reads a subject and a file name, and is Windows-1252 by default" {
  in_cp1256: List<u8> = [0xD1, 0xCE, 0xD5, 0xC9]
  word = each(in_cp1256, concat(["رخصة"]))
  expect names_read(Splitter.with_fallback(default_options(), "windows-1256"), word)
    == [concat(["رخصة"]), word, concat(["رخصة.pdf"])]
  expect names_read(Splitter.new(default_options()), in_cp1256)
    == [concat(["ÑÎÕÉ"]), in_cp1256, concat(["ÑÎÕÉ.pdf"])]
}

test "a pasted file is found after transfer decoding, and named in its text's charset or the fallback" {
  (declared, fallback, name) = each(
    ("; charset=windows-1256", "windows-1252", "رخصة"),
    ("", "windows-1252", "ÑÎÕÉ"),
    ("", "windows-1256", "رخصة"),
  )

  in_cp1256: List<u8> = [0xD1, 0xCE, 0xD5, 0xC9]
  body = codec.base64(concat(["begin 644 C:\\docs\\", in_cp1256, ".pdf\n#0V%T\nend"]))
  header = "Content-Type: text/plain{declared}\nContent-Transfer-Encoding: base64\n"
  letter = "{letter_top}{mixed_field}\n--b\n{header}\n{body}\n--b--\n\n"
  expect record_chunks(Splitter.with_fallback(extracting, fallback), [letter.bytes]).outline()
    == "(multipart[] (text[] (attachment[{name}.pdf] Cat complete) complete) complete)"
}

test "a splitter isn't made with a fallback charset that's unknown" {
  expect Splitter.with_fallback(default_options(), "x-nonsense") fails UnknownCharset {}
}
