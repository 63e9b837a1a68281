// Every byte has one owner, and the results don't depend on how the input is cut into chunks.
// The recorder checks the first rule on every input, and `record_every_way` checks the second.

import mailsplit { Completeness, default_options }
import ./recorder { one_chunk, record, record_every_way }
import ./samples { Fragment, each_sample, letter_top }

test "every byte of any mailbox has one owner, and the size of the chunks changes nothing" (
  fragments: List<Fragment>,
  chunk_size: u8,
) {
  input = fragments.map(fragment => fragment.text).join("")
  whole = record(input, one_chunk)
  expect record(input, 1) == whole
  expect record(input, Int(chunk_size) + 1) == whole
}

type FewFragments = List<Fragment> where it.size <= 16

test "wherever the first chunk of any mailbox ends, the results are the same" (
  fragments: FewFragments,
) {
  set_time_limit(120s)
  _ = record_every_way(letter_top + fragments.map(fragment => fragment.text).join(""))
}

const example: [u8] = embed "../examples/applications.mbox"

test "chunks change nothing for the example, or for an attachment in any spelling" {
  set_time_limit(120s)
  _ = record_every_way(
    if each(true, false) { concat([example]) } else { concat([each_sample().message()]) },
    default_options(),
  )
}

test "chunks change nothing for a length that ends at or near a separator, padding or the end" {
  set_time_limit(120s)
  enclosed = "{letter_top}\nold\n"
  after = each("", "\r\n\r\n", "\n".repeat(9)) + each("", "x", "From me\n", "\u{FEFF}", "\u{0}\n")
  top = "{letter_top}Content-Length: {enclosed.size + 3}\n\na\n\n"
  _ = record_every_way(top + enclosed + after + each("", enclosed))
}

test "a chunk may be larger than the splitter's own buffers" {
  message = "{letter_top}{Fragment.base64.text}{"QUJD".repeat(50_000)}RA==\n\n"
  expect record(message, one_chunk, default_options()).attachments()
    == [(concat(["ABC".repeat(50_000), "D"]), Completeness.complete)]
}
