// Turns the bytes of each message, as a mailbox stores them, into its parts.

import ./completeness { Closure }
import ./events { Content }
import ./unquote { Quoting, Unquoter, without_quoting }
import ./walker { Walker }

pub type Reader {
  pub readonly unquoter: Unquoter,
  walker: Walker,
  // Unquoted bytes that the walker hasn't used yet.
  pending: List<u8> = [],
  // The walker reads pending bytes again on each try, so they have to grow by a share first.
  retry_size: Size = 0,
}
  claim @walker.consumed + @pending == @unquoter.written()
  claim every method { @unquoter.quoting == old @unquoter.quoting }

pub fn Reader.new(
  quoting: Quoting,
  max_header_bytes: Size,
  fallback_charset: Str,
  extract_pasted_files: Bool,
) -> Reader {
  claim result.unquoter.quoting == quoting and result.unquoter.seen.is_empty()

  walker = Walker.new(max_header_bytes, fallback_charset, extract_pasted_files)
  Reader { unquoter: Unquoter.new(quoting), walker }
}

pub fn Reader.push(edit self, bytes: [u8], visit: fn(Content)) {
  claim @unquoter.seen == old @unquoter.seen + bytes

  @unquoter.push(bytes, edit @pending)
  if @pending.size < @retry_size { return }

  used = @walker.read(@pending, is_last: false, visit)
  @pending.remove_range(0, used)
  @retry_size = @pending.size + @pending.size / 8
}

// Ends the current message, and returns whether it had a multipart open. The next bytes begin
// another.
pub fn Reader.end_message(edit self, closure: Closure, visit: fn(Content)) -> Bool {
  // In whatever chunks the message came, the walker has read exactly its unquoted bytes.
  claim before Walker.end(walker, passed) {
    walker.consumed == without_quoting(old @unquoter.quoting, old @unquoter.seen)
      and passed == closure
  }

  claim Walker.end called and @unquoter.seen.is_empty()
  claim any Walker.read(walker) returned _ { result == walker.has_open_multipart() }

  @unquoter.end_message(edit @pending)
  _ = @walker.read(@pending, is_last: true, visit)
  has_open_multipart = @walker.has_open_multipart()
  @walker.end(closure, visit)

  @pending.clear()
  @retry_size = 0
  has_open_multipart
}
