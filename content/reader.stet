// Turns the bytes of each message, as a mailbox stores them, into its parts.

import ./completeness { Closure }
import ./unquote { Quoting, Unquoter }
import ./walker { Content, Walker }

pub type Reader {
  pub readonly unquoter: Unquoter,
  walker: Walker,
  // Unquoted bytes that the walker hasn't used yet.
  pending: List<u8> = [],
  // The walker reads pending bytes again on each try, so they have to grow by a share first.
  retry_size: Size = 0,
}
  claim every method { @unquoter.quoting == old @unquoter.quoting }

pub fn Reader.new(quoting: Quoting, max_header_bytes: Size) -> Reader {
  claim result.unquoter.quoting == quoting

  Reader { unquoter: Unquoter.new(quoting), walker: Walker.new(max_header_bytes) }
}

pub fn Reader.push(edit self, bytes: [u8], visit: fn(Content)) {
  @unquoter.push(bytes, edit @pending)
  if @pending.size < @retry_size { return }

  used = @walker.read(@pending, is_last: false, visit)
  @pending.remove_range(0, used)
  @retry_size = @pending.size + @pending.size / 8
}

// Ends the current message. The next bytes begin another.
pub fn Reader.end_message(edit self, closure: Closure, visit: fn(Content)) {
  @unquoter.end_message(edit @pending)
  _ = @walker.read(@pending, is_last: true, visit)
  @walker.end(closure, visit)

  @pending.clear()
  @retry_size = 0
}
