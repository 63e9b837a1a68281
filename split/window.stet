// Holds the input that has arrived and hasn't yet been given to a message or to debris.

// A place in the whole input, counted in bytes from 0.
pub type Offset = Int

// A question can't be answered until more input arrives.
pub data NeedMore {}

pub type Window {
  buffer: List<u8> = [],
  head: Size = 0,
  // Where the held bytes begin in the whole input.
  pub readonly start: Offset = 0,
  pub readonly is_closed: Bool = false,
} where head <= buffer.size

pub fn Window.new() -> Window { Window {} }

pub fn Window.held(self) -> [u8] { @buffer[@head..] }

pub fn Window.end(self) -> Offset { @start + @held().size }

pub fn Window.push(edit self, chunk: [u8]) {
  // Waiting until half of the buffer is spent keeps the cost of moving the rest linear.
  if @head >= @held().size {
    spent = replace(edit @head, 0)
    @buffer.remove_range(0, spent)
  }

  @buffer.extend(chunk)
}

pub fn Window.close(edit self) { @is_closed = true }

// Removes and returns the bytes before `end`.
pub fn Window.release(edit self, end: Offset) -> List<u8> {
  bytes = copy @between(@start, end)
  @head += bytes.size
  @start = end
  bytes
}

pub fn Window.between(self, from: Offset, to: Offset) -> [u8] {
  @held()[from - @start..to - @start]
}

// Returns as many of the `size` bytes from `at` on as have arrived.
pub fn Window.ahead(self, at: Offset, size: Size) -> [u8] { @between(at, @end()).first_items(size) }

// Returns as many of the `size` bytes before `at` as are still held.
pub fn Window.behind(self, at: Offset, size: Size) -> [u8] { @between(@start, at).last_items(size) }

// Fails unless the input has reached `end`, or never will.
pub fn Window.wait_for(self, end: Offset) {
  if @end() < end and not @is_closed { fail NeedMore {} }
}
