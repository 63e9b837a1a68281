// Watches a text or an attachment for signs of damage that its decoder would let through.

import extra/mime

pub type Inspector {
  pub readonly looks_damaged: Bool,
  // A crash leaves zeros in place of what it lost. Only a binary body may have any of its own.
  allows_zeros: Bool,
  is_base64: Bool,
  has_reached_padding: Bool = false,
}

// The decoder reads on after base64's padding, and would add a footer's words to the file.
const after_padding = ascii_set("= \t\r\n")

pub fn Inspector.new(headers: mime.Headers) -> Inspector {
  declared = headers.get("content-transfer-encoding") else []
  Inspector {
    looks_damaged: headers.raw.has(0),
    allows_zeros: declared.starts_with_no_case_ascii("binary"),
    is_base64: headers.transfer_encoding() == :base64,
  }
}

// Reads the next bytes of the part's body, before they're decoded.
pub fn Inspector.push(edit self, bytes: [u8]) {
  if not @allows_zeros and bytes.find(0) is not none { @looks_damaged = true }
  if not @is_base64 { return }

  start = if @has_reached_padding { 0 } else { bytes.find('=') else return }
  @has_reached_padding = true
  if bytes.skip(start, after_padding) < bytes.size { @looks_damaged = true }
}
