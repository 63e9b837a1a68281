part of header_probe

// The two probes read the same whole lines, and then stop at the same one.
proof fn probes_end_alike(bytes: [u8], size: Size) {
  require size <= bytes.size <= Size.max_items()
  claim if probe(bytes[..size]) returns early and not early.ran_out {
    if probe(bytes) returns late { late == early }
  }

  if probe(bytes[..size]) returns early and not early.ran_out and probe(bytes) returns _ {
    passes = probe.given(bytes[..size]).passes()
    probes_keep_step(bytes, size, passes)
    at = probe.given(bytes[..size]).after(passes).at
    (line, rest) = bytes[..size][at..].cut('\n')
    (longer, later) = bytes[at..].cut('\n')
    prove longer == line and later is not none
    stops_after(bytes, passes)
  }
}

proof fn stops_after(bytes: [u8], n: Int) {
  spec passes = probe.given(bytes).passes()

  require 0 <= n, bytes.size <= Size.max_items(), probe(bytes) returns _
  require probe.given(bytes).reaches(n), not probe.given(bytes).reaches(n + 1)

  claim passes == n
}

proof fn probes_keep_step(bytes: [u8], size: Size, n: Int) {
  spec start = bytes[..size]

  require size <= bytes.size <= Size.max_items(), 0 <= n
  require probe(start) returns _, not probe(start).ran_out
  require probe.given(start).reaches(n)

  claim probe.given(bytes).reaches(n)
  claim probe.given(bytes).after(n).at == probe.given(start).after(n).at
  claim probe.given(bytes).after(n).tally == probe.given(start).after(n).tally

  decreases n

  if n > 0 {
    probes_keep_step(bytes, size, n - 1)
    at = probe.given(start).after(n - 1).at
    prove bytes[at..].cut('\n').0 == start[at..].cut('\n').0
  }
}
