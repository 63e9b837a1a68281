part of scanner

proof fn line_stays(early: Window, late: Window, offset: Offset) {
  require continues(early, late)
  claim if line_at(early, offset) returns found {
    if line_at(late, offset) returns again { again == found }
  }
}

proof fn length_check_stays(scanner: Scanner, early: Window, late: Window, offset: Offset) {
  require continues(early, late)
  claim if scanner.check_length(early, offset) returns found {
    if scanner.check_length(late, offset) returns again { again == found }
  }
}

proof fn header_stays(scanner: Scanner, early: Window, late: Window, at: Offset) {
  spec limit = scanner.limits.max_header_bytes

  require early.start <= at <= early.start + early.held().size
  require early.ahead(at, limit) returns _, late.ahead(at, limit) returns _

  require continues(early, late)

  claim if header_probe.probe(early.ahead(at, limit)) returns found
      and (not found.ran_out or early.start + early.held().size >= at + limit) {
    if header_probe.probe(late.ahead(at, limit)) returns again { again == found }
  }

  if early.ahead(at, limit) returns start and late.ahead(at, limit) returns bytes {
    prove start == bytes[..start.size]
    header_probe.probe_ignores_more(bytes, start.size)
  }
}
