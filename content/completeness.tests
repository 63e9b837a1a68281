fn judged(kind: PartKind, closure: Closure, encoding: mime.Encoding, size: Size) -> Completeness {
  judge(Facts { kind, closure, is_header_whole: true, encoding, size })
}

test judged {
  :attachment, :sealed, :identity, 0     => :complete
  :attachment, :blank_line, :base64, 3   => :complete
  :attachment, :blank_line, :base64, 0   => :unconfirmed
  :attachment, :blank_line, :identity, 3 => :unconfirmed
  :attachment, :doubtful, :base64, 3     => :unconfirmed
  :attachment, :cut_off, :base64, 3      => :cut_off
  :text, :blank_line, :identity, 0       => :complete
  :text, :doubtful, :identity, 3         => :unconfirmed
}
