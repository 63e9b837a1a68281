fn judged(kind: PartKind, closure: Closure, encoding: mime.Encoding, size: Size) -> Completeness {
  judge(Facts { kind, is_header_whole: true, encoding, size }, Outcome { closure })
}

test judged {
  :attachment, :sealed, :identity, 0    => :complete
  :attachment, :plausible, :base64, 4   => :complete
  :attachment, :plausible, :uuencode, 3 => :complete
  :attachment, :plausible, :base64, 57  => :unconfirmed
  :attachment, :plausible, :base64, 0   => :unconfirmed
  :attachment, :plausible, :identity, 3 => :unconfirmed
  :attachment, :doubtful, :base64, 4    => :unconfirmed
  :attachment, :cut_off, :base64, 3     => :cut_off
  :text, :plausible, :identity, 0       => :complete
  :text, :doubtful, :identity, 3        => :unconfirmed
}
