# Notes

## Open questions
- Should an attached message (message/rfc822) with `X-Mozilla-Altered` be `unconfirmed` too? The ticket names
  only attachments, and keeps the other parts' verdicts, so today the field changes nothing for one.
- Should a skipped letter that ends `abrupt` be marked too? One with a wrong length and no blank line at its end
  has that ending, and not `wrong_length`, so today it gets no warning.
- Are all of today's callers in C? I took them to be, as in SPEC.md. `warning` is a new kind of event, so they
  compile unchanged, but a caller in Stet whose `match` lists every kind needs one more arm.

## Rules that must always hold
1. Every byte of my mailbox is in exactly one message or one reported stretch of debris.
2. A sentence that merely begins with "From" never splits a letter.
3. An unfinished attachment is always marked as incomplete, a pasted one too.
4. When a separator line and a declared length disagree, I'm told, whichever of them wins.
5. An attachment that's called complete has exactly the bytes that were sent, where `quoting` matches
   the writer's. One exception is a pasted file that lost whole lines, which its text doesn't show. The other
   is a pasted file whose text's transfer encoding is damaged: its verdict stays its own, as the text is marked.
6. The results don't depend on how I cut the file into chunks.
7. I'm told of every split that leaves a letter's multipart open, unless its declared length ends there.
8. Every line of a letter's text is either given to me unchanged and in order, or belongs to exactly one
   pasted file, unless the letter is skipped as deleted.
9. Only a letter whose own header marks it as deleted is skipped, and only if I asked for that.
10. I'm told of every letter that has a zero byte in it, skipped or not.
11. Skipping a letter hides no `doubt` and no ending of `wrong_length`.
12. A MIME attachment isn't complete if its own header says that it's kept elsewhere, or no blank line shows
    where its bytes begin.

## Other rules
- A message's span runs from its separator through the blank line after it.
- A declared length may be followed by up to 8 bytes of line endings. A `Lines` field is ignored.
- A length that ends between a CR and an LF leaves half a line ending, even if the other lines have no CR.
- A letter with a multipart open makes the next message doubtful even if debris comes between them, unless
  its declared length ends it. It doesn't change how the file's last letter ends.
- Two dates are in order or out of order only if they're over 26 hours apart, as zones can explain less.
- A step back in time isn't doubtful if there's been one already and no date since has gone forward at
  all, as in a newest-first export.
- A sender is one word, `Name <address>`, `"quoted"@host` or `name at host`. A separator with any other
  is read as a sentence.
- A name has up to 6 words. If it has several and isn't quoted, none begins in lower case, apart from
  particles like "bin" and "van". After the date there may only be "remote from" and one word.
- A zone is a name in capitals, which counts as UTC, or an offset such as +0400, +04 or GMT+04:00.
- A separator in mid-line starts a doubtful message if it's dated and a mail program's header follows.
- One in mid-line is only a doubt if it has no full date, is indented or quoted, or comes after a space
  and has a sender that could be a word. It does split if a declared length ends there. A header gets
  one such doubt at most.
- In mid-line, `>From `, an address with no date, and the value of a field like X-Mailbox-Line are text.
- A header may have up to 8 lines in a row that are quoted separators, or values wrapped with no indent.
- Lines end in LF or CR LF. A file that has only CRs is all debris.
- A line of over 1,000 bytes is neither a separator nor a MIME boundary.
- A multipart whose boundary has bytes outside ASCII, or is written as an encoded word, may be `cut_off`,
  with its parts as loose text. Its boundaries then aren't seen, so it doesn't count as open.
- If a part's header ends in a bare LF, a CR before its boundary is one of its own bytes.
- A part is text if it's plain, HTML or enriched text, with no file name, and isn't declared to be an
  attachment.
- An attached message is opened, unless it has a transfer encoding. Then it's one attachment.
- A MIME attachment or an attached message is `unconfirmed` if one of its undecoded lines ends with a
  separator, even a quoted or a bare one, since other mail may have been appended to it. "From ", any
  words and a weekday, month and time count too. So a whole mailbox that was attached with no encoding
  is `unconfirmed`. In a header, that only counts from the first Content- field on.
- A text or a MIME attachment is `unconfirmed` if it has a zero byte in its header, or in its undecoded
  body unless its transfer encoding is `binary`. So is base64 that goes on after its padding.
- A boundary that an outer multipart uses too is the inner one's, but an attachment before it has to
  show its own end, by base64's padding or uuencode's `end` line.
- A multipart's or an attached message's completeness is about its own end, and not its parts'.
- Unencoded bytes that the fallback charset can't read either are read as Windows-1252. An empty
  fallback means UTF-8, as it does for `to_utf8`, so it reads nothing more.
- A part doesn't inherit a charset from the multipart around it.
- A pasted file's name is trimmed of ASCII whitespace, and is blank if that's all it has. Quotes around it
  are part of it.
- A CR with no LF after it is one of its line's characters, even at the end of a text.
- A pasted file is at best `unconfirmed` if its begin line's last zero byte has only data characters after
  it, since a crash may have overwritten its first lines (rule 5).
- A mark of deletion needs its line ending, and doesn't count if an indented line adds to its value. It may
  have spaces or tabs before its colon.
- A mark doesn't count if its line would be given as text, as in a body with no blank line before it. For
  that, a letter whose body begins with "From " or padding is taken to end with its last field.
- Nor does it after a line that begins with padding or "From ", or ends with what may be an appended
  separator, since the fields from there on may be another letter's (rule 9).
- A skipped letter's own separator is a `doubt` if it's against a declared length or leaves a multipart open
  (rules 4 and 7).
- Skipping a letter changes nothing about the others. The next is still doubtful if it left a multipart open.
