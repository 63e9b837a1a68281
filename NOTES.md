# Notes

## Rules that must always hold
1. Every byte of my mailbox is in exactly one message or one reported stretch of debris.
2. A sentence that merely begins with "From" never splits a letter. The known exception is a line that's
   [typed just as a separator is](README.md#a-sentence-doesnt-split-a-letter).
3. An attachment that's called complete has exactly the bytes that were sent. So an unfinished one is always
   marked as incomplete, a pasted one too. So is a MIME attachment whose own header says that it's kept
   elsewhere, or that has no blank line to show where its bytes begin. The known exceptions are
   [files with wrong bytes](README.md#complete-files-with-wrong-bytes), and
   [attachments that aren't found](README.md#mail-and-attachments-that-are-lost-with-no-warning).
4. I'm told when a separator line and a declared length disagree, whichever of them wins, and of every split
   that leaves a letter's multipart open, unless its declared length ends there. Skipping a letter hides no
   `doubt` and no ending of `wrong_length`. The known exceptions are
   [conflicts that go untold](README.md#conflicts-that-go-untold).
5. I'm told of every letter that has a zero byte in it, skipped or not. The known exception is one that
   [zeros have turned into debris](README.md#mail-and-attachments-that-are-lost-or-damaged-with-a-warning).
6. Only a letter whose own header marks it as deleted is skipped, and only if I asked for that. The known
   exceptions are live mail that's skipped with a deleted letter,
   [silently](README.md#mail-and-attachments-that-are-lost-with-no-warning) or
   [with a warning](README.md#mail-and-attachments-that-are-lost-or-damaged-with-a-warning).
7. Every line of a letter's text is either given to me unchanged and in order, or belongs to exactly one
   pasted file, unless the letter is skipped as deleted. The known exceptions are
   [a first paragraph that's taken for header, and the wrong `quoting`](README.md#complete-files-with-wrong-bytes).
8. The results don't depend on how I cut the file into chunks, though
   [the way that events interleave](README.md#call-it) does.

## Other rules

### Lines and lengths
- Lines end in LF or CR LF. A CR with no LF after it is one of its line's characters, even at the end of a
  text, so a file that has only CRs is all debris.
- A line of over 1,000 bytes, with its ending, is neither a separator nor a MIME boundary.
- A message's span runs from its separator through the blank line after it.
- A declared length may be followed by up to 8 bytes of line endings. One that ends between a CR and an LF
  leaves half a line ending, even if the other lines have no CR. A `Lines` field is ignored.
- A header may have up to 8 lines in a row that are quoted separators, or values wrapped with no indent.

### Separators
- A sender is one word, `Name <address>`, `"quoted"@host` or `name at host`, and a separator with any other is
  read as a sentence. A name has up to 6 words. If it has several and isn't quoted, none begins in lower case,
  apart from particles like "bin" and "van".
- A zone is a name in capitals, which counts as UTC, or an offset such as +0400, +04 or GMT+04:00.
- Two dates are in order or out of order only if they're over 26 hours apart, as zones can explain less. A step
  back in time isn't doubtful if there's been one already and no date since has gone forward at all, as in a
  newest-first export.
- A separator in mid-line is only a doubt if it has no full date, is indented or quoted, or comes after a space
  and has a sender that could be a word. It does split if a declared length ends there. A header gets one such
  doubt at most.
- In mid-line, `>From `, an address with no date, and the value of a field like X-Mailbox-Line are text.
- A multipart that's left open makes the next message doubtful even if debris comes between them.

### Parts
- A part is text if it's plain, HTML or enriched text, with no file name, and isn't declared to be an
  attachment.
- An attached message (message/rfc822 or message/global) is opened, unless it has a transfer encoding. Then
  it's one attachment.
- If a part's header ends in a bare LF, a CR before its boundary is one of its own bytes.
- A boundary that an outer multipart uses too is the inner one's.
- A multipart's or an attached message's completeness is about its own end, and not its parts'.
- A MIME attachment or an attached message is `unconfirmed` if one of its undecoded lines ends with a
  separator, even a quoted or a bare one, since other mail may have been appended to it. "From ", any
  words and a weekday, month and time count too. So a whole mailbox that was attached with no encoding
  is `unconfirmed`. In a header, that only counts from the first Content- field on.
- A text or a MIME attachment is `unconfirmed` if it has a zero byte in its header, or in its undecoded
  body unless its transfer encoding is `binary`. So is base64 that goes on after its padding.
- A pasted file is at best `unconfirmed` if its begin line's last zero byte has only data characters after
  it, since a crash may have overwritten its first lines (rule 3).

### Names and charsets
- Unencoded bytes that the fallback charset can't read either are read as Windows-1252. An empty
  fallback means UTF-8, as it does for `to_utf8`, so it reads nothing more.
- A part doesn't inherit a charset from the multipart around it.
- A pasted file's name is trimmed of ASCII whitespace, and is blank if that's all it has. Quotes around it
  are part of it.

### Marks of deletion
- A mark needs its line ending, and doesn't count if an indented line adds to its value. It may have spaces or
  tabs before its colon.
- A mark doesn't count if its line would be given as text, as in a body with no blank line before it. For
  that, a letter whose body begins with "From " or padding is taken to end with its last field.
- A mark doesn't count after a line that begins with padding or "From ", or ends with what may be an appended
  separator, since the fields from there on may be another letter's (rule 6).
