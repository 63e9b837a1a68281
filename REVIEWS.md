# Reviews

## 2027-01-08, at fe45918

I called the release build from C, through the importer and a throwaway caller, and found five bugs.

What I tried:
- Generated mailboxes of known files, cut at each byte, with mail appended, or overwritten with zeros. No
  `complete` file had wrong bytes, but the zeros found bug 1.
- About 470,000 random mailboxes, in chunks of several sizes and with skipping on and off. There was no panic,
  chunks changed nothing, and skipping moved no span.
- Malformed encodings and headers, odd separators, the years 1 to 9999, and Arabic names and charsets.
- About 30 large or hostile inputs, of up to 200 MB. None took over 4 seconds.

Below, `\n` is LF, and the results are the importer's.
- S is `From ali@pearl.example Mon Jan  3 10:00:00 2005\nMessage-ID: <1@x>\nFrom: ali@pearl.example\n`.
- K is S, `\nKeep\n\n`. It has 97 bytes.
- G is S, `X-Mozilla-Status: 0009\n\nGone\n\n`. It has 120 bytes.
- M is S, `Content-Type: multipart/mixed; boundary=b\n\n--b\n`, P, `--b--\n\n`. It has 230 bytes.
- P is `Content-Type: application/pdf; name=a.pdf\nContent-Transfer-Encoding: base64\n\nQUJDRA==\n`.

### Bugs, worst first

**1. A crash's zeros can make a letter or an attachment vanish with no warning.**
- Input: M, a second M whose first 64 bytes are zeros, K.
- Right: some warning, such as debris from 230. README.md calls zeros between messages debris, and much of the
  second letter is still there, with all of its a.pdf. With K in place of the first M there is a warning, since
  K's text is `unconfirmed`.
- Seen: one sure message from 0 to 460 that ends `blank_line`, with every part `complete`, and then K. There's
  no debris and no doubt. The second letter comes only as loose text, which the importer doesn't mention. A
  block of 4,096 zeros over the start of a longer letter does the same.
- It's as silent with M, M, K where the bytes from 80 to 294 are zeros: two letters come as one.
- So is M with 16 zeros in place of `--b\nContent-Type`. Its multipart is `complete`, and a.pdf is neither given
  nor marked as incomplete (rule 3).

**2. A live letter after a deleted one can be skipped with it, with no doubt.**
- Input: G, a K with a UTF-8 byte order mark just after its separator line, K. That's how a saved .eml file
  with such a mark is joined to a mailbox.
- Right: a message at 120, or at least the `doubt` at 120 that comes with the option off. The letter isn't marked
  as deleted (rule 9). NOTES.md says that a doubt is reported if "any header follows", and README.md tells the
  user to find such letters by the doubts in the debris.
- Seen: debris from 0 to 220, and no doubt. It looks like any deleted letter.
- The same happens with a blank line in place of the mark, or if the live letter's only fields are
  `X-Sender: a\nStatus: RO\n`.

**3. A uuencoded MIME attachment with a cut or a foreign line is `complete`, with invented bytes.**
- Input: M with ``x-uuencode\n\nbegin 644 a.pdf\nM0V%T\n`\nend\n`` in place of `base64\n\nQUJDRA==\n`.
  Its data line declares 45 bytes and has 3.
- Right: not `complete` (rules 3 and 5). The same lines pasted into a text are `unconfirmed`.
- Seen: `complete`, with `Cat` and 42 zeros.
- With `#0V%T\nCONFIDENTIAL\n` in place of `M0V%T\n` it's `complete` too, with `Cat` and 35 bytes of junk.

**4. A footer after unpadded base64 can be decoded into a `complete` file.**
- Input: M with `QUJD\n\nSent from my iPhone\n` in place of `QUJDRA==\n`.
- Right: just `ABC`, or not `complete` (rule 5). A footer after padding makes a file `unconfirmed`.
- Seen: `complete`, with `ABC` and 12 bytes of junk. It takes a file whose size is a multiple of 3, and a footer
  with no punctuation and a multiple of 4 letters.

**5. A live letter is skipped by the next letter's mark, if zeros begin in the middle of a header line.**
- Input: K, G, K, where the bytes from 80 to 161 are zeros.
- Right: the first letter is kept, since the mark isn't its own (rule 9). With the option off it's a message
  with an `unconfirmed` text.
- Seen: debris from 0 to 217, and no doubt. Little of the letter was left to lose, but nothing shows that it was
  ever there.

### For the owner to decide

I saw each of these. Most are named in README.md or NOTES.md, but each could hurt a user.

A letter is lost or joined to another, with no warning:
- M, `>`, M is one letter with one a.pdf.
- A separator in an unknown form is passed over if its header has only From, To, Date and Subject. Examples are
  `From - Fr Jan 07 10:00:00 2005` and `From bo@x 7 Jan 2005 10:00:00 +0400`. With a tab after `From`, it's
  passed over whatever the header. After M, such a letter is only loose text.
- S, `\nSee below.\n\n`, G, `Regards\n\n` is a live letter that quotes a deleted one's source. Its text is
  `complete` at `See below.`, and the rest of it is skipped.

A file is `complete` with the wrong bytes:
- A pasted file that lost whole lines, or whose text's base64 is damaged. In the second case the text is marked.
- A `binary` part with zeros in place of its bytes.
- A cut file whose Content-Length is filled by line endings, with exactly one left over.
- A cut unencoded file, followed by mail with an unknown separator and the same boundary.
- An unencoded file with a line `>From a`, if its writer didn't quote as `quoting` says.
- A part with no blank line after its header. `Content-Type: text/csv\na,b\nTotal: 3\n\nc,d` gives just `c,d`.

Less serious:
- A live letter inside a deleted letter's Content-Length is skipped with it. There is a doubt.
- A deleted letter's wrong length goes untold at the end of the file.
- A deleted letter is kept if `Subject: Letter From \n Dubai` comes before its mark.
- A text is `complete` though it ends with a pasted file's begin line, or with cut BinHex.
- A multipart whose boundary isn't ASCII gives no parts. It is marked `cut_off`.
- A file named `licence 12/2004.pdf` comes as `2004.pdf`.

## 2027-01-08, at 44e7cb7

The code is as it was at the last review, so its five bugs stand. I looked mostly at odd headers, field values and
the C interface, through the release build, and found four more. S, K, M and P are as above.

What I tried:
- Wrapped, repeated and malformed fields, in a letter's header, a part's and an attached message's. That found
  bugs 1 to 3.
- Encoded words, file names and about 30 charsets. That found bug 4.
- About 540,000 well-formed mailboxes built from known files, with nesting, four encodings, both line endings,
  lengths, and limits from 200 bytes to the largest. Every letter was found, every `complete` file was exact, and
  chunks changed nothing.
- Four threads with a splitter each, one splitter handed from thread to thread, a second splitter and `to_utf8`
  called from a callback, empty chunks, and dropping a splitter midway. The threads' event counts agreed, and
  memory stayed under 3 MB.
- About 40 hostile inputs of up to 120 MB, mostly huge headers and deep nesting. None took over 4 seconds.

### Bugs, worst first

NOTES.md allows a header to have "quoted separators, or values wrapped with no indent". Bugs 1 to 3 each have one
such line, and there's no doubt in any of them.

**1. If a header's last value is wrapped with no indent, the rest of it goes into a `complete` file.**
- Input: M with `base64\nContent-Description: Trade licence\ncopy\n\n` in place of `base64\n\n`.
- Right: a.pdf is `ABCD`, as it is when that field comes before Content-Transfer-Encoding. Or else it isn't
  `complete` (rule 5).
- Seen: `complete`, with 3 bytes of junk and then `ABCD`. In base64 it takes a multiple of 4 letters, but in an
  unencoded file any words will do.
- M with this part in place of P gives a `complete` file named `Trade`, with the bytes `licence.csv"\n\na,b`:
  `Content-Type: text/csv\nContent-Disposition: attachment; filename="Trade\nlicence.csv"\n\na,b\n`.
- M with `:\nbase64` in place of `: base64` gives a `complete` a.pdf with the bytes `base64\n\nQUJDRA==`.
- M with `:\nmultipart` in place of `: multipart` gives one `complete` text, and no a.pdf.

**2. A wrapped value that begins with two dashes ends the header, even outside any multipart.**
- Input: M with `Subject: Lease\n-- urgent\n` before its first Content-Type.
- Right: a.pdf is given, as it is with `- urgent`. Or else there's some warning.
- Seen: one `complete` text that begins `-- urgent\nContent-Type: multipart/mixed`. a.pdf is neither given nor
  marked as incomplete.
- M with `Content-Description: Lease\n-- signed\n` before Content-Transfer-Encoding gives a `complete` a.pdf with
  the bytes `-- signed\nContent-Transfer-Encoding: base64\n\nQUJDRA==` (rule 5). That line is no boundary.

**3. A quoted separator in mid-header is added to the value of the field before it.**
- Input: K with `>From bo@x Mon Jan  3 10:00:00 2005\n` after its Message-ID line, as in mail that was delivered
  twice.
- Right: the Message-ID is `<1@x>`, as it is when that line comes first in the header.
- Seen: it's `<1@x> From bo@x Mon Jan  3 10:00:00 2005`. A From or a Subject field is changed the same way.
- With that line and `To: ann@x\n` after M's first Content-Type, the boundary is changed and a.pdf isn't given. The
  multipart is then marked `cut_off`, though it's whole.

**4. An Arabic subject is garbled if its encoded word has unescaped bytes, and the letter names its charset.**
- Input: S, `Subject: =?windows-1256?Q?`, the bytes D1 CE D5 C9,
  `?=\nContent-Type: text/plain; charset=windows-1256\n\nHi\n\n`.
- Right: the subject is `رخصة`. Both charsets say so. It's what comes without the Content-Type line, and what comes
  for a file name that's written the same way.
- Seen: `ط±ط®طµط©`, whether the fallback is Windows-1252 or windows-1256.

### For the owner to decide

I saw each of these, and the last review lists none of them.

An attachment isn't given, with no warning:
- Parts after a closing boundary are only loose text, as when a script writes `--b--` after each part. M with P,
  `--b--\n--b\n`, P in place of P gives one file, and a `complete` multipart.
- A blank line between a boundary and its part's header makes that part a `complete` text.
- So does `Content-Type: multipart; boundary=b` for the whole letter, or a `Content-Type: text/plain` before the
  real one.

A file is `complete` with the wrong bytes:
- A letter that's attached unencoded as application/octet-stream, and has the same boundary as the letter around
  it, stops at its own first boundary.
- A part with `Content-Transfer-Encoding: 7bit` and then a second such field that says base64 is left undecoded.
- A file that Thunderbird detached (`X-Mozilla-Altered`) has its own name, and Thunderbird's note as its bytes. A
  message/external-body part likewise has the name of a file that was never sent.
- A pasted file's data line with one character added, such as a leading dot that SMTP doubled, is taken to have a
  checksum and decoded one place off. A line of 21 dashes before the closing is decoded as data.
- In a mailbox whose lines end in CR CR LF, an unencoded a.csv loses its name and gains CRs and a blank line.

Less serious:
- After 9 wrapped lines in a row, a Content-Length is given as a field but isn't weighed, so a wrong one goes untold
  (rule 4). A mark of deletion there isn't read either.
- A letter whose lines end in CR, after a separator that ends in LF, is all one field and an empty `complete` text.
  Its start is doubtful.
- The fallback charset isn't used for an encoded word that names no real one. `=?X-UNKNOWN?Q?=D1=CE=D5=C9?=` is
  `ÑÎÕÉ`, even if the fallback and the letter both say windows-1256.
- An unencoded UTF-8 subject that's cut in its last character is all read in the fallback charset.
- `to_utf8` doesn't know the Arabic charsets of DOS and the Mac: cp720, ibm864 and x-mac-arabic.
- A separator's time of `10:00:00 PM` is given as 10 in the morning, with no doubt.
