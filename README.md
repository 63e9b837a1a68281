# mailsplit

mailsplit is a library for C that splits old mailbox (mbox) files into messages, header fields, text and decoded
attachments. It's for anyone who has to import years of exported mail and know what may be missing. It was written
for a Dubai free zone, whose license applications sit in mailboxes that several mail programs wrote.

Such a file is hard to split. Each message begins with a separator, which is a line like
`From ann@example.ae Mon Jan  3 10:00:00 2005`, but an ordinary sentence can begin with "From" too. Some programs
also declare each message's length, and that's sometimes wrong. Crashes leave mail cut short or overwritten. So the
library weighs the evidence at each From line. It marks each split that it doubts, and each attachment that may not
be whole. You push a file through it in chunks of any size, and it calls you with what it finds.

## Import a mailbox

The [importer](hosts/c/importer.c) is a small C program that splits a mailbox into a new folder. With `stet` and a C
compiler installed, run these commands in this folder. The first takes a few minutes, since it proves and tests the
library before it builds it.

```sh
stet release mailsplit.stet --lib c -o out
cc -O2 -iquote out hosts/c/importer.c out/mailsplit_rt.c out/libmailsplit.a -pthread -o out/importer
out/importer examples/applications.mbox out/applications
```

The last command prints this report:

```text
1: debris at 0
  ends at 30
2: message at 30
  2.2.txt (text/plain)
  2.3.bin (shareholders.csv)
  ends at 389: blank_line
3: message at 389
  not split at 546, DOUBTFUL
  3.1.txt (text/plain)
  ends at 674: declared_length
4: message at 674
  4.1.bin (lease.pdf)
  4.1.bin is INCOMPLETE: cut_off
  ends at 859: abrupt
5: message at 859, DOUBTFUL
  5.1.txt (text/plain)
  ends at 976: blank_line
```

The folder mustn't exist yet. An optional third argument, such as `windows-1256`, is the fallback charset for subjects
and file names that don't say what theirs is. If that charset is unknown, the importer says so, makes no folder and
exits with 2.

### Reading the report

The report numbers each stretch of the mailbox, and says at which bytes it starts and ends. A stretch is either a
message or debris, which is bytes that are in no message. The importer counts a deleted letter as debris too.

In the example, the first 30 bytes are the end of a lost message. Message 2 is whole, with a text and a file.
Message 3 quotes an older letter at byte 546, which wasn't split off because it's inside the declared length.
Message 4 stops in the middle of lease.pdf, and so the start of message 5 is doubtful. Check by hand wherever you see
a word in capitals, or `parts may be missing` or `wrong_length`.

| Line | What it means |
|-|-|
| `message at 859, DOUBTFUL` | A message starts here, but some evidence is against that. It may belong to the one before. |
| `not split at 546, DOUBTFUL` | This From line was left where it is, but it may begin another letter. |
| `split at 127, DOUBTFUL` | A deleted letter starts here, though a length or an open multipart is against that. |
| `2.3.bin (shareholders.csv)` | Part 3 of message 2 was stored in this file. Its own name follows, or else its type. |
| `4.1.bin is INCOMPLETE: cut_off` | This part may not be whole, so it was stored as 4.1.bin.incomplete. |
| `parts may be missing: cut_off` | A multipart or an attached message may not be whole. |
| `has ZEROS, so mail may be lost` | This letter has zero bytes, which a crash may have left in place of other mail. |
| `is a deleted letter that ends wrong_length` | Its declared length is wrong, so it may be cut short or joined to another. |
| `ends at 389: blank_line` | The message ends just before this byte, and the last word says what shows that. |

| Ending | What it means |
|-|-|
| `declared_length` | The message's Content-Length ends here. |
| `blank_line` | It ends with a blank line, and a sure separator or the end of the file follows. |
| `doubtful_boundary` | It seems to end here, but a doubtful separator or debris follows. |
| `wrong_length` | It ends with a blank line, but its Content-Length says otherwise. |
| `abrupt` | Neither a length nor a blank line shows its end. |

| Verdict | What it means |
|-|-|
| `complete` | Something shows that the part is whole. The report doesn't print this one. |
| `cut_off` | The boundary or the blank line that should end it never came. |
| `unconfirmed` | It may be whole, but nothing shows that. |
| `damaged` | Its transfer encoding is unknown, is invalid or stops halfway. |
| `fragment` | It's one piece of a message that was sent in several. |
| `header_too_long` | Its header is over the limit, so it may have been misread. |

For stretch 2, the folder has its exact bytes in 2.mbox, or in 2.debris if it's debris. A message's decoded header
fields are in 2.fields, and its texts and attachments are in files like 2.2.txt and 2.3.bin. A text stays in its own
charset.

## What you can rely on

The library is written in Stet, whose compiler proves rules for every input. These are the main ones:

- Every byte of the mailbox is reported once, unchanged, in one message or one stretch of debris.
- A letter is only split at a line that has a separator's form, and so not at an ordinary sentence.
- A split is marked if a declared length was found to be against it, or a multipart was found to be left open.
- An attachment is only called complete if something was found that shows its end, such as its boundary.
- You're warned of every letter that has a zero byte.
- A letter is only skipped if you asked for that, and a mark of deletion comes before its first blank line.

Finding the evidence is only tested. That means recognizing real separators, and reading dates, lengths and headers.
Decoding and charsets are only tested too. So is the rule that your chunks don't change the results, and that no
input makes the library hang or abort.

Nothing proves that every letter is found, or that a complete file is undamaged in its middle. [Limits](#limits)
lists the known cases where that fails, and [What's proved](#whats-proved) gives each rule exactly.

## Call it

This program lists the attachments of the mailbox on standard input. Compile it like the importer.

```c
#include "mailsplit.h"
#include <stdio.h>

static void list(void *out, const mailsplit_Event *event) {
  if (event->kind != mailsplit_Event_content) return;

  const mailsplit_Content *c = &event->content;
  if (c->kind == mailsplit_Content_part_start && c->part_start.kind == mailsplit_PartKind_attachment)
    fprintf(out, "%.*s: ", (int)c->part_start.file_name.size, c->part_start.file_name.data);
  if (c->kind == mailsplit_Content_part_end && c->part_end.kind == mailsplit_PartKind_attachment)
    fputs(c->part_end.completeness == mailsplit_Completeness_complete ? "whole\n" : "INCOMPLETE\n", out);
}

int main(void) {
  mailsplit_Options options = mailsplit_default_options();
  mailsplit_Splitter splitter;
  mailsplit_Splitter_new(&options, &splitter);

  static uint8_t chunk[65536];
  for (size_t size; (size = fread(chunk, 1, sizeof chunk, stdin)) > 0;)
    mailsplit_Splitter_push(&splitter, (mailsplit_Bytes){chunk, size}, list, stdout);

  // This frees the splitter. To give up early, call mailsplit_drop_Splitter instead.
  mailsplit_Splitter_finish((mailsplit_SplitterTaken){&splitter}, list, stdout);
  return ferror(stdin);
}
```

| Event | What it gives |
|-|-|
| `message_start` | The separator's offset, sender and date, whether it's doubtful, and the evidence |
| `message_end` | The message's span, and what shows that it ends there |
| `debris_start`, `debris_end` | A stretch that's in no message, or a skipped letter |
| `source` | The exact bytes of the current message or debris |
| `doubt` | A From line that nearly started a message, or is a skipped letter's disputed start, and the evidence |
| `content` | For each nested part: its start, fields, text or decoded attachment, and end |
| `warning` | Just before a letter ends: `zeros` if it has a zero byte, or a skipped letter's `wrong_length` |

- An event lasts only until your function returns, and its strings have no zero byte after them.
  Don't use the splitter from inside that function.
- `source`, `doubt` and `content` each come in order, but how they interleave depends on your chunks.
- Text comes in its own charset. `mailsplit_to_utf8` converts it, from windows-1256 for example.
- A field's or a file name's unencoded bytes are read as UTF-8, or else in the charset that the same header
  names, or else in the fallback charset. That's Windows-1252, unless you make the splitter with
  `mailsplit_Splitter_with_fallback(&options, charset)`, as the importer does. It returns a failure, and no
  splitter, for a charset that `to_utf8` doesn't know.
- Set `options.extract_pasted_files` to get [pasted files](#pasted-files) as attachments. It's off by
  default, since a text part may then have parts inside it.
- Set `options.skip_deleted` to get [deleted letters](#deleted-letters) as debris. It's off by default.
- out/mailsplit.h describes every type and option. A limit under 200 bytes, or a lack of memory, aborts
  the process unless you make the call in `mailsplit_TRY`.

## How it decides

This table gives what becomes of a line that has "From " in it. A "mail program's header" is one with a field that
people don't type, such as Message-ID.

| A From line | Result |
|-|-|
| It reads as a sentence | Never a split, but a `doubt` if a mail program's header follows |
| The same, but it begins its line and ends with a weekday, month and time | A `doubt` if several known fields follow, even ones that people type |
| It's dated, with a blank line before it and a header after it | A split |
| It's dated, with a header after it, just where a Content-Length ends | A split |
| It's dated and has a header, but a missing blank line, an older date or a wrong length tells against it | A doubtful split |
| It would be a split, but the letter before it has a multipart open, and no Content-Length ends there | A doubtful split |
| It's inside a Content-Length that ends at a later separator or at the end of the file | No split, and a `doubt` |
| The same, but it's newer than the letter that would enclose it | A doubtful split |
| It has no date | A split only if its header has a field that people don't type |
| It's in mid-line, with a mail program's header after it | A doubtful split, or a `doubt` if it may be quoted or has no date |

In a separator's date, a year from 100 to 199, with or without "19" before it, is 1900 plus that number.
Second 60 counts as 59.

A multipart is open once one of its boundaries has come, until its closing boundary or an outer one ends it.
So an attached message with its own unquoted separator is split off, with a doubt, and takes the rest of
the letter with it as text.

An unencoded or quoted-printable attachment that only a Content-Length ends is `unconfirmed`, unless exactly
one whole line ending, LF or CR LF, lies between the declared end and its message's end.

An attachment is at best `unconfirmed` if its own header has an `X-Mozilla-Altered` field, with any value, or its
type is message/external-body. Its bytes are then only a note, as when Thunderbird has detached the file. The
field's name and the type may be in any case.

A text or a MIME attachment is at best `unconfirmed` if it has a body and no blank line ended its header, since
the body may begin with the rest of a wrapped value. A pasted file keeps its own verdict.

Debris is whatever comes before the first message, and zeros, Ctrl-Z or byte order marks between messages.
A skipped letter is debris too.

A crash's zeros can overwrite a letter's start, which joins it to the letter before. So a letter with a zero byte
anywhere in its span, even in a `binary` part, gets the warning `zeros`, whether it's skipped or not. The importer
prints `ZEROS` under it. That changes no span, ending or verdict, and zeros between letters get no warning.

On one core it reads about 1.3 GB a second of mail with attachments, or 100,000 short letters, in 2 MB
of memory. It holds more of the input while it checks a disputed length or a run of zeros, looking up to
64 MiB ahead by default, and a little for each level of nesting.

## Pasted files

With `extract_pasted_files`, each plain text part is searched for uuencode, after unquoting and transfer
decoding. HTML, enriched text, attachments and loose text aren't. A line ends in LF or CR LF, or with the text.

| Line | What it is |
|-|-|
| Begin line | `begin`, a space, 3 or 4 octal digits, a space and a name, in at most 1,000 bytes with its ending |
| Data line | Characters from space to backtick: a count of 1 to 45 bytes, four for each three bytes, and perhaps one that's ignored |
| Short line | A data line with too few characters. It counts only if it begins with `M` or a closing follows, and is filled out with spaces |
| Closing | `end`, perhaps after one line that's a backtick, a space or empty |

A file starts at a begin line that a data line or a closing follows, and takes every data line after it. With
a closing it's `complete`, or `unconfirmed` if it had a short line or zeros may hide its first lines. Any other
line, or the text's end, leaves it `cut_off`. How its text or its message ends makes no difference.

It comes as an application/octet-stream attachment with no charset or fields, one level deeper than its text,
between the text before it and the text after. Its name is read as one in the text's own header would be. The
text loses just the file's lines and keeps its verdict, and its size counts what's left.

Files are decoded at 300 to 500 MB a second, in the same 2 MB. The search adds 5 to 15% to the time for mail
that's all plain text.

## Deleted letters

Netscape, Thunderbird and Pine leave a deleted letter in the mailbox, and mark it. With `skip_deleted`, a
letter is skipped if a whole line of its own header, within the header limit, is either of these fields:

| Field | Its value |
|-|-|
| `X-Mozilla-Status` | Exactly four hexadecimal digits, in either case, with the bit 0008 set |
| `X-Status` | Only the capitals A, D, F and T, with a D among them |

The name may be in any case, and spaces or tabs around the value don't count. Nor does a mark in the body, in
a part's header or in an attached message's. **Other programs' marks aren't read.**

A skipped letter is one stretch of debris, with the span that it would have had as a message, and isn't joined
with its neighbors. It gives its `source` and no `content`. The other letters come just as they would have.
You still get a `doubt` in its debris for:

- its own separator, if that's against a declared length or leaves a multipart open
- each From line inside it that's a `doubt` with skipping off, since a live letter may begin there

If it would have ended `wrong_length`, you get a `warning` of that name, which the importer prints under its debris.

Looking for marks adds up to 5% to the time for short letters. A skipped letter is still read, to see whether
it leaves a multipart open, so it takes about as long as any other, in the same 2 MB.

## Limits

These are the known ways in which damaged or unusual mail gets a wrong answer, with the worst first. Every byte
is still in some stretch's `source`, so you can recover by hand what the library missed.

### Complete files with wrong bytes

- A uuencoded MIME attachment with a short line is filled out with zeros. A foreign line in it, such as
  `CONFIDENTIAL`, may be decoded as data.
- Words after unpadded base64, such as `Sent from my iPhone`, are decoded into the file if they happen to be valid
  base64.
- A pasted file that lost whole lines isn't noticed. A line that gained a character, such as a doubled leading dot,
  is decoded one place off, and a line of 21 dashes is decoded as data.
- A pasted file keeps its own verdict if its text's transfer encoding is damaged. Only the text's verdict may show
  that.
- A body with no blank line before it loses its first paragraph to the header, if that paragraph ends in something
  like a field, such as `Total: 3`. This happens to texts too.
- If a part has two Content-Transfer-Encoding fields, the first is believed, so its file may be left undecoded.
- A mailbox doesn't say how its From lines were quoted. The default is mboxrd, which takes one ">" from ">From ",
  ">>From " and so on. Set `quoting` to match the writer's, or such lines may come out wrong in texts and in
  unencoded attachments.
- Zeros that a crash put in a `binary` part don't change its verdict. Only its letter's warning shows them.
- A length that a cut file fills by chance, as with line endings, is believed if one line ending comes after it.
- A cut unencoded file takes in the start of any mail that was appended to it, and is `complete` if that mail
  has the same boundary. That needs a separator that reads as a sentence, and doesn't end with a weekday, month
  and time in English.
- A letter that's attached unencoded as application/octet-stream stops at its own first boundary, if the letter
  around it uses the same one.
- The library doesn't look inside files, so it can't tell that one was already cut short when its boundary or
  length was written.

### Mail and attachments that are lost with no warning

- A letter joins the one before it if its separator is in an unknown form, such as `From - Fr Jan 07 10:00:00 2005`
  or `From bo@x 7 Jan 2005 10:00:00 +0400`, and its header has only fields like From, To, Date and Subject. With
  a tab after `From`, it does so whatever its header. If the letter before it is skipped, so is this one.
- Mail that was appended after a lone ">" joins the letter before it too, since that's how quoting looks.
- If a live letter quotes a deleted one's source, with its separator, the rest of the live letter is skipped.
- A part is only loose text if its boundary is damaged, or if it comes after a closing boundary, as when a script
  writes one after each part. The importer doesn't mention loose text.
- A part comes as a `complete` text if there's a blank line between its boundary and its header. So does a whole
  letter whose type is `multipart` with no subtype, or that has a `Content-Type: text/plain` before the real one.
- A pasted file stays in its text if `extract_pasted_files` is off, or if it's cut before it has a data line.
  Sun's format and BinHex aren't opened either. The text can then be `complete` though the file is cut short.

### Mail and attachments that are lost or damaged, with a warning

- Zeros over a separator join two letters, and zeros over a boundary hide an attachment. If they join a live
  letter's header to a deleted one's, the live letter is skipped. The only sign may be the warning `zeros`, and
  what they leave of a letter gets no warning if it comes as ordinary debris.
- A skipped letter takes with it any mail that wasn't split off from it, such as an older letter inside its
  declared length, or one with a byte order mark or a blank line after its separator. Look at the doubts and
  warnings in its debris.
- A header ends too soon if its last value is wrapped with no indent, or if a wrapped line begins with `--`. The
  rest goes into the body, so a file may begin with junk or not be decoded, or a letter's attachments may come as
  one text. That part is at best `unconfirmed`.
- A multipart may be `cut_off`, with its parts as loose text, if its boundary has bytes outside ASCII or is written
  as an encoded word. So may one whose Content-Type has a quoted separator after it.
- If lines end in CR CR LF, a file may lose its name and gain line endings, and is marked as incomplete. If they
  end in CR after a separator that ends in LF, the letter is doubtful, and comes as one field and an empty text.
- A pasted file that was sent over several letters isn't joined, so its first piece is `cut_off`.

### Conflicts that go untold

- After 9 wrapped lines in a row, a header's Content-Length is given as a field but isn't weighed.
- Of a skipped letter's endings, only `wrong_length` is reported. One with no blank line at its end is `abrupt`
  even if its length is wrong, so that goes untold if padding or the file's end comes next.
- A multipart whose boundary was missed doesn't count as open, so the split after it may be sure.

### Wrong fields, names and dates

- A quoted separator in the middle of a header is added to the value of the field before it.
- A subject is garbled if its encoded word has unescaped bytes, such as Arabic, and the letter names its charset.
- An encoded word in a charset like `X-UNKNOWN` is read as Windows-1252, and not in the fallback charset.
- An unencoded UTF-8 subject that's cut in its last character is all read as if it weren't UTF-8.
- `to_utf8` doesn't know the Arabic charsets of DOS and the Mac: cp720, ibm864 and x-mac-arabic.
- A slash in a file name is taken for a folder's, so `licence 12/2004.pdf` comes as `2004.pdf`.
- A separator's time of `10:00:00 PM` is given as 10 in the morning.

### Too much caution

- An attachment that's the whole body of its message is `unconfirmed`, though it's usually whole, unless a
  Content-Length, base64's padding or uuencode's `end` line shows its end. A false alarm is better than a missed one.
- A deleted letter is kept if its header is too damaged to show that the mark is its own. That includes a mark after
  9 wrapped lines in a row, or after a line that ends in "From ", as a folded subject may.
  [NOTES.md](NOTES.md#marks-of-deletion) has the cases.

## What's proved

This is the detail behind [What you can rely on](#what-you-can-rely-on). Each rule holds for calls that return. That
no call hangs or panics is only tested, on generated mailboxes, on mail that Python's library wrote, and on hostile
inputs and a 5 GB one. Indexes and sums are checked at run time. The last step that hands `content` events to your
function is only tested too, and so is the generated glue between Stet and C.

### Every byte has one owner

**Proved:** `push` and `finish` report each byte once, unchanged and in order, inside one message or one stretch of
debris, whose span is just those bytes. After `finish`, none is left.

That doesn't say that every letter or attachment is found. A letter can become part of the one before it, and an
attachment can become loose text, [with no warning](#mail-and-attachments-that-are-lost-with-no-warning).

### A sentence doesn't split a letter

**Proved:** A message or a skipped letter starts only at "From ". The rest of that line doesn't end in `.`, `,`, `:`,
`;`, `!` or `?`. It's one of these, perhaps with "remote from" and one word after it:

- It's nothing, "-", "MAILER-DAEMON" or one word with an "@" in it.
- It's a sender, and then a date of 5 to 7 words. The sender is at most one word, "name at host", or up to six
  words and an address in angle brackets or with a quoted part. The date's fourth or fifth word has a colon, and
  from the fourth on none begins in lower case.

A line that a person types in exactly that form, with a header after it, can split the letter.

**Only tested:** The date names a real day, a name isn't a few words of prose, and real separators are accepted.

### Disagreements are marked

**Proved,** of the evidence that was gathered about a From line:

- A split against a declared length is doubtful. So is one that leaves a multipart open, and its evidence says so,
  unless the letter ended by its declared length. If either starts a skipped letter, you get a `doubt` instead.
- If a length overrules a dated separator with a mail program's header, a doubt is raised.
- A separator at the start of a line, with several known fields after it, is judged to be a split or a doubt.
  So is any From line there that ends with a weekday, month and time like "Mon Jan 3 10:00". One with another
  kind of date may pass as text, unless its header is a mail program's.

**Only tested:** The evidence is gathered correctly, including which multiparts are open and how a letter ends. A
line that's judged to be a doubt then raises one.

### You're told of every letter that has a zero byte

**Proved:** A message or a skipped letter gets the warning `zeros` by its end just if its `source` has one. Other
debris never does, even if it's what zeros left of a letter.

### An unfinished MIME attachment isn't complete

**Proved:** Every part that's open when its message ends gets a verdict. An attachment is `complete` only if its
decoder found no fault, no separator or damage was seen inside it, and it wasn't found to be kept elsewhere. One of
these also has to show its end:

- A boundary of its own multipart ends it. If an outer multipart could have written that line, the attachment also
  has to show its own end, by being uuencode, or base64 of a size that needs padding.
- It's the whole body of a message that ends at its exact declared length. Unless it's base64 or uuencode, just one
  whole line ending has to come after that length.
- It's the whole body of a message whose end isn't doubted, and it shows its own end, as above.

A text or a MIME attachment that has any undecoded bytes is `complete` only if the lines that were read as its own
header end with a blank one.

So the proof is about where an attachment begins and ends, and not about damage in its middle. The decoders
[miss some of that](#complete-files-with-wrong-bytes).

**Only tested,** by cutting messages at every byte, declaring every length, appending other mail and overwriting
them with zeros:

- The boundary, the encoding, the length and any sign that a file is kept elsewhere are read from its header.
- The decoders notice a missing padding or `end` line.
- A separator inside a part is seen, and so are zeros, and base64 that goes on after its padding.
- A message's parts are told correctly how it ended.
- A whole attachment is called complete.

### An attachment is decoded from exactly its bytes in the mailbox

**Proved:** In whatever chunks it came, all of a message is read, apart from its separator and at most 8 bytes of
line endings at its end. Each quoted From line loses one ">" by the `quoting` that you chose, and nothing else
changes. That undoes mboxrd's quoting exactly. A part's decoder then gets just the bytes from its header's end to the
line ending before its boundary, or to the message's end.

**Only tested:** A header's end is found, the bytes are decoded correctly, and fields and file names are read in
their charsets.

### A pasted file takes only its own lines, and isn't complete if it's unfinished

**Proved:** Every decoded byte of a text that's searched is either given as text, unchanged and in order, or taken by
the one file that's open. A file takes only whole lines: one that begins with "begin ", lines of data characters, and
a closing. When the text ends, no byte is held back. Each file gets its verdict before its text does, and that's
`complete` only if it took a whole closing and no short line.

**Only tested,** against a slow model and Python's uuencode: The right parts are searched, and just the right lines
start a file and go into it. Its bytes, name and size are right, and so are the text's size and the doubt about zeros.

### Only a marked letter is skipped, and no doubt or wrong length is hidden

**Proved:** Skipping a letter takes the option, and a whole line that's one of the two marks, after the letter's
separator and before its first blank line. Each `doubt` that's raised as the mailbox is cut is passed to you, even in
a skipped letter. Such a letter gets the warning `wrong_length` just if that's the ending that was found for it.

A live letter that wasn't split off from a marked one is skipped with it, and not always with a doubt.

**Only tested,** with the option on and off:

- The mark is within the header limit and is the letter's own, though zeros that join two headers can defeat this.
- A marked letter with a well-formed header is skipped, and gives no content.
- The same doubts and endings are found as with skipping off, and nothing else changes.

### Your chunks don't matter

**Proved:** They don't matter to four steps: unquoting, gathering the evidence about a From line, finding the next
MIME boundary, and telling a pasted file's next line from text.

**Only tested,** with generated mailboxes and with a chunk that ends at each byte: They don't matter to the whole
result.

## Working on it

[SPEC.md](SPEC.md) is the owner's brief, and [NOTES.md](NOTES.md) has the rules that it and this page leave out. A
change has to pass `stet prove --thorough` and `stet test --thorough --scripts`.

| Where | What it does |
|-|-|
| mailsplit.stet | It has the library's interface. |
| split/ | It weighs each From line, and cuts the input into messages and debris. |
| reporter.stet | It follows each letter from its start to its end, and skips those that deletion.stet finds marked. |
| content/ | It reads a letter's headers and parts, decodes them and gives each a verdict. |
| ledger.stet | It says, for the proofs, what a caller may be told next. |
| tests/ | It has the tests of the whole library, in one file for each rule. A module's own tests are beside it. |
| hosts/c/ | It has the callers in C and their tests, which test/hosts.sh runs. |
