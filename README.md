# mailsplit

A library for C that splits old mailbox (mbox) files into messages, header fields, text and decoded
attachments. You push a file through it in chunks of any size, and it calls you with what it finds.
It marks each boundary that it doubts, and each attachment that may not be whole.

## Try it

```sh
stet release mailsplit.stet --lib c -o out
cc -O2 -iquote out hosts/c/importer.c out/mailsplit_rt.c out/libmailsplit.a -pthread -o out/importer
out/importer examples/applications.mbox out/applications
```

The [importer](hosts/c/importer.c) stores each message and part in that new folder, and prints
[this report](examples/applications.txt).

## Call it

This lists the attachments of the mailbox on standard input. Compile it like the importer.

```c
#include "mailsplit.h"
#include <stdio.h>

static void list(void *out, const mailsplit_Event *event) {
  if (event->kind != mailsplit_Event_content) return;

  const mailsplit_Content *c = &event->content;
  if (c->kind == mailsplit_Content_part_start && c->part_start.kind == mailsplit_PartKind_attachment)
    fprintf(out, "%.*s: ", (int)c->part_start.file_name.size, c->part_start.file_name.data);
  if (c->kind == mailsplit_Content_part_end && c->part_end.kind == mailsplit_PartKind_attachment)
    fputs(c->part_end.completeness == mailsplit_Completeness_complete ? "whole\n" : "INCOMPLETE\n", out);
}

int main(void) {
  mailsplit_Options options = mailsplit_default_options();
  mailsplit_Splitter splitter;
  mailsplit_Splitter_new(&options, &splitter);

  static uint8_t chunk[65536];
  for (size_t size; (size = fread(chunk, 1, sizeof chunk, stdin)) > 0;)
    mailsplit_Splitter_push(&splitter, (mailsplit_Bytes){chunk, size}, list, stdout);

  // This frees the splitter. To give up early, call mailsplit_drop_Splitter instead.
  mailsplit_Splitter_finish((mailsplit_SplitterTaken){&splitter}, list, stdout);
  return ferror(stdin);
}
```

| Event | What it gives |
|-|-|
| `message_start` | The separator's offset, sender and date, whether it's doubtful, and the evidence |
| `message_end` | The message's span, and what shows that it ends there |
| `debris_start`, `debris_end` | A stretch that's in no message |
| `source` | The exact bytes of the current message or debris |
| `doubt` | A From line that nearly started a message, and the evidence |
| `content` | For each nested part: its start, fields, text or decoded attachment, and end |

- An event lasts only until your function returns, and its strings have no zero byte after them.
  Don't use the splitter from inside that function.
- `source`, `doubt` and `content` each come in order, but how they interleave depends on your chunks.
- Text comes in its own charset. `mailsplit_to_utf8` converts it, from windows-1256 for example.
- out/mailsplit.h describes every type and option. A limit under 200 bytes, or a lack of memory, aborts
  the process unless you make the call in `mailsplit_TRY`.

## How it decides

| A From line | Result |
|-|-|
| It reads as a sentence | Never a split |
| It's dated, with a blank line before it and a header after it | A split |
| It's dated, with a header after it, just where a Content-Length ends | A split |
| It's dated and has a header, but a missing blank line, an older date or a wrong length tells against it | A doubtful split |
| It's inside a Content-Length that ends at a later separator or at the end of the file | No split, and a `doubt` |
| The same, but it's newer than the letter that would enclose it | A doubtful split |
| It has no date | A split only if its header has a field that people don't type |

Debris is whatever comes before the first message, and zeros, Ctrl-Z or byte order marks between messages.

On one core it reads about 1.3 GB a second of mail with attachments, or 100,000 short letters, in 2 MB
of memory. It holds more of the input while it checks a disputed length or a run of zeros, looking up to
64 MiB ahead by default, and a little for each level of nesting.

## What's proved

- The stage that cuts the input hands out every byte once, unchanged and in order, inside one message or
  one stretch of debris, whose span is just those bytes. Passing its results on to C is only tested.
- The scanner starts no message at a line that was read as a sentence, and words that end in `.`, `,`,
  `:`, `;`, `!` or `?` are always read as one. Telling other sentences from separators is only tested.
- Given the evidence, a split against a declared length is always doubtful, and so is a proper separator
  that a length overrules. Gathering the evidence is only tested.
- Given how a part ended, it's never called complete if it was cut off, is damaged or ends in doubt, and
  a sound part that reached its boundary always is. Finding out how it ended is only tested, by cutting
  messages at every byte.

Decoding, independence of chunk sizes, and the absence of hangs and panics are only tested: on generated
mailboxes, on mail that Python's library wrote, and on hostile inputs and a 5 GB one. Indexes and sums
are checked at run time. The library doesn't look inside files, so it can't tell that one was already cut
short when its boundary or length was written.
