// Counts what's in a mailbox on standard input, which it pushes in chunks of the given size. It
// stores nothing, so it shows the library's own speed and memory. With --pasted, it extracts
// pasted files, and with --skip-deleted, it skips deleted letters.
#include "mailsplit.h"

#include <stdio.h>
#include <stdlib.h>
#include <string.h>
#include <sys/resource.h>

typedef struct {
  long long bytes, messages, debris, doubts, attached_bytes, incomplete;
} Counts;

static void count(void *context, const mailsplit_Event *event) {
  Counts *counts = context;
  counts->messages += event->kind == mailsplit_Event_message_end;
  counts->debris += event->kind == mailsplit_Event_debris_end;
  counts->doubts += event->kind == mailsplit_Event_doubt;
  if (event->kind == mailsplit_Event_message_start) counts->doubts += event->message_start.is_doubtful;
  if (event->kind == mailsplit_Event_source) counts->bytes += event->source.size;
  if (event->kind == mailsplit_Event_content && event->content.kind == mailsplit_Content_part_end) {
    const mailsplit_PartEnd *end = &event->content.part_end;
    counts->incomplete += end->completeness != mailsplit_Completeness_complete;
    if (end->kind == mailsplit_PartKind_attachment) counts->attached_bytes += end->size;
  }
}

int main(int argc, char **argv) {
  static uint8_t chunk[1 << 16];
  mailsplit_Options options = mailsplit_default_options();
  size_t chunk_size = argc >= 2 ? strtoul(argv[1], NULL, 10) : 0;
  for (int at = 2; at < argc; at++) {
    if (strcmp(argv[at], "--pasted") == 0) options.extract_pasted_files = true;
    else if (strcmp(argv[at], "--skip-deleted") == 0) options.skip_deleted = true;
    else chunk_size = 0;
  }

  if (chunk_size < 1 || chunk_size > sizeof chunk) {
    fputs("usage: count CHUNK-SIZE [--pasted] [--skip-deleted] < MAILBOX, with a size from 1 to 65536\n",
          stderr);
    return 2;
  }

  Counts counts = {0};
  mailsplit_Splitter splitter;
  mailsplit_Splitter_new(&options, &splitter);
  for (size_t size; (size = fread(chunk, 1, chunk_size, stdin)) > 0;) {
    mailsplit_Splitter_push(&splitter, (mailsplit_Bytes){chunk, size}, count, &counts);
  }
  mailsplit_Splitter_finish((mailsplit_SplitterTaken){&splitter}, count, &counts);

  struct rusage usage;
  if (ferror(stdin) || getrusage(RUSAGE_SELF, &usage) != 0) {
    perror("count");
    return 1;
  }

  printf("bytes=%lld messages=%lld debris=%lld doubts=%lld attached_bytes=%lld incomplete=%lld "
         "peak_mb=%ld\n",
         counts.bytes, counts.messages, counts.debris, counts.doubts, counts.attached_bytes,
         counts.incomplete, usage.ru_maxrss / 1024);
}
