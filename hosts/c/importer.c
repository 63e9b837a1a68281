// Splits a mailbox into a new folder, and prints what it found. For the Nth stretch of the input:
//   N.mbox or N.debris   its exact bytes
//   N.fields             its decoded header fields, each after the number of its part
//   N.P.txt or N.P.bin   the text or the attachment that's its part P
// A letter that's marked as deleted is debris.
// A file that was pasted into a text is a part of its own, and the text stays in one file.
// A part's name ends in .incomplete unless all of it was there, and was written.
// README.md explains each line of the report.
#include "mailsplit.h"

#include <inttypes.h>
#include <stdio.h>
#include <stdlib.h>
#include <string.h>
#include <sys/stat.h>
#include <unistd.h>

#define NAMED(type, name) [mailsplit_##type##_##name] = #name

static const char *const endings[] = {
    NAMED(Ending, declared_length), NAMED(Ending, blank_line), NAMED(Ending, doubtful_boundary),
    NAMED(Ending, wrong_length),    NAMED(Ending, abrupt),
};

static const char *const verdicts[] = {
    NAMED(Completeness, complete),    NAMED(Completeness, cut_off),
    NAMED(Completeness, unconfirmed), NAMED(Completeness, damaged),
    NAMED(Completeness, fragment),    NAMED(Completeness, header_too_long),
};

static const char *const warnings[] = {
    [mailsplit_Warning_zeros] = "has ZEROS, so mail may be lost",
    [mailsplit_Warning_wrong_length] = "is a deleted letter that ends wrong_length",
};

// A text or an attachment that's being stored.
typedef struct {
  FILE *file;
  char name[64], draft_name[80];
} Body;

enum { NO_SPLIT = -1 };

typedef struct {
  long stretch_number, part_number;
  int64_t last_split;  // Where the last message or debris ended, or NO_SPLIT during the first.
  FILE *source, *fields;
  Body text, attachment;  // Both are open during a pasted file.
} Importer;

// ---- Files

static void check(bool succeeded, const char *what) {
  if (!succeeded) {
    perror(what);
    exit(1);
  }
}

static FILE *create(const char *name) {
  FILE *file = fopen(name, "wb");
  check(file != NULL, name);
  return file;
}

static FILE *create_for_stretch(const Importer *importer, const char *extension) {
  char name[64];
  snprintf(name, sizeof name, "%ld.%s", importer->stretch_number, extension);
  return create(name);
}

static void store(FILE *file, mailsplit_Bytes bytes) {
  check(fwrite(bytes.data, 1, bytes.size, file) == bytes.size, "write");
}

static void close_file(FILE *file) { check(!ferror(file) && fclose(file) == 0, "write"); }

// A sender chose this text, so it mustn't be able to start a line or an escape sequence.
static void print_text(FILE *file, mailsplit_Text text) {
  for (size_t at = 0; at < text.size; at++) {
    unsigned char byte = (unsigned char)text.data[at];
    putc(byte < ' ' || byte == 0x7F ? ' ' : byte, file);
  }
}

// ---- The parts of a message

// Returns NULL for a multipart or an attached message, which has no bytes of its own.
static Body *body_of(Importer *importer, mailsplit_PartKind kind) {
  if (kind == mailsplit_PartKind_text) return &importer->text;
  return kind == mailsplit_PartKind_attachment ? &importer->attachment : NULL;
}

static void start_part(Importer *importer, const mailsplit_Part *part) {
  importer->part_number++;
  Body *body = body_of(importer, part->kind);
  if (body == NULL) return;

  snprintf(body->name, sizeof body->name, "%ld.%ld.%s", importer->stretch_number,
           importer->part_number, part->kind == mailsplit_PartKind_text ? "txt" : "bin");
  snprintf(body->draft_name, sizeof body->draft_name, "%s.incomplete", body->name);
  body->file = create(body->draft_name);

  printf("  %s (", body->name);
  print_text(stdout, part->file_name.size > 0 ? part->file_name : part->content_type);
  printf(")\n");
}

static void end_part(Importer *importer, const mailsplit_PartEnd *end) {
  bool is_complete = end->completeness == mailsplit_Completeness_complete;
  Body *body = body_of(importer, end->kind);
  if (body == NULL) {
    if (!is_complete) printf("  parts may be missing: %s\n", verdicts[end->completeness]);
    return;
  }

  close_file(body->file);
  if (is_complete) {
    check(rename(body->draft_name, body->name) == 0, body->name);
  } else {
    printf("  %s is INCOMPLETE: %s\n", body->name, verdicts[end->completeness]);
  }
}

static void import_content(Importer *importer, const mailsplit_Content *content) {
  switch (content->kind) {
  case mailsplit_Content_part_start:
    start_part(importer, &content->part_start);
    break;
  case mailsplit_Content_field:
    fprintf(importer->fields, "%ld %.*s: ", importer->part_number, (int)content->field.name.size,
            content->field.name.data);
    print_text(importer->fields, content->field.value);
    putc('\n', importer->fields);
    break;
  case mailsplit_Content_text:
    store(importer->text.file, content->text);
    break;
  case mailsplit_Content_attachment:
    store(importer->attachment.file, content->attachment);
    break;
  case mailsplit_Content_loose_text:  // It's kept in the message's source.
    break;
  case mailsplit_Content_part_end:
    end_part(importer, &content->part_end);
    break;
  }
}

// ---- Messages and debris

static void start_message(Importer *importer, const mailsplit_FromLine *separator) {
  printf("%ld: message at %" PRId64 "%s\n", ++importer->stretch_number, separator->offset,
         separator->is_doubtful ? ", DOUBTFUL" : "");
  importer->part_number = 0;
  importer->source = create_for_stretch(importer, "mbox");
  importer->fields = create_for_stretch(importer, "fields");
}

static void end_message(Importer *importer, const mailsplit_MessageEnd *end) {
  printf("  ends at %" PRId64 ": %s\n", end->span.end, endings[end->ending]);
  importer->last_split = end->span.end;
  close_file(importer->source);
  close_file(importer->fields);
}

static void start_debris(Importer *importer, int64_t offset) {
  printf("%ld: debris at %" PRId64 "\n", ++importer->stretch_number, offset);
  importer->source = create_for_stretch(importer, "debris");
}

static void end_debris(Importer *importer, const mailsplit_Span *span) {
  printf("  ends at %" PRId64 "\n", span->end);
  importer->last_split = span->end;
  close_file(importer->source);
}

// A doubt is about one of two things, and only its place shows which:
// - "split": the mailbox was split at this deleted letter's separator, though there's evidence
//   against that. Debris can't be doubtful as a message can, so this comes as a doubt.
// - "not split": this From line may begin a letter, but was left inside a message or debris.
static void report_doubt(const Importer *importer, const mailsplit_FromLine *doubt) {
  bool was_split = doubt->offset == importer->last_split;
  printf("  %s at %" PRId64 ", DOUBTFUL\n", was_split ? "split" : "not split", doubt->offset);
}

static void import_event(void *context, const mailsplit_Event *event) {
  Importer *importer = context;
  switch (event->kind) {
  case mailsplit_Event_message_start:
    start_message(importer, &event->message_start);
    break;
  case mailsplit_Event_message_end:
    end_message(importer, &event->message_end);
    break;
  case mailsplit_Event_debris_start:
    start_debris(importer, event->debris_start);
    break;
  case mailsplit_Event_debris_end:
    end_debris(importer, &event->debris_end);
    break;
  case mailsplit_Event_source:
    store(importer->source, event->source);
    break;
  case mailsplit_Event_doubt:
    report_doubt(importer, &event->doubt);
    break;
  case mailsplit_Event_content:
    import_content(importer, &event->content);
    break;
  case mailsplit_Event_warning:
    printf("  %s\n", warnings[event->warning]);
    break;
  }
}

// ---- The command

// Returns false if the charset is unknown.
static bool make_splitter(const char *charset, mailsplit_Splitter *splitter) {
  mailsplit_Bytes name = {(const uint8_t *)charset, strlen(charset)};
  mailsplit_Options options = mailsplit_default_options();
  options.extract_pasted_files = true;
  options.skip_deleted = true;
  mailsplit_SplitterOrUnknownCharset made = mailsplit_Splitter_with_fallback(&options, name);
  if (made.kind != mailsplit_SplitterOrUnknownCharset_ok) return false;

  *splitter = made.ok;
  return true;
}

int main(int argc, char **argv) {
  if (argc != 3 && argc != 4) {
    fputs("usage: importer MAILBOX NEW-FOLDER [FALLBACK-CHARSET]\n", stderr);
    return 2;
  }

  const char *charset = argc == 4 ? argv[3] : "windows-1252";
  mailsplit_Splitter splitter;
  if (!make_splitter(charset, &splitter)) {
    fprintf(stderr, "%s: unknown charset\n", charset);
    return 2;
  }

  FILE *mailbox = fopen(argv[1], "rb");
  check(mailbox != NULL, argv[1]);
  check(mkdir(argv[2], 0700) == 0 && chdir(argv[2]) == 0, argv[2]);

  Importer importer = {.last_split = NO_SPLIT};
  static uint8_t chunk[1 << 16];
  for (size_t size; (size = fread(chunk, 1, sizeof chunk, mailbox)) > 0;) {
    mailsplit_Splitter_push(&splitter, (mailsplit_Bytes){chunk, size}, import_event, &importer);
  }

  check(!ferror(mailbox), argv[1]);
  mailsplit_Splitter_finish((mailsplit_SplitterTaken){&splitter}, import_event, &importer);
  fclose(mailbox);
  close_file(stdout);
}
