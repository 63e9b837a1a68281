// Tests the library as C sees it.
#include "mailsplit.h"

#include <assert.h>
#include <string.h>

static const char mailbox[] =
    "junk\n\n"
    "From ann@example.ae Mon Jan  3 10:00:00 2005\n"
    "To: licensing@example.ae\nSubject: Renewal\n\n"
    "From March we'll need a larger office.\n"
    "From bo@example.ae Fri Jan  7 10:00:00 2005\n"
    "Content-Type: application/pdf; name=lease.pdf\nContent-Transfer-Encoding: base64\n\n"
    "JVBERi0x";

typedef struct {
  char source[sizeof mailbox];
  size_t source_size;
  char attachment[16];
  int messages, doubtful, debris, cut_off_attachments;
  mailsplit_Moment last_date;
} Seen;

static void see_content(Seen *seen, const mailsplit_Content *content) {
  if (content->kind == mailsplit_Content_attachment) {
    assert(strlen(seen->attachment) + content->attachment.size < sizeof seen->attachment);
    strncat(seen->attachment, (const char *)content->attachment.data, content->attachment.size);
  } else if (content->kind == mailsplit_Content_part_end) {
    seen->cut_off_attachments += content->part_end.kind == mailsplit_PartKind_attachment &&
                                 content->part_end.completeness == mailsplit_Completeness_cut_off;
  }
}

static void see(void *context, const mailsplit_Event *event) {
  Seen *seen = context;
  switch (event->kind) {
  case mailsplit_Event_message_start:
    seen->messages++;
    seen->doubtful += event->message_start.is_doubtful;
    assert(event->message_start.date.is_some);
    seen->last_date = event->message_start.date.value;
    break;
  case mailsplit_Event_debris_end:
    seen->debris++;
    assert(event->debris_end.start == 0 && event->debris_end.end == 6);
    break;
  case mailsplit_Event_content:
    see_content(seen, &event->content);
    break;
  case mailsplit_Event_source:
    assert(seen->source_size + event->source.size < sizeof seen->source);
    memcpy(seen->source + seen->source_size, event->source.data, event->source.size);
    seen->source_size += event->source.size;
    break;
  }
}

// Pushes each chunk from a buffer that's then overwritten, as a reader of files would.
static void push_in_chunks(mailsplit_Splitter *splitter, size_t chunk_size, Seen *seen) {
  uint8_t buffer[sizeof mailbox];
  for (size_t at = 0; at < strlen(mailbox); at += chunk_size) {
    size_t size = strnlen(mailbox + at, chunk_size);
    memcpy(buffer, mailbox + at, size);
    mailsplit_Splitter_push(splitter, (mailsplit_Bytes){buffer, size}, see, seen);
    memset(buffer, '!', sizeof buffer);
  }
}

static void test_any_chunk_size_gives_the_same_results(void) {
  mailsplit_Options options = mailsplit_default_options();
  for (size_t chunk_size = 1; chunk_size < sizeof mailbox; chunk_size++) {
    mailsplit_Splitter splitter;
    Seen seen = {0};
    mailsplit_Splitter_new(&options, &splitter);
    mailsplit_Splitter_push(&splitter, (mailsplit_Bytes){NULL, 0}, see, &seen);
    push_in_chunks(&splitter, chunk_size, &seen);
    mailsplit_Splitter_finish((mailsplit_SplitterTaken){&splitter}, see, &seen);

    assert(strcmp(seen.source, mailbox) == 0);
    assert(seen.messages == 2 && seen.doubtful == 1 && seen.debris == 1);
    assert(strcmp(seen.attachment, "%PDF-1") == 0 && seen.cut_off_attachments == 1);
    assert(seen.last_date == INT64_C(1105092000) * 1000000);
  }
}

static void test_a_splitter_can_be_dropped_unfinished(void) {
  mailsplit_Options options = mailsplit_default_options();
  mailsplit_Splitter splitter;
  Seen seen = {0};
  mailsplit_Splitter_new(&options, &splitter);
  push_in_chunks(&splitter, 50, &seen);
  mailsplit_drop_Splitter(&splitter);
  assert(seen.messages == 2);
}

static void test_arabic_text_is_converted(void) {
  mailsplit_Bytes word = {(const uint8_t *)"\xD1\xCE\xD5\xC9", 4};
  mailsplit_TextOrUnreadableText text = mailsplit_to_utf8((mailsplit_Str){"windows-1256", 12}, word);
  assert(text.kind == mailsplit_TextOrUnreadableText_ok);
  assert(text.ok.size == strlen("رخصة") && memcmp(text.ok.data, "رخصة", text.ok.size) == 0);
  mailsplit_drop_Text(&text.ok);

  text = mailsplit_to_utf8((mailsplit_Str){"utf-8", 5}, word);
  assert(text.kind == mailsplit_TextOrUnreadableText_failed);
}

int main(void) {
  test_any_chunk_size_gives_the_same_results();
  test_a_splitter_can_be_dropped_unfinished();
  test_arabic_text_is_converted();
}
