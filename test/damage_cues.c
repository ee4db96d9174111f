// Gives the old reader every truncation of a cue file, and every change of one byte. Each is in a
// block of exactly its size, so that the sanitizer sees any read past the end.
#include <assert.h>
#include <stdlib.h>
#include <string.h>

#include "cues.h"

static void ignore_entry(void *context, cues_entry entry) {
  (void)context;
  assert(0 <= entry.player && entry.player < CUES_PLAYERS);
}

static bool is_accepted(const char *data, size_t size) {
  char *exact = malloc(size);
  assert(exact);
  memcpy(exact, data, size);
  cues_problem problem = cues_read_timeline(&(cues_span){exact, size}, 1, ignore_entry, NULL);
  free(exact);
  return !problem.reason;
}

static void damage(void *context, const char *name, cues_span file) {
  (void)name;
  ++*(int *)context;
  assert(is_accepted(file.data, file.size));

  char changed[256];
  assert(file.size <= sizeof changed);
  for (size_t at = 0; at < file.size; at++) {
    assert(!is_accepted(file.data, at));
    memcpy(changed, file.data, file.size);
    for (int byte = 0; byte < 256; byte++) {
      changed[at] = (char)byte;
      assert(is_accepted(changed, file.size) == (changed[at] == file.data[at]));
    }
  }
}

int main(void) {
  cues_item items[] = {{{"a.flac", 6}, 215000}, {{"ann 1.wav", 9}, 0}, {{"c", 1}, CUES_MAX_MS}};
  int file_count = 0;
  assert(!cues_write_back_to_back(items, 3, damage, &file_count));
  assert(file_count == 1);
}
