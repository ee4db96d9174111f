#define _POSIX_C_SOURCE 200809L  // For open_memstream.
#include "cues.h"

#include <inttypes.h>
#include <stdio.h>
#include <stdlib.h>

static const char header[] = "CUES 1\n";

// Continues a CRC-32, which begins at 0.
static uint32_t add_to_checksum(uint32_t checksum, const char *data, size_t size) {
  uint32_t state = ~checksum;
  for (size_t i = 0; i < size; i++) {
    state ^= (unsigned char)data[i];
    for (int bit = 0; bit < 8; bit++) state = (state >> 1) ^ (state & 1 ? 0xedb88320u : 0);
  }
  return ~state;
}

static bool is_audio_name(cues_span name) {
  for (size_t i = 0; i < name.size; i++) {
    unsigned char byte = (unsigned char)name.data[i];
    if (byte < ' ' || byte == 0x7f) return false;
  }
  return name.size > 0;
}

const char *cues_write_back_to_back(const cues_item *items, size_t count, cues_file_fn *on_file, void *context) {
  if (count == 0) return "there are no items";
  for (size_t i = 0; i < count; i++) {
    if (items[i].length_ms < 0 || items[i].length_ms > CUES_MAX_MS) return "a length doesn't fit in a cue";
    if (!is_audio_name(items[i].audio)) return "an audio file's name doesn't fit in a cue";
  }

  size_t next = 0;
  int64_t next_start = 0;
  uint32_t checksum = 0;
  while (next < count) {
    char *text = NULL;
    size_t size = 0;
    FILE *out = open_memstream(&text, &size);
    if (!out) return "out of memory";

    int64_t hour = next_start / CUES_HOUR_MS;
    fputs(header, out);
    for (; next < count && next_start / CUES_HOUR_MS == hour; next++) {
      int64_t delay = next == 0 ? 0 : items[next - 1].length_ms;
      fprintf(out, "%c %" PRId64 " %" PRId64 " ", (int)('A' + next % CUES_PLAYERS), delay, items[next].length_ms);
      fwrite(items[next].audio.data, 1, items[next].audio.size, out);
      fputc('\n', out);
      next_start += items[next].length_ms;
    }

    fputs(next < count ? "MORE " : "END ", out);
    bool has_failed = fflush(out) != 0;
    if (!has_failed) fprintf(out, "%08" PRIx32 "\n", add_to_checksum(checksum, text, size));
    has_failed |= ferror(out) != 0;
    has_failed |= fclose(out) != 0;
    if (has_failed) {
      free(text);
      return "out of memory";
    }

    char name[32];
    snprintf(name, sizeof name, "hour-%02" PRId64 ".cue", hour + 1);
    on_file(context, name, (cues_span){text, size});
    checksum = add_to_checksum(checksum, text, size);
    free(text);
  }
  return NULL;
}
