#define _POSIX_C_SOURCE 200809L  // For open_memstream.
#include "cues.h"

#include <inttypes.h>
#include <stdio.h>
#include <stdlib.h>
#include <string.h>

static const char header[] = "CUES 1\n";

// Continues a CRC-32, which begins at 0.
static uint32_t add_to_checksum(uint32_t checksum, const char *data, size_t size) {
  uint32_t state = ~checksum;
  for (size_t i = 0; i < size; i++) {
    state ^= (unsigned char)data[i];
    for (int bit = 0; bit < 8; bit++) state = (state >> 1) ^ (state & 1 ? 0xedb88320u : 0);
  }
  return ~state;
}

static bool is_audio_name(cues_span name) {
  for (size_t i = 0; i < name.size; i++) {
    unsigned char byte = (unsigned char)name.data[i];
    if (byte < ' ' || byte == 0x7f) return false;
  }
  return name.size > 0;
}

const char *cues_write_back_to_back(const cues_item *items, size_t count, cues_file_fn *on_file, void *context) {
  if (count == 0) return "there are no items";
  for (size_t i = 0; i < count; i++) {
    if (items[i].length_ms < 0 || items[i].length_ms > CUES_MAX_MS) return "a length doesn't fit in a cue";
    if (!is_audio_name(items[i].audio)) return "an audio file's name doesn't fit in a cue";
  }

  size_t next = 0;
  int64_t next_start = 0;
  uint32_t checksum = 0;
  while (next < count) {
    char *text = NULL;
    size_t size = 0;
    FILE *out = open_memstream(&text, &size);
    if (!out) return "out of memory";

    int64_t hour = next_start / CUES_HOUR_MS;
    fputs(header, out);
    for (; next < count && next_start / CUES_HOUR_MS == hour; next++) {
      int64_t delay = next == 0 ? 0 : items[next - 1].length_ms;
      fprintf(out, "%c %" PRId64 " %" PRId64 " ", (int)('A' + next % CUES_PLAYERS), delay, items[next].length_ms);
      fwrite(items[next].audio.data, 1, items[next].audio.size, out);
      fputc('\n', out);
      next_start += items[next].length_ms;
    }

    fputs(next < count ? "MORE " : "END ", out);
    bool has_failed = fflush(out) != 0;
    if (!has_failed) fprintf(out, "%08" PRIx32 "\n", add_to_checksum(checksum, text, size));
    has_failed |= ferror(out) != 0;
    has_failed |= fclose(out) != 0;
    if (has_failed) {
      free(text);
      return "out of memory";
    }

    char name[32];
    snprintf(name, sizeof name, "hour-%02" PRId64 ".cue", hour + 1);
    on_file(context, name, (cues_span){text, size});
    checksum = add_to_checksum(checksum, text, size);
    free(text);
  }
  return NULL;
}

// Each take_ function moves the span past what it reads, and returns false if that isn't there.

static void advance(cues_span *rest, size_t size) {
  rest->data += size;
  rest->size -= size;
}

static bool take_text(cues_span *rest, const char *text) {
  size_t size = strlen(text);
  if (rest->size < size || memcmp(rest->data, text, size) != 0) return false;
  advance(rest, size);
  return true;
}

static bool take_ms(cues_span *rest, int64_t *ms) {
  size_t digits = 0;
  for (*ms = 0; digits < 9 && digits < rest->size; digits++) {
    char digit = rest->data[digits];
    if (digit < '0' || digit > '9') break;
    *ms = *ms * 10 + (digit - '0');
  }
  advance(rest, digits);
  return digits > 0;
}

static bool take_cue(cues_span *rest, int *player, int64_t *delay_ms, cues_item *item) {
  if (rest->size == 0) return false;
  *player = rest->data[0] - 'A';
  if (*player < 0 || *player >= CUES_PLAYERS) return false;
  advance(rest, 1);
  if (!take_text(rest, " ") || !take_ms(rest, delay_ms)) return false;
  if (!take_text(rest, " ") || !take_ms(rest, &item->length_ms) || !take_text(rest, " ")) return false;

  const char *end = memchr(rest->data, '\n', rest->size);
  if (!end) return false;
  item->audio = (cues_span){rest->data, (size_t)(end - rest->data)};
  advance(rest, item->audio.size + 1);
  return is_audio_name(item->audio);
}

cues_problem cues_read_timeline(const cues_span *files, size_t count, cues_entry_fn *on_entry, void *context) {
  int64_t start_ms = 0;
  uint32_t checksum = 0;
  for (size_t file = 0; file < count; file++) {
    cues_span rest = files[file];
    if (!take_text(&rest, header)) return (cues_problem){"this isn't a cue file", file, 1};

    size_t line = 2;
    bool ends_night;
    for (; !(ends_night = take_text(&rest, "END ")) && !take_text(&rest, "MORE "); line++) {
      if (rest.size == 0) return (cues_problem){"the file is cut short", file, line};
      cues_entry entry;
      int64_t delay_ms;
      if (!take_cue(&rest, &entry.player, &delay_ms, &entry.item)) return (cues_problem){"this isn't a cue", file, line};
      if (start_ms > INT64_MAX - delay_ms) return (cues_problem){"the night is too long", file, line};
      entry.start_ms = start_ms += delay_ms;
      on_entry(context, entry);
    }

    char expected[16];
    checksum = add_to_checksum(checksum, files[file].data, files[file].size - rest.size);
    snprintf(expected, sizeof expected, "%08" PRIx32 "\n", checksum);
    if (!take_text(&rest, expected)) {
      return (cues_problem){"the checksum is wrong, so this file is damaged or doesn't follow the one before", file, line};
    }
    checksum = add_to_checksum(checksum, expected, strlen(expected));

    bool is_last = file == count - 1;
    if (rest.size > 0) return (cues_problem){"there's text after the checksum", file, line + 1};
    if (ends_night && !is_last) return (cues_problem){"the night ends here, but there are more files", file, line};
    if (!ends_night && is_last) return (cues_problem){"the next file is missing", file, line};
  }
  return (cues_problem){NULL, 0, 0};
}
