// Connects legacy.stet to the old module.
// files: legacy
// cc: -Ilegacy legacy/cues.c
#include "cues.h"
#include "stet.h"

static void add_file(void *context, const char *name, cues_span contents) {
  CueFileList *files = context;
  stet_push(files, (CueFile){.name = stet_string(name), .contents = stet_bytes(contents.data, contents.size)});
}

static StetOutcome legacy_write_back_to_back(TrackList tracks, StetOutcome ok(CueFileList result)) {
  cues_item *items = stet_allocate(tracks.size * sizeof *items);
  for (size_t i = 0; i < tracks.size; i++) {
    Track track = tracks.data[i];
    items[i] = (cues_item){.audio = {track.audio.data, track.audio.size}, .length_ms = track.length};
  }

  CueFileList files = {0};
  const char *problem = cues_write_back_to_back(items, tracks.size, add_file, &files);
  return problem ? stet_fail("%s", problem) : ok(files);
}
