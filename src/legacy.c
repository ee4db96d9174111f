// Connects legacy.stet to the old module.
// files: legacy
// cc: -Ilegacy legacy/cues.c
#include "cues.h"
#include "stet.h"

static void add_file(void *context, const char *name, cues_span contents) {
  CueFileList *files = context;
  stet_push(files, (CueFile){.name = stet_string(name), .contents = stet_bytes(contents.data, contents.size)});
}

static StetOutcome legacy_write_back_to_back(TrackList tracks, StetOutcome ok(CueFileList result)) {
  cues_item *items = stet_allocate(tracks.size * sizeof *items);
  for (size_t i = 0; i < tracks.size; i++) {
    Track track = tracks.data[i];
    items[i] = (cues_item){.audio = {track.audio.data, track.audio.size}, .length_ms = track.length};
  }

  CueFileList files = {0};
  const char *problem = cues_write_back_to_back(items, tracks.size, add_file, &files);
  return problem ? stet_fail("%s", problem) : ok(files);
}

static void add_entry(void *context, cues_entry entry) {
  static const Player players[CUES_PLAYERS] = {Player_a, Player_b, Player_c};
  EntryList *entries = context;
  stet_push(entries, (Entry){
    .start = entry.start_ms,
    .player = players[entry.player],
    .length = entry.item.length_ms,
    .audio = {(const uint8_t *)entry.item.audio.data, entry.item.audio.size},
  });
}

static StetOutcome legacy_read_timeline(CueFileList files, StetOutcome ok(EntryList result)) {
  cues_span *contents = stet_allocate(files.size * sizeof *contents);
  for (size_t i = 0; i < files.size; i++) {
    contents[i] = (cues_span){(const char *)files.data[i].contents.data, files.data[i].contents.size};
  }

  EntryList entries = {0};
  cues_problem problem = cues_read_timeline(contents, files.size, add_entry, &entries);
  if (!problem.reason) return ok(entries);
  return fail_with_Unreadable((Unreadable){
    .file = files.data[problem.file].name,
    .line = problem.line,
    .reason = stet_string(problem.reason),
  });
}
