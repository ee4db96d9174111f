// The station's old playout module, in plain C with no dependencies.
//
// A night is a run of cue files, one for each hour of the stream in which an item starts:
//
//     CUES 1
//     A 0 215000 music/harbour.flac
//     B 215000 14000 links/ann 1.wav
//     END 0a1b2c3d
//
// Between the first line and the last is a cue for each item. It gives the player (A, B or C), the
// milliseconds since the previous item *started*, the item's length in milliseconds, and the name
// of its audio file. The previous item may be in the previous file, and the night's first item
// counts from the start of the stream. A number has one to nine digits. A name is the rest of the
// line, isn't empty, and has no ASCII control characters. Every line ends with LF.
//
// The last line begins with END in the night's last file, and with MORE in the others. Its eight
// lower-case hex digits are the CRC-32 of every earlier byte of the night, in this file and those
// before it. So a file that is missing, misplaced or from another night is noticed.
#ifndef CUES_H
#define CUES_H

#include <stdbool.h>
#include <stddef.h>
#include <stdint.h>

#define CUES_PLAYERS 3
#define CUES_MAX_MS 999999999
#define CUES_HOUR_MS 3600000

// A run of bytes, with no zero byte to end it.
typedef struct { const char *data; size_t size; } cues_span;

typedef struct { cues_span audio; int64_t length_ms; } cues_item;

// Receives one cue file. Both arguments last only until it returns.
typedef void cues_file_fn(void *context, const char *name, cues_span contents);

// Starts each item as the one before it ends, on the players in turn, and passes each file to
// on_file. Returns NULL, or else says what's wrong, in which case any files should be discarded.
const char *cues_write_back_to_back(const cues_item *items, size_t count, cues_file_fn *on_file, void *context);

// An item's place in the night. Its player is from 0 to 2, and its audio points into a cue file.
typedef struct { int64_t start_ms; int player; cues_item item; } cues_entry;

typedef void cues_entry_fn(void *context, cues_entry entry);

// The file counts from 0 and the line from 1. The reason is NULL if nothing is wrong.
typedef struct { const char *reason; size_t file, line; } cues_problem;

// Reads a whole night, given at least one file, and passes each item to on_entry with its start
// counted from the start of the stream. If there's a problem, the entries should be discarded.
cues_problem cues_read_timeline(const cues_span *files, size_t count, cues_entry_fn *on_entry, void *context);

#endif
