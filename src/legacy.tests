// These tests call the real C code. Their checksums were worked out with zlib.

fn track(audio: Str, length: Int) -> Track { Track { audio, length } }

fn cue_file(name: Str, contents: Str) -> CueFile { CueFile { name, contents: contents.bytes } }

// The second item starts a millisecond before the hour, and nothing starts in the third hour.
fn long_night() -> List<CueFile> {
  [
    cue_file("hour-01.cue", "CUES 1\nA 0 3599999 a\nB 3599999 1 b\nMORE 715bb22a\n"),
    cue_file("hour-02.cue", "CUES 1\nC 1 7200000 c\nMORE 41f2bfd6\n"),
    cue_file("hour-04.cue", "CUES 1\nA 7200000 5 d\nEND 44f76b61\n"),
  ]
}

test "the old writer puts items back to back, on the players in turn" {
  tracks = [track("a.flac", 215_000), track("ann 1.wav", 14_000), track("c", 1), track("d", 2)]
  cues = "CUES 1\nA 0 215000 a.flac\nB 215000 14000 ann 1.wav\nC 14000 1 c\nA 1 2 d\nEND 23feee81\n"
  expect Legacy.write_back_to_back(tracks) == [cue_file("hour-01.cue", cues)]
}

test "the old writer makes a file for each hour in which an item starts" {
  tracks = [track("a", 3_599_999), track("b", 1), track("c", 7_200_000), track("d", 5)]
  expect Legacy.write_back_to_back(tracks) == long_night()
}

test "the old writer refuses what the format can't hold" {
  bad = each(
    track("", 1),
    track("a\nb", 1),
    track("a\0", 1),
    track("a", -1),
    track("a", 1_000_000_000),
  )
  expect Legacy.write_back_to_back([track("a", 1), bad]) fails glue.LibraryError { .. }
  expect Legacy.write_back_to_back([]) fails glue.LibraryError { .. }
}
