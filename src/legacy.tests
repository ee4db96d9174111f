// These tests call the real C code. Their checksums were worked out with zlib.

fn track(audio: Str, length: Int) -> Track { Track { audio, length } }

fn cue_file(name: Str, contents: Str) -> CueFile { CueFile { name, contents: contents.bytes } }

// The second item starts a millisecond before the hour, and nothing starts in the third hour.
fn long_night() -> List<CueFile> {
  [
    cue_file("hour-01.cue", "CUES 1\nA 0 3599999 a\nB 3599999 1 b\nMORE 715bb22a\n"),
    cue_file("hour-02.cue", "CUES 1\nC 1 7200000 c\nMORE 41f2bfd6\n"),
    cue_file("hour-04.cue", "CUES 1\nA 7200000 5 d\nEND 44f76b61\n"),
  ]
}

test "the old writer puts items back to back, on the players in turn" {
  tracks = [track("a.flac", 215_000), track("ann 1.wav", 14_000), track("c", 1), track("d", 2)]
  cues = "CUES 1\nA 0 215000 a.flac\nB 215000 14000 ann 1.wav\nC 14000 1 c\nA 1 2 d\nEND 23feee81\n"
  expect Legacy.write_back_to_back(tracks) == [cue_file("hour-01.cue", cues)]
}

test "the old writer makes a file for each hour in which an item starts" {
  tracks = [track("a", 3_599_999), track("b", 1), track("c", 7_200_000), track("d", 5)]
  expect Legacy.write_back_to_back(tracks) == long_night()
}

test "the old writer refuses what the format can't hold" {
  bad = each(
    track("", 1),
    track("a\nb", 1),
    track("a\0", 1),
    track("a", -1),
    track("a", 1_000_000_000),
  )
  expect Legacy.write_back_to_back([track("a", 1), bad]) fails glue.LibraryError { .. }
  expect Legacy.write_back_to_back([]) fails glue.LibraryError { .. }
}

test "the old reader adds up the delays, from one file to the next" {
  expect Legacy.read_timeline(long_night()) == [
    Entry { start: 0, player: :a, length: 3_599_999, audio: "a".bytes },
    Entry { start: 3_599_999, player: :b, length: 1, audio: "b".bytes },
    Entry { start: 3_600_000, player: :c, length: 7_200_000, audio: "c".bytes },
    Entry { start: 10_800_000, player: :a, length: 5, audio: "d".bytes },
  ]
}

type Length = Int where 0 <= it <= 999_999_999

test "the old reader finds each of the old writer's items where the last one ended" (
  first: Length,
  others: List<Length>,
) {
  lengths = [Int(first)] + others.map(length => Int(length))
  entries =
    Legacy.read_timeline(Legacy.write_back_to_back(lengths.map(length => track("é 1", length))))
  expect entries.map(entry => entry.length) == lengths
  for at, entry in entries {
    expect entry.start == lengths[..at].sum() and Int(entry.player) == at % 3
    expect entry.audio == "é 1".bytes
  }
}

test "a missing, misplaced or extra file is noticed" {
  [first, second, last] = long_night() else panic("there are three")
  expect Legacy.read_timeline([second, last]) fails Unreadable { file: "hour-02.cue", line: 3, .. }
  expect Legacy.read_timeline([first, last]) fails Unreadable { file: "hour-04.cue", line: 3, .. }
  expect Legacy.read_timeline([first, last, second]) fails Unreadable { file: "hour-04.cue", .. }
  expect Legacy.read_timeline([first, second]) fails Unreadable {
    reason: "the next file is missing",
    ..,
  }

  expect Legacy.read_timeline([first, second, last, last]) fails Unreadable {
    reason: "the night ends here, but there are more files",
    ..,
  }
}

test "a file that's cut, lengthened or has any bit flipped is refused" {
  night = long_night()
  for index, file in night {
    var damaged: List<List<u8>> = [concat([file.contents, "\n"])]
    for at in 0..file.contents.size {
      damaged.push(file.contents[..at])
      for bit in 0..8 {
        var flipped = copy file.contents
        flipped[at] ^= u8(1) << bit
        damaged.push(flipped)
      }
    }

    for contents in damaged {
      var files = copy night
      files[index].contents = contents
      expect Legacy.read_timeline(files) fails Unreadable { .. }
    }
  }
}

test "a malformed cue is reported with its line" {
  cue = each(
    "D 0 1 a",
    "A -1 1 a",
    "A 0 1000000000 a",
    "A 0 1 ",
    "A 0 1",
    "A  0 1 a",
    "A 0 1 a\r",
    "",
  )
  expect Legacy.read_timeline([
    cue_file("x", "CUES 1\nA 0 1 a\n{cue}\nEND 00000000\n"),
  ]) fails Unreadable { file: "x", line: 3, reason: "this isn't a cue" }
}
