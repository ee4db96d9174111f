import ./legacy { Entry, Legacy, Player, Track }
import ./playlist { Item }
import ./samples { link, ordinary, pinned, song }

test "an overlap is written as a delay that's shorter than the item before it" {
  files = encode(schedule.arrange([song(100, 10, 80, 90), link(30), song(200, 12, 80, 90)]).slots)
  expect files.map(file => file.name) == ["hour-01.cue"]

  // The checksum was worked out with zlib.
  expect files[0].contents.utf8()
    == "CUES 1\nA 0 100 song.flac\nB 90 30 link.wav\nA 18 200 song.flac\nEND 0d5b5545\n"
}

// Items of about these lengths often start on the hour, or a millisecond to either side.
table Length | ms: timecode.Ms {
  blip       | 1
  under_half | 1_799_999
  half_hour  | 1_800_000
  two_hours  | 7_200_000
  longest    | 359_999_999
}

test "with no overlaps, the new writer's files are the old writer's" (
  first: Length,
  others: List<Length>,
) {
  var slots = List<Slot>(), tracks = List<Track>(), start = 0
  for at, length in [first.ms] + others.map(other => other.ms) {
    slots.push(Slot { item: link(length), player: Player.all[at % 3], start })
    tracks.push(Track { audio: "link.wav", length })
    start += length
  }

  expect encode(slots) == Legacy.write_back_to_back(tracks)
}

fn expect_to_read_back(items: [Item]) {
  slots = schedule.arrange(items).slots
  expect Legacy.read_timeline(encode(slots)) == slots.map(slot => Entry {
    start: slot.start,
    player: slot.player,
    length: slot.item.length,
    audio: slot.item.audio.bytes,
  })
}

test "the old reader finds every item where it was put" (first: Item, others: List<Item>) {
  expect_to_read_back(ordinary([first] + others))
}

test "a file's name has to suit every one of its cues" {
  files = encode(schedule.arrange([link(3_599_999), link(1), link(1), link(1)]).slots)
  var entries = Legacy.read_timeline(files)
  expect check_names(files, entries) succeeds

  entries[3].start = 7_200_000
  expect check_names(files, entries) fails Unreadable { file: "hour-02.cue", line: 3, .. }
  entries[2].start = 3_599_999
  expect check_names(files, entries) fails Unreadable { file: "hour-02.cue", line: 2, .. }
  entries[1].start = 3_600_000
  expect check_names(files, entries) fails Unreadable { file: "hour-01.cue", line: 3, .. }
}

test "the longest delay fits in a cue" {
  longest = Length.longest.ms
  together = song(longest, 0, longest, 0, longest)
  expect_to_read_back([together, together, together, together])
}

test "the longest wait for a pinned item fits in a cue, even if it's the first item" {
  last = pinned(Length.longest.ms, link(1))
  expect_to_read_back([last])
  expect_to_read_back([link(1), last])
}
