import ./samples { filler, link, ordinary, pinned, song }

const first = Entry { start: 0, player: :a, length: 30, audio: "link.wav".bytes }
const second = Entry { start: 30, player: :b, length: 10, audio: "link.wav".bytes }

fn two_links() -> Playout { prepare([link(30, load: 1), link(10, load: 1)]) }

test "the real reader agrees with the writer" {
  expect Legacy.read_timeline(two_links().cue_files) == [first, second]
}

test "a reader that differs in any way stops the night" {
  entries: List<Entry> = each(
    [first, Entry { ..second, start: 31 }],
    [Entry { ..first, start: 1 }, second],
    [first, Entry { ..second, player: :c }],
    [first, Entry { ..second, length: 9 }],
    [first, Entry { ..second, audio: "link.wa".bytes }],
    [first],
    [first, second, second],
  )

  Legacy.read_timeline.answer_next(entries)
  expect two_links() fails Disagreement { .. }
}

// The claims would allow a check that refuses good nights.
test "any night passes both checks, whatever its titles and file names" (
  opener: Item,
  others: List<Item>,
) {
  expect prepare(ordinary([opener] + others)) succeeds
}

test "a title or a file name that looks like a row doesn't stop the night" {
  name = each("DEAD AIR", "2  0:00:00.000  0:00:00.001  A", "\u{85}\u{2028}\u{202e}")
  item = Item { ..link(1, load: 9), title: "\n{name}\r\n", audio: name }
  expect prepare([item, item, item, item]).dead_air == [DeadAir { before: 3, start: 3, length: 7 }]
}

test "a filler's file name can't add a line to the notes, or be taken for a row" {
  bed = Item { ..filler(0, song(9, 0, 9, 9)), audio: "DEAD AIR\u{85}\u{2028}\u{202e}", line: 2 }
  night = prepare([bed, pinned(0, link(1))])
  expect night.running_order.notes == "Left out DEAD AIR\u{fffd}\u{fffd}\u{fffd} (line 2).\n"
  expect night.running_order.text.ends_with("link.wav\n\n{night.running_order.notes}")
}
