import ./samples { link }

const first = Entry { start: 0, player: :a, length: 30, audio: "link.wav".bytes }
const second = Entry { start: 30, player: :b, length: 10, audio: "link.wav".bytes }

fn two_links() -> Playout { prepare([link(30, load: 1), link(10, load: 1)]) }

test "the real reader agrees with the writer" {
  expect Legacy.read_timeline(two_links().cue_files) == [first, second]
}

test "a reader that differs in any way stops the night" {
  entries: List<Entry> = each(
    [first, Entry { ..second, start: 31 }],
    [Entry { ..first, start: 1 }, second],
    [first, Entry { ..second, player: :c }],
    [first, Entry { ..second, length: 9 }],
    [first, Entry { ..second, audio: "link.wa".bytes }],
    [first],
    [first, second, second],
  )

  Legacy.read_timeline.answer_next(entries)
  expect two_links() fails Disagreement { .. }
}
