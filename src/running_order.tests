import ./playlist { Item }
import ./samples { link, ordinary, song }

test "the running order shows each item, and the dead air" {
  slots = schedule.arrange([
    song(100_000, 10_000, 80_000, 90_000),
    link(5001),
    song(20_000, 20_000, 20_000, 20_000),
    link(1000, load: 20_000),
  ]).slots

  expect table_of(slots, dead_air(slots)) == """
    Running order: 4 items in 0:01:56.001, with 0:00:05.001 of dead air

    No.        Start          End  Player  Kind         Voice in    Voice out  Title  File
      1  0:00:00.000  0:01:40.000  A       song      0:00:10.000  0:01:20.000  Song   song.flac
      2  0:01:30.000  0:01:35.001  B       link      0:01:30.000  0:01:35.001  Link   link.wav
      3  0:01:30.000  0:01:50.000  C       song                                Song   song.flac
         0:01:50.000  0:01:55.001          DEAD AIR
      4  0:01:55.001  0:01:56.001  B       link      0:01:55.001  0:01:56.001  Link   link.wav

    """
}

test "a fade that outlasts the later items isn't dead air, and ends the night" {
  slots = schedule.arrange([
    song(100, 0, 10, 10),
    link(5, load: 20),
    link(5, load: 20),
    link(5, load: 20),
  ]).slots
  expect slots[3].start > slots[2].end()
  expect summary(slots, dead_air(slots)) == "4 items in 0:00:00.100, with no dead air"
}

test "a title can't add a line" {
  slots = schedule.arrange([Item { ..link(5), title: "a\n2  0:00:00.000\u{1b}[2J" }]).slots
  expect table_of(slots, []).lines().size == 4 and not table_of(slots, []).has(0x1b)
}

test "one long title doesn't lengthen every row" {
  items = [Item { ..link(5), title: "x".repeat(10_000) }] + List.filled(100, link(5))
  expect table_of(schedule.arrange(items).slots, []).size < 50_000
}

expect shortened("x".repeat(200)) == "x".repeat(200)
expect shortened("x".repeat(199) + "é") == "x".repeat(199) + "…"

type Short = Int where 0 <= it <= 20

test "the dead air is every millisecond in which nothing plays" (
  sizes: List<(Short, Short, Short)>,
) {
  slots = schedule.arrange(
    sizes.first_items(20).map(((fade, tail, load)) => song(1 + fade + tail, 0, 0, fade, 3 * load))
  ).slots
  gaps = dead_air(slots)
  for now in 0..(slots.last()?.start else 0) {
    is_silent = not slots.any(slot => slot.start <= now < slot.start + slot.item.length)
    expect gaps.count(gap => gap.start <= now < gap.start + gap.length)
      == if is_silent { 1 } else { 0 }
  }
}

test "the running order grows no faster than the playlist, whatever is in its cells" (
  odd: Item,
  others: List<Item>,
) {
  long = Item { ..odd, title: odd.title.repeat(1000), audio: odd.audio.repeat(1000) }
  items = ordinary([long] + others) + List.filled(100, link(5))
  slots = schedule.arrange(items).slots

  // A byte that can't be shown becomes three.
  limit = items.sum(item => 1000 + 3 * (item.title.size + item.audio.size))
  expect table_of(slots, dead_air(slots)).size <= limit
}
