import ./playlist { Marks }
import ./samples { filler, link, pinned, song }

// Returns each item's player and start, as in "A0 B90".
fn plan(items: [Item], breath: Ms = 0) -> Text {
  arrange(items, breath).slots.map(slot => "{slot.player.letter()}{slot.start}").join(" ")
}

expect plan([]) == ""

test "a song comes in at the last one's fade, or at its end if it has none" {
  expect plan([song(100, 10, 80, 90), song(100, 0, 100, 100), song(100, 10, 80, 90)])
    == "A0 B90 B190"
}

test "a link waits for both the fade and the end of the singing" {
  expect plan([song(100, 10, 80, 90), link(20)]) == "A0 B90"
  expect plan([song(100, 10, 95, 90), link(20)]) == "A0 B95"
}

test "a link waits for singing that outlasts a later song" {
  expect plan([song(100, 0, 100, 50), song(10, 0, 10, 10), link(5)]) == "A0 B50 A100"
}

test "a song starts under a link, and is sung just as the link ends" {
  expect plan([link(30), song(100, 12, 80, 90)]) == "A0 B18"
  expect plan([link(30), song(100, 0, 80, 90)]) == "A0 A30"
}

test "a song whose intro is longer than the link starts with it" {
  expect plan([song(100, 10, 80, 90), link(5), song(100, 20, 80, 90)]) == "A0 B90 C90"
}

test "links never overlap, even with an instrumental between them" {
  expect plan([link(30), link(10)]) == "A0 A30"
  expect plan([link(30), song(5, 5, 5, 0), link(10)]) == "A0 B25 A30"
}

test "a link waits for the outro of a song that has no singing" {
  expect plan([song(100, 60, 60, 10), link(5)]) == "A0 B60"
}

test "an item waits for a player to finish and load" {
  expect plan([link(1, 9), link(1, 9), link(1, 9), link(1, 9), link(1, 9)]) == "A0 B1 C2 A10 B11"
}

test "the player that has been idle longest is kept for an item that's slow to load" {
  expect plan([link(10, 1), link(10, 1), link(10, 20), link(10, 1), link(10, 30)])
    == "A0 B10 C20 B30 A40"
}

test "a pinned item waits for its time, and the next item follows it as usual" {
  expect plan([pinned(0, link(30))]) == "A0"
  expect plan([pinned(7, link(30))]) == "A7"
  expect plan([song(100, 10, 80, 90), pinned(95, link(30)), song(100, 12, 80, 90)]) == "A0 B95 A113"
}

test "a pinned item takes the player that finished last of those that are ready at its time" {
  expect plan([link(10), pinned(14, link(10, load: 5))]) == "A0 B14"
  expect plan([link(10), pinned(15, link(10, load: 5))]) == "A0 A15"
}

test "a pinned item is late if a fade, singing, speech or the players would hold it back" {
  items: List<Item> = each(
    [song(100, 10, 80, 90), link(5)],
    [song(100, 10, 90, 80), link(5)],
    [link(90), link(5)],
    [link(100), song(100, 10, 80, 90)],
    [link(1, 89), link(1, 89), link(1, 89), link(1, 89)],
  )
  earlier = items[..items.size - 1]
  last = Item { ..items[items.size - 1], line: 9 }
  expect arrange(earlier + [pinned(90, last)]).slots[earlier.size].start == 90
  expect arrange(earlier + [pinned(89, last)]) fails Late { line: 9, delay: 1 }
}

test "pins that are out of order are late, and the first late one is named" {
  news = Item { ..link(10), line: 3 }
  expect arrange([pinned(50, link(10)), pinned(20, news), pinned(0, link(10))]) fails Late {
    line: 3,
    delay: 40,
  }
}

// Returns the plan, and then how much is played of each filler that isn't played whole.
fn filled(items: [Item], breath: Ms = 0) -> Text {
  "{plan(items, breath)} {arrange(items, breath).changes.map(change => change.cut_to else 0)}"
}

fn news(start: Ms, load: Ms = 0) -> Item { pinned(start, link(10, load)) }

const bed = filler(0, song(300, 300, 300, 300))

test "a filler is left out if it wouldn't start before the pinned time" {
  expect filled([bed, news(0)]) == "A0 [0]"
  expect filled([bed, news(1)]) == "A0 A1 [1]"

  slow = filler(0, song(300, 0, 0, 0, load: 9))
  expect filled([link(1, 9), link(1, 9), link(1, 9), slow, news(10)]) == "A0 B1 C2 C10 [0]"
}

test "a filler is left out if any earlier item plays up to the pinned time" {
  night = [song(100, 0, 10, 10), song(10, 0, 10, 10), bed]
  expect filled(night + [news(100)]) == "A0 B10 A100 [0]"
  expect filled(night + [news(101)]) == "A0 B10 B20 B101 [81]"
}

test "a filler is played whole if its fade and its singing let the pinned item start" {
  late_fade = filler(0, song(100, 10, 80, 90))
  late_singing = filler(0, song(100, 10, 90, 80))
  expect filled([each(late_fade, late_singing), news(90)]) == "A0 B90 []"
  expect filled([each(late_fade, late_singing), news(89)]) == "A0 A89 [89]"
  expect filled([late_singing, pinned(80, song(10, 0, 10, 10))]) == "A0 B80 []"
}

test "a filler is only cut if that leaves its min_play, or else the next one is tried" {
  expect filled([filler(50, song(100, 0, 100, 100)), bed, news(50)]) == "A0 A50 [50, 0]"
  expect filled([filler(51, song(100, 0, 100, 100)), bed, news(50)]) == "A0 A50 [0, 50]"
}

test "a filler gives way if it would take the only player that could load the pinned item" {
  night = [song(50, 0, 1, 1), song(48, 0, 1, 1, load: 2), filler(0, song(each(58, 70), 0, 1, 1))]
  expect filled(night + [news(60, load: 11)]) == "A0 B1 C2 B60 []"
  expect filled(night + [news(60, load: 12)]) == "A0 B1 C60 [0]"
}

test "a cut song's later marks move to the cut" {
  (length, played) =
    each((85, song(85, 10, 80, 85)), (50, song(50, 10, 50, 50)), (5, song(5, 5, 5, 5)))
  expect arrange([filler(0, song(100, 10, 80, 90)), news(length)]).slots[0].item
    == filler(0, played)
}

test "each run of fillers fills up to its own pinned item" {
  expect filled([bed, bed, news(50), bed, news(200)]) == "A0 A50 B50 B200 [50, 0, 150]"
}

test "a late item's delay leaves out its fillers" {
  expect arrange([song(100, 0, 100, 10), bed, news(95)]) fails Late { delay: 5, .. }
}

test "a breath of the intro plays after a link, and a song still never starts before the link" {
  expect plan([link(30), song(100, 12, 80, 90)], breath: 3) == "A0 B21"
  expect plan([link(5), song(100, 8, 80, 90)], breath: 3) == "A0 B0"
  expect plan([link(5), song(100, 20, 80, 90)], breath: 3) == "A0 B0"
}

test "a breath of the outro plays before a link, and isn't added to a later fade" {
  expect plan([song(100, 10, 80, each(70, 80, 82, 83)), link(20)], breath: 3) == "A0 B83"
  expect plan([song(100, 10, 80, 84), link(20)], breath: 3) == "A0 B84"
}

test "a breath doesn't move the first item, or come between two songs or two links" {
  expect plan([song(100, 0, 95, 90), song(100, 0, 80, 90)], breath: 3) == "A0 B90"
  expect plan([link(30), link(10)], breath: 3) == "A0 A30"
}

test "a breath that's longer than the intro or the outro leaves no dead air" {
  breath = each(3, 4, 359_999_999)
  expect plan([link(30), song(100, each(0, 2, 3), 80, 90)], breath) == "A0 A30"
  expect plan([song(100, 10, each(97, 98, 100), 90), link(20)], breath) == "A0 A100"
}

test "another song that's still playing doesn't make up a short breath" {
  expect plan([song(100, 0, 10, 10), link(5), song(100, 1, 80, 90)], breath: 3) == "A0 B13 B18"
  expect plan([song(50, 0, 49, 10), song(100, 0, 5, 5), link(5)], breath: 3) == "A0 B10 A50"
}

test "a breath holds across a song in between, and for a song that has no singing" {
  expect plan([song(100, 0, 90, 50), song(10, 0, 10, 10), link(5)], breath: 3) == "A0 B50 B93"
  expect plan([link(30), song(20, 20, 20, 0), song(100, 10, 80, 90)], breath: 3) == "A0 B13 C23"
  expect plan([song(100, 60, 60, 10), link(5)], breath: 3) == "A0 B63"
}

test "a pinned item is late if it would cut a breath short" {
  (first, last) = each(
    (song(100, 10, 87, 80), link(5)),
    (song(90, 10, 89, 80), link(5)),
    (link(97), song(100, 10, 80, 90)),
    (link(90), song(100, 1, 80, 90)),
  )
  expect arrange([first, pinned(90, last)], breath: 3).slots[1].start == 90
  expect arrange([first, pinned(89, last)], breath: 3) fails Late { delay: 1, .. }
}

test "a filler is only played whole if the pinned link gets its breath" {
  spare = filler(0, song(100, 10, 87, 80))
  expect filled([spare, news(90)], breath: 3) == "A0 B90 []"
  expect filled([spare, news(89)], breath: 3) == "A0 A89 [89]"
}

test "a filler starts later for its breath, which can leave less than its min_play" {
  expect filled([link(30), filler(59, song(100, 12, 20, 90)), news(80)], 3) == "A0 B21 B80 [59]"
  expect filled([link(30), filler(60, song(100, 12, 20, 90)), news(80)], 3) == "A0 A80 [0]"
}

test "a filler that's cut before its outro still plays up to the pinned link" {
  expect filled([each(bed, filler(0, song(100, 10, 80, 90))), news(50)], breath: 3) == "A0 A50 [50]"
}

test "a filler that's never sung may be cut less than a breath after a link" {
  expect filled([link(30), filler(0, song(100, 12, 80, 90)), news(31)], 3) == "A0 B21 B31 [10]"
}

// The model plays the night one millisecond at a time, so its times are kept small.
type Short = Int where 0 <= it <= 6

data Sketch { is_link: Bool, intro: Short, singing: Short, outro: Short, fade: Short, load: Short }

fn Sketch.item(self) -> Item {
  length = 1 + @intro + @singing + @outro
  if @is_link { return link(length, @load * @load) }
  song(length, @intro, 1 + @intro + @singing, length * @fade / 6, @load * @load)
}

fn is_spoken(item: Item, start: Int, now: Int) -> Bool {
  item.kind is :link and start <= now < start + item.length
}

// Whether the song is playing, and is sung within a breath of now.
fn is_near_singing(item: Item, start: Int, now: Int, breath: Ms) -> Bool {
  item.kind is :song(marks)
    and start <= now < start + item.length
    and (marks.intro_end - breath <= now - start < marks.outro_start + breath)
}

// Whether the item may follow the earlier ones at this time and on this player.
fn is_allowed(earlier: [Slot], item: Item, start: Int, player: Player, breath: Ms) -> Bool {
  for slot in earlier {
    if start < slot.start { return false }
    if slot.item.kind is :song(marks) and start < slot.start + marks.fade_start { return false }
    if slot.player == player and start - item.load < slot.start + slot.item.length { return false }

    // Voices are heard in the playlist's order, so the earlier one has to be over, and not just
    // silent, when this one begins. Two songs may be sung together.
    var has_begun = false
    for now in start..slot.start + slot.item.length {
      has_begun =
        has_begun or is_spoken(item, start, now) or is_near_singing(item, start, now, breath)
      if has_begun and is_spoken(slot.item, slot.start, now) { return false }
      if has_begun and item.kind is :link and is_near_singing(slot.item, slot.start, now, breath) {
        return false
      }
    }
  }

  true
}

test "each item starts at the first millisecond that the rules allow" (
  sketches: List<Sketch>,
  short: Short,
) {
  breath = each(0, 1 + short)
  items = sketches.first_items(30).map(sketch => sketch.item())
  slots = arrange(items, breath).slots
  expect slots.map(slot => slot.item) == items
  for at, slot in slots {
    expect is_allowed(slots[..at], slot.item, slot.start, slot.player, breath)
    for start in (if at == 0 { 0 } else { slots[at - 1].start })..slot.start {
      expect not Player.all.any(player => is_allowed(slots[..at], slot.item, start, player, breath))
    }
  }
}

// The rest is a model of pins and fillers, written from README.md's "Filling an hour".
fn fits_at(earlier: [Slot], item: Item, start: Int, breath: Ms) -> Bool {
  Player.all.any(player => is_allowed(earlier, item, start, player, breath))
}

fn first_start(earlier: [Slot], item: Item, breath: Ms) -> Time {
  var start = earlier.last()?.start else 0
  while not fits_at(earlier, item, start, breath) { start += 1 }
  start
}

fn slot_from(earlier: [Slot], item: Item, start: Time, breath: Ms) -> Slot {
  player = Player.all
      .filter(player => is_allowed(earlier, item, start, player, breath))
      .min_by(player => -(earlier.last_where(slot => slot.player == player)?.end() else 0))
    else panic("it fits there")
  Slot { item, player, start }
}

fn model_filler(
  earlier: [Slot],
  item: Item,
  min_play: Ms,
  pin: Item,
  due: Ms,
  breath: Ms,
) -> Slot? {
  whole = slot_from(earlier, item, first_start(earlier, item, breath), breath)
  if not (whole.start < due) or earlier.any(slot => slot.end() >= due) { return none }
  if fits_at(earlier + [whole], pin, due, breath) { return whole }

  length = due - whole.start
  :song(marks) = item.kind else panic("a filler is a song")
  if length < item.length and length >= min_play {
    moved = [marks.intro_end, marks.outro_start, marks.fade_start].map(at => min(at, length))
    kind: playlist.Kind =
      :song(Marks { intro_end: moved[0], outro_start: moved[1], fade_start: moved[2] })
    cut = Slot { ..whole, item: Item { ..item, kind, length } }
    if fits_at(earlier + [cut], pin, due, breath) { return cut }
  }

  none
}

fn lateness_of(items: [Item], breath: Ms) -> Late? {
  _ = arrange(items, breath) catch late { return late }
  none
}

// Some ordinary items, some fillers with their min_play in sixths, and a pinned item.
data Segment {
  lead: List<Sketch>,
  fillers: List<(Sketch, Short)>,
  pin: Sketch,
  slack: (Short, Short),
}

test "pins and fillers are scheduled as the slow model has them" (
  segments: List<Segment>,
  lateness: Short,
  short: Short,
) {
  breath = each(0, 1 + short)
  var items = List<Item>(), slots = List<Slot>(), changes = List<Change>()
  for segment in segments.first_items(4) {
    for sketch in segment.lead.first_items(2) {
      items.push(sketch.item())
      slots.push(slot_from(slots, sketch.item(), first_start(slots, sketch.item(), breath), breath))
    }

    pin = Item { ..segment.pin.item(), line: items.size }
    soonest = first_start(slots, pin, breath)
    due = soonest + segment.slack.0 * segment.slack.1
    for (sketch, sixths) in segment.fillers.first_items(5) {
      whole = Sketch { ..sketch, is_link: false }.item()
      min_play = whole.length * sixths / 6
      item = filler(min_play, whole)
      items.push(item)
      played = model_filler(slots, item, min_play, pin, due, breath)
      if played?.item != item {
        changes.push(Change { filler: item, cut_to: played?.item.length })
      }

      if played is some(slot) { slots.push(slot) }
    }

    if 0 < lateness <= soonest {
      expect lateness_of(items + [pinned(soonest - lateness, pin)], breath)
        == Late { line: pin.line, delay: lateness }
    }

    items.push(pinned(due, pin))
    slots.push(slot_from(slots, pinned(due, pin), due, breath))
  }

  expect arrange(items, breath) == Schedule { slots, changes }
}
