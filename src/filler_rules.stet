// What becomes of each item in a playlist, as README.md describes it. It knows nothing of how the
// schedule is made.
import ./legacy { Player }
import ./playlist { Item, Marks }
import ./rules { end_of }
import ./schedule { Change, Late, Schedule, Slot }
import ./timecode { Ms }

// The slots are what's played of the first `count` items, in order. There's a change for each of
// those that's cut or left out, in order, and for no other.
pub spec fn is_night_of(
  items: [Item],
  count: Int,
  slots: [Slot],
  changes: [Change],
  breath: Ms,
) -> Bool {
  if not (0 < count <= items.size) { return count == 0 and slots.size == 0 and changes.size == 0 }
  at = count - 1

  is_whole = slots.last() is some(slot)
    and slot.item == items[at]
    and is_outcome(items, at, all_but_last(slots), slot, breath)
    and is_night_of(items, at, all_but_last(slots), changes, breath)
  is_cut = slots.last() is some(slot)
    and slot.item.length < items[at].length
    and ends_with_change(changes, items[at], slot.item.length)
    and is_outcome(items, at, all_but_last(slots), slot, breath)
    and is_night_of(items, at, all_but_last(slots), all_but_last(changes), breath)
  is_left_out = ends_with_change(changes, items[at], none)
    and is_outcome(items, at, slots, none, breath)
    and is_night_of(items, at, slots, all_but_last(changes), breath)

  is_whole or is_cut or is_left_out
}

spec fn all_but_last<T: Exact>(values: [T]) -> [T] { values[..max(values.size - 1, 0)] }

spec fn ends_with_change(changes: [Change], filler: Item, cut_to: Int?) -> Bool {
  changes.last() is some(change) and change.filler == filler and change.cut_to == cut_to
}

// Whether this is what's played of the item at this position, after the earlier slots.
pub spec fn is_outcome(items: [Item], at: Int, earlier: [Slot], played: Slot?, breath: Ms) -> Bool {
  require 0 <= at < items.size

  if items[at].timing is not :filler(_) {
    slot = played else return false
    return slot.item == items[at] and is_placed(earlier, slot, breath)
  }

  any pin in at..items.size {
    are_fillers(items, at, pin) and any whole: Slot {
      whole.item == items[at]
        and is_placed(earlier, whole, breath)
        and is_fitted(earlier, whole, items[pin], played, breath)
    }
  }
}

pub spec fn are_fillers(items: [Item], from: Int, to: Int) -> Bool {
  every i in 0..items.size {
    if from <= i < to { items[i].timing is :filler(_) }
  }
}

// The four rules, for a filler that would have the slot `whole` as an ordinary song.
pub spec fn is_fitted(
  earlier: [Slot],
  whole: Slot,
  pinned: Item,
  played: Slot?,
  breath: Ms,
) -> Bool {
  :filler(min_play) = whole.item.timing else return false
  :pinned(due) = pinned.timing else return false
  length = due - whole.start

  if length <= 0 or any slot in earlier { end_of(slot) >= due } {
    played is none
  } else if could_start(earlier + [whole], pinned, due, breath) {
    played == whole
  } else if min_play <= length < whole.item.length
      and could_start(earlier + [cut(whole, length)], pinned, due, breath) {
    played == cut(whole, length)
  } else {
    played is none
  }
}

pub spec fn cut(slot: Slot, length: Int) -> Slot {
  require slot.item.timing is :filler(min_play) and max(min_play, 1) <= length < slot.item.length

  :song(marks) = slot.item.kind else return slot
  moved = Marks {
    intro_end: if marks.intro_end > length { length } else { marks.intro_end },
    outro_start: if marks.outro_start > length { length } else { marks.outro_start },
    fade_start: if marks.fade_start > length { length } else { marks.fade_start },
  }

  Slot { ..slot, item: Item { ..slot.item, length, kind: :song(moved) } }
}

// It starts at its pinned time, or else as early as it can.
pub spec fn is_placed(earlier: [Slot], slot: Slot, breath: Ms) -> Bool {
  has_usual_player(earlier, slot, breath)
    and if slot.item.timing is :pinned(due) {
      slot.start == due
    } else {
      is_first_start(earlier, slot.item, slot.start, breath)
    }
}

// Of the players that are ready, it has the one that finished last, or in a tie the earlier letter.
pub spec fn has_usual_player(earlier: [Slot], slot: Slot, breath: Ms) -> Bool {
  could_start_on(earlier, slot.item, slot.start, slot.player, breath) and every other: Player {
    if could_start_on(earlier, slot.item, slot.start, other, breath) {
      not finished_later(earlier, other, slot.player)
        and (Int(slot.player) <= Int(other) or finished_later(earlier, slot.player, other))
    }
  }
}

// The player has an item that ends after all of the other's, if that has any.
pub spec fn finished_later(slots: [Slot], player: Player, other: Player) -> Bool {
  any own in slots {
    own.player == player and every slot in slots {
      if slot.player == other { end_of(slot) < end_of(own) }
    }
  }
}

pub spec fn is_first_start(earlier: [Slot], item: Item, start: Int, breath: Ms) -> Bool {
  could_start(earlier, item, start, breath)
    and every sooner in 0..start { not could_start(earlier, item, sooner, breath) }
}

pub spec fn could_start(earlier: [Slot], item: Item, start: Int, breath: Ms) -> Bool {
  could_start_on(earlier, item, start, :a, breath)
    or could_start_on(earlier, item, start, :b, breath)
    or could_start_on(earlier, item, start, :c, breath)
}

pub spec fn could_start_on(
  earlier: [Slot],
  item: Item,
  start: Int,
  player: Player,
  breath: Ms,
) -> Bool {
  every slot in earlier {
    rules.may_follow(slot, item, start, breath)
      and if slot.player == player { end_of(slot) + item.load <= start }
  }
}

// The items before some pinned one make a night, and that one would be this late after it.
pub spec fn is_refusal_of(items: [Item], late: Late, breath: Ms) -> Bool {
  any count in 0..items.size {
    any night: Schedule {
      is_night_of(items, count, night.slots, night.changes, breath)
        and rules.pins_are_on_time(night.slots)
        and is_late(items, count, night.slots, late, breath)
    }
  }
}

// The pinned item at this position would be this late after the slots, with none of its fillers.
pub spec fn is_late(items: [Item], at: Int, slots: [Slot], late: Late, breath: Ms) -> Bool {
  0 <= at < items.size
    and items[at].timing is :pinned(due)
    and late.line == items[at].line
    and late.delay > 0
    and is_first_start(slots, items[at], due + late.delay, breath)
    and not (slots.last()?.item.timing is some(:filler(_)))
}

// Whatever becomes of the fillers, every other item is played once, whole and in order.
pub spec fn keeps_all_but_fillers(items: [Item], slots: [Slot]) -> Bool {
  slots.map(slot => slot.item).filter(item => item.timing is not :filler(_))
    == items.filter(item => item.timing is not :filler(_))
}

// A night that opens with a link is never refused for news that's pinned to the link's end.
pub proof fn news_may_follow_a_link(open: Item, news: Item, late: Late, breath: Ms) {
  require open.kind is :link, open.timing is :ordinary, news.timing == :pinned(open.length)
  claim not is_refusal_of([open, news], late, breath)
}

proof fn has_one_outcome(items: [Item], at: Int, earlier: [Slot], a: Slot?, b: Slot?, breath: Ms) {
  require 0 <= at < items.size
  require is_outcome(items, at, earlier, a, breath), is_outcome(items, at, earlier, b, breath)
  claim a == b
}

// `night` is `earlier` and then what's played of the last of its `count` items.
spec fn extends(
  items: [Item],
  count: Int,
  night: Schedule,
  earlier: Schedule,
  played: Slot?,
  breath: Ms,
) -> Bool {
  0 < count <= items.size
    and is_night_of(items, count - 1, earlier.slots, earlier.changes, breath)
    and is_outcome(items, count - 1, earlier.slots, played, breath)
    and night.slots == if played is some(slot) { earlier.slots + [slot] } else { earlier.slots }
}

proof fn has_earlier_night(items: [Item], count: Int, night: Schedule, breath: Ms) {
  require count > 0, is_night_of(items, count, night.slots, night.changes, breath)
  claim any earlier: Schedule {
    any played: Slot? { extends(items, count, night, earlier, played, breath) }
  }
}

// The rules leave no choice of start, player or cut. So what's proved to meet them is the answer.
pub proof fn has_one_night(items: [Item], count: Int, a: Schedule, b: Schedule, breath: Ms) {
  require is_night_of(items, count, a.slots, a.changes, breath)
  require is_night_of(items, count, b.slots, b.changes, breath)
  claim a.slots == b.slots
  decreases count

  if count > 0 {
    has_earlier_night(items, count, a, breath)
    has_earlier_night(items, count, b, breath)
    prove every before_a: Schedule {
      every before_b: Schedule {
        every x: Slot? {
          every y: Slot? {
            if extends(items, count, a, before_a, x, breath)
                and extends(items, count, b, before_b, y, breath) {
              a.slots == b.slots
            }
          }
        }
      }
    } by {
      has_one_night(items, count - 1, before_a, before_b, breath)
      has_one_outcome(items, count - 1, before_a.slots, x, y, breath)
    }
  }
}

// The items before this one make the night, and this one would be late after it.
spec fn stops_at(items: [Item], at: Int, night: Schedule, late: Late, breath: Ms) -> Bool {
  is_night_of(items, at, night.slots, night.changes, breath)
    and is_late(items, at, night.slots, late, breath)
}

proof fn no_night_goes_on(
  items: [Item],
  at: Int,
  stopped: Schedule,
  late: Late,
  count: Int,
  night: Schedule,
  breath: Ms,
) {
  require stops_at(items, at, stopped, late, breath), at < count
  claim not is_night_of(items, count, night.slots, night.changes, breath)
  decreases count

  if is_night_of(items, count, night.slots, night.changes, breath) {
    // It would extend a shorter night. That has either just reached the late item, or passed it.
    has_earlier_night(items, count, night, breath)
    prove every earlier: Schedule {
      every played: Slot? {
        if extends(items, count, night, earlier, played, breath) { false }
      }
    } by {
      if at == count - 1 {
        has_one_night(items, at, stopped, earlier, breath)
      } else {
        no_night_goes_on(items, at, stopped, late, count - 1, earlier, breath)
      }
    }
  }
}

// A playlist that the rules can make a night of is never refused.
pub proof fn good_night_is_not_refused(items: [Item], night: Schedule, late: Late, breath: Ms) {
  require is_night_of(items, items.size, night.slots, night.changes, breath)
  claim not is_refusal_of(items, late, breath)

  prove every at in 0..items.size {
    every stopped: Schedule {
      if stops_at(items, at, stopped, late, breath) { false }
    }
  } by {
    no_night_goes_on(items, at, stopped, late, items.size, night, breath)
  }
}

// There's only one item and one delay that a playlist can be refused for.
pub proof fn has_one_refusal(items: [Item], a: Late, b: Late, breath: Ms) {
  require is_refusal_of(items, a, breath), is_refusal_of(items, b, breath)
  claim a == b

  prove every i in 0..items.size {
    every j in 0..items.size {
      every x: Schedule {
        every y: Schedule {
          if stops_at(items, i, x, a, breath) and stops_at(items, j, y, b, breath) { a == b }
        }
      }
    }
  } by {
    if i < j { no_night_goes_on(items, i, x, a, j, y, breath) }
    if j < i { no_night_goes_on(items, j, y, b, i, x, breath) }
    if i == j { has_one_night(items, i, x, y, breath) }
  }
}
