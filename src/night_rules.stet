// The whole night that a playlist makes, an item at a time, or else the reason that it's refused.
// It knows nothing of how the schedule is made. night_lemmas.stet proves that there's one answer.
import ./filler_rules { is_fitted }
import ./playlist { Item }
import ./schedule { Change, Late, Schedule, Slot }
import ./schedule_rules
import ./start_rules { is_first_start, is_placed }
import ./timecode { Ms }

part night_lemmas

// The slots are what's played of the first `count` items, in order. There's a change for each of
// those that's cut or left out, in order, and for no other.
pub spec fn is_night_of(
  items: [Item],
  count: Int,
  slots: [Slot],
  changes: [Change],
  breath: Ms,
) -> Bool {
  if not (0 < count <= items.size) { return count == 0 and slots.size == 0 and changes.size == 0 }
  at = count - 1

  is_whole = slots.last() is some(slot)
    and slot.item == items[at]
    and is_outcome(items, at, all_but_last(slots), slot, breath)
    and is_night_of(items, at, all_but_last(slots), changes, breath)
  is_cut = slots.last() is some(slot)
    and slot.item.length < items[at].length
    and ends_with_change(changes, items[at], slot.item.length)
    and is_outcome(items, at, all_but_last(slots), slot, breath)
    and is_night_of(items, at, all_but_last(slots), all_but_last(changes), breath)
  is_left_out = ends_with_change(changes, items[at], none)
    and is_outcome(items, at, slots, none, breath)
    and is_night_of(items, at, slots, all_but_last(changes), breath)

  is_whole or is_cut or is_left_out
}

spec fn all_but_last<T: Exact>(values: [T]) -> [T] { values[..max(values.size - 1, 0)] }

spec fn ends_with_change(changes: [Change], filler: Item, cut_to: Int?) -> Bool {
  changes.last() is some(change) and change.filler == filler and change.cut_to == cut_to
}

// Whether this is what's played of the item at this position, after the earlier slots.
pub spec fn is_outcome(items: [Item], at: Int, earlier: [Slot], played: Slot?, breath: Ms) -> Bool {
  require 0 <= at < items.size

  if items[at].timing is not :filler(_) {
    slot = played else return false
    return slot.item == items[at] and is_placed(earlier, slot, breath)
  }

  any pin in at..items.size {
    are_fillers(items, at, pin) and any whole: Slot {
      whole.item == items[at]
        and is_placed(earlier, whole, breath)
        and is_fitted(earlier, whole, items[pin], played, breath)
    }
  }
}

pub spec fn are_fillers(items: [Item], from: Int, to: Int) -> Bool {
  every i in 0..items.size {
    if from <= i < to { items[i].timing is :filler(_) }
  }
}

// Whatever becomes of the fillers, every other item is played once, whole and in order.
pub spec fn keeps_all_but_fillers(items: [Item], slots: [Slot]) -> Bool {
  slots.map(slot => slot.item).filter(item => item.timing is not :filler(_))
    == items.filter(item => item.timing is not :filler(_))
}

// The items before some pinned one make a night, and that one would be this late after it.
pub spec fn is_refusal_of(items: [Item], late: Late, breath: Ms) -> Bool {
  any count in 0..items.size {
    any night: Schedule {
      is_night_of(items, count, night.slots, night.changes, breath)
        and schedule_rules.pins_are_on_time(night.slots)
        and is_late(items, count, night.slots, late, breath)
    }
  }
}

// The pinned item at this position would be this late after the slots, with none of its fillers.
pub spec fn is_late(items: [Item], at: Int, slots: [Slot], late: Late, breath: Ms) -> Bool {
  0 <= at < items.size
    and items[at].timing is :pinned(due)
    and late.line == items[at].line
    and late.delay > 0
    and is_first_start(slots, items[at], due + late.delay, breath)
    and not (slots.last()?.item.timing is some(:filler(_)))
}
