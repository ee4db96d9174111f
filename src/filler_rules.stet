// How much of a filler is played, by the four rules in README.md. It knows nothing of how the
// schedule is made.
import ./playlist { Item, Marks }
import ./schedule { Slot }
import ./schedule_rules { end_of }
import ./start_rules { could_start }
import ./timecode { Ms }

// The four rules, for a filler that would have the slot `whole` as an ordinary song.
pub spec fn is_fitted(
  earlier: [Slot],
  whole: Slot,
  pinned: Item,
  played: Slot?,
  breath: Ms,
) -> Bool {
  :filler(min_play) = whole.item.timing else return false
  :pinned(due) = pinned.timing else return false
  length = due - whole.start

  if length <= 0 or any slot in earlier { end_of(slot) >= due } {
    played is none
  } else if could_start(earlier + [whole], pinned, due, breath) {
    played == whole
  } else if min_play <= length < whole.item.length
      and could_start(earlier + [cut(whole, length)], pinned, due, breath) {
    played == cut(whole, length)
  } else {
    played is none
  }
}

pub spec fn cut(slot: Slot, length: Int) -> Slot {
  require slot.item.timing is :filler(min_play) and max(min_play, 1) <= length < slot.item.length

  :song(marks) = slot.item.kind else return slot
  moved = Marks {
    intro_end: if marks.intro_end > length { length } else { marks.intro_end },
    outro_start: if marks.outro_start > length { length } else { marks.outro_start },
    fade_start: if marks.fade_start > length { length } else { marks.fade_start },
  }

  Slot { ..slot, item: Item { ..slot.item, length, kind: :song(moved) } }
}
