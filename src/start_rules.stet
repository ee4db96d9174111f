// When an item starts and on which player, given the slots before it. It knows nothing of how the
// schedule is made.
import ./legacy { Player }
import ./playlist { Item }
import ./schedule { Slot }
import ./schedule_rules { end_of }
import ./timecode { Ms }

// The slot has the start and the player that an item gets when it's played whole.
pub spec fn is_placed(earlier: [Slot], slot: Slot, breath: Ms) -> Bool {
  has_usual_player(earlier, slot, breath) and is_on_time(earlier, slot, breath)
}

// This asks less than `is_placed`, so that it holds of a cut filler too, and on any ready player.
pub spec fn may_come_next(earlier: [Slot], slot: Slot, breath: Ms) -> Bool {
  could_start_on(earlier, slot.item, slot.start, slot.player, breath_kept_by(slot.item, breath))
    and is_on_time(earlier, slot, breath)
}

// A filler comes in by its whole intro, and may then be cut before it's sung. Its intro_end moves
// to the cut, which can be less than a breath after a link.
spec fn breath_kept_by(item: Item, breath: Ms) -> Ms {
  is_all_intro = item.kind is :song(marks) and marks.intro_end == item.length
  if item.timing is :filler(_) and is_all_intro { 0 } else { breath }
}

// It starts at its pinned time, or else it couldn't start any sooner.
spec fn is_on_time(earlier: [Slot], slot: Slot, breath: Ms) -> Bool {
  if slot.item.timing is :pinned(due) {
    slot.start == due
  } else {
    has_to_wait_until(earlier, slot.item, slot.start, breath)
  }
}

pub spec fn is_first_start(earlier: [Slot], item: Item, start: Int, breath: Ms) -> Bool {
  could_start(earlier, item, start, breath) and has_to_wait_until(earlier, item, start, breath)
}

spec fn has_to_wait_until(earlier: [Slot], item: Item, start: Int, breath: Ms) -> Bool {
  every sooner in 0..start { not could_start(earlier, item, sooner, breath) }
}

pub spec fn could_start(earlier: [Slot], item: Item, start: Int, breath: Ms) -> Bool {
  could_start_on(earlier, item, start, :a, breath)
    or could_start_on(earlier, item, start, :b, breath)
    or could_start_on(earlier, item, start, :c, breath)
}

// The item leaves every earlier one alone, and this player has had time to load it.
spec fn could_start_on(
  earlier: [Slot],
  item: Item,
  start: Int,
  player: Player,
  breath: Ms,
) -> Bool {
  every slot in earlier {
    may_follow(slot, item, start, breath)
      and if slot.player == player { end_of(slot) + item.load <= start }
  }
}

// Whether an item that starts at this time leaves an earlier one alone. It waits for that one to
// start and to fade, and their voices keep the playlist's order. Speech and singing are a breath
// apart, unless the song and the link don't overlap at all. Two songs may be sung together.
spec fn may_follow(earlier: Slot, item: Item, start: Int, breath: Ms) -> Bool {
  is_over = end_of(earlier) <= start
  match earlier.item.kind {
    :link => earlier.start <= start
      and (is_over
        or (item.kind is :song(marks) and end_of(earlier) + breath <= start + marks.intro_end))
    :song(marks) => earlier.start + marks.fade_start <= start
      and if item.kind is :link {
        is_over or earlier.start + marks.outro_start + breath <= start
      }
  }
}

// Of the players that are ready, it has the one that finished last, or in a tie the earlier letter.
pub spec fn has_usual_player(earlier: [Slot], slot: Slot, breath: Ms) -> Bool {
  could_start_on(earlier, slot.item, slot.start, slot.player, breath) and every other: Player {
    if could_start_on(earlier, slot.item, slot.start, other, breath) {
      not finished_later(earlier, other, slot.player)
        and (Int(slot.player) <= Int(other) or finished_later(earlier, slot.player, other))
    }
  }
}

// The player has an item that ends after all of the other's, if that has any.
spec fn finished_later(slots: [Slot], player: Player, other: Player) -> Bool {
  any own in slots {
    own.player == player and every slot in slots {
      if slot.player == other { end_of(slot) < end_of(own) }
    }
  }
}
