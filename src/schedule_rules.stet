// The rules that every schedule has to keep, as a listener or an engineer would check them. They
// know nothing of how the schedule was made. A span includes its first millisecond, and not its
// end.
import ./legacy { Player }
import ./schedule { Slot }
import ./start_rules
import ./timecode { Ms }

pub spec fn all_hold(slots: [Slot], breath: Ms) -> Bool {
  speech_is_clear(slots)
    and leaves_a_breath(slots, breath)
    and players_have_time(slots)
    and waits_its_turn(slots)
    and pins_are_on_time(slots)
    and has_no_needless_silence(slots)
    and starts_are_earliest(slots, breath)
}

pub spec fn end_of(slot: Slot) -> Int { slot.start + slot.item.length }

spec fn overlap(start: Int, end: Int, other_start: Int, other_end: Int) -> Bool {
  max(start, other_start) < min(end, other_end)
}

spec fn talks_over(speech: Slot, other: Slot) -> Bool {
  speech.item.kind is :link and match other.item.kind {
    :link => overlap(speech.start, end_of(speech), other.start, end_of(other))
    :song(marks) => overlap(
      speech.start,
      end_of(speech),
      other.start + marks.intro_end,
      other.start + marks.outro_start,
    )
  }
}

// Speech never overlaps singing or other speech, however far apart the two are in the playlist.
spec fn speech_is_clear(slots: [Slot]) -> Bool {
  every i in 0..slots.size {
    every j in 0..slots.size { i == j or not talks_over(slots[i], slots[j]) }
  }
}

// If a song has any singing, nobody talks over the last `breath` of its intro, or the first
// `breath` of its outro.
spec fn leaves_a_breath(slots: [Slot], breath: Ms) -> Bool {
  every speech in slots {
    every song in slots {
      if speech.item.kind is :link
          and song.item.kind is :song(marks)
          and marks.intro_end < marks.outro_start {
        not overlap(
          speech.start,
          end_of(speech),
          song.start + max(marks.intro_end - breath, 0),
          song.start + min(marks.outro_start + breath, song.item.length),
        )
      }
    }
  }
}

// An item doesn't have to start loading until every earlier one on its player has ended.
spec fn players_have_time(slots: [Slot]) -> Bool {
  every j in 0..slots.size {
    every i in 0..j {
      if slots[i].player == slots[j].player {
        end_of(slots[i]) <= slots[j].start - slots[j].item.load
      }
    }
  }
}

// No item starts before an earlier one, or before an earlier song's fade.
pub spec fn waits_its_turn(slots: [Slot]) -> Bool {
  every j in 0..slots.size {
    every i in 0..j {
      slots[i].start <= slots[j].start
        and if slots[i].item.kind is :song(marks) {
          slots[i].start + marks.fade_start <= slots[j].start
        }
    }
  }
}

pub spec fn pins_are_on_time(slots: [Slot]) -> Bool {
  every slot in slots {
    if slot.item.timing is :pinned(start) { slot.start == start }
  }
}

// An item starts at once or by the end of an earlier one, unless it's pinned or no player could
// have had it sooner.
spec fn has_no_needless_silence(slots: [Slot]) -> Bool {
  every j in 0..slots.size {
    slots[j].start == 0
      or slots[j].item.timing is :pinned(_)
      or (any i in 0..j { slots[j].start <= end_of(slots[i]) })
      or every player: Player {
        any i in 0..j {
          slots[i].player == player and slots[j].start <= end_of(slots[i]) + slots[j].item.load
        }
      }
  }
}

// Each item's start is allowed. Unless it's pinned, no earlier millisecond is, on any player. So
// every overlap is as long as it can be.
spec fn starts_are_earliest(slots: [Slot], breath: Ms) -> Bool {
  every j in 0..slots.size { start_rules.may_come_next(slots[..j], slots[j], breath) }
}
