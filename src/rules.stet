// The rules that every schedule has to keep, as a listener or an engineer would check them. They
// know nothing of how the schedule was made. A span includes its first millisecond, and not its
// end.
import ./legacy { CueFile, Entry, Player }
import ./playlist { Item }
import ./running_order { DeadAir }
import ./schedule { Slot }
import ./timecode { Ms }

pub spec fn end_of(slot: Slot) -> Int { slot.start + slot.item.length }

spec fn overlap(start: Int, end: Int, other_start: Int, other_end: Int) -> Bool {
  max(start, other_start) < min(end, other_end)
}

spec fn talks_over(speech: Slot, other: Slot) -> Bool {
  speech.item.kind is :link and match other.item.kind {
    :link => overlap(speech.start, end_of(speech), other.start, end_of(other))
    :song(marks) => overlap(
      speech.start,
      end_of(speech),
      other.start + marks.intro_end,
      other.start + marks.outro_start,
    )
  }
}

// Speech never overlaps singing or other speech, however far apart the two are in the playlist.
pub spec fn speech_is_clear(slots: [Slot]) -> Bool {
  every i in 0..slots.size {
    every j in 0..slots.size { i == j or not talks_over(slots[i], slots[j]) }
  }
}

// If a song has any singing, nobody talks over the last `breath` of its intro, or the first
// `breath` of its outro.
pub spec fn leaves_a_breath(slots: [Slot], breath: Ms) -> Bool {
  every speech in slots {
    every song in slots {
      if speech.item.kind is :link
          and song.item.kind is :song(marks)
          and marks.intro_end < marks.outro_start {
        not overlap(
          speech.start,
          end_of(speech),
          song.start + max(marks.intro_end - breath, 0),
          song.start + min(marks.outro_start + breath, song.item.length),
        )
      }
    }
  }
}

// An item doesn't have to start loading until every earlier one on its player has ended.
pub spec fn players_have_time(slots: [Slot]) -> Bool {
  every j in 0..slots.size {
    every i in 0..j {
      if slots[i].player == slots[j].player {
        end_of(slots[i]) <= slots[j].start - slots[j].item.load
      }
    }
  }
}

// No item starts before an earlier one, or before an earlier song's fade.
pub spec fn waits_its_turn(slots: [Slot]) -> Bool {
  every j in 0..slots.size {
    every i in 0..j {
      slots[i].start <= slots[j].start
        and if slots[i].item.kind is :song(marks) {
          slots[i].start + marks.fade_start <= slots[j].start
        }
    }
  }
}

pub spec fn pins_are_on_time(slots: [Slot]) -> Bool {
  every slot in slots {
    if slot.item.timing is :pinned(start) { slot.start == start }
  }
}

// An item starts at once or by the end of an earlier one, unless it's pinned or no player could
// have had it sooner.
pub spec fn has_no_needless_silence(slots: [Slot]) -> Bool {
  every j in 0..slots.size {
    slots[j].start == 0
      or slots[j].item.timing is :pinned(_)
      or (any i in 0..j { slots[j].start <= end_of(slots[i]) })
      or every player: Player {
        any i in 0..j {
          slots[i].player == player and slots[j].start <= end_of(slots[i]) + slots[j].item.load
        }
      }
  }
}

// Whether an item that starts at this time leaves an earlier one alone. It waits for that one to
// start and to fade, and their voices keep the playlist's order. Speech and singing are a breath
// apart, unless the song and the link don't overlap at all. Two songs may be sung together.
pub spec fn may_follow(earlier: Slot, item: Item, start: Int, breath: Ms) -> Bool {
  is_over = end_of(earlier) <= start
  match earlier.item.kind {
    :link => earlier.start <= start
      and (is_over
        or (item.kind is :song(marks) and end_of(earlier) + breath <= start + marks.intro_end))
    :song(marks) => earlier.start + marks.fade_start <= start
      and if item.kind is :link {
        is_over or earlier.start + marks.outro_start + breath <= start
      }
  }
}

// Whether the item at this position could have had this start and player, given those before it.
spec fn is_allowed(slots: [Slot], j: Int, start: Int, player: Player, breath: Ms) -> Bool {
  require 0 <= j < slots.size

  every i in 0..j {
    may_follow(slots[i], slots[j].item, start, breath)
      and if slots[i].player == player { end_of(slots[i]) + slots[j].item.load <= start }
  }
}

// A filler comes in by its whole intro, and may then be cut before it's sung. Its intro_end moves
// to the cut, which can be less than a breath after a link.
pub spec fn breath_kept_by(item: Item, breath: Ms) -> Ms {
  is_all_intro = item.kind is :song(marks) and marks.intro_end == item.length
  if item.timing is :filler(_) and is_all_intro { 0 } else { breath }
}

// Each item's start is allowed. Unless it's pinned, no earlier millisecond is, on any player. So
// every overlap is as long as it can be.
pub spec fn starts_are_earliest(slots: [Slot], breath: Ms) -> Bool {
  every j in 0..slots.size {
    is_allowed(slots, j, slots[j].start, slots[j].player, breath_kept_by(slots[j].item, breath))
      and (slots[j].item.timing is :pinned(_) or every sooner in 0..slots[j].start {
        every player: Player { not is_allowed(slots, j, sooner, player, breath) }
      })
  }
}

spec fn is_silent(slots: [Slot], now: Int) -> Bool {
  every slot in slots { not (slot.start <= now < end_of(slot)) }
}

// The gaps hold every millisecond in which nothing plays, from the start of the stream until the
// last item, and no other. They're in order and apart, and each ends as the item it names starts.
pub spec fn is_dead_air_of(gaps: [DeadAir], slots: [Slot]) -> Bool {
  (every slot in slots {
    every now in 0..slot.start {
      if is_silent(slots, now) {
        any gap in gaps { gap.start <= now < gap.start + gap.length }
      }
    }
  })
    and (every gap in gaps {
      gap.length > 0
        and gap.before < slots.size
        and gap.start + gap.length == slots[gap.before].start
        and every now in gap.start..gap.start + gap.length { is_silent(slots, now) }
    })
    and every j in 0..gaps.size {
      every i in 0..j { gaps[i].start + gaps[i].length < gaps[j].start }
    }
}

// The old reader found exactly these slots.
pub spec fn is_timeline_of(entries: [Entry], slots: [Slot]) -> Bool {
  entries.size == slots.size and every i in 0..slots.size {
    entries[i].start == slots[i].start
      and entries[i].player == slots[i].player
      and entries[i].length == slots[i].item.length
      and entries[i].audio == slots[i].item.audio.bytes
  }
}

// The entries are these files' cues in order, and each is in the file for the hour of its start.
pub spec fn are_filed_by_hour(files: [CueFile], entries: [Entry]) -> Bool {
  cues_in(files) == entries.size and every k in 0..files.size {
    every i in 0..entries.size {
      if cues_in(files[..k]) <= i < cues_in(files[..k + 1]) { is_named_for(files[k], entries[i]) }
    }
  }
}

// Every line of a file is a cue, except for the first and the last.
pub spec fn cues_in(files: [CueFile]) -> Int {
  files.sum(file => file.contents.count(byte => byte == '\n') - 2)
}

pub spec fn is_named_for(file: CueFile, entry: Entry) -> Bool {
  file.name == "hour-{(entry.start / 3_600_000 + 1).zero_pad(2)}.cue"
}

// The running order without the notes at its end, or the blank line before them.
pub spec fn above_notes(text: [u8], notes: [u8]) -> [u8] {
  if 0 < notes.size < text.size { text[..text.size - notes.size - 1] } else { text }
}

// The running order has a row for each entry, in order, and for no other item.
pub spec fn lists_items(text: [u8], entries: [Entry]) -> Bool {
  rows = rows_of(text).filter(row => not is_dead_air_row(row))
  text.parts('\n').last() == ""
    and rows.size == entries.size
    and every i in 0..rows.size { is_row_of_item(rows[i], i + 1, entries[i]) }
}

// The running order has a row for each gap, in order, and for no other dead air.
pub spec fn lists_dead_air(text: [u8], gaps: [DeadAir]) -> Bool {
  rows = rows_of(text).filter(row => is_dead_air_row(row))
  rows.size == gaps.size and every i in 0..rows.size { is_row_of_gap(rows[i], gaps[i]) }
}

// The lines that follow the summary, a blank line and the headings.
pub spec fn rows_of(text: [u8]) -> List<List<u8>> {
  lines = text.parts('\n')
  if lines.size < 4 { [] } else { lines[3..lines.size - 1] }
}

pub spec fn is_dead_air_row(row: [u8]) -> Bool {
  words = row.word_list()
  words.size > 2 and words[2] == "DEAD"
}

pub spec fn is_row_of_item(row: [u8], number: Int, entry: Entry) -> Bool {
  words = row.word_list()
  words.size >= 4
    and words[0] == signed_decimal(number)
    and timecode.meaning(words[1]) == some(entry.start)
    and timecode.meaning(words[2]) == some(entry.start + entry.length)
    and match entry.player {
      :a => words[3] == "A"
      :b => words[3] == "B"
      :c => words[3] == "C"
    }
}

pub spec fn is_row_of_gap(row: [u8], gap: DeadAir) -> Bool {
  words = row.word_list()
  words.size >= 2
    and timecode.meaning(words[0]) == some(gap.start)
    and timecode.meaning(words[1]) == some(gap.start + gap.length)
}
