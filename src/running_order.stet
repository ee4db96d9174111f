// The night as the presenters read it.
import unicode
import ./schedule { Slot, Time }
import ./timecode

// A stretch in which nothing plays. It ends when the slot at this index starts.
pub data DeadAir { before: Size, start: Time, length: Time }

pub fn dead_air(slots: [Slot]) -> List<DeadAir> {
  var gaps = List<DeadAir>(), sound_until: Time = 0
  for at, slot in slots {
    if slot.start > sound_until {
      gaps.push(DeadAir { before: at, start: sound_until, length: slot.start - sound_until })
    }

    sound_until = max(sound_until, slot.end())
  }

  gaps
}

pub fn summary(slots: [Slot]) -> Text {
  end = slots.map(slot => slot.end()).max() else 0
  silence = dead_air(slots).sum(gap => gap.length)
  ending = if silence == 0 { "no dead air" } else { "{timecode.format(silence)} of dead air" }
  "{slots.size.with_noun("item", "items")} in {timecode.format(end)}, with {ending}"
}

pub fn text(slots: [Slot]) -> Text {
  gaps = Map.of(dead_air(slots), gap => (gap.before, gap))
  var rows: List<List<Text>> = [
    ["No.", "Start", "End", "Player", "Kind", "Voice in", "Voice out", "Title", "File"],
  ]

  for at, slot in slots {
    if gaps.get(at) is some(gap) {
      rows.push(["", timecode.format(gap.start), timecode.format(slot.start), "", "DEAD AIR"])
    }

    rows.push(row(at + 1, slot))
  }

  columns = unicode.format_table(rows, [:right, :right, :right, :left, :left, :right, :right])
  "Running order: {summary(slots)}\n\n{columns}"
}

fn row(number: Int, slot: Slot) -> List<Text> {
  (kind, voice_in, voice_out) = match slot.item.kind {
    :song(marks) => ("song", slot.start + marks.intro_end, slot.start + marks.outro_start)
    :link => ("link", slot.start, slot.end())
  }

  has_voice = voice_in < voice_out
  [
    "{number}",
    timecode.format(slot.start),
    timecode.format(slot.end()),
    slot.player.letter(),
    kind,
    if has_voice { timecode.format(voice_in) } else { "" },
    if has_voice { timecode.format(voice_out) } else { "" },
    slot.item.title,
    slot.item.audio,
  ]
}
